// The example in README.md.
import /src/case_file
import /src/letters
import /src/settlement

fn letters_for(case_json: [u8]) -> List<letters.Letter> {
  case = case_file.parse(case_json)       // or build a case_file.Case yourself
  distribution = settlement.divide(case)  // fails with a problems.Refusal, which lists the reasons
  letters.write_all(distribution)         // for the figures, use distribution.awards()
}

const example: [u8] = embed "../examples/alder-street.json"

expect letters_for(example).map(letter => letter.tenant)
  == ["Luis Alvarez", "Maria Alvarez", "Dana Brooks", "Wei Chen", "Sam Okafor"]
