// The example in README.md.
import /settle

fn letters_from(case_json: [u8]) -> List<settle.Letter> {
  case = settle.parse(case_json)      // or build a settle.Case yourself
  distribution = settle.divide(case)  // fails with a settle.Refusal, which lists the reasons
  settle.letters_for(distribution)    // for the figures, use distribution.awards()
}

const example: [u8] = embed "../examples/alder-street.json"

expect letters_from(example).map(letter => letter.tenant)
  == ["Luis Alvarez", "Maria Alvarez", "Dana Brooks", "Wei Chen", "Sam Okafor"]
