// README.md's example of the library, and the same for round 1 alone.
import /settle
import ./samples { example, example_with_rounds }

fn letters_from(case_json: [u8]) -> List<settle.Letter> {
  settle.letters_for(settle.divide(settle.parse(case_json)))
}

fn latest_letters_from(case_json: [u8]) -> List<settle.Letter> {
  rounds = settle.divide_rounds(settle.parse(case_json))
  latest = rounds.later.last() else return settle.letters_for(rounds.first)
  settle.later_letters_for(latest)  // for the figures, use latest.accounts()
}

expect letters_from(example).map(letter => letter.tenant)
  == ["Luis Alvarez", "Maria Alvarez", "Dana Brooks", "Wei Chen", "Sam Okafor"]

test "the latest letters are round 1's until a round is added" {
  decided = example_with_rounds(`[{"rejected": ["C-4"]}]`)
  expect latest_letters_from(example) == letters_from(example)
  expect latest_letters_from(decided).map(letter => letter.tenant) == ["Dana Brooks", "Wei Chen"]
}
