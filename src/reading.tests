// Gets what a later round prints, and reads figures back out of reports and letters.
import /settle { Case, Round }

pub fn round_in(number: Int, case: Case) -> Round { settle.divide_rounds(case).later[number - 2] }

pub fn report_in(round: Int, case: Case) -> Text { settle.later_report_for(round_in(round, case)) }

pub fn letters_in(round: Int, case: Case) -> List<Text> {
  settle.later_letters_for(round_in(round, case)).map(letter => letter.text)
}

// The numbers with two places in a line, in hundredths.
pub fn figures_in(line: Str) -> List<Int> {
  line.words().filter(word => word.has('.')).filter_map(word => hundredths(word))
}

// The number with two places that comes next after `words`, in hundredths.
pub fn figure_after(text: Str, words: Str) -> Int? {
  rest = try text.cut_text(words).1
  hundredths(try rest.words().first())
}

fn hundredths(word: Str) -> Int? {
  word.trim_prefix("$").replace(",", "").replace(".", "").to_int()
}
