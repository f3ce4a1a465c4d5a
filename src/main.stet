// The command. It reads a case file, and prints what the library makes of it.
import cli
import io
import json
import ./case_file
import ./letters
import ./report
import ./rounds { Round, Rounds }

// Divides a settlement among tenants.
data Options { command: Command }

type Command =
  | report(case: cli.File, Choice)      // print every award and holdback, and the entries to check
  | letters(case: cli.File, Selection)  // print the award letters, each on its own page

data Choice {
  round: Int?,  // print this round, and not the last
}

data Selection {
  round: Int?,    // print this round, and not the last
  tenant: Text?,  // print only this tenant's letter
}

Options is cli.Cli { command as "COMMAND" }
Choice is cli.Cli { round as "--round N" }
Selection is cli.Cli { round as "--round N", tenant as "--tenant NAME" }

// Each line is one message for the user.
data Failure { exit_code: u8, lines: List<Text> }

const refused: u8 = 1
const bad_input: u8 = 2
const output_lost: u8 = 3

fn divide_file(file: cli.File) -> Rounds {
  text = io.read(file.path()) catch e { fail Failure { exit_code: bad_input, lines: ["{e}"] } }
  case = case_file.parse(text) catch e {
    fail Failure { exit_code: bad_input, lines: [locate(e, text)] }
  }

  rounds.divide(case) catch refusal {
    reasons = refusal.problems.map(problem => problem.text())
    fail Failure { exit_code: refused, lines: reasons + ["Nothing has been awarded."] }
  }
}

// Adds the line to a complaint that lacks one, since people can't count to "claims[37]" or a byte.
fn locate(error: json.Error, text: [u8]) -> Text {
  offset = error.offset else return "{error}"
  if "{error.reason}".starts_with("line ") { return "{error}" }
  "line {1 + text.first_items(offset).count(byte => byte == '\n')}: {error}"
}

// The round that was asked for, or else the last. This is none if that's round 1.
fn later_round(all: Rounds, asked: Int?) -> read Round? {
  last = all.later.size + 1
  number = asked else last
  if not (1 <= number <= last) {
    fail Failure {
      exit_code: bad_input,
      lines: ["there's no round {number}: the last is round {last}"],
    }
  }

  if number == 1 { none } else { all.later[number - 2] }
}

fn report_on(all: Rounds, choice: Choice) -> Text {
  round = later_round(all, choice.round) else return report.text(all.first)
  report.later_text(round)
}

fn letters_on(all: Rounds, selection: Selection) -> Text {
  round = later_round(all, selection.round)
    else return pages(letters.write_all(all.first), selection, "no tenant is named")
  pages(letters.write_all_later(round), selection, "round {round.number} has no letter for")
}

// A form feed starts a new page, so that no sheet has parts of two tenants' letters. `complaint`
// goes before the name of a tenant who has no letter.
fn pages(all: [letters.Letter], selection: Selection, complaint: Str) -> Text {
  name = selection.tenant else return all.map(letter => letter.text).join("\u{c}")
  letter = all.first_where(each => case_file.key_of(each.tenant) == case_file.key_of(name))
    else fail Failure { exit_code: bad_input, lines: ["{complaint} {name}"] }
  letter.text
}

fn run(command: Command) {
  output = match command {
    :report(file, choice) => report_on(divide_file(file), choice)
    :letters(file, selection) => letters_on(divide_file(file), selection)
  }

  io.with_stdout(add => add(output)) catch e {
    fail Failure { exit_code: output_lost, lines: ["the output is incomplete: {e}"] }
  }
}

fn main() -> u8 {
  options = cli.read<Options>("settle") catch e { return cli.report(e) }
  run(options.command) catch failure {
    for line in failure.lines { io.print_error("settle: {line}") }
    return failure.exit_code
  }

  0
}
