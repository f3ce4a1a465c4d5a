#!/bin/sh
# Adds the library to a new project, as its user would, and runs a program that calls it.
set -eu

library=$(cd "$(dirname "$0")/.." && pwd)
project=$(mktemp -d)
trap 'rm -rf "$project"' EXIT
cd "$project"

stet new . tool empty
stet add "$library" office/settle
cp "$library/examples/alder-street.json" src/case.json
cat > src/main.stet <<'END'
import office/settle

const case_json: [u8] = embed "case.json"

fn main() {
  var case = settle.parse(case_json)
  distribution = settle.divide(case)
  Console.print(settle.letters_for(distribution)[0].tenant)
  Console.print("{distribution.awards().sum(award => award.held_back())}")

  case.later_rounds = [settle.Decisions { rejected: ["C-4"] }]
  round = settle.divide_rounds(case).later[0]
  Console.print(settle.later_letters_for(round)[0].tenant)
  Console.print("{round.accounts().sum(account => account.pay_now())}")

  case.plan.minimum_award = 5000
  _ = settle.divide(case) catch refusal {
    if refusal.problems is [:minimums_over_fund(needed, _)] { Console.print("{needed}") }
  }
}
END

stet run src/main.stet > out
printf 'Luis Alvarez\n2780.12\nDana Brooks\n2780.12\n23965.30\n' | diff - out
