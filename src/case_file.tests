import ./samples { example, example_with_rounds }

// Returns the complaint about the example, after one edit.
fn complaint(before: Str, after: Str) -> Text {
  _ = parse(example.replace(before, after)) catch e { return "{e.path} {e.reason}" }
  "none"
}

test "the example is read exactly" {
  case = parse(example)
  expect case.plan.fund == 24000
  expect case.outages.size == 4
  expect case.claims.map(each => each.contested) == [false, false, false, true, false, false]
  expect case.claims[0].tenancies[0].to is none
  expect case.claims[5].expenses[1].amount == 64.20
}

test "a misspelled field is refused" {
  expect complaint(`"contested"`, `"contestd"`).contains("contestd isn't allowed here")
}

test "a later round has either list or both, and no unknown field" {
  rounds = `[{"upheld": ["A"]}, {"rejected": ["B", "C"]}, {"upheld": ["D"], "rejected": ["E"]}]`
  expect parse(example).later_rounds == []
  expect parse(example_with_rounds(rounds)).later_rounds == [
    Decisions { upheld: ["A"] },
    Decisions { rejected: ["B", "C"] },
    Decisions { upheld: ["D"], rejected: ["E"] },
  ]
  expect complaint(`"claims"`, `"later_rounds": [{"rejectd": ["C-4"]}], "claims"`)
    .contains("rejectd isn't allowed here")
}

test "a round's smallest payment is an amount like any other, and is 0 unless it's set" {
  with_smallest = `"later_rounds": [{"smallest_payment": 15.01}, {}], "claims"`
  expect parse(example.replace(`"claims"`, with_smallest)).later_rounds
      .map(each => each.smallest_payment)
    == [15.01, 0]
  expect complaint(`"claims"`, with_smallest.replace("15.01", "-5"))
    == "later_rounds[0].smallest_payment can't be negative"
  expect complaint(`"claims"`, with_smallest.replace("15.01", "15.015"))
    .ends_with("must have at most 2 digits after the point")
}

test "an amount is a whole number of cents, and not negative" {
  expect complaint("64.20", "-64.20") == "claims[5].expenses[1].amount can't be negative"
  expect complaint("64.20", "64.205").ends_with("must have at most 2 digits after the point")
}

test "dates have to exist, and be in order" {
  expect complaint("2025-02-28", "2025-02-29").starts_with("outages[0].to must be a date")
  expect complaint("2025-02-28", "2024-02-28") == "outages[0] ends before it begins"
  expect complaint("2025-12-31", "2024-12-31") == "plan ends before it begins"
  expect complaint("2023-09-01", "2026-09-01") == "claims[2].tenancies[0] ends before it begins"
}

test "losing both heat and water never earns less than losing one" {
  expect complaint(": 15", ": 10") == "none"
  expect complaint(": 15", ": 9").ends_with("can't be less than no_heat or no_water")
}

test "an outage names an apartment" {
  expect complaint(`["3C"]`, "[]") == "outages[3].apartments can't be empty"
}

test "a name is one visible line" {
  expect complaint("Sam Okafor", each(" ", `\u00a0`, `\u200b`, `Sam\fOkafor`, `Sam\nOkafor`))
    == "claims[4].tenant must be one line of text, and not blank"
  expect complaint("Sam Okafor", `علی\u200cرضا`) == "none"
}

test key_of {
  "  Maria\u{a0} ALVAREZ " => "maria alvarez"
  "O’Brien\u{200b}"        => "o'brien"
  "Jose\u{301}"            => key_of("JOSÉ")
}

test "every letter matches itself in capitals and in lower case, however its accent is typed" {
  for code in 0..0x20000 {
    letter = Char.of(u32(code)) else continue
    label = "a{letter}z"
    for other in [unicode.upper(label), unicode.lower(label), unicode.nfd(label)] {
      expect key_of(other) == key_of(label)
    }
  }
}

test "every mark that's typed for an apostrophe or a hyphen matches the plain one" {
  for mark in "`´ʹʻʼʽ‘’‛′＇".chars { expect key_of("O{mark}Dell") == key_of("O'Dell") }
  for mark in "‐‑‒–—―−﹣－".chars { expect key_of("R{mark}1") == key_of("R-1") }
}

test "labels that may name different things are kept apart" {
  labels = ["1-11", "11-1", "1 11", "111", "1'11", "1.11", "José", "Jose", "Anna Lee", "Ann Alee"]
  expect Set.of(labels.map(label => key_of(label))).size == labels.size
}
