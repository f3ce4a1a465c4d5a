// Reads the figures back out of the letters of drawn cases, and compares them with the model's.
import ./case_file { Case, key_of }
import ./model { Row, holders_of, home_on, part_of_bill, verdict }
import ./reading { figure_after }
import ./samples { date }
import ./settlement { divide }
import ./worlds { Bill, Person, World, day, draw_worlds, plan_from, plan_to }

// Calls `check` with each tenant's letter, if the world can be divided.
fn for_each_letter(seed: u64, check: fn(World, Row, Str)) {
  for world in draw_worlds(seed) {
    :divided(rows) = verdict(world) else continue
    letters = write_all(divide(world.to_case()) catch _ { panic("the case was refused") })
    if letters.size != rows.size { panic("there isn't a letter for each tenant") }
    for i, row in rows { check(world, row, letters[i].text) }
  }
}

fn figure(letter: Str, words: Str) -> Int {
  figure_after(letter, words) else panic("the letter lacks a figure")
}

// The count on the line that ends with `words`, or 0 if there's no such line.
fn days_of(letter: Str, words: Str) -> Int? {
  line = letter.lines().first_where(each => each.ends_with(words) and each.starts_with(" "))
    else return 0
  (try line.words().first()).to_int()
}

// Undoes the odd spellings of the labels in a line.
fn tidied(line: Str) -> Text { key_of(line).replace(" )", ")").replace(" ,", ",") }

fn total_in(letter: Str) -> Int {
  figure_after(letter, "Total award") else figure(letter, "Total held back")
}

test "a letter's breakdown has the model's amounts, and adds up to its headline" (seed: u64) {
  for_each_letter(seed, (world, row, letter) => {
    total = total_in(letter)
    promised = (
      figure_after(letter, "Your award from the settlement is"),
      figure_after(letter, "Total award"),
    )
    held = (figure_after(letter, "We are holding back"), figure_after(letter, "Total held back"))
    expect (if row.is_contested { held } else { promised }) == (total, total)
    expect (if row.is_contested { promised } else { held }) == (none, none)

    repaid = figure(letter, "Expenses repaid")
    is_raised = repaid < total and total == world.minimum
    rest =
      figure(letter, if is_raised { "To reach the minimum award" } else { "Share for hardship" })
    expect letter.contains("Dear {row.name},\n")
    expect (F64(total) - row.total).abs() < 1.0
    expect (F64(repaid) - row.repaid).abs() < 1.0
    expect repaid + rest == total
    expect letter.contains("could not be repaid in full") == (repaid < row.expenses)
  })
}

test "a letter lists each of the tenant's receipts once, with their part of it" (seed: u64) {
  for_each_letter(seed, (world, row, letter) => {
    for bill in Bill.all {
      holders = holders_of(world, bill)
      lines =
        letter.lines().map(line => tidied(line)).filter(line => line.contains(bill.name + ")"))
      expect lines.size == Int(holders.has(row.person))
      for line in lines {
        ending = if holders.size > 1 { "), split {holders.size} ways" } else { ")" }
        expect figure_after(line, ending) == part_of_bill(world, row.person, bill)
      }
    }
  })
}

test "a letter's stays, days and points are the model's" (seed: u64) {
  for_each_letter(seed, (world, row, letter) => {
    var listed = List<Text>()
    for line in letter.lines().filter(each => each.starts_with("    Apartment")) {
      [_, _, unit, from, _, to] =
        tidied(line).words().map(word => Text(word)) else panic("that isn't a stay")
      for each in date(from).through(date(to)) { listed.push("{unit} {each}") }
    }

    var lived = List<Text>()
    for today in plan_from..=plan_to {
      if home_on(world, row.person, today) is some(home) { lived.push("{home}, {day(today)}") }
    }

    expect listed == lived
    expect days_of(letter, "without heat") == row.cold_days
    expect days_of(letter, "without water") == row.dry_days
    expect days_of(letter, "with neither heat nor water") == row.cold_and_dry_days
    expect letter.contains("On {row.shared_days} of those days") == (row.shared_days > 0)
    expect letter.contains("shared the apartment") == (row.shared_days > 0)
    expect (F64(figure(letter, "You have")) - row.points * 100.0).abs() < 0.5 + 1e-6
  })
}

test "a letter's last line explains its total" (seed: u64) {
  for world in draw_worlds(seed) {
    :divided(rows) = verdict(world) else continue
    letters = write_all(divide(world.to_case())).map(letter => letter.text)
    for i, row in rows {
      letter = letters[i]
      total = total_in(letter)
      share = total - figure(letter, "Expenses repaid")
      var household_total = 0
      for j, other in rows {
        if other.person.household == row.person.household {
          household_total += total_in(letters[j])
        }
      }

      cap = figure_after(letter, "limited to the cap of")
      minimum = figure_after(letter, "raised to the plan's minimum of")
      value = figure_after(letter, "Each point is worth about")
      if household_total == world.cap {
        expect (cap, minimum, value) == (world.cap, none, none)
      } else if share > 0 and total == world.minimum {
        expect (cap, minimum, value) == (none, world.minimum, none)
      } else if value is some(cents) {
        // The value is rounded to half a cent, and the share to a cent.
        expect (F64(cents) * row.points - F64(share)).abs() < 0.5 * row.points + 1.0 + 1e-6
        expect (cap, minimum) == (none, none) and row.points > 0.0
      } else {
        expect (cap, minimum) == (none, none) and row.points == 0.0 and share == 0
      }
    }
  }
}

test "a letter names no other tenant" (seed: u64) {
  for_each_letter(seed, (_, row, letter) => {
    text = key_of(letter)
    expect Person.all.filter(person => text.contains(key_of(person.full_name))) == [row.person]
  })
}

// Adding to the end of a label keeps the order that odd cents go by.
fn with_others_relabeled(world: World, reader: Person) -> Case {
  var case = world.to_case()
  for i, filed in world.filed {
    edit other = case.claims[i]
    if filed.person == reader { continue }
    other.id = "{other.id} bis"
    other.tenant = "{other.tenant} Jr."
    other.contested = not other.contested
    for edit each in other.expenses { each.description = "Something private" }
    if filed.person.household != reader.household { other.household = "{other.household} bis" }
  }

  case
}

test "a letter is the same whatever the others are called, bought or have contested" (seed: u64) {
  for_each_letter(seed, (world, row, letter) => {
    again = divide(with_others_relabeled(world, row.person)) catch _ {
      panic("the case was refused")
    }

    expect write_all(again).filter(each => each.tenant == row.name).map(each => each.text)
      == [letter]
  })
}

test point_value {
  shares.zero_rate                                         => "$0.00"
  shares.Rate { cents: 1, per: 2 * parts_per_point }       => "$0.01"
  shares.Rate { cents: 1, per: 2 * parts_per_point + 1 }   => "$0.00"
  shares.Rate { cents: 123_405, per: parts_per_point }     => "$1,234.05"
  shares.Rate { cents: 9_000_000_000_000_000_000, per: 1 } => "$85,635,144,000,000,000,000,000,000.00"
}
