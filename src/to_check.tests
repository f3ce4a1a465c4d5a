// The report's lines to check, as a user of the library gets them.
import time { Date }
import /settle { Case, Claim, divide, report_for }
import ./model { home_on }
import ./samples { alder_street, april_plan, cedar_row, expense, filing, outage, tenancy }
import ./worlds { Person, World, day, draw_world, draw_worlds, plan_from, plan_to }

test "every kind of line has its place in the report" {
  var case = cedar_row(
    april_plan(1000, 100, 1000),
    ["1", "2"],
    [
      filing("C-1", "Ana Abara", "1", [expense("R-1", 100)]),
      filing("C-2", "Abara, Ana", "3", household: "Abara"),
      filing("C-3", "Ben Bell", "2", [expense("R-1", 100)]),
      filing("C-4", "BEN BELL", "2", from: "2024-04-01", to: "2024-04-30"),
    ],
  )
  case.outages.push(outage(:no_heat, "2025-04-01", "2025-04-30", ["9"]))
  case.outages.push(outage(:no_heat, "2024-04-01", "2024-04-30", ["1"]))
  expect report_for(divide(case)) == """
    Tenants of 5 Cedar Row

    Tenant      Household  Points  Expenses    Award  Held back  Notes
    Abara, Ana  Abara        0.00     $0.00  $100.00      $0.00  minimum
    Ana Abara   Abara       30.00    $50.00  $450.00      $0.00
    Ben Bell    Bell        30.00    $50.00  $450.00      $0.00

    Awards     $1,000.00
    Held back      $0.00
    Fund       $1,000.00

    To check before letters go out:
    - These tenants look alike, but were counted separately: "Ana Abara", "Abara, Ana".
    - Claims C-3, C-4 were merged as one tenant, Ben Bell.
    - Receipt R-1 was split among Ana Abara, Ben Bell.
    - Apartment 9 has outages, but nobody claims to have lived there.
    - Apartment 3 has tenants, but no outages between the plan's dates.
    - Household Abara shares one cap, but is in different apartments on the same day.
    - The outage from 2024-04-01 has no day between the plan's dates.
    - The tenancy from 2024-04-01 on claim C-4 has no day between the plan's dates.

    """
}

test "two families that were entered as one household are pointed out" {
  var case = alder_street()
  case.claims[2].tenant = "Dana Alvarez"
  case.claims[2].household = "Alvarez"
  expect report_for(divide(case)) == """
    Tenants of 410 Alder Street v. Harbor Holdings

    Tenant         Household  Points  Expenses      Award   Held back  Notes
    Dana Alvarez   Alvarez     15.00    $60.25  $2,911.68       $0.00  at cap
    Luis Alvarez   Alvarez     16.50     $0.00  $3,136.58       $0.00  at cap
    Maria Alvarez  Alvarez     26.50   $914.20  $5,951.74       $0.00  at cap
    Wei Chen       Chen         5.00    $60.25      $0.00  $10,353.14  contested
    Sam Okafor     Okafor       0.80     $0.00  $1,646.86       $0.00

    Awards     $13,646.86
    Held back  $10,353.14
    Fund       $24,000.00

    To check before letters go out:
    - Claims C-1, C-6 were merged as one tenant, Maria Alvarez.
    - Receipt R-2 was split among Dana Alvarez, Wei Chen.
    - Household Alvarez shares one cap, but is in different apartments on the same day.

    """
}

// The Alvarezes are in 1A all year, and Dana Brooks is in 2B until August 31.
test "a household is pointed out for a single day of the plan, and not for a move" {
  for (household, tenancies, is_named) in [
    ("brooks", [tenancy("3C", "2025-09-01")], false),
    ("brooks", [tenancy("3C", "2025-08-31")], true),
    ("brooks", [tenancy("2b", "2025-01-01")], false),
    ("alvarez", [tenancy("3C", "2025-12-31")], true),
  ] {
    var case = alder_street()
    case.claims.push(Claim { ..filing("C-7", "Zoe", "3C"), household, tenancies })
    case.claims[6].tenancies.push(tenancy("3C", "2024-01-01", "2024-12-31"))
    expect report_for(divide(case)).contains("shares one cap") == is_named
  }
}

test "outages and tenancies in the wrong year are pointed out, unless a day is left in the plan" {
  var case = alder_street()
  case.outages[2] = outage(:no_water, "2024-03-01", "2024-04-30")
  case.outages.push(outage(:no_heat, "2024-12-01", "2025-01-01", ["2B"]))
  case.claims[5].tenancies = [tenancy("1a", "2024-01-01", "2024-06-30")]
  case.claims.push(Claim {
    id: "C-7",
    tenant: "Lee Brooks",
    household: "Brooks",
    tenancies: [tenancy("3C", "2025-09-01"), tenancy("3C", "2024-05-01", "2024-12-31")],
  })

  expect report_for(divide(case)) == """
    Tenants of 410 Alder Street v. Harbor Holdings

    Tenant         Household  Points  Expenses      Award  Held back  Notes
    Luis Alvarez   Alvarez     10.00     $0.00  $3,695.27      $0.00  at cap
    Maria Alvarez  Alvarez     20.00   $914.20  $8,304.73      $0.00  at cap
    Dana Brooks    Brooks      15.00    $60.25  $7,469.88      $0.00
    Lee Brooks     Brooks       0.40     $0.00  $1,000.00      $0.00  minimum
    Wei Chen       Chen         5.00    $60.25      $0.00  $2,530.12  contested
    Sam Okafor     Okafor       0.40     $0.00  $1,000.00      $0.00  minimum

    Awards     $21,469.88
    Held back   $2,530.12
    Fund       $24,000.00

    To check before letters go out:
    - Claims C-1, C-6 were merged as one tenant, Maria Alvarez.
    - Receipt R-2 was split among Dana Brooks, Wei Chen.
    - The outage from 2024-03-01 has no day between the plan's dates.
    - The tenancy from 2024-01-01 on claim C-6 has no day between the plan's dates.
    - The tenancy from 2024-05-01 on claim C-7 has no day between the plan's dates.

    """
}

test "each tenancy outside the plan has its line, with the id as it's typed on that claim" {
  var case = alder_street()
  late = Claim { ..case.claims[0], id: "c-1", tenancies: [tenancy("1A", "2026-01-01")] }
  case.claims.append([late, late])
  line = "- The tenancy from 2026-01-01 on claim c-1 has no day between the plan's dates.\n"
  expect report_for(divide(case)).ends_with(line + line)
}

// Goes through each household's days, one at a time.
fn household_lines(world: World) -> List<Text> {
  var lines = List<Text>()
  for number, members in Person.all.group_by(person => person.household) {
    var is_split = false
    for today in plan_from..=plan_to {
      homes = Set.of(members.filter_map(person => home_on(world, person, today)))
      if homes.size > 1 { is_split = true }
    }

    if not is_split { continue }

    first = members.flat_map(person => world.filed.filter(each => each.person == person))[0]
    name = first.spelling.spell("Home {number}")
    lines.push("- Household {name} shares one cap, but is in different apartments on the same day.")
  }

  lines
}

// Whether any of the plan's days, tried one at a time, is between those dates.
fn has_plan_day(from: Date, to: Date?) -> Bool {
  day(plan_from).through(day(plan_to)).any(date => from <= date and date <= (to else date))
}

fn outside_lines(case: Case) -> List<Text> {
  var entries = List<Text>()
  for each in case.outages {
    if not has_plan_day(each.from, each.to) { entries.push("outage from {each.from}") }
  }

  for filed in case.claims {
    for each in filed.tenancies {
      if not has_plan_day(each.from, each.to) {
        entries.push("tenancy from {each.from} on claim {filed.id}")
      }
    }
  }

  entries.map(entry => "- The {entry} has no day between the plan's dates.")
}

// Checks that the report ends with just those lines, and returns how many there are of each kind.
fn check_report(world: World) -> List<Int> {
  case = world.to_case()
  report = report_for(divide(case) catch _ { return [0, 0, 0] })
  lines = report.lines().map(line => Text(line))
  expected = household_lines(world) + outside_lines(case)
  starts = ["- Household ", "- The outage ", "- The tenancy "]
  expect lines.filter(line => starts.any(start => line.starts_with(start))) == expected
  expect lines.ends_with(expected)
  starts.map(start => Int(lines.count(line => line.starts_with(start))))
}

test "just the split households and the entries that count for no day get a line" (seed: u64) {
  for world in draw_worlds(seed) { _ = check_report(world) }
}

test "the drawn worlds have split households, and both kinds of stray" {
  counts = List.filled_by(400, seed => check_report(draw_world(u64(seed))))
  expect [0, 1, 2].all(kind => counts.count(each => each[kind] > 0) >= 10)
}
