// Compares `divide` with a slow model in floating point, which shares none of its logic.
import random
import time { Date }
import ./case_file { Case, Claim, Condition, Outage, Plan, Tenancy }
import ./money { Dollars, Money }
import ./samples { date, expense, severity }
import ./settlement { Award, divide }
import ./problems

// Few enough that people often share an apartment, a household or a receipt, or file twice.
table Person | apartment: Int | household: Int {
  ann        | 0              | 0
  bo         | 0              | 0
  cy         | 0              | 1
  di         | 1              | 1
  ed         | 1              | 2
  flo        | 2              | 3
}

// Each amount splits into whole cents among any number of those people.
table Bill | cents: Int {
  water    | 600
  heater   | 4_200
  doctor   | 27_000
  motel    | 90_000
}

// Day 0 is January 20, 2024. The plan covers days 5 to 50, which take in a leap day.
type Day = Int where 0 <= it <= 55
type ApartmentNumber = Int where 0 <= it <= 2

data Filed { person: Person, from: Day, to: Day, bill: Bill?, is_contested: Bool }
data Lapse { apartment: ApartmentNumber, condition: Condition, from: Day, to: Day }
data World { fund: Int, minimum: Int, cap: Int, filed: List<Filed>, lapses: List<Lapse> }

// Draws a world from a seed, since generated lists and amounts rarely make one that can be divided.
fn draw_world(seed: u64) -> World {
  var rng = random.new(seed), filed = List<Filed>(), lapses = List<Lapse>()
  for _ in 0..1 + rng.below(9) {
    filed.push(Filed {
      person: Person.all[rng.below(6)],
      from: rng.below(28),
      to: 27 + rng.below(29),
      bill: Bill.all.get(rng.below(8)),
      is_contested: rng.below(4) == 0,
    })
  }

  for _ in 0..2 + rng.below(9) {
    from = rng.below(56)
    condition: Condition = if rng.below(2) == 0 { :no_heat } else { :no_water }
    lapses.push(Lapse { apartment: rng.below(3), condition, from, to: from + rng.below(56 - from) })
  }

  fund = rng.below(200_000)
  minimum = if rng.below(3) == 0 { 0 } else { rng.below(fund / 5 + 1) }
  World { fund, minimum, cap: fund / 4 + rng.below(fund + 1), filed, lapses }
}

fn day(number: Day) -> Date {
  date("2024-01-20").plus_days(number) else panic("that's a date")
}

fn cents(count: Int) -> Money { Dollars.units(count) }

fn World.to_case(self) -> Case {
  var claims = List<Claim>()
  for i, filed in @filed {
    person = filed.person
    claims.push(Claim {
      id: "C-{i}",
      tenant: person.name,
      household: "H-{person.household}",
      contested: filed.is_contested,
      tenancies: [
        Tenancy { apartment: "{person.apartment}", from: day(filed.from), to: day(filed.to) },
      ],
      expenses: if filed.bill is some(bill) { [expense(bill.name, cents(bill.cents))] } else { [] },
    })
  }

  Case {
    title: "Model",
    plan: Plan {
      fund: cents(@fund),
      minimum_award: cents(@minimum),
      household_cap: cents(@cap),
      from: day(5),
      to: day(50),
      points_per_month: severity,
    },
    outages: @lapses.map(lapse => Outage {
      apartments: ["{lapse.apartment}"],
      condition: lapse.condition,
      from: day(lapse.from),
      to: day(lapse.to),
    }),
    claims,
  }
}

fn World.points(self, person: Person) -> F64 {
  var points = 0.0
  for today in 5..=50 {
    home = Person.all.filter(
      other => other.apartment == person.apartment
        and @filed.any(each => each.person == other and each.from <= today <= each.to)
    )
    if not home.has(person) { continue }
    out = @lapses.filter(
      each => each.apartment == person.apartment and each.from <= today <= each.to
    )
    is_cold = out.any(each => each.condition == :no_heat)
    is_dry = out.any(each => each.condition == :no_water)
    monthly = if is_cold and is_dry {
      15.0
    } else if is_cold {
      10.0
    } else if is_dry {
      8.0
    } else {
      0.0
    }

    month_length = if 12 <= today <= 40 { 29.0 } else { 31.0 }
    points += monthly / month_length / F64(home.size)
  }

  points
}

fn World.expenses(self, person: Person) -> F64 {
  var total = 0
  for bill in Bill.all {
    holders =
      Person.all.filter(other => @filed.any(each => each.person == other and each.bill == bill))
    if holders.has(person) { total += bill.cents / holders.size }
  }

  F64(total)
}

data Row { person: Person, points: F64, repaid: F64, total: F64 = 0.0 }

fn add_up(rows: [Row], amount: fn(Row) -> F64) -> F64 {
  var total = 0.0
  for row in rows { total += amount(row) }
  total
}

// The highest level, up to `most`, that costs no more than `budget`.
fn highest(most: F64, budget: Int, cost: fn(F64) -> F64) -> F64 {
  var low = 0.0, high = most
  for _ in 0..70 {
    middle = (low + high) / 2.0
    if cost(middle) <= F64(budget) + 1e-6 { low = middle } else { high = middle }
  }

  low
}

// `divided` also says by how many cents rounding may move an amount.
type Verdict = divided(List<Row>, F64) | over_cap | over_fund | unspent | decided_by_rounding

fn World.verdict(self) -> Verdict {
  minimum = F64(@minimum)
  people = Person.all.filter(person => @filed.any(each => each.person == person))
  var households = people
    .map(person => Row { person, points: @points(person), repaid: @expenses(person) })
    .group_by(row => row.person.household)
    .values()
  if households.any(rows => rows.size * @minimum > @cap) { return :over_cap }

  for edit rows in households {
    part = highest(1.0, @cap, part => add_up(rows, row => max(minimum, row.repaid * part)))
    for edit row in rows {
      row.repaid = min(row.repaid, max(minimum, row.repaid * part))
    }
  }

  // When the fund is short too, expenses are rounded a second time.
  owed = add_up(households.flat_map(rows => rows), row => row.repaid)
  is_short = owed > F64(@fund) + 1e-3
  if is_short {
    for edit rows in households {
      for edit row in rows { row.repaid *= F64(@fund) / owed }
    }
  }

  everyone = households.flat_map(rows => rows)
  if add_up(everyone, row => max(minimum, row.repaid)) > F64(@fund) + 1e-3 {
    is_close = is_short and everyone.all(row => row.repaid > minimum - 2.0)
    return if is_close { :decided_by_rounding } else { :over_fund }
  }

  // The rate rises for everyone, and each household drops out as it reaches the cap.
  for edit rows in households {
    stop = highest(1e8, @cap, rate => add_up(rows, row => row.at(rate, minimum)))
    for edit row in rows { row.total = row.at(stop, minimum) }
  }

  var rows = households.flat_map(each => each)
  if add_up(rows, row => row.total) < F64(@fund) - 1e-3 { return :unspent }
  rate = highest(1e8, @fund, rate => add_up(rows, row => min(row.total, row.at(rate, minimum))))
  for edit row in rows { row.total = min(row.total, row.at(rate, minimum)) }
  :divided(rows, if is_short { 2.0 } else { 1.0 })
}

fn Row.at(self, rate: F64, minimum: F64) -> F64 { max(minimum, @repaid + @points * rate) }

fn awards_of(case: Case) -> List<Award>? {
  distribution = divide(case) catch _ { return none }
  distribution.households.flat_map(awards => awards)
}

test "agrees with the model" (seed: u64) {
  var rng = random.new(seed)
  for _ in 0..20 { check_against_model(draw_world(u64(rng.below(1 << 62)))) }
}

fn check_against_model(world: World) {
  case = world.to_case()
  match world.verdict() {
    :over_cap => expect divide(case) fails problems.Refusal {
      problems: [:minimums_over_cap(_, _, _), ..],
    }
    :over_fund => expect divide(case) fails problems.Refusal {
      problems: [:minimums_over_fund(_, _)],
    }
    :unspent => expect divide(case) fails problems.Refusal { problems: [:unspent(_)] }
    :decided_by_rounding => {}
    :divided(rows, rounding) => {
      awards = divide(case).households.flat_map(each => each)
      expect awards.map(award => award.tenant.name) == rows.map(row => Text(row.person.name))
      for i, row in rows {
        award = awards[i]
        is_contested = world.filed.any(each => each.person == row.person and each.is_contested)
        (due, other) = if is_contested {
          (award.held_back(), award.paid())
        } else {
          (award.paid(), award.held_back())
        }

        expect other == 0
        expect (F64(due.units) - row.total).abs() < rounding
        expect (F64(award.expenses_repaid.units) - row.repaid).abs() < rounding
      }
    }
  }
}

fn amounts(world: World) -> List<(Text, Int)>? {
  awards_of(world.to_case())
    .map(awards => awards.map(each => (each.tenant.name, each.amount.units)))
}

test "entering everything twice, in any order, moves no money" (seed: u64) {
  world = draw_world(seed)
  var twice = World {
    ..world,
    filed: world.filed + world.filed,
    lapses: world.lapses + world.lapses,
  }

  var rng = random.new(seed)
  rng.shuffle(edit twice.filed)
  rng.shuffle(edit twice.lapses)
  expect amounts(twice) == amounts(world)
}

test "upholding the contested claims pays just their holdbacks" (seed: u64) {
  world = draw_world(seed)
  upheld = World { ..world, filed: world.filed.map(each => Filed { ..each, is_contested: false }) }
  expect amounts(upheld) == amounts(world)
}

test "the drawn worlds reach every kind of outcome" {
  var seen = Map<Text, Int>()
  for seed in 0..400 {
    seen.increment(match draw_world(u64(seed)).verdict() {
      :divided(_, rounding) => "divided {rounding}"
      :over_cap => "over cap"
      :over_fund => "over fund"
      :unspent => "unspent"
      :decided_by_rounding => continue
    })
  }

  expect seen.size == 5
}
