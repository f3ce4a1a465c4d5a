// Compares `divide` with a slow model in floating point, which shares none of its logic.
import random
import ./case_file { Case, Claim, key_of }
import ./hardship { parts_per_point }
import ./samples { expense, tenancy }
import ./settlement { Award, divide }
import ./problems { Problem }
import ./worlds { Bill, Filed, Person, World, cents, draw_world, draw_worlds, plan_from, plan_to }

fn claims_of(world: World, person: Person) -> List<Filed> {
  world.filed.filter(each => each.person == person)
}

// The apartment that this person claims to have lived in that day.
pub fn home_on(world: World, person: Person, today: Int) -> Int? {
  if not world.filed.any(each => each.person == person and each.from <= today <= each.to) {
    return none
  }

  if today < world.moves[Int(person)] { person.first_home } else { person.second_home }
}

// What the model expects for one tenant. Amounts are in cents.
pub data Row {
  person: Person,
  name: Text,
  is_contested: Bool,
  expenses: Int,
  cold_days: Int = 0,
  dry_days: Int = 0,
  cold_and_dry_days: Int = 0,
  shared_days: Int = 0,
  points: F64 = 0.0,
  repaid: F64,
  total: F64 = 0.0,
}

pub fn row_for(world: World, person: Person) -> Row {
  filed = claims_of(world, person)
  expenses = Bill.all.sum(bill => part_of_bill(world, person, bill))
  var row = Row {
    person,
    name: filed[0].spelling.spell(person.full_name),
    is_contested: filed.any(each => each.is_contested),
    expenses,
    repaid: F64(expenses),
  }

  for today in plan_from..=plan_to {
    home = home_on(world, person, today) else continue
    out = world.lapses.filter(
      each => each.apartments.any(number => number == home) and each.from <= today <= each.to
    )
    if out.is_empty() { continue }

    var monthly = 15.0
    if out.all(each => each.condition == :no_heat) {
      monthly = 10.0
      row.cold_days += 1
    } else if out.all(each => each.condition == :no_water) {
      monthly = 8.0
      row.dry_days += 1
    } else {
      row.cold_and_dry_days += 1
    }

    roommates = Person.all.count(other => home_on(world, other, today) == home)
    if roommates > 1 { row.shared_days += 1 }
    month_length = if 12 <= today <= 40 { 29.0 } else { 31.0 }
    row.points += monthly / month_length / F64(roommates)
  }

  row
}

pub fn holders_of(world: World, bill: Bill) -> List<Person> {
  Person.all.filter(person => claims_of(world, person).any(each => each.bills.has(bill)))
}

// As if the bill's cents were dealt out one at a time, like cards.
pub fn part_of_bill(world: World, person: Person, bill: Bill) -> Int {
  holders = holders_of(world, bill)
  seat = holders.find(person) else return 0
  (bill.cents - seat).ceil_div(holders.size)
}

pub fn add_up(rows: [Row], amount: fn(Row) -> F64) -> F64 {
  var total = 0.0
  for row in rows { total += amount(row) }
  total
}

// The highest level, up to `most`, that costs no more than `budget`.
pub fn highest(most: F64, budget: Int, cost: fn(F64) -> F64) -> F64 {
  var low = 0.0, high = most
  for _ in 0..70 {
    middle = (low + high) / 2.0
    if cost(middle) <= F64(budget) + 1e-6 { low = middle } else { high = middle }
  }

  low
}

// `rounding` is how many cents rounding may move `needed` by.
pub type Verdict =
  | divided(List<Row>)
  | over_cap(households: List<List<Row>>)
  | over_fund(needed: F64, left: F64, rounding: F64)
  | unspent(cents: F64)
  | decided_by_rounding

pub fn verdict(world: World) -> Verdict {
  minimum = F64(world.minimum)
  people = Person.all.filter(person => world.filed.any(each => each.person == person))
  var households =
    people.map(person => row_for(world, person)).group_by(row => row.person.household).values()
  crowded = households.filter(rows => rows.size * world.minimum > world.cap)
  if not crowded.is_empty() { return :over_cap(crowded) }

  for edit rows in households {
    part = highest(1.0, world.cap, part => add_up(rows, row => max(minimum, row.repaid * part)))
    for edit row in rows {
      row.repaid = min(row.repaid, max(minimum, row.repaid * part))
    }
  }

  // If the fund is short, the fraction that's repaid rises for everyone, and each household drops
  // out as it reaches what the cap allows.
  is_short = add_up(households.flat_map(rows => rows), row => row.repaid) > F64(world.fund) + 1e-3
  if is_short {
    limits = households.map(rows => add_up(rows, row => row.repaid))
    owed = households.map(rows => add_up(rows, row => F64(row.expenses)))
    fraction = highest(1.0, world.fund, fraction => {
      var total = 0.0
      for h, limit in limits { total += min(limit, owed[h] * fraction) }
      total
    })

    for h, limit in limits {
      if owed[h] * fraction >= limit { continue }
      for edit row in households[h] { row.repaid = F64(row.expenses) * fraction }
    }
  }

  everyone = households.flat_map(rows => rows)
  if add_up(everyone, row => max(minimum, row.repaid)) > F64(world.fund) + 1e-3 {
    is_close = is_short and everyone.all(row => row.repaid > minimum - 1.0)
    if is_close { return :decided_by_rounding }

    needed = add_up(everyone, row => max(minimum - row.repaid, 0.0))
    left = F64(world.fund) - add_up(everyone, row => row.repaid)
    below_minimum = everyone.count(row => row.repaid < minimum)
    return :over_fund(needed, left, if is_short { F64(below_minimum) } else { 1e-3 })
  }

  // The rate rises for everyone, and each household drops out as it reaches the cap.
  for edit rows in households {
    stop = highest(1e8, world.cap, rate => add_up(rows, row => row.at(rate, minimum)))
    for edit row in rows { row.total = row.at(stop, minimum) }
  }

  var rows = households.flat_map(each => each)
  unspent = F64(world.fund) - add_up(rows, row => row.total)
  if unspent > 1e-3 { return :unspent(unspent) }
  rate =
    highest(1e8, world.fund, rate => add_up(rows, row => min(row.total, row.at(rate, minimum))))
  for edit row in rows { row.total = min(row.total, row.at(rate, minimum)) }
  :divided(rows)
}

fn Row.at(self, rate: F64, minimum: F64) -> F64 { max(minimum, @repaid + @points * rate) }

fn awards_of(case: Case) -> List<Award>? {
  distribution = divide(case) catch _ { return none }
  distribution.households.flat_map(awards => awards)
}

fn problems_of(case: Case) -> List<Problem> {
  _ = divide(case) catch refusal { return refusal.problems }
  []
}

test "agrees with the model" (seed: u64) {
  for world in draw_worlds(seed) { check_against_model(world) }
}

fn check_against_model(world: World) {
  case = world.to_case()
  match verdict(world) {
    :over_cap(households) => expect problems_of(case) == households.map(rows => {
      name = claims_of(world, rows[0].person)[0].spelling.spell("Home {rows[0].person.household}")
      Problem.minimums_over_cap(name, cents(rows.size * world.minimum), cents(world.cap))
    })
    :over_fund(needed, left, rounding) => {
      [:minimums_over_fund(told_needed, told_left)] =
        problems_of(case) else panic("the minimums weren't reported")
      expect (F64(told_needed.units) - needed).abs() < rounding
      expect (F64(told_left.units) - left).abs() < 1e-3
      expect told_needed > told_left
    }
    :unspent(rest) => {
      [:unspent(told)] = problems_of(case) else panic("the unspent money wasn't reported")
      expect (F64(told.units) - rest).abs() < 1e-3
    }
    :decided_by_rounding => {}
    :divided(rows) => {
      awards = divide(case).households.flat_map(each => each)
      expect awards.map(award => award.tenant.name) == rows.map(row => row.name)
      for i, row in rows { check_award(awards[i], row) }
    }
  }
}

fn check_award(award: Award, row: Row) {
  (due, other) = if row.is_contested {
    (award.held_back(), award.paid())
  } else {
    (award.paid(), award.held_back())
  }

  expect other == 0
  expect (F64(due.units) - row.total).abs() < 1.0
  expect (F64(award.expenses_repaid.units) - row.repaid).abs() < 1.0
  expect award.tenant.expenses().units == row.expenses
  expect (F64(Int(award.hardship.parts)) - row.points * F64(parts_per_point)).abs() < 0.5
}

// The first claim gives a name's spelling, so this goes by its key.
fn amounts(world: World) -> List<(Text, Int)>? {
  awards_of(world.to_case())
    .map(awards => awards.map(each => (key_of(each.tenant.name), each.amount.units)))
}

test "entering everything twice, in any order, moves no money" (seed: u64) {
  world = draw_world(seed)
  var twice = World {
    ..world,
    filed: world.filed + world.filed,
    lapses: world.lapses + world.lapses,
  }

  var rng = random.new(seed)
  rng.shuffle(edit twice.filed)
  rng.shuffle(edit twice.lapses)
  expect amounts(twice) == amounts(world)
}

test "upholding the contested claims pays just their holdbacks" (seed: u64) {
  world = draw_world(seed)
  upheld = World { ..world, filed: world.filed.map(each => Filed { ..each, is_contested: false }) }
  expect amounts(upheld) == amounts(world)
}

test "a cap that no household would reach moves no money" (seed: u64) {
  for world in draw_worlds(seed) {
    uncapped = World { ..world, cap: 1 << 40 }
    distribution = divide(uncapped.to_case()) catch _ { continue }
    most = distribution.households.map(awards => awards.sum(award => award.amount.units)).max()
      else panic("every world has a tenant")
    expect amounts(World { ..world, cap: most + 1 }) == amounts(uncapped)
  }
}

test "the drawn worlds reach every kind of outcome" {
  var seen = Map<Text, Int>()
  for seed in 0..400 {
    seen.increment(match verdict(draw_world(u64(seed))) {
      :divided(rows) => "divided {rows.any(row => row.total > row.repaid + 0.5)}"
      :over_cap(_) => "over cap"
      :over_fund(_, left, _) => "over fund {left > 0.5}"
      :unspent(_) => "unspent"
      :decided_by_rounding => continue
    })
  }

  expect seen.size == 6
}

test "the drawn worlds have moves, odd cents to split, and names spelled two ways" {
  var moves = 0, odd_splits = 0, respellings = 0
  for seed in 0..100 {
    world = draw_world(u64(seed))
    awards = awards_of(world.to_case()) else continue
    moves += awards.count(award => {
      stays = award.tenant.stays
      stays.any(stay => key_of(stay.apartment) != key_of(stays[0].apartment))
    })

    odd_splits += Bill.all.count(bill => bill.cents % max(holders_of(world, bill).size, 1) > 0)
    respellings += world.filed.count(
      each => each.spelling != claims_of(world, each.person)[0].spelling
    )
  }

  expect moves >= 20 and odd_splits >= 20 and respellings >= 20
}

// The ways to get a copy of the first claim wrong.
type Mistake = other_name | other_household | other_apartment | other_amount | other_year

test "one mistake in a sound case is refused, and is the only reason given" (seed: u64) {
  world = draw_world(seed)
  var case = world.to_case()
  case.claims[0].expenses.push(expense("Taxi", 10))
  first = case.claims[0]
  var wrong = Claim { ..first, id: "Copy" }
  mistake = each(Mistake.all)
  match mistake {
    :other_name => wrong = Claim { ..first, id: " c-0", tenant: "Pat" }
    :other_household => wrong.household = "Elsewhere"
    :other_apartment => wrong.tenancies = [tenancy("Attic")]
    :other_amount => wrong.expenses = [expense("TAXI", 10.01)]
    :other_year => wrong = Claim {
      ..wrong,
      tenant: "Pat",
      tenancies: [tenancy("Attic", "2025-01-01")],
    }
  }

  case.claims.push(wrong)
  found = problems_of(case)
  match mistake {
    :other_name => expect found == [:claim_id_reused("C-0")]
    :other_household =>
      expect found == [:two_households(first.tenant, first.household, "Elsewhere")]
    :other_apartment => expect found.size > 0
      and found.all(each => each is :two_apartments(name, _, _, _) and name == first.tenant)
    :other_amount => expect found == [:two_amounts("Taxi", 10, 10.01)]
    :other_year => expect found == [:no_tenancy("Pat")]
  }
}
