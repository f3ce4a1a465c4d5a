// Reads the figures back out of the later rounds of drawn cases, and compares them with a slow
// model in floating point, which shares none of their logic.
import random
import /settle { Account, Case, Decisions, Label, Round, Rounds }
import ./case_file { key_of }
import ./model { Row, add_up, highest, row_for }
import ./money { dollars }
import ./reading { figures_in, round_in }
import ./worlds { Filed, Person, World, cents, day, draw_worlds, plan_from, plan_to }

// A claim that's due in a round after the last is never decided.
data Fate { round: Int, is_upheld: Bool }

fn Fate.verb(self) -> Str {
  if @is_upheld { "upheld" } else { "rejected" }
}

// `fates` has an item for each claim, which counts only if that claim is contested.
// `smallest_payments` has the cents that rounds 2, 3 and so on set.
data History { world: World, fates: List<Fate>, smallest_payments: List<Int> }

const last_round = 4

// Contests more of the claims, and gives some tenants another that has no day in the plan.
fn draw_as_entered(seed: u64) -> List<History> {
  var rng = random.new(seed)
  draw_worlds(seed).map(world => {
    var filed = copy world.filed
    for each in world.filed {
      if rng.below(6) == 0 { filed.push(Filed { ..each, from: 0, to: plan_from - 1 }) }
    }

    for edit each in filed { each.is_contested = rng.below(2) == 0 }
    fates = filed.map(_ => Fate { round: 2 + rng.below(last_round), is_upheld: rng.below(3) == 0 })
    smallest_payments = List.filled_by(last_round - 1, _ => {
      if rng.below(2) == 0 { 0 } else { rng.below(world.fund / 2 + 1) }
    })

    History { world: World { ..world, filed }, fates, smallest_payments }
  })
}

fn draw_histories(seed: u64) -> List<History> { draw_as_entered(seed).map(each => each.cured()) }

// Each claim that isn't contested, paired with each rejected claim of the same person that has a
// day of the plan or a bill in common with it.
fn History.copies(self) -> List<(Int, Int)> {
  var found = List<(Int, Int)>()
  for at, one in @world.filed {
    for original, other in @world.filed {
      fate = @fates[original]
      is_rejected = other.is_contested and fate.round <= last_round and not fate.is_upheld
      if one.is_contested or not is_rejected or one.person != other.person { continue }

      has_day = max(max(one.from, other.from), plan_from) <= min(min(one.to, other.to), plan_to)
      if has_day or one.bills.any(bill => other.bills.has(bill)) { found.push((at, original)) }
    }
  }

  found
}

// Marks each copy contested, and upholds it in the round of a rejection.
fn History.cured(self) -> History {
  var history = copy self
  for (at, original) in @copies() {
    history.world.filed[at].is_contested = true
    history.fates[at] = Fate { round: @fates[original].round, is_upheld: true }
  }

  history
}

fn History.decided_in(self, round: Int) -> List<Int> {
  List
    .filled_by(@fates.size, i => Int(i))
    .filter(i => @world.filed[i].is_contested and @fates[i].round == round)
}

fn History.loses_claim(self, person: Person, round: Int) -> Bool {
  @decided_in(round).any(at => @world.filed[at].person == person and not @fates[at].is_upheld)
}

fn History.case_until(self, last: Int) -> Case {
  var case = @world.to_case()
  for round in 2..=last {
    var decisions = Decisions { smallest_payment: cents(@smallest_payments[round - 2]) }
    for i in @decided_in(round).reversed() {
      id = Label("c-{i}")
      if @fates[i].is_upheld { decisions.upheld.push(id) } else { decisions.rejected.push(id) }
    }

    case.later_rounds.push(decisions)
  }

  case
}

// The round as it would be if it set no smallest payment, though the earlier ones did.
fn History.unskipped(self, round: Int) -> Round {
  var case = @case_until(round)
  case.later_rounds[round - 2].smallest_payment = 0
  round_in(round, case)
}

// The world as if the rejected claims, and the tenants with no day left, had never been filed.
fn History.world_in(self, round: Int) -> World {
  var filed = List<Filed>()
  for i, each in @world.filed {
    if not each.is_contested or @fates[i].round > round {
      filed.push(each)
    } else if @fates[i].is_upheld {
      filed.push(Filed { ..each, is_contested: false })
    }
  }

  World {
    ..@world,
    filed: filed.filter(
      one => filed.any(other => other.person == one.person and other.to >= plan_from)
    ),
  }
}

// What a report says of one tenant. It doesn't give the amount that's `skipped`.
data Line {
  points: Int,
  expenses: Int,
  before: Int,
  now: Int,
  held: Int,
  notes: Text,
  skipped: Int = 0,
}

fn Line.total(self) -> Int { @before + @now + @held }

fn line_from(text: Str) -> Line {
  notes = text.cut_last('.').1?.trim_chars(ascii_set("0123456789 ")) else panic("no figures")
  match figures_in(text) {
    [points, expenses, paid, held] => Line { points, expenses, before: 0, now: paid, held, notes }
    [points, expenses, before, now, held] => Line { points, expenses, before, now, held, notes }
    else => panic("the row lacks a figure")
  }
}

// A level rises for everyone, and each household drops out as it reaches the cap.
fn raise(edit rows: List<Row>, most: F64, world: World, due: fn(Row, F64) -> F64) {
  var stops = Map<Int, F64>()
  for household, members in rows.group_by(row => row.person.household) {
    stops[household] = highest(most, world.cap, level => add_up(members, row => due(row, level)))
  }

  common = highest(most, world.fund, level => {
    add_up(rows, row => due(row, min(level, stops[row.person.household])))
  })

  for edit row in rows {
    row.total = due(row, min(common, stops[row.person.household]))
  }
}

// `minimums` has an item for each person. Tenants who have dropped out get no row.
fn model_rows(world: World, minimums: [F64]) -> List<Row> {
  people = Person.all.filter(person => world.filed.any(each => each.person == person))
  var rows = people.map(person => row_for(world, person))
  raise(edit rows, 1.0, world, (row, part) => max(minimums[Int(row.person)], row.repaid * part))
  if add_up(rows, row => row.total) > F64(world.fund) - 1e-3 { return rows }

  for edit row in rows { row.repaid = min(row.repaid, row.total) }
  raise(edit rows, 1e8, world, (row, rate) => {
    max(minimums[Int(row.person)], row.repaid + row.points * rate)
  })

  rows
}

fn household_total(person: Person, people: [Person], lines: [Line]) -> Int {
  var total = 0
  for i, other in people {
    if other.household == person.household { total += lines[i].total() }
  }

  total
}

fn notes_on(line: Line, row: Row, is_at_cap: Bool) -> List<Text> {
  var notes = List<Text>()
  if row.is_contested { notes.push("contested") }
  if is_at_cap { notes.push("at cap") }
  if line.total() < row.expenses { notes.push("expenses cut") }
  notes
}

// Checks the report of a round that skips nothing against the lines of the one before, and returns
// its own lines.
fn check_report(history: History, round: Round, people: [Person], earlier: [Line]) -> List<Line> {
  world = history.world_in(round.number)
  text = settle.later_report_for(round).lines()
  lines = text[4..4 + people.size].map(line => line_from(line))
  var minimums = Person.all.map(_ => 0.0)
  for i, person in people {
    lost = history.loses_claim(person, round.number)
    kept = earlier[i].total() + earlier[i].skipped
    minimums[Int(person)] = F64(if lost { world.minimum } else { kept })
    expect lines[i].before == earlier[i].before + earlier[i].now
    expect lost or lines[i].total() >= kept
  }

  rows = model_rows(world, minimums)
  for i, line in lines {
    row = rows.first_where(each => each.person == people[i]) else {
      expect line == Line { points: 0, expenses: 0, before: 0, now: 0, held: 0, notes: "rejected" }
      continue
    }

    household = household_total(row.person, people, lines)
    expect line.notes == notes_on(line, row, household == world.cap).join(", ")
    expect household <= world.cap
    expect (F64(line.total()) - row.total).abs() < 1.0
    expect (F64(line.points) - row.points * 100.0).abs() < 0.5 + 1e-6
    expect line.expenses == min(row.expenses, line.total())
    expect (if row.is_contested { line.before + line.now } else { line.held }) == 0
  }

  court = world.fund - lines.sum(line => line.total())
  expect (F64(court) - (F64(world.fund) - add_up(rows, row => row.total))).abs() < 1e-3
  check_totals(text[4 + people.size..], lines, world.fund)
  lines
}

fn check_totals(text: [Str], lines: [Line], fund: Int) {
  court = fund - lines.sum(line => line.total())
  var totals: List<Int> = [
    lines.sum(line => line.before),
    lines.sum(line => line.now),
    lines.sum(line => line.held),
  ]

  if court > 0 { totals.push(court) }
  expect text.flat_map(line => figures_in(line)) == totals + [fund]
}

// Checks that the report is just the unskipped one without its small payments, to the cent, and
// returns its lines.
fn check_skipping(history: History, round: Round, people: [Person], earlier: [Line]) -> List<Line> {
  world = history.world_in(round.number)
  unskipped = check_report(history, history.unskipped(round.number), people, earlier)
  var lines = copy unskipped
  for i, line in unskipped {
    would_fall =
      line.before < earlier[i].total() and not history.loses_claim(people[i], round.number)
    is_small = 0 < line.now < history.smallest_payments[round.number - 2]
    if is_small and not would_fall and line.before >= world.minimum { lines[i].now = 0 }
  }

  for i, person in people {
    if lines[i].notes == "rejected" { continue }

    row = row_for(world, person)
    var notes = notes_on(lines[i], row, household_total(person, people, lines) == world.cap)
    if lines[i].now < unskipped[i].now { notes.push("too small") }
    lines[i].notes = notes.join(", ")
    lines[i].expenses = min(row.expenses, lines[i].total())
  }

  text = settle.later_report_for(round).lines()
  expect text[4..4 + people.size].map(line => line_from(line)) == lines
  check_totals(text[4 + people.size..], lines, world.fund)
  for i, line in unskipped { lines[i].skipped = line.now - lines[i].now }
  lines
}

fn check_letters(history: History, round: Round, people: [Person], lines: [Line]) {
  var letters = settle.later_letters_for(round).reversed()
  decided = history.decided_in(round.number)
  occasion = if decided.is_empty() { "" } else { ", which follows decisions on contested claims" }
  for i, person in people {
    var news = decided
      .filter(at => history.world.filed[at].person == person)
      .map(at => "Your claim C-{at} was {history.fates[at].verb()}.")
    if lines[i].now == 0 and news.is_empty() { continue }

    if lines[i].skipped > 0 {
      kept = dollars(cents(lines[i].skipped))
      news.push("Your payment of {kept} is too small to send now, and is being kept for you.")
    }

    letter = letters.pop() else panic("a letter is missing")
    text = letter.text.lines()
    expect text[5] == "This is round {round.number} of the settlement{occasion}."
    expect text[6..7 + news.size].join("\n") == (news + [""]).join("\n")
    expect text[6 + news.size..10 + news.size].flat_map(line => figures_in(line))
      == [lines[i].before, lines[i].now, lines[i].held]
    expect Person.all.filter(each => key_of(letter.text).contains(key_of(each.full_name)))
      == [person]
    if lines[i].notes == "rejected" {
      expect text.size == 10 + news.size
    } else {
      expect figures_in(text[text.size - 1].trim_suffix("points.")) == [lines[i].points]
      world = history.world_in(round.number)
      expect letter.text.contains("could not be repaid in full")
        == (lines[i].total() + lines[i].skipped < row_for(world, person).expenses)
      expect letter.text.contains("We combined your claims")
        == (world.filed.count(each => each.person == person) > 1)
    }
  }

  expect letters.is_empty()
}

// None if round 1 is refused. The later rounds never are.
fn rounds_of(history: History) -> Rounds? {
  _ = settle.divide(history.world.to_case()) catch _ { return none }
  settle.divide_rounds(history.case_until(last_round)) catch _ {
    panic("a later round was refused")
  }
}

test "every later report and letter has the model's figures" (seed: u64) {
  for history in draw_histories(seed) {
    all = rounds_of(history) else continue
    people = Person.all.filter(person => history.world.filed.any(each => each.person == person))
    var lines =
      settle.report_for(all.first).lines()[3..3 + people.size].map(line => line_from(line))
    for round in all.later {
      lines = check_skipping(history, round, people, lines)
      check_letters(history, round, people, lines)
    }
  }
}

// What the tenant is counted as having, and that claim has too.
fn counted_from(filed: Filed, account: Account) -> List<Text> {
  var found = List<Text>()
  for today in filed.from..=filed.to {
    if account.tenant.stays.any(stay => stay.span.has(day(today))) { found.push("day {today}") }
  }

  for bill in filed.bills {
    if account.tenant.receipts.any(each => key_of(each.expense.receipt) == bill.name) {
      found.push(bill.name)
    }
  }

  found
}

test "nobody is paid for a rejected day or receipt, unless an upheld claim has it too" (seed: u64) {
  for history in draw_as_entered(seed) + draw_histories(seed) {
    all = settle.divide_rounds(history.case_until(last_round)) catch _ { continue }
    for account in all.later[last_round - 2].accounts() {
      if account.tenant.is_contested { continue }

      var upheld = Set<Text>(), rejected = Set<Text>()
      for at in [2, 3, 4].flat_map(round => history.decided_in(round)) {
        filed = history.world.filed[at]
        if key_of(filed.person.full_name) != key_of(account.tenant.name) { continue }
        edit counted = if history.fates[at].is_upheld { upheld } else { rejected }
        counted.extend(counted_from(filed, account))
      }

      expect rejected.difference(upheld).keys() == []
    }
  }
}

// The report and the letters of each round.
fn printed(all: Rounds) -> List<(Text, List<settle.Letter>)> {
  var pages = all.later.map(each => (settle.later_report_for(each), settle.later_letters_for(each)))
  pages.insert(0, (settle.report_for(all.first), settle.letters_for(all.first)))
  pages
}

test "adding a round never changes an earlier one" (seed: u64) {
  for history in draw_histories(seed).first_items(5) {
    pages = printed(rounds_of(history) else continue)
    for last in 1..last_round {
      expect printed(settle.divide_rounds(history.case_until(last))) == pages[..last]
    }
  }
}

// What each tenant is paid in all the rounds, and what's still held back for them.
fn received(all: Rounds) -> List<(Int, Int)> {
  var sums = all.first.awards().map(award => (award.paid().units, award.held_back().units))
  for round in all.later {
    for i, each in round.accounts() {
      sums[i] = (sums[i].0 + each.pay_now().units, each.held_back().units)
    }
  }

  sums
}

test "skipping changes when a tenant is paid, and never how much" (seed: u64) {
  for history in draw_histories(seed) {
    due = received(rounds_of(History { ..history, smallest_payments: [0, 0, 0] }) else continue)
    fund = history.world.fund
    for smallest_payments in [history.smallest_payments, [fund, fund, fund]] {
      var case = History { ..history, smallest_payments }.case_until(last_round)
      case.later_rounds.push(Decisions {})
      expect received(settle.divide_rounds(case)) == due
    }
  }
}

test "every copy is refused, and the cure changes no round before the rejection" (seed: u64) {
  for history in draw_as_entered(seed) {
    var copies = history.copies()
    round = copies.map(((_, original)) => history.fates[original].round).min() else continue
    cured = printed(rounds_of(history.cured()) else continue)
    copies.dedup_by(((at, _)) => at)
    problems = copies.map(((at, original)) => {
      settle.Problem.uncontested_copy("C-{at}", "C-{original}", history.fates[original].round)
    })

    expect settle.divide_rounds(history.case_until(last_round)) fails refusal
      and refusal.problems == problems
    expect printed(settle.divide_rounds(history.case_until(round - 1))) == cured[..round - 1]
  }
}

test "the drawn histories reach every kind of later round" {
  var court = 0, short = 0, capped = 0, dropped = 0, lowered = 0, kept = 0
  for seed in 0..30 {
    for history in draw_histories(u64(seed)) {
      all = rounds_of(history) else continue
      var totals = all.first.awards().map(award => award.amount)
      for round in all.later {
        accounts = round.accounts()
        if round.held_for_court > accounts.sum(each => each.skipped) { court += 1 }
        for household in round.households {
          is_cut = household.any(each => each.minimum < each.total < each.tenant.expenses())
          if is_cut and round.is_at_cap(household) { capped += 1 } else if is_cut { short += 1 }
        }

        for i, each in accounts {
          if each.has_dropped_out() { dropped += 1 } else if each.total < totals[i] { lowered += 1 }
          if each.total == totals[i] > 0 and accounts.any(other => other.total > other.minimum) {
            kept += 1
          }
        }

        totals = accounts.map(each => each.total)
      }
    }
  }

  expect [court, short, capped, dropped, lowered, kept].all(count => count >= 20)
}

test "the drawn histories reach every kind of small payment" {
  var skipped = 0, cut = 0, told = 0, made = 0, made_later = 0, again = 0
  for seed in 0..30 {
    for history in draw_histories(u64(seed)) {
      all = rounds_of(history) else continue
      for at, round in all.later {
        for i, each in round.accounts() {
          if each.skipped > 0 {
            skipped += 1
            if each.total < each.tenant.expenses() { cut += 1 }
            if not each.decided.is_empty() { told += 1 }
            if each.skipped_before > 0 { again += 1 }
          } else if 0 < each.pay_now().units < history.smallest_payments[at] {
            made += 1
          } else if at > 0 and all.later[at - 1].accounts()[i].skipped > 0 and each.pay_now() > 0 {
            made_later += 1
          }
        }
      }
    }
  }

  expect [skipped, cut, told, made, made_later, again].all(count => count >= 10)
}
