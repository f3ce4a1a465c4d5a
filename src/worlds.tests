// Draws small cases for the tests. A World says what really happened, and `to_case` enters it as
// caseworkers might, with each label spelled in several ways.
import random { Rng }
import time { Date }
import unicode
import ./case_file { Case, Claim, Condition, Outage, Tenancy }
import ./hardship { Span }
import ./money { Dollars, Money }
import ./samples { date, expense, plan_for }

// Few enough that people often share an apartment, a household or a receipt, or file twice. They're
// listed by household and then by name, which isn't the order of their names alone.
pub table Person | full_name: Str | household: Int | first_home: Int | second_home: Int {
  cy             | "Cy O'Dell"    | 0              | 0               | 1
  flo            | "Flo O'Dell"   | 0              | 0               | 1
  bo             | "Bo Núñez"     | 1              | 0               | 2
  ed             | "Ed Park"      | 1              | 1               | 0
  ann            | "Ann Quist"    | 2              | 1               | 2
  di             | "Di Işık-Rey"  | 3              | 2               | 0
}

// Only the first splits into whole cents among any number of those people.
pub table Bill | cents: Int {
  water        | 600
  stamp        | 1
  heater       | 4_201
  doctor       | 26_999
  motel        | 90_007
}

pub type Spelling = plain | capitals | spaced | pasted | typeset

pub fn Spelling.spell(self, label: Str) -> Text {
  match self {
    :plain => label
    :capitals => unicode.upper(label)
    :spaced => " {label.replace(" ", "  ")} "
    :pasted => "\u{ad}{label.replace("'", "’").replace("ñ", "n\u{303}")}"
    :typeset => label.replace("'", "\u{2bc}").replace("-", "\u{2011}")
  }
}

// Day 0 is January 20, 2024.
pub type Day = Int where 0 <= it <= 55
pub type ApartmentNumber = Int where 0 <= it <= 2

// The first and last days of every drawn plan, which take in a leap day.
pub const plan_from = 5
pub const plan_to = 50

pub data Filed {
  person: Person,
  from: Day,
  to: Day,
  bills: List<Bill>,
  is_contested: Bool,
  spelling: Spelling,
}

pub data Lapse {
  apartments: List<ApartmentNumber>,
  condition: Condition,
  from: Day,
  to: Day,
  spelling: Spelling,
}

// `moves` has each person's first day in their second home, which may never come.
pub data World {
  fund: Int,
  minimum: Int,
  cap: Int,
  moves: List<Int>,
  filed: List<Filed>,
  lapses: List<Lapse>,
}

// Draws a world from a seed, since generated lists and amounts rarely make one that can be divided.
pub fn draw_world(seed: u64) -> World {
  var rng = random.new(seed)
  moves = Person.all.map(_ => rng.below(100))
  filed = List.filled_by(1 + rng.below(9), _ => draw_filed(edit rng))
  lapses = List.filled_by(2 + rng.below(9), _ => draw_lapse(edit rng))
  fund = rng.below(200_000)
  minimum = if rng.below(3) == 0 { 0 } else { rng.below(fund / 5 + 1) }
  World { fund, minimum, cap: fund / 4 + rng.below(fund + 1), moves, filed, lapses }
}

pub fn draw_worlds(seed: u64) -> List<World> {
  var rng = random.new(seed)
  List.filled_by(20, _ => draw_world(u64(rng.below(1 << 62))))
}

// Each one overlaps the plan's dates, but one person's may leave a gap between them.
fn draw_filed(edit rng: Rng) -> Filed {
  from = rng.below(40)
  Filed {
    person: Person.all[rng.below(6)],
    from,
    to: max(from, plan_from) + rng.below(56 - max(from, plan_from)),
    bills: List.filled_by(rng.below(3), _ => Bill.all[rng.below(5)]),
    is_contested: rng.below(4) == 0,
    spelling: Spelling.all[rng.below(Spelling.all.size)],
  }
}

fn draw_lapse(edit rng: Rng) -> Lapse {
  from = rng.below(56)
  Lapse {
    apartments: List.filled_by(1 + rng.below(2), _ => ApartmentNumber(rng.below(3))),
    condition: if rng.below(2) == 0 { :no_heat } else { :no_water },
    from,
    to: from + rng.below(56 - from),
    spelling: Spelling.all[rng.below(Spelling.all.size)],
  }
}

pub fn day(number: Int) -> Date {
  date("2024-01-20").plus_days(number) else panic("that's a date")
}

pub fn cents(count: Int) -> Money { Dollars.units(count) }

pub fn World.to_case(self) -> Case {
  period = Span { from: day(plan_from), to: day(plan_to) }
  Case {
    title: "Model",
    plan: plan_for(period, cents(@fund), cents(@minimum), cents(@cap)),
    outages: @lapses.map(lapse => Outage {
      apartments: lapse.apartments.map(
        number => case_file.Label(lapse.spelling.spell("Unit {number}"))
      ),
      condition: lapse.condition,
      from: day(lapse.from),
      to: day(lapse.to),
    }),
    claims: List.filled_by(@filed.size, i => @claim_for(@filed[i], "C-{i}")),
  }
}

fn World.claim_for(self, filed: Filed, id: Str) -> Claim {
  person = filed.person
  move = @moves[Int(person)]
  var tenancies = List<Tenancy>()
  for (home, from, to) in [
    (person.second_home, max(Int(filed.from), move), Int(filed.to)),
    (person.first_home, Int(filed.from), min(Int(filed.to), move - 1)),
  ] {
    if from > to { continue }
    tenancies.push(Tenancy {
      apartment: filed.spelling.spell("Unit {home}"),
      from: day(from),
      to: if to == 55 { none } else { day(to) },
    })
  }

  Claim {
    id,
    tenant: filed.spelling.spell(person.full_name),
    household: filed.spelling.spell("Home {person.household}"),
    contested: filed.is_contested,
    tenancies,
    expenses: filed.bills.map(bill => expense(filed.spelling.spell(bill.name), cents(bill.cents))),
  }
}
