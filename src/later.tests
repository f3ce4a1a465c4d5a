// Whole reports and letters of later rounds, as a user of the library gets them.
import /settle { Apartments, Case, Claim, Decisions, Expense, Money, Outage }
import ./reading { letters_in, report_in }
import ./samples {
  alder_street, april_plan, cedar_row, contested, expense, filing, outage, plan_for, year_2025,
}

fn birch_lane(
  fund: Money,
  minimum: Money,
  cap: Money,
  outages: [Outage],
  claims: [Claim],
  later_rounds: [Decisions],
) -> Case {
  plan = plan_for(year_2025(), fund, minimum, cap)
  Case { title: "Tenants of 12 Birch Lane", plan, outages, claims, later_rounds }
}

fn cold_until(to: Str, apartments: Apartments) -> Outage {
  outage(:no_heat, "2025-01-01", to, apartments)
}

test "a rejected roommate's holdback goes to whoever has room under the cap" {
  expect report_in(2, alder_street([Decisions { rejected: ["C-4"] }])) == """
    Tenants of 410 Alder Street v. Harbor Holdings
    Round 2

    Tenant         Household  Points  Expenses  Paid before    Pay now  Held back  Notes
    Luis Alvarez   Alvarez     16.50     $0.00    $4,253.85      $0.00      $0.00  at cap
    Maria Alvarez  Alvarez     26.50   $914.20    $7,746.15      $0.00      $0.00  at cap
    Dana Brooks    Brooks      20.00   $120.50    $8,219.88  $2,780.12      $0.00
    Wei Chen       Chen         0.00     $0.00        $0.00      $0.00      $0.00  rejected
    Sam Okafor     Okafor       0.80     $0.00    $1,000.00      $0.00      $0.00

    Paid before  $21,219.88
    Pay now       $2,780.12
    Held back         $0.00
    Fund         $24,000.00

    """
}

test "a copy that's marked contested and rejected too leaves the money with the roommate" {
  var case = alder_street([Decisions { rejected: ["C-4"] }, Decisions { rejected: ["C-7"] }])
  case.claims.push(Claim { ..case.claims[3], id: "C-7" })
  expect report_in(3, case) == """
    Tenants of 410 Alder Street v. Harbor Holdings
    Round 3

    Tenant         Household  Points  Expenses  Paid before    Pay now  Held back  Notes
    Luis Alvarez   Alvarez     16.50     $0.00    $4,253.85      $0.00      $0.00  at cap
    Maria Alvarez  Alvarez     26.50   $914.20    $7,746.15      $0.00      $0.00  at cap
    Dana Brooks    Brooks      20.00   $120.50    $8,219.88  $2,780.12      $0.00
    Wei Chen       Chen         0.00     $0.00        $0.00      $0.00      $0.00  rejected
    Sam Okafor     Okafor       0.80     $0.00    $1,000.00      $0.00      $0.00

    Paid before  $21,219.88
    Pay now       $2,780.12
    Held back         $0.00
    Fund         $24,000.00

    """
}

// Dividing this afresh would lower what Kit Moss and Dee Park were paid.
test "a roommate's gain takes nothing back from the others" {
  case = birch_lane(
    10_000,
    500,
    4000,
    [
      cold_until("2025-02-28", ["1A"]),
      cold_until("2025-01-31", ["2A", "4A"]),
      cold_until("2025-03-31", ["3A"]),
    ],
    [
      contested(filing("C-1", "Ana Ruiz", "1A")),
      filing("C-2", "Ben Cole", "1A"),
      filing("C-3", "Eva Ruiz", "3A"),
      filing("C-4", "Dee Park", "2A"),
      filing("C-5", "Kit Moss", "4A"),
    ],
    [Decisions { rejected: ["C-1"] }],
  )
  expect report_in(2, case) == """
    Tenants of 12 Birch Lane
    Round 2

    Tenant    Household  Points  Expenses  Paid before  Pay now  Held back  Notes
    Ben Cole  Cole        20.00     $0.00    $2,000.00  $400.00      $0.00
    Kit Moss  Moss        10.00     $0.00    $2,000.00    $0.00      $0.00
    Dee Park  Park        10.00     $0.00    $2,000.00    $0.00      $0.00
    Ana Ruiz  Ruiz         0.00     $0.00        $0.00    $0.00      $0.00  rejected
    Eva Ruiz  Ruiz        30.00     $0.00    $3,000.00  $600.00      $0.00

    Paid before   $9,000.00
    Pay now       $1,000.00
    Held back         $0.00
    Fund         $10,000.00

    """
}

// One of Ana Ruiz's two claims is rejected, and then Ben Cole's is upheld.
fn partly_rejected() -> Case {
  motel = Expense { receipt: "R-1", amount: 300, description: "Motel" }
  birch_lane(
    8300,
    500,
    8300,
    [cold_until("2025-02-28", ["1A", "2A", "3A", "4A"])],
    [
      filing("C-1", "Ana Ruiz", "1A", from: "2025-01-01", to: "2025-01-31"),
      contested(filing("C-2", "Ana Ruiz", "1A", [motel], from: "2025-02-01")),
      contested(filing("C-3", "Ben Cole", "2A")),
      filing("C-4", "Dee Park", "3A"),
      contested(filing("C-5", "Kit Moss", "4A")),
    ],
    [Decisions { rejected: ["c-2"] }, Decisions { upheld: ["C-3"] }],
  )
}

test "a tenant is paid on the claim that remains, and the other holdbacks grow" {
  expect report_in(2, partly_rejected()) == """
    Tenants of 12 Birch Lane
    Round 2

    Tenant    Household  Points  Expenses  Paid before    Pay now  Held back  Notes
    Ben Cole  Cole        20.00     $0.00        $0.00      $0.00  $2,371.43  contested
    Kit Moss  Moss        20.00     $0.00        $0.00      $0.00  $2,371.43  contested
    Dee Park  Park        20.00     $0.00    $2,000.00    $371.43      $0.00
    Ana Ruiz  Ruiz        10.00     $0.00        $0.00  $1,185.71      $0.00

    Paid before  $2,000.00
    Pay now      $1,557.14
    Held back    $4,742.86
    Fund         $8,300.00

    """
}

fn near_the_cap(later_rounds: [Decisions]) -> Case {
  claims = [
    contested(filing("C-1", "Ana Ruiz", "1A")),
    contested(filing("C-2", "Ben Cole", "2A")),
    filing("C-3", "Dee Park", "3A"),
  ]

  birch_lane(9000, 500, 3500, [cold_until("2025-01-31", ["1A", "2A", "3A"])], claims, later_rounds)
}

test "what the caps leave over is held for the court" {
  case = near_the_cap([Decisions { upheld: ["C-2"] }, Decisions { rejected: ["C-1"] }])
  expect report_in(3, case) == """
    Tenants of 12 Birch Lane
    Round 3

    Tenant    Household  Points  Expenses  Paid before  Pay now  Held back  Notes
    Ben Cole  Cole        10.00     $0.00    $3,000.00  $500.00      $0.00  at cap
    Dee Park  Park        10.00     $0.00    $3,000.00  $500.00      $0.00  at cap
    Ana Ruiz  Ruiz         0.00     $0.00        $0.00    $0.00      $0.00  rejected

    Paid before         $6,000.00
    Pay now             $1,000.00
    Held back               $0.00
    Held for the court  $2,000.00
    Fund                $9,000.00

    """
}

test "a claim that isn't contested can't be rejected" {
  case = near_the_cap([Decisions { upheld: ["C-2"] }, Decisions { rejected: ["C-3"] }])
  expect settle.divide_rounds(case) fails settle.Refusal { problems: [:not_contested("C-3", 3)] }
}

test "a copy that has only a receipt in common refuses the case, though it was entered first" {
  claims = [
    filing("C-1", "Ana Abara", "1", [expense("R-1", 600), expense("r-2", 600)], to: "2025-04-10"),
    contested(filing("C-2", "Ana Abara", "1", [expense("R-2", 600)], from: "2025-04-11")),
    filing("C-3", "Ben Bell", "2", [expense("R-3", 1200)]),
  ]

  case = cedar_row(april_plan(1200, 0, 1200), ["1", "2"], claims, [Decisions { rejected: ["C-2"] }])
  expect settle.divide_rounds(case) fails settle.Refusal {
    problems: [:uncontested_copy("C-1", "C-2", 2)],
  }
}

fn short_fund() -> Case {
  motel = Expense { receipt: "R-1", amount: 2000, description: "Motel" }
  heaters = Expense { receipt: "R-2", amount: 1000, description: "Heaters" }
  hospital = Expense { receipt: "R-3", amount: 3000, description: "Hospital bill" }
  claims = [
    contested(filing("C-1", "Ana Ruiz", "1A", [motel, heaters])),
    filing("C-2", "Ben Cole", "1A", [motel]),
    filing("C-3", "Dee Park", "2A", [hospital]),
  ]

  outages = [cold_until("2025-01-31", ["1A", "2A"])]
  birch_lane(3000, 0, 3000, outages, claims, [Decisions { rejected: ["C-1"] }])
}

test "a short fund repays one fraction of the expenses that remain" {
  expect report_in(2, short_fund()) == """
    Tenants of 12 Birch Lane
    Round 2

    Tenant    Household  Points   Expenses  Paid before  Pay now  Held back  Notes
    Ben Cole  Cole        10.00  $1,200.00      $500.00  $700.00      $0.00  expenses cut
    Dee Park  Park        10.00  $1,800.00    $1,500.00  $300.00      $0.00  expenses cut
    Ana Ruiz  Ruiz         0.00      $0.00        $0.00    $0.00      $0.00  rejected

    Paid before  $2,000.00
    Pay now      $1,000.00
    Held back        $0.00
    Fund         $3,000.00

    """
}

test "letters go to whoever is paid or has a claim decided, and one who dropped out gets no details" {
  [dana, wei] = letters_in(2, alder_street([Decisions { rejected: ["C-4"] }]))
    else panic("there aren't two letters")
  expect dana == """
    Tenants of 410 Alder Street v. Harbor Holdings
    Claim C-3

    Dear Dana Brooks,

    This is round 2 of the settlement, which follows decisions on contested claims.

        Paid before   $8,219.88
        This payment  $2,780.12
        Held back         $0.00

    Your documented expenses:
        Space heater (receipt R-2)  $120.50

    The time that we counted:
        Apartment 2B, 2025-01-01 to 2025-08-31
        59 days without heat

    The plan gives 10 points for a month without heat, 8 for a month
    without water, and 15 for a month with neither. You have 20.00 points.

    """
  expect wei == """
    Tenants of 410 Alder Street v. Harbor Holdings
    Claim C-4

    Dear Wei Chen,

    This is round 2 of the settlement, which follows decisions on contested claims.
    Your claim C-4 was rejected.

        Paid before   $0.00
        This payment  $0.00
        Held back     $0.00

    """
}

test "an upheld claim's letter pays what was held back" {
  [ben] = letters_in(3, partly_rejected()) else panic("there isn't just one letter")
  expect ben == """
    Tenants of 12 Birch Lane
    Claim C-3

    Dear Ben Cole,

    This is round 3 of the settlement, which follows decisions on contested claims.
    Your claim C-3 was upheld.

        Paid before       $0.00
        This payment  $2,371.43
        Held back         $0.00

    The time that we counted:
        Apartment 2A, 2025-01-01 to 2025-12-31
        59 days without heat

    The plan gives 10 points for a month without heat, 8 for a month
    without water, and 15 for a month with neither. You have 20.00 points.

    """
}

test "a letter's heading has every claim, and its details have just those that remain" {
  [_, ana] = letters_in(2, partly_rejected()) else panic("there aren't two letters")
  expect ana == """
    Tenants of 12 Birch Lane
    Claims C-1, C-2

    Dear Ana Ruiz,

    This is round 2 of the settlement, which follows decisions on contested claims.
    Your claim C-2 was rejected.

        Paid before       $0.00
        This payment  $1,185.71
        Held back         $0.00

    The time that we counted:
        Apartment 1A, 2025-01-01 to 2025-01-31
        31 days without heat

    The plan gives 10 points for a month without heat, 8 for a month
    without water, and 15 for a month with neither. You have 10.00 points.

    """
}

test "a letter lists the round's decisions in the heading's order, even if nothing is paid yet" {
  claims = ["C-9", "C-1", "C-5"].map(id => contested(filing(id, "Ana Ruiz", "1A")))
  decisions = Decisions { upheld: ["c-1"], rejected: ["c-9"] }
  case = birch_lane(100, 0, 100, [cold_until("2025-01-31", ["1A"])], claims, [decisions])
  expect letters_in(2, case)[0].lines()[6..14] == [
    "Your claim C-9 was rejected.",
    "Your claim C-1 was upheld.",
    "",
    "    Paid before     $0.00",
    "    This payment    $0.00",
    "    Held back     $100.00",
    "",
    "We combined your claims, and counted each day and each receipt once.",
  ]
}

test "a later letter says when expenses were cut" {
  expect letters_in(2, short_fund())[0]
    .contains("    Motel (receipt R-1)  $2,000.00\nThese could not be repaid in full")
}
