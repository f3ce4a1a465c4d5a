// Whole reports and letters of rounds that set a smallest payment.
import /settle { Case, Claim, Decisions, Expense }
import ./reading { letters_in, report_in }
import ./samples { april_plan, cedar_row, contested, expense, filing }

// Each tenant had no heat from April 1 until they left.
fn birch_court(later_rounds: [Decisions]) -> Case {
  claims = [
    filing("C-1", "Ana Abara", "1", to: "2025-04-30"),
    filing("C-2", "Ben Bell", "2", to: "2025-04-12"),
    filing("C-3", "Cy Cole", "3", to: "2025-04-03"),
    contested(filing("C-4", "Dee Diaz", "4", to: "2025-04-02")),
    contested(filing("C-5", "Eve Eng", "5", to: "2025-04-03")),
  ]

  case = cedar_row(april_plan(7200, 100, 7200), ["1", "2", "3", "4", "5"], claims, later_rounds)
  Case { ..case, title: "Tenants of 9 Birch Court" }
}

// Cy Cole's part of what this frees is $18.
const skips_cy = Decisions { rejected: ["C-4"], smallest_payment: 25 }

test "a payment that's too small is held for the court" {
  expect report_in(2, birch_court([skips_cy])) == """
    Tenants of 9 Birch Court
    Round 2

    Tenant     Household  Points  Expenses  Paid before  Pay now  Held back  Notes
    Ana Abara  Abara       30.00     $0.00    $4,320.00  $180.00      $0.00
    Ben Bell   Bell        12.00     $0.00    $1,728.00   $72.00      $0.00
    Cy Cole    Cole         3.00     $0.00      $432.00    $0.00      $0.00  too small
    Dee Diaz   Diaz         0.00     $0.00        $0.00    $0.00      $0.00  rejected
    Eve Eng    Eng          3.00     $0.00        $0.00    $0.00    $450.00  contested

    Paid before         $6,480.00
    Pay now               $252.00
    Held back             $450.00
    Held for the court     $18.00
    Fund                $7,200.00

    """
}

test "a skipped payment brings no letter" {
  [ana, ben, dee] = letters_in(2, birch_court([skips_cy])) else panic("there aren't three letters")
  expect ana == """
    Tenants of 9 Birch Court
    Claim C-1

    Dear Ana Abara,

    This is round 2 of the settlement, which follows decisions on contested claims.

        Paid before   $4,320.00
        This payment    $180.00
        Held back         $0.00

    The time that we counted:
        Apartment 1, 2025-04-01 to 2025-04-30
        30 days without heat

    The plan gives 30 points for a month without heat, 20 for a month
    without water, and 40 for a month with neither. You have 30.00 points.

    """
  expect ben == """
    Tenants of 9 Birch Court
    Claim C-2

    Dear Ben Bell,

    This is round 2 of the settlement, which follows decisions on contested claims.

        Paid before   $1,728.00
        This payment     $72.00
        Held back         $0.00

    The time that we counted:
        Apartment 2, 2025-04-01 to 2025-04-12
        12 days without heat

    The plan gives 30 points for a month without heat, 20 for a month
    without water, and 40 for a month with neither. You have 12.00 points.

    """
  expect dee == """
    Tenants of 9 Birch Court
    Claim C-4

    Dear Dee Diaz,

    This is round 2 of the settlement, which follows decisions on contested claims.
    Your claim C-4 was rejected.

        Paid before   $0.00
        This payment  $0.00
        Held back     $0.00

    """
}

test "a payment of exactly the smallest amount is made" {
  expect report_in(2, birch_court([Decisions { ..skips_cy, smallest_payment: 18 }])) == """
    Tenants of 9 Birch Court
    Round 2

    Tenant     Household  Points  Expenses  Paid before  Pay now  Held back  Notes
    Ana Abara  Abara       30.00     $0.00    $4,320.00  $180.00      $0.00
    Ben Bell   Bell        12.00     $0.00    $1,728.00   $72.00      $0.00
    Cy Cole    Cole         3.00     $0.00      $432.00   $18.00      $0.00
    Dee Diaz   Diaz         0.00     $0.00        $0.00    $0.00      $0.00  rejected
    Eve Eng    Eng          3.00     $0.00        $0.00    $0.00    $450.00  contested

    Paid before  $6,480.00
    Pay now        $270.00
    Held back      $450.00
    Fund         $7,200.00

    """
}

test "small amounts add up to a check" {
  case = birch_court([skips_cy, Decisions { rejected: ["C-5"], smallest_payment: 40 }])
  expect report_in(3, case) == """
    Tenants of 9 Birch Court
    Round 3

    Tenant     Household  Points  Expenses  Paid before  Pay now  Held back  Notes
    Ana Abara  Abara       30.00     $0.00    $4,500.00  $300.00      $0.00
    Ben Bell   Bell        12.00     $0.00    $1,800.00  $120.00      $0.00
    Cy Cole    Cole         3.00     $0.00      $432.00   $48.00      $0.00
    Dee Diaz   Diaz         0.00     $0.00        $0.00    $0.00      $0.00  rejected
    Eve Eng    Eng          0.00     $0.00        $0.00    $0.00      $0.00  rejected

    Paid before  $6,732.00
    Pay now        $468.00
    Held back        $0.00
    Fund         $7,200.00

    """
}

test "a round that decides nothing pays out what's left" {
  expect report_in(3, birch_court([skips_cy, Decisions {}])) == """
    Tenants of 9 Birch Court
    Round 3

    Tenant     Household  Points  Expenses  Paid before  Pay now  Held back  Notes
    Ana Abara  Abara       30.00     $0.00    $4,500.00    $0.00      $0.00
    Ben Bell   Bell        12.00     $0.00    $1,800.00    $0.00      $0.00
    Cy Cole    Cole         3.00     $0.00      $432.00   $18.00      $0.00
    Dee Diaz   Diaz         0.00     $0.00        $0.00    $0.00      $0.00  rejected
    Eve Eng    Eng          3.00     $0.00        $0.00    $0.00    $450.00  contested

    Paid before  $6,732.00
    Pay now         $18.00
    Held back      $450.00
    Fund         $7,200.00

    """
}

test "a household isn't at the cap if it takes a skipped payment to get there" {
  var case = birch_court([Decisions { ..skips_cy, smallest_payment: 15.01 }])
  case.plan.household_cap = 4917
  case.claims[2].household = "Abara"
  expect report_in(2, case) == """
    Tenants of 9 Birch Court
    Round 2

    Tenant     Household  Points  Expenses  Paid before  Pay now  Held back  Notes
    Ana Abara  Abara       30.00     $0.00    $4,320.00  $150.00      $0.00
    Cy Cole    Abara        3.00     $0.00      $432.00    $0.00      $0.00  too small
    Ben Bell   Bell        12.00     $0.00    $1,728.00   $98.40      $0.00
    Dee Diaz   Diaz         0.00     $0.00        $0.00    $0.00      $0.00  rejected
    Eve Eng    Eng          3.00     $0.00        $0.00    $0.00    $456.60  contested

    Paid before         $6,480.00
    Pay now               $248.40
    Held back             $456.60
    Held for the court     $15.00
    Fund                $7,200.00

    """
}

test "expenses go by the total after skipping, and the note that it's too small comes last" {
  var case = birch_court([Decisions { ..skips_cy, smallest_payment: 1000 }])
  for at in [2, 3] { case.claims[at].expenses = [expense("R-1", 1200)] }
  expect report_in(2, case).lines()[6]
    == "Cy Cole    Cole         3.00   $960.00      $960.00    $0.00      $0.00  expenses cut, too small"
}

test "a skipped tenant is still told of a decision on their own claim" {
  var case = birch_court([Decisions { rejected: ["C-5"], smallest_payment: 1000 }])
  case.plan.minimum_award = 0
  case.claims.push(filing("C-6", "Eve Eng", "5", from: "2025-04-04", to: "2025-04-06"))
  [eve] = letters_in(2, case) else panic("there isn't just one letter")
  expect eve.lines()[6..12] == [
    "Your claim C-5 was rejected.",
    "Your payment of $432.00 is too small to send now, and is being kept for you.",
    "",
    "    Paid before   $0.00",
    "    This payment  $0.00",
    "    Held back     $0.00",
  ]
}

// Cy Cole's $91.75 is skipped in round 2. Then Eve Eng's rejection gives her roommate, Ben Bell,
// more points, and her household room under the cap.
fn with_roommate(later_rounds: [Decisions]) -> Case {
  var case = birch_court([Decisions { rejected: ["C-4"], smallest_payment: 100 }] + later_rounds)
  case.plan.household_cap = 4000
  case.claims[4].household = "Abara"
  case.claims[4].tenancies[0].apartment = "2"
  case
}

test "a skipped payment is kept for its tenant when another claim is rejected" {
  all = settle.divide_rounds(with_roommate([Decisions { rejected: ["C-5"] }, Decisions {}]))
  expect all.later[2].accounts()[3].total == 711.11
  expect settle.later_report_for(all.later[1]) == """
    Tenants of 9 Birch Court
    Round 3

    Tenant     Household  Points  Expenses  Paid before  Pay now  Held back  Notes
    Ana Abara  Abara       30.00     $0.00    $3,809.52  $190.48      $0.00  at cap
    Eve Eng    Abara        0.00     $0.00        $0.00    $0.00      $0.00  rejected
    Ben Bell   Bell        12.00     $0.00    $2,488.89    $0.00      $0.00
    Cy Cole    Cole         3.00     $0.00      $619.36   $91.75      $0.00
    Dee Diaz   Diaz         0.00     $0.00        $0.00    $0.00      $0.00  rejected

    Paid before  $6,917.77
    Pay now        $282.23
    Held back        $0.00
    Fund         $7,200.00

    """
}

test "a kept payment may be skipped again" {
  expect report_in(3, with_roommate([Decisions { rejected: ["C-5"], smallest_payment: 100 }]))
    == """
      Tenants of 9 Birch Court
      Round 3

      Tenant     Household  Points  Expenses  Paid before  Pay now  Held back  Notes
      Ana Abara  Abara       30.00     $0.00    $3,809.52  $190.48      $0.00  at cap
      Eve Eng    Abara        0.00     $0.00        $0.00    $0.00      $0.00  rejected
      Ben Bell   Bell        12.00     $0.00    $2,488.89    $0.00      $0.00
      Cy Cole    Cole         3.00     $0.00      $619.36    $0.00      $0.00  too small
      Dee Diaz   Diaz         0.00     $0.00        $0.00    $0.00      $0.00  rejected

      Paid before         $6,917.77
      Pay now               $190.48
      Held back               $0.00
      Held for the court     $91.75
      Fund                $7,200.00

      """
}

test "a skipped tenant's letter says so, and doesn't blame the fund or the cap" {
  var case = birch_court([Decisions { upheld: ["C-5"], rejected: ["C-6"], smallest_payment: 500 }])
  case.plan.minimum_award = 0
  case.claims[4].expenses = [Expense { receipt: "R-1", amount: 20, description: "Blanket" }]
  case.claims.push(Claim { ..case.claims[4], id: "C-6" })
  [eve] = letters_in(2, case) else panic("there isn't just one letter")
  expect eve == """
    Tenants of 9 Birch Court
    Claims C-5, C-6

    Dear Eve Eng,

    This is round 2 of the settlement, which follows decisions on contested claims.
    Your claim C-5 was upheld.
    Your claim C-6 was rejected.
    Your payment of $450.80 is too small to send now, and is being kept for you.

        Paid before   $0.00
        This payment  $0.00
        Held back     $0.00

    Your documented expenses:
        Blanket (receipt R-1)  $20.00

    The time that we counted:
        Apartment 5, 2025-04-01 to 2025-04-03
        3 days without heat

    The plan gives 30 points for a month without heat, 20 for a month
    without water, and 40 for a month with neither. You have 3.00 points.

    """
}

test "a round that decides nothing doesn't say that it follows decisions" {
  [cy] =
    letters_in(3, birch_court([skips_cy, Decisions {}])) else panic("there isn't just one letter")
  expect cy == """
    Tenants of 9 Birch Court
    Claim C-3

    Dear Cy Cole,

    This is round 3 of the settlement.

        Paid before   $432.00
        This payment   $18.00
        Held back       $0.00

    The time that we counted:
        Apartment 3, 2025-04-01 to 2025-04-03
        3 days without heat

    The plan gives 30 points for a month without heat, 20 for a month
    without water, and 40 for a month with neither. You have 3.00 points.

    """
}

test "an upheld tenant's first payment is made, though it's under the smallest" {
  decisions = Decisions { upheld: ["C-4"], rejected: ["C-5"], smallest_payment: 350 }
  expect report_in(2, birch_court([decisions])) == """
    Tenants of 9 Birch Court
    Round 2

    Tenant     Household  Points  Expenses  Paid before  Pay now  Held back  Notes
    Ana Abara  Abara       30.00     $0.00    $4,320.00    $0.00      $0.00  too small
    Ben Bell   Bell        12.00     $0.00    $1,728.00    $0.00      $0.00  too small
    Cy Cole    Cole         3.00     $0.00      $432.00    $0.00      $0.00  too small
    Dee Diaz   Diaz         2.00     $0.00        $0.00  $306.38      $0.00
    Eve Eng    Eng          0.00     $0.00        $0.00    $0.00      $0.00  rejected

    Paid before         $6,480.00
    Pay now               $306.38
    Held back               $0.00
    Held for the court    $413.62
    Fund                $7,200.00

    """
}

test "a skipped tenant's letter blames the fund if the total before skipping is short too" {
  motel = Expense { receipt: "R-1", amount: 600, description: "Motel" }
  claims = [
    contested(filing("C-1", "Ana Abara", "1", [motel], to: "2025-04-10")),
    contested(filing("C-2", "Ana Abara", "1", [expense("R-2", 600)], from: "2025-04-11")),
    filing("C-3", "Ben Bell", "2", [expense("R-3", 1200)]),
  ]

  decisions = Decisions { upheld: ["C-1"], rejected: ["C-2"], smallest_payment: 500 }
  case = cedar_row(april_plan(1200, 0, 1200), ["1", "2"], claims, [decisions])
  [ana] = letters_in(2, case) else panic("there isn't just one letter")
  expect ana == """
    Tenants of 5 Cedar Row
    Claims C-1, C-2

    Dear Ana Abara,

    This is round 2 of the settlement, which follows decisions on contested claims.
    Your claim C-1 was upheld.
    Your claim C-2 was rejected.
    Your payment of $400.00 is too small to send now, and is being kept for you.

        Paid before   $0.00
        This payment  $0.00
        Held back     $0.00

    Your documented expenses:
        Motel (receipt R-1)  $600.00
    These could not be repaid in full within the fund and the household cap.

    The time that we counted:
        Apartment 1, 2025-04-01 to 2025-04-10
        10 days without heat

    The plan gives 30 points for a month without heat, 20 for a month
    without water, and 40 for a month with neither. You have 10.00 points.

    """
}
