// Whole reports of cases with labels that look alike, as a user of the library gets them.
import /settle { Apartments, Case, Claim, Money, Severity, divide, letters_for, report_for }
import ../samples { contested, expense, filing, outage, plan_for, severity, tenancy, year_2025 }

fn elm_street(cold: Apartments, claims: [Claim], household_cap: Money = 6000) -> Case {
  plan = plan_for(year_2025(), 6000, 100, household_cap, Severity { ..severity, no_heat: 12 })
  outages = [outage(:no_heat, "2025-01-01", "2025-01-31", cold)]
  Case { title: "Elm Street", plan, outages, claims }
}

test "a name with an accent is pointed out, and still paid" {
  case = elm_street(
    ["1A"],
    [
      filing("C-1", "Maria Alvarez", "1A"),
      filing("C-2", "Luis Alvarez", "1A"),
      filing("C-3", "María Alvarez", "1A"),
    ],
  )
  expect report_for(divide(case)) == """
    Elm Street

    Tenant         Household  Points  Expenses      Award  Held back  Notes
    Luis Alvarez   Alvarez      4.00     $0.00  $2,000.00      $0.00  at cap
    Maria Alvarez  Alvarez      4.00     $0.00  $2,000.00      $0.00  at cap
    María Alvarez  Alvarez      4.00     $0.00  $2,000.00      $0.00  at cap

    Awards     $6,000.00
    Held back      $0.00
    Fund       $6,000.00

    To check before letters go out:
    - These tenants look alike, but were counted separately: "Maria Alvarez", "María Alvarez".

    """
}

test "a name in another order is pointed out, above the merges" {
  case = elm_street(
    ["2B"],
    [
      contested(filing("C-1", "Wei Chen", "2B")),
      filing("C-2", "Chen, Wei", "2B", household: "Chen"),
      filing("C-3", "WEI CHEN", "2B", household: "Chen"),
      filing("C-4", "Dana Brooks", "2B"),
    ],
  )
  expect report_for(divide(case)) == """
    Elm Street

    Tenant       Household  Points  Expenses      Award  Held back  Notes
    Dana Brooks  Brooks       4.00     $0.00  $2,000.00      $0.00
    Chen, Wei    Chen         4.00     $0.00  $2,000.00      $0.00
    Wei Chen     Chen         4.00     $0.00      $0.00  $2,000.00  contested

    Awards     $4,000.00
    Held back  $2,000.00
    Fund       $6,000.00

    To check before letters go out:
    - These tenants look alike, but were counted separately: "Wei Chen", "Chen, Wei".
    - Claims C-1, C-3 were merged as one tenant, Wei Chen.

    """
}

test "three households that look alike share a line" {
  case = elm_street(
    ["3C"],
    [
      filing("C-1", "Rosa De Leon", "3C", household: "DeLeon"),
      filing("C-2", "Hugo De Leon", "3C", household: "de León"),
      filing("C-3", "Ines De Leon", "3C", household: "De Leon"),
    ],
    household_cap: 2500,
  )
  expect report_for(divide(case)) == """
    Elm Street

    Tenant        Household  Points  Expenses      Award  Held back  Notes
    Ines De Leon  De Leon      4.00     $0.00  $2,000.00      $0.00
    Hugo De Leon  de León      4.00     $0.00  $2,000.00      $0.00
    Rosa De Leon  DeLeon       4.00     $0.00  $2,000.00      $0.00

    Awards     $6,000.00
    Held back      $0.00
    Fund       $6,000.00

    To check before letters go out:
    - These households look alike, but were counted separately: "DeLeon", "de León", "De Leon".

    """
}

test "each group has a line, by kind, and claims are read before outages" {
  case = elm_street(
    ["1-A", "1A", "2 B"],
    [
      filing("C-1", "Sam Okafor", "1A", [expense("R-1", 100)]),
      filing("C-2", "Dana Brooks", "1-A", [expense("r1", 100)]),
      filing("C-3", "Pat O'Dell", "2B"),
      filing("C-4", "Kim O'Dell", "2B", household: "ODell"),
    ],
  )
  expect report_for(divide(case)) == """
    Elm Street

    Tenant       Household  Points  Expenses      Award  Held back  Notes
    Dana Brooks  Brooks      12.00   $100.00  $2,900.00      $0.00
    Pat O'Dell   O'Dell       0.00     $0.00    $100.00      $0.00  minimum
    Kim O'Dell   ODell        0.00     $0.00    $100.00      $0.00  minimum
    Sam Okafor   Okafor      12.00   $100.00  $2,900.00      $0.00

    Awards     $6,000.00
    Held back      $0.00
    Fund       $6,000.00

    To check before letters go out:
    - These households look alike, but were counted separately: "O'Dell", "ODell".
    - These apartments look alike, but were counted separately: "1A", "1-A".
    - These apartments look alike, but were counted separately: "2B", "2 B".
    - These receipts look alike, but were counted separately: "R-1", "r1".
    - Apartment 2 B has outages, but nobody claims to have lived there.
    - Apartment 2B has tenants, but no outages between the plan's dates.

    """
}

test "strokes count as accents, and lines are in the order of entry" {
  case = elm_street(
    ["4D", "5E"],
    [
      filing("C-1", "Michał Søren", "4D", household: "West"),
      filing("C-2", "Đặng Thúy", "5E", household: "East"),
      filing("C-3", "Thuy Dang", "5E", household: "East"),
      filing("C-4", "Michal Soren", "4D", household: "West"),
    ],
  )
  expect report_for(divide(case)) == """
    Elm Street

    Tenant        Household  Points  Expenses      Award  Held back  Notes
    Thuy Dang     East         6.00     $0.00  $1,500.00      $0.00
    Đặng Thúy     East         6.00     $0.00  $1,500.00      $0.00
    Michal Soren  West         6.00     $0.00  $1,500.00      $0.00
    Michał Søren  West         6.00     $0.00  $1,500.00      $0.00

    Awards     $6,000.00
    Held back      $0.00
    Fund       $6,000.00

    To check before letters go out:
    - These tenants look alike, but were counted separately: "Michał Søren", "Michal Soren".
    - These tenants look alike, but were counted separately: "Đặng Thúy", "Thuy Dang".

    """
}

test "labels that match, or only nearly look alike, aren't pointed out" {
  case = elm_street(
    ["12A", "21A"],
    [
      filing("C-1", "John Smith", "12A", [expense("R-12", 100)], household: "Unit 12"),
      filing("C-2", "John Smith Jr.", "12a", household: "UNIT 12"),
      filing("C-3", "Jon Smith", "21A", [expense("R-21", 100)], household: "Unit 21"),
    ],
  )
  expect report_for(divide(case)) == """
    Elm Street

    Tenant          Household  Points  Expenses      Award  Held back  Notes
    John Smith      Unit 12      6.00   $100.00  $1,550.00      $0.00
    John Smith Jr.  UNIT 12      6.00     $0.00  $1,450.00      $0.00
    Jon Smith       Unit 21     12.00   $100.00  $3,000.00      $0.00

    Awards     $6,000.00
    Held back      $0.00
    Fund       $6,000.00

    """
}

test "a letter says nothing of a name that looks like its own" {
  case = elm_street(
    ["1A"],
    [
      filing("C-1", "Maria Alvarez", "1A"),
      filing("C-2", "Luis Alvarez", "1A"),
      filing("C-3", "María Alvarez", "1A"),
    ],
  )
  letters = letters_for(divide(case)).filter(letter => letter.tenant == "María Alvarez")
  expect letters.size == 1
  expect letters[0].text == """
    Elm Street
    Claim C-3

    Dear María Alvarez,

    Your award from the settlement is $2,000.00.

        Expenses repaid         $0.00
        Share for hardship  $2,000.00
        Total award         $2,000.00

    The time that we counted:
        Apartment 1A, 2025-01-01 to 2025-12-31
        31 days without heat
    On 31 of those days you shared the apartment.
    A shared day's points are split equally among everyone who claimed it.

    The plan gives 12 points for a month without heat, 8 for a month
    without water, and 15 for a month with neither. You have 4.00 points.
    Your household's total is limited to the cap of $6,000.00.

    """
}

test "labels count whatever their dates" {
  var case = elm_street(["1A"], [filing("C-1", "Sam Okafor", "1A")])
  case.claims[0].tenancies.insert(0, tenancy("1 A", "2010-01-01", "2010-12-31"))
  case.outages.push(outage(:no_water, "2030-01-01", "2030-01-31", ["#1a"]))
  expect report_for(divide(case))
    .contains(`- These apartments look alike, but were counted separately: "1 A", "1A", "#1a".`)
}
