// The report's lines on entries that may be slips, as a user of the library gets them.
import /settle { Case, divide, report_for }

const example: [u8] = embed "../examples/alder-street.json"

test "two families that were entered as one household are pointed out" {
  var case = settle.parse(example)
  case.claims[2].tenant = "Dana Alvarez"
  case.claims[2].household = "Alvarez"
  expect report_for(divide(case)) == """
    Tenants of 410 Alder Street v. Harbor Holdings

    Tenant         Household  Points  Expenses      Award   Held back  Notes
    Dana Alvarez   Alvarez     15.00    $60.25  $2,911.68       $0.00  at cap
    Luis Alvarez   Alvarez     16.50     $0.00  $3,136.58       $0.00  at cap
    Maria Alvarez  Alvarez     26.50   $914.20  $5,951.74       $0.00  at cap
    Wei Chen       Chen         5.00    $60.25      $0.00  $10,353.14  contested
    Sam Okafor     Okafor       0.80     $0.00  $1,646.86       $0.00

    Awards     $13,646.86
    Held back  $10,353.14
    Fund       $24,000.00

    To check before letters go out:
    - Claims C-1, C-6 were merged as one tenant, Maria Alvarez.
    - Receipt R-2 was split among Dana Alvarez, Wei Chen.
    - Household Alvarez shares one cap, but is in different apartments on the same day.

    """
}
