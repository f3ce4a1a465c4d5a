// Reads the figures back out of the reports of drawn cases, and compares them with the model's.
import ./model { verdict }
import ./reading { figures_in }
import ./samples { april_plan, cedar_row, contested, expense, filing }
import ./settlement { divide }
import ./worlds { draw_worlds }

test "the report has the model's figures, and its columns add up to the fund" (seed: u64) {
  for world in draw_worlds(seed) {
    :divided(rows) = verdict(world) else continue
    report = text(divide(world.to_case()))
    lines = report.lines()[3..]
    var all_paid = 0, all_held = 0
    for i, row in rows {
      [points, repaid, paid, held] = figures_in(lines[i]) else panic("the row lacks a figure")
      expect lines[i].starts_with(row.name)
      expect (F64(points) - row.points * 100.0).abs() < 0.5 + 1e-6
      expect (F64(repaid) - row.repaid).abs() < 1.0
      expect (F64(paid + held) - row.total).abs() < 1.0
      expect (if row.is_contested { paid } else { held }) == 0
      expect lines[i].contains("contested") == row.is_contested
      expect lines[i].contains("expenses cut") == (repaid < row.expenses)
      all_paid += paid
      all_held += held
    }

    expect lines[rows.size + 1..rows.size + 4].flat_map(line => figures_in(line))
      == [all_paid, all_held, world.fund]
    expect all_paid + all_held == world.fund
  }
}

test "the cap leaves room for each member's minimum, and odd cents go by household" {
  claims = [
    filing("C-1", "Eve Eng", "4"),
    filing("C-2", "Dee Diaz", "3"),
    filing("C-3", "Ben Bell", "2"),
    filing("C-4", "Ana Abara", "1", [expense("R-1", 2000)]),
    filing("C-5", "Cy Abara", "1"),
  ]

  expect text(divide(cedar_row(april_plan(3000, 100, 1000), ["1", "2", "3", "4"], claims))) == """
    Tenants of 5 Cedar Row

    Tenant     Household  Points  Expenses    Award  Held back  Notes
    Ana Abara  Abara       15.00   $900.00  $900.00      $0.00  at cap, expenses cut
    Cy Abara   Abara       15.00     $0.00  $100.00      $0.00  at cap, minimum
    Ben Bell   Bell        30.00     $0.00  $666.67      $0.00
    Dee Diaz   Diaz        30.00     $0.00  $666.67      $0.00
    Eve Eng    Eng         30.00     $0.00  $666.66      $0.00

    Awards     $3,000.00
    Held back      $0.00
    Fund       $3,000.00

    """
}

test "a short fund repays one fraction, except in a household that stops at the cap" {
  claims = [
    filing("C-1", "Ana Abara", "1", [expense("R-1", 4000)]),
    filing("C-2", "Ben Bell", "2", [expense("R-2", 800)]),
    contested(filing("C-3", "Cy Cole", "3", [expense("R-3", 400)])),
  ]

  expect text(divide(cedar_row(april_plan(1000, 0, 700), ["1", "2", "3"], claims))) == """
    Tenants of 5 Cedar Row

    Tenant     Household  Points  Expenses    Award  Held back  Notes
    Ana Abara  Abara       30.00   $700.00  $700.00      $0.00  at cap, expenses cut
    Ben Bell   Bell        30.00   $200.00  $200.00      $0.00  expenses cut
    Cy Cole    Cole        30.00   $100.00    $0.00    $100.00  contested, expenses cut

    Awards       $900.00
    Held back    $100.00
    Fund       $1,000.00

    """
}
