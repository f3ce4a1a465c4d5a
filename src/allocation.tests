fn loss(expenses: Cents, hardship: Int) -> Loss { Loss { expenses, hardship } }

// Returns each tenant's repaid expenses and total.
fn outcome(fund: Cents, minimum: Cents, cap: Cents, households: [List<Loss>]) -> List<(Int, Int)> {
  if households.any(losses => losses.size * minimum > cap) { panic("the cap is too low") }
  allocation = allocate(Terms { fund, minimum, cap }, households)
  allocation.households.flat_map(
    portions => portions.map(each => (Int(each.repaid), Int(each.total)))
  )
}

test "expenses are repaid, and the rest is shared by hardship" {
  expect outcome(1000, 0, 1000, [[loss(400, 1)], [loss(0, 2)]]) == [(400, 600), (0, 400)]
}

test "the minimum raises only the totals that fall below it" {
  expect outcome(1000, 200, 1000, [[loss(150, 1)], [loss(0, 1)], [loss(0, 5)]])
    == [(150, 258), (0, 200), (0, 542)]
}

test "expenses count toward the cap" {
  expect outcome(1000, 0, 600, [[loss(500, 1)], [loss(0, 1)]]) == [(500, 600), (0, 400)]
  expect outcome(1000, 0, 600, [[loss(900, 1)], [loss(0, 1)]]) == [(600, 600), (0, 400)]
}

test "expenses that exceed the fund leave nothing for hardship" {
  expect outcome(1000, 100, 5000, [[loss(1500, 1)], [loss(500, 99)]]) == [(750, 750), (250, 250)]
}

test "minimums that miss by a cent are reported" {
  households: List<List<Loss>> = [[loss(800, 1)], [loss(50, 1)]]
  expect outcome(1000, 200, 1000, households) == [(800, 800), (50, 200)]
  expect outcome(1000, 201, 1000, households) fails Unaffordable { needed: 151, left: 150 }
}
