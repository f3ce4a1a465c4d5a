fn tenant(minimum: Cents, expenses: Cents, hardship: Int) -> Position {
  Position { need: Need { expenses, minimum }, hardship }
}

// Returns each tenant's total, and then what's left over.
fn outcome(fund: Cents, cap: Cents, households: [List<Position>]) -> (List<Int>, Int) {
  divided = reallocate(fund, cap, households)
  (divided.totals.flat_map(each => each), divided.left_over)
}

test "expenses and hardship share the fund, above each tenant's own minimum" {
  expect outcome(1000, 1000, [[tenant(400, 0, 1)], [tenant(100, 200, 1)], [tenant(150, 0, 1)]])
    == ([400, 400, 200], 0)
}

test "a short fund repays one fraction of the expenses, or the minimum if that's more" {
  households: List<List<Position>> = [
    [tenant(100, 800, 1)],
    [tenant(100, 400, 99)],
    [tenant(400, 500, 1)],
  ]

  expect outcome(1000, 1000, households) == ([400, 200, 400], 0)
  expect outcome(600, 1000, households) == ([100, 100, 400], 0)
}

test "a household stops at the cap when the fund is short" {
  expect outcome(1000, 600, [[tenant(0, 3000, 1), tenant(200, 0, 1)], [tenant(0, 500, 1)]])
    == ([400, 200, 400], 0)
}

test "expenses that the cap cuts off don't make the fund short" {
  expect outcome(1000, 600, [[tenant(0, 3000, 1), tenant(200, 0, 1)], [tenant(0, 100, 1)]])
    == ([400, 200, 400], 0)
}

test "hardship counts from the first cent that the expenses and minimums leave" {
  households: List<List<Position>> = [[tenant(0, 700, 0)], [tenant(300, 0, 1)]]
  expect outcome(999, 1000, households) == ([699, 300], 0)
  expect outcome(1000, 1000, households) == ([700, 300], 0)
  expect outcome(1001, 1000, households) == ([700, 301], 0)
}

test "what nobody may receive is left over" {
  expect outcome(1000, 600, [[tenant(0, 0, 3), tenant(200, 0, 1)], [tenant(50, 70, 0)]])
    == ([400, 200, 70], 330)
  expect outcome(1000, 600, [[tenant(0, 0, 0)]]) == ([0], 1000)
}

test "the largest amounts are divided exactly" {
  most = Int.max_value()
  expect outcome(most, most, [[tenant(most - 9, 0, 1), tenant(0, most, 1)], [tenant(0, 0, 1)]])
    == ([most - 9, 9, 0], 0)
  expect outcome(most, most, [[tenant(most - 9, 0, 1)], [tenant(0, most, 1)]]) == ([most - 9, 9], 0)
  expect outcome(most, most, [[tenant(0, 0, 1)], [tenant(0, 0, 1)]])
    == ([most / 2 + 1, most / 2], 0)
}
