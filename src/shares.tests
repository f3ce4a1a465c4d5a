fn stake(weight: Int, floor: Int = 0, base: Int = 0) -> Stake { Stake { base, floor, weight } }

test "with no floors, the rate is the total over the weights" {
  expect rate_for(100, [stake(1), stake(2)]) == Rate { cents: 100, per: 3 }
}

test "bases come off the top" {
  expect rate_for(100, [stake(1, floor: 40, base: 40), stake(2)]) == Rate { cents: 60, per: 3 }
}

test "paying one floor can push someone else down to theirs" {
  stakes = [stake(1, floor: 28), stake(3, floor: 28), stake(6, floor: 28)]
  expect rate_for(100, stakes) == Rate { cents: 44, per: 6 }
}

test "floors that take everything leave a rate of zero" {
  expect rate_for(56, [stake(1, floor: 28), stake(3, floor: 28)]) == zero_rate
}

test "the search ends for any stakes" (drawn: List<(u32, u16, u16)>, spare: u32) {
  var stakes: List<Stake> = [stake(1)]
  for (weight, base, top_up) in drawn { stakes.push(stake(weight, Int(base) + top_up, base)) }
  total = floors(stakes) + spare
  rate = rate_for(total, stakes)
  expect cost(stakes, rate) == i128(total) * rate.per
}
