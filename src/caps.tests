fn stake(weight: Int, floor: Int = 0) -> Stake { Stake { base: 0, floor, weight } }

test "money above the cap is shared again" {
  expect share(100, [[stake(8)], [stake(1)], [stake(1)]], 50).amounts == [[50], [25], [25]]
}

test "sharing again can bring a second household to the cap" {
  expect share(100, [[stake(70)], [stake(25)], [stake(5)]], 40).amounts == [[40], [40], [20]]
}

test "a capped household divides the cap by weight, above its floors" {
  households: List<List<Stake>> = [[stake(60), stake(20), stake(1, floor: 20)], [stake(1)]]
  expect share(100, households, 60).amounts == [[30, 10, 20], [40]]
}

test "what's shared again can lift someone off their floor" {
  households: List<List<Stake>> = [[stake(97)], [stake(2, floor: 10)], [stake(1, floor: 10)]]
  expect share(100, households, 55).amounts == [[55], [30], [15]]
}

test "odd cents never take a household past the cap" {
  // Each member is due half a cent, and each household exactly the cap.
  expect share(2, [[stake(1), stake(1)], [stake(1), stake(1)]], 1).amounts == [[1, 0], [1, 0]]
}

test "the caps may take exactly the total, but not less" {
  expect share(100, [[stake(9)], [stake(1)]], 50).amounts == [[50], [50]]
  expect share(101, [[stake(9)], [stake(1)]], 50) fails Unspent { cents: 1 }
}

test "someone with no weight only gets their floor" {
  expect share(100, [[stake(9)], [stake(0, floor: 10)]], 50) fails Unspent { cents: 40 }
  expect share(100, [], 50) fails Unspent { cents: 100 }
}
