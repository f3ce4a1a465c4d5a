// Shares money by weight at one exact rate, above a floor for each person. Amounts are in cents.

part proofs/shares

// One person's part in a sharing. They get `base` and then their weight's share, but never less
// than `floor` in all.
pub data Stake { base: Int, floor: Int, weight: Int } where 0 <= base <= floor and weight >= 0

// So many cents per so much weight. It's kept as a fraction, so that nothing is rounded early.
pub data Rate { cents: Int, per: Int } where cents >= 0 and per > 0

pub const zero_rate = Rate { cents: 0, per: 1 }

// What a stake is due at this rate, as a numerator over `rate.per`.
pub spec fn due(stake: Stake, rate: Rate) -> Int {
  max(stake.floor * rate.per, stake.base * rate.per + stake.weight * rate.cents)
}

pub spec fn all_due(stakes: [Stake], rate: Rate) -> Int { stakes.sum(stake => due(stake, rate)) }

pub fn Stake.share(self, rate: Rate) -> i128 {
  claim result == due(self, rate)

  if @is_above_floor(rate) {
    i128(@base) * rate.per + i128(@weight) * rate.cents
  } else {
    i128(@floor) * rate.per
  }
}

pub fn Stake.is_above_floor(self, rate: Rate) -> Bool {
  i128(@weight) * rate.cents > i128(@floor - @base) * rate.per
}

// What the stakes take together at this rate, as a numerator over `rate.per`.
pub fn cost(stakes: [Stake], rate: Rate) -> i128 {
  claim result == all_due(stakes, rate)

  var total: i128 = 0
  for stake in stakes { total += stake.share(rate) }
  total
}

pub fn floors(stakes: [Stake]) -> Int { stakes.sum(stake => stake.floor) }

// Finds the rate at which the stakes take exactly `total`. The weights must add up to an Int.
//
// It starts too high. Each lower rate drops more people to their floors, so the search ends within
// a step for each person.
pub fn rate_for(total: Int, stakes: [Stake]) -> Rate {
  proved require stakes.sum(stake => stake.floor) <= total
  proved require stakes.any(stake => stake.weight > 0)
  claim all_due(stakes, result) == total * result.per
  claim terminates

  if floors(stakes) == total { return zero_rate }

  var rate = Rate { cents: total, per: 1 }
  while cost(stakes, rate) > i128(total) * rate.per {
    invariant all_due(stakes, rate) >= total * rate.per
    decreases if all_due(stakes, rate) > total * rate.per {
      1 + count_above(stakes, rate)
    } else {
      0
    }

    rate = lower_rate(total, stakes, rate)
  }

  rate
}

// The rate that would spend `total` if nobody else dropped to their floor.
fn lower_rate(total: Int, stakes: [Stake], too_high: Rate) -> Rate {
  proved require stakes.sum(stake => stake.floor) <= total
  proved require all_due(stakes, too_high) > total * too_high.per
  claim all_due(stakes, result) >= total * result.per
  claim all_due(stakes, result) == total * result.per
    or count_above(stakes, result) < count_above(stakes, too_high)

  var fixed = 0, weight = 0
  for i, stake in stakes {
    // The cost is a straight line in the rate. It's exact at `too_high`, and never above the true
    // cost at any other rate.
    invariant 0 <= fixed <= stakes[..i].sum(each => each.floor) and weight >= 0
    invariant all_due(stakes[..i], too_high) == fixed * too_high.per + weight * too_high.cents
    invariant every rate: Rate {
      all_due(stakes[..i], rate) >= fixed * rate.per + weight * rate.cents
    }

    invariant fixed == stakes[..i].sum(each => fixed_part(each, too_high))
    invariant weight == stakes[..i].sum(each => moving_part(each, too_high))

    if stake.is_above_floor(too_high) {
      fixed += stake.base
      weight += stake.weight
    } else {
      fixed += stake.floor
    }
  }

  prove weight > 0  // The floors alone are affordable, so someone is above theirs.
  lower = Rate { cents: total - fixed, per: weight }
  prove is_at_most(lower, too_high)  // So nobody rises off their floor.
  proof fewer_are_above(stakes, lower, too_high)
  lower
}

pub spec fn is_at_most(one: Rate, other: Rate) -> Bool {
  one.cents * other.per <= other.cents * one.per
}

// At any rate the floors are due, and with no rate or no weight, nothing else is.
pub proof fn floors_are_due(stakes: [Stake], rate: Rate) {
  spec least = stakes.sum(stake => stake.floor) * rate.per

  claim all_due(stakes, rate) >= least
  claim if rate.cents == 0 or stakes.all(stake => stake.weight == 0) {
    all_due(stakes, rate) == least
  }

  if stakes.size > 0 { floors_are_due(stakes[..stakes.size - 1], rate) }
}
