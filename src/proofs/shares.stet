// Lemmas that show that the search for a rate ends.
part of shares

spec fn is_above(stake: Stake, rate: Rate) -> Bool {
  stake.weight * rate.cents > (stake.floor - stake.base) * rate.per
}

spec fn count_above(stakes: [Stake], rate: Rate) -> Int {
  stakes.count(stake => is_above(stake, rate))
}

spec fn fixed_part(stake: Stake, rate: Rate) -> Int {
  if is_above(stake, rate) { stake.base } else { stake.floor }
}

spec fn moving_part(stake: Stake, rate: Rate) -> Int {
  if is_above(stake, rate) { stake.weight } else { 0 }
}

proof fn stays_above(stake: Stake, low: Rate, high: Rate) {
  require is_at_most(low, high), is_above(stake, low)
  claim is_above(stake, high)
}

// At a lower rate, either someone drops to their floor, or the cost follows the same straight line.
proof fn fewer_are_above(stakes: [Stake], low: Rate, high: Rate) {
  require is_at_most(low, high)
  claim count_above(stakes, low) <= count_above(stakes, high)
  claim if count_above(stakes, low) == count_above(stakes, high) {
    all_due(stakes, low)
      == stakes.sum(each => fixed_part(each, high)) * low.per
        + stakes.sum(each => moving_part(each, high)) * low.cents
  }

  if stakes.last() is some(last) {
    fewer_are_above(stakes[..stakes.size - 1], low, high)
    if is_above(last, low) { stays_above(last, low, high) }
  }
}

// A higher rate never costs less.
pub proof fn due_rises(stakes: [Stake], low: Rate, high: Rate) {
  require is_at_most(low, high)
  claim all_due(stakes, low) * high.per <= all_due(stakes, high) * low.per

  if stakes.last() is some(last) {
    due_rises(stakes[..stakes.size - 1], low, high)
    prove last.weight * low.cents * high.per <= last.weight * high.cents * low.per
    prove due(last, low) * high.per <= due(last, high) * low.per
  }
}
