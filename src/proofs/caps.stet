// Lemmas that show that sharing again comes to an end.
part of caps

spec fn is_under(household: [Stake], rate: Rate, cap: Int) -> Bool {
  all_due(household, rate) <= cap * rate.per
}

spec fn count_under(households: [List<Stake>], rate: Rate, cap: Int) -> Int {
  households.count(household => is_under(household, rate, cap))
}

// What a household is due at `rate`, if only those that pass the cap at `low` are held to it.
spec fn due_if_same_caps(household: [Stake], rate: Rate, low: Rate, cap: Int) -> Int {
  if is_under(household, low, cap) { all_due(household, rate) } else { cap * rate.per }
}

proof fn stays_under(household: [Stake], low: Rate, high: Rate, cap: Int) {
  require shares.is_at_most(low, high), is_under(household, high, cap)
  claim is_under(household, low, cap)

  shares.due_rises(household, low, high)
  prove all_due(household, high) * low.per <= cap * high.per * low.per
}

// At a higher rate, either another household passes the cap, or the same ones are held to it.
proof fn fewer_are_under(households: [List<Stake>], low: Rate, high: Rate, cap: Int) {
  require shares.is_at_most(low, high)
  claim count_under(households, high, cap) <= count_under(households, low, cap)
  claim if count_under(households, high, cap) == count_under(households, low, cap) {
    households.sum(each => capped_due(each, high, cap))
      == households.sum(each => due_if_same_caps(each, high, low, cap))
  }

  if households.last() is some(last) {
    fewer_are_under(households[..households.size - 1], low, high, cap)
    if is_under(last, high, cap) { stays_under(last, low, high, cap) }
  }
}
