// Shares money among households, and shares again whatever would take one above the cap. Amounts
// are in cents.
import ./rounding { is_rounded, round_to_total }
import ./shares { Rate, Stake, all_due, cost, due }

part proofs/caps

// Everyone with any weight has reached the cap, and this much is still unspent.
pub data Unspent { cents: Int }

// `amounts` has a list for each household, with an amount for each member.
pub data Sharing { rate: Rate, amounts: List<List<Int>> }

pub spec fn floors_of(household: [Stake]) -> Int { household.sum(stake => stake.floor) }

// What a household is due at this rate, as a numerator over `rate.per`.
pub spec fn capped_due(household: [Stake], rate: Rate, cap: Int) -> Int {
  min(all_due(household, rate), cap * rate.per)
}

// The most that a household takes, however high the rate.
pub spec fn most_for(household: [Stake], cap: Int) -> Int {
  if household.any(stake => stake.weight > 0) { cap } else { floors_of(household) }
}

pub spec fn is_left_over(cents: Int, total: Int, households: [List<Stake>], cap: Int) -> Bool {
  cents > 0 and cents == total - households.sum(household => most_for(household, cap))
}

// The weights must add up to an Int.
pub fn share(total: Int, households: [List<Stake>], cap: Int) -> Sharing fails Unspent {
  proved require cap >= 0 and every household in households { floors_of(household) <= cap }
  proved require households.sum(household => floors_of(household)) <= total
  claim if fails unspent { is_left_over(unspent.cents, total, households, cap) }
  claim if succeeds {
    result.amounts.size == households.size and result.amounts.sum(paid => paid.sum()) == total
  }

  claim if succeeds {
    every h, paid in result.amounts { is_fair(paid, households[h], result.rate, cap) }
  }

  claim terminates

  rate = common_rate(total, households, cap)

  // Households are rounded before their members, or two members' odd cents could pass the cap.
  exact = households.map(household => capped_cost(household, rate, cap))

  totals = round_to_total(total, exact, rate.per)

  var amounts = List<List<Int>>()
  for h, household in households {
    invariant amounts.size == h and amounts.sum(paid => paid.sum()) == totals[..h].sum()

    amounts.push(split_household(totals[h], household, rate, cap))
  }

  Sharing { rate, amounts }
}

// A household is paid at the common rate, to within a cent, unless that would pass the cap. Then it
// gets just the cap, at a rate of its own. Either way, no member falls below their floor.
pub spec fn is_fair(paid: [Int], household: [Stake], rate: Rate, cap: Int) -> Bool {
  if paid.size != household.size or paid.sum() > cap { return false }
  if any i, cents in paid { cents < household[i].floor } { return false }
  if all_due(household, rate) <= cap * rate.per { return is_at_rate(paid, household, rate) }
  paid.sum() == cap and any own: Rate { is_at_rate(paid, household, own) }
}

pub spec fn is_at_rate(paid: [Int], household: [Stake], rate: Rate) -> Bool {
  paid.size == household.size
    and every i, cents in paid { is_rounded(cents, due(household[i], rate), rate.per) }
}

pub fn is_over_cap(household: [Stake], rate: Rate, cap: Int) -> Bool {
  cost(household, rate) > i128(cap) * rate.per
}

fn capped_cost(household: [Stake], rate: Rate, cap: Int) -> i128 {
  claim result == capped_due(household, rate, cap)

  min(cost(household, rate), i128(cap) * rate.per)
}

// Finds the rate at which the households take exactly `total`. Each step raises the rate and
// brings more of them to the cap, so the search ends within a step for each household.
fn common_rate(total: Int, households: [List<Stake>], cap: Int) -> Rate fails Unspent {
  proved require cap >= 0 and every household in households { floors_of(household) <= cap }
  proved require households.sum(household => floors_of(household)) <= total
  claim if fails unspent { is_left_over(unspent.cents, total, households, cap) }
  claim if succeeds {
    households.sum(household => capped_due(household, result, cap)) == total * result.per
  }

  var rate = shares.zero_rate

  while households.sum(household => capped_cost(household, rate, cap)) < i128(total) * rate.per {
    // The rate never overshoots, so the loop can only end at the exact total.
    invariant households.sum(household => capped_due(household, rate, cap)) <= total * rate.per

    decreases if households.sum(household => capped_due(household, rate, cap)) < total * rate.per {
      1 + count_under(households, rate, cap)
    } else {
      0
    }

    rate = share_again(total, households, cap, rate)
  }

  rate
}

// Gives just the cap to the households that pass it at `too_low`, and returns the rate at which the
// others take the rest.
fn share_again(total: Int, households: [List<Stake>], cap: Int, too_low: Rate) -> Rate
    fails Unspent {
  proved require every household in households { floors_of(household) <= cap }
  proved require households.sum(each => capped_due(each, too_low, cap)) < total * too_low.per
  claim if fails unspent { is_left_over(unspent.cents, total, households, cap) }
  claim if succeeds {
    households.sum(each => capped_due(each, result, cap)) <= total * result.per
  }

  claim if succeeds {
    households.sum(each => capped_due(each, result, cap)) == total * result.per
      or count_under(households, result, cap) < count_under(households, too_low, cap)
  }

  var rest = total, others = List<Stake>()
  for h, household in households {
    invariant households[..h].sum(each => capped_due(each, too_low, cap))
      == (total - rest) * too_low.per + all_due(others, too_low)
    invariant every rate: Rate {
      households[..h].sum(each => capped_due(each, rate, cap))
        <= (total - rest) * rate.per + all_due(others, rate)
    }

    invariant if others.all(stake => stake.weight == 0) {
      households[..h].sum(each => most_for(each, cap)) == total - rest + floors_of(others)
    }

    invariant every rate: Rate {
      households[..h].sum(each => due_if_same_caps(each, rate, too_low, cap))
        == (total - rest) * rate.per + all_due(others, rate)
    }

    proof shares.floors_are_due(household, too_low)
    if is_over_cap(household, too_low, cap) { rest -= cap } else { others.extend(household) }
  }

  proof shares.floors_are_due(others, too_low)
  if others.all(stake => stake.weight == 0) { fail Unspent { cents: rest - shares.floors(others) } }
  higher = shares.rate_for(rest, others)
  proof if shares.is_at_most(higher, too_low) { shares.due_rises(others, higher, too_low) }
  prove shares.is_at_most(too_low, higher)
  proof fewer_are_under(households, too_low, higher, cap)
  higher
}

// Divides a household's total among its members. One that's held to the cap has a lower rate of its
// own.
fn split_household(total: Int, household: [Stake], common: Rate, cap: Int) -> List<Int> {
  proved require floors_of(household) <= cap
  proved require is_rounded(total, capped_due(household, common, cap), common.per)
  claim result.sum() == total and is_fair(result, household, common, cap)

  proof shares.floors_are_due(household, common)
  rate = if is_over_cap(household, common, cap) { shares.rate_for(cap, household) } else { common }
  paid = round_to_total(total, household.map(stake => stake.share(rate)), rate.per)
  prove is_at_rate(paid, household, rate)
  paid
}
