// Decides how much of each person's expenses is repaid, when the cap or the fund can't cover them
// all. Amounts are in cents.
import ./rounding { is_rounded, round_to_total }
import ./shares { Rate, Stake, all_due }

part proofs/expenses

pub type Cents = Int where it >= 0

// The least that a household receives if these expenses are repaid.
pub spec fn least_for(expenses: [Int], minimum: Int) -> Int {
  expenses.sum(cents => max(cents, minimum))
}

// What it takes to raise each member from their expenses to the minimum.
pub spec fn top_up(expenses: [Int], minimum: Int) -> Int {
  expenses.sum(cents => max(minimum - cents, 0))
}

// How much of a household's expenses the cap leaves room for.
pub spec fn repayable(expenses: [Int], minimum: Int, cap: Int) -> Int {
  min(expenses.sum(), cap - top_up(expenses, minimum))
}

// Cuts one household's expenses in proportion, if that's needed to stay within the cap. It leaves
// room for every member's minimum, so one person's large bill can't shut out the others.
pub fn within_cap(expenses: [Cents], minimum: Cents, cap: Cents) -> List<Cents> {
  proved require expenses.size * minimum <= cap
  claim result.size == expenses.size and every i, cents in result { cents <= expenses[i] }
  claim least_for(result, minimum) == min(least_for(expenses, minimum), cap)
  claim result.sum() == repayable(expenses, minimum, cap)
  claim if least_for(expenses, minimum) <= cap { result == expenses }

  proof least_is_topped_up(expenses, minimum)
  if expenses.sum(cents => max(cents, minimum)) <= cap { return expenses }

  stakes = expenses.map(cents => Stake { base: 0, floor: minimum, weight: cents })
  rate = shares.rate_for(cap, stakes)
  limits = round_to_total(cap, stakes.map(stake => stake.share(rate)), rate.per)

  // Repaying everything would pass the cap, so the rate is less than one.
  proof if rate.cents >= rate.per { full_rate_covers(expenses, stakes, minimum, rate) }
  prove rate.cents < rate.per
  prove every i, limit in limits { minimum <= limit <= max(expenses[i], minimum) }

  var allowed = List<Cents>()
  for i, cents in expenses {
    invariant least_for(allowed, minimum) == limits[..i].sum()
    invariant allowed.sum() + top_up(expenses[..i], minimum) == limits[..i].sum()

    allowed.push(min(cents, limits[i]))
  }

  allowed
}

pub spec fn total_of(households: [List<Int>]) -> Int { households.sum(each => each.sum()) }

pub spec fn is_no_more(repaid: [Int], owed: [Int]) -> Bool {
  repaid.size == owed.size and every i, cents in repaid { cents <= owed[i] }
}

// Each is repaid fund / total of what they're owed, to within a cent.
pub spec fn is_in_proportion(repaid: [Int], owed: [Int], fund: Int, total: Int) -> Bool {
  repaid.size == owed.size and every i, cents in repaid { is_rounded(cents, owed[i] * fund, total) }
}

// Repays everyone the same fraction, if the fund can't repay it all.
pub fn within_fund(households: [List<Cents>], fund: Cents) -> List<List<Cents>> {
  claim result.size == households.size
  claim every h, repaid in result { is_no_more(repaid, households[h]) }
  claim if total_of(households) <= fund { result == households } else { total_of(result) == fund }
  claim if total_of(households) > fund {
    every h, repaid in result {
      is_in_proportion(repaid, households[h], fund, total_of(households))
    }
  }

  owed = households.sum(household => household.sum())
  if owed <= fund { return households }

  totals = part_of(households.map(household => Cents(household.sum())), fund, owed, fund)
  var repaid = List<List<Cents>>()
  for h, household in households {
    invariant repaid.size == h and total_of(repaid) == totals[..h].sum()
    invariant every i, each in repaid {
      is_no_more(each, households[i]) and is_in_proportion(each, households[i], fund, owed)
    }

    repaid.push(part_of(household, fund, owed, totals[h]))
  }

  repaid
}

// Takes fund / owed of each amount, rounded so that they make `total`.
fn part_of(amounts: [Cents], fund: Cents, owed: Int, total: Int) -> List<Cents> {
  proved require fund < owed and is_rounded(total, amounts.sum() * fund, owed)
  claim result.sum() == total and is_no_more(result, amounts)
  claim is_in_proportion(result, amounts, fund, owed)

  parts = round_to_total(total, amounts.map(cents => i128(cents) * fund), owed)
  parts.map(cents => Cents(cents))
}

test within_cap {
  [30, 70], 10, 100    => [30, 70]
  [60, 140], 10, 100   => [30, 70]
  [500, 0], 10, 100    => [90, 0]
  [500, 4, 0], 10, 100 => [80, 4, 0]
  [500, 20], 10, 100   => [90, 10]
  [500, 20], 50, 100   => [50, 20]
}

test within_fund {
  [[30], [20, 50]], 100   => [[30], [20, 50]]
  [[30], [20, 50]], 50    => [[15], [10, 25]]
  [[50], [50], [50]], 100 => [[34], [33], [33]]
  [[1], [0, 1]], 0        => [[0], [0, 0]]
}
