// Decides how much of each person's expenses is repaid, when the cap or the fund can't cover them
// all. Amounts are in cents.
import ./rounding { is_rounded, round_to_total }
import ./shares { Rate, Stake, all_due }

part proofs/expenses

pub type Cents = Int where it >= 0

// The least that a household receives if these expenses are repaid.
pub spec fn least_for(expenses: [Int], minimum: Int) -> Int {
  expenses.sum(cents => max(cents, minimum))
}

// What it takes to raise each member from their expenses to the minimum.
pub spec fn top_up(expenses: [Int], minimum: Int) -> Int {
  expenses.sum(cents => max(minimum - cents, 0))
}

// How much of a household's expenses the cap leaves room for.
pub spec fn repayable(expenses: [Int], minimum: Int, cap: Int) -> Int {
  min(expenses.sum(), cap - top_up(expenses, minimum))
}

// Each is repaid that fraction of what they're owed, to within a cent, but isn't cut below the
// minimum.
pub spec fn is_cut_to_fit(repaid: [Int], owed: [Int], fraction: Rate, minimum: Int) -> Bool {
  repaid.size == owed.size and every i, cents in repaid {
    is_rounded(
      cents,
      max(owed[i] * fraction.cents, min(owed[i], minimum) * fraction.per),
      fraction.per,
    )
  }
}

// What one person is due before any points: their expenses, or their minimum if that's more.
pub data Need { expenses: Cents, minimum: Cents }

// At a rate that's a fraction, this is due that fraction of the expenses, or else the minimum.
pub fn Need.stake(self) -> Stake { Stake { base: 0, floor: @minimum, weight: @expenses } }

pub spec fn all_needed(needs: [Need]) -> Int { needs.sum(need => max(need.expenses, need.minimum)) }

// Each gets that fraction of their expenses, or their minimum if that's more, to within a cent.
pub spec fn are_at_fraction(amounts: [Int], needs: [Need], fraction: Rate) -> Bool {
  amounts.size == needs.size and every i, cents in amounts {
    is_rounded(
      cents,
      max(needs[i].expenses * fraction.cents, needs[i].minimum * fraction.per),
      fraction.per,
    )
  }
}

// The household's needs are met in full, or else they take just the cap, at one fraction.
pub spec fn are_met(amounts: [Int], needs: [Need], cap: Int) -> Bool {
  if amounts.size != needs.size or amounts.sum() != min(all_needed(needs), cap) { return false }
  if all_needed(needs) <= cap {
    return every i, cents in amounts { cents == max(needs[i].expenses, needs[i].minimum) }
  }

  (every i, cents in amounts {
    needs[i].minimum <= cents <= max(needs[i].expenses, needs[i].minimum)
  })
    and any fraction: Rate {
      fraction.cents < fraction.per and are_at_fraction(amounts, needs, fraction)
    }
}

// Meets the needs of one household. If they'd pass the cap, its expenses are cut in proportion
// until they fit, but nobody is cut below their minimum.
pub fn floors_within_cap(needs: [Need], cap: Cents) -> List<Int> {
  proved require needs.sum(need => need.minimum) <= cap
  claim are_met(result, needs, cap)

  in_full = needs.map(need => Int(max(need.expenses, need.minimum)))
  if in_full.sum(cents => i128(cents)) <= cap { return in_full }

  stakes = needs.map(need => need.stake())
  rate = shares.rate_for(cap, stakes)
  floors = round_to_total(cap, stakes.map(stake => stake.share(rate)), rate.per)

  // Repaying everything would pass the cap, so the rate is less than one.
  proof if rate.cents >= rate.per { full_rate_covers(needs, stakes, rate) }
  prove rate.cents < rate.per
  prove are_at_fraction(floors, needs, rate)
  floors
}

// Cuts one household's expenses in proportion, if that's needed to stay within the cap. It leaves
// room for every member's minimum, so one person's large bill can't shut out the others.
pub fn within_cap(expenses: [Cents], minimum: Cents, cap: Cents) -> List<Cents> {
  proved require expenses.size * minimum <= cap
  claim result.size == expenses.size and every i, cents in result { cents <= expenses[i] }
  claim least_for(result, minimum) == min(least_for(expenses, minimum), cap)
  claim result.sum() == repayable(expenses, minimum, cap)
  claim if least_for(expenses, minimum) <= cap { result == expenses }
  claim if least_for(expenses, minimum) > cap {
    any fraction: Rate { is_cut_to_fit(result, expenses, fraction, minimum) }
  }

  proof least_is_topped_up(expenses, minimum)
  needs = expenses.map(cents => Need { expenses: cents, minimum })
  limits = floors_within_cap(needs, cap)
  var allowed = List<Cents>()
  for i, cents in expenses {
    invariant least_for(allowed, minimum) == limits[..i].sum()
    invariant allowed.sum() + top_up(expenses[..i], minimum) == limits[..i].sum()

    allowed.push(min(cents, limits[i]))
  }

  prove every fraction: Rate {
    if fraction.cents < fraction.per and are_at_fraction(limits, needs, fraction) {
      is_cut_to_fit(allowed, expenses, fraction, minimum)
    }
  }

  allowed
}

pub spec fn total_of(households: [List<Int>]) -> Int { households.sum(each => each.sum()) }

pub spec fn is_no_more(repaid: [Int], owed: [Int]) -> Bool {
  repaid.size == owed.size and every i, cents in repaid { cents <= owed[i] }
}

// Each is repaid that fraction of what they're owed, to within a cent.
pub spec fn is_in_proportion(repaid: [Int], owed: [Int], fraction: Rate) -> Bool {
  repaid.size == owed.size
    and every i, cents in repaid { is_rounded(cents, owed[i] * fraction.cents, fraction.per) }
}

// Each household is repaid that fraction of what it's owed, or what it's allowed if that's no more.
pub spec fn are_cut_to(
  fraction: Rate,
  repaid: [List<Int>],
  owed: [List<Int>],
  allowed: [List<Int>],
) -> Bool {
  repaid.size <= owed.size and owed.size == allowed.size and every h, each in repaid {
    if owed[h].sum() * fraction.cents < allowed[h].sum() * fraction.per {
      is_in_proportion(each, owed[h], fraction)
    } else {
      each == allowed[h]
    }
  }
}

// Repays everyone the same fraction, if the fund can't repay all that the cap has `allowed`. It's a
// fraction of what they're `owed`, or a household that's under the cap would still be cut by it.
pub fn within_fund(owed: [List<Cents>], allowed: [List<Cents>], fund: Cents) -> List<List<Cents>> {
  proved require allowed.size == owed.size
    and every h, each in allowed { is_no_more(each, owed[h]) }
  claim result.size == owed.size
  claim every h, repaid in result {
    is_no_more(repaid, owed[h]) and repaid.sum() <= allowed[h].sum()
  }

  claim if total_of(allowed) <= fund { result == allowed } else { total_of(result) == fund }
  claim if total_of(allowed) > fund {
    any fraction: Rate { are_cut_to(fraction, result, owed, allowed) }
  }

  if allowed.sum(household => household.sum()) <= fund { return allowed }

  debts = List.filled_by(owed.size, h => Debt { owed: owed[h].sum(), allowed: allowed[h].sum() })
  prove debts.sum(debt => debt.allowed) == total_of(allowed)
  fraction = common_fraction(debts, fund)
  totals = round_to_total(fund, debts.map(debt => debt.repaid_at(fraction)), fraction.per)
  var repaid = List<List<Cents>>()
  for h, debt in debts {
    invariant repaid.size == h and total_of(repaid) == totals[..h].sum()
    invariant every i, each in repaid {
      is_no_more(each, owed[i]) and each.sum() <= allowed[i].sum()
    }

    invariant are_cut_to(fraction, repaid, owed, allowed)

    is_under_cap = i128(debt.owed) * fraction.cents < i128(debt.allowed) * fraction.per
    repaid.push(if is_under_cap { part_of(owed[h], fraction, totals[h]) } else { allowed[h] })
  }

  prove are_cut_to(fraction, repaid, owed, allowed)
  repaid
}

// One household's expenses, and how much of them the cap leaves room for.
data Debt { owed: Int, allowed: Int } where 0 <= allowed <= owed

spec fn due_on(debt: Debt, fraction: Rate) -> Int {
  min(debt.owed * fraction.cents, debt.allowed * fraction.per)
}

// As a numerator over `fraction.per`.
fn Debt.repaid_at(self, fraction: Rate) -> i128 {
  claim result == due_on(self, fraction)

  min(i128(@owed) * fraction.cents, i128(@allowed) * fraction.per)
}

// Finds the fraction at which the debts take exactly `fund`. That's a sharing of what goes unpaid,
// by what each household is owed, with what the cap cuts from it as its floor.
fn common_fraction(debts: [Debt], fund: Cents) -> Rate {
  proved require debts.sum(debt => debt.allowed) > fund
  claim result.cents < result.per
  claim debts.sum(debt => due_on(debt, result)) == fund * result.per

  stakes = debts.map(debt => Stake { base: 0, floor: debt.owed - debt.allowed, weight: debt.owed })
  unpaid = shares.rate_for(debts.sum(debt => debt.owed) - fund, stakes)
  proof shares.floors_are_due(stakes, unpaid)
  prove unpaid.cents > 0  // The cap's cuts alone aren't enough.
  proof rest_is_repaid(debts, stakes, unpaid)
  Rate { cents: unpaid.per - unpaid.cents, per: unpaid.per }
}

// Takes that fraction of each amount, rounded so that they make `total`.
fn part_of(amounts: [Cents], fraction: Rate, total: Int) -> List<Cents> {
  proved require fraction.cents < fraction.per
  proved require is_rounded(total, amounts.sum() * fraction.cents, fraction.per)
  claim result.sum() == total and is_no_more(result, amounts)
  claim is_in_proportion(result, amounts, fraction)

  parts = round_to_total(total, amounts.map(cents => i128(cents) * fraction.cents), fraction.per)
  parts.map(cents => Cents(cents))
}

test within_cap {
  [30, 70], 10, 100    => [30, 70]
  [60, 140], 10, 100   => [30, 70]
  [500, 0], 10, 100    => [90, 0]
  [500, 4, 0], 10, 100 => [80, 4, 0]
  [500, 20], 10, 100   => [90, 10]
  [500, 20], 50, 100   => [50, 20]
}

test "each member's own minimum is kept when the cap cuts the expenses" {
  needs = [Need { expenses: 300, minimum: 10 }, Need { expenses: 100, minimum: 40 }]
  expect [400, 200, 100, 50].map(cap => floors_within_cap(needs, cap))
    == [[300, 100], [150, 50], [60, 40], [10, 40]]
}

test within_fund {
  [[30], [20, 50]], [[30], [20, 50]], 100     => [[30], [20, 50]]
  [[30], [20, 50]], [[30], [20, 50]], 50      => [[15], [10, 25]]
  [[50], [50], [50]], [[50], [50], [50]], 100 => [[34], [33], [33]]
  [[1], [0, 1]], [[1], [0, 1]], 0             => [[0], [0, 0]]
  [[300], [100]], [[80], [80]], 100           => [[75], [25]]
  [[300], [100]], [[70], [70]], 100           => [[70], [30]]
  [[500, 20], [80]], [[90, 10], [80]], 140    => [[90, 10], [40]]
}
