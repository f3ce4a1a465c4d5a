// The order in which the fund is spent: expenses, then minimums, and then hardship. Amounts are in
// cents.
import ./caps
import ./expenses { Cents, is_in_proportion, is_no_more, least_for, repayable, top_up, total_of }
import ./shares { Rate, Stake }

part proofs/allocation

pub data Terms { fund: Cents, minimum: Cents, cap: Cents }

// What one tenant has shown. Only the proportions between hardships matter.
pub data Loss { expenses: Cents, hardship: Int } where hardship >= 0

// What one tenant receives. `repaid` is the part of `total` that repays their expenses.
pub data Portion { repaid: Cents, total: Cents } where repaid <= total

// `rate` is what hardship earns in a household that's under the cap.
pub data Allocation { rate: Rate, households: List<List<Portion>> }

// Only `left` remains after expenses, and it takes `needed` to raise everyone to the minimum.
pub data Unaffordable { needed: Int, left: Int }

pub spec fn household_total(portions: [Portion]) -> Int { portions.sum(portion => portion.total) }

pub spec fn keeps_terms(portions: [Portion], losses: [Loss], terms: Terms) -> Bool {
  if portions.size != losses.size or household_total(portions) > terms.cap { return false }
  every i, portion in portions {
    portion.total >= terms.minimum and portion.repaid <= losses[i].expenses
  }
}

pub spec fn repaid_of(portions: [Portion]) -> List<Int> {
  portions.map(portion => Int(portion.repaid))
}

pub spec fn owed_for(losses: [Loss]) -> List<Int> { losses.map(loss => Int(loss.expenses)) }

pub spec fn all_repayable(owed: [List<Int>], terms: Terms) -> Int {
  owed.sum(each => repayable(each, terms.minimum, terms.cap))
}

pub spec fn passes_cap(owed: [Int], terms: Terms) -> Bool {
  least_for(owed, terms.minimum) > terms.cap
}

// Expenses come first: they're repaid as far as the cap leaves room, or else they take the whole
// fund. Both arguments have a list for each household.
pub spec fn come_first(repaid: [List<Int>], owed: [List<Int>], terms: Terms) -> Bool {
  total = all_repayable(owed, terms)
  if repaid.size != owed.size or total_of(repaid) != min(total, terms.fund) { return false }
  if any h, each in repaid { not is_no_more(each, owed[h]) } { return false }
  if total <= terms.fund {
    return every h, each in repaid { is_all_repayable(each, owed[h], terms) }
  }

  any fraction: Rate { are_cut_alike(repaid, owed, fraction, terms) }
}

// The household is repaid in full, or else all that the cap leaves room for, in proportion.
pub spec fn is_all_repayable(repaid: [Int], owed: [Int], terms: Terms) -> Bool {
  if not passes_cap(owed, terms) { return repaid == owed }
  least_for(repaid, terms.minimum) == terms.cap
    and repaid.sum() == repayable(owed, terms.minimum, terms.cap)
    and any own: Rate { expenses.is_cut_to_fit(repaid, owed, own, terms.minimum) }
}

// Everyone is repaid this fraction, except in a household that it would take to the cap.
pub spec fn are_cut_alike(
  repaid: [List<Int>],
  owed: [List<Int>],
  fraction: Rate,
  terms: Terms,
) -> Bool {
  repaid.size == owed.size and every h, each in repaid {
    if owed[h].sum() * fraction.cents
        < repayable(owed[h], terms.minimum, terms.cap) * fraction.per {
      is_in_proportion(each, owed[h], fraction)
    } else {
      is_all_repayable(each, owed[h], terms)
    }
  }
}

// It really takes `needed` to raise everyone to the minimum, and expenses leave less than that. If
// they take the whole fund, `needed` depends on how they were rounded.
pub spec fn is_shortfall(needed: Int, left: Int, owed: [List<Int>], terms: Terms) -> Bool {
  total = all_repayable(owed, terms)
  if needed <= left or left != max(terms.fund - total, 0) { return false }
  if total <= terms.fund { return needed == all_top_ups(owed, terms) }
  any repaid: List<List<Int>> {
    come_first(repaid, owed, terms) and needed == all_top_ups(repaid, terms)
  }
}

pub spec fn all_top_ups(expenses: [List<Int>], terms: Terms) -> Int {
  expenses.sum(each => top_up(each, terms.minimum))
}

// The most that a household may receive. Without hardship, that's its expenses and minimums.
pub spec fn most_for(owed: [Int], has_points: Bool, terms: Terms) -> Int {
  if has_points { terms.cap } else { min(least_for(owed, terms.minimum), terms.cap) }
}

pub spec fn has_hardship(losses: [Loss]) -> Bool { losses.any(loss => loss.hardship > 0) }

pub spec fn totals_of(portions: [Portion]) -> List<Int> {
  portions.map(portion => Int(portion.total))
}

// Each stake is hardship on top of repaid expenses, and no less than the minimum.
pub spec fn are_stakes_for(stakes: [Stake], losses: [Loss], repaid: [Int], minimum: Int) -> Bool {
  stakes.size == losses.size and stakes.size == repaid.size and every i, stake in stakes {
    stake.base == repaid[i]
      and stake.floor == max(repaid[i], minimum)
      and stake.weight == losses[i].hardship
  }
}

pub spec fn is_by_hardship(portions: [Portion], losses: [Loss], terms: Terms, rate: Rate) -> Bool {
  any stakes: List<Stake> {
    are_stakes_for(stakes, losses, repaid_of(portions), terms.minimum)
      and caps.is_fair(totals_of(portions), stakes, rate, terms.cap)
  }
}

// The hardships must add up to an Int, and so must the expenses and minimums.
pub fn allocate(terms: Terms, households: [List<Loss>]) -> Allocation
    fails Unaffordable | caps.Unspent {
  proved require every losses in households { losses.size * terms.minimum <= terms.cap }
  claim if fails Unaffordable(gap) {
    is_shortfall(gap.needed, gap.left, households.map(each => owed_for(each)), terms)
  }

  claim if fails caps.Unspent(rest) {
    rest.cents > 0
      and rest.cents
        == terms.fund - households.sum(each => most_for(owed_for(each), has_hardship(each), terms))
  }

  claim if succeeds {
    result.households.size == households.size
      and result.households.sum(portions => household_total(portions)) == terms.fund
  }

  claim if succeeds {
    every h, portions in result.households { keeps_terms(portions, households[h], terms) }
  }

  claim if succeeds {
    come_first(
      result.households.map(each => repaid_of(each)),
      households.map(each => owed_for(each)),
      terms,
    )
  }

  claim if succeeds {
    every h, portions in result.households {
      is_by_hardship(portions, households[h], terms, result.rate)
    }
  }

  claim terminates

  repaid = repay(terms, households)
  proof shortfall_is_real(repaid, households.map(each => owed_for(each)), terms)
  stakes = set_floors(terms, households, repaid)
  proof floors_fit_the_cap(repaid, households.map(each => owed_for(each)), terms)
  proof surplus_is_real(stakes, households, repaid, terms)
  sharing = caps.share(terms.fund, stakes, terms.cap)

  var portions = List<List<Portion>>()
  for h, totals in sharing.amounts {
    invariant portions.size == h
    invariant portions.sum(each => household_total(each))
      == sharing.amounts[..h].sum(each => each.sum())
    invariant every i, each in portions {
      repaid_of(each) == repaid[i] and totals_of(each) == sharing.amounts[i]
    }

    portions.push(itemize(repaid[h], totals))
  }

  Allocation { rate: sharing.rate, households: portions }
}

fn repay(terms: Terms, households: [List<Loss>]) -> List<List<Cents>> {
  proved require every losses in households { losses.size * terms.minimum <= terms.cap }
  claim result.size == households.size
  claim every h, repaid in result {
    is_no_more(repaid, households[h].map(loss => loss.expenses)) and repaid.sum() <= terms.cap
  }

  claim come_first(result, households.map(each => owed_for(each)), terms)

  claimed = households.map(losses => losses.map(loss => loss.expenses))
  allowed = claimed.map(each => expenses.within_cap(each, terms.minimum, terms.cap))

  spec owed = households.map(each => owed_for(each))
  prove every h, each in claimed { each == owed[h] }
  prove every h, each in allowed { each.sum() == repayable(owed[h], terms.minimum, terms.cap) }
  prove total_of(allowed) == all_repayable(owed, terms)
  prove every h, each in allowed {
    is_no_more(each, owed[h]) and is_all_repayable(each, owed[h], terms)
  }

  repaid = expenses.within_fund(claimed, allowed, terms.fund)
  prove every fraction: Rate {
    if expenses.are_cut_to(fraction, repaid, claimed, allowed) {
      are_cut_alike(repaid, owed, fraction, terms)
    }
  }

  repaid
}

// Nobody's total may fall below their repaid expenses or the minimum.
fn set_floors(terms: Terms, households: [List<Loss>], repaid: [List<Cents>]) -> List<List<Stake>>
    fails Unaffordable {
  proved require repaid.size == households.size
  proved require every h, each in repaid { each.size == households[h].size }
  claim fails == (repaid.sum(each => least_for(each, terms.minimum)) > terms.fund)
  claim if fails gap {
    gap.left == terms.fund - total_of(repaid)
      and gap.needed == repaid.sum(each => least_for(each, terms.minimum)) - total_of(repaid)
  }

  claim if succeeds {
    result.size == households.size and result.sum(each => caps.floors_of(each)) <= terms.fund
  }

  claim if succeeds {
    every h, each in result {
      has_floors(each, repaid[h], terms.minimum)
        and are_stakes_for(each, households[h], repaid[h], terms.minimum)
    }
  }

  var stakes = List<List<Stake>>(), least = 0
  for h, losses in households {
    invariant stakes.size == h and least == stakes.sum(each => caps.floors_of(each))
    invariant least == repaid[..h].sum(each => least_for(each, terms.minimum))

    household = stakes_of(losses, repaid[h], terms.minimum)
    least += shares.floors(household)
    stakes.push(household)
  }

  if least > terms.fund {
    spent = repaid.sum(each => each.sum())
    fail Unaffordable { needed: least - spent, left: terms.fund - spent }
  }

  stakes
}

spec fn has_floors(stakes: [Stake], repaid: [Int], minimum: Int) -> Bool {
  stakes.size == repaid.size
    and caps.floors_of(stakes) == least_for(repaid, minimum)
    and every i, stake in stakes { stake.floor == max(repaid[i], minimum) }
}

fn stakes_of(losses: [Loss], repaid: [Cents], minimum: Cents) -> List<Stake> {
  proved require repaid.size == losses.size
  claim has_floors(result, repaid, minimum) and are_stakes_for(result, losses, repaid, minimum)

  var stakes = List<Stake>()
  for i, cents in repaid {
    stakes.push(Stake { base: cents, floor: max(cents, minimum), weight: losses[i].hardship })
  }

  stakes
}

fn itemize(repaid: [Cents], totals: [Int]) -> List<Portion> {
  proved require repaid.size == totals.size and every i, total in totals { repaid[i] <= total }
  claim result.size == totals.size and household_total(result) == totals.sum()
  claim every i, portion in result { portion.repaid == repaid[i] and portion.total == totals[i] }

  var portions = List<Portion>()
  for i, total in totals { portions.push(Portion { repaid: repaid[i], total }) }
  portions
}
