// Divides the fund again in a later round, where each tenant has a minimum of their own. Amounts
// are in cents.
import ./caps
import ./expenses { Cents, Need, floors_within_cap }
import ./shares { Rate, Stake }

part proofs/reallocation

// What one tenant brings to the round. Only the proportions between hardships matter.
pub data Position { need: Need, hardship: Int } where hardship >= 0

// `totals` has a list for each household. `left_over` is what the caps keep anyone from receiving.
pub data Reallocation { totals: List<List<Int>>, left_over: Cents }

pub spec fn needs_of(household: [Position]) -> [Need] { household.map(each => each.need) }

pub spec fn minimums_of(household: [Position]) -> Int { household.sum(each => each.need.minimum) }

// What a household's minimums and expenses take, as far as the cap allows.
pub spec fn least_for(household: [Position], cap: Int) -> Int {
  min(expenses.all_needed(needs_of(household)), cap)
}

pub spec fn most_for(household: [Position], cap: Int) -> Int {
  if household.any(each => each.hardship > 0) { cap } else { least_for(household, cap) }
}

// Each stake is hardship on top of the expenses that the cap allows, and no less than the minimum.
pub spec fn are_by_hardship(stakes: [Stake], household: [Position], cap: Int) -> Bool {
  expenses.are_met(stakes.map(stake => stake.floor), needs_of(household), cap)
    and stakes.size == household.size
    and every i, stake in stakes {
      stake.base == min(household[i].need.expenses, stake.floor)
        and stake.weight == household[i].hardship
    }
}

pub spec fn are_by_expenses(stakes: [Stake], household: [Position]) -> Bool {
  stakes.size == household.size and every i, stake in stakes {
    stake.base == 0
      and stake.floor == household[i].need.minimum
      and stake.weight == household[i].need.expenses
  }
}

// If the fund covers the minimums and the expenses, the rest goes by hardship, and otherwise it all
// goes by expenses. Either way, there's one rate for all the households that are under the cap.
pub spec fn is_fair(
  totals: [List<Int>],
  households: [List<Position>],
  fund: Int,
  cap: Int,
) -> Bool {
  is_covered = households.sum(each => least_for(each, cap)) <= fund
  totals.size == households.size and any rate: Rate {
    every h, paid in totals {
      any stakes: List<Stake> {
        are_stakes_for(stakes, households[h], cap, is_covered)
          and caps.is_fair(paid, stakes, rate, cap)
      }
    }
  }
}

pub spec fn are_stakes_for(
  stakes: [Stake],
  household: [Position],
  cap: Int,
  is_covered: Bool,
) -> Bool {
  if is_covered {
    are_by_hardship(stakes, household, cap)
  } else {
    are_by_expenses(stakes, household)
  }
}

// The household is within the cap, everyone has their minimum, and whoever has shown nothing gets
// no more than that.
pub spec fn keeps_terms(totals: [Int], household: [Position], cap: Int) -> Bool {
  totals.size == household.size and totals.sum() <= cap and every i, total in totals {
    total >= household[i].need.minimum
      and (total == household[i].need.minimum
        or household[i].need.expenses > 0
        or household[i].hardship > 0)
  }
}

// The hardships must add up to an Int, and so must the expenses.
pub fn reallocate(fund: Cents, cap: Cents, households: [List<Position>]) -> Reallocation {
  proved require every household in households { minimums_of(household) <= cap }
  proved require households.sum(household => minimums_of(household)) <= fund
  claim expenses.total_of(result.totals) + result.left_over == fund
  claim result.left_over == max(fund - households.sum(each => most_for(each, cap)), 0)
  claim is_fair(result.totals, households, fund, cap)
  claim result.totals.size == households.size
    and every h, totals in result.totals { keeps_terms(totals, households[h], cap) }
  claim terminates

  by_hardship = households.map(each => hardship_stakes(each, cap))
  prove every h, each in by_hardship { caps.floors_of(each) == least_for(households[h], cap) }
  is_covered = by_hardship.sum(stakes => i128(shares.floors(stakes))) <= fund
  prove is_covered == (households.sum(each => least_for(each, cap)) <= fund)
  stakes = if is_covered { by_hardship } else { households.map(each => expense_stakes(each)) }
  prove every h, each in stakes { are_stakes_for(each, households[h], cap, is_covered) }
  proof room_is_real(stakes, households, fund, cap, is_covered)
  spent = Int(min(i128(fund), stakes.sum(household => i128(room_in(household, cap)))))
  prove spent == min(fund, stakes.sum(each => caps.most_for(each, cap)))
  sharing = caps.share(spent, stakes, cap) catch _ { panic("the households have room for that") }
  prove every h, totals in sharing.amounts { keeps_terms(totals, households[h], cap) } by {
    fair_keeps_terms(totals, stakes[h], households[h], sharing.rate, cap, is_covered)
  }

  Reallocation { totals: sharing.amounts, left_over: fund - spent }
}

// Expenses are repaid as far as the cap allows, and the rest goes by hardship.
fn hardship_stakes(household: [Position], cap: Cents) -> List<Stake> {
  proved require minimums_of(household) <= cap
  claim are_by_hardship(result, household, cap)
  claim caps.floors_of(result) == least_for(household, cap)

  floors = floors_within_cap(household.map(each => each.need), cap)
  List.filled_by(household.size, i => Stake {
    base: min(household[i].need.expenses, floors[i]),
    floor: floors[i],
    weight: household[i].hardship,
  })
}

// Everyone gets one fraction of their expenses, or their minimum if that's more.
fn expense_stakes(household: [Position]) -> List<Stake> {
  claim are_by_expenses(result, household)

  household.map(each => each.need.stake())
}

fn room_in(household: [Stake], cap: Cents) -> Int {
  claim result == caps.most_for(household, cap)

  if household.any(stake => stake.weight > 0) { cap } else { shares.floors(household) }
}
