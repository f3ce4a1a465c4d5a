// Divides the fund again in a later round, where each tenant has a minimum of their own. Amounts
// are in cents.
import ./caps
import ./expenses { Cents, Need, floors_within_cap }
import ./shares { Stake }

// What one tenant brings to the round. Only the proportions between hardships matter.
pub data Position { need: Need, hardship: Int } where hardship >= 0

// `totals` has a list for each household. `left_over` is what the caps keep anyone from receiving.
pub data Reallocation { totals: List<List<Int>>, left_over: Cents }

// The hardships must add up to an Int, and so must the expenses.
pub fn reallocate(fund: Cents, cap: Cents, households: [List<Position>]) -> Reallocation {
  by_hardship = households.map(each => hardship_stakes(each, cap))
  is_covered = by_hardship.sum(stakes => i128(shares.floors(stakes))) <= fund
  stakes = if is_covered { by_hardship } else { households.map(each => expense_stakes(each)) }
  spent = Int(min(i128(fund), stakes.sum(household => i128(room_in(household, cap)))))
  sharing = caps.share(spent, stakes, cap) catch _ { panic("the households have room for that") }
  Reallocation { totals: sharing.amounts, left_over: fund - spent }
}

// Expenses are repaid as far as the cap allows, and the rest goes by hardship.
fn hardship_stakes(household: [Position], cap: Cents) -> List<Stake> {
  floors = floors_within_cap(household.map(each => each.need), cap)
  List.filled_by(household.size, i => Stake {
    base: min(household[i].need.expenses, floors[i]),
    floor: floors[i],
    weight: household[i].hardship,
  })
}

// Everyone gets one fraction of their expenses, or their minimum if that's more.
fn expense_stakes(household: [Position]) -> List<Stake> { household.map(each => each.need.stake()) }

fn room_in(household: [Stake], cap: Cents) -> Int {
  if household.any(stake => stake.weight > 0) { cap } else { shares.floors(household) }
}
