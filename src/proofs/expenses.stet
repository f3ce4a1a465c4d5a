// Lemmas for the claims in expenses.stet.
part of expenses

pub proof fn least_is_topped_up(expenses: [Int], minimum: Int) {
  claim least_for(expenses, minimum) == expenses.sum() + top_up(expenses, minimum)
  claim top_up(expenses, minimum) >= 0
}

proof fn full_rate_covers(expenses: [Int], stakes: [Stake], minimum: Int, rate: Rate) {
  require stakes.size == expenses.size, rate.cents >= rate.per
  require every i, stake in stakes { stake.floor == minimum and stake.weight == expenses[i] }
  claim all_due(stakes, rate) >= least_for(expenses, minimum) * rate.per

  if stakes.size > 0 {
    full_rate_covers(expenses[..stakes.size - 1], stakes[..stakes.size - 1], minimum, rate)
  }
}
