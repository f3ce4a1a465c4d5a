// Lemmas for the claims in expenses.stet.
part of expenses

pub proof fn least_is_topped_up(expenses: [Int], minimum: Int) {
  claim least_for(expenses, minimum) == expenses.sum() + top_up(expenses, minimum)
  claim top_up(expenses, minimum) >= 0
}

proof fn full_rate_covers(needs: [Need], stakes: [Stake], rate: Rate) {
  require stakes.size == needs.size, rate.cents >= rate.per
  require every i, stake in stakes {
    stake.floor == needs[i].minimum and stake.weight == needs[i].expenses
  }

  claim all_due(stakes, rate) >= all_needed(needs) * rate.per

  if stakes.size > 0 {
    full_rate_covers(needs[..stakes.size - 1], stakes[..stakes.size - 1], rate)
  }
}

// What doesn't go unpaid at one rate is what's repaid at one minus that rate.
proof fn rest_is_repaid(debts: [Debt], stakes: [Stake], unpaid: Rate) {
  require stakes.size == debts.size
  require every i, stake in stakes {
    stake.base == 0
      and stake.floor == debts[i].owed - debts[i].allowed
      and stake.weight == debts[i].owed
  }

  claim every fraction: Rate {
    if fraction.per == unpaid.per and fraction.cents == unpaid.per - unpaid.cents {
      debts.sum(debt => due_on(debt, fraction))
        == debts.sum(debt => debt.owed) * unpaid.per - all_due(stakes, unpaid)
    }
  }

  if debts.size > 0 {
    rest_is_repaid(debts[..debts.size - 1], stakes[..debts.size - 1], unpaid)
  }
}
