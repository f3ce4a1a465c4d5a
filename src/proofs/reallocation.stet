// Lemmas for the claims in reallocation.stet.
part of reallocation

// The floors fit the fund. If the stakes can't take all of it, then nobody may receive the rest.
proof fn room_is_real(
  stakes: [List<Stake>],
  households: [List<Position>],
  fund: Int,
  cap: Int,
  is_covered: Bool,
) {
  spec room = min(fund, stakes.sum(each => caps.most_for(each, cap)))

  require stakes.size == households.size, households.sum(each => minimums_of(each)) <= fund
  require is_covered == (households.sum(each => least_for(each, cap)) <= fund)
  require every h, each in stakes {
    are_stakes_for(each, households[h], cap, is_covered) and minimums_of(households[h]) <= cap
  }

  claim every each in stakes { caps.floors_of(each) <= cap }
  claim stakes.sum(each => caps.floors_of(each)) <= room
  claim room == min(fund, households.sum(each => most_for(each, cap)))

  prove every h, each in stakes {
    caps.floors_of(each)
        == (if is_covered { least_for(households[h], cap) } else { minimums_of(households[h]) })
      and caps.floors_of(each) <= min(caps.most_for(each, cap), cap)
      and least_for(households[h], cap) <= caps.most_for(each, cap)
      and (not is_covered or caps.most_for(each, cap) == most_for(households[h], cap))
  }
}

proof fn fair_keeps_terms(
  totals: [Int],
  stakes: [Stake],
  household: [Position],
  rate: Rate,
  cap: Int,
  is_covered: Bool,
) {
  require are_stakes_for(stakes, household, cap, is_covered),
    caps.is_fair(totals, stakes, rate, cap)
  claim keeps_terms(totals, household, cap)
}
