// Lemmas for the claims in reallocation.stet.
part of reallocation

proof fn household_has_room(stakes: [Stake], household: [Position], cap: Int, is_covered: Bool) {
  require are_stakes_for(stakes, household, cap, is_covered), minimums_of(household) <= cap
  claim caps.floors_of(stakes)
    == if is_covered { least_for(household, cap) } else { minimums_of(household) }
  claim caps.floors_of(stakes) <= caps.most_for(stakes, cap) and caps.floors_of(stakes) <= cap
  claim least_for(household, cap) <= caps.most_for(stakes, cap)
  claim if is_covered { caps.most_for(stakes, cap) == most_for(household, cap) }
}

// The floors fit the fund. If the stakes can't take all of it, then nobody may receive the rest.
proof fn room_is_real(
  stakes: [List<Stake>],
  households: [List<Position>],
  fund: Int,
  cap: Int,
  is_covered: Bool,
) {
  spec room = min(fund, stakes.sum(each => caps.most_for(each, cap)))

  require stakes.size == households.size, households.sum(each => minimums_of(each)) <= fund
  require is_covered == (households.sum(each => least_for(each, cap)) <= fund)
  require every h, each in stakes {
    are_stakes_for(each, households[h], cap, is_covered) and minimums_of(households[h]) <= cap
  }

  claim every each in stakes { caps.floors_of(each) <= cap }
  claim stakes.sum(each => caps.floors_of(each)) <= room
  claim room == min(fund, households.sum(each => most_for(each, cap)))

  prove every h, each in stakes {
    caps.floors_of(each)
        == (if is_covered { least_for(households[h], cap) } else { minimums_of(households[h]) })
      and caps.floors_of(each) <= min(caps.most_for(each, cap), cap)
      and least_for(households[h], cap) <= caps.most_for(each, cap)
      and (not is_covered or caps.most_for(each, cap) == most_for(households[h], cap))
  } by {
    household_has_room(each, households[h], cap, is_covered)
  }

  prove households.sum(each => least_for(each, cap)) <= households.sum(each => most_for(each, cap))
}

proof fn fair_keeps_terms(
  totals: [Int],
  stakes: [Stake],
  household: [Position],
  rate: Rate,
  cap: Int,
  is_covered: Bool,
) {
  require are_stakes_for(stakes, household, cap, is_covered),
    caps.is_fair(totals, stakes, rate, cap)
  claim keeps_terms(totals, household, cap)

  prove every own: Rate {
    if caps.is_at_rate(totals, stakes, own) {
      every i, total in totals { stakes[i].weight > 0 or total == stakes[i].floor }
    }
  }
}
