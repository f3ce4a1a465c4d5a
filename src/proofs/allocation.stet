// Lemmas for the claims in allocation.stet.
part of allocation

proof fn all_are_topped_up(households: [List<Int>], minimum: Int) {
  claim households.sum(each => least_for(each, minimum))
    == total_of(households) + households.sum(each => top_up(each, minimum))

  if households.size > 0 {
    all_are_topped_up(households[..households.size - 1], minimum)
  }
}

proof fn shortfall_is_real(repaid: [List<Int>], owed: [List<Int>], terms: Terms) {
  spec least = repaid.sum(each => least_for(each, terms.minimum))

  require come_first(repaid, owed, terms),
    every each in repaid {
      every cents in each { cents >= 0 }
    }

  claim if least > terms.fund {
    is_shortfall(least - total_of(repaid), terms.fund - total_of(repaid), owed, terms)
  }

  total = all_repayable(owed, terms)
  all_are_topped_up(repaid, terms.minimum)
  if total <= terms.fund {
    prove every h, each in repaid {
      top_up(each, terms.minimum) == top_up(owed[h], terms.minimum)
    }
  }
}

// If expenses take the whole fund and the minimums are still affordable, nobody needs a top-up.
proof fn floors_fit_the_cap(repaid: [List<Int>], owed: [List<Int>], terms: Terms) {
  require come_first(repaid, owed, terms), every each in repaid { each.sum() <= terms.cap }
  require repaid.sum(each => least_for(each, terms.minimum)) <= terms.fund
  claim every each in repaid { least_for(each, terms.minimum) <= terms.cap }

  all_are_topped_up(repaid, terms.minimum)
}

// If the households can't take the whole fund, then it didn't cut their expenses.
proof fn surplus_is_real(
  stakes: [List<Stake>],
  households: [List<Loss>],
  repaid: [List<Int>],
  terms: Terms,
) {
  spec most = stakes.sum(each => caps.most_for(each, terms.cap))

  require come_first(repaid, households.map(each => owed_for(each)), terms),
    stakes.size == households.size
  require every h, each in stakes {
    has_floors(each, repaid[h], terms.minimum)
      and are_stakes_for(each, households[h], repaid[h], terms.minimum)
      and caps.floors_of(each) <= terms.cap
  }

  claim if most < terms.fund {
    most == households.sum(each => most_for(owed_for(each), has_hardship(each), terms))
  }

  prove every h, each in stakes { repaid[h].sum() <= caps.most_for(each, terms.cap) }
}
