// Lemmas for the claims in settlement.stet.
part of settlement

spec fn home_of(member: Member) -> Text { key(member.tenant.household) }

// In a sorted list, each run is a whole household.
proof fn runs_are_households(members: [Member]) {
  spec runs = members.chunks_by(member => home_of(member))

  require every j in 0..members.size {
    every i in 0..j { home_of(members[i]) <= home_of(members[j]) }
  }

  decreases members.size

  claim every run in runs {
    every member in run { home_of(member) == home_of(run[0]) }
  }

  claim every run in runs { home_of(members[0]) <= home_of(run[0]) }
  claim every h in 0..runs.size {
    every g in 0..h { home_of(runs[g][0]) < home_of(runs[h][0]) }
  }

  if members.size > 0 {
    rest = members[runs[0].size..]
    prove identical(runs[0], members[..runs[0].size])
    prove identical(runs[1..], rest.chunks_by(member => home_of(member)))
    prove every member in runs[0] { home_of(member) == home_of(members[0]) }
    prove rest.size == 0 or home_of(members[0]) < home_of(rest[0])
    runs_are_households(rest)
  }
}

spec fn are_for(awards: [Award], members: [Member]) -> Bool {
  awards.size == members.size and every i, award in awards {
    identical(award.tenant, members[i].tenant) and award.hardship == members[i].hardship
  }
}

// What matches household by household also matches across the building.
proof fn same_members(awards: [List<Award>], households: [List<Member>]) {
  require awards.size == households.size, every h, each in awards { are_for(each, households[h]) }
  claim are_for(awards.flat_map(each => each), households.flat_map(each => each))
  claim identical(
    awards.map(each => each.map(award => award.tenant)),
    households.map(each => each.map(member => member.tenant)),
  )
}

proof fn totals_cover_floors(awards: [Award], minimum: Int) {
  require every award in awards { award.amount.units >= minimum }
  claim cents_in(awards) >= expenses.least_for(repaid_in(awards), minimum)

  if awards.size > 0 { totals_cover_floors(awards[..awards.size - 1], minimum) }
}

proof fn totals_cover_expenses(awards: [Award]) {
  claim cents_in(awards) >= repaid_in(awards).sum()
  claim if cents_in(awards) == repaid_in(awards).sum() {
    every award in awards { award.amount == award.expenses_repaid }
  }

  if awards.size > 0 { totals_cover_expenses(awards[..awards.size - 1]) }
}

proof fn only_expenses_are_paid(households: [List<Award>]) {
  spec paid = households.sum(awards => cents_in(awards))
  spec repaid = expenses.total_of(households.map(awards => repaid_in(awards)))

  claim paid >= repaid
  claim if paid == repaid {
    every awards in households {
      every award in awards { award.amount == award.expenses_repaid }
    }
  }

  if households.size > 0 {
    only_expenses_are_paid(households[..households.size - 1])
    totals_cover_expenses(households[households.size - 1])
  }
}
