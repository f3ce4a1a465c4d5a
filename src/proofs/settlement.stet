// Lemmas for the claims in settlement.stet.
part of settlement

spec fn home_of(member: Member) -> Text { key(member.tenant.household) }

// In a sorted list, each run is a whole household.
proof fn runs_are_households(members: [Member]) {
  spec runs = members.chunks_by(member => home_of(member))

  require every j in 0..members.size {
    every i in 0..j { home_of(members[i]) <= home_of(members[j]) }
  }

  decreases members.size

  claim every run in runs {
    every member in run { home_of(member) == home_of(run[0]) }
  }

  claim every run in runs { home_of(members[0]) <= home_of(run[0]) }
  claim every h in 0..runs.size {
    every g in 0..h { home_of(runs[g][0]) < home_of(runs[h][0]) }
  }

  if members.size > 0 {
    rest = members[runs[0].size..]
    prove identical(runs[1..], rest.chunks_by(member => home_of(member)))
    prove every member in runs[0] { home_of(member) == home_of(members[0]) }
    runs_are_households(rest)
  }
}

// The roster refuses a case that's too large before its members are put in households.
proof fn too_large_is_real(case: Case) {
  claim every members: List<Member> {
    if roster.are_for_claims(members, case.claims, case) and is_too_large(members, case.plan) {
      any households: List<List<Member>> {
        are_members_of(households, case) and is_real(:too_large, households, case.plan)
      }
    }
  } by {
    runs_have_everyone(members)
  }
}

proof fn runs_have_everyone(members: [Member]) {
  spec runs = members.chunks_by(member => home_of(member))

  require merging.is_by_household(members.map(member => member.tenant))

  claim identical(runs.flat_map(each => each), members)
  claim are_households(runs.map(each => each.map(member => member.tenant)))

  runs_are_households(members)
}

spec fn are_for(awards: [Award], members: [Member]) -> Bool {
  awards.size == members.size and every i, award in awards {
    identical(award.tenant, members[i].tenant) and award.hardship == members[i].hardship
  }
}

// What matches household by household also matches across the building.
proof fn same_members(awards: [List<Award>], households: [List<Member>]) {
  require awards.size == households.size, every h, each in awards { are_for(each, households[h]) }
  claim are_for(awards.flat_map(each => each), households.flat_map(each => each))
  claim identical(
    awards.map(each => each.map(award => award.tenant)),
    households.map(each => each.map(member => member.tenant)),
  )
}

proof fn only_expenses_are_paid(households: [List<Award>]) {
  spec paid = households.sum(awards => cents_in(awards))
  spec repaid = expenses.total_of(households.map(awards => repaid_in(awards)))

  claim paid >= repaid
  claim if paid == repaid {
    every awards in households {
      every award in awards { award.amount == award.expenses_repaid }
    }
  }

  if households.size > 0 { only_expenses_are_paid(households[..households.size - 1]) }
}

spec fn are_losses_of(losses: [Loss], members: [Member]) -> Bool {
  losses.size == members.size
    and owed_for(losses) == owed_to(members)
    and every i, loss in losses { loss.hardship == members[i].hardship.parts }
}

spec fn is_shared_among(portions: [Portion], members: [Member], plan: Plan, rate: Rate) -> Bool {
  any losses: List<Loss> {
    are_losses_of(losses, members) and is_by_hardship(portions, losses, terms_of(plan), rate)
  }
}

// What `allocation.allocate` claims, in terms of these households.
spec fn is_allocated(allocated: Allocation, households: [List<Member>], plan: Plan) -> Bool {
  terms = terms_of(plan)
  allocated.households.size == households.size
    and allocated.households.sum(each => household_total(each)) == terms.fund
    and come_first(
      allocated.households.map(each => repaid_of(each)),
      households.map(each => owed_to(each)),
      terms,
    )
    and every h, portions in allocated.households {
      portions.size == households[h].size
        and household_total(portions) <= terms.cap
        and (every portion in portions { portion.total >= terms.minimum })
        and is_shared_among(portions, households[h], plan, allocated.rate)
    }
}

proof fn hardship_is_points(
  awards: [Award],
  members: [Member],
  portions: [Portion],
  plan: Plan,
  rate: Rate,
) {
  require is_shared_among(portions, members, plan, rate),
    are_for(awards, members),
    portions.size == awards.size
  require repaid_in(awards) == repaid_of(portions), cents_in(awards) == household_total(portions)
  require every i, award in awards { award.amount.units == portions[i].total }
  claim is_by_points(awards, plan, rate)

  prove every losses: List<Loss> {
    every stakes: List<Stake> {
      if are_losses_of(losses, members)
          and allocation.are_stakes_for(
            stakes,
            losses,
            repaid_of(portions),
            plan.minimum_award.units,
          )
          and caps.is_fair(totals_of(portions), stakes, rate, plan.household_cap.units) {
        is_by_points(awards, plan, rate)
      }
    }
  } by {
    stakes_are_awards(awards, stakes, totals_of(portions), plan, rate)
  }
}

proof fn stakes_are_awards(awards: [Award], stakes: [Stake], paid: [Int], plan: Plan, rate: Rate) {
  require stakes.size == awards.size, paid.size == awards.size, paid.sum() == cents_in(awards)
  require every i, award in awards {
    paid[i] == award.amount.units
      and stakes[i].base == award.expenses_repaid.units
      and stakes[i].floor == max(stakes[i].base, plan.minimum_award.units)
      and stakes[i].weight == award.hardship.parts
  }

  require caps.is_fair(paid, stakes, rate, plan.household_cap.units)
  claim is_by_points(awards, plan, rate)

  prove every own: Rate {
    if caps.is_at_rate(paid, stakes, own) { is_at_rate(awards, plan, own) }
  }

  prove awards.sum(award => due(award, plan, rate)) == shares.all_due(stakes, rate)
}

proof fn points_add_up(awards: [Award], whole: Building) {
  require identical(awards.map(award => award.tenant), whole.tenants)
  require every tenant in whole.tenants { merging.are_apart(tenant.stays) }
  require every award in awards { award.hardship.parts == whole.earned(award.tenant.stays) }
  claim counts_days_once(awards, whole)

  prove every places: List<Text> {
    if whole.has_places(places) {
      awards.sum(award => award.hardship.parts) == whole.all_counted(places)
    }
  } by {
    building.building_counts_once(places, whole)
  }
}
