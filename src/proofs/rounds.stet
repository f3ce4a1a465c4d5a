// Lemmas for the claims in rounds.stet.
part of rounds

spec fn Round.is_true_to(self, case: Case) -> Bool {
  @number >= 1 and @plan == case.plan and every accounts in @households {
    every account in accounts { is_true_to(account, @number, case) }
  }
}

proof fn first_is_true(opening: Round, first: Distribution, case: Case) {
  spec period = period_of(case.plan)

  require opening.is_first(first), first.plan == case.plan
  require merging.lists_everyone(first.tenants(), case.claims, period)

  claim opening.is_true_to(case)

  prove every h, accounts in opening.households {
    every i, account in accounts { is_true_to(account, 1, case) }
  } by {
    award_is_listed(first.households, h, i)
    filed_is_true(account, case)
  }
}

proof fn award_is_listed(households: [List<Award>], h: Int, i: Int) {
  require 0 <= h < households.size, 0 <= i < households[h].size
  claim households.flat_map(each => each).has(households[h][i])

  if h < households.size - 1 { award_is_listed(households[..households.size - 1], h, i) }
}

proof fn filed_is_true(account: Account, case: Case) {
  spec name = account.tenant.name
  spec period = period_of(case.plan)
  spec filed = merging.claims_by(name, case.claims)

  require merging.is_as_filed(account.tenant, filed, period)
  require account.claim_ids == account.tenant.claim_ids
  require account.paid_before == 0, account.skipped == 0, account.minimum == case.plan.minimum_award

  claim is_true_to(account, 1, case)

  stay = account.tenant.stays[0]
  prove merging.lived_in(account.tenant.stays, key(stay.apartment), stay.span.from)
  some_claim_has_day(filed, stay, period)
  nothing_is_decided_yet(name, case)
}

proof fn some_claim_has_day(claims: [Claim], stay: Stay, period: Span) {
  spec date = stay.span.from

  claim if period.has(date)
      and merging.is_claimed(merging.tenancies_in(claims), key(stay.apartment), date) {
    any each in claims { standing.has_day(each, period) }
  }

  if claims.size > 0 { some_claim_has_day(claims[..claims.size - 1], stay, period) }
}

proof fn nothing_is_decided_yet(name: Text, case: Case) {
  spec filed = merging.claims_by(name, case.claims)

  claim is_waiting(name, 1, case) == filed.any(each => each.contested)
  claim takes_part(name, 1, case)
    == any each in filed { standing.has_day(each, period_of(case.plan)) }
}

// What can change for a tenant from one round to the next.
proof fn one_more_round(name: Text, round: Int, case: Case, docket: Docket) {
  require round >= 2, docket.is_of(case), merging.ids_agree(case.claims)
  claim if is_waiting(name, round, case) { is_waiting(name, round - 1, case) }
  claim if loses_claim(name, round, case) { is_waiting(name, round - 1, case) }
  claim if takes_part(name, round, case) { takes_part(name, round - 1, case) }
  claim if takes_part(name, round - 1, case) {
    takes_part(name, round, case) or loses_claim(name, round, case)
  }
}

proof fn own_rejections(
  name: Text,
  ids: [Text],
  decided: [Decision],
  round: Int,
  case: Case,
  docket: Docket,
) {
  require docket.is_of(case), merging.are_ids_of(ids, merging.claims_by(name, case.claims))
  require every decision: Decision {
    decided.has(decision)
      == (decision.round == round and ids.has(decision.claim_id) and docket.says(decision))
  }

  claim decided.any(decision => decision.outcome == :rejected) == loses_claim(name, round, case)

  prove every id in ids {
    decided.has(Decision { claim_id: id, outcome: :rejected, round })
      == docket.says(Decision { claim_id: id, outcome: :rejected, round })
  }
}

spec fn is_index_of(named: Map<Text, Member>, members: [Member]) -> Bool {
  (every member in members { named.has(key(member.tenant.name)) })
    and every name, member in named { name == key(member.tenant.name) and members.has(member) }
}

spec fn are_members(members: Map<Text, Member>, round: Int, case: Case) -> Bool {
  every name: Text {
    if members.get(key(name)) is some(member) {
      takes_part(name, round, case)
        and member.tenant.stays.size > 0
        and member.tenant.is_contested == is_waiting(name, round, case)
    } else {
      not takes_part(name, round, case)
    }
  }
}

proof fn standing_are_members(named: Map<Text, Member>, members: [Member], round: Int, case: Case) {
  spec tenants = members.map(member => member.tenant)

  require is_index_of(named, members)
  require merging.lists_everyone(tenants, standing_in(round, case), period_of(case.plan))

  claim are_members(named, round, case)

  prove every name: Text {
    if named.get(key(name)) is some(member) {
      takes_part(name, round, case)
        and member.tenant.stays.size > 0
        and member.tenant.is_contested == is_waiting(name, round, case)
    } else {
      not takes_part(name, round, case)
    }
  } by {
    who_stands(name, round, case)
  }
}

proof fn who_stands(name: Text, round: Int, case: Case) {
  spec claims = standing_in(round, case)

  claim takes_part(name, round, case) == any each in claims { key(each.tenant) == key(name) }
  claim (takes_part(name, round, case) and is_waiting(name, round, case))
    == any each in claims { key(each.tenant) == key(name) and each.contested }
}

// It's the same tenant, with the claims that stand and the minimum that's due. That's no more than
// their total before.
spec fn is_carried(carried: Carryover, before: Account, round: Int, case: Case) -> Bool {
  name = before.tenant.name
  tenant = carried.tenant
  is_same = tenant.name == name
    and tenant.household == before.tenant.household
    and carried.claim_ids == before.claim_ids
    and merging.are_ids_of(carried.claim_ids, merging.claims_by(name, case.claims))
    and carried.paid_before.units == before.paid()
    and carried.skipped_before == before.skipped
    and carried.minimum <= before.total
    and (carried.minimum == before.total or loses_claim(name, round, case))
  if not takes_part(name, round, case) {
    return is_same and tenant.stays.size == 0 and carried.has_nothing()
  }

  is_same
    and tenant.stays.size > 0
    and carried.minimum >= case.plan.minimum_award
    and (carried.minimum == case.plan.minimum_award or not loses_claim(name, round, case))
    and tenant.is_contested == is_waiting(name, round, case)
    and (carried.paid_before == 0 and carried.skipped_before == 0 or not tenant.is_contested)
}

spec fn are_carried(carried: [Carryover], before: [Account], round: Int, case: Case) -> Bool {
  carried.size == before.size
    and every i, each in carried { is_carried(each, before[i], round, case) }
}

spec fn Carryover.has_nothing(self) -> Bool {
  @minimum == 0 and @skipped_before == 0 and @tenant.owed() == 0 and @hardship.parts == 0
}

// The least that the round has to give this household.
spec fn cents_promised(carried: [Carryover]) -> Int {
  carried.sum(each => each.minimum.units + each.skipped_before.units)
}

spec fn are_affordable(carried: [List<Carryover>], plan: Plan) -> Bool {
  carried.sum(each => cents_promised(each)) <= plan.fund.units
    and every each in carried { cents_promised(each) <= plan.household_cap.units }
}

// Nobody is promised more than the round before divided to them.
proof fn minimums_fit(carried: [List<Carryover>], before: Round, case: Case) {
  require before.plan == case.plan, carried.size == before.households.size
  require every h, each in carried {
    are_carried(each, before.households[h], before.number + 1, case)
  }

  claim are_affordable(carried, case.plan)

  prove every h, each in carried {
    cents_promised(each) <= cents_in(before.households[h]) + cents_skipped(before.households[h])
  }
}

spec fn are_positions_for(positions: [Position], carried: [Carryover]) -> Bool {
  positions.size == carried.size and every i, position in positions {
    position.need.expenses == carried[i].tenant.owed()
      and position.need.minimum == carried[i].minimum.units + carried[i].skipped_before.units
      and position.hardship == carried[i].hardship.parts
  }
}

spec fn are_accounts_for(accounts: [Account], carried: [Carryover]) -> Bool {
  accounts.size == carried.size and every i, account in accounts {
    identical(account.tenant, carried[i].tenant)
      and account.hardship == carried[i].hardship
      and account.claim_ids == carried[i].claim_ids
      and account.paid_before == carried[i].paid_before
      and account.minimum == carried[i].minimum
      and account.skipped_before == carried[i].skipped_before
  }
}

// Whoever brings nothing into the round gets nothing from it.
spec fn gives_nothing_for_nothing(accounts: [Account], carried: [Carryover]) -> Bool {
  accounts.size == carried.size and every i, account in accounts {
    account.cents_before_skipping() == 0 or not carried[i].has_nothing()
  }
}

spec fn Round.is_made_from(self, carried: [List<Carryover>]) -> Bool {
  @households.size == carried.size and every h, accounts in @households {
    are_accounts_for(accounts, carried[h]) and gives_nothing_for_nothing(accounts, carried[h])
  }
}

// Skipping only moves money from the tenants' totals to the court.
proof fn accounts_add_up(
  households: [List<Account>],
  carried: [List<Carryover>],
  positions: [List<Position>],
  totals: [List<Int>],
  plan: Plan,
) {
  spec cap = plan.household_cap.units

  require carried.size == households.size,
    positions.size == households.size,
    totals.size == households.size
  require every h, accounts in households {
    are_accounts_for(accounts, carried[h])
      and totals_in(accounts) == totals[h]
      and are_positions_for(positions[h], carried[h])
      and reallocation.keeps_terms(totals[h], positions[h], cap)
  }

  claim households.map(each => totals_in(each)) == totals
  claim every h, each in households {
    are_positions_of(positions[h], each) and gives_nothing_for_nothing(each, carried[h])
  }

  claim every each in households {
    cents_in(each) + cents_skipped(each) <= cap and cents_skipped(each) >= 0
  }

  claim households.sum(each => cents_in(each)) + households.sum(each => cents_skipped(each))
    == expenses.total_of(totals)

  prove every h, each in households { cents_in(each) + cents_skipped(each) == totals[h].sum() }
}

proof fn round_follows(round: Round, carried: [List<Carryover>], before: Round, case: Case) {
  require round.plan == case.plan, round.skips_rightly(case), round.is_made_from(carried)
  require carried.size == before.households.size
  require every h, each in carried { are_carried(each, before.households[h], round.number, case) }
  claim round.is_true_to(case)
  claim every h, each in round.households { follow(each, before.households[h], round.number, case) }
}

spec fn is_from(carried: Carryover, members: Map<Text, Member>) -> Bool {
  carried.tenant.stays.size == 0
    or members.get(key(carried.tenant.name)) is some(member)
      and identical(carried.tenant.stays, member.tenant.stays)
      and identical(carried.tenant.receipts, member.tenant.receipts)
      and carried.hardship == member.hardship
}

proof fn round_is_counted(
  round: Round,
  carried: [List<Carryover>],
  named: Map<Text, Member>,
  members: [Member],
  case: Case,
) {
  spec tenants = members.map(member => member.tenant)

  require is_index_of(named, members), have_points(members, case)
  require are_standing(tenants, round.number, case), round.is_made_from(carried)
  require every household in carried {
    every each in household { is_from(each, named) }
  }

  claim round.is_counted(case)

  prove every h, accounts in round.households {
    every i, account in accounts { is_counted_among(account, tenants, case) }
  } by {
    member_is_counted(account, carried[h][i], named, members, case)
  }
}

proof fn member_is_counted(
  account: Account,
  carried: Carryover,
  named: Map<Text, Member>,
  members: [Member],
  case: Case,
) {
  require is_index_of(named, members), have_points(members, case), is_from(carried, named)
  require identical(account.tenant, carried.tenant), account.hardship == carried.hardship
  claim is_counted_among(account, members.map(member => member.tenant), case)
}
