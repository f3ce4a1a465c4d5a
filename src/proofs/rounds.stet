// Lemmas for the claims in rounds.stet.
part of rounds

spec fn Round.is_true_to(self, case: Case) -> Bool {
  @number >= 1 and @plan == case.plan and every accounts in @households {
    every account in accounts { is_true_to(account, @number, case) }
  }
}

proof fn first_is_true(opening: Round, first: Distribution, case: Case) {
  spec period = period_of(case.plan)

  require opening.is_first(first), first.plan == case.plan
  require merging.lists_everyone(first.tenants(), case.claims, period)

  claim opening.is_true_to(case)

  prove every h, accounts in opening.households {
    every i, account in accounts { is_true_to(account, 1, case) }
  } by {
    award_is_listed(first.households, h, i)
    filed_is_true(account, case)
  }
}

proof fn award_is_listed(households: [List<Award>], h: Int, i: Int) {
  require 0 <= h < households.size, 0 <= i < households[h].size
  claim households.flat_map(each => each).has(households[h][i])

  if h < households.size - 1 { award_is_listed(households[..households.size - 1], h, i) }
}

proof fn filed_is_true(account: Account, case: Case) {
  spec name = account.tenant.name
  spec period = period_of(case.plan)
  spec filed = merging.claims_by(name, case.claims)

  require merging.is_as_filed(account.tenant, filed, period)
  require account.claim_ids == account.tenant.claim_ids
  require account.paid_before == 0, account.skipped == 0, account.minimum == case.plan.minimum_award

  claim is_true_to(account, 1, case)

  stay = account.tenant.stays[0]
  prove merging.lived_in(account.tenant.stays, key(stay.apartment), stay.span.from)
  some_claim_has_day(filed, stay, period)
  nothing_is_decided_yet(name, case)
}

proof fn some_claim_has_day(claims: [Claim], stay: Stay, period: Span) {
  spec date = stay.span.from

  claim if period.has(date)
      and merging.is_claimed(merging.tenancies_in(claims), key(stay.apartment), date) {
    any each in claims { decisions.has_day(each, period) }
  }

  if claims.size > 0 { some_claim_has_day(claims[..claims.size - 1], stay, period) }
}

proof fn nothing_is_decided_yet(name: Text, case: Case) {
  spec filed = merging.claims_by(name, case.claims)

  claim is_waiting(name, 1, case) == filed.any(each => each.contested)
  claim takes_part(name, 1, case)
    == any each in filed { decisions.has_day(each, period_of(case.plan)) }
}

// What can change for a tenant from one round to the next.
proof fn one_more_round(name: Text, round: Int, case: Case, docket: Docket) {
  require round >= 2, docket.is_of(case), merging.ids_agree(case.claims)
  claim if is_waiting(name, round, case) { is_waiting(name, round - 1, case) }
  claim if loses_claim(name, round, case) { is_waiting(name, round - 1, case) }
  claim if takes_part(name, round, case) { takes_part(name, round - 1, case) }
  claim if takes_part(name, round - 1, case) {
    takes_part(name, round, case) or loses_claim(name, round, case)
  }
}

proof fn own_rejections(
  name: Text,
  ids: [Text],
  decided: [Decision],
  round: Int,
  case: Case,
  docket: Docket,
) {
  require docket.is_of(case), merging.are_ids_of(ids, merging.claims_by(name, case.claims))
  require every decision: Decision {
    decided.has(decision)
      == (decision.round == round and ids.has(decision.claim_id) and docket.says(decision))
  }

  claim decided.any(decision => decision.outcome == :rejected) == loses_claim(name, round, case)

  prove every id in ids {
    decided.has(Decision { claim_id: id, outcome: :rejected, round })
      == docket.says(Decision { claim_id: id, outcome: :rejected, round })
  }
}

spec fn is_index_of(named: Map<Text, Member>, members: [Member]) -> Bool {
  (every member in members { named.has(key(member.tenant.name)) })
    and every name, member in named { name == key(member.tenant.name) and members.has(member) }
}

spec fn are_members(members: Map<Text, Member>, round: Int, case: Case) -> Bool {
  every name: Text {
    if members.get(key(name)) is some(member) {
      takes_part(name, round, case)
        and member.tenant.stays.size > 0
        and member.tenant.is_contested == is_waiting(name, round, case)
    } else {
      not takes_part(name, round, case)
    }
  }
}

proof fn standing_are_members(
  named: Map<Text, Member>,
  members: [Member],
  tenants: [Tenant],
  round: Int,
  case: Case,
) {
  spec standing = standing_in(round, case)

  require is_index_of(named, members), members.size == tenants.size
  require every i, member in members { identical(member.tenant, tenants[i]) }
  require merging.lists_everyone(tenants, standing, period_of(case.plan))

  claim are_members(named, round, case)

  prove every name: Text {
    if named.get(key(name)) is some(member) {
      takes_part(name, round, case)
        and member.tenant.stays.size > 0
        and member.tenant.is_contested == is_waiting(name, round, case)
    } else {
      not takes_part(name, round, case)
    }
  } by {
    who_stands(name, round, case)
  }
}

proof fn who_stands(name: Text, round: Int, case: Case) {
  spec standing = standing_in(round, case)

  claim takes_part(name, round, case) == any each in standing { key(each.tenant) == key(name) }
  claim (takes_part(name, round, case) and is_waiting(name, round, case))
    == any each in standing { key(each.tenant) == key(name) and each.contested }
}

// The account is ready for the fund to be divided, and its minimum is no more than it had before.
spec fn is_carried(account: Account, before: Account, round: Int, case: Case) -> Bool {
  is_true_to(account, round, case)
    and carries_on(account, before, round, case)
    and does_no_harm(account, before, round, case)
    and account.minimum == account.total
    and account.minimum <= before.total
    and (account.tenant.stays.size > 0
      or account.tenant.owed() == 0 and account.hardship.parts == 0)
}

spec fn have_totals(accounts: [Account], carried: [Account], totals: [Int]) -> Bool {
  accounts.size == carried.size and accounts.size == totals.size and every i, account in accounts {
    account.total.units + account.skipped.units == totals[i]
      and identical(account.tenant, carried[i].tenant)
      and account.hardship == carried[i].hardship
      and account.claim_ids == carried[i].claim_ids
      and account.paid_before == carried[i].paid_before
      and account.minimum == carried[i].minimum
      and account.skipped_before == carried[i].skipped_before
  }
}

proof fn totals_follow(
  accounts: [Account],
  carried: [Account],
  before: [Account],
  positions: [Position],
  totals: [Int],
  smallest: Money,
  round: Int,
  case: Case,
) {
  require have_totals(accounts, carried, totals), are_positions_of(positions, carried)
  require reallocation.keeps_terms(totals, positions, case.plan.household_cap.units)
  require every account in accounts { is_skipped_rightly(account, smallest) }
  require carried.size == before.size
  require every i, account in carried { is_carried(account, before[i], round, case) }
  claim follow(accounts, before, round, case)
}

spec fn have_points(members: [Member], case: Case) -> Bool {
  whole = building_of(case, members.map(member => member.tenant))
  every member in members { member.hardship.parts == whole.earned(member.tenant.stays) }
}

spec fn is_from(account: Account, members: Map<Text, Member>) -> Bool {
  account.tenant.stays.size == 0
    or members.get(key(account.tenant.name)) is some(member)
      and identical(account.tenant.stays, member.tenant.stays)
      and identical(account.tenant.receipts, member.tenant.receipts)
      and account.hardship == member.hardship
}

proof fn member_is_counted(
  account: Account,
  named: Map<Text, Member>,
  members: [Member],
  case: Case,
) {
  require is_index_of(named, members), have_points(members, case), is_from(account, named)
  claim is_counted_among(account, members.map(member => member.tenant), case)
}
