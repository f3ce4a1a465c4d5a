// The rounds after the first, in which contested claims are decided and the fund is divided again.
import ./case_file { Case, Claim, Plan, key, key_of }
import ./copies
import ./decisions { Decision, Docket }
import ./expenses { Need }
import ./hardship { Hardship, Points, Span, period_of, points_for }
import ./merging { Stay, Tenant }
import ./money { Dollars, Money }
import ./problems { Refusal }
import ./reallocation { Position, reallocate }
import ./roster { Member, building_of, have_points }
import ./settlement { Award, Distribution }
import ./standing { is_waiting, loses_claim, standing_in, takes_part }

part proofs/rounds

// Where one tenant stands after a round. `tenant` has round 1's name and household, but just the
// claims that remain, and `claim_ids` has all that they filed. `total` is for all rounds together,
// and `minimum` is the least that this round could make it. `skipped` is a payment that was too
// small to send in this round, and isn't part of the total. It's kept for the tenant, so the next
// round has it as `skipped_before`, and owes it on top of the minimum.
pub data Account {
  tenant: Tenant,
  hardship: Hardship,
  claim_ids: List<Text>,
  decided: List<Decision>,
  paid_before: Money,
  minimum: Money,
  total: Money,
  skipped: Money = 0,
  skipped_before: Money = 0,
} where paid_before <= minimum <= total and minimum + skipped_before <= total + skipped

pub fn Account.held_back(self) -> Money {
  claim if @tenant.is_contested { result == @total } else { result == 0 }

  if @tenant.is_contested { @total } else { 0 }
}

pub fn Account.pay_now(self) -> Money {
  claim @paid_before + result + @held_back() == @total

  @total - @held_back() - @paid_before
}

pub spec fn Account.cents_before_skipping(self) -> Int { @total.units + @skipped.units }

// The total as the fund was divided, whether or not this round's payment was sent.
pub fn Account.total_before_skipping(self) -> Money {
  claim result.units == @cents_before_skipping()

  @total + @skipped
}

pub fn Account.expenses_repaid(self) -> Money { min(@tenant.expenses(), @total) }

pub fn Account.points(self) -> Points { points_for(@hardship) }

pub fn Account.has_dropped_out(self) -> Bool { @tenant.stays.is_empty() }

// `households` has the tenants of round 1, in the same order.
pub type Round {
  pub readonly number: Int,
  pub readonly title: Text,
  pub readonly plan: Plan,
  pub readonly households: List<List<Account>>,
  pub readonly held_for_court: Money,
}
  claim @households.sum(accounts => cents_in(accounts)) + @held_for_court.units == @plan.fund.units

  // The court has every skipped payment, and no household passes the cap even with those.
  claim @households.sum(accounts => cents_skipped(accounts)) <= @held_for_court.units
  claim every accounts in @households {
    cents_in(accounts) + cents_skipped(accounts) <= @plan.household_cap.units
  }

pub fn Round.accounts(self) -> List<Account> { @households.flat_map(accounts => accounts) }

pub fn Round.is_at_cap(self, household: [Account]) -> Bool {
  household.sum(account => account.total) == @plan.household_cap
}

pub fn Round.has_decisions(self) -> Bool {
  @households.any(accounts => accounts.any(account => not account.decided.is_empty()))
}

// `later` has rounds 2, 3 and so on.
pub data Rounds { first: Distribution, later: List<Round> }

// All that one household has been paid, and has held back.
pub spec fn cents_in(accounts: [Account]) -> Int { accounts.sum(account => account.total.units) }

// What the tenant has been paid, in this round and all the earlier ones.
pub spec fn Account.paid(self) -> Int {
  if @tenant.is_contested { 0 } else { @total.units }
}

// A tenant with no day left gets nothing. Anyone else gets at least the plan's minimum, which is
// held back, with nothing ever paid, for just as long as a claim of theirs is still contested.
pub spec fn is_true_to(account: Account, round: Int, case: Case) -> Bool {
  name = account.tenant.name
  if not merging.are_ids_of(account.claim_ids, merging.claims_by(name, case.claims)) {
    return false
  }

  if not takes_part(name, round, case) {
    return account.tenant.stays.size == 0 and account.total == 0 and account.skipped == 0
  }

  account.tenant.stays.size > 0
    and account.minimum >= case.plan.minimum_award
    and account.tenant.is_contested == is_waiting(name, round, case)
    and (account.paid_before == 0 and account.skipped == 0 or not is_waiting(name, round, case))
}

// It's the same tenant, with credit for just what they've been paid, and the minimum that's due.
pub spec fn carries_on(account: Account, before: Account, round: Int, case: Case) -> Bool {
  name = before.tenant.name
  account.tenant.name == name
    and account.tenant.household == before.tenant.household
    and account.claim_ids == before.claim_ids
    and account.paid_before.units == before.paid()
    and account.skipped_before == before.skipped
    and account.minimum.units
      == if not takes_part(name, round, case) {
        0
      } else if loses_claim(name, round, case) {
        case.plan.minimum_award.units
      } else {
        before.total.units
      }
}

// Nothing that was paid is taken back, and what was skipped is paid now or skipped again. A total
// only falls when the tenant's own claim is rejected.
pub spec fn does_no_harm(account: Account, before: Account, round: Int, case: Case) -> Bool {
  account.paid() >= before.paid()
    and account.paid() + account.skipped.units >= before.paid() + before.skipped.units
    and (account.total >= before.total or loses_claim(before.tenant.name, round, case))
}

pub spec fn follow(accounts: [Account], before: [Account], round: Int, case: Case) -> Bool {
  accounts.size == before.size and every i, account in accounts {
    is_true_to(account, round, case)
      and carries_on(account, before[i], round, case)
      and does_no_harm(account, before[i], round, case)
  }
}

// Before any skipping, the totals are shared fairly by these accounts' minimums, expenses and
// points. The court has just what nobody may receive, and what was skipped.
pub spec fn Round.is_divided(self) -> Bool {
  fund = @plan.fund.units
  cap = @plan.household_cap.units
  any positions: List<List<Position>> {
    positions.size == @households.size
      and (every h, each in positions { are_positions_of(each, @households[h]) })
      and (every each in positions { reallocation.minimums_of(each) <= cap })
      and positions.sum(each => reallocation.minimums_of(each)) <= fund
      and reallocation.is_fair(@households.map(each => totals_in(each)), positions, fund, cap)
      and are_reallocated(@households.map(each => totals_in(each)), positions, @plan)
      and @held_for_court.units
        == max(fund - positions.sum(each => reallocation.most_for(each, cap)), 0)
          + @households.sum(each => cents_skipped(each))
  }
}

pub spec fn are_positions_of(positions: [Position], accounts: [Account]) -> Bool {
  positions.size == accounts.size and every i, position in positions {
    position.need.expenses == accounts[i].tenant.owed()
      and position.need.minimum == accounts[i].minimum.units + accounts[i].skipped_before.units
      and position.hardship == accounts[i].hardship.parts
  }
}

// Even the odd cents depend on nothing but the positions and the plan, so not on who is skipped.
pub spec fn are_reallocated(totals: [List<Int>], positions: [List<Position>], plan: Plan) -> Bool {
  reallocate(plan.fund.units, plan.household_cap.units, positions) returns _
    and reallocate(plan.fund.units, plan.household_cap.units, positions).totals == totals
}

// The totals as the fund was divided, before any skipping.
pub spec fn totals_in(accounts: [Account]) -> List<Int> {
  accounts.map(account => account.cents_before_skipping())
}

pub spec fn cents_skipped(accounts: [Account]) -> Int {
  accounts.sum(account => account.skipped.units)
}

// A payment under the smallest is skipped whole, unless the tenant needs it to reach their minimum.
// No other payment is touched, and no holdback is.
pub spec fn is_skipped_rightly(account: Account, smallest: Money) -> Bool {
  due = account.paid() + account.skipped.units - account.paid_before.units
  if not account.tenant.is_contested
      and due < smallest.units
      and account.minimum <= account.paid_before {
    account.total == account.paid_before
  } else {
    account.skipped == 0
  }
}

pub spec fn Round.skips_rightly(self, case: Case) -> Bool {
  2 <= @number <= case.later_rounds.size + 1 and every accounts in @households {
    every account in accounts {
      is_skipped_rightly(account, case.later_rounds[@number - 2].smallest_payment)
    }
  }
}

// Days, receipts and points are counted as in round 1, among just the claims that stand.
pub spec fn Round.is_counted(self, case: Case) -> Bool {
  any tenants: List<Tenant> {
    are_standing(tenants, @number, case) and every accounts in @households {
      every account in accounts { is_counted_among(account, tenants, case) }
    }
  }
}

pub spec fn are_standing(tenants: [Tenant], round: Int, case: Case) -> Bool {
  merging.lists_everyone(tenants, standing_in(round, case), period_of(case.plan))
    and merging.counts_receipts_once(tenants, standing_in(round, case))
}

pub spec fn is_counted_among(account: Account, tenants: [Tenant], case: Case) -> Bool {
  account.tenant.stays.size == 0 or any tenant in tenants {
    has_claims_of(account, tenant)
      and account.hardship.parts == building_of(case, tenants).earned(tenant.stays)
  }
}

pub spec fn has_claims_of(account: Account, tenant: Tenant) -> Bool {
  key(account.tenant.name) == key(tenant.name)
    and identical(account.tenant.stays, tenant.stays)
    and identical(account.tenant.receipts, tenant.receipts)
}

pub spec fn Round.follows(self, before: Round, case: Case) -> Bool {
  @number == before.number + 1
    and @plan == case.plan
    and @is_counted(case)
    and @is_divided()
    and @skips_rightly(case)
    and @households.size == before.households.size
    and every h, accounts in @households { follow(accounts, before.households[h], @number, case) }
}

pub fn divide(case: Case) -> Rounds fails Refusal {
  claim if not decisions.are_sound(case) { fails }
  claim if succeeds { copies.rejections_hold(case) }
  claim if succeeds { identical(result.first, settlement.divide(case)) }
  claim if succeeds { result.later.size == case.later_rounds.size }
  claim if succeeds and result.later.size > 0 {
    any opening: Round {
      opening.is_first(result.first) and result.later[0].follows(opening, case)
    }
  }

  claim if succeeds {
    every at in 1..result.later.size { result.later[at].follows(result.later[at - 1], case) }
  }

  if case.later_rounds.is_empty() { return Rounds { first: settlement.divide(case), later: [] } }

  docket = decisions.docket_of(case)
  first = settlement.divide(case)
  copies.refuse(case, docket)
  var later = List<Round>()
  opening = as_round(first)
  proof first_is_true(opening, first, case)
  for at, _ in case.later_rounds {
    invariant if at > 0 {
      later[0].follows(opening, case)
        and later[at - 1].is_true_to(case)
        and later[at - 1].number == at + 1
    }

    later.push(next_round(later.last() else opening, case, docket))
  }

  Rounds { first, later }
}

// These are round 1's awards, with nothing paid before them.
pub spec fn Round.is_first(self, first: Distribution) -> Bool {
  @number == 1
    and @plan == first.plan
    and @households.size == first.households.size
    and every h, accounts in @households { are_opened(accounts, first.households[h], @plan) }
}

pub spec fn are_opened(accounts: [Account], awards: [Award], plan: Plan) -> Bool {
  accounts.size == awards.size and every i, account in accounts {
    identical(account.tenant, awards[i].tenant)
      and account.claim_ids == awards[i].tenant.claim_ids
      and account.total == awards[i].amount
      and account.minimum == plan.minimum_award
      and account.paid_before == 0
      and account.skipped == 0
  }
}

fn as_round(first: Distribution) -> Round {
  claim result.is_first(first)

  households = first.households.map(awards => open_accounts(awards, first.plan))
  Round { number: 1, title: first.title, plan: first.plan, households, held_for_court: 0 }
}

fn open_accounts(awards: [Award], plan: Plan) -> List<Account> {
  claim are_opened(result, awards, plan) and cents_in(result) == settlement.cents_in(awards)
  claim cents_skipped(result) == 0

  awards.map(award => Account {
    tenant: award.tenant,
    hardship: award.hardship,
    claim_ids: award.tenant.claim_ids,
    decided: [],
    paid_before: 0,
    minimum: plan.minimum_award,
    total: award.amount,
  })
}

// What a tenant brings into a round, before the fund is divided. The fields mean what they do in
// the `Account` that the round makes of it.
data Carryover {
  tenant: Tenant,
  hardship: Hardship,
  claim_ids: List<Text>,
  decided: List<Decision>,
  paid_before: Money,
  minimum: Money,
  skipped_before: Money,
} where paid_before <= minimum

fn next_round(before: Round, case: Case, docket: Docket) -> Round fails Refusal {
  proved require before.is_true_to(case) and docket.is_of(case) and merging.ids_agree(case.claims)
  proved require before.number <= case.later_rounds.size
  claim if succeeds { result.follows(before, case) and result.is_true_to(case) }

  number = before.number + 1
  members = roster.members_of(standing.claims_in(number, case, docket), case)
  named = by_name(members)
  proof standing_are_members(named, members, number, case)
  carried = before.households.map(accounts => carry_all(accounts, number, named, case, docket))
  proof minimums_fit(carried, before, case)
  round = divide_among(carried, number, case)
  proof round_follows(round, carried, before, case)
  proof round_is_counted(round, carried, named, members, case)
  round
}

fn by_name(members: [Member]) -> Map<Text, Member> {
  claim is_index_of(result, members)

  Map.of(members, member => (key_of(member.tenant.name), member))
}

fn carry_all(
  before: [Account],
  round: Int,
  members: Map<Text, Member>,
  case: Case,
  docket: Docket,
) -> List<Carryover> {
  proved require round >= 2 and docket.is_of(case) and merging.ids_agree(case.claims)
  proved require are_members(members, round, case)
  proved require every account in before { is_true_to(account, round - 1, case) }
  claim are_carried(result, before, round, case)
  claim every each in result { is_from(each, members) }

  before.map(account => carry_over(account, round, members, case, docket))
}

fn carry_over(
  before: Account,
  round: Int,
  members: Map<Text, Member>,
  case: Case,
  docket: Docket,
) -> Carryover {
  proved require round >= 2 and docket.is_of(case) and merging.ids_agree(case.claims)
  proved require are_members(members, round, case) and is_true_to(before, round - 1, case)
  claim is_carried(result, before, round, case) and is_from(result, members)

  name = before.tenant.name
  decided = docket.decided_in(round, before.claim_ids)
  proof one_more_round(name, round, case, docket)
  member = members.get(key_of(name)) else return dropped_out(before, decided)
  is_rejected = decided.any(decision => decision.outcome == :rejected)
  proof own_rejections(name, before.claim_ids, decided, round, case, docket)
  Carryover {
    tenant: Tenant { ..member.tenant, name, household: before.tenant.household },
    hardship: member.hardship,
    claim_ids: before.claim_ids,
    decided,
    paid_before: before.paid_before + before.pay_now(),
    minimum: if is_rejected { case.plan.minimum_award } else { before.total },
    skipped_before: before.skipped,
  }
}

// A tenant only drops out when a contested claim of theirs is rejected, so they were never paid.
fn dropped_out(before: Account, take decided: List<Decision>) -> Carryover {
  Carryover {
    tenant: Tenant { ..before.tenant, claim_ids: [], is_contested: false, stays: [], receipts: [] },
    hardship: Hardship {},
    claim_ids: before.claim_ids,
    decided,
    paid_before: 0,
    minimum: 0,
    skipped_before: 0,
  }
}

// Divides the whole fund again, and then skips the payments that are too small to send.
fn divide_among(carried: [List<Carryover>], number: Int, case: Case) -> Round {
  proved require 2 <= number <= case.later_rounds.size + 1 and are_affordable(carried, case.plan)
  claim result.number == number and result.plan == case.plan
  claim result.is_divided() and result.skips_rightly(case) and result.is_made_from(carried)

  plan = case.plan
  smallest = case.later_rounds[number - 2].smallest_payment
  positions = carried.map(each => positions_of(each))
  divided = reallocate(plan.fund.units, plan.household_cap.units, positions)
  households =
    List.filled_by(carried.size, h => accounts_for(carried[h], divided.totals[h], smallest))
  proof accounts_add_up(households, carried, positions, divided.totals, plan)
  skipped = households.sum(accounts => skipped_in(accounts))
  held_for_court = Dollars.units(divided.left_over + skipped)
  Round { number, title: case.title, plan, households, held_for_court }
}

fn positions_of(carried: [Carryover]) -> List<Position> {
  claim are_positions_for(result, carried)
  claim reallocation.minimums_of(result) == cents_promised(carried)

  carried.map(each => Position {
    need: Need {
      expenses: each.tenant.expenses().units,
      minimum: (each.minimum + each.skipped_before).units,
    },
    hardship: Int(each.hardship.parts),
  })
}

fn accounts_for(carried: [Carryover], totals: [Int], smallest: Money) -> List<Account> {
  proved require totals.size == carried.size
  claim are_accounts_for(result, carried) and totals_in(result) == totals
  claim every account in result { is_skipped_rightly(account, smallest) }

  List.filled_by(
    carried.size,
    i => skip_if_small(carried[i].with_total(Dollars.units(totals[i])), smallest),
  )
}

fn Carryover.with_total(self, total: Money) -> Account {
  Account {
    tenant: @tenant,
    hardship: @hardship,
    claim_ids: @claim_ids,
    decided: @decided,
    paid_before: @paid_before,
    minimum: @minimum,
    total,
    skipped_before: @skipped_before,
  }
}

// A payment that the tenant needs to reach their minimum is made, however small it is. Skipping it
// would take away what was held back for them, or leave them under the plan's minimum.
fn skip_if_small(take account: Account, smallest: Money) -> Account {
  payment = account.pay_now()
  is_skipped = 0 < payment < smallest and account.paid_before >= account.minimum
  if not is_skipped { return account }
  Account { ..account, total: account.paid_before, skipped: payment }
}

fn skipped_in(accounts: [Account]) -> Int {
  claim result == cents_skipped(accounts)

  accounts.sum(account => account.skipped.units)
}
