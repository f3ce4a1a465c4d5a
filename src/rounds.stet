// The rounds after the first, in which contested claims are decided and the fund is divided again.
import ./building
import ./case_file { Case, Plan, key_of }
import ./decisions { Decision, Docket }
import ./expenses { Need }
import ./hardship { Hardship }
import ./merging { Tenant }
import ./money { Dollars, Money }
import ./problems { Refusal }
import ./reallocation { Position, reallocate }
import ./settlement { Award, Distribution, Member, Points, period_of }

// Where one tenant stands after a round. `tenant` has round 1's name and household, but just the
// claims that remain, and `claim_ids` has all that they filed. `total` is for all rounds together,
// and `minimum` is the least that this round could make it.
pub data Account {
  tenant: Tenant,
  hardship: Hardship,
  claim_ids: List<Text>,
  decided: List<Decision>,
  paid_before: Money,
  minimum: Money,
  total: Money,
} where paid_before <= minimum <= total

pub fn Account.held_back(self) -> Money {
  if @tenant.is_contested { @total } else { 0 }
}

pub fn Account.pay_now(self) -> Money { @total - @held_back() - @paid_before }

pub fn Account.expenses_repaid(self) -> Money { min(@tenant.expenses(), @total) }

pub fn Account.points(self) -> Points { settlement.points_for(@hardship) }

pub fn Account.has_dropped_out(self) -> Bool { @tenant.stays.is_empty() }

// `households` has the tenants of round 1, in the same order.
pub type Round {
  pub readonly number: Int,
  pub readonly title: Text,
  pub readonly plan: Plan,
  pub readonly households: List<List<Account>>,
  pub readonly held_for_court: Money,
}

pub fn Round.accounts(self) -> List<Account> { @households.flat_map(accounts => accounts) }

pub fn Round.is_at_cap(self, household: [Account]) -> Bool {
  household.sum(account => account.total) == @plan.household_cap
}

// `later` has rounds 2, 3 and so on.
pub data Rounds { first: Distribution, later: List<Round> }

pub fn divide(case: Case) -> Rounds fails Refusal {
  docket = decisions.docket_of(case)
  first = settlement.divide(case)
  if case.later_rounds.is_empty() { return Rounds { first, later: [] } }

  var later = List<Round>()
  opening = as_round(first)
  for _ in case.later_rounds {
    later.push(next_round(later.last() else opening, case, docket))
  }

  Rounds { first, later }
}

fn as_round(first: Distribution) -> Round {
  households = first.households.map(awards => awards.map(award => Account {
    tenant: award.tenant,
    hardship: award.hardship,
    claim_ids: award.tenant.claim_ids,
    decided: [],
    paid_before: 0,
    minimum: first.plan.minimum_award,
    total: award.amount,
  }))

  Round { number: 1, title: first.title, plan: first.plan, households, held_for_court: 0 }
}

fn next_round(before: Round, case: Case, docket: Docket) -> Round fails Refusal {
  number = before.number + 1
  plan = case.plan
  members = members_in(number, case, docket)
  var households = before.households.map(accounts => accounts.map(account => {
    carry_over(account, members, docket.decided_in(number, account.claim_ids), plan)
  }))

  positions = households.map(accounts => accounts.map(account => position_of(account)))
  divided = reallocate(plan.fund.units, plan.household_cap.units, positions)
  for h, totals in divided.totals {
    for i, total in totals { households[h][i].total = Dollars.units(total) }
  }

  Round {
    number,
    title: case.title,
    plan,
    households,
    held_for_court: Dollars.units(divided.left_over),
  }
}

// The tenants who take part in that round, by the key of their name.
fn members_in(round: Int, case: Case, docket: Docket) -> Map<Text, Member> fails Refusal {
  period = period_of(case.plan)
  tenants = merging.merge(docket.standing(round, case), period)
  survey = building.survey(case.outages, tenants, period, case.plan.points_per_month)
  members =
    List.filled_by(tenants.size, i => Member { tenant: tenants[i], hardship: survey.hardships[i] })
  if not settlement.is_countable(members, case.plan) { fail Refusal { problems: [:too_large] } }
  Map.of(members, member => (key_of(member.tenant.name), member))
}

// Brings an account into the next round, with just its minimum until the fund is divided.
fn carry_over(
  before: Account,
  members: Map<Text, Member>,
  take decided: List<Decision>,
  plan: Plan,
) -> Account {
  name = before.tenant.name
  member = members.get(key_of(name)) else return dropped_out(before, decided)
  is_rejected = decided.any(decision => decision.outcome == :rejected)
  minimum = if is_rejected { plan.minimum_award } else { before.total }
  Account {
    tenant: Tenant { ..member.tenant, name, household: before.tenant.household },
    hardship: member.hardship,
    claim_ids: before.claim_ids,
    decided,
    paid_before: before.paid_before + before.pay_now(),
    minimum,
    total: minimum,
  }
}

// A tenant only drops out when a contested claim of theirs is rejected, so they were never paid.
fn dropped_out(before: Account, take decided: List<Decision>) -> Account {
  Account {
    tenant: Tenant { ..before.tenant, claim_ids: [], is_contested: false, stays: [], receipts: [] },
    hardship: Hardship {},
    claim_ids: before.claim_ids,
    decided,
    paid_before: 0,
    minimum: 0,
    total: 0,
  }
}

fn position_of(account: Account) -> Position {
  Position {
    need: Need { expenses: account.tenant.expenses().units, minimum: account.minimum.units },
    hardship: Int(account.hardship.parts),
  }
}
