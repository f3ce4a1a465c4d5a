// Round 1, in which `divide` turns a case into awards and holdbacks. The later rounds are in
// rounds.stet.
import ./allocation {
  Allocation, Loss, Portion, Terms, Unaffordable, come_first, household_total, is_by_hardship,
  owed_for, repaid_of, totals_of,
}
import ./building { Building }
import ./caps
import ./case_file { Case, Plan, key, key_of }
import ./expenses
import ./hardship { Hardship, Points, period_of, points_for }
import ./merging { Tenant }
import ./money { Dollars, Money }
import ./problems { Problem, Refusal }
import ./roster { Member, building_of, is_too_large }
import ./rounding { is_rounded }
import ./shares { Rate, Stake }
import ./to_check/apartments
import ./to_check/look_alikes
import ./to_check/strays

part proofs/settlement

// What one tenant's claims come to. `amount` includes `expenses_repaid`.
pub data Award { tenant: Tenant, hardship: Hardship, expenses_repaid: Money, amount: Money }
  where expenses_repaid <= amount

pub fn Award.paid(self) -> Money {
  claim if @tenant.is_contested { result == 0 } else { result == @amount }

  if @tenant.is_contested { 0 } else { @amount }
}

pub fn Award.held_back(self) -> Money {
  claim result + @paid() == @amount

  if @tenant.is_contested { @amount } else { 0 }
}

pub fn Award.points(self) -> Points { points_for(@hardship) }

// Only `divide` can make one, so no letter is ever written from figures that break these rules.
pub type Distribution {
  pub readonly title: Text,
  pub readonly plan: Plan,
  pub readonly households: List<List<Award>>,

  // The cents that a part of a point earns in a household that's under the cap.
  pub readonly rate: Rate,

  // These are for the lines to check, and have no part in the division.
  pub readonly apartments_without_claims: List<Text>,
  pub readonly apartments_without_outages: List<Text>,
  pub readonly look_alikes: List<look_alikes.Group>,
  pub readonly strays: List<strays.Stray>,
}
  claim @households.sum(awards => cents_in(awards)) == @plan.fund.units
  claim every awards in @households { keeps_plan(awards, @plan) }
  claim every awards in @households { is_by_points(awards, @plan, @rate) }
  claim are_households(@households.map(awards => awards.map(award => award.tenant)))
  claim come_first(
    @households.map(awards => repaid_in(awards)),
    @households.map(awards => owed_in(awards)),
    terms_of(@plan),
  )

pub fn Distribution.awards(self) -> List<Award> { @households.flat_map(awards => awards) }

pub fn Distribution.is_at_cap(self, household: [Award]) -> Bool {
  household.sum(award => award.amount) == @plan.household_cap
}

// Whether the award is the minimum, and expenses alone wouldn't have reached it.
pub fn Distribution.is_minimum(self, award: Award) -> Bool {
  award.expenses_repaid < award.amount and award.amount == @plan.minimum_award
}

// The awards and holdbacks of one household.
pub spec fn cents_in(awards: [Award]) -> Int {
  awards.sum(award => award.paid().units + award.held_back().units)
}

pub spec fn keeps_plan(awards: [Award], plan: Plan) -> Bool {
  cents_in(awards) <= plan.household_cap.units
    and every award in awards { award.amount >= plan.minimum_award }
}

pub spec fn repaid_in(awards: [Award]) -> List<Int> {
  awards.map(award => award.expenses_repaid.units)
}

pub spec fn owed_in(awards: [Award]) -> List<Int> { awards.map(award => award.tenant.owed()) }

// Nobody is left out of pocket while money goes to anything else, unless their household already
// has all that the cap allows.
pub proof fn no_expense_waits(distribution: Distribution, h: Int, award: Award) {
  spec households = distribution.households

  require 0 <= h < households.size, households[h].has(award)

  claim award.expenses_repaid.units == award.tenant.owed()
    or cents_in(households[h]) == distribution.plan.household_cap.units
    or every awards in households {
      every other in awards { other.amount == other.expenses_repaid }
    }

  only_expenses_are_paid(households)
}

// Repaid expenses plus points at this rate, or the minimum if that's more, as a numerator over
// `rate.per`.
pub spec fn due(award: Award, plan: Plan, rate: Rate) -> Int {
  max(
    award.expenses_repaid.units * rate.per + award.hardship.parts * rate.cents,
    plan.minimum_award.units * rate.per,
  )
}

pub spec fn is_at_rate(awards: [Award], plan: Plan, rate: Rate) -> Bool {
  every award in awards {
    is_rounded(award.amount.units, due(award, plan, rate), rate.per)
  }
}

// A household is paid at the common rate, unless that would pass the cap. Then it gets just the
// cap, at a rate of its own. The whole fund is spent, so what the cap cuts off goes to the others.
pub spec fn is_by_points(awards: [Award], plan: Plan, common: Rate) -> Bool {
  cap = plan.household_cap.units
  if awards.sum(award => due(award, plan, common)) <= cap * common.per {
    return is_at_rate(awards, plan, common)
  }

  cents_in(awards) == cap and any own: Rate { is_at_rate(awards, plan, own) }
}

// Sharing again passes nobody over. In the households under the cap, whoever has as many points
// and as much repaid as someone else never gets less than they do, apart from an odd cent.
pub proof fn more_points_never_get_less(
  distribution: Distribution,
  g: Int,
  one: Award,
  h: Int,
  other: Award,
) {
  spec households = distribution.households

  require 0 <= g < households.size, households[g].has(one)
  require 0 <= h < households.size, households[h].has(other)
  require cents_in(households[g]) < distribution.plan.household_cap.units
  require cents_in(households[h]) < distribution.plan.household_cap.units
  require one.hardship.parts >= other.hardship.parts, one.expenses_repaid >= other.expenses_repaid

  claim one.amount.units >= other.amount.units - 1
}

// Two tenants are in the same list just when they're in the same household.
pub spec fn are_households(lists: [List<Tenant>]) -> Bool {
  (every list in lists { list.size > 0 }) and every g in 0..lists.size {
    every h in 0..lists.size {
      every one in lists[g] {
        every other in lists[h] { (key(one.household) == key(other.household)) == (g == h) }
      }
    }
  }
}

pub spec fn Distribution.tenants(self) -> [Tenant] {
  @households.flat_map(awards => awards).map(award => award.tenant)
}

spec fn owed_to(members: [Member]) -> List<Int> { members.map(member => member.tenant.owed()) }

// These are the case's tenants, by household, with their receipts and points.
spec fn are_members_of(households: [List<Member>], case: Case) -> Bool {
  members = households.flat_map(each => each)
  tenants = members.map(member => member.tenant)
  are_households(households.map(each => each.map(member => member.tenant)))
    and merging.lists_everyone(tenants, case.claims, period_of(case.plan))
    and merging.counts_receipts_once(tenants, case.claims)
    and every member in members {
      member.hardship.parts == building_of(case, tenants).earned(member.tenant.stays)
    }
}

// All the tenants' points together are each day in each apartment, counted once.
pub spec fn counts_days_once(awards: [Award], whole: Building) -> Bool {
  every places: List<Text> {
    if whole.has_places(places) {
      awards.sum(award => award.hardship.parts) == whole.all_counted(places)
    }
  }
}

// Whether the problem really keeps these households from being paid, and has the right amounts.
spec fn is_real(problem: Problem, households: [List<Member>], plan: Plan) -> Bool {
  terms = terms_of(plan)
  match problem {
    :too_large => is_too_large(households.flat_map(each => each), plan)
    :minimums_over_cap(name, needed, cap) => cap == plan.household_cap
      and needed > cap
      and any members in households {
        needed.units == members.size * terms.minimum
          and members.any(each => each.tenant.household == name)
      }
    :minimums_over_fund(needed, left) => allocation.is_shortfall(
      needed.units,
      left.units,
      households.map(each => owed_to(each)),
      terms,
    )
    :unspent(amount) =>
      amount > 0 and amount.units == terms.fund - households.sum(each => most_for(each, terms))
    else => false
  }
}

spec fn most_for(members: [Member], terms: Terms) -> Int {
  allocation.most_for(owed_to(members), members.any(each => each.hardship.parts > 0), terms)
}

// Contested claims take part as if they were all upheld. A later round may pay more than was held
// back, once another claim has been rejected.
pub fn divide(case: Case) -> Distribution fails Refusal {
  spec is_consistent = merging.are_consistent(case.claims, period_of(case.plan))

  // A case is refused if its claims contradict each other, and otherwise only for a real problem.
  claim if not is_consistent { fails }
  claim if fails refusal { refusal.problems.size > 0 }
  claim if is_consistent and fails refusal {
    any households: List<List<Member>> {
      are_members_of(households, case)
        and every problem in refusal.problems { is_real(problem, households, case.plan) }
    }
  }

  claim if succeeds { result.plan == case.plan }
  claim if succeeds { look_alikes.are_all_in(result.look_alikes, case) }
  claim if succeeds {
    merging.lists_everyone(result.tenants(), case.claims, period_of(case.plan))
  }

  claim if succeeds { merging.counts_receipts_once(result.tenants(), case.claims) }
  claim if succeeds {
    every award in result.households.flat_map(each => each) {
      award.hardship.parts == building_of(case, result.tenants()).earned(award.tenant.stays)
    }
  }

  claim if succeeds {
    counts_days_once(result.households.flat_map(each => each), building_of(case, result.tenants()))
  }

  plan = case.plan
  period = period_of(plan)
  proof too_large_is_real(case)
  members = roster.members_of(case.claims, case)
  households = households_of(members)
  allocated = allocate(households, plan)
  awards = all_awards(households, allocated, plan)
  spec tenants = members.map(member => member.tenant)
  proof points_add_up(awards.flat_map(each => each), building_of(case, tenants))
  stays = members.flat_map(member => member.tenant.stays)
  unmatched = apartments.unmatched(case.outages, stays, period)
  Distribution {
    title: case.title,
    plan,
    households: awards,
    rate: allocated.rate,
    apartments_without_claims: unmatched.without_claims,
    apartments_without_outages: unmatched.without_outages,
    look_alikes: look_alikes.find(case),
    strays: strays.find(case, period),
  }
}

pub fn terms_of(plan: Plan) -> Terms {
  claim result.fund == plan.fund.units and result.cap == plan.household_cap.units
  claim result.minimum == plan.minimum_award.units

  Terms { fund: plan.fund.units, minimum: plan.minimum_award.units, cap: plan.household_cap.units }
}

// `merge` has put each household's tenants together.
fn households_of(members: [Member]) -> List<List<Member>> {
  proved require merging.is_by_household(members.map(member => member.tenant))
  claim identical(result.flat_map(each => each), members)
  claim are_households(result.map(each => each.map(member => member.tenant)))

  runs = members.chunks_by(member => key_of(member.tenant.household))
  prove identical(runs, members.chunks_by(member => home_of(member)))
  proof runs_are_households(members)
  runs.map(each => copy each)
}

fn allocate(households: [List<Member>], plan: Plan) -> Allocation fails Refusal {
  proved require every members in households { members.size > 0 }
  claim if succeeds { is_allocated(result, households, plan) }
  claim if fails refusal {
    refusal.problems.size > 0
      and every problem in refusal.problems { is_real(problem, households, plan) }
  }

  terms = terms_of(plan)
  crowded = households.filter(members => members.size * terms.minimum > terms.cap)
  if not crowded.is_empty() {
    fail Refusal { problems: crowded.map(members => minimums_over_cap(members, plan)) }
  }

  losses = households.map(members => losses_of(members))
  prove identical(losses.map(each => owed_for(each)), households.map(each => owed_to(each)))
  prove every h, each in losses {
    allocation.has_hardship(each) == households[h].any(member => member.hardship.parts > 0)
  }

  allocation.allocate(terms, losses) catch e {
    problem: Problem = match e {
      Unaffordable(gap) => :minimums_over_fund(Dollars.units(gap.needed), Dollars.units(gap.left))
      caps.Unspent(rest) => :unspent(Dollars.units(rest.cents))
    }

    fail Refusal { problems: [problem] }
  }
}

fn minimums_over_cap(members: [Member], plan: Plan) -> Problem {
  needed = plan.minimum_award * members.size
  :minimums_over_cap(members[0].tenant.household, needed, plan.household_cap)
}

fn losses_of(members: [Member]) -> List<Loss> {
  claim are_losses_of(result, members)

  members.map(member => Loss {
    expenses: member.tenant.expenses().units,
    hardship: Int(member.hardship.parts),
  })
}

fn all_awards(households: [List<Member>], allocated: Allocation, plan: Plan) -> List<List<Award>> {
  proved require is_allocated(allocated, households, plan)
  claim result.sum(each => cents_in(each)) == plan.fund.units
  claim every each in result {
    keeps_plan(each, plan) and is_by_points(each, plan, allocated.rate)
  }

  claim come_first(
    result.map(each => repaid_in(each)),
    result.map(each => owed_in(each)),
    terms_of(plan),
  )
  claim are_for(result.flat_map(each => each), households.flat_map(each => each))
  claim identical(
    result.map(each => each.map(award => award.tenant)),
    households.map(each => each.map(member => member.tenant)),
  )

  var awards = List<List<Award>>()
  for h, portions in allocated.households {
    invariant awards.sum(each => cents_in(each))
      == allocated.households[..h].sum(each => household_total(each))
    invariant awards.size == h

    next = awards_for(households[h], portions)
    proof hardship_is_points(next, households[h], portions, plan, allocated.rate)
    awards.push(next)
  }

  proof same_members(awards, households)
  prove identical(
    awards.map(each => repaid_in(each)),
    allocated.households.map(each => repaid_of(each)),
  )
  prove every h, each in awards { owed_in(each) == owed_to(households[h]) }
  prove identical(awards.map(each => owed_in(each)), households.map(each => owed_to(each)))
  awards
}

fn awards_for(members: [Member], portions: [Portion]) -> List<Award> {
  proved require members.size == portions.size
  claim result.size == members.size and cents_in(result) == household_total(portions)
  claim are_for(result, members) and repaid_in(result) == repaid_of(portions)
  claim every i, award in result { award.amount.units == portions[i].total }

  var awards = List<Award>()
  for i, member in members {
    awards.push(Award {
      tenant: member.tenant,
      hardship: member.hardship,
      expenses_repaid: Dollars.units(portions[i].repaid),
      amount: Dollars.units(portions[i].total),
    })
  }

  awards
}
