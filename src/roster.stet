// Works out the tenants who take part in a round, with their receipts and points.
import ./building { Building }
import ./case_file { Case, Claim, Plan }
import ./hardship { Hardship, period_of }
import ./merging { Tenant }
import ./problems { Refusal }

pub data Member { tenant: Tenant, hardship: Hardship }

pub spec fn building_of(case: Case, tenants: [Tenant]) -> Building {
  Building {
    outages: case.outages,
    tenants,
    period: period_of(case.plan),
    severity: case.plan.points_per_month,
  }
}

pub spec fn have_points(members: [Member], case: Case) -> Bool {
  whole = building_of(case, members.map(member => member.tenant))
  every member in members { member.hardship.parts == whole.earned(member.tenant.stays) }
}

// These are the tenants who filed those claims, in order of household.
pub spec fn are_for_claims(members: [Member], claims: [Claim], case: Case) -> Bool {
  tenants = members.map(member => member.tenant)
  merging.lists_everyone(tenants, claims, period_of(case.plan))
    and merging.counts_receipts_once(tenants, claims)
    and merging.is_by_household(tenants)
    and have_points(members, case)
}

pub spec fn is_too_large(members: [Member], plan: Plan) -> Bool {
  members.sum(each => each.hardship.parts) > Int.max_value()
    or members.sum(each => each.tenant.owed() + plan.minimum_award.units) > Int.max_value()
}

// `claims` are those that stand in the round, and the case gives the plan and the outages.
pub fn members_of(claims: [Claim], case: Case) -> List<Member> fails Refusal {
  spec is_consistent = merging.are_consistent(claims, period_of(case.plan))

  claim if succeeds { is_consistent and are_for_claims(result, claims, case) }
  claim if fails refusal { refusal.problems.size > 0 }
  claim if is_consistent and fails refusal {
    refusal.problems == [:too_large] and any members: List<Member> {
      are_for_claims(members, claims, case) and is_too_large(members, case.plan)
    }
  }

  period = period_of(case.plan)
  tenants = merging.merge(claims, period)
  hardships = building.survey(case.outages, tenants, period, case.plan.points_per_month)
  members = List.filled_by(tenants.size, i => Member { tenant: tenants[i], hardship: hardships[i] })
  if not is_countable(members, case.plan) { fail Refusal { problems: [:too_large] } }
  members
}

// Whether the totals that the fund is divided by fit in an Int.
fn is_countable(members: [Member], plan: Plan) -> Bool {
  claim result == not is_too_large(members, plan)

  var cents: i128 = 0, parts: i128 = 0
  for member in members {
    parts += member.hardship.parts
    cents += plan.minimum_award.units
    for receipt in member.tenant.receipts { cents += receipt.share.units }
  }

  cents <= Int.max_value() and parts <= Int.max_value()
}
