// Works out which claims stand in each round, and so which tenants take part in it.
import ./case_file { Case, Claim, key, key_of }
import ./decisions { Docket, is_decided }
import ./hardship { Span, period_of }
import ./merging { reaches }

part proofs/standing

pub spec fn is_still_contested(filed: Claim, round: Int, case: Case) -> Bool {
  filed.contested
    and not is_decided(filed, :upheld, 2, round, case)
    and not is_decided(filed, :rejected, 2, round, case)
}

// The tenant has a claim that's still contested after that round.
pub spec fn is_waiting(name: Text, round: Int, case: Case) -> Bool {
  any each in case.claims {
    key(each.tenant) == key(name) and is_still_contested(each, round, case)
  }
}

// A claim of the tenant's is rejected in that round.
pub spec fn loses_claim(name: Text, round: Int, case: Case) -> Bool {
  any each in case.claims {
    key(each.tenant) == key(name) and is_decided(each, :rejected, round, round, case)
  }
}

pub spec fn has_day(filed: Claim, period: Span) -> Bool {
  any each in filed.tenancies { reaches(each, period) }
}

// The tenant has a day in the plan, on a claim that hasn't been rejected by that round.
pub spec fn takes_part(name: Text, round: Int, case: Case) -> Bool {
  any each in case.claims {
    key(each.tenant) == key(name)
      and not is_decided(each, :rejected, 2, round, case)
      and has_day(each, period_of(case.plan))
  }
}

pub spec fn stands(filed: Claim, round: Int, case: Case) -> Bool {
  not is_decided(filed, :rejected, 2, round, case) and takes_part(filed.tenant, round, case)
}

// The claims that the round divides the fund among.
pub spec fn standing_in(round: Int, case: Case) -> [Claim] {
  case.claims
    .filter(each => stands(each, round, case))
    .map(each => Claim { ..each, contested: is_still_contested(each, round, case) })
}

// The claims that take part in that round. An upheld one is no longer contested, and a rejected one
// is left out. So are all the claims of a tenant who has no day left in the plan.
pub fn claims_in(round: Int, case: Case, docket: Docket) -> List<Claim> {
  proved require docket.is_of(case)
  claim identical(result, standing_in(round, case))

  period = period_of(case.plan)
  proof decisions.outcomes_are_entered(docket, round, case)
  kept = case.claims.filter(each => docket.outcome_by(round, each.id) != :rejected)
  prove identical(kept, case.claims.filter(each => not is_decided(each, :rejected, 2, round, case)))
  staying = tenants_with_days(kept, period)
  prove every name: Text { staying.has(key(name)) == takes_part(name, round, case) }
  standing = kept.filter(each => staying.has(key_of(each.tenant)))
  prove identical(standing, kept.filter(each => takes_part(each.tenant, round, case)))
  proof filters_combine(case.claims, round, case)
  prove identical(standing, case.claims.filter(each => stands(each, round, case)))
  prove every each in standing {
    is_still_contested(each, round, case)
      == (each.contested and docket.ruling(round, key(each.id)) is none)
  }

  standing.map(each => Claim {
    ..each,
    contested: each.contested and docket.outcome_by(round, each.id) is none,
  })
}

fn tenants_with_days(claims: [Claim], period: Span) -> Set<Text> {
  claim every name: Text {
    result.has(name) == any each in claims { key(each.tenant) == name and has_day(each, period) }
  }

  var names = Set<Text>()
  for at, filed in claims {
    invariant every name: Text {
      names.has(name)
        == any each in claims[..at] { key(each.tenant) == name and has_day(each, period) }
    }

    if filed.tenancies.any(each => period.during(each) is not none) {
      names.add(key_of(filed.tenant))
    }
  }

  names
}
