// Finds the entries that have no day between the plan's dates. They count for nothing, which may be
// right, but it's also how a mistyped year shows up.
import ../case_file { Case, Outage, Tenancy }
import ../hardship { Span }

pub type Stray = outage(Outage) | tenancy(Tenancy, claim_id: Text)

// Returns the outages and then the tenancies, in the order that they were entered.
pub fn find(case: Case, period: Span) -> List<Stray> {
  var found = List<Stray>()
  for each in case.outages {
    if period.overlap(each.from, each.to) is none { found.push(:outage(each)) }
  }

  for filed in case.claims {
    for each in filed.tenancies {
      if period.during(each) is none { found.push(:tenancy(each, filed.id)) }
    }
  }

  found
}
