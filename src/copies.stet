// Finds the copies of rejected claims. A copy is another claim of the same tenant's that was never
// contested, and would bring back a day or a receipt that was rejected.
import time { Date }
import ./case_file { Case, Claim, key, key_of }
import ./decisions { Docket, is_decided }
import ./hardship { Span, period_of }
import ./merging
import ./problems { Problem, Refusal }

part proofs/copies

pub spec fn is_ever_rejected(filed: Claim, case: Case) -> Bool {
  is_decided(filed, :rejected, 2, case.later_rounds.size + 1, case)
}

pub spec fn has_contested_id(filed: Claim, case: Case) -> Bool {
  any each in case.claims { each.contested and key(each.id) == key(filed.id) }
}

pub spec fn claims_day(filed: Claim, date: Date, period: Span) -> Bool {
  period.has(date) and any each in filed.tenancies { merging.covers(each, date) }
}

pub spec fn claims_receipt(filed: Claim, id: Text) -> Bool {
  any each in filed.expenses { key(each.receipt) == id }
}

// They have a day of the plan or a receipt in common.
pub spec fn have_common_grounds(one: Claim, other: Claim, period: Span) -> Bool {
  (any date: Date {
    claims_day(one, date, period) and claims_day(other, date, period)
  }) or any id: Text { claims_receipt(one, id) and claims_receipt(other, id) }
}

// It would stand undecided, with a day or a receipt that its tenant had rejected.
pub spec fn is_copy(filed: Claim, case: Case) -> Bool {
  not has_contested_id(filed, case) and any lost in case.claims {
    is_ever_rejected(lost, case)
      and key(lost.tenant) == key(filed.tenant)
      and have_common_grounds(lost, filed, period_of(case.plan))
  }
}

pub spec fn rejections_hold(case: Case) -> Bool {
  every filed in case.claims { not is_copy(filed, case) }
}

// What one claim asks to be paid for: its days in the plan, and the keys of its receipts.
data Grounds { days: List<Span>, receipts: Set<Text> }

data Rejection { claim_id: Text, round: Int, grounds: Grounds }

// Refuses a case that has a copy, since only a caseworker knows whether it should stand.
pub fn refuse(case: Case, docket: Docket) fails Refusal {
  proved require docket.is_of(case)
  claim succeeds == rejections_hold(case)

  rejections = rejections_by_tenant(case, docket)
  contested = decisions.contested_ids(case.claims)
  var problems = List<Problem>()
  for at, filed in case.claims {
    invariant problems.is_empty() == every each in case.claims[..at] { not is_copy(each, case) }

    own = rejections.get(key_of(filed.tenant)) else continue
    if contested.has(key_of(filed.id)) { continue }

    grounds = grounds_of(filed, period_of(case.plan))
    prove every each in own {
      every lost in case.claims {
        if each.grounds.are_of(lost, period_of(case.plan)) {
          each.grounds.share_day_or_receipt(grounds)
            == have_common_grounds(lost, filed, period_of(case.plan))
        }
      }
    }

    if own.first_where(each => each.grounds.are_repeated_in(grounds)) is some(lost) {
      problems.push_unique(:uncontested_copy(filed.id, lost.claim_id, lost.round))
    }
  }

  if not problems.is_empty() { fail Refusal { problems } }
}

fn rejections_by_tenant(case: Case, docket: Docket) -> Map<Text, List<Rejection>> {
  proved require docket.is_of(case)
  claim are_rejections_in(result, case.claims, case)

  var found = Map<Text, List<Rejection>>()
  for at, filed in case.claims {
    invariant are_rejections_in(found, case.claims[..at], case)

    if docket.decision_on(filed.id) is some(decision) and decision.outcome == :rejected {
      grounds = grounds_of(filed, period_of(case.plan))
      edit own = found.get_or_insert(key_of(filed.tenant), [])
      own.push(Rejection { claim_id: filed.id, round: decision.round, grounds })
    }
  }

  found
}

fn grounds_of(filed: Claim, period: Span) -> Grounds {
  claim result.are_of(filed, period)

  Grounds {
    days: filed.tenancies.filter_map(each => period.during(each)),
    receipts: Set.of(filed.expenses.map(each => key_of(each.receipt))),
  }
}

// One day or one receipt is enough.
fn Grounds.are_repeated_in(self, other: Grounds) -> Bool {
  claim result == @share_day_or_receipt(other)

  @receipts.has_any(other.receipts)
    or @days.any(one => other.days.any(each => one.overlap(each.from, each.to) is not none))
}
