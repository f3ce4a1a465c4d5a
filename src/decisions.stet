// Checks the decisions on contested claims, and works out which claims stand in each round.
import ./case_file { Case, Claim, Decisions, key_of }
import ./hardship { Span }
import ./problems { Problem, Refusal }

pub type Outcome = upheld | rejected

pub data Decision { claim_id: Text, outcome: Outcome, round: Int }

// All of a case's decisions, by the key of the claim's id.
pub type Docket { by_id: Map<Text, Decision> }

// Refuses an id that's unknown, isn't contested or is decided twice.
pub fn docket_of(case: Case) -> Docket fails Refusal {
  var by_id = Map<Text, Decision>(), problems = List<Problem>()
  known = ids_of(case.claims)
  contested = ids_of(case.claims.filter(each => each.contested))
  for decision in listed(case.later_rounds) {
    id = key_of(decision.claim_id)
    if not known.has(id) {
      problems.push(:unknown_claim(decision.claim_id, decision.round))
    } else if not contested.has(id) {
      problems.push(:not_contested(decision.claim_id, decision.round))
    } else if by_id.has(id) {
      problems.push(:decided_twice(decision.claim_id, decision.round))
    } else {
      by_id[id] = decision
    }
  }

  if not problems.is_empty() { fail Refusal { problems } }
  Docket { by_id }
}

fn ids_of(claims: [Claim]) -> Set<Text> { Set.of(claims.map(each => key_of(each.id))) }

fn listed(later_rounds: [Decisions]) -> List<Decision> {
  var all = List<Decision>()
  for at, each in later_rounds {
    round = at + 2
    all.append(each.upheld.map(id => Decision { claim_id: id, outcome: :upheld, round }))
    all.append(each.rejected.map(id => Decision { claim_id: id, outcome: :rejected, round }))
  }

  all
}

// That round's decisions on these claims, in the order and the spelling of `claim_ids`.
pub fn Docket.decided_in(self, round: Int, claim_ids: [Text]) -> List<Decision> {
  var found = List<Decision>()
  for claim_id in claim_ids {
    if @by_id.get(key_of(claim_id)) is some(decision) and decision.round == round {
      found.push(Decision { claim_id, outcome: decision.outcome, round })
    }
  }

  found
}

// The claims that take part in that round. An upheld one is no longer contested, and a rejected one
// is left out. So are all the claims of a tenant who has no day left in the period.
pub fn Docket.standing(self, round: Int, claims: [Claim], period: Span) -> List<Claim> {
  var kept = List<Claim>()
  for each in claims {
    match @outcome_by(round, each.id) {
      none => kept.push(each)
      some(:upheld) => kept.push(Claim { ..each, contested: false })
      some(:rejected) => {}
    }
  }

  staying = Set.of(kept.filter(each => has_day(each, period)).map(each => key_of(each.tenant)))
  kept.retain(each => staying.has(key_of(each.tenant)))
  kept
}

// How the claim was decided, if that was in this round or an earlier one.
fn Docket.outcome_by(self, round: Int, claim_id: Str) -> Outcome? {
  decision = try @by_id.get(key_of(claim_id))
  if decision.round <= round { decision.outcome } else { none }
}

fn has_day(filed: Claim, period: Span) -> Bool {
  filed.tenancies.any(each => period.overlap(each.from, each.to else period.to) is not none)
}
