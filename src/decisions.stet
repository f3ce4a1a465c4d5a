// Checks the decisions on contested claims, and looks them up by the claim's id.
import ./case_file { Case, Claim, Decisions, key, key_of }
import ./problems { Problem, Refusal }

pub type Outcome = upheld | rejected

pub data Decision { claim_id: Text, outcome: Outcome, round: Int }

// All of a case's decisions, by the key of the claim's id.
pub type Docket { by_id: Map<Text, Decision> }

// Whether the case has this decision, spelled just so.
pub spec fn is_entered(decision: Decision, later_rounds: [Decisions]) -> Bool {
  if decision.round < 2 or decision.round - 2 >= later_rounds.size { return false }
  lists = later_rounds[decision.round - 2]
  match decision.outcome {
    :upheld => any id in lists.upheld { id == decision.claim_id }
    :rejected => any id in lists.rejected { id == decision.claim_id }
  }
}

// Whether the claim was given that outcome in one of the rounds from `first` to `last`.
pub spec fn is_decided(filed: Claim, outcome: Outcome, first: Int, last: Int, case: Case) -> Bool {
  any decision: Decision {
    is_entered(decision, case.later_rounds)
      and key(decision.claim_id) == key(filed.id)
      and decision.outcome == outcome
      and first <= decision.round <= last
  }
}

// The docket has just the case's decisions, and each is on an id that's contested.
pub spec fn Docket.is_of(self, case: Case) -> Bool {
  (every decision: Decision {
    if is_entered(decision, case.later_rounds) { @by_id.get(key(decision.claim_id)) == decision }
  })
    and every id, decision in @by_id {
      id == key(decision.claim_id)
        and is_entered(decision, case.later_rounds)
        and any each in case.claims { each.contested and key(each.id) == id }
    }
}

// No id is listed twice, and each is that of a contested claim.
pub spec fn are_sound(case: Case) -> Bool {
  ids = case.later_rounds.flat_map(each => each.upheld + each.rejected)
  ids.all_distinct(id => key(id)) and every id in ids {
    any each in case.claims { each.contested and key(each.id) == key(id) }
  }
}

// Refuses an id that's unknown, isn't contested or is decided twice.
pub fn docket_of(case: Case) -> Docket fails Refusal {
  claim succeeds == are_sound(case)
  claim if succeeds { result.is_of(case) }

  var by_id = Map<Text, Decision>(), problems = List<Problem>()
  known = ids_of(case.claims)
  contested = contested_ids(case.claims)
  all = listed(case.later_rounds)
  for at, decision in all {
    invariant every id, each in by_id {
      id == key(each.claim_id) and all[..at].has(each) and contested.has(id)
    }

    invariant problems.is_empty()
      == (all[..at].all_distinct(each => key(each.claim_id))
        and every each in all[..at] { contested.has(key(each.claim_id)) })
    invariant if problems.is_empty() {
      every each in all[..at] { by_id.get(key(each.claim_id)) == each }
    }

    id = key_of(decision.claim_id)
    if not known.has(id) {
      problems.push(:unknown_claim(decision.claim_id, decision.round))
    } else if not contested.has(id) {
      problems.push(:not_contested(decision.claim_id, decision.round))
    } else if by_id.has(id) {
      problems.push(:decided_twice(decision.claim_id, decision.round))
    } else {
      by_id[id] = decision
    }
  }

  if not problems.is_empty() { fail Refusal { problems } }
  Docket { by_id }
}

fn ids_of(claims: [Claim]) -> Set<Text> {
  claim every id: Text {
    result.has(id) == any each in claims { key(each.id) == id }
  }

  Set.of(claims.map(each => key_of(each.id)))
}

pub fn contested_ids(claims: [Claim]) -> Set<Text> {
  claim every id: Text {
    result.has(id) == any each in claims { each.contested and key(each.id) == id }
  }

  ids_of(claims.filter(each => each.contested))
}

fn listed(later_rounds: [Decisions]) -> List<Decision> {
  spec ids = later_rounds.flat_map(each => each.upheld + each.rejected)

  claim every decision: Decision { result.has(decision) == is_entered(decision, later_rounds) }
  claim result.size == ids.size and every i, each in result { each.claim_id == ids[i] }

  var all = List<Decision>()
  for at, each in later_rounds {
    round = at + 2
    all.append(each.upheld.map(id => Decision { claim_id: id, outcome: :upheld, round }))
    all.append(each.rejected.map(id => Decision { claim_id: id, outcome: :rejected, round }))
  }

  all
}

pub spec fn Docket.entry(self, id: Text) -> Decision? { @by_id.get(id) }

// How the claim is decided, in whichever round that is.
pub fn Docket.decision_on(self, claim_id: Str) -> read Decision? {
  claim result == @entry(key(claim_id))

  @by_id.get(key_of(claim_id))
}

pub spec fn Docket.says(self, decision: Decision) -> Bool {
  @by_id.get(key(decision.claim_id)) is some(found)
    and found.outcome == decision.outcome
    and found.round == decision.round
}

// That round's decisions on these claims, in the order and the spelling of `claim_ids`.
pub fn Docket.decided_in(self, round: Int, claim_ids: [Text]) -> List<Decision> {
  claim every decision: Decision {
    result.has(decision)
      == (decision.round == round and claim_ids.has(decision.claim_id) and @says(decision))
  }

  var found = List<Decision>()
  for claim_id in claim_ids {
    if @decision_on(claim_id) is some(decision) and decision.round == round {
      found.push(Decision { claim_id, outcome: decision.outcome, round })
    }
  }

  found
}

pub spec fn Docket.ruling(self, round: Int, id: Text) -> Outcome? {
  if @by_id.get(id) is some(decision) and decision.round <= round { decision.outcome } else { none }
}

// How the claim was decided, if that was in this round or an earlier one.
pub fn Docket.outcome_by(self, round: Int, claim_id: Str) -> Outcome? {
  claim result == @ruling(round, key(claim_id))

  decision = try @decision_on(claim_id)
  if decision.round <= round { decision.outcome } else { none }
}

pub proof fn outcomes_are_entered(docket: Docket, round: Int, case: Case) {
  require docket.is_of(case)
  claim every filed: Claim {
    every outcome: Outcome {
      (docket.ruling(round, key(filed.id)) == outcome) == is_decided(filed, outcome, 2, round, case)
    }
  }
}
