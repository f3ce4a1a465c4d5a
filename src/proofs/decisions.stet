// Lemmas for the claims in decisions.stet.
part of decisions

spec fn Docket.ruling(self, round: Int, id: Text) -> Outcome? {
  if @by_id.get(id) is some(decision) and decision.round <= round { decision.outcome } else { none }
}

proof fn outcomes_are_entered(docket: Docket, round: Int, case: Case) {
  require docket.is_of(case)
  claim every filed: Claim {
    every outcome: Outcome {
      (docket.ruling(round, key(filed.id)) == outcome) == is_decided(filed, outcome, 2, round, case)
    }
  }
}

proof fn filters_combine(claims: [Claim], round: Int, case: Case) {
  claim identical(
    claims
      .filter(each => not is_decided(each, :rejected, 2, round, case))
      .filter(each => takes_part(each.tenant, round, case)),
    claims.filter(each => stands(each, round, case)),
  )

  if claims.size > 0 { filters_combine(claims[..claims.size - 1], round, case) }
}
