// Lemmas for the claims in standing.stet.
part of standing

proof fn filters_combine(claims: [Claim], round: Int, case: Case) {
  claim identical(
    claims
      .filter(each => not is_decided(each, :rejected, 2, round, case))
      .filter(each => takes_part(each.tenant, round, case)),
    claims.filter(each => stands(each, round, case)),
  )

  if claims.size > 0 { filters_combine(claims[..claims.size - 1], round, case) }
}
