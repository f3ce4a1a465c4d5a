import ./samples { expense, filing, tenancy, year_2025 }

fn merged(claims: [Claim]) -> List<Tenant> { merge(claims, year_2025()) }

fn complaints(claims: [Claim]) -> List<Text> {
  _ = merged(claims) catch refusal { return refusal.problems.map(problem => problem.text()) }
  []
}

fn ann_in(tenancies: [Tenancy]) -> Claim { Claim { ..filing("1", "Ann", "1A"), tenancies } }

test "one tenant's claims become one, with each receipt once" {
  tenants = merged([
    filing("1", "Ann Lee", "1A", [expense("R1", 10), expense("R1", 10)]),
    filing("2", " ann  LEE", "1a", [expense("r1", 10), expense("R2", 5)]),
  ])

  expect tenants.map(tenant => tenant.name) == ["Ann Lee"]
  expect tenants[0].claim_ids == ["1", "2"]
  expect tenants[0].stays.size == 1
  expect tenants[0].receipts.map(receipt => receipt.share.units) == [1000, 500]
}

test "an uncontested duplicate doesn't get around a contest" {
  claims = [Claim { ..filing("1", "Ann", "1A"), contested: true }, filing("2", "Ann", "1A")]
  expect merged(claims)[0].is_contested
  expect merged(claims.reversed())[0].is_contested
}

test "stays that touch are joined, and gaps and moves are kept" {
  ann = ann_in([
    tenancy("2B", "2025-08-01"),
    tenancy("1A", "2025-02-01", "2025-03-31"),
    tenancy("1A", "2025-02-05", "2025-02-06"),
    tenancy("1A", "2024-01-01", "2025-01-31"),
    tenancy("1A", "2025-04-02", "2025-07-31"),
  ])

  expect merged([ann])[0].stays.map(stay => "{stay.apartment} {stay.span.from} {stay.span.to}")
    == ["1A 2025-01-01 2025-03-31", "1A 2025-04-02 2025-07-31", "2B 2025-08-01 2025-12-31"]
}

test "a receipt that several tenants hand in is split among them" {
  claims = ["Cy", "Ann", "Bo"].map(name => filing(name, name, "1A", [expense("R1", 100)]))
  expect merged(claims).map(tenant => "{tenant.name} {tenant.receipts[0].share}")
    == ["Ann 33.34", "Bo 33.33", "Cy 33.33"]
}

test "nobody lives in two apartments on one day" {
  expect complaints([ann_in([tenancy("1A", to: "2025-03-01"), tenancy("2B", "2025-03-01")])]) == [
    "Ann is in apartment 1A and also in 2B on 2025-03-01. End one tenancy before the other begins.",
  ]
}

test "a tenant has to have lived there during the plan's period" {
  expect merged([ann_in([tenancy("1A", to: "2025-01-01")])]).size == 1
  for tenancies in [[tenancy("1A", to: "2024-12-31")], [tenancy("1A", "2026-01-01")]] {
    expect merged([ann_in(tenancies)]) fails Refusal { problems: [:no_tenancy("Ann")] }
  }
}

test "all the contradictions are reported together" {
  claims = [
    filing("1", "Ann", "1A", [expense("R1", 10)]),
    filing("1", "Bo", "1A", [expense("R1", 1200)]),
    Claim { ..filing("2", "Ann", "1A"), household: "Bo" },
  ]

  expect complaints(claims) == [
    "Claim 1 is entered for more than one tenant.",
    "Receipt R1 is entered as $10.00 and also as $1,200.00. "
      + "Enter its whole amount on each claim, or give different receipts different ids.",
    "Ann is in household Ann and also in Bo. If these are two people, tell their names apart.",
  ]
}
