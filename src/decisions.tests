import ./samples { cold_january, contested, filing, tenancy }

fn three_claims() -> List<Claim> {
  [
    contested(filing("C-1", "Ann", "1A")),
    contested(filing("C-2", "Bo", "1A")),
    filing("C-3", "Bo", "1A"),
  ]
}

fn complaints(later_rounds: [Decisions]) -> List<Text> {
  _ = docket_of(cold_january(100, 0, 100, three_claims(), later_rounds)) catch refusal {
    return refusal.problems.map(problem => problem.text())
  }

  []
}

// The ids of the claims that stand, with a question mark on those that are still contested.
fn ids_standing(round: Int, case: Case) -> List<Text> {
  claims = docket_of(case).standing(round, case)
  claims.map(each => if each.contested { "{each.id}?" } else { "{each.id}" })
}

test "every id that's unknown or isn't contested is named, even if its tenant is contested" {
  expect complaints([Decisions { upheld: ["C-1", "C2"] }, Decisions { rejected: ["C-3"] }]) == [
    "Round 2 decides claim C2, but no claim has that id.",
    "Round 3 decides claim C-3, which isn't contested.",
  ]
}

test "an id can't be decided twice, in one list, one round or two" {
  again = "decides claim c-1, which is already decided."
  expect complaints([Decisions { upheld: ["C-1", "c-1"] }]) == ["Round 2 {again}"]
  expect complaints([Decisions { upheld: ["C-1"], rejected: ["c-1"] }]) == ["Round 2 {again}"]
  expect complaints([Decisions { rejected: ["C-1"] }, Decisions { upheld: ["c-1"] }])
    == ["Round 3 {again}"]
}

test "a decision counts from its round on" {
  case = cold_january(100, 0, 100, three_claims(), [
    Decisions { upheld: [" c\u{2011}1"] },
    Decisions {},
    Decisions { rejected: ["C-2"] },
  ])
  expect ids_standing(1, case) == ["C-1?", "C-2?", "C-3"]
  expect ids_standing(each(2, 3), case) == ["C-1", "C-2?", "C-3"]
  expect ids_standing(4, case) == ["C-1", "C-3"]
}

test "an id means every claim entered under it, and is contested if any of them is" {
  claims = three_claims() + [filing("c-2", "Bo", "1A"), contested(filing("c-3", "Bo", "1A"))]
  case = cold_january(100, 0, 100, claims, [Decisions { upheld: ["C-3"], rejected: ["C-2"] }])
  expect ids_standing(2, case) == ["C-1?", "C-3", "c-3"]
}

test "a tenant's other claims stand only while one of them has a day in the plan" {
  for (tenancies, stays) in [
    ([tenancy("1A", to: "2024-12-31")], false),
    ([tenancy("1A", to: "2025-01-01")], true),
    ([tenancy("1A", "2025-12-31")], true),
    ([tenancy("1A", "2026-01-01")], false),
  ] {
    claims = [
      contested(filing("C-1", "Ann", "1A")),
      Claim { ..filing("C-2", "ANN", "1A"), tenancies },
      Claim { ..filing("C-3", "ann", "1A"), tenancies: [] },
    ]

    expect ids_standing(2, cold_january(100, 0, 100, claims, [Decisions { rejected: ["C-1"] }]))
        .join(" ")
      == if stays { "C-2 C-3" } else { "" }
  }
}

test "a round's decisions are given in the order and the spelling that they're asked for" {
  docket = docket_of(cold_january(100, 0, 100, three_claims(), [
    Decisions { upheld: ["c-2"], rejected: ["c-1"] },
  ]))
  expect docket.decided_in(2, ["C-1", "C-2", "C-3"]) == [
    Decision { claim_id: "C-1", outcome: :rejected, round: 2 },
    Decision { claim_id: "C-2", outcome: :upheld, round: 2 },
  ]
  expect docket.decided_in(each(1, 3), ["C-1", "C-2", "C-3"]) == []
}
