import ./case_file { Decisions }
import ./decisions { three_claims }
import ./samples { cold_january, contested, filing, tenancy }

// The ids of the claims that stand, with a question mark on those that are still contested.
fn ids_standing(round: Int, case: Case) -> List<Text> {
  claims = claims_in(round, case, decisions.docket_of(case))
  claims.map(each => if each.contested { "{each.id}?" } else { "{each.id}" })
}

test "a decision counts from its round on" {
  case = cold_january(100, 0, 100, three_claims(), [
    Decisions { upheld: [" c\u{2011}1"] },
    Decisions {},
    Decisions { rejected: ["C-2"] },
  ])
  expect ids_standing(1, case) == ["C-1?", "C-2?", "C-3"]
  expect ids_standing(each(2, 3), case) == ["C-1", "C-2?", "C-3"]
  expect ids_standing(4, case) == ["C-1", "C-3"]
}

test "an id means every claim entered under it, and is contested if any of them is" {
  claims = three_claims() + [filing("c-2", "Bo", "1A"), contested(filing("c-3", "Bo", "1A"))]
  case = cold_january(100, 0, 100, claims, [Decisions { upheld: ["C-3"], rejected: ["C-2"] }])
  expect ids_standing(2, case) == ["C-1?", "C-3", "c-3"]
}

test "a tenant's other claims stand only while one of them has a day in the plan" {
  for (tenancies, stays) in [
    ([tenancy("1A", to: "2024-12-31")], false),
    ([tenancy("1A", to: "2025-01-01")], true),
    ([tenancy("1A", "2025-12-31")], true),
    ([tenancy("1A", "2026-01-01")], false),
  ] {
    claims = [
      contested(filing("C-1", "Ann", "1A")),
      Claim { ..filing("C-2", "ANN", "1A"), tenancies },
      Claim { ..filing("C-3", "ann", "1A"), tenancies: [] },
    ]

    expect ids_standing(2, cold_january(100, 0, 100, claims, [Decisions { rejected: ["C-1"] }]))
        .join(" ")
      == if stays { "C-2 C-3" } else { "" }
  }
}
