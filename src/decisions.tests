import ./case_file { Label, Plan }
import ./samples { contested, date, expense, filing, severity, tenancy }

fn case_with(claims: [Claim], later_rounds: [Decisions]) -> Case {
  plan = Plan {
    fund: 100,
    minimum_award: 0,
    household_cap: 100,
    from: date("2025-01-01"),
    to: date("2025-12-31"),
    points_per_month: severity,
  }

  Case { title: "Test", plan, outages: [], claims, later_rounds }
}

fn three_claims() -> List<Claim> {
  [
    contested(filing("C-1", "Ann", "1A")),
    contested(filing("C-2", "Bo", "1A")),
    filing("C-3", "Bo", "1A"),
  ]
}

fn complaints(later_rounds: [Decisions]) -> List<Text> {
  _ = docket_of(case_with(three_claims(), later_rounds)) catch refusal {
    return refusal.problems.map(problem => problem.text())
  }

  []
}

// The ids of the claims that stand, with a question mark on those that are still contested.
fn ids_standing(round: Int, case: Case) -> List<Text> {
  claims = docket_of(case).standing(round, case)
  claims.map(each => if each.contested { "{each.id}?" } else { "{each.id}" })
}

test "every id that's unknown or isn't contested is named, even if its tenant is contested" {
  expect complaints([Decisions { upheld: ["C-1", "C2"] }, Decisions { rejected: ["C-3"] }]) == [
    "Round 2 decides claim C2, but no claim has that id.",
    "Round 3 decides claim C-3, which isn't contested.",
  ]
}

test "an id can't be decided twice, in one list, one round or two" {
  again = "decides claim c-1, which is already decided."
  expect complaints([Decisions { upheld: ["C-1", "c-1"] }]) == ["Round 2 {again}"]
  expect complaints([Decisions { upheld: ["C-1"], rejected: ["c-1"] }]) == ["Round 2 {again}"]
  expect complaints([Decisions { rejected: ["C-1"] }, Decisions { upheld: ["c-1"] }])
    == ["Round 3 {again}"]
}

test "a decision counts from its round on" {
  case = case_with(three_claims(), [
    Decisions { upheld: [" c\u{2011}1"] },
    Decisions {},
    Decisions { rejected: ["C-2"] },
  ])
  expect ids_standing(1, case) == ["C-1?", "C-2?", "C-3"]
  expect ids_standing(each(2, 3), case) == ["C-1", "C-2?", "C-3"]
  expect ids_standing(4, case) == ["C-1", "C-3"]
}

test "an id means every claim entered under it, and is contested if any of them is" {
  claims = three_claims() + [filing("c-2", "Bo", "1A"), contested(filing("c-3", "Bo", "1A"))]
  case = case_with(claims, [Decisions { upheld: ["C-3"], rejected: ["C-2"] }])
  expect ids_standing(2, case) == ["C-1?", "C-3", "c-3"]
}

test "a tenant's other claims stand only while one of them has a day in the plan" {
  for (tenancies, stays) in [
    ([tenancy("1A", to: "2024-12-31")], false),
    ([tenancy("1A", to: "2025-01-01")], true),
    ([tenancy("1A", "2025-12-31")], true),
    ([tenancy("1A", "2026-01-01")], false),
  ] {
    claims = [
      contested(filing("C-1", "Ann", "1A")),
      Claim { ..filing("C-2", "ANN", "1A"), tenancies },
      Claim { ..filing("C-3", "ann", "1A"), tenancies: [] },
    ]

    expect ids_standing(2, case_with(claims, [Decisions { rejected: ["C-1"] }])).join(" ")
      == if stays { "C-2 C-3" } else { "" }
  }
}

test "a round's decisions are given in the order and the spelling that they're asked for" {
  docket = docket_of(case_with(three_claims(), [Decisions { upheld: ["c-2"], rejected: ["c-1"] }]))
  expect docket.decided_in(2, ["C-1", "C-2", "C-3"]) == [
    Decision { claim_id: "C-1", outcome: :rejected, round: 2 },
    Decision { claim_id: "C-2", outcome: :upheld, round: 2 },
  ]
  expect docket.decided_in(each(1, 3), ["C-1", "C-2", "C-3"]) == []
}

// The ids of each copy and of the claim that it copies, if Ann's C-1 is rejected. That has March
// 2025, the days before and after the plan, and receipt R-1.
fn copies_among(others: [Claim], upheld: [Label] = []) -> List<Text> {
  lost = Claim {
    ..contested(filing("C-1", "Ann", "1A", [expense("R-1", 5)])),
    tenancies: [
      tenancy("1A", to: "2024-12-31"),
      tenancy("1A", "2025-03-01", "2025-03-31"),
      tenancy("1A", "2026-01-01"),
    ],
  }

  case = case_with([lost] + others, [Decisions { upheld, rejected: ["c-1"] }])
  docket_of(case).refuse_copies(case) catch refusal {
    return refusal.problems.map(problem => {
      :uncontested_copy(id, rejected_id, 2) = problem else panic("that's another problem")
      "{id} copies {rejected_id}"
    })
  }

  []
}

test "one day of the plan in common makes a copy, and days outside the plan don't" {
  for (other, is_copy) in [
    (tenancy("1A", to: "2025-02-28"), false),
    (tenancy("1A", to: "2025-03-01"), true),
    (tenancy("1a", "2025-03-31"), true),
    (tenancy("1A", "2025-04-01"), false),
  ] {
    expect copies_among([Claim { ..filing("C-2", "ANN", "1A"), tenancies: [other] }]).join("")
      == if is_copy { "C-2 copies C-1" } else { "" }
  }
}

test "a receipt in common makes a copy, but nothing that another tenant claims does" {
  receipt_only = Claim { ..filing("C-2", "Ann", "1A", [expense("r-1", 5)]), tenancies: [] }
  expect copies_among([receipt_only]) == ["C-2 copies C-1"]
  expect copies_among([Claim { ..receipt_only, expenses: [expense("R-2", 5)] }]) == []
  expect copies_among([filing("C-2", "Bo", "1A", [expense("R-1", 5)])]) == []
}

test "a copy under a contested id is accepted, whether or not it's marked or decided" {
  again = filing("C-2", "Ann", "1A")
  expect copies_among([contested(again)]) == []
  expect copies_among([contested(again)], upheld: ["C-2"]) == []
  expect copies_among([again, contested(Claim { ..again, id: "c-2", tenancies: [] })]) == []
  expect copies_among([Claim { ..again, id: "C-1" }]) == []
}

test "an unmarked claim under a rejected id can be copied too, and each copy is named once" {
  june = Claim { ..filing("C-1", "Ann", "1A"), tenancies: [tenancy("1A", "2025-06-01")] }
  expect copies_among(["C-1", "C-3", "C-2", "C-3"].map(id => Claim { ..june, id }))
    == ["C-3 copies C-1", "C-2 copies C-1"]
}
