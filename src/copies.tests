import ./case_file { Decisions, Label }
import ./samples { cold_january, contested, expense, filing, tenancy }

// The ids of each copy and of the claim that it copies, if Ann's C-1 is rejected. That has March
// 2025, the days before and after the plan, and receipt R-1.
fn copies_among(others: [Claim], upheld: [Label] = []) -> List<Text> {
  lost = Claim {
    ..contested(filing("C-1", "Ann", "1A", [expense("R-1", 5)])),
    tenancies: [
      tenancy("1A", to: "2024-12-31"),
      tenancy("1A", "2025-03-01", "2025-03-31"),
      tenancy("1A", "2026-01-01"),
    ],
  }

  case = cold_january(100, 0, 100, [lost] + others, [Decisions { upheld, rejected: ["c-1"] }])
  refuse(case, decisions.docket_of(case)) catch refusal {
    return refusal.problems.map(problem => {
      :uncontested_copy(id, rejected_id, 2) = problem else panic("that's another problem")
      "{id} copies {rejected_id}"
    })
  }

  []
}

test "one day of the plan in common makes a copy, and days outside the plan don't" {
  for (other, is_copy) in [
    (tenancy("1A", to: "2025-02-28"), false),
    (tenancy("1A", to: "2025-03-01"), true),
    (tenancy("1a", "2025-03-31"), true),
    (tenancy("1A", "2025-04-01"), false),
  ] {
    expect copies_among([Claim { ..filing("C-2", "ANN", "1A"), tenancies: [other] }]).join("")
      == if is_copy { "C-2 copies C-1" } else { "" }
  }
}

test "a receipt in common makes a copy, but nothing that another tenant claims does" {
  receipt_only = Claim { ..filing("C-2", "Ann", "1A", [expense("r-1", 5)]), tenancies: [] }
  expect copies_among([receipt_only]) == ["C-2 copies C-1"]
  expect copies_among([Claim { ..receipt_only, expenses: [expense("R-2", 5)] }]) == []
  expect copies_among([filing("C-2", "Bo", "1A", [expense("R-1", 5)])]) == []
}

test "a copy under a contested id is accepted, whether or not it's marked or decided" {
  again = filing("C-2", "Ann", "1A")
  expect copies_among([contested(again)]) == []
  expect copies_among([contested(again)], upheld: ["C-2"]) == []
  expect copies_among([again, contested(Claim { ..again, id: "c-2", tenancies: [] })]) == []
  expect copies_among([Claim { ..again, id: "C-1" }]) == []
}

test "an unmarked claim under a rejected id can be copied too, and each copy is named once" {
  june = Claim { ..filing("C-1", "Ann", "1A"), tenancies: [tenancy("1A", "2025-06-01")] }
  expect copies_among(["C-1", "C-3", "C-2", "C-3"].map(id => Claim { ..june, id }))
    == ["C-3 copies C-1", "C-2 copies C-1"]
}
