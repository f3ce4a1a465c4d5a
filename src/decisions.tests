import ./samples { cold_january, contested, filing }

pub fn three_claims() -> List<Claim> {
  [
    contested(filing("C-1", "Ann", "1A")),
    contested(filing("C-2", "Bo", "1A")),
    filing("C-3", "Bo", "1A"),
  ]
}

fn complaints(later_rounds: [Decisions]) -> List<Text> {
  _ = docket_of(cold_january(100, 0, 100, three_claims(), later_rounds)) catch refusal {
    return refusal.problems.map(problem => problem.text())
  }

  []
}

test "every id that's unknown or isn't contested is named, even if its tenant is contested" {
  expect complaints([Decisions { upheld: ["C-1", "C2"] }, Decisions { rejected: ["C-3"] }]) == [
    "Round 2 decides claim C2, but no claim has that id.",
    "Round 3 decides claim C-3, which isn't contested.",
  ]
}

test "an id can't be decided twice, in one list, one round or two" {
  again = "decides claim c-1, which is already decided."
  expect complaints([Decisions { upheld: ["C-1", "c-1"] }]) == ["Round 2 {again}"]
  expect complaints([Decisions { upheld: ["C-1"], rejected: ["c-1"] }]) == ["Round 2 {again}"]
  expect complaints([Decisions { rejected: ["C-1"] }, Decisions { upheld: ["c-1"] }])
    == ["Round 3 {again}"]
}

test "a round's decisions are given in the order and the spelling that they're asked for" {
  docket = docket_of(cold_january(100, 0, 100, three_claims(), [
    Decisions { upheld: ["c-2"], rejected: ["c-1"] },
  ]))
  expect docket.decided_in(2, ["C-1", "C-2", "C-3"]) == [
    Decision { claim_id: "C-1", outcome: :rejected, round: 2 },
    Decision { claim_id: "C-2", outcome: :upheld, round: 2 },
  ]
  expect docket.decided_in(each(1, 3), ["C-1", "C-2", "C-3"]) == []
}
