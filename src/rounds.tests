import ./case_file { Claim, Decisions, Label }
import ./samples { cold_january, contested, expense, filing, tenancy }

fn uphold(id: Label) -> Decisions { Decisions { upheld: [id] } }

fn reject(id: Label) -> Decisions { Decisions { rejected: [id] } }

fn short(amount: Money) -> Text { "{amount.text().without_trailing_zeros()}" }

// A line for each later round, with what each tenant was paid before, is paid now and has held
// back.
fn outcome(case: Case) -> List<Text> {
  divide(case).later.map(round => {
    accounts = round.accounts().map(each => {
      amounts = [each.paid_before, each.pay_now(), each.held_back()]
      "{each.tenant.name} {amounts.map(amount => short(amount)).join("/")}"
    })

    "{accounts.join(", ")}, court {short(round.held_for_court)}"
  })
}

test "upholding a claim pays just its holdback, and a round that decides nothing pays nothing" {
  claims = [contested(filing("1", "Ann", "1A")), filing("2", "Bo", "2B")]
  expect outcome(cold_january(100, 0, 100, claims, [Decisions {}, uphold("1"), Decisions {}])) == [
    "Ann 0/0/50, Bo 50/0/0, court 0",
    "Ann 0/50/0, Bo 50/0/0, court 0",
    "Ann 50/0/0, Bo 50/0/0, court 0",
  ]
}

test "a rejected claim's days and receipts go to whoever else claimed them" {
  claims = [
    contested(filing("1", "Ann", "1A", [expense("R1", 20)])),
    filing("2", "Bo", "1A", [expense("R1", 20)]),
    filing("3", "Cy", "2B"),
  ]

  expect outcome(cold_january(100, 0, 100, claims, [reject("1")]))
    == ["Ann 0/0/0, Bo 30/30/0, Cy 40/0/0, court 0"]
}

test "a tenant waits for their last contested claim" {
  claims = [
    contested(filing("1", "Ann", "1A")),
    contested(filing("2", "Ann", "1A")),
    filing("3", "Bo", "2B"),
  ]

  expect outcome(cold_january(100, 0, 100, claims, [uphold("1"), reject("2")]))
    == ["Ann 0/0/50, Bo 50/0/0, court 0", "Ann 0/50/0, Bo 50/0/0, court 0"]
}

test "a tenant whose claim is rejected falls no lower than the plan's minimum" {
  claims = [
    contested(Claim { ..filing("1", "Ann", "1A"), tenancies: [tenancy("1A", to: "2025-05-31")] }),
    Claim { ..filing("2", "Ann", "1A"), tenancies: [tenancy("1A", "2025-06-01")] },
    filing("3", "Bo", "2B"),
  ]

  expect outcome(cold_january(100, 10, 100, claims, [reject("1")]))
    == ["Ann 0/10/0, Bo 50/40/0, court 0"]
}

test "a tenant who drops out gets nothing on their other claims, however those are decided" {
  receipts = [expense("R1", 20)]
  claims = [
    contested(filing("1", "Ann", "1A")),
    contested(Claim { ..filing("2", "Ann", "1A", receipts), tenancies: [] }),
    filing("3", "Bo", "2B", receipts),
    filing("4", "Cy", "3C"),
  ]

  expect outcome(cold_january(110, 5, 110, claims, [reject("1"), each(uphold("2"), reject("2"))]))
    == ["Ann 0/0/0, Bo 40/25/0, Cy 30/15/0, court 0", "Ann 0/0/0, Bo 65/0/0, Cy 45/0/0, court 0"]
}

test "money that's held for the court is divided again" {
  claims = [
    contested(filing("1", "Ann", "1A")),
    contested(filing("2", "Bo", "2B", [expense("R1", 30)])),
    filing("3", "Cy", "No outages", [expense("R1", 30)]),
  ]

  expect outcome(cold_january(100, 0, 60, claims, [reject("1"), reject("2")]))
    == ["Ann 0/0/0, Bo 0/0/60, Cy 15/0/0, court 25", "Ann 0/0/0, Bo 0/0/0, Cy 15/15/0, court 70"]
}

test "if everyone drops out, the whole fund is held for the court" {
  expect outcome(cold_january(100, 10, 100, [contested(filing("1", "Ann", "1A"))], [reject("1")]))
    == ["Ann 0/0/0, court 100"]
}

fn with_smallest(smallest_payment: Money, decisions: Decisions = Decisions {}) -> Decisions {
  Decisions { ..decisions, smallest_payment }
}

// Ann's claim is contested, and Bo and Cy are paid in round 1.
fn three_neighbors() -> List<Claim> {
  [contested(filing("1", "Ann", "1A")), filing("2", "Bo", "2B"), filing("3", "Cy", "3C")]
}

test "a payment under the smallest is held for the court, and one of just that amount is made" {
  expect outcome(cold_january(90, 0, 90, three_neighbors(), [with_smallest(15.01, reject("1"))]))
    == ["Ann 0/0/0, Bo 30/0/0, Cy 30/0/0, court 30"]
  expect outcome(cold_january(90, 0, 90, three_neighbors(), [with_smallest(15, reject("1"))]))
    == ["Ann 0/0/0, Bo 30/15/0, Cy 30/15/0, court 0"]
}

test "skipped money joins what the caps leave over, and waits for a round that will send it" {
  rounds = [with_smallest(25, reject("1")), with_smallest(11), Decisions {}]
  expect outcome(cold_january(90, 0, 40, three_neighbors(), rounds)) == [
    "Ann 0/0/0, Bo 30/0/0, Cy 30/0/0, court 30",
    "Ann 0/0/0, Bo 30/0/0, Cy 30/0/0, court 30",
    "Ann 0/0/0, Bo 30/10/0, Cy 30/10/0, court 10",
  ]
}

test "a small holdback still grows, and is paid in full when the claim is upheld" {
  var claims = three_neighbors()
  claims[1].contested = true
  rounds = [with_smallest(1000, reject("1")), with_smallest(1000, uphold("2"))]
  expect outcome(cold_january(90, each(0, 10), 90, claims, rounds))
    == ["Ann 0/0/0, Bo 0/0/45, Cy 30/0/0, court 15", "Ann 0/0/0, Bo 0/45/0, Cy 30/0/0, court 15"]

  both = with_smallest(1000, Decisions { upheld: ["2"], rejected: ["1"] })
  expect outcome(cold_january(90, each(0, 10), 90, claims, [both]))
    == ["Ann 0/0/0, Bo 0/45/0, Cy 30/0/0, court 15"]
}

test "a tenant who loses one claim is skipped only if the plan has no minimum" {
  claims = three_neighbors() + [contested(filing("4", "Ann", "1A"))]
  rounds = [with_smallest(50, Decisions { upheld: ["4"], rejected: ["1"] })]
  expect outcome(cold_january(90, 0.01, 90, claims, rounds))
    == ["Ann 0/30/0, Bo 30/0/0, Cy 30/0/0, court 0"]
  expect outcome(cold_january(90, 0, 90, claims, rounds))
    == ["Ann 0/0/0, Bo 30/0/0, Cy 30/0/0, court 30"]
}

test "a first payment that was skipped is kept, and may be skipped again" {
  claims = three_neighbors() + [contested(filing("4", "Ann", "1A"))]
  first = with_smallest(50, Decisions { upheld: ["4"], rejected: ["1"] })
  expect outcome(cold_january(90, 0, 90, claims, [first, with_smallest(50), Decisions {}])) == [
    "Ann 0/0/0, Bo 30/0/0, Cy 30/0/0, court 30",
    "Ann 0/0/0, Bo 30/0/0, Cy 30/0/0, court 30",
    "Ann 0/30/0, Bo 30/0/0, Cy 30/0/0, court 0",
  ]
}

test "a tenant keeps round 1's spellings when the claim that gave them is rejected" {
  claims = [contested(filing("1", "Ann Lee", "1A")), contested(filing("2", "ANN LEE", "1a"))]
  account = divide(cold_january(100, 0, 100, claims, [reject("1")])).later[0].accounts()[0]
  expect (account.tenant.name, account.tenant.household) == ("Ann Lee", "Lee")
  expect (account.claim_ids, account.tenant.claim_ids) == (["1", "2"], ["2"])
}

test "a wrong decision, or a round 1 that can't be divided, refuses the case" {
  claims = [contested(filing("1", "Ann", "1A"))]
  expect divide(cold_january(100, 0, 100, claims, [uphold("1"), reject("2")])) fails Refusal {
    problems: [:unknown_claim("2", 3)],
  }

  expect divide(cold_january(100, 0, 60, claims, [uphold("1")])) fails Refusal {
    problems: [:unspent(40)],
  }
}
