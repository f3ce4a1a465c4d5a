import ./case_file { Claim, Severity }
import ./samples { alder_street, cold_january, date, expense, filing, outage, tenancy }

// Each tenant's name, what they're paid and what's held back, or else the problems.
fn outcome(case: Case) -> List<Text> {
  distribution = divide(case) catch refusal { return refusal.problems.map(each => each.text()) }
  distribution.households.flat_map(awards => {
    awards.map(award => "{award.tenant.name} {award.paid()} {award.held_back()}")
  })
}

// Worked by hand. The Alvarezes have 26.5 and 16.5 points, and divide the $11,085.80 that the cap
// leaves after their expenses. Okafor's 0.8 points are raised to the minimum. Brooks and Chen each
// get $60.25 for the heater, and their 15 and 5 points share the last $10,879.50.
test "the example" {
  expect outcome(alder_street()) == [
    "Luis Alvarez 4253.85 0.00",
    "Maria Alvarez 7746.15 0.00",
    "Dana Brooks 8219.88 0.00",
    "Wei Chen 0.00 2780.12",
    "Sam Okafor 1000.00 0.00",
  ]
}

test "more claimants in one apartment take nothing from another" {
  claims = [filing("1", "Ann", "1A"), filing("2", "Bo", "1A"), filing("3", "Cy", "2B")]
  expect outcome(cold_january(100, 0, 100, claims))
    == ["Ann 25.00 0.00", "Bo 25.00 0.00", "Cy 50.00 0.00"]
}

test "a household has one cap, however it's spelled and wherever its members live" {
  claims = [
    Claim { ..filing("1", "Ann", "1A"), household: "Lee" },
    filing("2", "Bo", "2B"),
    Claim { ..filing("3", "Cy", "2B"), household: "LEE " },
  ]

  expect outcome(cold_january(100, 0, 60, claims))
    == ["Bo 40.00 0.00", "Ann 40.00 0.00", "Cy 20.00 0.00"]
}

test "a contested claim's expenses and share are all held back" {
  ann = Claim { ..filing("1", "Ann", "1A", [expense("R1", 20)]), contested: true }
  expect outcome(cold_january(100, 0, 100, [ann, filing("2", "Bo", "2B")]))
    == ["Ann 0.00 60.00", "Bo 40.00 0.00"]
}

test "filing again under a name that's typed another way gets nothing, and evades no contest" {
  (first, second) = each(
    ("Pat O'Dell", "Pat O\u{2018}Dell"),
    ("Pat O'Dell", "Pat O\u{2bc}Dell"),
    ("Pat O'Dell", "Pat O\u{b4}Dell"),
    ("Ali Yılmaz", "ALI YILMAZ"),
    ("Jo Day-Lee", "Jo Day\u{2011}Lee"),
  )

  contested = Claim { ..filing("1", first, "1A"), contested: true }
  claims = [contested, filing("2", second, "1A"), filing("3", "Zoe", "1A")]
  expect outcome(cold_january(90, 0, 90, claims)) == ["{first} 0.00 45.00", "Zoe 45.00 0.00"]
}

test "a short fund repays everyone the same fraction, if that leaves them under the cap" {
  ann = filing("1", "Ann", "1A", [expense("R1", 300)])
  bo = filing("2", "Bo", "2B", [expense("R2", 100)])
  cap: Money = each(75, 100, 1000)
  expect outcome(cold_january(100, 0, cap, [ann, bo])) == ["Ann 75.00 0.00", "Bo 25.00 0.00"]

  // A fifth of each one's expenses is enough for the minimum.
  cy = Claim { ..filing("3", "Cy", "1A", [expense("R3", 50)]), household: "Ann" }
  expect outcome(cold_january(90, 10, cap, [ann, bo, cy]))
    == ["Ann 60.00 0.00", "Cy 10.00 0.00", "Bo 20.00 0.00"]
}

test "minimums that the fund can't afford are reported" {
  claims = [filing("1", "Ann", "1A", [expense("R1", 70)]), filing("2", "Bo", "2B")]
  expect outcome(cold_january(100, 30.01, 100, claims)) == [
    "The fund can't afford the minimum awards. Raising everyone to the minimum takes $30.01, "
      + "and only $30.00 is left after expenses.",
  ]
}

test "minimums that the cap can't hold are reported" {
  claims = [filing("1", "Ann", "1A"), Claim { ..filing("2", "Bo", "1A"), household: "Ann" }]
  expect outcome(cold_january(60, 30, 60, claims)) == ["Ann 30.00 0.00", "Bo 30.00 0.00"]
  expect outcome(cold_january(60, 30, 59.99, claims))
    == ["The minimum awards in household Ann come to $60.00, which is above the cap of $59.99."]
}

test "money that nobody may receive is reported" {
  reason = "can't be awarded, since no household with hardship points has room under the cap."
  expect outcome(cold_january(100, 0, 60, [filing("1", "Ann", "1A")]))
    == ["$40.00 of the fund {reason}"]
  expect outcome(cold_january(100, 0, 60, [])) == ["$100.00 of the fund {reason}"]
}

test "the largest amounts are divided exactly, or refused" {
  most: Money = Dollars.units(Int.max_value())
  claims = [filing("1", "Ann", "1A"), filing("2", "Bo", "2B")]
  expect outcome(cold_january(most, 1, most, claims))
    == ["Ann 46116860184273879.04 0.00", "Bo 46116860184273879.03 0.00"]
  expect divide(cold_january(most, most, most, claims)) fails Refusal { problems: [:too_large] }

  var case = cold_january(most, 0, most, claims)
  case.plan.points_per_month = Severity {
    no_heat: 4_000_000_000,
    no_water: 0,
    no_heat_or_water: 4_000_000_000,
  }

  expect outcome(case)[0] == "Ann 46116860184273879.04 0.00"
  case.outages.push(outage(:no_heat, "2025-02-01", "2025-02-28"))
  expect divide(case) fails Refusal { problems: [:too_large] }
}

test "a tenant who never lived there, and a case that's too large, are explained" {
  gone = Claim { ..filing("1", "Ann", "1A"), tenancies: [tenancy("1A", to: "2024-12-31")] }
  expect outcome(cold_january(100, 0, 100, [gone]))
    == ["Ann has no tenancy between the plan's dates. Correct the dates or remove the claim."]

  most: Money = Dollars.units(Int.max_value())
  hoarder = filing("1", "Ann", "1A", [expense("R1", most), expense("R2", 0.01)])
  expect outcome(cold_january(100, 0, 100, [hoarder]))
    == ["The expenses, minimums or points add up to more than can be counted exactly."]
}

test "the first and the last dates of the calendar count like any others" {
  (from, to) = each(("0000-01-01", "0000-01-31"), ("9999-12-01", "9999-12-31"))
  var case = cold_january(100, 0, 100, ["Ann", "Bo"].map(name => {
    Claim { ..filing(name, name, "1A"), tenancies: [tenancy("1A", "0000-01-01")] }
  }))

  case.plan = Plan { ..case.plan, from: date("0000-01-01"), to: date("9999-12-31") }
  case.outages = [outage(:no_heat, from, to)]
  expect divide(case).awards().map(award => "{award.points()} {award.paid()}")
    == ["5.00 50.00", "5.00 50.00"]
}
