import ./case_file { Claim }
import ./samples { date, filing, outage, severity, tenancy }

fn surveyed(outages: [Outage], claims: [Claim]) -> Survey {
  period = Span { from: date("2025-01-01"), to: date("2025-12-31") }
  survey(outages, merging.merge(claims, period), period, severity)
}

test "someone who moved has the hardship of each apartment while they lived there" {
  tenancies = [tenancy("1A", to: "2025-01-31"), tenancy("2b", "2025-02-01")]
  found = surveyed(
    [
      outage(:no_heat, "2025-01-01", "2025-02-28", ["1A"]),
      outage(:no_water, "2025-01-01", "2025-02-28", ["2B"]),
    ],
    [Claim { ..filing("1", "Ann", "1A"), tenancies }, filing("2", "Bo", "2B")],
  )

  point = hardship.parts_per_point
  expect found.hardships == [
    Hardship { parts: 14 * point, days_without_heat: 31, days_without_water: 28, days_shared: 28 },
    Hardship { parts: 12 * point, days_without_water: 59, days_shared: 28 },
  ]
}

test "apartments that are named on only one side are listed" {
  found = surveyed(
    [
      outage(:no_heat, "2025-01-01", "2025-01-31", ["1A", "2-B"]),
      outage(:no_heat, "2024-01-01", "2024-01-31", ["3C"]),
    ],
    [filing("1", "Ann", "1A"), filing("2", "Bo", "2B"), filing("3", "Cy", "3C")],
  )

  expect found.apartments_without_claims == ["2-B"]
  expect found.apartments_without_outages == ["2B", "3C"]
}
