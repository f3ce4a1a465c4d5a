import ./case_file { Claim }
import ./samples { filing, outage, severity, tenancy, year_2025 }

fn surveyed(outages: [Outage], claims: [Claim]) -> List<Hardship> {
  period = year_2025()
  survey(outages, merging.merge(claims, period), period, severity)
}

test "someone who moved has the hardship of each apartment while they lived there" {
  tenancies = [tenancy("1A", to: "2025-01-31"), tenancy("2b", "2025-02-01")]
  found = surveyed(
    [
      outage(:no_heat, "2025-01-01", "2025-02-28", ["1A"]),
      outage(:no_water, "2025-01-01", "2025-02-28", ["2B"]),
    ],
    [Claim { ..filing("1", "Ann", "1A"), tenancies }, filing("2", "Bo", "2B")],
  )

  point = hardship.parts_per_point
  expect found == [
    Hardship { parts: 14 * point, days_without_heat: 31, days_without_water: 28, days_shared: 28 },
    Hardship { parts: 12 * point, days_without_water: 59, days_shared: 28 },
  ]
}
