import ../samples { outage, year_2025 }

fn stays_in(apartments: [Str]) -> List<Stay> {
  apartments.map(apartment => Stay { apartment, span: year_2025() })
}

test "apartments that are named on only one side are listed" {
  outages = [
    outage(:no_heat, "2025-01-01", "2025-01-31", ["1A", "2-B"]),
    outage(:no_heat, "2024-01-01", "2024-01-31", ["3C"]),
  ]

  expect unmatched(outages, stays_in(["1A", "2B", "3C"]), year_2025())
    == Unmatched { without_claims: ["2-B"], without_outages: ["2B", "3C"] }
}

test "an apartment matches however it's typed, and is listed once as it first appears" {
  outages = [outage(:no_heat, "2025-01-01", "2025-01-31", ["9z", "1a", "5E", "9Z", "9z"])]
  expect unmatched(outages, stays_in(["3c", "1A", "2B", "3C"]), year_2025())
    == Unmatched { without_claims: ["9z", "5E"], without_outages: ["3c", "2B"] }
}
