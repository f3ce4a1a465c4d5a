import ./samples { date, outage, severity }

fn span(from: Str, to: Str) -> Span { Span { from: date(from), to: date(to) } }
fn year() -> Span { span("2024-01-01", "2024-12-31") }

fn parts(outages: [Outage], residents: [List<Span>]) -> List<i128> {
  in_apartment(outages, residents, year(), severity).map(each => each.parts)
}

fn points(count: Int) -> i128 { count * parts_per_point }

test "every whole month earns the same points" {
  month = time.YearMonth { year: each(2023, 2024), month: each(1..13) }
  whole = Span { from: month.first_day(), to: month.last_day() }
  cold = outage(:no_heat, "2020-01-01", "2030-01-01")
  expect in_apartment([cold], [[whole]], whole, severity)[0].parts == points(10)
}

test "a day that's reported twice, or claimed twice by one person, counts once" {
  cold = [
    outage(:no_heat, "2024-01-01", "2024-02-10"),
    outage(:no_heat, "2024-01-20", "2024-02-29"),
  ]
  expect parts(cold, [[year(), span("2024-01-15", "2024-03-01")]]) == [points(20)]
}

test "a day with neither heat nor water has its own rate" {
  outages = [
    outage(:no_heat, "2024-01-01", "2024-02-29"),
    outage(:no_water, "2024-02-01", "2024-03-31"),
  ]

  expect in_apartment(outages, [[year()]], year(), severity)[0] == Hardship {
    parts: points(10 + 15 + 8),
    days_without_heat: 31,
    days_without_both: 29,
    days_without_water: 31,
  }
}

test "roommates split just the days that they shared" {
  dry = outage(:no_water, "2024-04-01", "2024-04-30")
  found = in_apartment([dry], [[year()], [span("2024-04-16", "2024-06-01")]], year(), severity)
  expect found.map(each => each.parts) == [points(6), points(2)]
  expect found.map(each => each.days_shared) == [15, 15]
}

test "days outside the period, or with nobody home, earn nothing" {
  cold = outage(:no_heat, "2023-11-01", "2024-02-29")
  expect parts([cold], [[span("2023-01-01", "2024-01-31")]]) == [points(10)]
}

test "any number of roommates get equal shares, which are exact for up to ten" {
  count = each(1..14)
  residents = List.filled_by(count, _ => copy [year()][..])
  shares = parts([outage(:no_heat, "2024-01-01", "2024-01-31")], residents)
  expect shares.all(share => share == shares[0])
  lost = points(10) - shares.sum()
  expect 0 <= lost < if count <= 10 { 1 } else { 31 * count }
}
