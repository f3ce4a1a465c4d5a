// Lemmas for the claims in building.stet.
part of building

// Each apartment is under its own key, and its residents are among the first `count` tenants.
spec fn are_filed(apartments: Map<Text, Apartment>, count: Int) -> Bool {
  every place, apartment in apartments {
    key(apartment.name) == place and every t, _ in apartment.residents { t < count }
  }
}

spec fn affects(outage: Outage, place: Text, condition: Condition, date: Date) -> Bool {
  outage.condition == condition
    and outage.from <= date <= outage.to
    and any name in outage.apartments { key(name) == place }
}

spec fn is_out_in(
  apartments: Map<Text, Apartment>,
  place: Text,
  condition: Condition,
  date: Date,
) -> Bool {
  apartments.get(place) is some(apartment) and is_reported(condition, date, apartment.outages)
}

spec fn have_same_outages(one: Map<Text, Apartment>, other: Map<Text, Apartment>) -> Bool {
  every place: Text {
    every condition: Condition {
      every date: Date {
        is_out_in(one, place, condition, date) == is_out_in(other, place, condition, date)
      }
    }
  }
}

spec fn is_home(apartment: Apartment, t: Size, date: Date) -> Bool {
  apartment.residents.get(t) is some(spans) and was_home(spans, date)
}

spec fn is_home_in(apartments: Map<Text, Apartment>, place: Text, t: Size, date: Date) -> Bool {
  apartments.get(place) is some(apartment) and is_home(apartment, t, date)
}

spec fn has_its_outages(apartment: Apartment, outages: [Outage], period: Span) -> Bool {
  every condition: Condition {
    every date: Date {
      if period.has(date) {
        is_reported(condition, date, apartment.outages)
          == is_reported(condition, date, outages_in(key(apartment.name), outages))
      }
    }
  }
}

spec fn has_its_residents(apartment: Apartment, tenants: [Tenant]) -> Bool {
  (every t, _ in apartment.residents { t < tenants.size }) and every t: Size {
    every date: Date {
      if t < tenants.size {
        is_home(apartment, t, date) == lived_in(tenants[t].stays, key(apartment.name), date)
      }
    }
  }
}

proof fn entries_are_apartments(
  apartments: Map<Text, Apartment>,
  outages: [Outage],
  tenants: [Tenant],
  period: Span,
) {
  require are_filed(apartments, tenants.size)
  require every place: Text {
    every condition: Condition {
      every date: Date {
        if period.has(date) {
          is_out_in(apartments, place, condition, date)
            == any each in outages { affects(each, place, condition, date) }
        }
      }
    }
  }

  require every place: Text {
    every t: Size {
      every date: Date {
        if t < tenants.size {
          is_home_in(apartments, place, t, date) == lived_in(tenants[t].stays, place, date)
        }
      }
    }
  }

  claim every _, each in apartments {
    has_its_outages(each, outages, period) and has_its_residents(each, tenants)
  }

  prove every place, apartment in apartments {
    every condition: Condition {
      every date: Date {
        is_out_in(apartments, place, condition, date)
            == is_reported(condition, date, apartment.outages)
          and is_reported(condition, date, outages_in(place, outages))
            == any each in outages { affects(each, place, condition, date) }
      }
    }
  }

  prove every place, apartment in apartments {
    every t: Size {
      every date: Date {
        is_home_in(apartments, place, t, date) == is_home(apartment, t, date)
      }
    }
  }
}

spec fn is_quiet(date: Date, outages: [Outage]) -> Bool {
  not is_reported(:no_heat, date, outages) and not is_reported(:no_water, date, outages)
}

spec fn shares_over(
  days: [Int],
  spans: [Span],
  outages: [Outage],
  residents: [List<Span>],
  severity: Severity,
) -> Int {
  days.sum(day => hardship.share_on(date_of(day), spans, outages, residents, severity))
}

spec fn are_shares(
  found: [Hardship],
  outages: [Outage],
  residents: [List<Span>],
  period: Span,
  severity: Severity,
) -> Bool {
  found.size == residents.size and every i, each in found {
    each.parts == shares_over(days_of(period), residents[i], outages, residents, severity)
  }
}

proof fn days_are_in(span: Span) {
  claim every day in days_of(span) { -719_528 <= day <= 2_932_896 and span.has(date_of(day)) }
}

proof fn quiet_days_earn_nothing(
  period: Span,
  outages: [Outage],
  residents: [List<Span>],
  severity: Severity,
) {
  require every date: Date {
    if period.has(date) { is_quiet(date, outages) }
  }

  claim every spans in residents {
    shares_over(days_of(period), spans, outages, residents, severity) == 0
  }

  days_are_in(period)
  prove every day in days_of(period) { worth(date_of(day), outages, severity) == 0 }
}

proof fn only_these_days_earn(
  days: Span,
  period: Span,
  outages: [Outage],
  residents: [List<Span>],
  severity: Severity,
) {
  require period.from <= days.from, days.to <= period.to
  require every date: Date {
    if period.has(date) and not days.has(date) { is_quiet(date, outages) }
  }

  claim every spans in residents {
    shares_over(days_of(period), spans, outages, residents, severity)
      == shares_over(days_of(days), spans, outages, residents, severity)
  }

  time.epoch_day_is_monotonic(period.to, days.to)
  time.epoch_day_round_trip(period.from)
  before = range_list(time.epoch_day(period.from), time.epoch_day(days.from))
  after = range_list(time.epoch_day(days.to) + 1, time.epoch_day(period.to) + 1)
  prove identical(days_of(period), before + days_of(days) + after)
  prove every day in before + after { worth(date_of(day), outages, severity) == 0 }

  prove every spans in residents {
    shares_over(before, spans, outages, residents, severity) == 0
  }

  prove every spans in residents { shares_over(after, spans, outages, residents, severity) == 0 }
}

spec fn found_for(t: Int, positions: [Int], found: [Hardship]) -> Int {
  i = positions.find(t) else return 0
  if i < found.size { found[i].parts } else { 0 }
}

spec fn earned_at(place: Text, date: Date, stays: [Stay], building: Building) -> Int {
  if lived_in(stays, place, date) { building.share_in(place, date) } else { 0 }
}

spec fn earned_in(place: Text, stays: [Stay], building: Building) -> Int {
  days_of(building.period).sum(day => earned_at(place, date_of(day), stays, building))
}

// Counting some positions is the same as counting them among all the positions.
proof fn count_of_positions(positions: [Int], count: Int, is_counted: fn(Int) -> Bool) {
  require positions.all_distinct(t => t), every t in positions { 0 <= t < count }
  claim positions.count(is_counted)
    == range_list(0, count).count(t => is_counted(t) and positions.has(t))

  if positions.last() is some(last) {
    earlier = positions[..positions.size - 1]
    count_of_positions(earlier, count, is_counted)
    count_differs_at(
      range_list(0, count),
      last,
      t => is_counted(t) and positions.has(t),
      t => is_counted(t) and earlier.has(t),
    )
  }
}

proof fn residents_are_roommates(apartment: Apartment, tenants: [Tenant], date: Date) {
  require has_its_residents(apartment, tenants)
  claim apartment.residents.values().count(spans => was_home(spans, date))
    == roommates(key(apartment.name), date, tenants)

  positions = apartment.residents.keys()
  place = key(apartment.name)
  prove every i, t in positions {
    is_home(apartment, t, date) == was_home(apartment.residents.values()[i], date)
  }

  prove apartment.residents.values().count(spans => was_home(spans, date))
    == positions.count(t => was_there(t, place, date, tenants))
  count_of_positions(positions, tenants.size, t => was_there(t, place, date, tenants))
  prove every t in 0..tenants.size {
    if was_there(t, place, date, tenants) { is_home(apartment, t, date) and positions.has(t) }
  }
}

spec fn was_there(t: Int, place: Text, date: Date, tenants: [Tenant]) -> Bool {
  0 <= t < tenants.size and lived_in(tenants[t].stays, place, date)
}

proof fn day_is_surveyed(apartment: Apartment, i: Int, date: Date, building: Building) {
  spec place = key(apartment.name)
  spec residents = apartment.residents.values()

  require has_its_outages(apartment, building.outages, building.period),
    has_its_residents(apartment, building.tenants)
  require 0 <= i < residents.size, building.period.has(date), building.tenants.size <= 1 << 48

  claim hardship.share_on(date, residents[i], apartment.outages, residents, building.severity)
    == earned_at(place, date, building.tenants[apartment.residents.keys()[i]].stays, building)

  residents_are_roommates(apartment, building.tenants, date)
}

proof fn tenant_is_surveyed(t: Int, found: [Hardship], apartment: Apartment, building: Building) {
  spec place = key(apartment.name)
  spec residents = apartment.residents.values()

  require has_its_outages(apartment, building.outages, building.period),
    has_its_residents(apartment, building.tenants)
  require are_shares(found, apartment.outages, residents, building.period, building.severity)
  require 0 <= t < building.tenants.size <= 1 << 48

  claim found_for(t, apartment.residents.keys(), found)
    == earned_in(place, building.tenants[t].stays, building)

  stays = building.tenants[t].stays
  days_are_in(building.period)
  if apartment.residents.keys().find(t) is some(i) {
    prove every day in days_of(building.period) {
      hardship.share_on(date_of(day), residents[i], apartment.outages, residents, building.severity)
        == earned_at(place, date_of(day), stays, building)
    } by {
      day_is_surveyed(apartment, i, date_of(day), building)
    }
  } else {
    prove every day in days_of(building.period) {
      not is_home(apartment, t, date_of(day)) and not lived_in(stays, place, date_of(day))
    }
  }
}

// A tenant is in one apartment at most on any day.
proof fn one_place_earns(places: [Text], date: Date, stays: [Stay], building: Building) {
  require are_apart(stays),
    places.all_distinct(place => place),
    every stay in stays { places.has(key(stay.apartment)) }
  claim building.earned_on(date, stays)
    == places.sum(place => earned_at(place, date, stays, building))

  if stays.find_where(stay => stay.span.has(date)) is some(at)
      and places.find(key(stays[at].apartment)) is some(home) {
    prove every i, place in places { lived_in(stays, place, date) == (i == home) }
  }
}

proof fn earned_by_place(places: [Text], stays: [Stay], building: Building) {
  require are_apart(stays),
    places.all_distinct(place => place),
    every stay in stays { places.has(key(stay.apartment)) }
  claim building.earned(stays) == places.sum(place => earned_in(place, stays, building))

  prove every day in days_of(building.period) {
    building.earned_on(date_of(day), stays)
      == places.sum(place => earned_at(place, date_of(day), stays, building))
  } by {
    one_place_earns(places, date_of(day), stays, building)
  }

  sum_by_rows_or_columns(
    days_of(building.period),
    places,
    (day, place) => earned_at(place, date_of(day), stays, building),
    day => building.earned_on(date_of(day), stays),
    place => earned_in(place, stays, building),
  )
}

proof fn divides_evenly(date: Date, outages: [Outage], severity: Severity, sharers: Int) {
  require 1 <= sharers <= 10
  claim worth(date, outages, severity) % sharers == 0 by {
    prove worth(date, outages, severity) % 2520 == 0
  }
}

proof fn day_counts_once(place: Text, date: Date, building: Building, count: Int) {
  require 0 <= count <= building.tenants.size
  claim building.tenants[..count].sum(tenant => earned_at(place, date, tenant.stays, building))
    == roommates(place, date, building.tenants[..count]) * building.share_in(place, date)

  if count > 0 { day_counts_once(place, date, building, count - 1) }
}

proof fn apartment_counts_once(place: Text, building: Building) {
  claim building.tenants.sum(tenant => earned_in(place, tenant.stays, building))
    == days_of(building.period).sum(day => building.counted(place, date_of(day)))

  prove every day in days_of(building.period) {
    building.counted(place, date_of(day))
      == building.tenants.sum(tenant => earned_at(place, date_of(day), tenant.stays, building))
  } by {
    day_counts_once(place, date_of(day), building, building.tenants.size)
  }

  sum_by_rows_or_columns(
    building.tenants,
    days_of(building.period),
    (tenant, day) => earned_at(place, date_of(day), tenant.stays, building),
    tenant => earned_in(place, tenant.stays, building),
    day => building.counted(place, date_of(day)),
  )
}

pub proof fn building_counts_once(places: [Text], building: Building) {
  require building.has_places(places), every tenant in building.tenants { are_apart(tenant.stays) }
  claim building.tenants.sum(tenant => building.earned(tenant.stays))
    == building.all_counted(places)

  prove every tenant in building.tenants {
    building.earned(tenant.stays) == places.sum(place => earned_in(place, tenant.stays, building))
  } by {
    earned_by_place(places, tenant.stays, building)
  }

  prove every place in places {
    days_of(building.period).sum(day => building.counted(place, date_of(day)))
      == building.tenants.sum(tenant => earned_in(place, tenant.stays, building))
  } by {
    apartment_counts_once(place, building)
  }

  sum_by_rows_or_columns(
    building.tenants,
    places,
    (tenant, place) => earned_in(place, tenant.stays, building),
    tenant => building.earned(tenant.stays),
    place => days_of(building.period).sum(day => building.counted(place, date_of(day))),
  )
}
