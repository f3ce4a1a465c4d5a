// Matches tenants with outages, apartment by apartment.
import time { Date }
import ./case_file { Condition, Outage, Severity, key, key_of }
import ./hardship { Hardship, Span, date_of, days_of, is_reported, split, was_home, worth }
import ./merging { Stay, Tenant, are_apart, lived_in }

part proofs/building

// `residents` is keyed by the tenant's position.
data Apartment { name: Text, outages: List<Outage> = [], residents: Map<Size, List<Span>> = Map() }

// All that the points depend on. In claims, a `place` is the key of an apartment's name.
pub spec data Building {
  outages: List<Outage>,
  tenants: List<Tenant>,
  period: Span,
  severity: Severity,
}

pub spec fn outages_in(place: Text, outages: [Outage]) -> [Outage] {
  outages.filter(outage => outage.apartments.any(name => key(name) == place))
}

pub spec fn roommates(place: Text, date: Date, tenants: [Tenant]) -> Int {
  tenants.count(tenant => lived_in(tenant.stays, place, date))
}

// What everyone in that apartment gets for that day: an equal part of what it's worth.
pub spec fn Building.share_in(self, place: Text, date: Date) -> Int {
  split(worth(date, outages_in(place, @outages), @severity), roommates(place, date, @tenants))
}

pub spec fn Building.earned_on(self, date: Date, stays: [Stay]) -> Int {
  at = stays.find_where(stay => stay.span.has(date)) else return 0
  @share_in(key(stays[at].apartment), date)
}

// The points of the tenant who has these stays, in parts.
pub spec fn Building.earned(self, stays: [Stay]) -> Int {
  days_of(@period).sum(day => @earned_on(date_of(day), stays))
}

// What's handed out for one day in one apartment, however many people claim it.
pub spec fn Building.counted(self, place: Text, date: Date) -> Int {
  spec whole = worth(date, outages_in(place, @outages), @severity)
  spec sharers = roommates(place, date, @tenants)

  // It's the day's worth, once. Among more than ten, each may lose less than a part to rounding.
  claim if sharers == 0 { result == 0 } else { whole - sharers < result <= whole }
  claim if 1 <= sharers <= 10 { result == whole } by {
    divides_evenly(date, outages_in(place, @outages), @severity, sharers)
  }

  roommates(place, date, @tenants) * @share_in(place, date)
}

// `places` has every apartment that anyone lived in, and none twice.
pub spec fn Building.has_places(self, places: [Text]) -> Bool {
  places.all_distinct(place => place) and every tenant in @tenants {
    every stay in tenant.stays { places.has(key(stay.apartment)) }
  }
}

// Each day in each of those apartments, counted once.
pub spec fn Building.all_counted(self, places: [Text]) -> Int {
  places.sum(place => days_of(@period).sum(day => @counted(place, date_of(day))))
}

// Returns each tenant's hardship.
pub fn survey(
  outages: [Outage],
  tenants: [Tenant],
  period: Span,
  severity: Severity,
) -> List<Hardship> {
  spec building = Building { outages, tenants, period, severity }

  proved require every tenant in tenants { are_apart(tenant.stays) }
  claim result.size == tenants.size
  claim every t, each in result { each.parts == building.earned(tenants[t].stays) }

  apartments = apartments_of(outages, tenants, period)
  spec places = apartments.map(each => key(each.name))
  var hardships = List.filled(tenants.size, Hardship {})
  for at, apartment in apartments {
    invariant hardships.size == tenants.size and every t, each in hardships {
      each.parts == places[..at].sum(place => earned_in(place, tenants[t].stays, building))
    }

    found = residents_hardships(apartment, period, severity)
    prove every t, tenant in tenants {
      found_for(t, apartment.residents.keys(), found)
        == earned_in(places[at], tenant.stays, building)
    } by {
      tenant_is_surveyed(t, found, apartment, building)
    }

    add_to_tenants(edit hardships, apartment.residents.keys(), found)
  }

  prove every t, each in hardships { each.parts == building.earned(tenants[t].stays) } by {
    earned_by_place(places, tenants[t].stays, building)
  }

  hardships
}

fn residents_hardships(apartment: Apartment, period: Span, severity: Severity) -> List<Hardship> {
  claim are_shares(result, apartment.outages, apartment.residents.values(), period, severity)

  residents = apartment.residents.values()
  days = days_at_stake(apartment.outages, period) else {
    proof quiet_days_earn_nothing(period, apartment.outages, residents, severity)
    return List.filled(residents.size, Hardship {})
  }

  proof only_these_days_earn(days, period, apartment.outages, residents, severity)
  hardship.in_apartment(apartment.outages, residents, days, severity)
}

// Days are counted one by one, so this leaves out those before the first outage and after the last.
fn days_at_stake(outages: [Outage], period: Span) -> Span? {
  claim if result is some(days) { period.from <= days.from and days.to <= period.to }
  claim every date: Date {
    if period.has(date) and not is_quiet(date, outages) { result is some(days) and days.has(date) }
  }

  first = try outages.map(outage => outage.from).min()
  last = try outages.map(outage => outage.to).max()
  period.overlap(first, last)
}

fn add_to_tenants(edit hardships: List<Hardship>, positions: [Size], found: [Hardship]) {
  proved require positions.size == found.size and positions.all_distinct(t => t)
  claim hardships.size == old hardships.size
  claim every t, each in hardships {
    each.parts == (old hardships)[t].parts + found_for(t, positions, found)
  }

  for i, tenant in positions { hardships[tenant].add(found[i]) }
}

fn apartments_of(outages: [Outage], tenants: [Tenant], period: Span) -> List<Apartment> {
  claim result.all_distinct(each => key(each.name))
  claim every each in result {
    has_its_outages(each, outages, period) and has_its_residents(each, tenants)
  }

  claim every tenant in tenants {
    every stay in tenant.stays {
      any each in result { key(each.name) == key(stay.apartment) }
    }
  }

  var apartments = Map<Text, Apartment>()
  for at, outage in outages {
    invariant every place: Text {
      every condition: Condition {
        every date: Date {
          if period.has(date) {
            is_out_in(apartments, place, condition, date)
              == any each in outages[..at] { affects(each, place, condition, date) }
          }
        }
      }
    }

    if period.overlap(outage.from, outage.to) is not none { add_outage(edit apartments, outage) }
  }

  for position, tenant in tenants {
    invariant every place: Text {
      every t in 0..tenants.size {
        every date: Date {
          is_home_in(apartments, place, t, date)
            == (t < position and lived_in(tenants[t].stays, place, date))
        }
      }
    }

    invariant every t in 0..position {
      every stay in tenants[t].stays { apartments.has(key(stay.apartment)) }
    }

    add_resident(edit apartments, position, tenant.stays)
  }

  proof entries_are_apartments(apartments, outages, tenants, period)
  apartments.values()
}

fn add_outage(edit apartments: Map<Text, Apartment>, outage: Outage) {
  proved require are_filed(apartments, 0)
  claim are_filed(apartments, 0)
  claim every place: Text {
    every condition: Condition {
      every date: Date {
        is_out_in(apartments, place, condition, date)
          == (is_out_in(old apartments, place, condition, date)
            or affects(outage, place, condition, date))
      }
    }
  }

  for at, name in outage.apartments {
    invariant every place: Text {
      every condition: Condition {
        every date: Date {
          is_out_in(apartments, place, condition, date)
            == (is_out_in(old apartments, place, condition, date)
              or outage.condition == condition
                and outage.from <= date <= outage.to
                and any each in outage.apartments[..at] { key(each) == place })
        }
      }
    }

    edit apartment = apartments.get_or_insert(key_of(name), Apartment { name })
    apartment.outages.push(Outage {
      apartments: [name],
      condition: outage.condition,
      from: outage.from,
      to: outage.to,
    })
  }
}

fn add_resident(edit apartments: Map<Text, Apartment>, position: Size, stays: [Stay]) {
  proved require are_filed(apartments, position)
  claim are_filed(apartments, position + 1) and have_same_outages(apartments, old apartments)
  claim every place: Text {
    if (old apartments).has(place) { apartments.has(place) }
  }

  claim every stay in stays { apartments.has(key(stay.apartment)) }
  claim every place: Text {
    every t: Size {
      every date: Date {
        is_home_in(apartments, place, t, date)
          == (is_home_in(old apartments, place, t, date)
            or t == position and lived_in(stays, place, date))
      }
    }
  }

  for at, stay in stays {
    invariant are_filed(apartments, position + 1) and have_same_outages(apartments, old apartments)
    invariant every place: Text {
      if (old apartments).has(place) { apartments.has(place) }
    }

    invariant every each in stays[..at] { apartments.has(key(each.apartment)) }
    invariant every place: Text {
      every t: Size {
        every date: Date {
          is_home_in(apartments, place, t, date)
            == (is_home_in(old apartments, place, t, date)
              or t == position and lived_in(stays[..at], place, date))
        }
      }
    }

    name = stay.apartment
    edit apartment = apartments.get_or_insert(key_of(name), Apartment { name })
    apartment.residents.get_or_insert(position, []).push(stay.span)
  }
}
