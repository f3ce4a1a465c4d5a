// Matches tenants with outages, apartment by apartment.
import ./case_file { Outage, Severity, key_of }
import ./hardship { Hardship, Span }
import ./merging { Tenant }

// `hardships` has an item for each tenant. The other two lists may be right, but they're also how a
// mistyped apartment shows up.
pub data Survey {
  hardships: List<Hardship>,
  apartments_without_claims: List<Text>,
  apartments_without_outages: List<Text>,
}

// `residents` is keyed by the tenant's position.
data Apartment { name: Text, outages: List<Outage> = [], residents: Map<Size, List<Span>> = Map() }

pub fn survey(outages: [Outage], tenants: [Tenant], period: Span, severity: Severity) -> Survey {
  apartments = apartments_of(outages, tenants, period)
  var hardships = List.filled(tenants.size, Hardship {})
  for apartment in apartments {
    // Days are counted one by one, so skip those before the first outage and after the last.
    first = apartment.outages.map(outage => outage.from).min() else continue
    last = apartment.outages.map(outage => outage.to).max() else continue
    days = period.overlap(first, last) else continue
    found = hardship.in_apartment(apartment.outages, apartment.residents.values(), days, severity)
    for i, tenant in apartment.residents.keys() { hardships[tenant].add(found[i]) }
  }

  Survey {
    hardships,
    apartments_without_claims: apartments
      .filter(each => each.residents.is_empty())
      .map(each => each.name),
    apartments_without_outages: apartments
      .filter(each => each.outages.is_empty())
      .map(each => each.name),
  }
}

fn apartments_of(outages: [Outage], tenants: [Tenant], period: Span) -> List<Apartment> {
  var apartments = Map<Text, Apartment>()
  for outage in outages {
    if period.overlap(outage.from, outage.to) is none { continue }
    for name in outage.apartments {
      edit apartment = apartments.get_or_insert(key_of(name), Apartment { name })
      apartment.outages.push(Outage {
        apartments: [name],
        condition: outage.condition,
        from: outage.from,
        to: outage.to,
      })
    }
  }

  for position, tenant in tenants {
    for stay in tenant.stays {
      name = stay.apartment
      edit apartment = apartments.get_or_insert(key_of(name), Apartment { name })
      apartment.residents.get_or_insert(position, []).push(stay.span)
    }
  }

  apartments.values()
}
