// Lemmas for the claims in merging.stet.
part of merging

spec fn tallied(counts: Map<Text, Int>, id: Text) -> Int { counts.get(id) else 0 }

spec fn differ_only_in_shares(one: Tenant, other: Tenant) -> Bool {
  identical(one, Tenant { ..other, receipts: one.receipts })
    and identical(one.documents(), other.documents())
}

// What the first `count` of that many parts come to.
spec fn first_parts(cents: Int, parts: Int, count: Int) -> Int {
  if parts <= 0 { 0 } else { count * (cents / parts) + min(count, cents % parts) }
}

spec fn is_part(receipt: Receipt, parts: Int, position: Int) -> Bool {
  cents = receipt.expense.amount.units
  receipt.claimants == parts
    and (parts <= 0 or receipt.share.units == cents / parts + Int(position < cents % parts))
}

spec fn has_parts(receipts: [Receipt], everyone: [Tenant], earlier: [Tenant]) -> Bool {
  every each in receipts {
    is_part(
      each,
      holders(key(each.expense.receipt), everyone),
      holders(key(each.expense.receipt), earlier),
    )
  }
}

proof fn is_handed_in(expense: Expense, claims: [Claim]) {
  claim expenses_in(claims).has(expense) == any filed in claims { filed.expenses.has(expense) }

  if claims.size > 0 { is_handed_in(expense, claims[..claims.size - 1]) }
}

proof fn is_held(expense: Expense, tenants: [Tenant], claims: [Claim], period: Span) {
  require lists_everyone(tenants, claims, period), expenses_in(claims).has(expense)
  claim holders(key(expense.receipt), tenants) > 0

  is_handed_in(expense, claims)
  if claims.find_where(filed => filed.expenses.has(expense)) is some(c)
      and tenants.find_where(tenant => key(tenant.name) == key(claims[c].tenant)) is some(t) {
    own = claims_by(tenants[t].name, claims)
    is_handed_in(expense, own)
    prove has_each_once(tenants[t].documents(), expenses_in(own))
    if tenants[t].documents().find_where(each => key(each.receipt) == key(expense.receipt))
        is some(r) {
      prove ids_of(tenants[t].documents())[r] == key(expense.receipt)
    }
  }
}

proof fn was_handed_in(expense: Expense, tenant: Tenant, claims: [Claim], period: Span) {
  require is_as_filed(tenant, claims_by(tenant.name, claims), period),
    tenant.documents().has(expense)
  claim expenses_in(claims).has(expense)

  is_handed_in(expense, claims_by(tenant.name, claims))
}

proof fn receipts_count_once(tenants: [Tenant], claims: [Claim], period: Span) {
  require lists_everyone(tenants, claims, period), amounts_agree(expenses_in(claims))
  require every t, tenant in tenants { has_parts(tenant.receipts, tenants, tenants[..t]) }
  claim counts_receipts_once(tenants, claims)

  prove every tenant in tenants {
    every each in tenant.documents() { expenses_in(claims).has(each) }
  } by {
    was_handed_in(each, tenant, claims, period)
  }

  prove every tenant in tenants {
    every r, each in tenant.receipts { expenses_in(claims).has(each.expense) }
  } by {
    prove tenant.documents()[r] == each.expense
  }

  prove every each in expenses_in(claims) { holders(key(each.receipt), tenants) > 0 } by {
    is_held(each, tenants, claims, period)
  }

  prove every each in expenses_in(claims) {
    tenants.sum(tenant => tenant.part_of(key(each.receipt))) == each.amount.units
  } by {
    parts_add_up(tenants, key(each.receipt), each.amount.units, tenants.size)
  }
}

proof fn parts_add_up(tenants: [Tenant], id: Text, cents: Int, count: Int) {
  require 0 <= count <= tenants.size, cents >= 0, holders(id, tenants) > 0
  require every t, tenant in tenants { has_parts(tenant.receipts, tenants, tenants[..t]) }
  require every tenant in tenants { tenant.documents().all_distinct(each => key(each.receipt)) }
  require every tenant in tenants {
    every each in tenant.receipts {
      if key(each.expense.receipt) == id { each.expense.amount.units == cents }
    }
  }

  claim tenants[..count].sum(tenant => tenant.part_of(id))
    == first_parts(cents, holders(id, tenants), holders(id, tenants[..count]))

  if count > 0 {
    parts_add_up(tenants, id, cents, count - 1)
    tenant = tenants[count - 1]
    if ids_of(tenant.documents()).find(id) is some(at) {
      sum_differs_at(
        tenant.receipts,
        at,
        each => if key(each.expense.receipt) == id { each.share.units } else { 0 },
        _ => 0,
      )
      prove tenant.part_of(id) == tenant.receipts[at].share.units
    } else {
      prove tenant.part_of(id) == 0
    }
  }
}

proof fn one_more_tenancy(tenancies: [Tenancy], at: Int) {
  require 0 <= at < tenancies.size
  claim every place: Text {
    every date: Date {
      is_claimed(tenancies[..at + 1], place, date)
        == (is_claimed(tenancies[..at], place, date)
          or key(tenancies[at].apartment) == place and covers(tenancies[at], date))
    }
  }
}

proof fn order_is_ignored(sorted: [Tenancy], tenancies: [Tenancy]) {
  require is_permutation(sorted, tenancies)
  claim every place: Text {
    every date: Date {
      is_claimed(sorted, place, date) == is_claimed(tenancies, place, date)
    }
  }
}

proof fn gap_between(end: Date, start: Date) {
  spec gap = time.epoch_day(start) - time.epoch_day(end)

  claim (gap <= 0) == (start <= end)
  claim every date: Date {
    if gap <= 1 { date <= end or start <= date }
  } by {
    time.epoch_day_is_monotonic(end, date)
  }
}

proof fn two_places(tenancies: [Tenancy], period: Span, one: Text, other: Text, date: Date) {
  require one != other,
    period.has(date),
    is_claimed(tenancies, one, date),
    is_claimed(tenancies, other, date)
  claim not is_in_one_place(tenancies, period)
}

proof fn one_place(stays: [Stay], tenancies: [Tenancy], period: Span) {
  require has_same_days(stays, tenancies, period)
  claim if are_apart(stays) { is_in_one_place(tenancies, period) }

  prove every date: Date {
    every each in tenancies {
      if period.has(date) and covers(each, date) {
        is_claimed(tenancies, key(each.apartment), date)
          and lived_in(stays, key(each.apartment), date)
      }
    }
  }
}

proof fn never_in_two_places(stays: [Stay], joined: [Stay]) {
  require are_apart(joined)
  require every place: Text {
    every date: Date {
      lived_in(joined, place, date) == lived_in(stays, place, date)
    }
  }

  claim every date: Date { not is_in_two_places(stays, date) }

  prove every date: Date {
    every one in stays {
      if one.span.has(date) { lived_in(joined, key(one.apartment), date) }
    }
  }
}
