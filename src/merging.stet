// Merges claims into one record for each tenant, and finds the claims that contradict each other.
import time
import ./case_file { Claim, Expense, Tenancy, key, key_of }
import ./hardship { Span }
import ./money { Money }
import ./problems { Problem, Refusal }

// If any of a tenant's claims is contested, all of them wait for the outcome.
pub data Tenant {
  name: Text,
  household: Text,
  claim_ids: List<Text>,
  is_contested: Bool,
  stays: List<Stay>,
  receipts: List<Receipt>,
}

pub fn Tenant.expenses(self) -> Money {
  money.Dollars.units(@receipts.sum(receipt => receipt.share.units))
}

// A tenant's stays are in order, don't overlap, and are cut to the plan's period.
pub data Stay { apartment: Text, span: Span }

// `share` is this tenant's part of a receipt that `claimants` tenants handed in.
pub data Receipt { expense: Expense, share: Money, claimants: Int }

pub spec fn claims_by(name: Text, claims: [Claim]) -> [Claim] {
  claims.filter(each => key(each.tenant) == key(name))
}

// The tenant filed something, is in the household that all their claims name, and is marked just
// when one of those is contested.
pub spec fn is_as_filed(tenant: Tenant, filed: [Claim]) -> Bool {
  filed.size > 0
    and (every each in filed { key(each.household) == key(tenant.household) })
    and tenant.is_contested == filed.any(each => each.contested)
}

// Everyone who filed is listed once, and nobody else is.
pub spec fn lists_everyone(tenants: [Tenant], claims: [Claim]) -> Bool {
  tenants.all_distinct(tenant => key(tenant.name))
    and (every each in claims {
      any tenant in tenants { key(tenant.name) == key(each.tenant) }
    })
    and every tenant in tenants { is_as_filed(tenant, claims_by(tenant.name, claims)) }
}

pub spec fn is_by_household(tenants: [Tenant]) -> Bool {
  every j in 0..tenants.size {
    every i in 0..j { key(tenants[i].household) <= key(tenants[j].household) }
  }
}

// Returns the tenants by household and then by name, so that the order of entry can't move a cent.
pub fn merge(claims: [Claim], period: Span) -> List<Tenant> fails Refusal {
  claim if succeeds { lists_everyone(result, claims) }
  claim if succeeds { is_by_household(result) }

  var problems = contradictions(claims), tenants = List<Tenant>()
  groups = by_tenant(claims)
  for at, filed in groups {
    invariant tenants.size == at
      and every i, tenant in tenants { tenant.name == groups[i][0].tenant }
    invariant if problems.is_empty() {
      every i, tenant in tenants { is_as_filed(tenant, groups[i]) }
    }

    tenants.push(merge_one(filed, period, edit problems))
  }

  if not problems.is_empty() { fail Refusal { problems } }

  prove lists_everyone(tenants, claims)
  sort_by_household(edit tenants)
  prove lists_everyone(tenants, claims)
  split_shared_receipts(edit tenants)
  tenants
}

fn by_tenant(claims: [Claim]) -> List<List<Claim>> {
  claim every filed in result {
    filed.size > 0 and identical(filed, claims_by(filed[0].tenant, claims))
  }

  claim every j in 0..result.size {
    every i in 0..j { key(result[i][0].tenant) != key(result[j][0].tenant) }
  }

  claim every each in claims {
    any filed in result { key(filed[0].tenant) == key(each.tenant) }
  }

  groups = claims.group_by(each => key_of(each.tenant))
  prove every each in claims { key_of(each.tenant) returns _ }
  prove every name, filed in groups {
    identical(filed, claims.filter(each => key_of(each.tenant) == name))
  }

  prove every name, filed in groups {
    identical(filed, claims.filter(each => key(each.tenant) == name))
  }

  prove every name, filed in groups { filed.size > 0 and key(filed[0].tenant) == name }
  groups.values()
}

fn sort_by_household(edit tenants: List<Tenant>) {
  claim is_permutation(tenants, old tenants) and is_by_household(tenants)

  tenants.sort_by(tenant => (key_of(tenant.household), key_of(tenant.name)))
}

fn contradictions(claims: [Claim]) -> List<Problem> {
  var problems = List<Problem>()
  for _, filed in claims.group_by(each => key_of(each.id)) {
    if filed.any(each => key_of(each.tenant) != key_of(filed[0].tenant)) {
      problems.push(:claim_id_reused(filed[0].id))
    }
  }

  for _, copies in claims.flat_map(each => each.expenses).group_by(each => key_of(each.receipt)) {
    if copies.first_where(each => each.amount != copies[0].amount) is some(other) {
      problems.push(:two_amounts(copies[0].receipt, copies[0].amount, other.amount))
    }
  }

  problems
}

// `filed` is all of one tenant's claims. The first one gives the spelling of each name.
fn merge_one(filed: [Claim], period: Span, edit problems: List<Problem>) -> Tenant {
  require filed.size > 0
  claim result.name == filed[0].tenant
  claim if problems.is_empty() { (old problems).is_empty() and is_as_filed(result, filed) }

  name = filed[0].tenant
  household = filed[0].household
  if filed.first_where(each => key_of(each.household) != key_of(household)) is some(other) {
    problems.push(:two_households(name, household, other.household))
  }

  stays = join_stays(name, filed.flat_map(each => each.tenancies), period, edit problems)
  if stays.is_empty() { problems.push(:no_tenancy(name)) }

  expenses = without_repeats(filed.flat_map(each => each.expenses), each => key_of(each.receipt))
  Tenant {
    name,
    household,
    claim_ids: without_repeats(filed.map(each => Text(each.id)), id => key_of(id)),
    is_contested: filed.any(each => each.contested),
    stays,
    receipts: expenses.map(expense => Receipt { expense, share: expense.amount, claimants: 1 }),
  }
}

fn without_repeats<T: Copy + Owned>(items: [T], key_for: fn(T) -> Text) -> List<T> {
  var seen = Set<Text>(), kept = List<T>()
  for item in items {
    if seen.add(key_for(item)) { kept.push(item) }
  }

  kept
}

// Being in two apartments at once is refused, since any guess would also change what the roommates
// in one of them receive.
fn join_stays(
  name: Str,
  tenancies: [Tenancy],
  period: Span,
  edit problems: List<Problem>,
) -> List<Stay> {
  claim problems.size >= old problems.size

  var stays = List<Stay>()
  for tenancy in tenancies.sorted_by(each => each.from) {
    span = period.overlap(tenancy.from, tenancy.to else period.to) else continue
    if edit stays.last() is some(last) {
      gap = time.days_between(last.span.to, span.from)
      if gap <= 1 and key_of(last.apartment) == key_of(tenancy.apartment) {
        if span.to > last.span.to { last.span = Span { from: last.span.from, to: span.to } }
        continue
      }

      if gap <= 0 {
        problems.push_unique(:two_apartments(name, last.apartment, tenancy.apartment, span.from))
      }
    }

    stays.push(Stay { apartment: tenancy.apartment, span })
  }

  stays
}

// A receipt is repaid once, so the tenants who handed in the same one get equal parts of it.
fn split_shared_receipts(edit tenants: List<Tenant>) {
  claim tenants.size == old tenants.size
  claim every i, tenant in tenants {
    tenant.name == (old tenants)[i].name
      and tenant.household == (old tenants)[i].household
      and tenant.is_contested == (old tenants)[i].is_contested
  }

  var holders = Map<Text, List<(Size, Size)>>()
  for t, tenant in tenants {
    for r, receipt in tenant.receipts {
      holders.get_or_insert(key_of(receipt.expense.receipt), []).push((t, r))
    }
  }

  for _, places in holders {
    for i, (t, r) in places {
      edit receipt = tenants[t].receipts[r]
      receipt.share = equal_part(receipt.expense.amount, places.size, i)
      receipt.claimants = places.size
    }
  }
}

// The earlier parts get the odd cents.
fn equal_part(amount: Money, parts: Int, position: Int) -> Money {
  money.Dollars.units(amount.units / parts + if position < amount.units % parts { 1 } else { 0 })
}
