// Merges claims into one record for each tenant, and finds the claims that contradict each other.
import time { Date }
import ./case_file { Claim, Expense, Tenancy, key, key_of }
import ./hardship { Span }
import ./money { Money }
import ./problems { Problem, Refusal }
import ./rounding { is_rounded }

part proofs/merging

// If any of a tenant's claims is contested, all of them wait for the outcome.
pub data Tenant {
  name: Text,
  household: Text,
  claim_ids: List<Text>,
  is_contested: Bool,
  stays: List<Stay>,
  receipts: List<Receipt>,
}

pub spec fn Tenant.owed(self) -> Int { @receipts.sum(receipt => receipt.share.units) }

pub fn Tenant.expenses(self) -> Money {
  claim result.units == @owed()

  money.Dollars.units(@receipts.sum(receipt => receipt.share.units))
}

// A tenant's stays are in order, don't overlap, and are cut to the plan's period.
pub data Stay { apartment: Text, span: Span }

// `share` is this tenant's part of a receipt that `claimants` tenants handed in.
pub data Receipt { expense: Expense, share: Money, claimants: Int }

pub spec fn claims_by(name: Text, claims: [Claim]) -> [Claim] {
  claims.filter(each => key(each.tenant) == key(name))
}

pub spec fn expenses_in(claims: [Claim]) -> [Expense] { claims.flat_map(each => each.expenses) }

pub spec fn Tenant.documents(self) -> [Expense] { @receipts.map(receipt => receipt.expense) }

pub spec fn ids_of(expenses: [Expense]) -> [Text] { expenses.map(each => key(each.receipt)) }

// `kept` has each of those receipts once, and no others.
pub spec fn has_each_once(kept: [Expense], handed_in: [Expense]) -> Bool {
  kept.all_distinct(each => key(each.receipt))
    and (every one in kept { handed_in.has(one) })
    and every each in handed_in {
      any one in kept { key(one.receipt) == key(each.receipt) }
    }
}

pub spec fn holders(id: Text, tenants: [Tenant]) -> Int {
  tenants.count(tenant => ids_of(tenant.documents()).has(id))
}

// The cents of that receipt that count among this tenant's expenses.
pub spec fn Tenant.part_of(self, id: Text) -> Int {
  @receipts.sum(each => if key(each.expense.receipt) == id { each.share.units } else { 0 })
}

// However often a receipt was handed in, the tenants' parts of it come to just its amount. Those
// parts are equal, to within a cent.
pub spec fn counts_receipts_once(tenants: [Tenant], claims: [Claim]) -> Bool {
  (every each in expenses_in(claims) {
    tenants.sum(tenant => tenant.part_of(key(each.receipt))) == each.amount.units
  })
    and every tenant in tenants {
      every each in tenant.receipts {
        each.claimants == holders(key(each.expense.receipt), tenants)
          and is_rounded(each.share.units, each.expense.amount.units, each.claimants)
      }
    }
}

pub spec fn amounts_agree(expenses: [Expense]) -> Bool {
  every one in expenses {
    every other in expenses {
      if key(one.receipt) == key(other.receipt) { one.amount == other.amount }
    }
  }
}

pub spec fn tenancies_in(claims: [Claim]) -> [Tenancy] { claims.flat_map(each => each.tenancies) }

pub spec fn covers(tenancy: Tenancy, date: Date) -> Bool {
  tenancy.from <= date and (tenancy.to is not some(last) or date <= last)
}

pub spec fn is_claimed(tenancies: [Tenancy], place: Text, date: Date) -> Bool {
  any each in tenancies { key(each.apartment) == place and covers(each, date) }
}

pub spec fn lived_in(stays: [Stay], place: Text, date: Date) -> Bool {
  any stay in stays { key(stay.apartment) == place and stay.span.has(date) }
}

pub spec fn is_in_two_places(stays: [Stay], date: Date) -> Bool {
  any one in stays {
    any other in stays {
      one.span.has(date) and other.span.has(date) and key(one.apartment) != key(other.apartment)
    }
  }
}

pub spec fn are_apart(stays: [Stay]) -> Bool {
  every j in 0..stays.size {
    every i in 0..j { stays[i].span.to < stays[j].span.from }
  }
}

// The stays have just the days of the period that those tenancies cover.
pub spec fn has_same_days(stays: [Stay], tenancies: [Tenancy], period: Span) -> Bool {
  every place: Text {
    every date: Date {
      lived_in(stays, place, date) == (period.has(date) and is_claimed(tenancies, place, date))
    }
  }
}

pub spec fn are_ids_of(ids: [Text], filed: [Claim]) -> Bool {
  (every id in ids {
    any each in filed { key(each.id) == key(id) }
  })
    and every each in filed {
      any id in ids { key(each.id) == key(id) }
    }
}

// The tenant filed something, is in the household that all their claims name, is marked just
// when one of those is contested, and has each receipt and each day that they claimed, once. They
// have some day, and the ids of just those claims.
pub spec fn is_as_filed(tenant: Tenant, filed: [Claim], period: Span) -> Bool {
  filed.size > 0
    and (every each in filed { key(each.household) == key(tenant.household) })
    and tenant.is_contested == filed.any(each => each.contested)
    and has_each_once(tenant.documents(), expenses_in(filed))
    and has_same_days(tenant.stays, tenancies_in(filed), period)
    and are_apart(tenant.stays)
    and tenant.stays.size > 0
    and are_ids_of(tenant.claim_ids, filed)
}

// Everyone who filed is listed once, and nobody else is.
pub spec fn lists_everyone(tenants: [Tenant], claims: [Claim], period: Span) -> Bool {
  tenants.all_distinct(tenant => key(tenant.name))
    and (every each in claims {
      any tenant in tenants { key(tenant.name) == key(each.tenant) }
    })
    and every tenant in tenants { is_as_filed(tenant, claims_by(tenant.name, claims), period) }
}

pub spec fn ids_agree(claims: [Claim]) -> Bool {
  every one in claims {
    every other in claims {
      if key(one.id) == key(other.id) { key(one.tenant) == key(other.tenant) }
    }
  }
}

pub spec fn is_in_one_place(tenancies: [Tenancy], period: Span) -> Bool {
  every date: Date {
    every one in tenancies {
      every other in tenancies {
        if period.has(date) and covers(one, date) and covers(other, date) {
          key(one.apartment) == key(other.apartment)
        }
      }
    }
  }
}

pub spec fn reaches(tenancy: Tenancy, period: Span) -> Bool {
  tenancy.from <= period.to and (tenancy.to is not some(last) or period.from <= last)
}

// One tenant's claims name one household, one apartment at a time, and some day in the period.
pub spec fn tell_one_story(filed: [Claim], period: Span) -> Bool {
  (every each in filed { key(each.household) == key(filed[0].household) })
    and is_in_one_place(tenancies_in(filed), period)
    and any each in tenancies_in(filed) { reaches(each, period) }
}

pub spec fn are_consistent(claims: [Claim], period: Span) -> Bool {
  ids_agree(claims)
    and amounts_agree(expenses_in(claims))
    and every each in claims { tell_one_story(claims_by(each.tenant, claims), period) }
}

pub spec fn is_by_household(tenants: [Tenant]) -> Bool {
  every j in 0..tenants.size {
    every i in 0..j { key(tenants[i].household) <= key(tenants[j].household) }
  }
}

// Returns the tenants by household and then by name, so that the order of entry can't move a cent.
pub fn merge(claims: [Claim], period: Span) -> List<Tenant> fails Refusal {
  claim succeeds == are_consistent(claims, period)
  claim if fails refusal { refusal.problems.size > 0 }
  claim if succeeds { lists_everyone(result, claims, period) }
  claim if succeeds { is_by_household(result) }
  claim if succeeds { counts_receipts_once(result, claims) }

  var problems = reused_ids(claims) + differing_amounts(claims.flat_map(each => each.expenses))
  var tenants = List<Tenant>()
  groups = grouped(claims, each => each.tenant)
  for at, filed in groups {
    invariant tenants.size == at
      and every i, tenant in tenants { tenant.name == groups[i][0].tenant }
    invariant problems.is_empty()
      == (ids_agree(claims)
        and amounts_agree(expenses_in(claims))
        and every each in groups[..at] { tell_one_story(each, period) })
    invariant if problems.is_empty() {
      every i, tenant in tenants { is_as_filed(tenant, groups[i], period) }
    }

    tenants.push(merge_one(filed, period, edit problems))
  }

  prove every each in claims {
    any group in groups { identical(group, claims_by(each.tenant, claims)) }
  }

  prove every group in groups {
    any each in claims { identical(group, claims_by(each.tenant, claims)) }
  }

  if not problems.is_empty() { fail Refusal { problems } }

  prove lists_everyone(tenants, claims, period)
  sort_by_household(edit tenants)
  prove lists_everyone(tenants, claims, period)
  split_shared_receipts(edit tenants)
  prove lists_everyone(tenants, claims, period)
  proof receipts_count_once(tenants, claims, period)
  tenants
}

// Gathers the items whose labels match, in the order that they first appear.
fn grouped<T: Copy + Owned>(items: [T], label: fn(T) -> Text) -> List<List<T>> {
  claim every group in result {
    group.size > 0
      and identical(group, items.filter(each => key(label(each)) == key(label(group[0]))))
  }

  claim every j in 0..result.size {
    every i in 0..j { key(label(result[i][0])) != key(label(result[j][0])) }
  }

  claim every each in items {
    any group in result { key(label(group[0])) == key(label(each)) }
  }

  groups = items.group_by(each => key_of(label(each)))
  prove every each in items { key_of(label(each)) returns _ }
  prove every name, group in groups {
    identical(group, items.filter(each => key_of(label(each)) == name))
  }

  groups.values()
}

fn sort_by_household(edit tenants: List<Tenant>) {
  claim is_permutation(tenants, old tenants) and is_by_household(tenants)

  tenants.sort_by(tenant => (key_of(tenant.household), key_of(tenant.name)))
}

fn reused_ids(claims: [Claim]) -> List<Problem> {
  claim result.is_empty() == ids_agree(claims)

  var problems = List<Problem>()
  groups = grouped(claims, each => each.id)
  for at, filed in groups {
    invariant problems.is_empty() == every group in groups[..at] {
      every each in group { key(each.tenant) == key(group[0].tenant) }
    }

    if filed[1..].any(each => key_of(each.tenant) != key_of(filed[0].tenant)) {
      problems.push(:claim_id_reused(filed[0].id))
    }
  }

  problems
}

fn differing_amounts(expenses: [Expense]) -> List<Problem> {
  claim result.is_empty() == amounts_agree(expenses)

  var problems = List<Problem>()
  groups = grouped(expenses, each => each.receipt)
  for at, copies in groups {
    invariant problems.is_empty() == every group in groups[..at] {
      every each in group { each.amount == group[0].amount }
    }

    if copies.first_where(each => each.amount != copies[0].amount) is some(other) {
      problems.push(:two_amounts(copies[0].receipt, copies[0].amount, other.amount))
    }
  }

  problems
}

// `filed` is all of one tenant's claims. The first one gives the spelling of each name.
fn merge_one(filed: [Claim], period: Span, edit problems: List<Problem>) -> Tenant {
  require filed.size > 0
  claim result.name == filed[0].tenant
  claim problems.is_empty() == ((old problems).is_empty() and tell_one_story(filed, period))
  claim if problems.is_empty() { is_as_filed(result, filed, period) }

  name = filed[0].tenant
  household = filed[0].household
  if filed[1..].first_where(each => key_of(each.household) != key_of(household)) is some(other) {
    problems.push(:two_households(name, household, other.household))
  }

  stays = join_stays(name, filed.flat_map(each => each.tenancies), period, edit problems)
  if stays.is_empty() { problems.push(:no_tenancy(name)) }

  expenses = without_repeats(filed.flat_map(each => each.expenses), each => each.receipt)
  receipts = expenses.map(expense => Receipt { expense, share: expense.amount, claimants: 1 })
  prove identical(receipts.map(receipt => receipt.expense), expenses)
  Tenant {
    name,
    household,
    claim_ids: without_repeats(filed.map(each => Text(each.id)), id => id),
    is_contested: filed.any(each => each.contested),
    stays,
    receipts,
  }
}

// Keeps the first of the items whose labels match.
pub fn without_repeats<T: Copy + Owned>(items: [T], label: fn(T) -> Text) -> List<T> {
  claim result.all_distinct(each => key(label(each)))
  claim every one in result {
    any other in items { identical(one, other) }
  }

  claim every each in items {
    any one in result { key(label(one)) == key(label(each)) }
  }

  var seen = Set<Text>(), kept = List<T>()
  for item in items {
    invariant every one in kept {
      seen.has(key(label(one))) and any other in items { identical(one, other) }
    }

    invariant every name: Text {
      if seen.has(name) {
        any one in kept { key(label(one)) == name }
      }
    }

    if seen.add(key_of(label(item))) { kept.push(item) }
  }

  kept
}

// Being in two apartments at once is refused, since any guess would also change what the roommates
// in one of them receive.
fn join_stays(
  name: Str,
  tenancies: [Tenancy],
  period: Span,
  edit problems: List<Problem>,
) -> List<Stay> {
  claim has_same_days(result, tenancies, period)
  claim result.is_empty() == every each in tenancies { not reaches(each, period) }
  claim problems.is_empty() == ((old problems).is_empty() and is_in_one_place(tenancies, period))
  claim if problems.is_empty() { are_apart(result) }

  var stays = List<Stay>()
  sorted = tenancies.sorted_by(each => each.from)
  proof order_is_ignored(sorted, tenancies)
  for at, tenancy in sorted {
    invariant has_same_days(stays, sorted[..at], period)
    invariant if problems.is_empty() { (old problems).is_empty() and are_apart(stays) }

    invariant stays.is_empty() == every each in sorted[..at] { not reaches(each, period) }
    invariant every stay in stays {
      stay.span.from <= period.from or every each in sorted[at..] { stay.span.from <= each.from }
    }

    proof one_more_tenancy(sorted, at)
    span = period.during(tenancy) else continue
    prove every date: Date {
      span.has(date) == (period.has(date) and covers(tenancy, date))
    }

    if add_stay(edit stays, Stay { apartment: tenancy.apartment, span }) is some(other) {
      proof two_places(tenancies, period, key(other), key(tenancy.apartment), span.from)
      problems.push_unique(:two_apartments(name, other, tenancy.apartment, span.from))
    }
  }

  proof one_place(stays, tenancies, period)
  stays
}

// Whether some day is spent in two different apartments.
pub fn are_in_two_places(stays: [Stay]) -> Bool {
  claim result == any date: Date { is_in_two_places(stays, date) }

  var joined = List<Stay>()
  sorted = stays.sorted_by(stay => stay.span.from)
  for at, stay in sorted {
    invariant are_apart(joined)  // So far, no day is in two apartments.
    invariant every one in joined {
      every each in sorted[at..] { one.span.from <= each.span.from }
    }

    invariant every place: Text {
      every date: Date {
        lived_in(joined, place, date) == lived_in(sorted[..at], place, date)
      }
    }

    if add_stay(edit joined, stay) is not none {
      prove is_in_two_places(stays, stay.span.from)
      return true
    }
  }

  proof never_in_two_places(stays, joined)
  false
}

// Joins `next` to the last stay if they touch. If that was elsewhere, and hadn't ended when `next`
// began, this returns its apartment.
fn add_stay(edit stays: List<Stay>, next: Stay) -> Text? {
  proved require every stay in stays { stay.span.from <= next.span.from }
  claim every stay in stays { stay.span.from <= next.span.from }
  claim not stays.is_empty()
  claim if result is none and are_apart(old stays) { are_apart(stays) }
  claim if result is some(other) {
    key(other) != key(next.apartment) and lived_in(old stays, key(other), next.span.from)
  }

  claim every place: Text {
    every date: Date {
      lived_in(stays, place, date)
        == (lived_in(old stays, place, date)
          or key(next.apartment) == place and next.span.has(date))
    }
  }

  var other: Text? = none
  if edit stays.last() is some(last) {
    proof gap_between(last.span.to, next.span.from)
    gap = time.days_between(last.span.to, next.span.from)
    if gap <= 1 and key_of(last.apartment) == key_of(next.apartment) {
      if next.span.to > last.span.to { last.span = Span { from: last.span.from, to: next.span.to } }
      return none
    }

    if gap <= 0 { other = last.apartment }
  }

  stays.push(next)
  other
}

// A receipt is repaid once, so the tenants who handed in the same one get equal parts of it.
fn split_shared_receipts(edit tenants: List<Tenant>) {
  proved require every tenant in tenants {
    tenant.documents().all_distinct(each => key(each.receipt))
  }

  claim tenants.size == old tenants.size
  claim every t, tenant in tenants { differ_only_in_shares(tenant, (old tenants)[t]) }
  claim every t, tenant in tenants { has_parts(tenant.receipts, tenants, tenants[..t]) }

  spec before = tenants
  ids = tenants.map(tenant => receipt_ids(tenant))
  prove every t, each in ids {
    each == ids_of(before[t].documents()) and each.all_distinct(id => id)
  }

  var claimants = Map<Text, Int>(), served = Map<Text, Int>()
  for t, each in ids {
    invariant every id: Text { tallied(claimants, id) == holders(id, before[..t]) }

    tally(edit claimants, each)
  }

  for t in 0..ids.size {
    invariant tenants.size == before.size
      and every u in t..before.size { identical(tenants[u], before[u]) }
    invariant every id: Text { tallied(served, id) == holders(id, before[..t]) }
    invariant every u in 0..t { differ_only_in_shares(tenants[u], before[u]) }
    invariant every u in 0..t { has_parts(tenants[u].receipts, before, before[..u]) }

    set_shares(edit tenants[t].receipts, ids[t], claimants, served)
    tally(edit served, ids[t])
  }

  prove every t in 0..=before.size {
    every id: Text { holders(id, tenants[..t]) == holders(id, before[..t]) }
  }
}

fn receipt_ids(tenant: Tenant) -> List<Text> {
  claim result == ids_of(tenant.documents())

  tenant.receipts.map(receipt => key_of(receipt.expense.receipt))
}

fn tally(edit counts: Map<Text, Int>, ids: [Text]) {
  proved require ids.all_distinct(id => id)
  claim every id: Text {
    tallied(counts, id) == tallied(old counts, id) + Int(ids.has(id))
  }

  for at, each in ids {
    invariant every id: Text {
      tallied(counts, id) == tallied(old counts, id) + Int(ids[..at].has(id))
    }

    counts.get_or_insert(each, 0) += 1
  }
}

// `served` counts the tenants who already have their part of each receipt.
fn set_shares(
  edit receipts: List<Receipt>,
  ids: [Text],
  claimants: Map<Text, Int>,
  served: Map<Text, Int>,
) {
  proved require ids.size == receipts.size
  claim receipts.size == ids.size
  claim every r, receipt in receipts {
    identical(receipt.expense, (old receipts)[r].expense)
      and is_part(receipt, tallied(claimants, ids[r]), tallied(served, ids[r]))
  }

  for r, id in ids {
    edit receipt = receipts[r]
    receipt.claimants = claimants[id]
    receipt.share = equal_part(receipt.expense.amount, receipt.claimants, served.get(id) else 0)
  }
}

// The earlier parts get the odd cents.
fn equal_part(amount: Money, parts: Int, position: Int) -> Money {
  money.Dollars.units(amount.units / parts + if position < amount.units % parts { 1 } else { 0 })
}
