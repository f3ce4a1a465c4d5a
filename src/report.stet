// The office's own view of a distribution: every tenant's figures, and the entries to check.
import unicode
import ./case_file { key_of }
import ./merging
import ./money { Money, dollars }
import ./rounds { Account, Round }
import ./settlement { Award, Distribution }

pub fn text(distribution: Distribution) -> Text {
  awards = distribution.awards()
  var report =
    "{distribution.title}\n\n{tenant_table(distribution)}\n{totals(awards, distribution.plan.fund)}"
  checks = things_to_check(distribution, awards)
  if not checks.is_empty() {
    report.add("\nTo check before letters go out:\n")
    for line in checks { report.add("- {line}\n") }
  }

  report
}

fn tenant_table(distribution: Distribution) -> Text {
  var rows: List<List<Text>> = [
    ["Tenant", "Household", "Points", "Expenses", "Award", "Held back", "Notes"],
  ]
  for household in distribution.households {
    is_at_cap = distribution.is_at_cap(household)
    for award in household {
      var notes = List<Text>()
      if award.tenant.is_contested { notes.push("contested") }
      if is_at_cap { notes.push("at cap") }
      if distribution.is_minimum(award) { notes.push("minimum") }
      if award.expenses_repaid < award.tenant.expenses() { notes.push("expenses cut") }
      rows.push([
        award.tenant.name,
        award.tenant.household,
        "{award.points()}",
        dollars(award.expenses_repaid),
        dollars(award.paid()),
        dollars(award.held_back()),
        notes.join(", "),
      ])
    }
  }

  unicode.format_table(rows, [:left, :left, :right, :right, :right, :right, :left])
}

fn totals(awards: [Award], fund: Money) -> Text {
  rows: List<List<Text>> = [
    ["Awards", dollars(awards.sum(award => award.paid()))],
    ["Held back", dollars(awards.sum(award => award.held_back()))],
    ["Fund", dollars(fund)],
  ]

  unicode.format_table(rows, [:left, :right])
}

// What was decided from matching labels, or from labels that found no match, and then the entries
// that may be slips.
fn things_to_check(distribution: Distribution, awards: [Award]) -> List<Text> {
  var lines = List<Text>(), sharers = Map<Text, (Text, List<Text>)>()
  for group in distribution.look_alikes {
    labels = group.labels.map(label => "\"{label}\"").join(", ")
    lines.push("These {group.kind.name} look alike, but were counted separately: {labels}.")
  }

  for award in awards {
    tenant = award.tenant
    if tenant.claim_ids.size > 1 {
      lines.push("Claims {tenant.claim_ids.join(", ")} were merged as one tenant, {tenant.name}.")
    }

    for receipt in tenant.receipts.filter(receipt => receipt.claimants > 1) {
      id = receipt.expense.receipt
      sharers.get_or_insert(key_of(id), (id, [])).1.push(tenant.name)
    }
  }

  for _, (id, names) in sharers {
    lines.push("Receipt {id} was split among {names.join(", ")}.")
  }

  for name in distribution.apartments_without_claims {
    lines.push("Apartment {name} has outages, but nobody claims to have lived there.")
  }

  for name in distribution.apartments_without_outages {
    lines.push("Apartment {name} has tenants, but no outages between the plan's dates.")
  }

  for household in distribution.households {
    if merging.are_in_two_places(household.flat_map(award => award.tenant.stays)) {
      name = household[0].tenant.household
      lines.push("Household {name} shares one cap, but is in different apartments on the same day.")
    }
  }

  for stray in distribution.strays {
    entry = match stray {
      :outage(outage) => "outage from {outage.from}"
      :tenancy(tenancy, claim_id) => "tenancy from {tenancy.from} on claim {claim_id}"
    }

    lines.push("The {entry} has no day between the plan's dates.")
  }

  lines
}

pub fn later_text(round: Round) -> Text {
  "{round.title}\nRound {round.number}\n\n{account_table(round)}\n{later_totals(round)}"
}

fn account_table(round: Round) -> Text {
  var rows: List<List<Text>> = [
    ["Tenant", "Household", "Points", "Expenses", "Paid before", "Pay now", "Held back", "Notes"],
  ]
  for household in round.households {
    is_at_cap = round.is_at_cap(household)
    for account in household {
      rows.push([
        account.tenant.name,
        account.tenant.household,
        "{account.points()}",
        dollars(account.expenses_repaid()),
        dollars(account.paid_before),
        dollars(account.pay_now()),
        dollars(account.held_back()),
        notes_on(account, is_at_cap),
      ])
    }
  }

  unicode.format_table(rows, [:left, :left, :right, :right, :right, :right, :right, :left])
}

fn notes_on(account: Account, is_at_cap: Bool) -> Text {
  if account.has_dropped_out() { return "rejected" }

  var notes = List<Text>()
  if account.tenant.is_contested { notes.push("contested") }
  if is_at_cap { notes.push("at cap") }
  if account.expenses_repaid() < account.tenant.expenses() { notes.push("expenses cut") }
  if account.skipped > 0 { notes.push("too small") }
  notes.join(", ")
}

fn later_totals(round: Round) -> Text {
  accounts = round.accounts()
  var rows: List<List<Text>> = [
    ["Paid before", dollars(accounts.sum(account => account.paid_before))],
    ["Pay now", dollars(accounts.sum(account => account.pay_now()))],
    ["Held back", dollars(accounts.sum(account => account.held_back()))],
  ]

  if round.held_for_court > 0 {
    rows.push(["Held for the court", dollars(round.held_for_court)])
  }

  rows.push(["Fund", dollars(round.plan.fund)])
  unicode.format_table(rows, [:left, :right])
}
