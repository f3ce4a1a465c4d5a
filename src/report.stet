// The office's own view of a distribution: every tenant's figures, and the lines to check.
import unicode
import ./merging { Tenant }
import ./money { Money, dollars }
import ./rounds { Account, Round }
import ./settlement { Award, Distribution }
import ./to_check

pub fn text(distribution: Distribution) -> Text {
  awards = distribution.awards()
  var report =
    "{distribution.title}\n\n{tenant_table(distribution)}\n{totals(awards, distribution.plan.fund)}"
  lines = to_check.lines(distribution)
  if not lines.is_empty() {
    report.add("\nTo check before letters go out:\n")
    for line in lines { report.add("- {line}\n") }
  }

  report
}

fn tenant_table(distribution: Distribution) -> Text {
  var rows: List<List<Text>> = [
    ["Tenant", "Household", "Points", "Expenses", "Award", "Held back", "Notes"],
  ]
  for household in distribution.households {
    is_at_cap = distribution.is_at_cap(household)
    for award in household {
      is_minimum = distribution.is_minimum(award)
      rows.push([
        award.tenant.name,
        award.tenant.household,
        "{award.points()}",
        dollars(award.expenses_repaid),
        dollars(award.paid()),
        dollars(award.held_back()),
        notes_on(award.tenant, award.expenses_repaid, is_at_cap, is_minimum),
      ])
    }
  }

  unicode.format_table(rows, [:left, :left, :right, :right, :right, :right, :left])
}

// Only round 1 notes a minimum, and only a later round skips a payment.
fn notes_on(
  tenant: Tenant,
  expenses_repaid: Money,
  is_at_cap: Bool,
  is_minimum: Bool = false,
  is_skipped: Bool = false,
) -> Text {
  var notes = List<Text>()
  if tenant.is_contested { notes.push("contested") }
  if is_at_cap { notes.push("at cap") }
  if is_minimum { notes.push("minimum") }
  if expenses_repaid < tenant.expenses() { notes.push("expenses cut") }
  if is_skipped { notes.push("too small") }
  notes.join(", ")
}

fn totals(awards: [Award], fund: Money) -> Text {
  rows: List<List<Text>> = [
    ["Awards", dollars(awards.sum(award => award.paid()))],
    ["Held back", dollars(awards.sum(award => award.held_back()))],
    ["Fund", dollars(fund)],
  ]

  unicode.format_table(rows, [:left, :right])
}

pub fn later_text(round: Round) -> Text {
  "{round.title}\nRound {round.number}\n\n{account_table(round)}\n{later_totals(round)}"
}

fn account_table(round: Round) -> Text {
  var rows: List<List<Text>> = [
    ["Tenant", "Household", "Points", "Expenses", "Paid before", "Pay now", "Held back", "Notes"],
  ]
  for household in round.households {
    is_at_cap = round.is_at_cap(household)
    for account in household {
      rows.push([
        account.tenant.name,
        account.tenant.household,
        "{account.points()}",
        dollars(account.expenses_repaid()),
        dollars(account.paid_before),
        dollars(account.pay_now()),
        dollars(account.held_back()),
        later_notes_on(account, is_at_cap),
      ])
    }
  }

  unicode.format_table(rows, [:left, :left, :right, :right, :right, :right, :right, :left])
}

fn later_notes_on(account: Account, is_at_cap: Bool) -> Text {
  if account.has_dropped_out() { return "rejected" }
  notes_on(account.tenant, account.expenses_repaid(), is_at_cap, is_skipped: account.skipped > 0)
}

fn later_totals(round: Round) -> Text {
  accounts = round.accounts()
  var rows: List<List<Text>> = [
    ["Paid before", dollars(accounts.sum(account => account.paid_before))],
    ["Pay now", dollars(accounts.sum(account => account.pay_now()))],
    ["Held back", dollars(accounts.sum(account => account.held_back()))],
  ]

  if round.held_for_court > 0 {
    rows.push(["Held for the court", dollars(round.held_for_court)])
  }

  rows.push(["Fund", dollars(round.plan.fund)])
  unicode.format_table(rows, [:left, :right])
}
