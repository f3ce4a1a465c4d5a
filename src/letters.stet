// Writes each tenant's award letter. A letter names nobody else, and gives nobody else's figures.
import unicode
import ./case_file { Plan }
import ./hardship { Hardship, parts_per_point, points_for }
import ./merging { Stay, Tenant }
import ./money { Money, dollars }
import ./rounds { Account, Round }
import ./settlement { Award, Distribution }
import ./shares

pub data Letter { tenant: Text, text: Text }

// Returns a letter for each tenant, in the order of the report.
pub fn write_all(distribution: Distribution) -> List<Letter> {
  claim result.map(letter => letter.tenant) == distribution.tenants().map(tenant => tenant.name)
  claim every letter in result { is_own(letter, distribution) }

  var letters = List<Letter>()
  for h, household in distribution.households {
    invariant letters.map(letter => letter.tenant)
      == distribution.households[..h].flat_map(each => each).map(award => award.tenant.name)

    is_at_cap = distribution.is_at_cap(household)
    spec earlier = letters.map(letter => letter.tenant)
    for i, award in household {
      invariant letters.map(letter => letter.tenant)
        == earlier + household[..i].map(each => each.tenant.name)

      letters.push(Letter {
        tenant: award.tenant.name,
        text: write(distribution, award, is_at_cap),
      })
    }
  }

  letters
}

// The letter is written from the award of the tenant that it's for.
pub spec fn is_own(letter: Letter, distribution: Distribution) -> Bool {
  any household in distribution.households {
    any award in household {
      award.tenant.name == letter.tenant
        and write(distribution, award, distribution.is_at_cap(household)) returns _
        and write(distribution, award, distribution.is_at_cap(household)) == letter.text
    }
  }
}

// Of the other tenants, all that a letter can tell is the common rate, and whether the household is
// at the cap.
pub proof fn others_stay_private(
  one: Distribution,
  other: Distribution,
  award: Award,
  is_at_cap: Bool,
) {
  require one.title == other.title, one.plan == other.plan, one.rate == other.rate
  claim write(one, award, is_at_cap) == write(other, award, is_at_cap)
}

fn write(distribution: Distribution, award: Award, is_at_cap: Bool) -> Text {
  paragraphs: List<Text> = [
    opening(distribution.title, award.tenant.claim_ids, award.tenant.name),
    headline(award),
    breakdown(award, distribution.is_minimum(award)),
    what_counted(award.tenant, award.hardship, award.expenses_repaid, distribution.plan)
      + explanation(distribution, award, is_at_cap),
  ]

  paragraphs.join("\n")
}

pub spec fn gets_letter(account: Account) -> Bool {
  account.paid() > account.paid_before.units or account.decided.size > 0
}

// Returns a letter for each tenant who is paid in this round or has a claim decided in it, in the
// order of the report.
pub fn write_all_later(round: Round) -> List<Letter> {
  spec due = round.households.flat_map(each => each).filter(each => gets_letter(each))

  claim result.size == due.size
  claim every i, letter in result {
    letter.tenant == due[i].tenant.name
      and letter.text
        == write_later(round.title, round.number, round.has_decisions(), round.plan, due[i])
  }

  has_decisions = round.has_decisions()
  readers = round.accounts().filter(each => each.pay_now() > 0 or not each.decided.is_empty())
  readers.map(account => Letter {
    tenant: account.tenant.name,
    text: write_later(round.title, round.number, has_decisions, round.plan, account),
  })
}

fn write_later(title: Str, round: Int, has_decisions: Bool, plan: Plan, account: Account) -> Text {
  occasion = if has_decisions { ", which follows decisions on contested claims" } else { "" }
  var news = "This is round {round} of the settlement{occasion}.\n"
  for each in account.decided {
    news.add("Your claim {each.claim_id} was {each.outcome.name}.\n")
  }

  if account.skipped > 0 {
    kept = dollars(account.skipped)
    news.add("Your payment of {kept} is too small to send now, and is being kept for you.\n")
  }

  var paragraphs: List<Text> = [
    opening(title, account.claim_ids, account.tenant.name),
    news,
    amounts([
      ["Paid before", dollars(account.paid_before)],
      ["This payment", dollars(account.pay_now())],
      ["Held back", dollars(account.held_back())],
    ]),
  ]

  if not account.has_dropped_out() {
    // The letter blames the fund and the cap for any cut, so this goes by the total before
    // skipping.
    repaid = min(account.tenant.expenses(), account.total_before_skipping())
    paragraphs.push(what_counted(account.tenant, account.hardship, repaid, plan))
  }

  paragraphs.join("\n")
}

fn opening(title: Str, claim_ids: [Text], name: Str) -> Text {
  claims = if claim_ids.size == 1 { "Claim" } else { "Claims" }
  "{title}\n{claims} {claim_ids.join(", ")}\n\nDear {name},\n"
}

// The paragraphs on the tenant's claims, expenses, days and points.
fn what_counted(tenant: Tenant, hardship: Hardship, expenses_repaid: Money, plan: Plan) -> Text {
  var paragraphs = List<Text>()
  if tenant.claim_ids.size > 1 {
    paragraphs.push("We combined your claims, and counted each day and each receipt once.\n")
  }

  if not tenant.receipts.is_empty() { paragraphs.push(expenses(tenant, expenses_repaid)) }
  paragraphs.push(days_counted(tenant.stays, hardship))
  paragraphs.push(points(hardship, plan))
  paragraphs.join("\n")
}

fn headline(award: Award) -> Text {
  if not award.tenant.is_contested {
    return "Your award from the settlement is {dollars(award.paid())}.\n"
  }

  "Your claim is still contested, so nothing is being paid on it now.\n"
    + "We are holding back {dollars(award.held_back())} until it is decided.\n"
}

fn breakdown(award: Award, is_minimum: Bool) -> Text {
  rest = if is_minimum { "To reach the minimum award" } else { "Share for hardship" }
  total = if award.tenant.is_contested { "Total held back" } else { "Total award" }
  amounts([
    ["Expenses repaid", dollars(award.expenses_repaid)],
    [rest, dollars(award.amount - award.expenses_repaid)],
    [total, dollars(award.amount)],
  ])
}

fn expenses(tenant: Tenant, repaid: Money) -> Text {
  var rows = List<List<Text>>()
  for receipt in tenant.receipts {
    expense = receipt.expense
    var label = "{expense.description} (receipt {expense.receipt})"
    if receipt.claimants > 1 { label.add(", split {receipt.claimants} ways") }
    rows.push([label, dollars(receipt.share)])
  }

  var text = "Your documented expenses:\n{amounts(rows)}"
  if repaid < tenant.expenses() {
    text.add("These could not be repaid in full within the fund and the household cap.\n")
  }

  text
}

fn days_counted(stays: [Stay], hardship: Hardship) -> Text {
  var text = "The time that we counted:\n"
  for stay in stays {
    text.add("    Apartment {stay.apartment}, {stay.span.from} to {stay.span.to}\n")
  }

  for (days, what) in [
    (hardship.days_without_heat, "without heat"),
    (hardship.days_without_water, "without water"),
    (hardship.days_without_both, "with neither heat nor water"),
  ] {
    if days > 0 { text.add("    {days.with_noun("day")} {what}\n") }
  }

  if hardship.days_shared > 0 {
    text.add("On {hardship.days_shared.with_commas()} of those days you shared the apartment.\n")
    text.add("A shared day's points are split equally among everyone who claimed it.\n")
  }

  text
}

fn points(hardship: Hardship, plan: Plan) -> Text {
  monthly = plan.points_per_month
  "The plan gives {monthly.no_heat} points for a month without heat, "
    + "{monthly.no_water} for a month\nwithout water, "
    + "and {monthly.no_heat_or_water} for a month with neither. "
    + "You have {points_for(hardship)} points.\n"
}

// The sentence that says what set the total in round 1.
fn explanation(distribution: Distribution, award: Award, is_at_cap: Bool) -> Text {
  plan = distribution.plan
  if is_at_cap {
    "Your household's total is limited to the cap of {dollars(plan.household_cap)}.\n"
  } else if distribution.is_minimum(award) {
    "Your total was raised to the plan's minimum of {dollars(plan.minimum_award)}.\n"
  } else if award.hardship.parts > 0 {
    "Each point is worth about {point_value(distribution.rate)}.\n"
  } else {
    ""
  }
}

// This isn't a Money, since a whole point can be worth far more than the fund.
fn point_value(rate: shares.Rate) -> Text {
  cents = (i128(rate.cents) * parts_per_point + rate.per / 2) / rate.per
  "${cents / 100}.{Int(cents % 100).zero_pad(2)}".with_commas()
}

fn amounts(rows: [List<Text>]) -> Text {
  unicode.format_table(rows.map(row => copy ["    {row[0]}", row[1]][..]), [:left, :right])
}
