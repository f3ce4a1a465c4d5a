// Short ways to write a case in a test.
import time { Date }
import ./case_file {
  Apartments, Case, Claim, Condition, Decisions, Expense, Outage, Plan, Severity, Tenancy,
}
import ./hardship { Span }
import ./money { Money }

pub const example: [u8] = embed "../examples/alder-street.json"

// The example's text, with that JSON as its `later_rounds`.
pub fn example_with_rounds(rounds: Str) -> List<u8> {
  example.replace(`"claims"`, `"later_rounds": ` + rounds + `, "claims"`)
}

pub fn alder_street(later_rounds: [Decisions] = []) -> Case {
  Case { ..case_file.parse(example), later_rounds }
}

pub const severity = Severity { no_heat: 10, no_water: 8, no_heat_or_water: 15 }

pub fn date(text: Str) -> Date { Date.parse(text) else panic("that isn't a date") }

pub fn year_2025() -> Span { Span { from: date("2025-01-01"), to: date("2025-12-31") } }

pub fn outage(condition: Condition, from: Str, to: Str, apartments: Apartments = ["1A"]) -> Outage {
  Outage { apartments, condition, from: date(from), to: date(to) }
}

pub fn tenancy(apartment: Str, from: Str = "2020-01-01", to: Str? = none) -> Tenancy {
  Tenancy { apartment, from: date(from), to: to.map(text => date(text)) }
}

pub fn expense(receipt: Str, amount: Money) -> Expense {
  Expense { receipt, amount, description: "Space heater" }
}

// Unless the call says otherwise, the tenant has always lived in that apartment, and their
// household is their last name.
pub fn filing(
  id: Str,
  tenant: Str,
  apartment: Str,
  expenses: [Expense] = [],
  household: Str? = none,
  from: Str = "2020-01-01",
  to: Str? = none,
) -> Claim {
  last_name = tenant.words().last() else panic("a name isn't blank")
  tenancies = [tenancy(apartment, from, to)]
  Claim { id, tenant, household: household else last_name, tenancies, expenses }
}

pub fn contested(filed: Claim) -> Claim { Claim { ..filed, contested: true } }

pub fn plan_for(
  period: Span,
  fund: Money,
  minimum_award: Money,
  household_cap: Money,
  points_per_month: Severity = severity,
) -> Plan {
  Plan { fund, minimum_award, household_cap, from: period.from, to: period.to, points_per_month }
}

// Apartments 1A, 2B and 3C had no heat in January.
pub fn cold_january(
  fund: Money,
  minimum: Money,
  cap: Money,
  claims: [Claim],
  later_rounds: [Decisions] = [],
) -> Case {
  outages = [outage(:no_heat, "2025-01-01", "2025-01-31", ["1A", "2B", "3C"])]
  plan = plan_for(year_2025(), fund, minimum, cap)
  Case { title: "Test", plan, outages, claims, later_rounds }
}

// A plan for April 2025, in which each day without heat is a point.
pub fn april_plan(fund: Money, minimum: Money, cap: Money) -> Plan {
  april = Span { from: date("2025-04-01"), to: date("2025-04-30") }
  plan_for(april, fund, minimum, cap, Severity { no_heat: 30, no_water: 20, no_heat_or_water: 40 })
}

// Those apartments had no heat in April.
pub fn cedar_row(
  plan: Plan,
  cold: Apartments,
  claims: [Claim],
  later_rounds: [Decisions] = [],
) -> Case {
  outages = [outage(:no_heat, "2025-04-01", "2025-04-30", cold)]
  Case { title: "Tenants of 5 Cedar Row", plan, outages, claims, later_rounds }
}
