// Short ways to write a case in a test.
import time { Date }
import ./case_file { Apartments, Claim, Condition, Expense, Outage, Severity, Tenancy }
import ./money { Money }

pub const severity = Severity { no_heat: 10, no_water: 8, no_heat_or_water: 15 }

pub fn date(text: Str) -> Date { Date.parse(text) else panic("that isn't a date") }

pub fn outage(condition: Condition, from: Str, to: Str, apartments: Apartments = ["1A"]) -> Outage {
  Outage { apartments, condition, from: date(from), to: date(to) }
}

pub fn tenancy(apartment: Str, from: Str = "2020-01-01", to: Str? = none) -> Tenancy {
  Tenancy { apartment, from: date(from), to: to.map(text => date(text)) }
}

pub fn expense(receipt: Str, amount: Money) -> Expense {
  Expense { receipt, amount, description: "Space heater" }
}

// A claim by someone who is a household of one, and has always lived in that apartment.
pub fn filing(id: Str, tenant: Str, apartment: Str, expenses: [Expense] = []) -> Claim {
  Claim { id, tenant, household: tenant, tenancies: [tenancy(apartment)], expenses }
}

pub fn contested(filed: Claim) -> Claim { Claim { ..filed, contested: true } }
