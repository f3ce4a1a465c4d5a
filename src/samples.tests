// Short ways to write a case in a test.
import time { Date }
import ./case_file { Claim, Expense, Tenancy }
import ./money { Money }

pub fn date(text: Str) -> Date { Date.parse(text) else panic("that isn't a date") }

pub fn tenancy(apartment: Str, from: Str = "2020-01-01", to: Str? = none) -> Tenancy {
  Tenancy { apartment, from: date(from), to: to.map(text => date(text)) }
}

pub fn expense(receipt: Str, amount: Money) -> Expense {
  Expense { receipt, amount, description: "Space heater" }
}

// A claim by someone who is a household of one, and has always lived in that apartment.
pub fn filing(id: Str, tenant: Str, apartment: Str, expenses: [Expense] = []) -> Claim {
  Claim { id, tenant, household: tenant, tenancies: [tenancy(apartment)], expenses }
}
