// Divides a settlement among tenants. This is the module that other projects import.
pub module

import json
import ./src/case_file
import ./src/hardship
import ./src/letters
import ./src/look_alikes
import ./src/merging
import ./src/money
import ./src/problems
import ./src/report
import ./src/settlement
import ./src/shares

pub type Decisions = case_file.Decisions

// What goes in.
pub type Case = case_file.Case
pub type Plan = case_file.Plan
pub type Severity = case_file.Severity
pub type Outage = case_file.Outage
pub type Apartments = case_file.Apartments
pub type Condition = case_file.Condition
pub type Claim = case_file.Claim
pub type Tenancy = case_file.Tenancy
pub type Expense = case_file.Expense
pub type Label = case_file.Label
pub type Dollars = money.Dollars
pub type Money = money.Money

// What comes out.
pub type Distribution = settlement.Distribution
pub type Award = settlement.Award
pub type Points = settlement.Points
pub type Rate = shares.Rate
pub type Tenant = merging.Tenant
pub type Stay = merging.Stay
pub type Receipt = merging.Receipt
pub type Hardship = hardship.Hardship
pub type Span = hardship.Span
pub type LookAlikes = look_alikes.Group
pub type LabelKind = look_alikes.Kind
pub type Letter = letters.Letter
pub type Refusal = problems.Refusal
pub type Problem = problems.Problem

pub fn parse(text: [u8]) -> Case fails json.Error { case_file.parse(text) }

pub fn divide(case: Case) -> Distribution fails Refusal { settlement.divide(case) }

pub fn letters_for(distribution: Distribution) -> List<Letter> { letters.write_all(distribution) }

pub fn report_for(distribution: Distribution) -> Text { report.text(distribution) }
