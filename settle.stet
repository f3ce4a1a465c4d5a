// Divides a settlement among tenants. This is the module that other projects import.
pub module

import json
import ./src/case_file
import ./src/decisions
import ./src/hardship
import ./src/letters
import ./src/to_check/look_alikes
import ./src/merging
import ./src/money
import ./src/problems
import ./src/report
import ./src/rounds
import ./src/settlement
import ./src/shares
import ./src/to_check/strays

// What goes in.
pub type Case = case_file.Case
pub type Plan = case_file.Plan
pub type Severity = case_file.Severity
pub type Outage = case_file.Outage
pub type Apartments = case_file.Apartments
pub type Condition = case_file.Condition
pub type Claim = case_file.Claim
pub type Tenancy = case_file.Tenancy
pub type Expense = case_file.Expense
pub type Decisions = case_file.Decisions
pub type Label = case_file.Label
pub type Dollars = money.Dollars
pub type Money = money.Money

// What comes out.
pub type Distribution = settlement.Distribution
pub type Award = settlement.Award
pub type Points = hardship.Points
pub type Rate = shares.Rate
pub type Tenant = merging.Tenant
pub type Stay = merging.Stay
pub type Receipt = merging.Receipt
pub type Hardship = hardship.Hardship
pub type Span = hardship.Span
pub type LookAlikes = look_alikes.Group
pub type LabelKind = look_alikes.Kind
pub type Stray = strays.Stray
pub type Letter = letters.Letter
pub type Rounds = rounds.Rounds
pub type Round = rounds.Round
pub type Account = rounds.Account
pub type Decision = decisions.Decision
pub type Outcome = decisions.Outcome
pub type Refusal = problems.Refusal
pub type Problem = problems.Problem

pub fn parse(text: [u8]) -> Case fails json.Error { case_file.parse(text) }

// Round 1 alone, whatever later rounds the case lists.
pub fn divide(case: Case) -> Distribution fails Refusal { settlement.divide(case) }

pub fn letters_for(distribution: Distribution) -> List<Letter> { letters.write_all(distribution) }

pub fn report_for(distribution: Distribution) -> Text { report.text(distribution) }

// Round 1 and every later round.
pub fn divide_rounds(case: Case) -> Rounds fails Refusal { rounds.divide(case) }

pub fn later_letters_for(round: Round) -> List<Letter> { letters.write_all_later(round) }

pub fn later_report_for(round: Round) -> Text { report.later_text(round) }
