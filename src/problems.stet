// The reasons why a case can't be divided as it was entered.
import time { Date }
import ./money { Money, dollars }

// Nothing has been awarded, and these have to be put right first.
pub data Refusal { problems: List<Problem> }

pub type Problem =
  | claim_id_reused(id: Text)
  | two_households(tenant: Text, first: Text, second: Text)
  | two_apartments(tenant: Text, first: Text, second: Text, date: Date)
  | no_tenancy(tenant: Text)
  | two_amounts(receipt: Text, first: Money, second: Money)
  | too_large
  | minimums_over_cap(household: Text, needed: Money, cap: Money)
  | minimums_over_fund(needed: Money, left: Money)
  | unspent(amount: Money)
  | unknown_claim(id: Text, round: Int)
  | not_contested(id: Text, round: Int)
  | decided_twice(id: Text, round: Int)
  | uncontested_copy(id: Text, rejected_id: Text, round: Int)

pub Problem is Shown {
  fn text(self) -> Text {
    match self {
      :claim_id_reused(id) => "Claim {id} is entered for more than one tenant."
      :two_households(tenant, first, second) =>
        "{tenant} is in household {first} and also in {second}. "
          + "If these are two people, tell their names apart."
      :two_apartments(tenant, first, second, date) =>
        "{tenant} is in apartment {first} and also in {second} on {date}. "
          + "End one tenancy before the other begins."
      :no_tenancy(tenant) =>
        "{tenant} has no tenancy between the plan's dates. Correct the dates or remove the claim."
      :two_amounts(receipt, first, second) =>
        "Receipt {receipt} is entered as {dollars(first)} and also as {dollars(second)}. "
          + "Enter its whole amount on each claim, or give different receipts different ids."
      :too_large => "The expenses, minimums or points add up to more than can be counted exactly."
      :minimums_over_cap(household, needed, cap) =>
        "The minimum awards in household {household} come to {dollars(needed)}, "
          + "which is above the cap of {dollars(cap)}."
      :minimums_over_fund(needed, left) =>
        "The fund can't afford the minimum awards. Raising everyone to the minimum takes "
          + "{dollars(needed)}, and only {dollars(left)} is left after expenses."
      :unspent(amount) => "{dollars(amount)} of the fund can't be awarded, "
        + "since no household with hardship points has room under the cap."
      :unknown_claim(id, round) => "Round {round} decides claim {id}, but no claim has that id."
      :not_contested(id, round) => "Round {round} decides claim {id}, which isn't contested."
      :decided_twice(id, round) => "Round {round} decides claim {id}, which is already decided."
      :uncontested_copy(id, rejected_id, round) =>
        "Round {round} rejects claim {rejected_id}, but the same tenant's claim {id} has a day or "
          + "a receipt in common with it, and was never contested. "
          + "Mark {id} contested too, and decide it in that round or a later one."
    }
  }
}
