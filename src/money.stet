// Amounts of money, as people enter and read them.

pub type Dollars = Decimal(2)
pub type Money = Dollars where it >= 0, "can't be negative"

pub fn dollars(amount: Money) -> Text { "${amount.text().with_commas()}" }

test dollars {
  0         => "$0.00"
  1234567.5 => "$1,234,567.50"
}
