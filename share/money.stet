// Amounts of money, which are exact to the cent.

pub type Usd = Decimal(2)

// A form shows the message that follows each `where`.
pub type Amount = Usd where 0 < it <= 100_000, "Enter an amount from $0.01 to $100,000."
pub type Extra = Usd where 0 <= it <= 100_000, "Enter an amount from $0 to $100,000."

// Leaves out the cents of a whole number of dollars, as in $1,200 and $37.50.
pub fn dollars(amount: Usd) -> Text {
  (sign, size) = (if amount < 0 { "−" } else { "" }, amount.units.abs())
  cents = if size % 100 == 0 { "" } else { ".{(size % 100).zero_pad(2)}" }
  "{sign}${(size / 100).with_commas()}{cents}"
}

expect dollars(0) == "$0" and dollars(1200) == "$1,200"
expect dollars(37.50) == "$37.50" and dollars(-0.05) == "−$0.05"
