// What a member sells a cubic meter for.

// No currency is named.
pub type Money = Decimal(2)

pub type Price = Money
  where 0.01 <= it <= 99_999.99, "Enter a price from 0.01 to 99,999.99, with at most two decimals."
