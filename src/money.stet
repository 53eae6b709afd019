// Reais and pesos both have two decimal places.
pub type Money = Decimal(2)

// Fifteen digits is the most that a JSON reader can be trusted not to round.
pub type Amount = Money where -9_999_999_999_999.99 <= it <= 9_999_999_999_999.99
pub type Positive = Money where 0.01 <= it <= 9_999_999_999_999.99
pub type Threshold = Money where 0 <= it <= 9_999_999_999_999.99
