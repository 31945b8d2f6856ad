// The estate's value, and what each share of it comes to. No currency is named.

// The smallest coin is 0.01.
pub type Money = Decimal(2)
pub type Value = Money where least_value <= it <= greatest_value

pub const least_value: Money = 0.01
pub const greatest_value: Money = 999_999_999_999_999.99

// Reads digits, with an optional point and one or two decimals.
pub fn read_value(text: Str) -> Value? {
  // By itself, `Money.read` would also accept +5, .5, 12., 1.230 and 1e3.
  (whole, decimals) = text.cut('.')
  if not is_digits(whole) { return none }
  if decimals is some(digits) and not (is_digits(digits) and digits.size <= 2) { return none }
  Value.of(try Money.read(text))
}

fn is_digits(text: Str) -> Bool {
  not text.is_empty() and text.bytes.all(byte => byte.is_digit())
}
