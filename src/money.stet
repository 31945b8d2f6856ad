// The estate's value, and what each share of it comes to. No currency is named.
import big { Nat }
import ./division { Division, Share }

// The smallest coin is 0.01.
pub type Money = Decimal(2)
pub type Value = Money where least_value <= it <= greatest_value

pub const least_value: Money = 0.01
pub const greatest_value: Money = 999_999_999_999_999.99

// Reads digits, with an optional point and one or two decimals.
pub fn read_value(text: Str) -> Value? {
  // By itself, `Money.read` would also accept +5, .5, 12., 1.230 and 1e3.
  (whole, decimals) = text.cut('.')
  if not is_digits(whole) { return none }
  if decimals is some(digits) and not (is_digits(digits) and digits.size <= 2) { return none }
  Value.of(try Money.read(text))
}

fn is_digits(text: Str) -> Bool {
  not text.is_empty() and text.bytes.all(byte => byte.is_digit())
}

// Each of those who have `share` gets `amount`.
pub data Payment { share: Share, amount: Money, is_rounded: Bool }
pub data Payout { payments: List<Payment>, left_over: Money }

// No table says who takes the coins that don't divide, so they're left over, and given to nobody.
pub fn pay_out(division: Division, value: Value) -> Payout {
  payments = division.shares.map(share => pay(share, division.denominator, value))
  paid = payments.sum(payment => payment.amount * payment.share.count)
  Payout { payments, left_over: value - paid }
}

fn pay(share: Share, denominator: Nat, value: Value) -> Payment {
  due = Nat.from_u64(u64(value.units)).mul(share.parts_each)
  divided = due.div_rem(denominator) else panic("a denominator is never zero")
  coins = divided.quotient.to_u64() else panic("a share is at most the whole estate")
  Payment { share, amount: Money.units(Int(coins)), is_rounded: not divided.remainder.is_zero() }
}
