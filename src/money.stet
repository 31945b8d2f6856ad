// The estate's value, and what each share of it comes to. No currency is named.
import big { Nat }
import ./division { Division, Share, handed_out }

// The smallest coin is 0.01.
pub type Money = Decimal(2)
pub type Value = Money where least_value <= it <= greatest_value

pub const least_value: Money = 0.01
pub const greatest_value: Money = 999_999_999_999_999.99

// Reads digits, with an optional point and one or two decimals.
pub fn read_value(text: Str) -> Value? {
  // By itself, `Money.read` would also accept +5, .5, 12., 1.230 and 1e3.
  (whole, decimals) = text.cut('.')
  if not is_digits(whole) { return none }
  if decimals is some(digits) and not (is_digits(digits) and digits.size <= 2) { return none }
  Value.of(try Money.read(text))
}

fn is_digits(text: Str) -> Bool {
  not text.is_empty() and text.bytes.all(byte => byte.is_digit())
}

// Each of those who have `share` gets `amount`.
pub data Payment { share: Share, amount: Money, is_rounded: Bool }
pub data Payout { value: Value, payments: List<Payment>, left_over: Money }

// No table says who takes the coins that don't divide, so they're left over, and given to nobody.
pub fn pay_out(division: Division, value: Value) -> Payout {
  claim result.value == value
  claim result.payments.map(payment => payment.share) == division.shares
  claim every payment in result.payments { payment.is_fair(division.denominator, value) }

  // No coin is made up or lost, and less than one a person is left over.
  claim coins_paid(result.payments) + result.left_over.units == value.units
  claim 0 <= result.left_over.units < division.shares.sum(share => share.count)

  // Nobody gets less than someone whose fraction is the same or smaller.
  claim every mine in result.payments {
    every theirs in result.payments {
      if mine.share.parts_each.value() >= theirs.share.parts_each.value() {
        mine.amount >= theirs.amount
      }
    }
  }

  payments = division.shares.map(share => pay(share, division.denominator, value))
  proof shortfalls_add_up(payments, division.denominator, value)
  paid = payments.sum(payment => payment.amount * payment.share.count)
  Payout { value, payments, left_over: value - paid }
}

spec fn coins_paid(payments: [Payment]) -> Int {
  payments.sum(payment => payment.amount.units * payment.share.count)
}

// The amount is never more than is due. If it's less, it says so, and it's by a part of one coin.
spec fn Payment.is_fair(self, denominator: Nat, value: Value) -> Bool {
  shortfall = value.units * @share.parts_each.value() - @amount.units * denominator.value()
  0 <= shortfall < denominator.value() and @is_rounded == (shortfall > 0)
}

fn pay(share: Share, denominator: Nat, value: Value) -> Payment {
  claim result.share == share and result.is_fair(denominator, value)

  due = Nat.from_u64(u64(value.units)).mul(share.parts_each)
  divided = due.div_rem(denominator) else panic("a denominator is never zero")
  coins = divided.quotient.to_u64() else panic("a share is at most the whole estate")
  Payment { share, amount: Money.units(Int(coins)), is_rounded: not divided.remainder.is_zero() }
}

// Each person is short by less than a coin, so together they're short by less than one a person.
proof fn shortfalls_add_up(payments: [Payment], denominator: Nat, value: Value) {
  require every payment in payments { payment.is_fair(denominator, value) }

  spec shares = payments.map(payment => payment.share)
  spec shortfall = value.units * handed_out(shares) - coins_paid(payments) * denominator.value()
  claim 0 <= shortfall <= shares.sum(share => share.count) * (denominator.value() - 1)

  if payments.last() is some(last) {
    others = payments[..payments.size - 1]
    other_shares = others.map(payment => payment.share)
    count = last.share.count
    shortfalls_add_up(others, denominator, value)
    prove handed_out(shares) == handed_out(other_shares) + count * last.share.parts_each.value()
    short = value.units * last.share.parts_each.value() - last.amount.units * denominator.value()
    prove 0 <= short * count <= count * (denominator.value() - 1)
  }
}
