// Exact arithmetic. A teacher may write any fraction, so numbers have no upper limit.
import big { Nat }

pub fn nat(n: Size) -> Nat {
  claim result.value() == n

  Nat.from_u64(u64(n))
}

// Divides by a factor of `n`. It panics rather than round.
pub fn divide(n: Nat, factor: Nat) -> Nat {
  claim factor.value() > 0 and result.value() * factor.value() == n.value()

  division = n.div_rem(factor) else panic("a factor is never zero")
  if not division.remainder.is_zero() { panic("a factor leaves no remainder") }
  division.quotient
}

// Returns 0 if there are no numbers, or only zeros.
pub fn greatest_common_factor(numbers: [Nat]) -> Nat {
  var factor = nat(0)
  for n in numbers { factor = factor.gcd(n) }
  factor
}

// None of the numbers may be zero. Returns 1 if there are none.
pub fn least_common_multiple(numbers: [Nat]) -> Nat {
  claim if every n in numbers { n.value() > 0 } { result.value() > 0 }

  var multiple = nat(1)
  for n in numbers { multiple = multiple.mul(divide(n, multiple.gcd(n))) }
  multiple
}

// A fraction is kept in its lowest terms, so `==` compares values.
pub type Fraction { pub readonly numerator: Nat, pub readonly denominator: Nat }
  where not denominator.is_zero()

pub fn Fraction.new(numerator: Nat, denominator: Nat) -> Fraction {
  require not denominator.is_zero()
  claim result.numerator.value() * denominator.value()
    == numerator.value() * result.denominator.value()

  factor = numerator.gcd(denominator)
  Fraction { numerator: divide(numerator, factor), denominator: divide(denominator, factor) }
}

// Returns this fraction of `whole`, which has to be a multiple of the denominator.
pub fn Fraction.parts_of(self, whole: Nat) -> Nat {
  claim result.value() * @denominator.value() == @numerator.value() * whole.value()

  @numerator.mul(divide(whole, @denominator))
}

pub Fraction is Shown {
  fn text(self) -> Text {
    if @denominator == nat(1) { "{@numerator}" } else { "{@numerator}/{@denominator}" }
  }
}
