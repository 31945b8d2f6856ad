// Exact arithmetic. A teacher may write any fraction, so numbers have no upper limit.
import big { Nat }

pub fn nat(n: Size) -> Nat {
  claim result.value() == n

  Nat.from_u64(u64(n))
}

pub spec fn divides(factor: Int, n: Int) -> Bool { factor > 0 and n >= 0 and n % factor == 0 }

// Divides by a factor of `n`. Callers prove that it is one, so this never panics.
pub fn divide(n: Nat, factor: Nat) -> Nat {
  proved require divides(factor.value(), n.value())
  claim factor.value() > 0 and result.value() * factor.value() == n.value()

  divide_or_panic(n, factor)
}

fn divide_or_panic(n: Nat, factor: Nat) -> Nat {
  claim factor.value() > 0 and result.value() * factor.value() == n.value()

  division = n.div_rem(factor) else panic("a factor is never zero")
  if not division.remainder.is_zero() { panic("a factor leaves no remainder") }
  division.quotient
}

// Euclid's algorithm. `Nat.gcd` gives the same answer, but isn't proved.
pub fn gcd(a: Nat, b: Nat) -> Nat {
  claim result.value() == euclid(a.value(), b.value())
  claim if a.is_zero() and b.is_zero() {
    result.is_zero()
  } else {
    divides(result.value(), a.value()) and divides(result.value(), b.value())
  }

  proof euclid_divides(a.value(), b.value())
  var dividend = copy a, divisor = copy b
  while dividend.div_rem(divisor) is some(division) {
    invariant euclid(dividend.value(), divisor.value()) == euclid(a.value(), b.value())

    dividend = replace(edit divisor, division.remainder)
  }

  dividend
}

pub spec fn euclid(a: Int, b: Int) -> Int {
  decreases max(b, 0)

  if a < 0 or b <= 0 { a } else { euclid(b, a % b) }
}

// Returns 0 if there are no numbers, or only zeros.
pub fn greatest_common_factor(numbers: [Nat]) -> Nat {
  claim every n in numbers { is_factor_or_zero(result, n) }

  var factor = nat(0)
  for n in numbers { factor = gcd(factor, n) }
  factor
}

spec fn is_factor_or_zero(factor: Nat, n: Nat) -> Bool {
  if factor.value() == 0 { n.value() == 0 } else { divides(factor.value(), n.value()) }
}

// Returns the least number to multiply `n` by, so that `divisor` divides it.
pub fn missing_factor(n: Nat, divisor: Nat) -> Nat {
  proved require divisor.value() > 0
  claim result.value() > 0 and divides(divisor.value(), n.value() * result.value())

  divide(divisor, gcd(n, divisor))
}

// Returns 1 if there are no numbers.
pub fn least_common_multiple(numbers: [Nat]) -> Nat {
  proved require every n in numbers { n.value() > 0 }
  claim result.value() > 0 and every n in numbers { divides(n.value(), result.value()) }

  var multiple = nat(1)
  for n in numbers { multiple = multiple.mul(missing_factor(multiple, n)) }
  multiple
}

// A fraction is kept in its lowest terms, so `==` compares values.
pub type Fraction { pub readonly numerator: Nat, pub readonly denominator: Nat }
  where not denominator.is_zero()

pub fn Fraction.new(numerator: Nat, denominator: Nat) -> Fraction {
  require not denominator.is_zero()
  claim result.numerator.value() * denominator.value()
    == numerator.value() * result.denominator.value()

  // Both numbers may be long, and then the library's gcd is much faster than ours.
  factor = numerator.gcd(denominator)
  Fraction {
    numerator: divide_or_panic(numerator, factor),
    denominator: divide_or_panic(denominator, factor),
  }
}

pub fn Fraction.mul(self, other: Fraction) -> Fraction {
  claim result.is_product(self, other)

  Fraction.new(@numerator.mul(other.numerator), @denominator.mul(other.denominator))
}

pub spec fn Fraction.exceeds(self, other: Fraction) -> Bool {
  @numerator.value() * other.denominator.value() > other.numerator.value() * @denominator.value()
}

pub fn Fraction.is_above(self, other: Fraction) -> Bool {
  claim result == @exceeds(other)

  @numerator.mul(other.denominator).compare(other.numerator.mul(@denominator)) > 0
}

pub spec fn Fraction.is_product(self, a: Fraction, b: Fraction) -> Bool {
  @is_ratio(
    a.numerator.value() * b.numerator.value(),
    a.denominator.value() * b.denominator.value(),
  )
}

// It equals `part` over `whole`.
pub spec fn Fraction.is_ratio(self, part: Int, whole: Int) -> Bool {
  part * @denominator.value() == @numerator.value() * whole
}

// Returns this fraction of `whole`.
pub fn Fraction.parts_of(self, whole: Nat) -> Nat {
  proved require divides(@denominator.value(), whole.value())
  claim result.value() == @times(whole)
  claim result.value() * @denominator.value() == @numerator.value() * whole.value()

  @numerator.mul(divide(whole, @denominator))
}

pub spec fn Fraction.times(self, whole: Nat) -> Int {
  @numerator.value() * (whole.value() / @denominator.value())
}

pub Fraction is Shown {
  fn text(self) -> Text {
    if @denominator == nat(1) { "{@numerator}" } else { "{@numerator}/{@denominator}" }
  }
}

pub proof fn euclid_divides(a: Int, b: Int) {
  require a >= 0, b >= 0
  decreases b
  claim if a > 0 or b > 0 { divides(euclid(a, b), a) and divides(euclid(a, b), b) }

  if b > 0 { euclid_divides(b, a % b) }
}

// If `factor` divides `n` times each of two numbers, it divides `n` times their gcd.
pub proof fn divides_times_euclid(factor: Int, n: Int, a: Int, b: Int) {
  require n >= 0, a >= 0, b >= 0, divides(factor, n * a), divides(factor, n * b)
  decreases b
  claim divides(factor, n * euclid(a, b))

  if b > 0 { divides_times_euclid(factor, n, b, a % b) }
}

// If `middle` is `b` of the whole, then `a` of that is `a` times `b` of the whole.
pub proof fn ratio_of_product(
  product: Fraction,
  a: Fraction,
  b: Fraction,
  part: Int,
  middle: Int,
  whole: Int,
) {
  require product.is_product(a, b), b.is_ratio(middle, whole)
  claim a.is_ratio(part, middle) == product.is_ratio(part, whole)

  prove a.numerator.value() * middle * product.denominator.value()
    == product.numerator.value() * whole * a.denominator.value()
}
