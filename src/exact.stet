// Exact arithmetic. A teacher may write any fraction, so numbers have no upper limit.
import big { Nat }

pub fn nat(n: Size) -> Nat {
  claim result.value() == n

  Nat.from_u64(u64(n))
}

pub spec fn divides(factor: Int, n: Int) -> Bool { factor > 0 and n >= 0 and n % factor == 0 }

// Divides by a factor of `n`. Callers prove that it is one, so this never panics.
pub fn divide(n: Nat, factor: Nat) -> Nat {
  proved require divides(factor.value(), n.value())
  claim factor.value() > 0 and result.value() * factor.value() == n.value()

  divide_or_panic(n, factor)
}

fn divide_or_panic(n: Nat, factor: Nat) -> Nat {
  claim factor.value() > 0 and result.value() * factor.value() == n.value()

  division = n.div_rem(factor) else panic("a factor is never zero")
  if not division.remainder.is_zero() { panic("a factor leaves no remainder") }
  division.quotient
}

// Euclid's algorithm. `Nat.gcd` gives the same answer, but isn't proved.
pub fn gcd(a: Nat, b: Nat) -> Nat {
  claim result.value() == euclid(a.value(), b.value())
  claim if a.is_zero() and b.is_zero() {
    result.is_zero()
  } else {
    divides(result.value(), a.value()) and divides(result.value(), b.value())
  }

  proof euclid_divides(a.value(), b.value())
  var dividend = copy a, divisor = copy b
  while dividend.div_rem(divisor) is some(division) {
    invariant euclid(dividend.value(), divisor.value()) == euclid(a.value(), b.value())

    dividend = replace(edit divisor, division.remainder)
  }

  dividend
}

pub spec fn euclid(a: Int, b: Int) -> Int {
  decreases max(b, 0)

  if a < 0 or b <= 0 { a } else { euclid(b, a % b) }
}

// Returns 0 if there are no numbers, or only zeros.
pub fn greatest_common_factor(numbers: [Nat]) -> Nat {
  claim every n in numbers { is_factor_or_zero(result, n) }

  var factor = nat(0)
  for at, n in numbers {
    invariant every done in numbers[..at] { is_factor_or_zero(factor, done) }

    next = gcd(factor, n)
    prove every done in numbers[..at] { is_factor_or_zero(next, done) } by {
      divides_in_turn(next.value(), factor.value(), done.value())
    }

    factor = next
  }

  factor
}

spec fn is_factor_or_zero(factor: Nat, n: Nat) -> Bool {
  if factor.value() == 0 { n.value() == 0 } else { divides(factor.value(), n.value()) }
}

// Returns the least number to multiply `n` by, so that `divisor` divides it.
pub fn missing_factor(n: Nat, divisor: Nat) -> Nat {
  proved require divisor.value() > 0
  claim result.value() > 0 and divides(divisor.value(), n.value() * result.value())

  common = gcd(n, divisor)
  missing = divide(divisor, common)
  prove n.value() * missing.value() == divisor.value() * (n.value() / common.value())
  proof divides_product(divisor.value(), divisor.value(), n.value() / common.value())
  missing
}

// Returns 1 if there are no numbers.
pub fn least_common_multiple(numbers: [Nat]) -> Nat {
  proved require every n in numbers { n.value() > 0 }
  claim result.value() > 0 and every n in numbers { divides(n.value(), result.value()) }

  var multiple = nat(1)
  for at, n in numbers {
    invariant multiple.value() > 0
    invariant every done in numbers[..at] { divides(done.value(), multiple.value()) }

    next = multiple.mul(missing_factor(multiple, n))
    prove every done in numbers[..at] { divides(done.value(), next.value()) } by {
      divides_product(done.value(), multiple.value(), missing_factor(multiple, n).value())
    }

    multiple = next
  }

  multiple
}

// A fraction is kept in its lowest terms, so `==` compares values.
pub type Fraction { pub readonly numerator: Nat, pub readonly denominator: Nat }
  where not denominator.is_zero()

pub fn Fraction.new(numerator: Nat, denominator: Nat) -> Fraction {
  require not denominator.is_zero()
  claim result.numerator.value() * denominator.value()
    == numerator.value() * result.denominator.value()

  // Both numbers may be long, and then the library's gcd is much faster than ours.
  factor = numerator.gcd(denominator)
  Fraction {
    numerator: divide_or_panic(numerator, factor),
    denominator: divide_or_panic(denominator, factor),
  }
}

// Returns this fraction of `whole`.
pub fn Fraction.parts_of(self, whole: Nat) -> Nat {
  proved require divides(@denominator.value(), whole.value())
  claim result.value() == @times(whole)
  claim result.value() * @denominator.value() == @numerator.value() * whole.value()

  @numerator.mul(divide(whole, @denominator))
}

pub spec fn Fraction.times(self, whole: Nat) -> Int {
  @numerator.value() * (whole.value() / @denominator.value())
}

pub Fraction is Shown {
  fn text(self) -> Text {
    if @denominator == nat(1) { "{@numerator}" } else { "{@numerator}/{@denominator}" }
  }
}

pub proof fn divides_product(factor: Int, n: Int, times: Int) {
  claim if divides(factor, n) and times >= 0 { divides(factor, n * times) }

  if divides(factor, n) and times >= 0 {
    division_is_unique(n * times, factor, n / factor * times, 0)
  }
}

pub proof fn divides_in_turn(small: Int, middle: Int, large: Int) {
  claim if divides(small, middle) and divides(middle, large) { divides(small, large) }

  if middle > 0 { divides_product(small, middle, large / middle) }
}

pub proof fn divides_sum(factor: Int, a: Int, b: Int) {
  require divides(factor, a), divides(factor, b)
  claim divides(factor, a + b)

  division_is_unique(a + b, factor, a / factor + b / factor, 0)
}

pub proof fn euclid_divides(a: Int, b: Int) {
  require a >= 0, b >= 0
  decreases b
  claim if a > 0 or b > 0 { divides(euclid(a, b), a) and divides(euclid(a, b), b) }

  if b > 0 {
    euclid_divides(b, a % b)
    divides_product(euclid(a, b), b, a / b)
    divides_sum(euclid(a, b), b * (a / b), a % b)
  }
}

// If `factor` divides `n` times each of two numbers, it divides `n` times their gcd.
pub proof fn divides_times_euclid(factor: Int, n: Int, a: Int, b: Int) {
  require n >= 0, a >= 0, b >= 0, divides(factor, n * a), divides(factor, n * b)
  decreases b
  claim divides(factor, n * euclid(a, b))

  if b > 0 {
    prove n * (a % b) == n * a - n * b * (a / b)
    division_is_unique(n * (a % b), factor, n * a / factor - n * b / factor * (a / b), 0)
    divides_times_euclid(factor, n, b, a % b)
  }
}
