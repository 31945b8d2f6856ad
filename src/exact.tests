type Small = Int where 1 <= it <= 30

test "a fraction is written in its lowest terms" {
  expect Fraction.new(nat(4), nat(24)).text() == "1/6"
  expect Fraction.new(nat(27), nat(24)).text() == "9/8"
  expect Fraction.new(nat(6), nat(6)).text() == "1"
  expect Fraction.new(nat(0), nat(6)).text() == "0"
}

test "two thirds of 24 parts are 16" {
  expect Fraction.new(nat(2), nat(3)).parts_of(nat(24)) == nat(16)
}

test "the common multiple and factor are those that counting finds" (a: Small, b: Small, c: Small) {
  var multiple = a, factor = a
  while multiple % b != 0 or multiple % c != 0 { multiple += a }
  while [a, b, c].any(n => n % factor != 0) { factor -= 1 }
  expect least_common_multiple([nat(a), nat(b), nat(c)]) == nat(multiple)
  expect greatest_common_factor([nat(a), nat(b), nat(c)]) == nat(factor)
}

test "a common multiple may be larger than 64 bits" {
  primes = [nat(1_000_000_007), nat(1_000_000_009), nat(998_244_353)]
  expect least_common_multiple(primes).decimal() == "998244368971909710889394239"
}

test "gcd agrees with the library's, on numbers of any size" (a: Nat, b: Nat, shared: Nat) {
  expect gcd(a.mul(shared), b.mul(shared)) == a.mul(shared).gcd(b.mul(shared))
}
