// An estate that's cut into equal parts, and step 3, which finds how many to start with.
import big { Nat }
import ./awards { Award }
import ./exact { Fraction, divides, least_common_multiple, nat, ratio_of_product }

part proofs/parts

// Until it's adjusted, the portions may add up to more or less than the denominator.
pub data Split { denominator: Nat, portions: List<Portion> } where not denominator.is_zero()
pub data Portion { award: Award, parts: Nat }

// This is false for the remainder, and for a fraction of the rest that came to nothing.
pub fn Portion.holds_fraction(self) -> Bool { @award.ruling.is_fraction() and not @parts.is_zero() }

pub spec fn sum_of(portions: [Portion]) -> Int { portions.sum(portion => portion.parts.value()) }

pub spec fn Split.is_whole(self) -> Bool { sum_of(@portions) == @denominator.value() }

pub spec fn Split.is_exact(self) -> Bool {
  @has_exact_fractions() and @has_exact_remainder() and @has_exact_rest()
}

// The rest depends on nothing but the plain fractions.
spec fn Split.has_exact_rest(self) -> Bool {
  plain = plain_fractions(@portions.map(portion => portion.award))
  is_common_denominator(@denominator, plain) and @rest_parts() == parts_left(plain, @denominator)
}

pub spec fn plain_fractions(awards: [Award]) -> [Fraction] {
  awards.filter_map(award => award.plain_fraction())
}

// Each fraction is exactly what its ruling says, of the estate or of the rest.
spec fn Split.has_exact_fractions(self) -> Bool {
  every portion in @portions {
    match portion.award.ruling {
      :plain(fraction) => fraction.is_ratio(portion.parts.value(), @denominator.value())
      :of_rest(fraction) => fraction.is_ratio(portion.parts.value(), @rest_parts())
      else => true
    }
  }
}

pub spec fn Split.has_exact_remainder(self) -> Bool {
  every portion in @portions {
    if portion.award.ruling is :remainder { portion.parts.value() == @remainder_parts() }
  }
}

// The rest is all that the plain fractions leave, or nothing if they leave none.
pub spec fn Split.rest_parts(self) -> Int {
  max(@denominator.value() - @portions.sum(plain_parts), 0)
}

// The remainder is what's left after the fractions of the rest too.
pub spec fn Split.remainder_parts(self) -> Int {
  max(@denominator.value() - @portions.sum(fraction_parts), 0)
}

spec fn plain_parts(portion: Portion) -> Int {
  if portion.award.ruling is :plain(_) { portion.parts.value() } else { 0 }
}

spec fn fraction_parts(portion: Portion) -> Int {
  if portion.award.ruling is :plain(_) | :of_rest(_) { portion.parts.value() } else { 0 }
}

pub spec fn Split.has_awards_of(self, other: Split) -> Bool {
  @portions.size == other.portions.size
    and every at, portion in @portions { portion.award == other.portions[at].award }
}

// Each award is the same fraction of the estate in both.
pub spec fn Split.is_equivalent_to(self, other: Split) -> Bool {
  @has_awards_of(other) and every at, portion in @portions {
    portion.parts.value() * other.denominator.value()
      == other.portions[at].parts.value() * @denominator.value()
  }
}

pub fn total(portions: [Portion]) -> Nat {
  claim result.value() == sum_of(portions)

  var sum = nat(0)
  for portion in portions { sum = sum.add(portion.parts) }
  sum
}

pub fn Split.awards(self) -> List<Award> { @portions.map(portion => portion.award) }

// Returns what fraction of the estate so many parts are.
pub fn Split.fraction(self, parts: Nat) -> Fraction { Fraction.new(parts, @denominator) }

// Returns the fraction of the estate that step 2 gave, if it gave one.
pub fn held_fraction(base: Split, portion: Portion) -> Fraction? {
  if not portion.holds_fraction() { return none }
  portion.award.plain_fraction() else base.fraction(portion.parts)
}

// Puts the fractions over their lowest common denominator. The remainder is what they leave, which
// may be nothing.
pub fn find_base(awards: [Award]) -> Split {
  proved require every award in awards { award.ruling is not :best_of(_) }
  claim result.is_exact()
  claim result.portions.map(portion => portion.award) == awards
  claim rest_after(awards).is_ratio(result.rest_parts(), result.denominator.value())

  rest = rest_after(awards)
  fractions = awards.map(award => award.fraction(rest))
  (left, denominator) = left_by(fractions.filter_map(fraction => fraction))
  portions = List.filled_by(awards.size, at => {
    Portion { award: awards[at], parts: fractions[at]?.parts_of(denominator) else left }
  })

  base = Split { denominator, portions }
  proof base_is_exact(base, awards, fractions, rest)
  base
}

pub fn rest_after(awards: [Award]) -> Fraction {
  claim is_left_by(result, plain_fractions(awards))

  (left, denominator) = left_by(awards.filter_map(award => award.plain_fraction()))
  rest = Fraction.new(left, denominator)
  proof left_over_any_denominator(rest, plain_fractions(awards), denominator)
  rest
}

// Returns how many parts the fractions leave, and out of how many.
fn left_by(fractions: [Fraction]) -> (Nat, Nat) {
  claim is_common_denominator(result.1, fractions)
  claim result.0.value() == parts_left(fractions, result.1)

  denominator = least_common_multiple(fractions.map(fraction => fraction.denominator))
  var taken = nat(0)
  for fraction in fractions { taken = taken.add(fraction.parts_of(denominator)) }
  (denominator.checked_sub(taken) else nat(0), denominator)
}

// If some portions are multiplied by one number and the others by another, so are their sums.
pub proof fn sum_when_scaled(
  before: [Portion],
  after: [Portion],
  is_picked: fn(Portion) -> Bool,
  picked_by: Int,
  others_by: Int,
) {
  require before.size == after.size
  require every at, portion in before {
    after[at].parts.value()
      == portion.parts.value() * if is_picked(portion) { picked_by } else { others_by }
  }

  claim sum_of(after)
    == sum_of(before.filter(is_picked)) * picked_by
      + sum_of(before.filter(portion => not is_picked(portion))) * others_by

  if before.size > 0 {
    last = before.size - 1
    sum_when_scaled(before[..last], after[..last], is_picked, picked_by, others_by)
    parts = before[last].parts.value()
    prove sum_of(after) == sum_of(after[..last]) + after[last].parts.value()
    prove sum_of(before.filter(is_picked))
      == sum_of(before[..last].filter(is_picked)) + if is_picked(before[last]) { parts } else { 0 }
  }
}

pub proof fn divides_sum_of(factor: Int, portions: [Portion]) {
  require factor > 0, every portion in portions { divides(factor, portion.parts.value()) }
  claim divides(factor, sum_of(portions))

  if portions.last() is some(last) { divides_sum_of(factor, portions[..portions.size - 1]) }
}
