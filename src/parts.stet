// An estate that's cut into equal parts, and step 3, which finds how many to start with.
import big { Nat }
import ./awards { Award }
import ./exact { Fraction, divides, least_common_multiple, nat }

// Until it's adjusted, the portions may add up to more or less than the denominator.
pub data Split { denominator: Nat, portions: List<Portion> } where not denominator.is_zero()
pub data Portion { award: Award, parts: Nat }

pub spec fn sum_of(portions: [Portion]) -> Int { portions.sum(portion => portion.parts.value()) }

pub spec fn Split.is_whole(self) -> Bool { sum_of(@portions) == @denominator.value() }

// Each fixed portion is exactly its rule's fraction of the estate.
pub spec fn Split.has_exact_fractions(self) -> Bool {
  every portion in @portions {
    if portion.award.rule.ruling is :fixed(fraction) {
      portion.parts.value() * fraction.denominator.value()
        == fraction.numerator.value() * @denominator.value()
    }
  }
}

// The remainder is all that the fixed fractions leave, or nothing if they leave none.
pub spec fn Split.has_exact_remainder(self) -> Bool {
  fixed = @portions.sum(fixed_parts)
  every portion in @portions {
    if portion.award.rule.ruling is :remainder {
      portion.parts.value() == max(@denominator.value() - fixed, 0)
    }
  }
}

spec fn fixed_parts(portion: Portion) -> Int {
  if portion.award.rule.ruling is :fixed(_) { portion.parts.value() } else { 0 }
}

pub spec fn Split.has_awards_of(self, other: Split) -> Bool {
  @portions.size == other.portions.size
    and every at, portion in @portions { portion.award == other.portions[at].award }
}

// Each award is the same fraction of the estate in both.
pub spec fn Split.is_equivalent_to(self, other: Split) -> Bool {
  @has_awards_of(other) and every at, portion in @portions {
    portion.parts.value() * other.denominator.value()
      == other.portions[at].parts.value() * @denominator.value()
  }
}

pub fn total(portions: [Portion]) -> Nat {
  claim result.value() == sum_of(portions)

  var sum = nat(0)
  for portion in portions { sum = sum.add(portion.parts) }
  sum
}

// Returns what fraction of the estate so many parts are.
pub fn Split.fraction(self, parts: Nat) -> Fraction { Fraction.new(parts, @denominator) }

// Puts the fixed fractions over their lowest common denominator. The remainder is what they leave,
// which may be nothing.
pub fn find_base(awards: [Award]) -> Split {
  claim result.has_exact_fractions() and result.has_exact_remainder()
  claim result.portions.map(portion => portion.award) == awards

  fractions = awards.filter_map(award => award.fraction())
  denominator = least_common_multiple(fractions.map(fraction => fraction.denominator))
  var taken = nat(0)
  for fraction in fractions { taken = taken.add(fraction.parts_of(denominator)) }
  left = denominator.checked_sub(taken) else nat(0)
  portions = awards.map(award => {
    parts = if award.fraction() is some(fraction) { fraction.parts_of(denominator) } else { left }
    Portion { award, parts }
  })

  proof sum_of_fixed(awards, portions, denominator)
  prove taken.value() == fractions.sum(fraction => fraction.times(denominator))
  Split { denominator, portions }
}

proof fn sum_of_fixed(awards: [Award], portions: [Portion], whole: Nat) {
  require awards.size == portions.size
  require every at, award in awards {
    fixed_parts(portions[at]) == (award.fraction()?.times(whole) else 0)
  }

  claim portions.sum(fixed_parts)
    == awards.filter_map(award => award.fraction()).sum(fraction => fraction.times(whole))

  if awards.size > 0 {
    sum_of_fixed(awards[..awards.size - 1], portions[..awards.size - 1], whole)
  }
}

// If some portions are multiplied by one number and the rest by another, so are their sums.
pub proof fn sum_when_scaled(
  before: [Portion],
  after: [Portion],
  is_chosen: fn(Portion) -> Bool,
  chosen_by: Int,
  others_by: Int,
) {
  require before.size == after.size
  require every at, portion in before {
    after[at].parts.value()
      == portion.parts.value() * if is_chosen(portion) { chosen_by } else { others_by }
  }

  claim sum_of(after)
    == sum_of(before.filter(is_chosen)) * chosen_by
      + sum_of(before.filter(portion => not is_chosen(portion))) * others_by

  if before.size > 0 {
    last = before.size - 1
    sum_when_scaled(before[..last], after[..last], is_chosen, chosen_by, others_by)
    parts = before[last].parts.value()
    prove sum_of(after) == sum_of(after[..last]) + after[last].parts.value()
    prove sum_of(before.filter(is_chosen))
      == sum_of(before[..last].filter(is_chosen)) + if is_chosen(before[last]) { parts } else { 0 }
  }
}

pub proof fn divides_sum_of(factor: Int, portions: [Portion]) {
  require factor > 0, every portion in portions { divides(factor, portion.parts.value()) }
  claim divides(factor, sum_of(portions))

  if portions.last() is some(last) { divides_sum_of(factor, portions[..portions.size - 1]) }
}
