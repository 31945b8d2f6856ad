// Why the rest, which is found over the plain fractions' own denominator, is the same in the base.
part of parts

spec fn parts_taken(fractions: [Fraction], whole: Nat) -> Int {
  fractions.sum(fraction => fraction.times(whole))
}

spec fn parts_left(fractions: [Fraction], whole: Nat) -> Int {
  max(whole.value() - parts_taken(fractions, whole), 0)
}

spec fn is_common_denominator(whole: Nat, fractions: [Fraction]) -> Bool {
  whole.value() > 0
    and every fraction in fractions { divides(fraction.denominator.value(), whole.value()) }
}

spec fn is_left_by(rest: Fraction, fractions: [Fraction]) -> Bool {
  every whole: Nat {
    if is_common_denominator(whole, fractions) {
      rest.is_ratio(parts_left(fractions, whole), whole.value())
    }
  }
}

proof fn taken_alike(fractions: [Fraction], a: Nat, b: Nat) {
  require is_common_denominator(a, fractions), is_common_denominator(b, fractions)
  claim parts_taken(fractions, a) * b.value() == parts_taken(fractions, b) * a.value()

  last = fractions.last() else return
  taken_alike(fractions[..fractions.size - 1], a, b)
  prove last.times(a) * b.value() == last.times(b) * a.value()
}

proof fn left_alike(rest: Fraction, fractions: [Fraction], a: Nat, b: Nat) {
  require is_common_denominator(a, fractions), is_common_denominator(b, fractions)
  require rest.is_ratio(parts_left(fractions, a), a.value())
  claim rest.is_ratio(parts_left(fractions, b), b.value())

  taken_alike(fractions, a, b)
}

proof fn left_over_any_denominator(rest: Fraction, fractions: [Fraction], known: Nat) {
  require is_common_denominator(known, fractions)
  require rest.is_ratio(parts_left(fractions, known), known.value())
  claim every whole: Nat {
    if is_common_denominator(whole, fractions) {
      rest.is_ratio(parts_left(fractions, whole), whole.value())
    }
  } by {
    left_alike(rest, fractions, known, whole)
  }
}

proof fn sum_of_fractions(fractions: [Fraction?], portions: [Portion], whole: Nat) {
  require fractions.size == portions.size
  require every at, fraction in fractions {
    fraction_parts(portions[at]) == (fraction?.times(whole) else 0)
  }

  claim portions.sum(fraction_parts)
    == parts_taken(fractions.filter_map(fraction => fraction), whole)

  if portions.size > 0 {
    sum_of_fractions(fractions[..portions.size - 1], portions[..portions.size - 1], whole)
  }
}

proof fn sum_of_plain(awards: [Award], portions: [Portion], whole: Nat) {
  require awards.size == portions.size
  require every at, award in awards {
    plain_parts(portions[at]) == (award.plain_fraction()?.times(whole) else 0)
  }

  claim portions.sum(plain_parts)
    == parts_taken(awards.filter_map(award => award.plain_fraction()), whole)

  if awards.size > 0 {
    sum_of_plain(awards[..awards.size - 1], portions[..awards.size - 1], whole)
  }
}

proof fn base_is_exact(base: Split, awards: [Award], fractions: [Fraction?], rest: Fraction) {
  spec whole = base.denominator
  spec counted = fractions.filter_map(fraction => fraction)

  require base.portions.map(portion => portion.award) == awards, fractions.size == awards.size
  require is_left_by(rest, plain_fractions(awards)), is_common_denominator(whole, counted)
  require every at, award in awards { award.comes_to(fractions[at], rest) }
  require every at, portion in base.portions {
    portion.parts.value() == (fractions[at]?.times(whole) else parts_left(counted, whole))
  }

  claim base.is_exact() and rest.is_ratio(base.rest_parts(), whole.value())

  prove every at, portion in base.portions {
    portion.award == awards[at]
      and if fractions[at] is some(fraction) {
        divides(fraction.denominator.value(), whole.value())
          and fraction.is_ratio(portion.parts.value(), whole.value())
      }
  }

  prove is_common_denominator(whole, plain_fractions(awards))
  sum_of_plain(awards, base.portions, whole)
  sum_of_fractions(fractions, base.portions, whole)
  fractions_are_exact(base, fractions, rest)
}

proof fn fractions_are_exact(base: Split, fractions: [Fraction?], rest: Fraction) {
  spec whole = base.denominator.value()

  require fractions.size == base.portions.size, rest.is_ratio(base.rest_parts(), whole)
  require every at, portion in base.portions {
    portion.award.comes_to(fractions[at], rest)
      and if fractions[at] is some(fraction) { fraction.is_ratio(portion.parts.value(), whole) }
  }

  claim base.has_exact_fractions()

  prove every at, portion in base.portions {
    if portion.award.ruling is :of_rest(fraction) {
      fraction.is_ratio(portion.parts.value(), base.rest_parts())
    }
  } by {
    if portion.award.ruling is :of_rest(fraction) and fractions[at] is some(product) {
      ratio_of_product(product, fraction, rest, portion.parts.value(), base.rest_parts(), whole)
    }
  }
}

pub proof fn same_rest(rest: Fraction, a: Split, b: Split) {
  spec plain = plain_fractions(a.portions.map(portion => portion.award))

  require a.is_exact(),
    b.is_exact(),
    plain == plain_fractions(b.portions.map(portion => portion.award))
  require rest.is_ratio(a.rest_parts(), a.denominator.value())

  claim rest.is_ratio(b.rest_parts(), b.denominator.value())

  left_alike(rest, plain, a.denominator, b.denominator)
}

pub proof fn remainder_is_not_plain(awards: [Award]) {
  claim plain_fractions(awards.filter(award => award.ruling is not :remainder))
    == plain_fractions(awards)

  last = awards.last() else return
  earlier = awards[..awards.size - 1]
  remainder_is_not_plain(earlier)
  one_more_award(earlier, last)
  one_more_award(earlier.filter(award => award.ruling is not :remainder), last)
}

pub proof fn one_more_award(awards: [Award], added: Award) {
  claim if added.ruling is :plain(fraction) {
    plain_fractions(awards + [added]) == plain_fractions(awards) + [fraction]
  } else {
    plain_fractions(awards + [added]) == plain_fractions(awards)
  }
}
