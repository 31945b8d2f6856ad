// Why comparing awards tells whether their rules agree. With weights in their lowest terms, two
// awards have equal takers exactly when their rules share in the same proportions.
part of awards

spec fn divides_weights(factor: Int, takers: [Taker]) -> Bool {
  every taker in takers { divides(factor, taker.weight) }
}

spec fn is_in_lowest_terms(takers: [Taker]) -> Bool {
  takers.is_empty() or every common: Count {
    if divides_weights(common, takers) { common == 1 }
  }
}

proof fn no_factor_is_left(takers: [Taker], lowest: [Taker], greatest: Int) {
  require lowest.size == takers.size, divides_weights(greatest, takers)
  require every common: Count {
    if divides_weights(common, takers) { divides(common, greatest) }
  }

  require every at, taker in takers { lowest[at].weight == taker.weight / greatest }
  claim is_in_lowest_terms(lowest)

  if takers.is_empty() { return }
  prove every common: Count {
    if divides_weights(common, lowest) { common == 1 }
  } by {
    prove every at, taker in takers { divides(common * greatest, taker.weight) }

    prove common * greatest <= takers[0].weight
  }
}

proof fn equal_takers_share_alike(takers: [Taker], a: Rule, b: Rule, heirs: [Member]) {
  claim if are_takers_of(takers, a, heirs) and are_takers_of(takers, b, heirs) {
    share_alike(a, b, heirs)
  }

  if not (are_takers_of(takers, a, heirs) and are_takers_of(takers, b, heirs)) { return }
  takers_are_those_named(takers, a, heirs)
}

proof fn alike_rules_have_equal_takers(
  ours: [Taker],
  theirs: [Taker],
  a: Rule,
  b: Rule,
  heirs: [Member],
) {
  require are_takers_of(ours, a, heirs), is_in_lowest_terms(ours)
  require are_takers_of(theirs, b, heirs), is_in_lowest_terms(theirs), ours.size > 0
  claim if share_alike(a, b, heirs) { ours == theirs }

  if not share_alike(a, b, heirs) { return }
  prove heirs.filter(heir => a.is_about(heir.name)) == heirs.filter(heir => b.is_about(heir.name))
  prove ours.size == theirs.size
  prove every at, one in ours { one.holder() == theirs[at].holder() }
  first = ours[0].name
  prove every at, one in ours {
    one.weight * theirs[0].weight == theirs[at].weight * ours[0].weight
  } by {
    same_ratio(
      one.weight,
      ours[0].weight,
      a.weight_of(one.name),
      a.weight_of(first),
      b.weight_of(one.name),
      b.weight_of(first),
    )
    same_ratio(
      one.weight,
      ours[0].weight,
      b.weight_of(one.name),
      b.weight_of(first),
      theirs[at].weight,
      theirs[0].weight,
    )
  }

  lowest_terms_are_least(ours, theirs)
  lowest_terms_are_least(theirs, ours)
  prove every at, one in ours { one == theirs[at] }
}

pub proof fn takers_are_those_named(takers: [Taker], rule: Rule, heirs: [Member]) {
  require are_takers_of(takers, rule, heirs)
  claim every heir in heirs {
    rule.is_about(heir.name) == any taker in takers { taker.name == heir.name }
  }
}

proof fn lowest_terms_are_least(ours: [Taker], theirs: [Taker]) {
  require ours.size == theirs.size, ours.size > 0, is_in_lowest_terms(ours)
  require every at, one in ours {
    one.weight * theirs[0].weight == theirs[at].weight * ours[0].weight
  }

  claim ours[0].weight <= theirs[0].weight

  // The factor that our first weight has and theirs lacks divides all of ours, so it's 1.
  (our_first, their_first) = (ours[0].weight, theirs[0].weight)
  euclid_divides(our_first, their_first)
  common = euclid(our_first, their_first)
  extra = our_first / common
  prove every at, one in ours { divides(extra, one.weight) } by {
    division_is_unique(one.weight * their_first, our_first, theirs[at].weight, 0)
    divides_times_euclid(our_first, one.weight, our_first, their_first)
    division_is_unique(one.weight, extra, one.weight * common / our_first, 0)
  }
}

// If a : b is as c : d, and c : d is as e : f, then a : b is as e : f.
proof fn same_ratio(a: Int, b: Int, c: Int, d: Int, e: Int, f: Int) {
  require d > 0, a * d == c * b, c * f == e * d
  claim a * f == e * b
}

spec fn none_overlap(awards: [Award], heirs: [Member]) -> Bool {
  every at, award in awards {
    every earlier in 0..at { not overlap(awards[earlier].rule, award.rule, heirs) }
  }
}

// Two rules that overlap have to be followed by the same award.
proof fn followed_rules_agree(a: Rule, b: Rule, awards: [Award], heirs: [Member]) {
  require none_overlap(awards, heirs)
  claim if overlap(a, b, heirs)
      and awards.any(award => agree(award.rule, a, heirs))
      and awards.any(award => agree(award.rule, b, heirs)) {
    agree(a, b, heirs)
  }

  i = awards.find_where(award => agree(award.rule, a, heirs)) else return

  agree_through(awards[i].rule, a, b, heirs)
}

pub proof fn agree_through(shared: Rule, a: Rule, b: Rule, heirs: [Member]) {
  claim if agree(shared, a, heirs) and agree(shared, b, heirs) { agree(a, b, heirs) }
}

proof fn awards_reach_those_provided_for(
  awards: [Award],
  rules: [Rule],
  family: [Member],
  heirs: [Member],
) {
  require follows_each_rule(awards, rules, family, heirs)
  require are_founded_shares(awards, rules, family, heirs)

  claim every heir in heirs {
    awards.any(award => award.includes(heir.name)) == provides_for(heir.name, rules, family)
  }

  prove every award in awards {
    every heir in heirs { award.includes(heir.name) == award.rule.is_about(heir.name) }
  }
}
