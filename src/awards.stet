// Step 2: who takes a fixed fraction, and who takes the remainder.
import ./exact { Fraction, divides, divides_times_euclid, euclid, euclid_divides }
import ./rules { Count, Member, Rule, Ruling }

part proofs/awards, proofs/choice_referrals

// What one rule gives, and those in this family who share it. To see what they get, read `ruling`
// and not the rule's. It starts as the rule's own, but a choice's becomes the fraction that won.
pub data Award { rule: Rule, ruling: Ruling, takers: List<Taker> } where takers.size > 0
pub data Taker { name: Text, count: Count, weight: Count }

// Why the teacher has to say who takes what.
pub type Referral =
  | no_heirs
  | by_rule(Rule)
  | no_rule_for(List<Text>)
  | disagreement(Rule, Rule)
  | two_choices(Rule, Rule)  // They give choices to different kinds of heir.
  | no_remainder(Rule)  // Its choice lists the remainder, but no rule gives that heir a part in it.

// Returns none if the rule names none of them.
pub fn Award.among(heirs: [Member], rule: Rule) -> Award? {
  claim match result {
    some(award) => award.rule == rule
      and award.ruling == rule.ruling
      and are_takers_of(award.takers, rule, heirs)
    none => every heir in heirs { not rule.is_about(heir.name) }
  }

  takers = takers_among(heirs, rule)
  if takers.is_empty() { none } else { Award { rule, ruling: rule.ruling, takers } }
}

pub fn Award.includes(self, name: Str) -> Bool { @takers.any(taker => taker.name == name) }

fn Award.includes_all(self, other: Award) -> Bool {
  other.takers.all(taker => @includes(taker.name))
}

// This stays true once the choice is made, when `ruling` no longer shows that there was one.
pub fn Award.is_from_choice(self) -> Bool { @rule.ruling is :best_of(_) }

pub fn Award.plain_fraction(self) -> Fraction? {
  if @ruling is :plain(fraction) { fraction } else { none }
}

// Returns the award as a fraction of the estate, or none for the remainder.
pub fn Award.fraction(self, rest: Fraction) -> Fraction? {
  claim @comes_to(result, rest)

  if @ruling is :of_rest(fraction) { fraction.mul(rest) } else { @plain_fraction() }
}

// `heirs` are those of the family who aren't excluded.
pub fn assign(rules: [Rule], family: [Member], heirs: [Member]) -> List<Award> {
  // Every award comes from a rule that fits, and is shared as that rule says.
  claim if succeeds { are_founded_shares(result, rules, family, heirs) }

  // No heir is left out.
  claim if succeeds {
    every heir in heirs { result.any(award => award.includes(heir.name)) }
  }

  // Every rule that gives something is followed, and just once.
  claim if succeeds { follows_each_rule(result, rules, family, heirs) }

  claim if succeeds { has_no_rivals(result) and has_no_choice_to_refer(result) }

  // The case is referred exactly when the table doesn't settle it, and for a true reason.
  claim succeeds == is_settled(rules, family, heirs)
  claim if fails Referral(referral) { referral.is_true(rules, family, heirs) }

  if heirs.is_empty() { fail Referral.no_heirs }
  fitting = distinct_awards(rules, family, heirs)
  if fitting.first_where(award => award.ruling is :refer) is some(referred) {
    fail Referral.by_rule(referred.rule)
  }

  awards = fitting.filter(award => award.ruling.is_share())
  prove are_founded_shares(awards, rules, family, heirs)
  prove follows_each_rule(awards, rules, family, heirs)
  prove every award in awards { applies(award.rule, family, heirs) } by {
    prove is_named_heir(award.takers[0], award.rule, heirs)
  }

  for at, award in awards {
    prove every earlier in awards[..at] {
      compete(earlier, award) == overlap(earlier.rule, award.rule, heirs)
    } by {
      takers_are_those_named(earlier.takers, earlier.rule, heirs)
      takers_are_those_named(award.takers, award.rule, heirs)
    }

    if awards[..at].first_where(earlier => compete(earlier, award)) is some(rival) {
      prove rules.has(rival.rule) and rules.has(award.rule)
      prove disagree(rival.rule, award.rule, family, heirs)
      fail Referral.disagreement(rival.rule, award.rule)
    }
  }

  prove every a in rules {
    every b in rules { not disagree(a, b, family, heirs) }
  } by {
    followed_rules_agree(a, b, awards, heirs)
  }

  check_choices(awards) catch referral {
    proof fault_is_true(referral, awards, rules, family, heirs)
    fail referral
  }

  proof choices_can_be_made(awards, rules, family, heirs)
  proof awards_reach_those_provided_for(awards, rules, family, heirs)
  left_out = heirs.filter(heir => not awards.any(award => award.includes(heir.name)))
  if not left_out.is_empty() { fail Referral.no_rule_for(left_out.map(heir => heir.name)) }
  awards
}

// There's one remainder, and a relative has one fraction, though they may have both.
fn compete(a: Award, b: Award) -> Bool {
  if a.ruling is :remainder { return b.ruling is :remainder }
  b.ruling.is_fraction() and a.takers.any(taker => b.includes(taker.name))
}

fn check_choices(awards: [Award]) {
  claim if succeeds { has_no_choice_to_refer(awards) }
  claim if fails Referral(referral) { is_fault_in(awards, referral) }

  choices = awards.filter(award => award.ruling is :best_of(_))
  choice = choices.first() else return
  if choices.get(1) is some(second) { fail Referral.two_choices(choice.rule, second.rule) }

  has_part = awards.any(award => award.ruling is :remainder and award.includes_all(choice))
  if choice.ruling.lists_remainder() and not has_part { fail Referral.no_remainder(choice.rule) }
}

// Returns an award for each rule that fits the family and names one of `heirs`. Where several
// rules come to the same thing, only the first is kept.
pub fn distinct_awards(rules: [Rule], family: [Member], heirs: [Member]) -> List<Award> {
  claim every award in result { is_founded(award, rules, family, heirs) }
  claim every rule in rules {
    if applies(rule, family, heirs) {
      any award in result { agree(award.rule, rule, heirs) }
    }
  }

  claim all_differ(result, heirs)
  claim every award in result { applies(award.rule, family, heirs) }

  var awards = List<Award>()
  for at, rule in rules {
    invariant every award in awards {
      is_founded(award, rules, family, heirs) and is_in_lowest_terms(award.takers)
    }

    invariant every done in rules[..at] {
      if applies(done, family, heirs) {
        any award in awards { agree(award.rule, done, heirs) }
      }
    }

    takers = takers_among(heirs, rule)
    if takers.is_empty() or not rule.fits(family) { continue }
    prove every award in awards {
      (award.takers == takers) == share_alike(award.rule, rule, heirs)
    } by {
      equal_takers_share_alike(award.takers, award.rule, rule, heirs)
      alike_rules_have_equal_takers(award.takers, takers, award.rule, rule, heirs)
    }

    if awards.any(award => award.ruling == rule.ruling and award.takers == takers) { continue }
    awards.push(Award { rule, ruling: rule.ruling, takers })
  }

  awards
}

// Weights are put in their lowest terms, so sons count double only beside a daughter.
fn takers_among(heirs: [Member], rule: Rule) -> List<Taker> {
  claim are_takers_of(result, rule, heirs) and is_in_lowest_terms(result)

  var takers = List<Taker>(), factor = 0
  for at, heir in heirs {
    invariant takers.map(taker => taker.holder())
      == heirs[..at].filter(done => rule.is_about(done.name))
    invariant every taker in takers {
      taker.weight == rule.weight_of(taker.name) and divides(factor, taker.weight)
    }

    invariant every common: Count {
      if divides_weights(common, takers) { divides(common, factor) }
    }

    named = rule.named.first_where(one => one.name == heir.name) else continue
    takers.push(Taker { name: heir.name, count: heir.count, weight: named.weight })
    factor = factor.gcd(named.weight)
  }

  lowest = takers.map(taker => Taker { ..taker, weight: taker.weight / factor })
  proof no_factor_is_left(takers, lowest, factor)
  lowest
}

// The spec functions below define the terms that the claims use. They never run.

pub spec fn Taker.holder(self) -> Member { Member { name: @name, count: @count } }

pub spec fn Award.comes_to(self, amount: Fraction?, rest: Fraction) -> Bool {
  match @ruling {
    :plain(fraction) => amount == fraction
    :of_rest(fraction) => amount is some(product) and product.is_product(fraction, rest)
    else => amount is none
  }
}

pub spec fn has_no_rivals(awards: [Award]) -> Bool {
  every a in awards {
    every b in awards { a == b or not compete(a, b) }
  }
}

// There's one choice at most, and if it lists the remainder, its heir has a part in that.
pub spec fn has_no_choice_to_refer(awards: [Award]) -> Bool {
  every a in awards {
    not is_stranded(a, awards) and every b in awards {
      if a.ruling is :best_of(_) and b.ruling is :best_of(_) { a == b }
    }
  }
}

spec fn is_stranded(choice: Award, awards: [Award]) -> Bool {
  choice.ruling.lists_remainder() and every award in awards {
    not (award.ruling is :remainder and award.includes_all(choice))
  }
}

// There's an heir, no rule reserves the case, no two disagree, each heir is given something, and
// any choice can be made.
pub spec fn is_settled(rules: [Rule], family: [Member], heirs: [Member]) -> Bool {
  is_reserved = any rule in rules { rule.ruling is :refer and applies(rule, family, heirs) }
  is_disputed = any a in rules {
    any b in rules { disagree(a, b, family, heirs) }
  }

  is_covered = every heir in heirs { provides_for(heir.name, rules, family) }
  heirs.size > 0
    and not is_reserved
    and not is_disputed
    and is_covered
    and can_choose(rules, family, heirs)
}

spec fn can_choose(rules: [Rule], family: [Member], heirs: [Member]) -> Bool {
  every a in rules {
    not lacks_remainder(a, rules, family, heirs)
      and every b in rules { not are_two_choices(a, b, family, heirs) }
  }
}

spec fn are_two_choices(a: Rule, b: Rule, family: [Member], heirs: [Member]) -> Bool {
  a.ruling is :best_of(_)
    and b.ruling is :best_of(_)
    and applies(a, family, heirs)
    and applies(b, family, heirs)
    and not share_an_heir(a, b, heirs)
}

spec fn lacks_remainder(choice: Rule, rules: [Rule], family: [Member], heirs: [Member]) -> Bool {
  has_part = any rule in rules {
    rule.ruling is :remainder and rule.is_met_by(family) and names_all_of(rule, choice, heirs)
  }

  choice.ruling.lists_remainder() and applies(choice, family, heirs) and not has_part
}

spec fn names_all_of(rule: Rule, other: Rule, heirs: [Member]) -> Bool {
  every heir in heirs { rule.is_about(heir.name) or not other.is_about(heir.name) }
}

spec fn share_an_heir(a: Rule, b: Rule, heirs: [Member]) -> Bool {
  any heir in heirs { a.is_about(heir.name) and b.is_about(heir.name) }
}

pub spec fn Referral.is_true(self, rules: [Rule], family: [Member], heirs: [Member]) -> Bool {
  match self {
    :no_heirs => heirs.is_empty()
    :by_rule(rule) => rules.has(rule) and rule.ruling is :refer and applies(rule, family, heirs)
    :disagreement(a, b) => rules.has(a) and rules.has(b) and disagree(a, b, family, heirs)
    :two_choices(a, b) => rules.has(a) and rules.has(b) and are_two_choices(a, b, family, heirs)
    :no_remainder(rule) => rules.has(rule) and lacks_remainder(rule, rules, family, heirs)
    :no_rule_for(names) => names.size > 0 and every name in names {
      heirs.any(heir => heir.name == name) and not provides_for(name, rules, family)
    }
  }
}

spec fn disagree(a: Rule, b: Rule, family: [Member], heirs: [Member]) -> Bool {
  applies(a, family, heirs)
    and applies(b, family, heirs)
    and overlap(a, b, heirs)
    and not agree(a, b, heirs)
}

// Both give the remainder, or both give some heir a fraction.
spec fn overlap(a: Rule, b: Rule, heirs: [Member]) -> Bool {
  if a.ruling is :remainder { return b.ruling is :remainder }
  a.ruling.is_fraction() and b.ruling.is_fraction() and share_an_heir(a, b, heirs)
}

spec fn provides_for(name: Str, rules: [Rule], family: [Member]) -> Bool {
  any rule in rules {
    rule.ruling.is_share() and rule.is_met_by(family) and rule.is_about(name)
  }
}

pub spec fn follows_each_rule(
  awards: [Award],
  rules: [Rule],
  family: [Member],
  heirs: [Member],
) -> Bool {
  all_differ(awards, heirs) and every rule in rules {
    if rule.ruling.is_share() and applies(rule, family, heirs) {
      any award in awards { agree(award.rule, rule, heirs) }
    }
  }
}

// Each is a fraction, a choice or the remainder, just as a rule that fits gives it.
pub spec fn are_founded_shares(
  awards: [Award],
  rules: [Rule],
  family: [Member],
  heirs: [Member],
) -> Bool {
  every award in awards {
    is_founded(award, rules, family, heirs) and award.ruling.is_share()
  }
}

pub spec fn is_founded(award: Award, rules: [Rule], family: [Member], heirs: [Member]) -> Bool {
  rules.has(award.rule)
    and award.ruling == award.rule.ruling
    and award.rule.is_met_by(family)
    and are_takers_of(award.takers, award.rule, heirs)
}

// They're the heirs whom the rule names, each once, with weights in the rule's proportions.
pub spec fn are_takers_of(takers: [Taker], rule: Rule, heirs: [Member]) -> Bool {
  takers.map(taker => taker.holder()) == heirs.filter(heir => rule.is_about(heir.name))
    and every one in takers {
      is_named_heir(one, rule, heirs) and every other in takers {
        one.weight * rule.weight_of(other.name) == other.weight * rule.weight_of(one.name)
      }
    }
}

pub spec fn is_named_heir(taker: Taker, rule: Rule, heirs: [Member]) -> Bool {
  rule.is_about(taker.name)
    and heirs.any(heir => heir.name == taker.name and heir.count == taker.count)
}

pub spec fn applies(rule: Rule, family: [Member], heirs: [Member]) -> Bool {
  rule.is_met_by(family) and any heir in heirs { rule.is_about(heir.name) }
}

// For these heirs, the two rules come to the same thing.
pub spec fn agree(a: Rule, b: Rule, heirs: [Member]) -> Bool {
  a.ruling == b.ruling and share_alike(a, b, heirs)
}

spec fn share_alike(a: Rule, b: Rule, heirs: [Member]) -> Bool {
  every one in heirs {
    a.is_about(one.name) == b.is_about(one.name) and every other in heirs {
      a.weight_of(one.name) * b.weight_of(other.name)
        == b.weight_of(one.name) * a.weight_of(other.name)
    }
  }
}

spec fn all_differ(awards: [Award], heirs: [Member]) -> Bool {
  every at, award in awards {
    every earlier in 0..at { not agree(awards[earlier].rule, award.rule, heirs) }
  }
}
