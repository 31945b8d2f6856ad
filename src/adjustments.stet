// Step 4: bringing a total that's above or below one to exactly one.
import ./awards { Award, agree, agree_through, applies, distinct_awards }
import ./exact { divide, greatest_common_factor }
import ./parts { Portion, Split, divides_sum_of, sum_of, sum_when_scaled, total }
import ./rules { Member, Rule, Ruling }

part proofs/adjustments

pub data Adjustment { rule: Rule, split: Split }

// Returns the outsider's portion, or none if the rule reduces or increases the heirs' fractions.
pub fn Adjustment.surplus(self) -> read Portion? {
  @split.portions.last_where(portion => portion.award.ruling is :surplus)
}

// Why the teacher has to say how to adjust the total.
pub type Referral =
  | no_rule
  | disagreement(Rule, Rule)
  | divides_sharers(adjusting: Rule, shared: Rule)  // It names only some who share a fraction.
  | leaves_nothing(Rule)  // Those whom it doesn't reduce already take the whole estate.

// Returns none if the total is already one.
pub fn adjust(rules: [Rule], family: [Member], base: Split) -> Adjustment? {
  proved require is_within_family(base, family)
  claim if base.is_whole() { succeeds and result is none } else { fails or result is not none }
  claim if succeeds and result is some(adjustment) {
    adjustment.split.is_whole() and is_called_for(adjustment.rule, rules, family, base)
  }

  // Nobody is dropped or added, except for the outsider who takes a surplus.
  claim if succeeds and result is some(adjustment) { adjustment.follows_from(base) }

  // Whoever the rule doesn't name keeps exactly the same fraction of the estate.
  claim if succeeds and result is some(adjustment) {
    spares_others(adjustment.rule, base, adjustment.split)
  }

  // Those whom it names keep their proportions to each other.
  claim if succeeds and result is some(adjustment) {
    keeps_proportions(adjustment.rule, base, adjustment.split)
  }

  claim if succeeds and result is some(adjustment) { wrongs_nobody(base, adjustment.split) }

  // The case is referred exactly when the table doesn't settle it, and for a true reason.
  claim succeeds == is_settled(rules, family, base)
  claim if fails Referral(referral) { referral.is_true(rules, family, base) }

  taken = total(base.portions)
  if taken.compare(base.denominator) == 0 { return none }

  way = only_way_to_adjust(rules, family, base, is_above_one: taken.compare(base.denominator) > 0)
  prove every rule in rules {
    if is_offered(rule, rules, family, base) {
      is_workable(rule, base) == is_workable(way.rule, base)
    }
  } by {
    alike_rules_work_alike(way.rule, rule, family, base)
  }

  rule = way.rule
  split = if rule.ruling is :surplus {
    give_surplus(base, way)
  } else {
    in_lowest_terms(rescale(base, rule))
  }

  Adjustment { rule, split }
}

fn only_way_to_adjust(rules: [Rule], family: [Member], base: Split, is_above_one: Bool) -> Award {
  proved require is_above_one == (sum_of(base.portions) > base.denominator.value())
  claim if succeeds { rules.has(result.rule) and result.rule.is_met_by(family) }
  claim if succeeds { result.takers.all(taker => result.rule.is_about(taker.name)) }
  claim if succeeds and is_above_one { result.rule.ruling is :reduced }
  claim if succeeds and not is_above_one { result.rule.ruling is :increased | :surplus }
  claim if fails Referral(referral) { referral.is_true(rules, family, base) }
  claim if fails { fails Referral(:no_rule | :disagreement(_, _)) }
  claim if succeeds {
    is_offered(result.rule, rules, family, base) and is_undisputed(rules, family, base)
  }

  ways = ways_to_adjust(rules, family, base, is_above_one)
  first = ways.first() else fail Referral.no_rule
  if ways.get(1) is some(second) { fail Referral.disagreement(first.rule, second.rule) }
  proof one_way_is_undisputed(first.rule, rules, family, base)
  first
}

fn ways_to_adjust(rules: [Rule], family: [Member], base: Split, is_above_one: Bool) -> List<Award> {
  proved require is_above_one == (sum_of(base.portions) > base.denominator.value())
  claim every way in result { way.takers.all(taker => way.rule.is_about(taker.name)) }
  claim every way in result { is_offered(way.rule, rules, family, base) }
  claim if result is [a, b, ..] { not adjust_alike(a.rule, b.rule, family, base) }
  claim every rule in rules {
    if is_offered(rule, rules, family, base) {
      any way in result { adjust_alike(way.rule, rule, family, base) }
    }
  }

  fixed = base.portions.filter(portion => portion.holds_fraction())
  holders = family.filter(member => fixed.any(portion => portion.award.includes(member.name)))
  prove holders == holders_in(base, family)
  wanted: Ruling = if is_above_one { :reduced } else { :increased }
  rescalings = distinct_awards(rules.filter(rule => rule.ruling == wanted), family, holders)
  if is_above_one { rescalings } else { rescalings + surplus_awards(rules, family) }
}

fn surplus_awards(rules: [Rule], family: [Member]) -> List<Award> {
  claim every award in result {
    rules.has(award.rule)
      and award.rule.is_met_by(family)
      and award.rule.ruling is :surplus
      and award.takers.all(taker => award.rule.is_about(taker.name))
  }

  claim every rule in rules {
    if rule.ruling is :surplus and rule.is_met_by(family) and rule.named.size > 0 {
      any award in result {
        agree(award.rule, rule, named_by(award.rule) + named_by(rule))
      }
    }
  }

  claim if result is [a, b, ..] {
    not agree(a.rule, b.rule, named_by(a.rule) + named_by(b.rule))
  }

  surplus_rules = rules.filter(rule => rule.ruling is :surplus)
  names = Set.of(surplus_rules.flat_map(rule => rule.named.map(named => named.name)))
  outsiders = names.map(name => Member { name, count: 1 })
  prove every rule in surplus_rules {
    every named in rule.named { names.has(named.name) }
  }

  prove every rule in surplus_rules { names_only(rule, outsiders) }
  prove every a in surplus_rules {
    every b in surplus_rules {
      agree(a, b, outsiders) == agree(a, b, named_by(a) + named_by(b))
    }
  } by {
    bystanders_are_ignored(a, b, outsiders)
  }

  prove every rule in surplus_rules {
    if rule.named.size > 0 and rule.is_met_by(family) { applies(rule, family, outsiders) }
  } by {
    prove any outsider in outsiders { outsider.name == rule.named[0].name }
  }

  distinct_awards(surplus_rules, family, outsiders)
}

fn give_surplus(base: Split, award: Award) -> Split {
  parts = base.denominator.checked_sub(total(base.portions)) else panic("the total is below one")
  Split { ..base, portions: base.portions + [Portion { award, parts }] }
}

pub fn is_rescaled(portion: Portion, rule: Rule) -> Bool {
  portion.holds_fraction() and portion.award.takers.any(taker => rule.is_about(taker.name))
}

// Those whom the rule doesn't name keep their fractions. Those whom it names share what that
// leaves, in proportion to their parts.
fn rescale(base: Split, rule: Rule) -> Split {
  claim if succeeds { result.is_whole() and result.has_awards_of(base) }
  claim if succeeds { spares_others(rule, base, result) }
  claim if succeeds { is_workable(rule, base) }
  claim if fails Referral(referral) { referral.is_fault_of(rule, base) }
  claim if succeeds {
    keeps_proportions(rule, base, result) and wrongs_nobody(base, result)
  }

  rescaled = base.portions.filter(portion => is_rescaled(portion, rule))
  for portion in rescaled {
    if not portion.award.takers.all(taker => rule.is_about(taker.name)) {
      fail Referral.divides_sharers(rule, portion.award.rule)
    }
  }

  kept = total(base.portions.filter(portion => not is_rescaled(portion, rule)))
  room = base.denominator.checked_sub(kept) else fail Referral.leaves_nothing(rule)
  if room.is_zero() { fail Referral.leaves_nothing(rule) }

  asked = total(rescaled)
  portions = base.portions.map(portion => {
    Portion {
      ..portion,
      parts: portion.parts.mul(if is_rescaled(portion, rule) { room } else { asked }),
    }
  })

  proof sum_when_scaled(
    base.portions,
    portions,
    portion => is_rescaled(portion, rule),
    room.value(),
    asked.value(),
  )
  prove sum_of(base.portions) == kept.value() + asked.value()
  prove every portion in base.portions {
    scale = portion.parts.value() * base.denominator.value()
    if room.value() < asked.value() {
      scale * room.value() <= scale * asked.value()
    } else {
      scale * room.value() >= scale * asked.value()
    }
  }

  Split { denominator: base.denominator.mul(asked), portions }
}

fn in_lowest_terms(split: Split) -> Split {
  proved require split.is_whole()
  claim result.is_whole() and result.is_equivalent_to(split)

  factor = greatest_common_factor(split.portions.map(portion => portion.parts))
  proof divides_sum_of(factor.value(), split.portions)
  portions =
    split.portions.map(portion => Portion { ..portion, parts: divide(portion.parts, factor) })
  proof sum_when_scaled(portions, split.portions, _ => true, factor.value(), 0)
  Split { denominator: divide(split.denominator, factor), portions }
}

// The spec functions below define the terms that the claims use. They never run.

// The rule is in the table, fits this family, and is for a total on this side of one.
pub spec fn is_called_for(rule: Rule, rules: [Rule], family: [Member], base: Split) -> Bool {
  rules.has(rule)
    and rule.is_met_by(family)
    and if sum_of(base.portions) > base.denominator.value() {
      rule.ruling is :reduced
    } else {
      rule.ruling is :increased | :surplus
    }
}

// The total is one, or else the table has just one way to adjust it, and that way works.
pub spec fn is_settled(rules: [Rule], family: [Member], base: Split) -> Bool {
  is_covered = any rule in rules { is_offered(rule, rules, family, base) }
  is_stuck = any rule in rules {
    is_offered(rule, rules, family, base) and not is_workable(rule, base)
  }

  base.is_whole() or (is_covered and is_undisputed(rules, family, base) and not is_stuck)
}

spec fn is_undisputed(rules: [Rule], family: [Member], base: Split) -> Bool {
  every a in rules {
    every b in rules {
      if is_offered(a, rules, family, base) and is_offered(b, rules, family, base) {
        adjust_alike(a, b, family, base)
      }
    }
  }
}

pub spec fn Referral.is_true(self, rules: [Rule], family: [Member], base: Split) -> Bool {
  match self {
    :no_rule => every rule in rules { not is_offered(rule, rules, family, base) }
    :disagreement(a, b) => is_offered(a, rules, family, base)
      and is_offered(b, rules, family, base)
      and not adjust_alike(a, b, family, base)
    :divides_sharers(rule, _) | :leaves_nothing(rule) =>
      is_offered(rule, rules, family, base) and @is_fault_of(rule, base)
  }
}

spec fn Referral.is_fault_of(self, rule: Rule, base: Split) -> Bool {
  if self is :leaves_nothing(cited) { return cited == rule and not leaves_room(rule, base) }
  any portion in base.portions {
    self == :divides_sharers(rule, portion.award.rule) and is_partly_named(portion, rule)
  }
}

// The rule is called for, and names an outsider or someone who holds a fraction.
spec fn is_offered(rule: Rule, rules: [Rule], family: [Member], base: Split) -> Bool {
  is_called_for(rule, rules, family, base)
    and if rule.ruling is :surplus {
      rule.named.size > 0
    } else {
      applies(rule, family, holders_in(base, family))
    }
}

spec fn adjust_alike(a: Rule, b: Rule, family: [Member], base: Split) -> Bool {
  agree(
    a,
    b,
    if a.ruling is :surplus { named_by(a) + named_by(b) } else { holders_in(base, family) },
  )
}

spec fn is_workable(rule: Rule, base: Split) -> Bool {
  rule.ruling is :surplus
    or (leaves_room(rule, base)
      and every portion in base.portions { not is_partly_named(portion, rule) })
}

spec fn leaves_room(rule: Rule, base: Split) -> Bool {
  sum_of(base.portions.filter(portion => not is_rescaled(portion, rule))) < base.denominator.value()
}

spec fn is_partly_named(portion: Portion, rule: Rule) -> Bool {
  is_rescaled(portion, rule) and any taker in portion.award.takers { not rule.is_about(taker.name) }
}

spec fn holders_in(base: Split, family: [Member]) -> [Member] {
  family.filter(member => any portion in base.portions {
    portion.holds_fraction() and portion.award.includes(member.name)
  })
}

spec fn named_by(rule: Rule) -> [Member] {
  rule.named.map(named => Member { name: named.name, count: 1 })
}

pub spec fn is_within_family(base: Split, family: [Member]) -> Bool {
  every portion in base.portions {
    every taker in portion.award.takers { family.any(member => member.name == taker.name) }
  }
}

pub spec fn Adjustment.follows_from(self, base: Split) -> Bool {
  @split.portions.size >= base.portions.size and every at, portion in @split.portions {
    if at < base.portions.size {
      portion.award == base.portions[at].award
    } else {
      @rule.ruling is :surplus and portion.award.takers.all(taker => @rule.is_about(taker.name))
    }
  }
}

pub spec fn spares_others(rule: Rule, base: Split, adjusted: Split) -> Bool {
  adjusted.portions.size >= base.portions.size and every at, portion in base.portions {
    is_rescaled(portion, rule)
      or adjusted.portions[at].parts.value() * base.denominator.value()
        == portion.parts.value() * adjusted.denominator.value()
  }
}

pub spec fn keeps_proportions(rule: Rule, base: Split, adjusted: Split) -> Bool {
  adjusted.portions.size >= base.portions.size and every i, one in base.portions {
    every j, other in base.portions {
      if is_rescaled(one, rule) and is_rescaled(other, rule) {
        adjusted.portions[i].parts.value() * other.parts.value()
          == adjusted.portions[j].parts.value() * one.parts.value()
      }
    }
  }
}

// Nobody gains by a reduction, loses by an increase, or has their fraction cut to nothing.
pub spec fn wrongs_nobody(base: Split, adjusted: Split) -> Bool {
  adjusted.portions.size >= base.portions.size and every at, portion in base.portions {
    was = portion.parts.value() * adjusted.denominator.value()
    now = adjusted.portions[at].parts.value() * base.denominator.value()
    (now > 0) == (was > 0)
      and if sum_of(base.portions) > base.denominator.value() { now <= was } else { now >= was }
  }
}
