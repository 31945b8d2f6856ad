// Why it's enough to try one of the rules that adjust a total alike.
part of adjustments

spec fn names_only(rule: Rule, people: [Member]) -> Bool {
  every named in rule.named {
    any person in people { person.name == named.name }
  }
}

// Whether two rules agree doesn't depend on anyone whom neither names.
proof fn bystanders_are_ignored(a: Rule, b: Rule, people: [Member]) {
  require names_only(a, people), names_only(b, people)
  claim agree(a, b, people) == agree(a, b, named_by(a) + named_by(b))

  both = named_by(a) + named_by(b)
  agree_for_anyone(a, b, people, both)
}

proof fn agree_for_anyone(a: Rule, b: Rule, people: [Member], others: [Member]) {
  require names_only(a, people), names_only(b, people)
  claim if agree(a, b, people) { agree(a, b, others) }
}

proof fn one_way_is_undisputed(way: Rule, rules: [Rule], family: [Member], base: Split) {
  require every rule in rules {
    if is_offered(rule, rules, family, base) { adjust_alike(way, rule, family, base) }
  }

  claim is_undisputed(rules, family, base)

  prove every a in rules {
    every b in rules {
      if is_offered(a, rules, family, base) and is_offered(b, rules, family, base) {
        adjust_alike(a, b, family, base)
      }
    }
  } by {
    alike_through(way, a, b, family, base)
  }
}

proof fn alike_through(shared: Rule, a: Rule, b: Rule, family: [Member], base: Split) {
  require adjust_alike(shared, a, family, base), adjust_alike(shared, b, family, base)
  claim adjust_alike(a, b, family, base)

  if shared.ruling is :surplus {
    people = named_by(shared) + named_by(a) + named_by(b)
    bystanders_are_ignored(shared, a, people)
    bystanders_are_ignored(shared, b, people)
    agree_through(shared, a, b, people)
  } else {
    agree_through(shared, a, b, holders_in(base, family))
  }
}

proof fn alike_rules_work_alike(a: Rule, b: Rule, family: [Member], base: Split) {
  require is_within_family(base, family), adjust_alike(a, b, family, base)
  claim is_workable(a, base) == is_workable(b, base)

  if a.ruling is :surplus { return }
  prove every portion in base.portions {
    every taker in portion.award.takers {
      if portion.holds_fraction() { a.is_about(taker.name) == b.is_about(taker.name) }
    }
  }

  prove every portion in base.portions { is_rescaled(portion, a) == is_rescaled(portion, b) }
}
