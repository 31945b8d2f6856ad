// Why looking at the awards tells whether the rules leave a choice that can be made.
part of awards

spec fn is_fault_in(awards: [Award], referral: Referral) -> Bool {
  match referral {
    :no_remainder(rule) => any award in awards { award.rule == rule and is_stranded(award, awards) }
    :two_choices(a, b) => any at, second in awards {
      second.rule == b and second.ruling is :best_of(_) and any earlier in 0..at {
        awards[earlier].rule == a and awards[earlier].ruling is :best_of(_)
      }
    }
    else => false
  }
}

proof fn takers_are_shared_as_heirs_are(
  awards: [Award],
  rules: [Rule],
  family: [Member],
  heirs: [Member],
) {
  require are_founded_shares(awards, rules, family, heirs)

  claim every a in awards {
    every b in awards {
      a.includes_all(b) == names_all_of(a.rule, b.rule, heirs)
        and compete(a, b) == overlap(a.rule, b.rule, heirs)
    }
  } by {
    takers_are_those_named(a.takers, a.rule, heirs)
    takers_are_those_named(b.takers, b.rule, heirs)
  }
}

proof fn fault_is_true(
  referral: Referral,
  awards: [Award],
  rules: [Rule],
  family: [Member],
  heirs: [Member],
) {
  require is_fault_in(awards, referral), none_overlap(awards, heirs)
  require follows_each_rule(awards, rules, family, heirs)
  require are_founded_shares(awards, rules, family, heirs)
  require every award in awards { applies(award.rule, family, heirs) }

  claim referral.is_true(rules, family, heirs) and not can_choose(rules, family, heirs)

  takers_are_shared_as_heirs_are(awards, rules, family, heirs)
}

proof fn choices_can_be_made(awards: [Award], rules: [Rule], family: [Member], heirs: [Member]) {
  require has_no_choice_to_refer(awards), none_overlap(awards, heirs)
  require follows_each_rule(awards, rules, family, heirs)
  require are_founded_shares(awards, rules, family, heirs)

  claim can_choose(rules, family, heirs) and has_no_rivals(awards)

  takers_are_shared_as_heirs_are(awards, rules, family, heirs)
}
