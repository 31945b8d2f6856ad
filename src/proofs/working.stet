// Why making a choice keeps what's known of the awards.
part of working

// It comes from a rule that fits, has no choice left to make, and goes only to heirs.
spec fn is_final_award_to_heirs(
  award: Award,
  rules: [Rule],
  family: [Member],
  heirs: [Member],
) -> Bool {
  rules.has(award.rule)
    and award.rule.is_met_by(family)
    and award.ruling is not :best_of(_)
    and every taker in award.takers {
      any heir in heirs { heir.name == taker.name }
    }
}

// The awards that the choice started from follow the rules. Once it's made, every heir still has an
// award, each award is final, and no option that lost is given.
spec fn keeps_heirs_and_drops_losers(
  choice: Choice,
  given: [Award],
  rules: [Rule],
  family: [Member],
  heirs: [Member],
) -> Bool {
  is_complete = every heir in heirs {
    any award in given { award.includes(heir.name) }
  }

  is_complete
    and is_assignment(choice.other_awards() + [choice.award], rules, family, heirs)
    and every award in given {
      is_final_award_to_heirs(award, rules, family, heirs) and is_no_other_option(award, choice)
    }
}

spec fn is_choice_in(assigned: [Award], choice: Choice) -> Bool {
  awards.has_no_rivals(assigned)
    and awards.has_no_choice_to_refer(assigned)
    and assigned.has(choice.award)
    and choice.award.ruling is :best_of(_)
    and (choice.options[choice.winner].option is not :remainder
      or choice.award.ruling.lists_remainder())
    and choice.other_awards() == assigned.filter(award => award.ruling is not :best_of(_))
}

proof fn choice_comes_last(
  choice: Choice,
  assigned: [Award],
  rules: [Rule],
  family: [Member],
  heirs: [Member],
) {
  require is_choice_in(assigned, choice), is_assignment(assigned, rules, family, heirs)
  claim is_assignment(choice.other_awards() + [choice.award], rules, family, heirs)
}

// It's what is left of a remainder that lost.
spec fn is_left_of(award: Award, lost: Award, choice: Choice, heirs: [Member]) -> Bool {
  other_heirs = heirs.filter(heir => not choice.award.rule.is_about(heir.name))
  lost.ruling is :remainder
    and award.rule == lost.rule
    and award.ruling == lost.rule.ruling
    and awards.are_takers_of(award.takers, lost.rule, other_heirs)
}

spec fn is_lost(award: Award, choice: Choice) -> Bool {
  award.ruling is :remainder
    and choice.award.ruling.lists_remainder()
    and choice.options[choice.winner].option is not :remainder
}

spec fn is_won(award: Award, choice: Choice) -> Bool {
  award.rule == choice.award.rule
    and award.takers == choice.award.takers
    and award.ruling == choice.options[choice.winner].option.ruling()
}

spec fn has_origin(award: Award, choice: Choice, assigned: [Award], heirs: [Member]) -> Bool {
  is_won(award, choice) or any other in assigned {
    other.ruling is not :best_of(_)
      and ((award == other and not is_lost(other, choice))
        or is_left_of(award, other, choice, heirs))
  }
}

proof fn awards_have_origins(choice: Choice, assigned: [Award], given: [Award], heirs: [Member]) {
  require choice.other_awards() == assigned.filter(award => award.ruling is not :best_of(_))
  require choice.leads_to(given, heirs)
  claim every award in given { has_origin(award, choice, assigned, heirs) }
}

proof fn award_is_final(
  award: Award,
  choice: Choice,
  assigned: [Award],
  rules: [Rule],
  family: [Member],
  heirs: [Member],
) {
  require has_origin(award, choice, assigned, heirs), is_choice_in(assigned, choice)
  require awards.are_founded_shares(assigned, rules, family, heirs)

  claim is_final_award_to_heirs(award, rules, family, heirs)
  claim is_no_other_option(award, choice)
}

proof fn heir_is_kept(heir: Member, held: Award, choice: Choice, given: [Award], heirs: [Member]) {
  require choice.leads_to(given, heirs), heirs.has(heir), not choice.award.rule.is_about(heir.name)
  require choice.other_awards().has(held), held.includes(heir.name), held.rule.is_about(heir.name)
  require every other in choice.other_awards() {
    if other.ruling is :remainder and held.ruling is :remainder { other == held }
  }

  claim any award in given { award.includes(heir.name) }
}

proof fn chooser_is_kept(
  name: Text,
  choice: Choice,
  assigned: [Award],
  given: [Award],
  heirs: [Member],
) {
  require choice.leads_to(given, heirs), is_choice_in(assigned, choice), choice.award.includes(name)
  claim any award in given { award.includes(name) }
}

proof fn choice_keeps_heirs(
  choice: Choice,
  assigned: [Award],
  given: [Award],
  rules: [Rule],
  family: [Member],
  heirs: [Member],
) {
  require is_choice_in(assigned, choice), choice.leads_to(given, heirs)
  require awards.are_founded_shares(assigned, rules, family, heirs)

  require every heir in heirs {
    any award in assigned { award.includes(heir.name) }
  }

  claim every heir in heirs {
    any award in given { award.includes(heir.name) }
  } by {
    if choice.award.rule.is_about(heir.name) {
      chooser_is_kept(heir.name, choice, assigned, given, heirs)
    } else if assigned.first_where(award => award.includes(heir.name)) is some(held) {
      heir_is_kept(heir, held, choice, given, heirs)
    }
  }

  claim every award in given {
    is_final_award_to_heirs(award, rules, family, heirs) and is_no_other_option(award, choice)
  } by {
    award_is_final(award, choice, assigned, rules, family, heirs)
  }

  awards.takers_are_those_named(choice.award.takers, choice.award.rule, heirs)
  awards_have_origins(choice, assigned, given, heirs)
}

proof fn takers_are_in_family(base: Split, rules: [Rule], family: [Member], heirs: [Member]) {
  require every heir in heirs { family.has(heir) }
  require every portion in base.portions {
    is_final_award_to_heirs(portion.award, rules, family, heirs)
  }

  claim adjustments.is_within_family(base, family)
}
