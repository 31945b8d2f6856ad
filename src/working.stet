// Works one family's problem through, and keeps what each step found.
import ./adjustments { Adjustment }
import ./awards { Award }
import ./choices { Choice }
import ./division { Division, Enlargement, divides_among_heads, has_share }
import ./exclusions { Exclusion, excludes, heirs_of, is_excluded }
import ./parts { Split }
import ./rules { Member, Rule }

part proofs/working

pub data Working { exclusions: List<Exclusion>, choice: Choice? = none, outcome: Outcome }

// A case that's referred has the steps before the referral, and no shares.
pub type Outcome =
  | unassigned(awards.Referral)
  | unadjusted(base: Split, adjustments.Referral)
  | solved(Solution)

pub data Solution {
  base: Split,
  adjustment: Adjustment?,
  enlargement: Enlargement,
  division: Division,
}

// The split that step 5 starts from.
pub fn Solution.adjusted(self) -> Split { @adjustment?.split else @base }

pub fn work_out(rules: [Rule], family: [Member]) -> Working {
  // A case is solved if the table settles it, and is otherwise referred for a true reason. Its base
  // has exactly the fractions that the rules give.
  claim result.is_warranted(rules, family)

  // Whether or not the case is referred, no exclusion is missed, and each is of a living relative.
  claim family.filter(member => not is_excluded(result.exclusions, member.name))
    == heirs_of(rules, family)
  claim every exclusion in result.exclusions { family.any(member => member.name == exclusion.name) }

  // Every exclusion and adjustment cites a rule of the table that fits this family.
  claim every exclusion in result.exclusions {
    rules.has(exclusion.rule) and excludes(exclusion.rule, exclusion.name, family)
  }

  claim if result.outcome is :solved(solution) and solution.adjustment is some(adjustment) {
    adjustments.is_called_for(adjustment.rule, rules, family, solution.base)
  }

  // A fraction comes from a rule that fits, and only an adjustment that names one of its
  // holders changes it.
  claim if result.outcome is :solved(solution) {
    solution.base.portions.all(
      portion => rules.has(portion.award.rule) and portion.award.rule.is_met_by(family)
    ) and solution.follows_from_base()
  }

  // Someone with a choice gets what its best option is worth, and nothing by any other.
  claim if result.choice is some(choice)
      and result.outcome is :unadjusted(base, _) | :solved(Solution { base, .. }) {
    choice.is_fair()
      and choice.is_paid_in(base)
      and every portion in base.portions { is_no_other_option(portion.award, choice) }
  }

  // Nobody is quietly left out of a completed division.
  claim if result.outcome is :solved(solution) {
    every member in family {
      is_excluded(result.exclusions, member.name)
        or has_share(solution.division.shares, member.name)
    }
  }

  // Someone who is excluded gets nothing. A table file can't give a surplus to a relative.
  claim if result.outcome is :solved(solution) {
    every exclusion in result.exclusions {
      not has_share(solution.division.shares, exclusion.name)
        or may_take_surplus(rules, exclusion.name)
    }
  }

  excluded = exclusions.find(rules, family)
  heirs = family.filter(member => not is_excluded(excluded, member.name))
  assigned = awards.assign(rules, family, heirs) catch referral {
    return Working { exclusions: excluded, outcome: :unassigned(referral) }
  }

  choice = choices.choose(assigned)
  base = choice?.base(heirs) else parts.find_base(assigned)
  spec given = base.portions.map(portion => portion.award)
  prove if choice is some(made) {
    keeps_heirs_and_drops_losers(made, given, rules, family, heirs)
  } by {
    if choice is some(made) {
      choice_comes_last(made, assigned, rules, family, heirs)
      choice_keeps_heirs(made, assigned, given, rules, family, heirs)
    }
  }

  prove every award in given { is_final_award_to_heirs(award, rules, family, heirs) }
  prove every heir in heirs {
    base.portions.any(portion => portion.award.includes(heir.name))
  }

  proof takers_are_in_family(base, rules, family, heirs)

  // This is why someone who is excluded gets nothing.
  prove every portion in base.portions {
    every taker in portion.award.takers { not is_excluded(excluded, taker.name) }
  }

  Working { exclusions: excluded, choice, outcome: divide_estate(rules, family, base) }
}

spec fn Working.is_warranted(self, rules: [Rule], family: [Member]) -> Bool {
  heirs = heirs_of(rules, family)
  match @outcome {
    :unassigned(referral) =>
      not awards.is_settled(rules, family, heirs) and referral.is_true(rules, family, heirs)
    :unadjusted(base, referral) => is_base_for(base, @choice, rules, family)
      and not adjustments.is_settled(rules, family, base)
      and referral.is_true(rules, family, base)
    :solved(solution) => is_base_for(solution.base, @choice, rules, family)
      and adjustments.is_settled(rules, family, solution.base)
  }
}

// The table settles who takes what, and `base` has all of that and nothing else.
spec fn is_base_for(base: Split, choice: Choice?, rules: [Rule], family: [Member]) -> Bool {
  heirs = heirs_of(rules, family)
  given = base.portions.map(portion => portion.award)
  follows_rules = match choice {
    none => is_assignment(given, rules, family, heirs)
    some(made) => is_assignment(made.other_awards() + [made.award], rules, family, heirs)
      and made.leads_to(given, heirs)
  }

  awards.is_settled(rules, family, heirs)
    and follows_rules
    and base.is_exact()
    and every award in given { award.ruling is not :best_of(_) }
}

spec fn is_assignment(assigned: [Award], rules: [Rule], family: [Member], heirs: [Member]) -> Bool {
  awards.follows_each_rule(assigned, rules, family, heirs)
    and awards.are_founded_shares(assigned, rules, family, heirs)
}

// Whatever the heir takes is the best option, or else a remainder that the choice doesn't list.
spec fn is_no_other_option(award: Award, choice: Choice) -> Bool {
  if any taker in award.takers { choice.award.includes(taker.name) } {
    award.ruling == choice.options[choice.winner].option.ruling()
      or (award.ruling is :remainder and not choice.award.ruling.lists_remainder())
  }
}

// Steps 4 to 6: an adjustment does just what its rule says, enlarging changes nobody's fraction,
// and each person gets whole parts by their weight.
spec fn Solution.follows_from_base(self) -> Bool {
  is_adjusted_fairly = match @adjustment {
    none => @base.is_whole()
    some(adjustment) => adjustment.follows_from(@base)
      and adjustments.spares_others(adjustment.rule, @base, adjustment.split)
      and adjustments.keeps_proportions(adjustment.rule, @base, adjustment.split)
      and adjustments.wrongs_nobody(@base, adjustment.split)
  }

  is_adjusted_fairly
    and @enlargement.split.is_equivalent_to(@adjusted())
    and @division.follows_from(@enlargement.split)
    and every portion in @enlargement.split.portions { divides_among_heads(portion) }
}

spec fn may_take_surplus(rules: [Rule], name: Str) -> Bool {
  rules.any(rule => rule.ruling is :surplus and rule.is_about(name))
}

fn divide_estate(rules: [Rule], family: [Member], base: Split) -> Outcome {
  proved require adjustments.is_within_family(base, family)

  claim if result is :solved(solution) {
    every name: Text {
      may_take_surplus(rules, name)
        or not has_share(solution.division.shares, name)
        or base.portions.any(portion => portion.award.includes(name))
    }
  }

  claim if result is :solved(solution) {
    every name: Text {
      if base.portions.any(portion => portion.award.includes(name)) {
        has_share(solution.division.shares, name)
      }
    }
  }

  claim result is not :unassigned(_)
  claim if result is :unadjusted(split, _) | :solved(Solution { base: split, .. }) {
    split == base and (result is :solved(_)) == adjustments.is_settled(rules, family, split)
  }

  claim if result is :unadjusted(split, reason) { reason.is_true(rules, family, split) }
  claim if result is :solved(solution) { solution.follows_from_base() }

  adjustment = adjustments.adjust(rules, family, base) catch referral {
    return :unadjusted(base, referral)
  }

  enlargement = division.enlarge(adjustment?.split else base)
  :solved(Solution {
    base,
    adjustment,
    enlargement,
    division: division.hand_out(enlargement.split),
  })
}
