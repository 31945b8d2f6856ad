// Step 1: who is excluded.
import ./rules { Member, Rule }

pub data Exclusion { name: Text, rule: Rule }

pub fn excludes(rule: Rule, name: Str, family: [Member]) -> Bool {
  rule.ruling is :excluded and rule.is_about(name) and rule.fits(family)
}

// If several rules exclude a relative, the first is cited.
pub fn find(rules: [Rule], family: [Member]) -> List<Exclusion> {
  // Every exclusion cites a rule of the table that excludes that relative from this family.
  claim every exclusion in result {
    rules.has(exclusion.rule) and excludes(exclusion.rule, exclusion.name, family)
  }

  // Only those in the family are listed.
  claim every exclusion in result { family.any(member => member.name == exclusion.name) }

  // No exclusion is missed.
  claim every member in family {
    if rules.any(rule => excludes(rule, member.name, family)) { is_excluded(result, member.name) }
  }

  claim family.filter(member => not is_excluded(result, member.name)) == heirs_of(rules, family)

  var exclusions = List<Exclusion>()
  for at, member in family {
    invariant every exclusion in exclusions { is_ruled_out(exclusion.name, rules, family) }
    invariant every done in family[..at] {
      if is_ruled_out(done.name, rules, family) { is_excluded(exclusions, done.name) }
    }

    if rules.first_where(rule => excludes(rule, member.name, family)) is some(rule) {
      exclusions.push(Exclusion { name: member.name, rule })
    }
  }

  exclusions
}

pub fn is_excluded(exclusions: [Exclusion], name: Str) -> Bool {
  exclusions.any(exclusion => exclusion.name == name)
}

pub spec fn heirs_of(rules: [Rule], family: [Member]) -> [Member] {
  family.filter(member => not is_ruled_out(member.name, rules, family))
}

spec fn is_ruled_out(name: Str, rules: [Rule], family: [Member]) -> Bool {
  any rule in rules {
    rule.ruling is :excluded and rule.is_about(name) and rule.is_met_by(family)
  }
}
