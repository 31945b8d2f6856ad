// What the student reads: findings, citations and referrals.
import ./adjustments
import ./awards
import ./rules { Member, Rule }

// One finding of a step, such as "wife" and "1/8, by rule F4", with the reasons for it.
pub data Entry { subject: Text, finding: Text, reasons: List<Text> = [], is_referral: Bool = false }

pub fn Entry.headline(self) -> Text { "{@subject}: {@finding}" }

pub const nobody_excluded = Entry { subject: "Excluded", finding: "nobody" }

// Says that the finding held for the last family, and doesn't for this one.
pub fn Entry.lost_headline(self) -> Text {
  if self == nobody_excluded { "Before, nobody was excluded" } else { "No longer: {@headline()}" }
}

// Quotes a rule in the teacher's words, and says whom its conditions found in this family.
pub fn cite(rule: Rule, family: [Member]) -> Text {
  claim result.starts_with("Rule {rule.id}: {rule.wording.who} — {rule.wording.ruling}")

  counted =
    family.filter(member => rule.conditions.any(condition => condition.names.has(member.name)))
  if counted.is_empty() { return quote(rule) }
  "{quote(rule)} This family has {list_in_words(counted.map(with_count))}."
}

pub fn quote(rule: Rule) -> Text {
  wording = rule.wording
  var quoted = "Rule {rule.id}: {wording.who} — {wording.ruling}"
  if not rule.conditions.is_empty() { quoted.add(" when {wording.condition}") }
  if not wording.source.is_empty() { quoted.add(" ({wording.source})") }
  quoted + "."
}

// A table may be in any language, so a name is never made plural.
pub fn with_count(member: Member) -> Text {
  if member.count == 1 { member.name } else { "{member.name} ({member.count})" }
}

pub fn list_in_words(items: [Text]) -> Text {
  if items.size <= 2 { return items.join(" and ") }
  "{items[..items.size - 1].join(", ")} and {items[items.size - 1]}"
}

pub fn refer_assignment(referral: awards.Referral, family: [Member]) -> Entry {
  match referral {
    :no_heirs => refer("nobody is left to inherit")
    :by_rule(rule) => refer("rule {rule.id} reserves this case", [cite(rule, family)])
    :no_rule_for(names) => refer("the table doesn't cover {list_in_words(names)}", [
      "No rule that fits this family excludes them, or gives them a fraction or the remainder.",
    ])
    :disagreement(first, second) => refer_disagreement(first, second, family)
    :two_choices(first, second) => refer(
      "rules {first.id} and {second.id} each give a different heir a choice",
      [cite(first, family), cite(second, family)],
    )
    :no_remainder(rule) => refer(
      "rule {rule.id} lists the remainder, but no remainder rule that fits names {rule.wording.who}",
      [cite(rule, family)],
    )
  }
}

pub fn refer_adjustment(referral: adjustments.Referral, family: [Member]) -> Entry {
  match referral {
    :no_rule => refer("no rule says how to adjust this total for these heirs")
    :disagreement(first, second) => refer_disagreement(first, second, family)
    :divides_sharers(adjusting, shared) => refer(
      "rule {adjusting.id} adjusts only some of those who share a fraction by rule {shared.id}",
      [cite(adjusting, family), cite(shared, family)],
    )
    :leaves_nothing(rule) => refer(
      "the other heirs leave nothing for those whom rule {rule.id} reduces",
      [cite(rule, family)],
    )
  }
}

fn refer_disagreement(first: Rule, second: Rule, family: [Member]) -> Entry {
  refer("rules {first.id} and {second.id} both fit, and they disagree", [
    cite(first, family),
    cite(second, family),
  ])
}

fn refer(finding: Str, take reasons: List<Text> = []) -> Entry {
  Entry { subject: "Ask the teacher", finding, reasons, is_referral: true }
}
