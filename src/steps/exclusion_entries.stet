// Writes out step 1: who is excluded, and by which rule.
import ../entries { Entry, cite }
import ../exclusions { Exclusion }
import ../rules { Member }

pub fn explain_exclusions(exclusions: [Exclusion], family: [Member]) -> List<Entry> {
  if exclusions.is_empty() { return [entries.nobody_excluded] }
  exclusions.map(exclusion => Entry {
    subject: exclusion.name,
    finding: "excluded by rule {exclusion.rule.id}",
    reasons: [cite(exclusion.rule, family)],
  })
}
