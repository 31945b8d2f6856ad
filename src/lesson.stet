// A problem's six steps, and which of them a family reaches. Each step's wording is in steps/.
import ./entries { Entry, cite }
import ./money { Value }
import ./rules { Member, Rule }
import ./steps/adjustment_entries { explain_adjustment, explain_total }
import ./steps/base_entries { explain_base }
import ./steps/enlargement_entries { explain_enlargement }
import ./steps/exclusion_entries { explain_exclusions }
import ./steps/fraction_entries { explain_fractions }
import ./steps/share_entries { explain_shares }
import ./working { Solution, Working, work_out }

pub table Step | title: Str    | question: Str {
  exclusions   | "Exclusions"  | "Who is excluded?"
  fractions    | "Fractions"   | "Who takes a fraction, and who the remainder?"
  base         | "Base"        | "What is the common denominator?"
  adjustment   | "Adjustment"  | "Is the total above or below one?"
  whole_parts  | "Whole parts" | "Does everyone have whole parts?"
  shares       | "Shares"      | "What does each person get?"
}

pub fn Step.number(self) -> Int { Int(self) + 1 }

pub type Lesson {
  pub readonly family: List<Member>,
  pub value: Value?,  // The estate's value, if the student has entered one.
  working: Working,
}

pub fn Lesson.new(rules: [Rule], take family: List<Member>, value: Value? = none) -> Lesson {
  claim result.family == old family and result.working == work_out(rules, old family)

  Lesson { working: work_out(rules, family), family, value }
}

// Both have the same family, fractions and parts, whatever their values.
pub spec fn Lesson.is_worked_like(self, other: Lesson) -> Bool {
  @family == other.family and @working == other.working
}

// Returns the step at which the case goes to the teacher, if it does.
pub fn Lesson.referred_at(self) -> Step? {
  if @family.is_empty() { return none }
  match @working.outcome {
    :unassigned(_) => :fractions
    :unadjusted(_, _) => :adjustment
    :solved(_) => none
  }
}

// A family with nobody in it has no entries.
pub fn Lesson.entries(self, step: Step) -> List<Entry> {
  // Each excluded relative is shown with the rule that excludes them.
  claim if step is :exclusions and not @family.is_empty() {
    every at, exclusion in @working.exclusions {
      result.get(at) is some(entry)
        and entry.subject == exclusion.name
        and entry.finding == "excluded by rule {exclusion.rule.id}"
        and entry.reasons == [cite(exclusion.rule, @family)]
    }
  }

  // An adjustment is shown with its rule.
  claim if step is :adjustment
      and not @family.is_empty()
      and @working.outcome is :solved(solution)
      and solution.adjustment is some(adjustment) {
    result.get(1) is some(entry)
      and entry.finding.ends_with("by rule {adjustment.rule.id}")
      and entry.reasons == [cite(adjustment.rule, @family)]
  }

  // A referral is shown at its step and no other, and the steps after it say nothing more.
  claim result.any(entry => entry.is_referral) == (@referred_at() == step)
  claim if @referred_at() is some(referred) and step.number() > referred.number() {
    result == [not_reached(referred)]
  }

  if @family.is_empty() { return [] }
  match (step, @working.outcome) {
    (:exclusions, _) => explain_exclusions(@working.exclusions, @family)
    (:fractions, :unassigned(referral)) => [entries.refer_assignment(referral, @family)]
    (_, :unassigned(_)) => [not_reached(:fractions)]
    (:fractions, :unadjusted(base, _) | :solved(Solution { base, .. })) =>
      explain_fractions(base, @working.choice, @family)
    (:base, :unadjusted(base, _) | :solved(Solution { base, .. })) => explain_base(base)
    (:adjustment, :unadjusted(base, referral)) => [
      explain_total(base),
      entries.refer_adjustment(referral, @family),
    ]
    (_, :unadjusted(_, _)) => [not_reached(:adjustment)]
    (:adjustment, :solved(solution)) => explain_adjustment(solution, @family)
    (:whole_parts, :solved(solution)) => explain_enlargement(solution)
    (:shares, :solved(solution)) => explain_shares(solution.division, solution.base, @value)
  }
}

fn not_reached(referred_at: Step) -> Entry {
  Entry {
    subject: "Not reached",
    finding: "the case went to the teacher at step {referred_at.number()}",
  }
}
