// Writes a problem's working out step by step, as a student would on paper.
import big { Nat }
import ./adjustments { Adjustment, is_rescaled }
import ./division { Division, Share }
import ./entries { Entry, cite }
import ./exact { Fraction }
import ./money { Money, Payment, Value }
import ./parts { Split, held_fraction, total }
import ./rules { Member, Rule }
import ./steps/base_entries { explain_base }
import ./steps/enlargement_entries { explain_enlargement }
import ./steps/exclusion_entries { explain_exclusions }
import ./steps/fraction_entries { explain_fractions }
import ./steps/phrases { addition, in_parts, portion_name, times }
import ./working { Solution, Working, work_out }

pub table Step | title: Str    | question: Str {
  exclusions   | "Exclusions"  | "Who is excluded?"
  fractions    | "Fractions"   | "Who takes a fraction, and who the remainder?"
  base         | "Base"        | "What is the common denominator?"
  adjustment   | "Adjustment"  | "Is the total above or below one?"
  whole_parts  | "Whole parts" | "Does everyone have whole parts?"
  shares       | "Shares"      | "What does each person get?"
}

pub fn Step.number(self) -> Int { Int(self) + 1 }

pub type Lesson {
  pub readonly family: List<Member>,
  pub value: Value?,  // What the estate is worth, if the student has said.
  working: Working,
}

pub fn Lesson.new(rules: [Rule], take family: List<Member>, value: Value? = none) -> Lesson {
  claim result.family == old family and result.working == work_out(rules, old family)

  Lesson { working: work_out(rules, family), family, value }
}

// Both have the same family, fractions and parts, whatever their values.
pub spec fn Lesson.is_worked_like(self, other: Lesson) -> Bool {
  @family == other.family and @working == other.working
}

// Returns the step at which the case goes to the teacher, if it does.
pub fn Lesson.referred_at(self) -> Step? {
  if @family.is_empty() { return none }
  match @working.outcome {
    :unassigned(_) => :fractions
    :unadjusted(_, _) => :adjustment
    :solved(_) => none
  }
}

// A family with nobody in it has no entries.
pub fn Lesson.entries(self, step: Step) -> List<Entry> {
  // Each excluded relative is shown with the rule that excludes them.
  claim if step is :exclusions and not @family.is_empty() {
    every at, exclusion in @working.exclusions {
      result.get(at) is some(entry)
        and entry.subject == exclusion.name
        and entry.finding == "excluded by rule {exclusion.rule.id}"
        and entry.reasons == [cite(exclusion.rule, @family)]
    }
  }

  // An adjustment is shown with its rule.
  claim if step is :adjustment
      and not @family.is_empty()
      and @working.outcome is :solved(solution)
      and solution.adjustment is some(adjustment) {
    result.get(1) is some(entry)
      and entry.finding.ends_with("by rule {adjustment.rule.id}")
      and entry.reasons == [cite(adjustment.rule, @family)]
  }

  // A referral is shown at its step and no other, and the steps after it say nothing more.
  claim result.any(entry => entry.is_referral) == (@referred_at() == step)
  claim if @referred_at() is some(referred) and step.number() > referred.number() {
    result == [not_reached(referred)]
  }

  if @family.is_empty() { return [] }
  match (step, @working.outcome) {
    (:exclusions, _) => explain_exclusions(@working.exclusions, @family)
    (:fractions, :unassigned(referral)) => [entries.refer_assignment(referral, @family)]
    (_, :unassigned(_)) => [not_reached(:fractions)]
    (:fractions, :unadjusted(base, _) | :solved(Solution { base, .. })) =>
      explain_fractions(base, @working.choice, @family)
    (:base, :unadjusted(base, _) | :solved(Solution { base, .. })) => explain_base(base)
    (:adjustment, :unadjusted(base, referral)) => [
      explain_total(base),
      entries.refer_adjustment(referral, @family),
    ]
    (_, :unadjusted(_, _)) => [not_reached(:adjustment)]
    (:adjustment, :solved(solution)) => explain_adjustment(solution, @family)
    (:whole_parts, :solved(solution)) => explain_enlargement(solution)
    (:shares, :solved(solution)) => match @value {
      none => explain_division(solution.division, solution.base)
      some(value) => explain_payout(solution.division, solution.base, value)
    }
  }
}

fn not_reached(referred_at: Step) -> Entry {
  Entry {
    subject: "Not reached",
    finding: "the case went to the teacher at step {referred_at.number()}",
  }
}

fn explain_total(base: Split) -> Entry {
  taken = total(base.portions)
  finding: Text = match taken.compare(base.denominator) {
    0 => "exactly one, so nothing is adjusted"
    1 => "{taken}/{base.denominator}, which is above one"
    else => "{taken}/{base.denominator}, which is below one"
  }

  Entry {
    subject: "Total",
    finding,
    reasons: ["The parts are {addition(base)}, out of {base.denominator}."],
  }
}

fn explain_adjustment(solution: Solution, family: [Member]) -> List<Entry> {
  base = solution.base
  adjustment = solution.adjustment else return [explain_total(base)]
  rule = adjustment.rule
  reasons: List<Text> = [cite(rule, family)]
  if adjustment.split.portions.get(base.portions.size) is some(surplus) {
    finding = "the surplus of {in_parts(surplus.parts)}, by rule {rule.id}"
    return [explain_total(base), Entry { subject: portion_name(surplus), finding, reasons }]
  }

  finding = "fractions are {rule.wording.ruling} in proportion, by rule {rule.id}"
  [explain_total(base), Entry { subject: "Adjustment", finding, reasons }]
    + explain_rescaling(base, adjustment)
}

fn explain_rescaling(base: Split, adjustment: Adjustment) -> List<Entry> {
  Adjustment { rule, split } = adjustment
  asked = total(base.portions.filter(portion => is_rescaled(portion, rule)))
  given = total(split.portions.filter(portion => is_rescaled(portion, rule)))
  rest: Text = if given == split.denominator {
    "the estate"
  } else {
    "the other {split.fraction(given)}"
  }

  var written: List<Entry> = [Entry { subject: "New base", finding: "{split.denominator}" }]
  for at, portion in base.portions {
    fraction = held_fraction(base, portion) else continue
    change = if not is_rescaled(portion, rule) {
      "keeps {fraction}"
    } else if portion.parts == asked {
      "{fraction} becomes all of {rest}"
    } else {
      "{fraction} becomes {portion.parts}/{asked} of {rest}"
    }

    written.push(Entry {
      subject: portion_name(portion),
      finding: "{change}, or {in_parts(split.portions[at].parts)}",
    })
  }

  written
}

fn explain_division(division: Division, base: Split) -> List<Entry> {
  division.shares.map(share => explain_share(share, division.denominator, base))
    + [add_up_parts(division)]
}

fn add_up_parts(division: Division) -> Entry {
  terms = division.shares.map(share => times(share.count, share.parts_each))
  finding = "{terms.join(" + ")} = {in_parts(division.denominator)}, the whole estate"
  Entry { subject: "Total", finding }
}

fn explain_share(share: Share, denominator: Nat, base: Split) -> Entry {
  fraction = Fraction.new(share.parts_each, denominator)
  finding: Text = if share.parts_each.is_zero() {
    draws_on_rest = base.portions.any(
      portion => portion.award.ruling is :of_rest(_) and portion.award.includes(share.name)
    )
    "nothing, as no {if draws_on_rest { "rest" } else { "remainder" }} is left"
  } else if share.count == 1 {
    "{fraction}, or {in_parts(share.parts_each)} of {denominator}"
  } else {
    "{fraction}, or {in_parts(share.parts_each)} of {denominator}, to each of {share.count}"
  }

  Entry { subject: share.name, finding }
}

// Says all that `explain_division` does, with the money beside it.
fn explain_payout(division: Division, base: Split, value: Value) -> List<Entry> {
  // Each share keeps its fraction and its parts, word for word, and ends with its own amount.
  claim every at, payment in money.pay_out(division, value).payments {
    result.get(at) is some(entry)
      and entry.subject == payment.share.name
      and entry.finding.starts_with(
        explain_share(payment.share, division.denominator, base).finding
      )
      and (payment.share.parts_each.is_zero() or entry.finding.ends_with(" {payment.amount}"))
  }

  payout = money.pay_out(division, value)
  var written =
    payout.payments.map(payment => explain_payment(payment, division.denominator, base, value))
  var terms = payout.payments.map(payment => times(payment.share.count, payment.amount))
  if payout.left_over != 0 {
    written.push(explain_left_over(payout.left_over, value))
    terms.push("{payout.left_over} left over")
  }

  var sum = add_up_parts(division)
  sum.finding.add("; in money, {terms.join(" + ")} = {value}")
  written + [sum]
}

fn explain_payment(payment: Payment, denominator: Nat, base: Split, value: Value) -> Entry {
  Payment { share, amount, is_rounded } = payment
  entry = explain_share(share, denominator, base)
  if share.parts_each.is_zero() { return entry }
  fraction = Fraction.new(share.parts_each, denominator)
  Entry {
    ..entry,
    finding: "{entry.finding}; {if share.count == 1 { "gets" } else { "each gets" }} {amount}",
    reasons: ["{value} × {fraction} {if is_rounded { "rounds down to" } else { "=" }} {amount}"],
  }
}

fn explain_left_over(left_over: Money, value: Value) -> Entry {
  Entry {
    subject: "Left over",
    finding: "{left_over}, for the teacher to decide",
    reasons: [
      "{value} − {value - left_over} = {left_over}",
      "The smallest coin is 0.01, and no rule says who takes what rounding down leaves.",
    ],
  }
}
