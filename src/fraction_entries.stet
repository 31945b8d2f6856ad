// Writes out step 2: each award, and how the amounts that depend on the rest are found.
import ./awards { Award }
import ./division { heads }
import ./entries { Entry, cite, list_in_words }
import ./exact { Fraction, nat }
import ./parts { Split, rest_after, total }
import ./rules { Member, Ruling }

pub fn explain_fractions(base: Split, family: [Member]) -> List<Entry> {
  awards = base.awards()
  drawing = awards.filter(award => award.ruling is :of_rest(_))
  if drawing.is_empty() { return awards.map(award => explain_award(award, family)) }

  // Each amount comes after those that it depends on.
  plain = awards.filter(award => award.ruling is :fixed(_))
  last = awards.filter(award => award.ruling is :remainder)
  rest = rest_after(awards)
  plain.map(award => explain_award(award, family))
    + [explain_rest(base)]
    + drawing.map(award => explain_award_of_rest(award, rest, family))
    + last.map(award => explain_award(award, family))
}

fn explain_award(award: Award, family: [Member], outcome: Str = "") -> Entry {
  sharing: Text = if award.takers.any(taker => taker.weight > 1) {
    ", shared {award.takers.map(taker => "{taker.weight}").join(" : ")} a person"
  } else if heads(award.takers) != nat(1) {
    ", shared equally"
  } else {
    ""
  }

  Entry {
    subject: list_in_words(award.takers.map(taker => taker.name)),
    finding: "{in_words(award.ruling)}{outcome}{sharing}, by rule {award.rule.id}",
    reasons: [cite(award.rule, family)],
  }
}

fn explain_award_of_rest(award: Award, rest: Fraction, family: [Member]) -> Entry {
  :of_rest(fraction) = award.ruling else panic("the award draws on the rest")
  entry = explain_award(award, family, outcome: " is {amount(fraction.mul(rest))}")
  Entry { ..entry, reasons: ["{product(fraction, rest)}."] + entry.reasons }
}

fn explain_rest(base: Split) -> Entry {
  rest = rest_after(base.awards())
  plain = base.portions.filter(portion => portion.award.ruling is :fixed(_))
  terms = plain.map(portion => in_words(portion.award.ruling))
  cited = by_rules(plain.map(portion => portion.award))
  reason: Text = if plain.is_empty() {
    "No plain fraction comes before it, so it's the whole estate."
  } else if total(plain).compare(base.denominator) > 0 {
    "{terms.join(" + ")} = {base.fraction(total(plain))}, {cited}, which is above one."
  } else {
    "1 − {terms.join(" − ")} = {rest}, {cited}."
  }

  Entry { subject: "The rest", finding: amount(rest), reasons: [reason] }
}

fn in_words(ruling: Ruling) -> Text {
  match ruling {
    :fixed(fraction) => "{fraction}"
    :of_rest(fraction) => "{fraction} of the rest"
    else => "the remainder"
  }
}

fn amount(fraction: Fraction) -> Text {
  if fraction.numerator.is_zero() { "nothing" } else { "{fraction}" }
}

fn product(a: Fraction, b: Fraction) -> Text { "{a} × {b} = {a.mul(b)}" }

fn by_rules(awards: [Award]) -> Text {
  labels = list_in_words(awards.map(award => award.rule.id))
  if awards.size == 1 { "by rule {labels}" } else { "by rules {labels}" }
}
