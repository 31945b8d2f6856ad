// Writes out step 2: each award, how the rest is found, and how a choice is made.
import ../awards { Award }
import ../choices { Appraisal, Choice, own_takers, remainder_in }
import ../division { heads }
import ../entries { Entry, cite, list_in_words }
import ../exact { Fraction, nat }
import ../parts { Portion, Split, rest_after, total }
import ../rules { Member, Ruling }
import ./phrases { taker_names }

pub fn explain_fractions(base: Split, choice: Choice?, family: [Member]) -> List<Entry> {
  claim every entry in result { not entry.is_referral }

  if choice is none and not base.portions.any(portion => portion.award.ruling is :of_rest(_)) {
    return base.portions.map(portion => explain_award(portion.award, family))
  }

  // A fraction that won a choice is left out of these, since it's written with the choice.
  awards = base.awards()
  plain = awards.filter(award => award.ruling is :plain(_) and not award.is_from_choice())
  drawing = awards.filter(award => award.ruling is :of_rest(_) and not award.is_from_choice())

  // Each amount comes after those that it depends on.
  var written = plain.map(award => explain_award(award, family))
  if choice is some(made) {
    if needs_rest(made) {
      written.push(explain_rest("The rest", made.rest, made.others))
    }

    written += explain_choice(made, family)
  }

  if not drawing.is_empty() {
    rest = rest_after(awards)
    if heading_of_final_rest(choice) is some(heading) {
      written.push(explain_rest(heading, rest, base))
    }

    written += drawing.map(award => explain_award_of_rest(award, rest, family))
  }

  written
    + awards.filter(award => award.ruling is :remainder).map(award => explain_award(award, family))
}

// Only a choice among plain fractions can be made without finding the rest.
fn needs_rest(choice: Choice) -> Bool {
  choice.options.any(appraisal => appraisal.option is not :plain(_))
}

// Returns none if the rest was shown for the choice, and the winner left it as it was.
fn heading_of_final_rest(choice: Choice?) -> Str? {
  made = choice else return "The rest"
  if not needs_rest(made) { return "The rest" }
  if made.best().option is :plain(_) { "The rest after the choice" } else { none }
}

fn explain_award(award: Award, family: [Member]) -> Entry {
  Entry {
    subject: taker_names(award),
    finding: "{in_words(award.ruling)}{sharing(award)}, by rule {award.rule.id}",
    reasons: [cite(award.rule, family)],
  }
}

fn explain_award_of_rest(award: Award, rest: Fraction, family: [Member]) -> Entry {
  fraction = fraction_of_rest(award)
  worth = amount(fraction.mul(rest))
  Entry {
    subject: taker_names(award),
    finding: "{in_words(award.ruling)} is {worth}{sharing(award)}, by rule {award.rule.id}",
    reasons: ["{product(fraction, rest)}.", cite(award.rule, family)],
  }
}

fn sharing(award: Award) -> Text {
  if award.takers.any(taker => taker.weight > 1) {
    ", shared {award.takers.map(taker => "{taker.weight}").join(" : ")} a person"
  } else if heads(award.takers) != nat(1) {
    ", shared equally"
  } else {
    ""
  }
}

fn explain_rest(subject: Str, rest: Fraction, base: Split) -> Entry {
  plain = base.portions.filter(portion => portion.award.ruling is :plain(_))
  terms = plain.map(portion => in_words(portion.award.ruling))
  cited = by_rules(plain.map(portion => portion.award))
  reason: Text = if plain.is_empty() {
    "No plain fraction comes before it, so it's the whole estate."
  } else if total(plain).compare(base.denominator) > 0 {
    "{terms.join(" + ")} = {base.fraction(total(plain))}, {cited}, which is above one."
  } else {
    "1 − {terms.join(" − ")} = {rest}, {cited}."
  }

  Entry { subject, finding: amount(rest), reasons: [reason] }
}

fn explain_choice(choice: Choice, family: [Member]) -> List<Entry> {
  best = choice.best()
  var written = List.filled_by(choice.options.size, at => explain_option(choice, at, family))
  tied = choice.options.filter(appraisal => appraisal.worth == best.worth)
  if tied.size > 1 {
    listed = list_in_words(tied.map(appraisal => in_words(appraisal.option.ruling())))
    written.push(Entry { subject: "Tie", finding: "{listed}, so the first listed wins" })
  }

  // The remainder's own entry says how that is shared.
  shared: Text = if best.option is :remainder { "" } else { sharing(choice.award) }
  written + [
    Entry {
      subject: taker_names(choice.award),
      finding: "{in_words(best.option.ruling())} wins{shared}, by rule {choice.award.rule.id}",
      reasons: [cite(choice.award.rule, family)],
    },
  ]
}

fn explain_option(choice: Choice, at: Size, family: [Member]) -> Entry {
  Appraisal { option, worth } = choice.options[at]
  subject = "{taker_names(choice.award)}, option {at + 1}"
  reasons: List<Text> = match option {
    :plain(_) => return Entry { subject, finding: "{worth}" }
    :of_rest(fraction) => ["{product(fraction, choice.rest)}."]
    :remainder => explain_own_part(choice, family)
  }

  Entry { subject, finding: "{in_words(option.ruling())} is {amount(worth)}", reasons }
}

fn explain_own_part(choice: Choice, family: [Member]) -> List<Text> {
  Portion { award: sharers, parts } = remainder_in(choice.others)
  remainder = choice.others.fraction(parts)
  var reasons = List<Text>()
  drawing = choice.others.awards().filter(award => award.ruling is :of_rest(_))
  if not drawing.is_empty() {
    taken = list_in_words(drawing.map(award => product(fraction_of_rest(award), choice.rest)))
    reasons.push("Others would take {taken}, {by_rules(drawing)}, and leave {amount(remainder)}.")
  }

  (own, all) = (heads(own_takers(choice.award, sharers)), heads(sharers.takers))
  arithmetic = product(remainder, Fraction.new(own, all))
  reasons.push("{arithmetic}, as the heads are {own} of {all} {by_rules([sharers])}.")

  // With nobody left to take the remainder, no other entry quotes its rule.
  if sharers.takers.size == 1 and choice.best().option is not :remainder {
    reasons.push(cite(sharers.rule, family))
  }

  reasons
}

fn fraction_of_rest(award: Award) -> Fraction {
  :of_rest(fraction) = award.ruling else panic("the award draws on the rest")
  fraction
}

fn in_words(ruling: Ruling) -> Text {
  match ruling {
    :plain(fraction) => "{fraction}"
    :of_rest(fraction) => "{fraction} of the rest"
    else => "the remainder"
  }
}

fn amount(fraction: Fraction) -> Text {
  if fraction.numerator.is_zero() { "nothing" } else { "{fraction}" }
}

fn product(a: Fraction, b: Fraction) -> Text { "{a} × {b} = {a.mul(b)}" }

fn by_rules(awards: [Award]) -> Text {
  labels = list_in_words(awards.map(award => award.rule.id))
  if awards.size == 1 { "by rule {labels}" } else { "by rules {labels}" }
}
