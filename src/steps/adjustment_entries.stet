// Writes out step 4: the total, and how it's brought to one.
import ../adjustments { Adjustment, is_rescaled }
import ../entries { Entry, cite }
import ../parts { Split, held_fraction, total }
import ../rules { Member }
import ../working { Solution }
import ./phrases { addition, in_parts, portion_name }

pub fn explain_adjustment(solution: Solution, family: [Member]) -> List<Entry> {
  base = solution.base
  adjustment = solution.adjustment else return [explain_total(base)]
  rule = adjustment.rule
  reasons: List<Text> = [cite(rule, family)]
  if adjustment.surplus() is some(surplus) {
    finding = "the surplus of {in_parts(surplus.parts)}, by rule {rule.id}"
    return [explain_total(base), Entry { subject: portion_name(surplus), finding, reasons }]
  }

  finding = "fractions are {rule.wording.ruling} in proportion, by rule {rule.id}"
  [explain_total(base), Entry { subject: "Adjustment", finding, reasons }]
    + explain_rescaling(base, adjustment)
}

pub fn explain_total(base: Split) -> Entry {
  taken = total(base.portions)
  finding: Text = match taken.compare(base.denominator) {
    0 => "exactly one, so nothing is adjusted"
    1 => "{taken}/{base.denominator}, which is above one"
    else => "{taken}/{base.denominator}, which is below one"
  }

  Entry {
    subject: "Total",
    finding,
    reasons: ["The parts are {addition(base)}, out of {base.denominator}."],
  }
}

fn explain_rescaling(base: Split, adjustment: Adjustment) -> List<Entry> {
  Adjustment { rule, split } = adjustment
  asked = total(base.portions.filter(portion => is_rescaled(portion, rule)))
  given = total(split.portions.filter(portion => is_rescaled(portion, rule)))
  room: Text = if given == split.denominator {
    "the estate"
  } else {
    "the other {split.fraction(given)}"
  }

  var written: List<Entry> = [Entry { subject: "New base", finding: "{split.denominator}" }]
  for at, portion in base.portions {
    fraction = held_fraction(base, portion) else continue
    change = if not is_rescaled(portion, rule) {
      "keeps {fraction}"
    } else if portion.parts == asked {
      "{fraction} becomes all of {room}"
    } else {
      "{fraction} becomes {portion.parts}/{asked} of {room}"
    }

    written.push(Entry {
      subject: portion_name(portion),
      finding: "{change}, or {in_parts(split.portions[at].parts)}",
    })
  }

  written
}
