// Writes out step 3: the common denominator, and each award's parts of it.
import ../entries { Entry, list_in_words }
import ../parts { Split, held_fraction, total }
import ./phrases { in_parts, portion_name }

pub fn explain_base(base: Split) -> List<Entry> {
  fixed = base.portions.filter(portion => portion.holds_fraction())
  denominators = fixed.filter_map(portion => held_fraction(base, portion)?.denominator.decimal())
  reason: Text = match denominators.size {
    0 => "There are no fixed fractions, so the estate starts as one part."
    1 => "That's the denominator of the only fixed fraction."
    else => "That's the least common multiple of {list_in_words(denominators)}."
  }

  heading = Entry { subject: "Base", finding: "{base.denominator}", reasons: [reason] }
  [heading] + base.portions.map(portion => {
    finding = match held_fraction(base, portion) {
      some(fraction) => "{fraction} × {base.denominator} = {in_parts(portion.parts)}"
      none if portion.parts.is_zero() => "nothing is left"
      none => "{base.denominator} − {total(fixed)} = {in_parts(portion.parts)}"
    }

    Entry { subject: portion_name(portion), finding }
  })
}
