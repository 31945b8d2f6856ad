// Cleans a table's text before it's read: where its lines end, and which characters count.
import unicode

// These are the two joiners. They're invisible, but they change the shapes of letters beside them.
const zero_width_non_joiner: Char = '\u{200c}'
const zero_width_joiner: Char = '\u{200d}'

// `Str.lines` knows only LF and CR LF. After any other ending, a comment would hide the next rule.
pub fn split_lines(text: Str) -> List<Str> {
  text.lines().flat_map(
    line => unicode.split_where(
      line,
      c => c is '\u{b}' | '\u{c}' | '\r' | '\u{85}' | '\u{2028}' | '\u{2029}',
    )
  )
}

// A table means what the teacher sees, so marks such as those for the direction of text are
// dropped.
pub fn without_invisible_marks(line: Str) -> Text {
  chars = line.char_list()
  var kept = ""
  for at, c in chars {
    if is_visible(c) or is_kept_joiner(chars[..at], c, chars[at + 1..]) { kept.push_char(c) }
  }

  kept
}

fn is_kept_joiner(before: [Char], c: Char, after: [Char]) -> Bool {
  is_joiner = c == zero_width_joiner or c == zero_width_non_joiner
  if not (is_joiner and is_joinable(before.last())) { return false }

  // Either joiner is kept inside a word, as Persian needs.
  if is_joinable(after.first()) { return true }

  // Only this one is kept at the end of a word, as Malayalam's older encoding needs.
  c == zero_width_joiner and not continues_word(after) and ends_in_non_ascii_letter(before)
}

// A joiner can only join a visible part of a word, and never one that's in ASCII.
fn is_joinable(neighbor: Char?) -> Bool {
  c = neighbor else return false
  not (is_ascii(c) or c.is_space() or unicode.is_punctuation_or_symbol(c)) and is_visible(c)
}

// An invisible character doesn't end a word.
fn continues_word(chars: [Char]) -> Bool {
  next = chars.first_where(is_visible) else return false
  unicode.is_letter(next) or unicode.is_digit(next) or is_combining_mark(next)
}

// The letter may have marks after it.
fn ends_in_non_ascii_letter(chars: [Char]) -> Bool {
  last = chars.last_where(c => is_visible(c) and not is_combining_mark(c)) else return false
  unicode.is_letter(last) and not is_ascii(last)
}

// A control character is visible, since the screen shows it as "?".
fn is_visible(c: Char) -> Bool { not unicode.is_default_ignorable(c) }

fn is_ascii(c: Char) -> Bool { Int(c) <= 0x7f }

fn is_combining_mark(c: Char) -> Bool {
  unicode.category(c) is :nonspacing_mark | :spacing_mark | :enclosing_mark
}
