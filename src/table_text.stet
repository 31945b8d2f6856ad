// Cleans a table's text before it's read: where its lines end, and which characters count.
import unicode

// `Str.lines` knows only LF and CR LF. After any other ending, a comment would hide the next rule.
pub fn split_lines(text: Str) -> List<Str> {
  text.lines().flat_map(
    line => unicode.split_where(
      line,
      c => c is '\u{b}' | '\u{c}' | '\r' | '\u{85}' | '\u{2028}' | '\u{2029}',
    )
  )
}

// A table means what the teacher sees, so marks such as those for the direction of text are
// dropped. A joiner stays where it can shape a word.
pub fn without_invisible_marks(line: Str) -> Text {
  chars = line.char_list()
  var visible = ""
  for at, c in chars {
    if not unicode.is_default_ignorable(c) or shapes_word(chars[..at], c, chars[at + 1..]) {
      visible.push_char(c)
    }
  }

  visible
}

// Persian has joiners inside words, and Malayalam's older encoding ends words with U+200D.
fn shapes_word(before: [Char], c: Char, after: [Char]) -> Bool {
  if not (c is '\u{200c}' | '\u{200d}' and can_join(before.last())) { return false }
  can_join(after.first()) or (c == '\u{200d}' and is_end_of_non_ascii_word(before, after))
}

// A word's last letter may have marks after it, and an invisible character doesn't end a word.
fn is_end_of_non_ascii_word(before: [Char], after: [Char]) -> Bool {
  next = after.first_where(c => not unicode.is_default_ignorable(c)) else ' '
  if unicode.is_letter(next) or unicode.is_digit(next) or is_combining_mark(next) { return false }
  last = before.last_where(c => not (is_combining_mark(c) or unicode.is_default_ignorable(c)))
  last is some(c) and unicode.is_letter(c) and Int(c) > 0x7f
}

fn is_combining_mark(c: Char) -> Bool {
  unicode.category(c) is :nonspacing_mark | :spacing_mark | :enclosing_mark
}

fn can_join(neighbor: Char?) -> Bool {
  neighbor is some(c)
    and Int(c) > 0x7f
    and not (c.is_space() or unicode.is_punctuation_or_symbol(c) or unicode.is_default_ignorable(c))
}
