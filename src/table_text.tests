// These tests read whole tables, to show what the cleaning means for the rules.
import random
import ./classroom { declarations, mistakes_in, sample, sample_text }
import ./rules { Named, Relative }
import ./table_file { parse }

// Returns every character that has a property of Unicode's, such as White_Space.
fn chars_with(property: Str) -> List<Char> {
  ranges = unicode.property_ranges(property) else panic("no {property}")
  var chars = List<Char>()
  for range in ranges.chunks(2) {
    for code in range[0]..=range[1] { chars.push(Char.of(u32(code)) else panic("a surrogate")) }
  }

  chars
}

fn visible_chars_with(property: Str) -> List<Char> {
  chars_with(property).filter(c => not unicode.is_default_ignorable(c))
}

// All white space ends a line, apart from the spaces and the tab. It comes from Unicode's tables,
// since a list of ours could share a gap with the reader's.
fn line_breaks() -> List<Char> {
  chars_with("White_Space").filter(c => c != '\t' and unicode.category(c) is not :space_separator)
}

expect line_breaks().size == 7

// Draws words in any script but ASCII's, whose letters have up to three marks each.
fn random_words(count: Size) -> List<Text> {
  letters = visible_chars_with("Letter").filter(c => Int(c) > 0x7f)
  marks = visible_chars_with("Mark")
  var rng = random.new(10)
  List.filled_by(count, _ => {
    var word = ""
    for _ in 0..=rng.below(3) {
      word.push_char(letters[rng.below(letters.size)])
      for _ in 0..rng.below(4) { word.push_char(marks[rng.below(marks.size)]) }
    }

    word
  })
}

// Line endings

test "a comment ends with its line, even at a lone CR or a line separator" {
  expect parse(
    "{declarations}\n# Ask me.{each("\r", "\u{2028}")}T1 | wife | refer | son"
  ).rules.size == 1
}

test "a table and its line numbers are the same with any mix of line endings" {
  endings: List<Text> = line_breaks().map(c => "{c}") + ["\r\n"]
  lines = sample_text.lines()
  var rng = random.new(7)
  for _ in 0..20 {
    // The space keeps a CR apart from the LF of a blank line after it.
    text = lines.map(line => "{line} {endings[rng.below(endings.size)]}").join("")
    expect parse(text) == sample
    expect mistakes_in("{text}title") == ["line {lines.size + 1}: write title | TEXT"]
  }
}

test "every line break does what LF does, wherever it stands" {
  rows = "# E1 | wife | excluded | son\nF1 | wife | 1/8 | son | page 7\ntitle | Our table"
  for ending in line_breaks() {
    for at in 0..=rows.size {
      (before, after) = ("{declarations}\n{rows[..at]}", rows[at..])
      if ending == '\r' and after.starts_with("\n") { continue }  // CR LF is one ending.
      (broken, with_lf) = ("{before}{ending}{after}", "{before}\n{after}")
      mistakes = mistakes_in(with_lf)
      expect mistakes_in(broken) == mistakes
      if mistakes.is_empty() { expect parse(broken) == parse(with_lf) }
    }
  }
}

// Invisible marks

test "a table is the same with invisible marks anywhere in it" {
  marks = [
    '\u{ad}', '\u{61c}', '\u{200b}', '\u{200c}', '\u{200d}', '\u{200f}', '\u{202b}', '\u{feff}',
  ]
  var rng = random.new(8)
  for _ in 0..20 {
    var text = ""
    for c in sample_text.chars {
      while rng.below(10) == 0 { text.push_char(marks[rng.below(marks.size)]) }
      text.push_char(c)
    }

    expect parse(text) == sample
  }
}

test "an invisible mark doesn't bring back a rule that's commented out" {
  mark = each("\u{200f}", "\u{feff}")
  expect parse("{declarations}\n{mark}# A1 | the treasury | surplus | always").rules == []
}

test "no line that visibly starts with # or // is used, and each that starts with // is listed" {
  invisible = chars_with("Default_Ignorable_Code_Point")
  spaces = chars_with("White_Space").filter(c => not line_breaks().has(c))
  indents: List<Text> =
    (invisible + spaces).map(c => "{c}") + invisible.map(c => "{c}\u{200d} ") + [""]
  row = each("", " a note", "A | wife | 1/2 | son", " | son | refer | always", " relative | aunt")

  comments = indents.map(indent => "{indent}#{row}\n")
  expect parse(comments.join("") + declarations) == parse(declarations)

  slashed = indents.map(indent => "{indent}//{row}\n") + invisible.map(c => "/{c}/{row}\n")
  expect mistakes_in(slashed.join("") + declarations)
    == List.filled_by(slashed.size, at => "line {at + 1}: a comment starts with #, not with //")
}

// Joiners

test "a joiner is kept inside a Persian word, and not at its ends" {
  name = "نوه\u{200c}ها"
  expect parse("relative | \u{200c}{name}\u{200c}").relatives == [Relative { name }]
}

test "a word keeps the joiner at its end, in a name, a label, a source or the title" {
  after = each("", " b", "\u{a0}b", "-b", ")", "۔")
  unseen = each("", "\u{200f}", "\u{200d}")
  for word in random_words(100) {
    typed = "{word}\u{200d}{unseen}{after}"
    read = parse("title|{typed}\nrelative | {typed}\n{typed}|{typed}, {typed} x1|1|{typed}|{typed}")
    rule = read.rules[0]
    for shown in [read.title, read.relatives[0].name, rule.id, rule.wording.source] {
      expect shown == "{word}\u{200d}{after.replace("\u{a0}", " ")}"
    }
  }
}

test "a name or a label with a joiner at its end differs from the one without" {
  for plain in random_words(100) {
    joined = "{plain}\u{200d}"
    rows =
      "{plain} | {plain} | 1/2 | always\n{joined} | {joined} | 1/2 | always\nrelative | {joined}"
    expect mistakes_in(rows) == ["line 1: there's no relative or group \"{plain}\""]
    expect parse("{rows}\nrelative | {plain}").rules.flat_map(rule => rule.named)
      == [Named { name: plain }, Named { name: joined }]
  }
}

test "a joiner is dropped where it neither joins nor ends a word outside ASCII" {
  (typed, shown) = each(
    ("\u{200d}ന", "ന"),
    ("ന \u{200d}", "ന"),
    ("ന)\u{200d}", "ന)"),
    ("ന൧\u{200d}", "ന൧"),
    ("നa\u{200d}", "നa"),
    ("e\u{301}\u{200d}", "e\u{301}"),
    ("ന \u{301}\u{200d}", "ന \u{301}"),
    ("ന\u{200f}\u{200d}", "ന"),
    ("ന\u{200d}a", "നa"),
    ("ന\u{200d}1", "ന1"),
    ("ന\u{200d}\u{200f}ന", "നന"),
  )
  expect parse("title | {typed}\n{declarations}").title == shown
}
