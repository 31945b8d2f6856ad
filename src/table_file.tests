import random
import ./classroom { sample, sample_text }
import ./exact { nat }

const declarations = """
  relative | wife | at most 4
  relative | son
  relative | daughter
  group | child | son, daughter
  """

fn read_rule(row: Str) -> Rule { parse("{declarations}\n{row}").rules[0] }

fn mistakes_in(text: Str) -> List<Text> {
  _ = parse(text) catch e { return e.mistakes }
  []
}

test "a table may have comments, odd spaces and Windows line endings" {
  read = parse("\u{feff}# Ours\r\ntitle | Kelas  2\r\n\r\nrelative|anak\u{a0}laki-laki |at most 9")
  expect read.title == "Kelas 2"
  expect read.relatives == [Relative { name: "anak laki-laki", limit: 9 }]
}

test "a comment ends with its line, even at a lone CR or a line separator" {
  expect parse(
    "{declarations}\n# Ask me.{each("\r", "\u{2028}")}T1 | wife | refer | son"
  ).rules.size == 1
}

test "an invisible mark doesn't bring back a rule that's commented out" {
  mark = each("\u{200f}", "\u{feff}")
  expect parse("{declarations}\n{mark}# A1 | the treasury | surplus | always").rules == []
}

test "a rule keeps the teacher's words" {
  expect read_rule("F1 | Wife | 1/8 | child | page 12") == Rule {
    id: "F1",
    named: [Named { name: "wife" }],
    ruling: :plain(Fraction.new(nat(1), nat(8))),
    conditions: [Condition { names: ["son", "daughter"], bound: :at_least(1) }],
    wording: Wording { who: "Wife", ruling: "1/8", condition: "child", source: "page 12" },
  }
}

test "each kind of condition is read" {
  when = "no son or wife and at least 2 daughter and at most 3 child and exactly 1 wife"
  expect read_rule("E1 | son | excluded | {when}").conditions == [
    Condition { names: ["son", "wife"], bound: :exactly(0) },
    Condition { names: ["daughter"], bound: :at_least(2) },
    Condition { names: ["son", "daughter"], bound: :at_most(3) },
    Condition { names: ["wife"], bound: :exactly(1) },
  ]
}

test "a rule may give weights, or name someone outside the family" {
  expect read_rule("R1 | son x2, daughter | remainder | always").named
    == [Named { name: "son", weight: 2 }, Named { name: "daughter" }]
  expect read_rule("A1 | the treasury | surplus | always").named == [Named { name: "the treasury" }]
}

test "everyone includes a relative who is declared later" {
  expect read_rule("A1 | everyone | reduced | always\nrelative | aunt").is_about("aunt")
}

test "a group of everyone includes a relative who is declared later" {
  expect read_rule("group | heir | everyone\nA1 | heir | reduced | always\nrelative | aunt")
    .is_about("aunt")
}

test "a mistake is explained, with its line" {
  (row, message) = each(
    ("F1 | wife | 1/8", "write a rule as"),
    ("F1 | wife | 1/8 |", "say when the rule applies"),
    (" | wife | 1/8 | son", "a rule needs a label"),
    ("F1 | wive | 1/8 | son", "there's no relative or group \"wive\""),
    ("F1 | wife, | 1/8 | son", "a name is missing"),
    ("F1 | wife | 1/8 | no", "a name is missing"),
    ("F1 | wife | 1/8 | son or no daughter", "there's no relative or group \"no daughter\""),
    ("F1 | wife | 1/8 | at least two son", "\"two\" isn't a number"),
    ("F1 | wife | 1/8 | at most 9223372036854775807 son", "\"9223372036854775807\" isn't"),
    ("F1 | wife | 0.5 | son", "the ruling \"0.5\" should be"),
    ("F1 | wife | -1/2 | son", "the ruling \"-1/2\" should be"),
    ("F1 | wife | 1/0 | son", "a fraction has to be"),
    ("F1 | wife | 1/0 of the rest | son", "a fraction has to be"),
    ("F1 | wife | 4/3 of the rest | son", "a fraction has to be"),
    ("F1 | wife | half of the rest | son", "the ruling \"half of the rest\" should be"),
    ("F1 | wife | 0/8 | son", "a fraction has to be"),
    ("F1 | wife | 9/8 | son", "a fraction has to be"),
    ("R1 | son x0 | remainder | son", "a limit or a weight can't be 0"),
    ("R1 | son x2, child | remainder | son", "\"son\" is given two different weights"),
    ("A1 | son x2 | reduced | always", "only a fraction or the remainder"),
    ("A1 | wife | surplus | always", "a surplus goes to someone outside"),
    ("A1 | Wife | surplus | always", "a surplus goes to someone outside"),
    ("A1 | the treasury, child | surplus | always", "a surplus goes to someone outside"),
    ("A1 | wife or son | surplus | always", "a surplus goes to someone outside"),
    ("A1 | wife\u{200f} | surplus | always", "a surplus goes to someone outside"),
    ("A1 | wife x2 | surplus | always", "a surplus goes to someone outside"),
    ("A1 | , | surplus | always", "a surplus goes to someone outside"),
    ("A1 | the treasury x2, the poor | surplus | always", "only a fraction or the remainder"),
    ("A1 | aunt | surplus | always\nrelative | aunt", "a surplus goes to someone outside"),
    ("relative | aunt | 4", "write a limit as"),
    ("relative | Son", "there's already a relative"),
    ("group | parent", "write group"),
    ("title", "write title"),
  )
  expect mistakes_in("{declarations}\n{row}") is [only] and only.starts_with("line 5: {message}")
}

test "a choice lists its options in order" {
  third = Fraction.new(nat(1), nat(3))
  rule = read_rule("G | Son | best of remainder,2/6 of the rest , 1/3 | always")
  expect rule.named == [Named { name: "son" }]
  expect rule.ruling == :best_of([:remainder, :of_rest(third), :plain(third)])
}

test "a choice needs two or more different shares" {
  (ruling, message) = each(
    ("best of", "the ruling \"best of\" should be"),
    ("best of 1/6", "best of needs at least two options"),
    ("best of 1/2, 2/4", "the option \"2/4\" is the same"),
    ("best of remainder, 1/6, remainder", "the option \"remainder\" is the same"),
    ("best of 1/6, excluded", "the option \"excluded\" should be"),
    ("best of 1/6, 1/3,", "the option \"\" should be"),
    ("best of 1/6, best of 1/3, 1/2", "the option \"best of 1/3\" should be"),
    ("best of 1/6, 0/3 of the rest", "a fraction has to be"),
  )
  expect mistakes_in("{declarations}\nG | son | {ruling} | always") is [only]
    and only.starts_with("line 5: {message}")
}

test "a choice is for one relative, named plainly" {
  who = each("child", "spouse", "everyone", "wife, son", "wife, wife", "wife x2", "wife x1", "")
  rows = "G | {who} | best of 1/6, remainder | always\ngroup | spouse | wife"
  expect mistakes_in("{declarations}\n{rows}") is [only]
    and only.starts_with("line 5: best of needs one relative's name")
}

test "all of the mistakes are listed, in order" {
  rows = "E1 | son | excluded | wife\ne1 | wife | excluded | son\ntitle | A\ntitle | B"
  expect mistakes_in("{declarations}\n{rows}")
    == ["line 6: there's already a rule e1", "line 8: the table already has a title"]
  expect mistakes_in("") == ["the table has no relatives"]
}

test "no row makes the reader panic" (who: Text, ruling: Text, when: Text) {
  _ = mistakes_in("{declarations}\nA | {who} | 1/2 | son\nB | son | {ruling} | son")
  _ = mistakes_in("{declarations}\nD | {who} | best of 1/2, {ruling} | son")
  _ = mistakes_in("{declarations}\nC | son | 1/2 | {when}\nrelative | {who} | {when}")
}

// Joins names in the ways that the format does anywhere, with or without weights.
fn random_list(edit rng: random.Rng, names: [Str], has_weights: Bool) -> Text {
  var list = ""
  for at, name in names {
    if at > 0 {
      list.add([",", ", ", " or ", " and ", ", or ", " AND "][rng.below(6)])
    }

    list.add(if rng.below(2) == 0 { unicode.upper(name) } else { name })
    if has_weights and rng.below(2) == 0 { list.add(" x{1 + rng.below(3)}") }
  }

  list
}

test "a surplus rule is accepted exactly when it lists nobody in the family" {
  family = ["wife", "son", "child", "everyone"]
  outsiders = ["the treasury", "orphans", "son of the road", "the wife's village"]
  var rng = random.new(5)
  for _ in 0..500 {
    names = List.filled_by(1 + rng.below(3), _ => {
      if rng.below(3) == 0 { family[rng.below(4)] } else { outsiders[rng.below(4)] }
    })

    has_relative = names.any(name => family.has(name))
    who = random_list(edit rng, names, has_weights: has_relative)
    mistakes = mistakes_in("{declarations}\nA1 | {who} | surplus | always")
    if has_relative {
      expect mistakes is [only] and only.contains("someone outside the family")
    } else {
      expect mistakes == []
    }
  }
}

// Lists whom each rule names and counts, in an order that doesn't depend on the table's.
fn meanings(rows: [Str]) -> List<(Text, List<Text>, List<Text>)> {
  parse(rows.join("\n")).rules
    .map(
      rule => (
        rule.id,
        rule.named.map(named => named.name).sorted(),
        rule.conditions.flat_map(condition => condition.names.sorted()),
      )
    )
    .sorted()
}

test "a name means the same wherever the relatives and the rules are written" {
  groups = ["group | child | son, daughter", "group | heir | everyone", "group | kin | child, aunt"]
  others = [
    "relative | wife",
    "relative | son",
    "relative | daughter",
    "relative | aunt",
    "A | heir | reduced | child",
    "B | everyone | increased | no kin",
    "C | kin | remainder | at most 2 heir",
  ]
  var rng = random.new(6)
  for _ in 0..200 {
    // The groups stay in order, since one may name another.
    var rows: List<Str> = copy groups[..]
    for row in others { rows.insert(rng.below(rows.size + 1), row) }
    expect meanings(rows) == [
      ("A", ["aunt", "daughter", "son", "wife"], ["daughter", "son"]),
      ("B", ["aunt", "daughter", "son", "wife"], ["aunt", "daughter", "son"]),
      ("C", ["aunt", "daughter", "son"], ["aunt", "daughter", "son", "wife"]),
    ]
  }
}

// Returns every character that has a property of Unicode's, such as White_Space.
fn chars_with(property: Str) -> List<Char> {
  ranges = unicode.property_ranges(property) else panic("no {property}")
  var chars = List<Char>()
  for range in ranges.chunks(2) {
    for code in range[0]..=range[1] { chars.push(Char.of(u32(code)) else panic("a surrogate")) }
  }

  chars
}

// All white space ends a line, apart from the spaces and the tab. It comes from Unicode's tables,
// since a list of ours could share a gap with the reader's.
fn line_breaks() -> List<Char> {
  chars_with("White_Space").filter(c => c != '\t' and unicode.category(c) is not :space_separator)
}

expect line_breaks().size == 7

test "a table and its line numbers are the same with any mix of line endings" {
  endings: List<Text> = line_breaks().map(c => "{c}") + ["\r\n"]
  lines = sample_text.lines()
  var rng = random.new(7)
  for _ in 0..20 {
    // The space keeps a CR apart from the LF of a blank line after it.
    text = lines.map(line => "{line} {endings[rng.below(endings.size)]}").join("")
    expect parse(text) == sample
    expect mistakes_in("{text}title") == ["line {lines.size + 1}: write title | TEXT"]
  }
}

test "every line break does what LF does, wherever it stands" {
  rows = "# E1 | wife | excluded | son\nF1 | wife | 1/8 | son | page 7\ntitle | Our table"
  for ending in line_breaks() {
    for at in 0..=rows.size {
      (before, after) = ("{declarations}\n{rows[..at]}", rows[at..])
      if ending == '\r' and after.starts_with("\n") { continue }  // CR LF is one ending.
      (broken, with_lf) = ("{before}{ending}{after}", "{before}\n{after}")
      mistakes = mistakes_in(with_lf)
      expect mistakes_in(broken) == mistakes
      if mistakes.is_empty() { expect parse(broken) == parse(with_lf) }
    }
  }
}

test "no line that visibly starts with # or // is used, and each that starts with // is listed" {
  invisible = chars_with("Default_Ignorable_Code_Point")
  spaces = chars_with("White_Space").filter(c => not line_breaks().has(c))
  indents: List<Text> =
    (invisible + spaces).map(c => "{c}") + invisible.map(c => "{c}\u{200d} ") + [""]
  row = each("", " a note", "A | wife | 1/2 | son", " | son | refer | always", " relative | aunt")

  comments = indents.map(indent => "{indent}#{row}\n")
  expect parse(comments.join("") + declarations) == parse(declarations)

  slashed = indents.map(indent => "{indent}//{row}\n") + invisible.map(c => "/{c}/{row}\n")
  expect mistakes_in(slashed.join("") + declarations)
    == List.filled_by(slashed.size, at => "line {at + 1}: a comment starts with #, not with //")
}

test "any other sign is part of a label, and the rule applies" {
  label = each("-- A3", "; A3", "/ A3", "/ / A3", "/* A3", "A3 //", "A//3")
  expect read_rule("{label} | wife | 1/2 | son | // page 7")
    == Rule { ..read_rule("A3 | wife | 1/2 | son | // page 7"), id: label }
}

test "a table is the same with invisible marks anywhere in it" {
  marks = [
    '\u{ad}', '\u{61c}', '\u{200b}', '\u{200c}', '\u{200d}', '\u{200f}', '\u{202b}', '\u{feff}',
  ]
  var rng = random.new(8)
  for _ in 0..20 {
    var text = ""
    for c in sample_text.chars {
      while rng.below(10) == 0 { text.push_char(marks[rng.below(marks.size)]) }
      text.push_char(c)
    }

    expect parse(text) == sample
  }
}

test "a joiner is kept inside a Persian word, and not at its ends" {
  name = "نوه\u{200c}ها"
  expect parse("relative | \u{200c}{name}\u{200c}").relatives == [Relative { name }]
}

fn visible_chars_with(property: Str) -> List<Char> {
  chars_with(property).filter(c => not unicode.is_default_ignorable(c))
}

// Draws words in any script but ASCII's, whose letters have up to three marks each.
fn random_words(count: Size) -> List<Text> {
  letters = visible_chars_with("Letter").filter(c => Int(c) > 0x7f)
  marks = visible_chars_with("Mark")
  var rng = random.new(10)
  List.filled_by(count, _ => {
    var word = ""
    for _ in 0..=rng.below(3) {
      word.push_char(letters[rng.below(letters.size)])
      for _ in 0..rng.below(4) { word.push_char(marks[rng.below(marks.size)]) }
    }

    word
  })
}

test "a word keeps the joiner at its end, in a name, a label, a source or the title" {
  after = each("", " b", "\u{a0}b", "-b", ")", "۔")
  unseen = each("", "\u{200f}", "\u{200d}")
  for word in random_words(100) {
    typed = "{word}\u{200d}{unseen}{after}"
    read = parse("title|{typed}\nrelative | {typed}\n{typed}|{typed}, {typed} x1|1|{typed}|{typed}")
    rule = read.rules[0]
    for shown in [read.title, read.relatives[0].name, rule.id, rule.wording.source] {
      expect shown == "{word}\u{200d}{after.replace("\u{a0}", " ")}"
    }
  }
}

test "a name or a label with a joiner at its end differs from the one without" {
  for plain in random_words(100) {
    joined = "{plain}\u{200d}"
    rows =
      "{plain} | {plain} | 1/2 | always\n{joined} | {joined} | 1/2 | always\nrelative | {joined}"
    expect mistakes_in(rows) == ["line 1: there's no relative or group \"{plain}\""]
    expect parse("{rows}\nrelative | {plain}").rules.flat_map(rule => rule.named)
      == [Named { name: plain }, Named { name: joined }]
  }
}

test "a joiner is dropped where it neither joins nor ends a word outside ASCII" {
  (typed, shown) = each(
    ("\u{200d}ന", "ന"),
    ("ന \u{200d}", "ന"),
    ("ന)\u{200d}", "ന)"),
    ("ന൧\u{200d}", "ന൧"),
    ("നa\u{200d}", "നa"),
    ("e\u{301}\u{200d}", "e\u{301}"),
    ("ന \u{301}\u{200d}", "ന \u{301}"),
    ("ന\u{200f}\u{200d}", "ന"),
    ("ന\u{200d}a", "നa"),
    ("ന\u{200d}1", "ന1"),
    ("ന\u{200d}\u{200f}ന", "നന"),
  )
  expect parse("title | {typed}\n{declarations}").title == shown
}
