// Reads a teacher's table from text. README.md describes the format.
import big { Nat }
import unicode
import ./exact { Fraction }
import ./rules {
  Bound, Condition, Count, Group, Named, Option, Options, Relative, Rule, RuleTable, Ruling,
  Wording,
}
import ./table_text { split_lines, without_invisible_marks }
import ./vocabulary { Mistake, Vocabulary, weight_digits }

// Has a line for each mistake. A table with any mistake isn't used at all, since leaving out one
// rule could change a ruling.
pub data InvalidTable { mistakes: List<Text> }

const rulings = "a fraction, a fraction of the rest, remainder, best of, excluded, reduced, increased, surplus or refer"

const misplaced_weight = Mistake {
  message: "only a fraction or the remainder can be shared by weight",
}

// Each cell's words are separated by single spaces.
data Row { line_number: Int, cells: List<Text> }

type Reader {
  title: Text? = none,
  relatives: List<Relative> = [],
  groups: List<Group> = [],
  rules: Map<Text, Rule> = Map(),
  outsiders: Map<Text, Text> = Map(),  // Each one's first spelling, by the key of the name.
  names: Vocabulary,
}

pub fn parse(text: Str) -> RuleTable {
  var reader = Reader { names: Vocabulary.new() }, mistakes = List<(Int, Text)>()

  for row in split_rows(text, edit mistakes).sorted_by(row => row.reading_order()) {
    reader.read_row(row) catch e { mistakes.push((row.line_number, e.message)) }
  }

  if not mistakes.is_empty() {
    fail InvalidTable {
      mistakes: mistakes.sorted().map(((line, message)) => "line {line}: {message}"),
    }
  }

  if reader.relatives.is_empty() {
    fail InvalidTable { mistakes: ["the table has no relatives"] }
  }

  RuleTable {
    title: reader.title else "The teacher's table",
    relatives: reader.relatives,
    groups: reader.groups,
    rules: reader.rules.values(),
  }
}

// Only # starts a comment. A line that starts with // is meant as one too, but as a row it would
// have the slashes in its label, and its rule would apply. So it's added to the mistakes.
fn split_rows(text: Str, edit mistakes: List<(Int, Text)>) -> List<Row> {
  var rows = List<Row>()
  for index, line in split_lines(text) {
    line_number = index + 1
    visible = without_invisible_marks(line)
    content = unicode.trim(visible)
    if content.is_empty() or content.starts_with("#") { continue }
    if content.starts_with("//") {
      mistakes.push((line_number, "a comment starts with #, not with //"))
      continue
    }

    cells = content.split('|').map(cell => unicode.words(cell).join(" "))
    rows.push(Row { line_number, cells })
  }

  rows
}

// Relatives are read first, so that "everyone" means all of them wherever it's written.
fn Row.reading_order(self) -> Int {
  match @cells {
    ["title" | "relative", ..] => 0
    ["group", ..] => 1
    else => 2
  }
}

fn Reader.read_row(edit self, row: Row) {
  match row.cells {
    ["title", title] => {
      if @title is not none { fail Mistake { message: "the table already has a title" } }
      @title = title
    }
    ["title", ..] => fail Mistake { message: "write title | TEXT" }
    ["relative", name] | ["relative", name, ""] => @add_relative(name, none)
    ["relative", name, limit] => @add_relative(name, parse_limit(limit))
    ["relative", ..] => fail Mistake { message: "write relative | NAME | at most NUMBER" }
    ["group", name, members] => @add_group(name, members.split_text(","))
    ["group", ..] => fail Mistake { message: "write group | NAME | RELATIVE, RELATIVE" }
    [id, who, ruling, condition] => @add_rule(id, Wording { who, ruling, condition })
    [id, who, ruling, condition, source] =>
      @add_rule(id, Wording { who, ruling, condition, source })
    else => fail Mistake { message: "write a rule as LABEL | WHO | RULING | WHEN | SOURCE" }
  }
}

fn Reader.add_relative(edit self, name: Str, limit: Count?) {
  @names.add_relative(name)
  @relatives.push(Relative { name, limit })
}

fn Reader.add_group(edit self, name: Str, members: [Str]) {
  @names.add_group(name, members)
  @groups.push(Group { name, relatives: @names.relatives_in(name) })
}

fn Reader.add_rule(edit self, id: Str, take wording: Wording) {
  key = unicode.name_key(id)
  if key.is_empty() {
    fail Mistake { message: "a rule needs a label, to be cited by" }
  }

  if @rules.has(key) { fail Mistake { message: "there's already a rule {id}" } }

  ruling = parse_ruling(wording.ruling)
  named = match ruling {
    :surplus => @parse_outsider(wording.who)
    :best_of(_) => @parse_chooser(wording.who)
    else => @parse_who(wording.who)
  }

  if named.any(one => one.weight != 1) and not ruling.is_share() { fail misplaced_weight }

  @rules[key] = Rule { id, named, ruling, conditions: @parse_when(wording.condition), wording }
}

fn parse_ruling(text: Str) -> Ruling {
  if text.strip_prefix("best of ") is some(options) { return :best_of(parse_options(options)) }
  match text {
    "excluded" => :excluded
    "reduced" => :reduced
    "increased" => :increased
    "surplus" => :surplus
    "refer" => :refer
    else => parse_share(text)?.ruling()
      else fail Mistake { message: "the ruling \"{text}\" should be {rulings}" }
  }
}

fn parse_options(text: Str) -> Options {
  var options = List<Option>()
  for item in text.split(',').map(item => item.trim()) {
    option = parse_share(item) else fail Mistake {
      message: "the option \"{item}\" should be a fraction, a fraction of the rest or remainder",
    }

    if options.has(option) {
      fail Mistake { message: "the option \"{item}\" is the same as an earlier one" }
    }

    options.push(option)
  }

  if options.size < 2 {
    fail Mistake { message: "best of needs at least two options, with commas between them" }
  }

  options
}

// Returns none if the text isn't written as a fraction, a fraction of the rest or the remainder.
fn parse_share(text: Str) -> Option? {
  if text == "remainder" { return :remainder }
  if text.strip_suffix(" of the rest") is some(fraction) {
    return :of_rest(try parse_fraction(fraction))
  }

  :plain(try parse_fraction(text))
}

fn parse_fraction(text: Str) -> Fraction? {
  (above, below) = text.cut('/')
  numerator = try Nat.parse_decimal(above.trim())
  denominator = try Nat.parse_decimal((below else "1").trim())
  if numerator.is_zero() or numerator.compare(denominator) > 0 {
    fail Mistake { message: "a fraction has to be above 0, and no more than 1" }
  }

  Fraction.new(numerator, denominator)
}

// Reads a list such as "son x2, daughter".
fn Reader.parse_who(self, text: Str) -> List<Named> {
  var weights = Map<Text, Count>()
  for item in text.split(',') {
    (group, weight) = parse_weighted(item.trim())
    for name in @names.relatives_in(group) {
      if weights.get_or_insert(name, weight) != weight {
        fail Mistake { message: "\"{name}\" is given two different weights" }
      }
    }
  }

  weights.map((name, weight) => Named { name, weight })
}

fn parse_weighted(item: Str) -> (Str, Count) {
  if item.cut_last(' ') is (name, some(word)) and weight_digits(word) is some(digits) {
    return (name, parse_count(digits))
  }

  (item, 1)
}

fn Reader.parse_chooser(self, name: Str) -> List<Named> {
  key = unicode.name_key(name)
  relative = @relatives.first_where(one => unicode.name_key(one.name) == key) else fail Mistake {
    message: "best of needs one relative's name, without a weight, and \"{name}\" isn't one",
  }

  [Named { name: relative.name }]
}

// A surplus has one taker, whose name is free text. So it mustn't read as a list that has a
// relative in it, or as a list with weights.
fn Reader.parse_outsider(edit self, name: Str) -> List<Named> {
  key = unicode.name_key(name)
  spaced = key.replace(",", " , ")
  words = spaced.words().list()
  listed = words.split_where(word => word is "," | "and" | "or" or weight_digits(word) is not none)
  if listed.all(part => part.is_empty()) or listed.any(part => @names.has(part.join(" "))) {
    fail Mistake { message: "a surplus goes to someone outside the family, such as the treasury" }
  }

  if words.any(word => weight_digits(word) is not none) { fail misplaced_weight }
  [Named { name: @outsiders.get_or_insert(key, name) }]
}

// "and" separates conditions, and "or" joins the relatives that one condition counts.
fn Reader.parse_when(self, text: Str) -> List<Condition> {
  if text.is_empty() {
    fail Mistake { message: "say when the rule applies, or write always" }
  }

  if text == "always" { return [] }
  text.split_text(" and ").map(condition => {
    (bound, counted) = parse_bound(condition)
    Condition { names: @names.relatives_in_any(counted.split_text(" or ")), bound }
  })
}

// Returns the bound that a condition starts with, and the words after it.
fn parse_bound(condition: Str) -> (Bound, Text) {
  words = condition.words().list()
  match words {
    ["no", ..] => (:exactly(0), words[1..].join(" "))
    ["exactly", n, ..] => (:exactly(parse_size(n)), words[2..].join(" "))
    ["at", "least", n, ..] => (:at_least(parse_size(n)), words[3..].join(" "))
    ["at", "most", n, ..] => (:at_most(parse_size(n)), words[3..].join(" "))
    else => (:at_least(1), condition)
  }
}

fn parse_limit(text: Str) -> Count {
  parse_count(text.strip_prefix("at most ")
    else fail Mistake { message: "write a limit as at most NUMBER" })
}

fn parse_count(digits: Str) -> Count {
  Count.of(parse_size(digits)) else fail Mistake { message: "a limit or a weight can't be 0" }
}

fn parse_size(digits: Str) -> Size {
  if digits.parse_digits(10) is some(number) and Size.of(number) is some(size) { return size }
  fail Mistake { message: "\"{digits}\" isn't a number of people" }
}
