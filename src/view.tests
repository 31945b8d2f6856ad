// A Session runs the view with no terminal.
import random
import ./classroom { read_table, sample, sample_text }

const up = "\x1b[A"
const down = "\x1b[B"
const right = "\x1b[C"
const left = "\x1b[D"
const home = "\x1b[H"
const page_up = "\x1b[5~"
const page_down = "\x1b[6~"
const escape = "\x1b"
const backspace = "\x7f"

const money_problem: Text = adding("wife, father, mother") + "e1200\r"

// Returns the keys that add relatives such as "wife, son, son".
fn adding(names: Str) -> Text {
  var keys = ""
  for name in names.split_text(", ") {
    row = sample.relatives.find_where(relative => relative.name == name) else panic("no {name}")
    keys.add("{home}{down.repeat(row)}+")
  }

  keys
}

fn pasting(text: Str) -> Text { "\x1b[200~{text}\x1b[201~" }

fn render(edit session: ui.Session, edit app: App) -> Text {
  session.render((edit provider) => with ui.View = edit provider { show(edit app) }).text()
}

fn screen_after(keys: Str, size: (Int, Int) = (80, 24), rule_table: RuleTable = sample) -> Text {
  var app = App.new(rule_table), session = ui.Session.new(size)
  session.send_keys(keys)
  render(edit session, edit app)
}

// Returns the lines in the step's panel, without their indents or the scrollbar.
fn step_lines(screen: Str) -> List<Text> {
  screen.replace("┃", " ")
    .lines()
    .filter_map(line => line.split_text("│").get(3)?.words().list().join(" "))
    .filter(line => not line.is_empty())
}

// Returns the step's text as one line, however it wraps.
fn step_text(keys: Str, rule_table: RuleTable = sample) -> Text {
  step_lines(screen_after(keys, rule_table: rule_table)).join(" ")
}

fn expected_lines(marked: Marked) -> List<Text> {
  entries.Entry { subject, finding, reasons, .. } = marked.entry
  match marked.change {
    :same => ["{subject}: {finding}"] + reasons
    :added => ["+ {subject}: {finding}"] + reasons
    :replaces(earlier) => ["* {subject}: {finding}", "Was: {earlier}"] + reasons
    :gone if finding == "nobody" => ["- Before, nobody was excluded"]
    :gone => ["- No longer: {subject}: {finding}"]
  }
}

// Pages through the step that the keys lead to, at 80 by 24, and expects to have read all of it.
fn check_paging(keys: Str) {
  var app = App.new(sample), session = ui.Session.new((80, 24))
  session.send_keys(keys)
  var seen = step_lines(render(edit session, edit app))
  for _ in 0..5 {
    session.send_keys(page_down)
    page = step_lines(render(edit session, edit app))

    // Two heirs may have the same arithmetic, so one line isn't enough to line the pages up.
    var overlap = page.size
    while seen.last_items(overlap) != page[..overlap] { overlap -= 1 }
    expect overlap > 0
    seen.extend(page[overlap..])
  }

  expect seen.join(" ") == app.marked_entries(app.step).flat_map(expected_lines).join(" ")
}

// Building a family

test "the first screen asks for a family" {
  screen = screen_after("")
  expect screen.contains("Who is left?") and screen.contains("q quit")
  expect not screen.contains("Ask the teacher")
}

test "relatives are added and removed" {
  expect screen_after("{down}+={down}+").contains("Family: wife (2), son")
  expect screen_after("{down}+{down}+{up}--").contains("Family: son")
}

test "the table's limit on a relative is kept" {
  screen = screen_after("{down}+++++")
  expect screen.contains("Family: wife (4)") and screen.contains("the table allows at most 4")
}

test "n starts a new family" { expect screen_after("+6n") == screen_after("") }

// The steps

test "the arrows, Space and the digits move through the steps" {
  family = adding("wife, son")
  expect screen_after(family + left).contains("Excluded: nobody")
  expect screen_after(family + right).contains("wife: 1/8, by rule F4")
  expect screen_after(family + "   " + left).contains("Base: 8")
  expect screen_after(family + "6" + right).contains("son: 7/8, or 7 parts of 8")
}

test "a referral is announced at every step" {
  expect screen_after("+{each(1..=6)}").contains("Ask the teacher: see step 4.")
}

test "README.md's first problem runs as shown, and then with money" {
  family = "{down}+".repeat(4)
  expect step_text(family).contains("son's son: excluded by rule E1 Rule E1:")

  solved = family + right.repeat(5)
  expect step_lines(screen_after(solved)) == [
    "wife: 1/8, or 3 parts of 24",
    "son: 7/12, or 14 parts of 24",
    "daughter: 7/24, or 7 parts of 24",
    "Total: 3 + 14 + 7 = 24 parts, the whole estate",
  ]
  expect step_lines(screen_after("{solved}e1200\r")) == [
    "wife: 1/8, or 3 parts of 24; gets 150.00",
    "1200.00 × 1/8 = 150.00",
    "son: 7/12, or 14 parts of 24; gets 700.00",
    "1200.00 × 7/12 = 700.00",
    "daughter: 7/24, or 7 parts of 24; gets 350.00",
    "1200.00 × 7/24 = 350.00",
    "Total: 3 + 14 + 7 = 24 parts, the whole estate; in",
    "money, 150.00 + 700.00 + 350.00 = 1200.00",
  ]
}

test "both of two rules that disagree are quoted" {
  rule_table = read_table("relative | a\nX | a | 1/2 | always\nY | a | 1/3 | always")
  expect step_lines(screen_after("+2", rule_table: rule_table)) == [
    "Ask the teacher: rules X and Y both fit, and they disagree",
    "Rule X: a — 1/2.",
    "Rule Y: a — 1/3.",
  ]
}

test "a step shows each finding with its mark and all of its reasons, and nothing else" {
  var rng = random.new(4)
  for _ in 0..20 {
    // At this size, nothing wraps or scrolls.
    var app = App.new(sample), session = ui.Session.new((320, 40))
    names = List.filled_by(2 + rng.below(5), _ => {
      sample.relatives[rng.below(sample.relatives.size)].name
    })

    session.send_keys(adding(names.join(", ")))
    for step in Step.all {
      session.send_keys("{step.number()}")
      screen = render(edit session, edit app)
      expect step_lines(screen) == app.marked_entries(step).flat_map(expected_lines)
    }
  }
}

// What an edit changed

test "adding a relative shows which steps changed, and how" {
  screen = screen_after(adding("wife, full brother, son") + "2")
  expect screen.contains(
    "1 Exclusions* 2 Fractions* 3 Base* 4 Adjustment  5 Whole parts* 6 Shares*"
  )
  expect screen.contains("Added son. Steps 1, 2, 3, 5 and 6 changed.")
  expect screen.contains("* wife: 1/8, by rule F4") and screen.contains("Was: 1/4, by rule F3")
  expect screen.contains("+ son: the remainder")
  expect screen.contains("- No longer: full brother: the remainder")
}

test "removing a relative is compared too" {
  expect screen_after(adding("wife, son, son") + "-")
    .contains("Removed son. Steps 2, 5 and 6 changed.")
}

test "an excluded relative may change one step, or none, or the mother's share" {
  expect screen_after(adding("son, full brother")).contains("Step 1 changed.")
  expect screen_after(adding("son, full brother") + "+").contains("No step changed.")
  expect screen_after(adding("father, mother, full brother") + "+")
    .contains("Steps 2, 3, 5 and 6 changed.")
}

test "each brother beside the grandfather changes an option's worth, which marks step 2" {
  screen = screen_after(adding("father's father, full brother") + "+".repeat(each(1..=3)))
  expect screen.contains("1 Exclusions  2 Fractions*")
}

test "new arithmetic for the same amounts doesn't mark step 2" {
  keys = adding("husband, daughter, daughter, mother, father's father, full brother") + "++"
  expect screen_after(keys).contains("Added full brother. Step 6 changed.")
}

test "a relative who is refused changes nothing" {
  expect not screen_after(adding("son, mother, mother")).contains("changed")
}

test "a referred case doesn't show the last family's shares" {
  screen =
    screen_after(adding("wife, full sister, paternal sister, father's father") + "{each(2..=6)}")
  expect screen.contains("Steps 2, 3, 4, 5 and 6 changed.") and not screen.contains("/")
}

test "a family's first exclusion says that before, nobody was excluded" {
  keys = adding("full brother, son")
  expect step_text(keys)
    == "+ full brother: excluded by rule E6 "
      + "Rule E6: full sibling, paternal sibling — excluded when male descendant or father. "
      + "This family has son. - Before, nobody was excluded"
  expect screen_after(keys).contains("Steps 1, 2, 3 and 6 changed.")
  expect step_lines(screen_after("{keys}-"))
    == ["+ Excluded: nobody", "- No longer: full brother: excluded by rule E6"]
}

test "removing a relative can bring the first exclusion too" {
  keys = adding("daughter, daughter, son's daughter, son's son") + "-"
  expect step_text(keys).ends_with("- Before, nobody was excluded")
}

// The teacher's table

test "t shows the teacher's groups and rules" {
  expect screen_after("t").contains("descendant: son, son's son, daughter and son's daughter.")
  expect screen_after("t" + page_down.repeat(9)).contains("Rule T3: full brother — refer when")
}

test "t leaves out no rule" {
  screen = screen_after("t", (200, 80))
  expect sample.rules.all(rule => screen.contains("Rule {rule.id}: {rule.wording.who} — "))
}

test "after reading the table, the problem is as it was" {
  keys = adding("wife, son") + "3"
  expect screen_after("{keys}t{down}+{each("t", "\x1b")}") == screen_after(keys)
}

test "e, n and the digits do nothing while the table is shown, and the marks and the money stay" {
  keys = "{adding("wife")}e80\r{adding("son")}6"
  reading = "{keys}t{each("e", "en", "en3")}"
  expect screen_after(reading) == screen_after("{keys}t")

  screen = screen_after("{reading}t")
  expect screen == screen_after(keys)
  expect screen.contains("+ wife: 1/8, or 1 part of 8; gets 10.00")
  expect screen.contains("+ son: 7/8, or 7 parts of 8; gets 70.00")
}

// Tables other than the sample

test "README.md's first table is followed as relatives are removed" {
  rule_table = read_table("""
    title | Our first table

    relative | wife | at most 4
    relative | son
    relative | daughter
    relative | brother
    group | child | son, daughter

    # LABEL | WHO | RULING | WHEN | SOURCE, which may be left out
    E1 | brother          | excluded  | son
    F1 | wife             | 1/4       | no child | Qur'an 4:12
    F2 | wife             | 1/8       | child    | Qur'an 4:12
    F3 | daughter         | 1/2       | exactly 1 daughter and no son
    F4 | daughter         | 2/3       | at least 2 daughter and no son
    R1 | son x2, daughter | remainder | son
    R2 | brother          | remainder | always
    A1 | everyone         | reduced   | always
    A2 | daughter         | increased | always
    """)
  family = "+{down}{down}++{down}+"
  shares = step_text("{family}6", rule_table)
  expect shares.contains("wife: 1/8, or 3 parts of 24")
  expect shares.contains("daughter: 1/3, or 8 parts of 24, to each of 2")
  expect shares.contains("brother: 5/24, or 5 parts of 24")

  expect step_text("{family}-4", rule_table).contains("increased in proportion, by rule A2")
  increased = step_text("{family}-6", rule_table)
  expect increased.contains("wife: 1/8, or 2 parts of 16")
  expect increased.contains("daughter: 7/16, or 7 parts of 16, to each of 2")

  expect screen_after("{family}-{up}--", rule_table: rule_table)
    .contains("Ask the teacher: see step 4.")
}

test "a table needs no title, and an empty cell sets no limit" {
  rule_table = read_table("relative | a |\nR1 | a | remainder | always")
  expect screen_after("", rule_table: rule_table).lines()[0].trim() == "The teacher's table"
  expect step_text("+++++6", rule_table).contains("a: 1/5, or 1 part of 5, to each of 5")
}

test "a rule after a comment that ends in a vertical tab or a form feed applies" {
  ending = each("\u{b}", "\u{c}")
  rule_table = read_table(sample_text.replace("(hajb)\n", "(hajb){ending}"))
  family = adding("son, son's daughter")
  expect step_text("{family}1", rule_table).contains("son's daughter: excluded by rule E1 ")
  expect step_text("{family}6", rule_table).starts_with("son: 1, or 1 part of 1 ")
}

test "a form feed may separate two rules" {
  rule_table = read_table(sample_text.replace("\nE2 ", "\u{c}E2 "))
  family = adding("daughter, daughter, son's daughter")
  expect step_text("{family}1", rule_table).contains("son's daughter: excluded by rule E2 ")
  expect step_text("{family}6", rule_table)
    .starts_with("daughter: 1/2, or 1 part of 2, to each of 2")
}

test "a label or a source may have slashes in it" {
  text = sample_text.replace("\nE1 ", "\n4/11 ").replace("| radd", "| book 2 // page 7")
  rule_table = read_table(text)
  expect step_text("{adding("son, son's daughter")}1", rule_table)
    .contains("son's daughter: excluded by rule 4/11 ")
  expect step_text("{adding("daughter")}4", rule_table).contains("(book 2 // page 7)")
}

test "a control character before # is part of a label, and is shown as ?" {
  rule_table = read_table(sample_text.replace("# A3", "\u{1}# A3"))
  expect step_text("{adding("wife")}4", rule_table)
    .contains("the public treasury: the surplus of 3 parts, by rule ?# A3")
}

test "a Malayalam name is shown with the joiner at its end" {
  name = "മകന്\u{200d}"
  rule_table = read_table(
    "relative | {name}\nrelative | daughter\nR1 | {name} x2, daughter | remainder | always"
  )
  keys = "+{down}+"
  screen = screen_after("{keys}6", rule_table: rule_table)
  expect screen.contains("1 {name} ") and screen.contains("Family: {name}, daughter")
  expect screen.contains("{name}: 2/3") and screen.contains("daughter: 1/3")
  expect step_text("{keys}2", rule_table).contains("{name} and daughter: the remainder")
  expect screen_after("t", rule_table: rule_table).contains("Rule R1: {name} x2, daughter")
}

test "a joiner at the end of a name in ASCII is dropped" {
  rule_table = read_table("relative | son\u{200d}\nR1 | son | remainder | always")
  screen = screen_after("+6", rule_table: rule_table)
  expect screen.contains("son: 1, or 1 part of 1") and not screen.contains("\u{200d}")
}

// The prompt

test "the prompt shows what's typed, and always opens empty" {
  expect screen_after("e").contains("What is the estate's value?")
  expect screen_after("e999999999999999.99").contains("999999999999999.99")
  var app = App.new(sample), session = ui.Session.new((80, 24))
  session.send_keys("e80{each("\r", "x\r", escape)}")
  session.send_keys("e5\r")
  expect render(edit session, edit app).contains("Value of the estate: 5.00")
}

test "text that isn't a value is refused, and changes nothing else" {
  typed = each("0", "-5", "1.234", "1,200", ".5", "12.", "1000000000000000", "nq", " ")
  var app = App.new(sample), session = ui.Session.new((80, 24))
  session.send_keys("{money_problem}6e{typed}\r")
  screen = render(edit session, edit app)
  expect screen.words()
    .list()
    .join(" ")
    .contains(
      "digits, with an optional point and one or two decimals, from 0.01 to 999999999999999.99."
    )
  expect screen.contains("Value of the estate: 1200.00")
  expect screen.contains("Family: wife, father, mother")
  expect step_lines(screen) == step_lines(screen_after("{money_problem}6"))
  expect app.draft is none and not session.has_quit()
}

test "a refusal keeps the marks, and its message goes at the next edit" {
  keys = adding("wife, son") + "ex\r"
  expect screen_after(keys).contains("6 Shares*")
  expect not screen_after(keys + each("+", "-", "n", "e5\r", "e\r")).contains("isn't a value")
}

test "Backspace corrects, even a letter that isn't in ASCII" {
  expect screen_after("e{backspace}80{each("9", "٩")}{backspace}\r") == screen_after("e80\r")
}

test "no key does its usual job at the prompt, and Esc leaves everything as it was" {
  var app = App.new(sample), session = ui.Session.new((80, 16))
  session.send_keys("e1200\r{adding("wife, daughter, son's daughter, mother")}2{page_down}")
  before = render(edit session, edit app)
  typed = each("80", "+", "=", "-", " ", "6", "e", "t", "n", "q", "\t")
  moved = each("", up, down, left, right, home, page_up, page_down)
  session.send_keys("e{typed}{moved}")
  _ = render(edit session, edit app)
  session.send_keys(escape)
  expect render(edit session, edit app) == before and not session.has_quit()
}

test "a line feed sets, refuses or clears the value" {
  set = "{adding("son, son, son")}6e100\n"
  expect not screen_after(set).contains("What is the estate's value?")
  expect step_text(set).ends_with("3 × 33.33 + 0.01 left over = 100.00")

  refused = "{set}e1.234\n"
  expect screen_after(refused).contains("That isn't a value.")
  expect screen_after(refused).contains("Value of the estate: 100.00")

  changed = "{refused}e60\r\n"
  expect screen_after(changed).contains("Value of the estate: 60.00")
  expect not screen_after("{changed}e\n").contains("Value of the estate")
}

test "at the prompt, a line feed does whatever Enter does" {
  before = each("", "e5\r+{down}+", "ex\r")
  typed = each("", "80", "0", "8{backspace}", pasting("7\n"))
  keys = "{before}e{typed}{each("", left, down, "\t")}"
  expect screen_after("{keys}\n") == screen_after("{keys}\r")
}

test "outside the prompt, a line feed does nothing" {
  keys = adding("wife, son") + each("", "t", "e5\r", "ex\r")
  expect screen_after("{keys}\n") == screen_after(keys)
}

test "a line feed in pasted text doesn't close the prompt" {
  expect screen_after("e{pasting("100\n")}") == screen_after("e100")
  expect screen_after("e{pasting("1\n2")}") == screen_after("e1 2")
}

// The value and the money

test "the value shows at every step, with or without a family" {
  keys = "{each("", "+")}{each(1..=6)}e10.4\r{each(1..=6)}"
  expect screen_after(keys).contains("Value of the estate: 10.40")
}

test "the value stays as relatives come and go, until it's cleared" {
  expect screen_after("e2400\r{each("+", "++", "+-", "+-+")}").contains("estate: 2400.00")
  expect screen_after("e2400\r{each("e\r", "+6n")}") == screen_after("")
}

test "setting or clearing the value removes any marks" {
  keys = each("", "e5\r") + adding("wife, full brother, son")
  screen = screen_after("{keys}{each(1..=6)}e{each("", "5", "8")}\r")
  expect ["*", "│+", "Was:", "No longer", "changed"].all(mark => not screen.contains(mark))
}

test "step 6 gives each person's money beside their fraction" {
  screen = screen_after("{money_problem}6")
  expect not screen.contains("*")
  expect step_lines(screen) == [
    "wife: 1/4, or 1 part of 4; gets 300.00",
    "1200.00 × 1/4 = 300.00",
    "mother: 1/4, or 1 part of 4; gets 300.00",
    "1200.00 × 1/4 = 300.00",
    "father: 1/2, or 2 parts of 4; gets 600.00",
    "1200.00 × 1/2 = 600.00",
    "Total: 1 + 1 + 2 = 4 parts, the whole estate; in",
    "money, 300.00 + 300.00 + 600.00 = 1200.00",
  ]
}

test "the money follows the family, and marks no other step" {
  keys = "e2400\r{adding("wife, daughter, son, son")}6"
  expect step_text(keys).contains("300.00 + 2 × 840.00 + 420.00 = 2400.00")
  expect step_text("{keys}-").contains("300.00 + 1400.00 + 700.00 = 2400.00")
  expect step_text("{keys}-").contains(
    "* son: 7/12, or 14 parts of 24; gets 1400.00 "
      + "Was: 7/20, or 14 parts of 40, to each of 2; each gets 840.00"
  )
  expect screen_after("{keys}-").contains("Removed son. Steps 5 and 6 changed.")
  expect screen_after("{keys}-n{adding("son")}6") == screen_after("{adding("son")}6")
}

test "the money follows the value as it's kept, changed and cleared" {
  expect screen_after("{money_problem}6e80{escape}") == screen_after("{money_problem}6")
  changed = "{money_problem}6e809{backspace}\r"
  expect step_text(changed).contains("20.00 + 20.00 + 40.00 = 80.00")
  expect step_lines(screen_after("{changed}e\r")) == [
    "wife: 1/4, or 1 part of 4",
    "mother: 1/4, or 1 part of 4",
    "father: 1/2, or 2 parts of 4",
    "Total: 1 + 1 + 2 = 4 parts, the whole estate",
  ]
}

test "a referred case shows the value, and nobody's money" {
  names = "husband, mother, full brother, maternal brother, maternal brother, father's father"
  keys = "e600\r{adding(names)}"
  expect step_text("{keys}1").contains("maternal brother: excluded by rule E5")
  expect step_text("{keys}2{page_down.repeat(2)}").contains(
    "Tie: the remainder and 1/6, so the first listed wins + father's father: the remainder wins"
  )
  expect step_text("{keys}6").contains("300.00 + 100.00 + 100.00 + 100.00 = 600.00")
  expect step_text("{keys}6-") == "+ Not reached: the case went to the teacher at step 2"
  expect screen_after("{keys}6-").contains("Value of the estate: 600.00")
}

// Fitting the window

test "the whole list of keys fits on the last line" {
  expect screen_after(each("", money_problem)).lines().last()?.trim() == key_help
}

test "a long name is shown to its end" {
  nephew = "relative | anak laki-laki dari saudara laki-laki"
  screen = screen_after("", rule_table: read_table("{nephew} sekandung\n{nephew} seayah"))
  expect screen.contains("sekandung") and screen.contains("seayah")
}

test "a long step scrolls" {
  keys = adding("wife, daughter, son's daughter, mother, father") + "2"
  expect not screen_after(keys, (80, 16)).contains("by rule R3")
  expect screen_after(keys + page_down.repeat(3), (80, 16)).contains("by rule R3")
  expect screen_after(keys + page_down + page_up, (80, 16)) == screen_after(keys, (80, 16))
}

test "all of a choice's working can be read at 80 by 24, a page at a time" {
  names = each(
    "wife, father, mother",
    "husband, mother, full sister, full sister, father's father",
    "wife, daughter, mother, father's father, paternal brother, paternal sister",
  )
  check_paging(adding(names) + "2")
}

test "all of the money can be read at 80 by 24, even for the greatest value" {
  names = each(
    "son, daughter",
    "wife, wife, father's father, father's mother, mother's mother, son, son, daughter",
  )
  check_paging("e999999999999999.99\r{adding(names)}6{each("", "ex\r")}")
}

test "no keys break the screen, whatever its size" (choices: List<u8>, columns: u8, rows: u8) {
  keys = [
    up,
    down,
    down,
    left,
    right,
    page_down,
    "+",
    "+",
    "+",
    "-",
    "n",
    "t",
    "e",
    "6",
    "\r",
    "e7\r",
  ]
  var app = App.new(sample), session = ui.Session.new((columns % 100, rows % 30))
  for choice in choices.first_items(40) { session.send_keys(keys[choice % keys.size]) }
  _ = render(edit session, edit app)
  expect app.lesson.family.sum(member => member.count) == app.tallies.sum(tally => tally.count)
}
