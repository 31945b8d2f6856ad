import random
import ./classroom { declarations, mistakes_in }
import ./exact { nat }

fn read_rule(row: Str) -> Rule { parse("{declarations}\n{row}").rules[0] }

// Lists whom each rule names and counts, in an order that doesn't depend on the table's.
fn meanings(rows: [Str]) -> List<(Text, List<Text>, List<Text>)> {
  parse(rows.join("\n")).rules
    .map(
      rule => (
        rule.id,
        rule.named.map(named => named.name).sorted(),
        rule.conditions.flat_map(condition => condition.names.sorted()),
      )
    )
    .sorted()
}

// Joins names in the ways that the format does anywhere, with or without weights.
fn random_list(edit rng: random.Rng, names: [Str], has_weights: Bool) -> Text {
  var list = ""
  for at, name in names {
    if at > 0 {
      list.add([",", ", ", " or ", " and ", ", or ", " AND "][rng.below(6)])
    }

    list.add(if rng.below(2) == 0 { unicode.upper(name) } else { name })
    if has_weights and rng.below(2) == 0 { list.add(" x{1 + rng.below(3)}") }
  }

  list
}

// Rows and comments

test "a table may have comments, odd spaces and Windows line endings" {
  read = parse("\u{feff}# Ours\r\ntitle | Kelas  2\r\n\r\nrelative|anak\u{a0}laki-laki |at most 9")
  expect read.title == "Kelas 2"
  expect read.relatives == [Relative { name: "anak laki-laki", limit: 9 }]
}

test "any other sign is part of a label, and the rule applies" {
  label = each("-- A3", "; A3", "/ A3", "/ / A3", "/* A3", "A3 //", "A//3")
  expect read_rule("{label} | wife | 1/2 | son | // page 7")
    == Rule { ..read_rule("A3 | wife | 1/2 | son | // page 7"), id: label }
}

// Rules and conditions

test "a rule keeps the teacher's words" {
  expect read_rule("F1 | Wife | 1/8 | child | page 12") == Rule {
    id: "F1",
    named: [Named { name: "wife" }],
    ruling: :plain(Fraction.new(nat(1), nat(8))),
    conditions: [Condition { names: ["son", "daughter"], bound: :at_least(1) }],
    wording: Wording { who: "Wife", ruling: "1/8", condition: "child", source: "page 12" },
  }
}

test "each kind of condition is read" {
  when = "no son or wife and at least 2 daughter and at most 3 child and exactly 1 wife"
  expect read_rule("E1 | son | excluded | {when}").conditions == [
    Condition { names: ["son", "wife"], bound: :exactly(0) },
    Condition { names: ["daughter"], bound: :at_least(2) },
    Condition { names: ["son", "daughter"], bound: :at_most(3) },
    Condition { names: ["wife"], bound: :exactly(1) },
  ]
}

test "a rule may give weights, or name someone outside the family" {
  expect read_rule("R1 | son x2, daughter | remainder | always").named
    == [Named { name: "son", weight: 2 }, Named { name: "daughter" }]
  expect read_rule("A1 | the treasury | surplus | always").named == [Named { name: "the treasury" }]
}

test "a surplus rule is accepted exactly when it lists nobody in the family" {
  family = ["wife", "son", "child", "everyone"]
  outsiders = ["the treasury", "orphans", "son of the road", "the wife's village"]
  var rng = random.new(5)
  for _ in 0..500 {
    names = List.filled_by(1 + rng.below(3), _ => {
      if rng.below(3) == 0 { family[rng.below(4)] } else { outsiders[rng.below(4)] }
    })

    has_relative = names.any(name => family.has(name))
    who = random_list(edit rng, names, has_weights: has_relative)
    mistakes = mistakes_in("{declarations}\nA1 | {who} | surplus | always")
    if has_relative {
      expect mistakes is [only] and only.contains("someone outside the family")
    } else {
      expect mistakes == []
    }
  }
}

// Choices

test "a choice lists its options in order" {
  third = Fraction.new(nat(1), nat(3))
  rule = read_rule("G | Son | best of remainder,2/6 of the rest , 1/3 | always")
  expect rule.named == [Named { name: "son" }]
  expect rule.ruling == :best_of([:remainder, :of_rest(third), :plain(third)])
}

test "a choice needs two or more different shares" {
  (ruling, message) = each(
    ("best of", "the ruling \"best of\" should be"),
    ("best of 1/6", "best of needs at least two options"),
    ("best of 1/2, 2/4", "the option \"2/4\" is the same"),
    ("best of remainder, 1/6, remainder", "the option \"remainder\" is the same"),
    ("best of 1/6, excluded", "the option \"excluded\" should be"),
    ("best of 1/6, 1/3,", "the option \"\" should be"),
    ("best of 1/6, best of 1/3, 1/2", "the option \"best of 1/3\" should be"),
    ("best of 1/6, 0/3 of the rest", "a fraction has to be"),
  )
  expect mistakes_in("{declarations}\nG | son | {ruling} | always") is [only]
    and only.starts_with("line 5: {message}")
}

test "a choice is for one relative, named plainly" {
  who = each("child", "spouse", "everyone", "wife, son", "wife, wife", "wife x2", "wife x1", "")
  rows = "G | {who} | best of 1/6, remainder | always\ngroup | spouse | wife"
  expect mistakes_in("{declarations}\n{rows}") is [only]
    and only.starts_with("line 5: best of needs one relative's name")
}

// Names and groups

test "everyone includes a relative who is declared later" {
  expect read_rule("A1 | everyone | reduced | always\nrelative | aunt").is_about("aunt")
}

test "a group of everyone includes a relative who is declared later" {
  expect read_rule("group | heir | everyone\nA1 | heir | reduced | always\nrelative | aunt")
    .is_about("aunt")
}

test "a name means the same wherever the relatives and the rules are written" {
  groups = ["group | child | son, daughter", "group | heir | everyone", "group | kin | child, aunt"]
  others = [
    "relative | wife",
    "relative | son",
    "relative | daughter",
    "relative | aunt",
    "A | heir | reduced | child",
    "B | everyone | increased | no kin",
    "C | kin | remainder | at most 2 heir",
  ]
  var rng = random.new(6)
  for _ in 0..200 {
    // The groups stay in order, since one may name another.
    var rows: List<Str> = copy groups[..]
    for row in others { rows.insert(rng.below(rows.size + 1), row) }
    expect meanings(rows) == [
      ("A", ["aunt", "daughter", "son", "wife"], ["daughter", "son"]),
      ("B", ["aunt", "daughter", "son", "wife"], ["aunt", "daughter", "son"]),
      ("C", ["aunt", "daughter", "son"], ["aunt", "daughter", "son", "wife"]),
    ]
  }
}

// Mistakes

test "a mistake is explained, with its line" {
  (row, message) = each(
    ("F1 | wife | 1/8", "write a rule as"),
    ("F1 | wife | 1/8 |", "say when the rule applies"),
    (" | wife | 1/8 | son", "a rule needs a label"),
    ("F1 | wive | 1/8 | son", "there's no relative or group \"wive\""),
    ("F1 | wife, | 1/8 | son", "a name is missing"),
    ("F1 | wife | 1/8 | no", "a name is missing"),
    ("F1 | wife | 1/8 | son or no daughter", "there's no relative or group \"no daughter\""),
    ("F1 | wife | 1/8 | at least two son", "\"two\" isn't a number"),
    ("F1 | wife | 1/8 | at most 9223372036854775807 son", "\"9223372036854775807\" isn't"),
    ("F1 | wife | 0.5 | son", "the ruling \"0.5\" should be"),
    ("F1 | wife | -1/2 | son", "the ruling \"-1/2\" should be"),
    ("F1 | wife | 1/0 | son", "a fraction has to be"),
    ("F1 | wife | 1/0 of the rest | son", "a fraction has to be"),
    ("F1 | wife | 4/3 of the rest | son", "a fraction has to be"),
    ("F1 | wife | half of the rest | son", "the ruling \"half of the rest\" should be"),
    ("F1 | wife | 0/8 | son", "a fraction has to be"),
    ("F1 | wife | 9/8 | son", "a fraction has to be"),
    ("R1 | son x0 | remainder | son", "a limit or a weight can't be 0"),
    ("R1 | son x2, child | remainder | son", "\"son\" is given two different weights"),
    ("A1 | son x2 | reduced | always", "only a fraction or the remainder"),
    ("A1 | wife | surplus | always", "a surplus goes to someone outside"),
    ("A1 | Wife | surplus | always", "a surplus goes to someone outside"),
    ("A1 | the treasury, child | surplus | always", "a surplus goes to someone outside"),
    ("A1 | wife or son | surplus | always", "a surplus goes to someone outside"),
    ("A1 | wife\u{200f} | surplus | always", "a surplus goes to someone outside"),
    ("A1 | wife x2 | surplus | always", "a surplus goes to someone outside"),
    ("A1 | , | surplus | always", "a surplus goes to someone outside"),
    ("A1 | the treasury x2, the poor | surplus | always", "only a fraction or the remainder"),
    ("A1 | aunt | surplus | always\nrelative | aunt", "a surplus goes to someone outside"),
    ("relative | aunt | 4", "write a limit as"),
    ("relative | Son", "there's already a relative"),
    ("group | parent", "write group"),
    ("title", "write title"),
  )
  expect mistakes_in("{declarations}\n{row}") is [only] and only.starts_with("line 5: {message}")
}

test "all of the mistakes are listed, in order" {
  rows = "E1 | son | excluded | wife\ne1 | wife | excluded | son\ntitle | A\ntitle | B"
  expect mistakes_in("{declarations}\n{rows}")
    == ["line 6: there's already a rule e1", "line 8: the table already has a title"]
  expect mistakes_in("") == ["the table has no relatives"]
}

test "no row makes the reader panic" (who: Text, ruling: Text, when: Text) {
  _ = mistakes_in("{declarations}\nA | {who} | 1/2 | son\nB | son | {ruling} | son")
  _ = mistakes_in("{declarations}\nD | {who} | best of 1/2, {ruling} | son")
  _ = mistakes_in("{declarations}\nC | son | 1/2 | {when}\nrelative | {who} | {when}")
}
