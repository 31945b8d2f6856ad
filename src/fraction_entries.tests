import ./classroom { abc_rules, family_of, sample }
import ./lesson { Lesson }
import ./rules { Rule }

// Returns step 2's findings and reasons, with each quotation cut down to its label.
fn written(family: Str, rules: [Rule] = sample.rules) -> List<Text> {
  Lesson.new(rules, family_of(family)).entries(:fractions).flat_map(entry => {
    [entry.headline()] + entry.reasons.map(reason => "  {reason.cut(':').0}")
  })
}

test "the mother's third of the rest shows its working" {
  expect written("wife, father, mother") == [
    "wife: 1/4, by rule F3",
    "  Rule F3",
    "The rest: 3/4",
    "  1 − 1/4 = 3/4, by rule F3.",
    "mother: 1/3 of the rest is 1/4, by rule F15",
    "  1/3 × 3/4 = 1/4.",
    "  Rule F15",
    "father: the remainder, by rule R3",
    "  Rule R3",
  ]
  expect written("husband, father, mother").has("The rest: 1/2")
}

test "the rest may be everything or nothing" {
  rules = abc_rules(["H | c | 1/3 of the rest | c", "F | a | 1 | a", "G | b | 1/2 | b"])
  expect written("c", rules)[..2]
    == ["The rest: 1", "  No plain fraction comes before it, so it's the whole estate."]
  expect written("a, c", rules)[2..4] == ["The rest: nothing", "  1 − 1 = 0, by rule F."]
  expect written("a, b, 2 c", rules)[4..] == [
    "The rest: nothing",
    "  1 + 1/2 = 3/2, by rules F and G, which is above one.",
    "c: 1/3 of the rest is nothing, shared equally, by rule H",
    "  1/3 × 0 = 0.",
    "  Rule H",
  ]
}

test "the rest is found again after a plain fraction wins" {
  rules = abc_rules([
    "R | a | remainder | always",
    "H | b | 1/2 of the rest | always",
    "G | a | best of remainder, 1/3 of the rest, 1/2 | always",
    "F | c | 1/4 | always",
  ])
  expect written("2 a, b, c", rules) == [
    "c: 1/4, by rule F",
    "  Rule F",
    "The rest: 3/4",
    "  1 − 1/4 = 3/4, by rule F.",
    "Option of the remainder: worth 3/8 to a",
    "  Others would take 1/2 × 3/4 = 3/8, by rule H, and leave 3/8.",
    "  3/8 × 1 = 3/8, as the heads are 2 of 2 by rule R.",
    "  Rule R",
    "Option of 1/3 of the rest: worth 1/4 to a",
    "  1/3 × 3/4 = 1/4.",
    "Option of 1/2: worth 1/2 to a",
    "a: 1/2 wins, shared equally, by rule G",
    "  Rule G",
    "The rest after the choice: 1/4",
    "  1 − 1/4 − 1/2 = 1/4, by rules F and G.",
    "b: 1/2 of the rest is 1/8, by rule H",
    "  1/2 × 1/4 = 1/8.",
    "  Rule H",
  ]
}

test "the rest is shown only as often as it's needed" {
  (family, options, rests) = each(
    ("a", "1/4, 1/2", ""),
    ("a, b", "1/4, 1/2", "The rest: 1/2"),
    ("a, b", "1/4, 1/2 of the rest", "The rest: 1"),
    ("a", "1/2, 1/4 of the rest", "The rest: 1"),
  )
  rules = abc_rules(["G | a | best of {options} | always", "H | b | 1/2 of the rest | always"])
  expect written(family, rules).filter(line => line.starts_with("The rest")).join(", ") == rests
}
