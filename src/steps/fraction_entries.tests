import ../classroom { abc_rules, entries_of, sample }
import ../rules { Rule }

// Returns step 2's findings and reasons, with each quotation cut down to its label.
fn written(family: Str, rules: [Rule] = sample.rules) -> List<Text> {
  entries_of(family, :fractions, rules).flat_map(entry => {
    [entry.headline()] + entry.reasons.map(reason => "  {reason.cut(':').0}")
  })
}

test "each fraction quotes its own rule" {
  expect entries_of("wife, son", :fractions).flat_map(entry => entry.reasons) == [
    "Rule F4: wife — 1/8 when descendant (Qur'an 4:12). This family has son.",
    "Rule R1: son x2, daughter — remainder when son (Qur'an 4:11). This family has son.",
  ]
}

test "the mother's third of the rest shows its working" {
  expect written("wife, father, mother") == [
    "wife: 1/4, by rule F3",
    "  Rule F3",
    "The rest: 3/4",
    "  1 − 1/4 = 3/4, by rule F3.",
    "mother: 1/3 of the rest is 1/4, by rule F15",
    "  1/3 × 3/4 = 1/4.",
    "  Rule F15",
    "father: the remainder, by rule R3",
    "  Rule R3",
  ]
  expect written("husband, father, mother").has("The rest: 1/2")
}

test "the rest may be everything or nothing" {
  rules = abc_rules(["H | c | 1/3 of the rest | c", "F | a | 1 | a", "G | b | 1/2 | b"])
  expect written("c", rules)[..2]
    == ["The rest: 1", "  No plain fraction comes before it, so it's the whole estate."]
  expect written("a, c", rules)[2..4] == ["The rest: nothing", "  1 − 1 = 0, by rule F."]
  expect written("a, b, 2 c", rules)[4..] == [
    "The rest: nothing",
    "  1 + 1/2 = 3/2, by rules F and G, which is above one.",
    "c: 1/3 of the rest is nothing, shared equally, by rule H",
    "  1/3 × 0 = 0.",
    "  Rule H",
  ]
}

test "the rest is found again after a plain fraction wins" {
  rules = abc_rules([
    "R | a | remainder | always",
    "H | b | 1/2 of the rest | always",
    "G | a | best of remainder, 1/3 of the rest, 1/2 | always",
    "F | c | 1/4 | always",
  ])
  expect written("2 a, b, c", rules) == [
    "c: 1/4, by rule F",
    "  Rule F",
    "The rest: 3/4",
    "  1 − 1/4 = 3/4, by rule F.",
    "a, option 1: the remainder is 3/8",
    "  Others would take 1/2 × 3/4 = 3/8, by rule H, and leave 3/8.",
    "  3/8 × 1 = 3/8, as the heads are 2 of 2 by rule R.",
    "  Rule R",
    "a, option 2: 1/3 of the rest is 1/4",
    "  1/3 × 3/4 = 1/4.",
    "a, option 3: 1/2",
    "a: 1/2 wins, shared equally, by rule G",
    "  Rule G",
    "The rest after the choice: 1/4",
    "  1 − 1/4 − 1/2 = 1/4, by rules F and G.",
    "b: 1/2 of the rest is 1/8, by rule H",
    "  1/2 × 1/4 = 1/8.",
    "  Rule H",
  ]
}

test "the rest is shown only as often as it's needed" {
  (family, options, rests) = each(
    ("a", "1/4, 1/2", ""),
    ("a, b", "1/4, 1/2", "The rest: 1/2"),
    ("a, b", "1/4, 1/2 of the rest", "The rest: 1"),
    ("a", "1/2, 1/4 of the rest", "The rest: 1"),
  )
  rules = abc_rules(["G | a | best of {options} | always", "H | b | 1/2 of the rest | always"])
  expect written(family, rules).filter(line => line.starts_with("The rest")).join(", ") == rests
}

test "the grandfather's choice shows every option" {
  expect written("mother, father's father, 5 full brother") == [
    "mother: 1/6, by rule F12",
    "  Rule F12",
    "The rest: 5/6",
    "  1 − 1/6 = 5/6, by rule F12.",
    "father's father, option 1: the remainder is 5/36",
    "  5/6 × 1/6 = 5/36, as the heads are 1 of 6 by rule G5.",
    "father's father, option 2: 1/3 of the rest is 5/18",
    "  1/3 × 5/6 = 5/18.",
    "father's father, option 3: 1/6",
    "father's father: 1/3 of the rest wins, by rule G4",
    "  Rule G4",
    "full brother: the remainder, shared equally, by rule G5",
    "  Rule G5",
  ]
}

test "the grandfather's options are appraised, and the best one wins" {
  (others, worths, winner, tied) = each(
    ("full brother", "1/2 1/3 1/6", "the remainder", ""),
    ("2 full brother", "1/3 1/3 1/6", "the remainder", "the remainder and 1/3 of the rest"),
    ("3 full brother", "1/4 1/3 1/6", "1/3 of the rest", ""),
    ("4 full brother", "1/5 1/3 1/6", "1/3 of the rest", ""),
    ("husband, 2 daughter, mother, full brother", "nothing nothing 1/6", "1/6", ""),
    ("wife, paternal sister", "1/2 1/4 1/6", "the remainder", ""),
    ("husband, mother, 2 full sister", "1/6 1/9 1/6", "the remainder", "the remainder and 1/6"),
  )
  lines = written("father's father, {others}")
  options = lines.filter(line => line.starts_with("father's father, option"))
  expect options.filter_map(line => line.cut_last(' ').1).join(" ") == worths
  expect lines.has("father's father: {winner} wins, by rule G4")
  expect lines.filter_map(line => line.strip_prefix("Tie: ")?.cut(',').0).join("") == tied
}
