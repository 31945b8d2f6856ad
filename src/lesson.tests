import codec
import random
import sha256 { Sha256 }
import ./classroom {
  abc_rules, entries_of, family_of, headlines, plain_sample, random_family, sample,
}

test "a problem is written out from the exclusions to the shares" {
  expect Step.all.flat_map(step => headlines("2 wife, mother, 2 son, daughter, full brother", step))
    == [
      "full brother: excluded by rule E6",
      "wife: 1/8, shared equally, by rule F4",
      "mother: 1/6, by rule F11",
      "son and daughter: the remainder, shared 2 : 1 a person, by rule R1",
      "Base: 24",
      "wife: 1/8 × 24 = 3 parts",
      "mother: 1/6 × 24 = 4 parts",
      "son and daughter (remainder): 24 − 7 = 17 parts",
      "Total: exactly one, so nothing is adjusted",
      "wife: sharing 3 parts among 2 heads needs × 2",
      "son and daughter (remainder): sharing 17 parts among 5 heads needs × 5",
      "Denominator: 24 × 10 = 240",
      "wife: 1/16, or 15 parts of 240, to each of 2",
      "mother: 1/6, or 40 parts of 240",
      "son: 17/60, or 68 parts of 240, to each of 2",
      "daughter: 17/120, or 34 parts of 240",
      "Total: 2 × 15 + 40 + 2 × 68 + 34 = 240 parts, the whole estate",
    ]
}

test "when all three of the grandfather's options tie, he shares the remainder" {
  family = "husband, father's father, 2 full brother"
  expect headlines(family, :fractions)[2..7] == [
    "father's father, option 1: the remainder is 1/6",
    "father's father, option 2: 1/3 of the rest is 1/6",
    "father's father, option 3: 1/6",
    "Tie: the remainder, 1/3 of the rest and 1/6, so the first listed wins",
    "father's father: the remainder wins, by rule G4",
  ]
  expect headlines(family, :shares)[..3] == [
    "husband: 1/2, or 3 parts of 6",
    "father's father: 1/6, or 1 part of 6",
    "full brother: 1/6, or 1 part of 6, to each of 2",
  ]
}

test "all of the rest leaves no remainder, and puts step 2 in the order of calculation" {
  rules = abc_rules([
    "R1 | c | remainder | always",
    "F2 | b | 1 of the rest | always",
    "F1 | a | 1/4 | always",
  ])
  expect headlines("a, b, c", :fractions, rules) == [
    "a: 1/4, by rule F1",
    "The rest: 3/4",
    "b: 1 of the rest is 3/4, by rule F2",
    "c: the remainder, by rule R1",
  ]
  expect headlines("a, b, c", :shares, rules).has("c: nothing, as no remainder is left")

  // With nobody to draw on the rest, step 2 is in the order of the rules.
  expect headlines("a, c", :fractions, rules)
    == ["c: the remainder, by rule R1", "a: 1/4, by rule F1"]
  expect headlines("a, c", :shares, rules).has("c: 3/4, or 3 parts of 4")
}

test "an exclusion and an adjustment each quote their rule" {
  expect entries_of("2 son, son's son", :exclusions)[0].reasons
    == ["Rule E1: son's son, son's daughter — excluded when son. This family has son (2)."]
  expect entries_of("husband, 2 full sister", :adjustment)[1].reasons
    == ["Rule A1: everyone — reduced ('awl)."]
}

test "the base and the total are explained" {
  expect entries_of("son", :base)[0].reasons
    == ["There are no fixed fractions, so the estate starts as one part."]
  expect entries_of("wife, son", :base)[0].reasons
    == ["That's the denominator of the only fixed fraction."]
  expect entries_of("wife, daughter, mother", :base)[0].reasons
    == ["That's the least common multiple of 8, 2 and 6."]
  expect entries_of("wife, daughter, mother", :adjustment)[0].reasons
    == ["The parts are 3 + 12 + 4, out of 24."]
}

test "a taker of the remainder is told why there's nothing" {
  family = "husband, full sister, brother's son"
  expect headlines(family, :base).has("brother's son (remainder): nothing is left")
  expect headlines(family, :shares).has("brother's son: nothing, as no remainder is left")
}

test "a referred case is worked as far as the table goes, and no further" {
  expect headlines("wife", :base) == ["Base: 4", "wife: 1/4 × 4 = 1 part"]
  expect entries_of("wife", :adjustment)[1].is_referral
  expect headlines("wife", each(:whole_parts, :shares))
    == ["Not reached: the case went to the teacher at step 4"]
  expect headlines("mother's brother", :fractions)
    == ["Ask the teacher: the table doesn't cover mother's brother"]
  expect headlines("mother's brother", :shares)
    == ["Not reached: the case went to the teacher at step 2"]
}

test "a referred case still lists who is excluded" {
  family = "wife, father's father, full sister, paternal sister, maternal sister"
  expect headlines(family, :exclusions) == ["maternal sister: excluded by rule E5"]
  expect headlines(family, :fractions) == ["Ask the teacher: rule T2 reserves this case"]
}

test "a case that a rule reserves quotes that rule" {
  rules = abc_rules(["R | a | remainder | always", "T | a | refer | always | page 9"])
  expect entries_of("a", :fractions, rules) == [
    Entry {
      subject: "Ask the teacher",
      finding: "rule T reserves this case",
      reasons: ["Rule T: a — refer (page 9)."],
      is_referral: true,
    },
  ]
}

test "a family in which everyone is excluded is referred" {
  expect headlines("a", :fractions, abc_rules(["E | a | excluded | always"]))
    == ["Ask the teacher: nobody is left to inherit"]
}

test "a total that's referred says why, and quotes each rule at fault" {
  (adjusting, finding, quoted) = each(
    ("", "no rule says how to adjust this total for these heirs", ""),
    (
      "A | b | reduced | a",
      "rule A adjusts only some of those who share a fraction by rule G",
      "Rule A, Rule G",
    ),
    (
      "A | b, c | reduced | a",
      "the other heirs leave nothing for those whom rule A reduces",
      "Rule A",
    ),
    (
      "A | a | reduced | a\nB | everyone | reduced | a",
      "rules A and B both fit, and they disagree",
      "Rule A, Rule B",
    ),
  )
  rules = abc_rules(["F | a | 1 | always", "G | b, c | 1/2 | always", adjusting])
  referral = entries_of("a, b, c", :adjustment, rules)[1]
  expect referral.finding == finding
  expect referral.reasons.map(reason => "{reason.cut(':').0}").join(", ") == quoted
}

// The digest was taken before the program had those rulings. Change it only to reword the working.
test "a table with no fraction of the rest and no choice keeps its working, word for word" {
  var rng = random.new(9), written = Sha256.new()
  for _ in 0..2000 {
    lesson = Lesson.new(plain_sample.rules, random_family(edit rng))
    for step in Step.all {
      for entry in lesson.entries(step) {
        written.add("{step.number()} {entry.headline()} {entry.reasons.join(" ")}\n")
      }
    }
  }

  expect codec.hex(written.digest())
    == "d4ff788e6c4a2c2ac58fc373f04ee108b464e086edf7c41d9b6f108e20a73817"
}

test "a fraction of no rest is listed with nothing, and left out of an adjustment" {
  rules = abc_rules([
    "F | a | 1 | a",
    "G | b | 1/2 | a",
    "H | c | 1/3 of the rest | a",
    "A | everyone | reduced | a",
  ])
  expect entries_of("a, b, c", :base, rules)[0].reasons
    == ["That's the least common multiple of 1 and 2."]
  expect headlines("a, b, c", :base, rules).has("c: nothing is left")
  expect entries_of("a, b, c", :adjustment, rules).all(entry => entry.subject != "c")
  expect headlines("a, b, c", :shares, rules).has("c: nothing, as no rest is left")
}

test "a choice that's referred says why, and quotes each rule at fault" {
  rules =
    abc_rules(["X | a | best of 1/2, remainder | always", "Y | b | best of 1/4, 1/2 | always"])
  expect headlines("a", :fractions, rules)
    == ["Ask the teacher: rule X lists the remainder, but no remainder rule that fits names a"]
  expect entries_of("a", :fractions, rules)[0].reasons == ["Rule X: a — best of 1/2, remainder."]
  expect headlines("a, b", :fractions, rules)
    == ["Ask the teacher: rules X and Y each give a different heir a choice"]
  expect entries_of("a, b", :fractions, rules)[0].reasons
    == ["Rule X: a — best of 1/2, remainder.", "Rule Y: b — best of 1/4, 1/2."]
}

test "a value only adds to step 6 of a completed division" (seed: u32, value: Value) {
  var rng = random.new(seed)
  family = random_family(edit rng)
  plain = Lesson.new(sample.rules, family)
  valued = Lesson.new(sample.rules, family, value)
  for step in Step.all {
    if step != :shares or plain.referred_at() is not none {
      expect valued.entries(step) == plain.entries(step)
    }
  }

  shares = valued.entries(:shares).filter(entry => entry.subject != "Left over")
  expect shares.map(entry => "{entry.headline().cut(';').0}")
    == plain.entries(:shares).map(entry => entry.headline())
}
