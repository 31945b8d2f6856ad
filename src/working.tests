// Problems from the textbooks, worked with the sample table.
import random
import ./classroom { abc_rules, family_of, plain_sample, random_family, sample }

// Returns the denominator, and the parts for one person of each kind, in the family's order.
fn answer(text: Str, rules: [Rule] = sample.rules) -> Text {
  family = family_of(text)
  :solved(solution) = work_out(rules, family).outcome else return "referred"
  each_part: List<Text> = family.map(member => {
    share = solution.division.shares.first_where(one => one.name == member.name) else return "-"
    share.parts_each.decimal()
  })

  "{solution.division.denominator}: {each_part.join(" ")}"
}

test "problems with a remainder" {
  expect answer("wife, father, mother, 2 son, daughter") == "120: 15 20 20 26 13"
  expect answer("daughter, son's daughter, full sister, father's brother") == "6: 3 1 2 -"
  expect answer("father, mother, 2 full brother") == "6: 5 1 -"
}

test "the two cases of Umar" {
  expect answer("husband, father, mother") == "6: 3 2 1"
  expect answer("wife, father, mother") == "4: 1 2 1"
}

test "al-dinariyya leaves the sister one dinar of 600" {
  expect answer("wife, 2 daughter, mother, 12 full brother, full sister") == "600: 75 200 100 2 1"
}

test "totals above one, from al-mubahala to al-minbariyya" {
  expect answer("husband, mother, full sister") == "8: 3 2 3"
  expect answer("husband, mother, 2 full sister, 2 maternal sister") == "10: 3 1 2 1"
  expect answer("3 wife, father's mother, mother's mother, 8 full sister, 4 maternal sister")
    == "17: 1 1 1 1 1"
  expect answer("wife, 2 daughter, father, mother") == "27: 3 8 4 4"
}

test "totals below one" {
  expect answer("5 daughter") == "5: 1"
  expect answer("wife, mother, 2 maternal brother") == "4: 1 1 1"
  expect answer("4 wife, 9 daughter, father's mother, mother's mother") == "1440: 45 112 126 126"
}

test "a grandfather with siblings" {
  expect answer("father's father, full brother") == "2: 1 1"
  expect answer("father's father, 2 full brother") == "3: 1 1"
  expect answer("father's father, 3 full brother") == "9: 3 2"
  expect answer("father's father, 4 full brother") == "6: 2 1"
  expect answer("mother, father's father, 5 full brother") == "18: 3 5 2"
  expect answer("husband, 2 daughter, mother, father's father, full brother") == "15: 3 4 2 2 0"
  expect answer("wife, father's father, paternal sister") == "4: 1 2 1"
  expect answer("daughter, father's father, full sister") == "6: 3 2 1"
}

test "with another sibling or a descendant, it isn't al-akdariyya" {
  expect answer("husband, mother, father's father, 2 full sister") == "12: 6 2 2 1"
  expect answer("husband, mother, father's father, full sister, maternal sister") == "18: 9 3 4 2 -"
  expect answer("husband, daughter, mother, father's father, full sister") == "13: 3 6 2 2 0"
}

test "with a father's father, it isn't al-mushtaraka, and he has his usual choice" {
  expect answer("husband, mother, father's father, full brother, 2 maternal brother")
    == "6: 3 1 1 1 -"
  expect answer("husband, mother's mother, father's father, 2 full brother, 2 maternal sister")
    == "12: 6 2 2 1 -"
}

test "cases that the sample leaves to the teacher" {
  family = each(
    "husband",
    "husband, wife, son",
    "wife, mother's brother",
    "husband, mother, father's father, full sister",
    "husband, mother, father's father, paternal sister",
    "husband, mother, father's father, mother's mother, full sister, brother's son",
    "wife, father's father, full sister, paternal sister",
    "father's father, full brother, paternal brother",
    "husband, mother, father's father, full brother, paternal brother, 2 maternal brother",
    "husband, mother, full brother, 2 maternal brother",
  )
  expect answer(family) == "referred"
}

test "every family that the plain sample solved keeps its shares" {
  var rng = random.new(11)
  for _ in 0..5000 {
    family = random_family(edit rng)
    :solved(before) = work_out(plain_sample.rules, family).outcome else continue
    expect work_out(sample.rules, family).outcome is :solved(now)
      and now.division.shares.sorted_by(share => share.name)
        == before.division.shares.sorted_by(share => share.name)
  }
}

test "a table with no rules decides nothing" { expect answer("son", []) == "referred" }

test "relatives who exclude each other leave no heir" {
  rules = abc_rules(["E1 | a | excluded | b", "E2 | b | excluded | a", "A | x | surplus | always"])
  expect answer("a, b", rules) == "referred"
}

test "a denominator may be larger than 64 bits" {
  rules =
    abc_rules(["A | a | 1/1000000007 | a", "B | b | 1/1000000009 | b", "C | c | remainder | c"])
  expect answer("a, b, 998244353 c", rules)
    == "998244368971909710889394239: 998244361984199177 998244359987710471 1000000014000000047"
}

// Gives the aunt (a) and the uncle (b) these rulings, and the cousin (c) 2/3 of the rest.
fn cousins_table(aunt: Str = "1/2", uncle: Str = "2/3 of the rest", more: Str = "") -> List<Rule> {
  abc_rules([
    "F1 | a | {aunt} | always",
    "F2 | b | {uncle} | always",
    "F3 | c | 2/3 of the rest | always",
    "A1 | everyone | reduced | always",
    "A2 | everyone | increased | always",
    more,
  ])
}

test "fractions of the rest draw on the same rest, and are adjusted like any other" {
  expect answer("a, b", cousins_table()) == "5: 3 2"
  expect answer("a, b, c", cousins_table()) == "7: 3 2 2"
}

test "a fraction of no rest is listed with nothing" {
  expect answer("a, b, c", cousins_table(aunt: "1")) == "1: 1 0 0"
}

test "different rulings disagree, though their amounts match" {
  rules = cousins_table(more: "F4 | b | 1/3 | always")
  expect work_out(rules, family_of("a, b")).outcome is :unassigned(:disagreement(_, _))
}

test "a fraction of the rest is shared by weight, and the remainder comes after it" {
  rules =
    abc_rules(["F | a | 1/4 | a", "G | b x2, c | 1/2 of the rest | a", "R | a | remainder | a"])
  expect answer("a, b, c", rules) == "8: 5 2 1"
}

test "a fraction that wins a choice is adjusted like any other" {
  expect answer("a, b, c", cousins_table(aunt: "best of 1/4, 1/2")) == "7: 3 2 2"
}

test "a choice of a remainder that no rule gives is referred, and so are two choices" {
  family = family_of("a, b")
  expect work_out(cousins_table(aunt: "best of 1/2, remainder"), family).outcome
    is :unassigned(:no_remainder(_))
  rules = cousins_table(aunt: "best of 1/4, 1/2", uncle: "best of 1/4, 1/2")
  expect work_out(rules, family).outcome is :unassigned(:two_choices(_, _))
}

test "an excluded relative's choice doesn't count" {
  rules = cousins_table("best of 1/4, 1/2", "best of 1/4, remainder", "E | b | excluded | a")
  expect answer("a, b, c", rules) == "5: 3 - 2"
}
