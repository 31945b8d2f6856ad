import ./awards { assign }
import ./classroom { abc_rules, family_of, sample }
import ./parts { find_base }

fn adjusted(rules: [Rule], text: Str) -> Text {
  family = family_of(text)
  adjustment = adjust(rules, family, find_base(assign(rules, family, family))) else return "none"
  each_part = adjustment.split.portions.map(portion => portion.parts.decimal()).join(" + ")
  "{each_part} of {adjustment.split.denominator} by {adjustment.rule.id}"
}

const half_and_third = "F1 | a | 1/2 | always\nF2 | b | 1/3 | always"
const half_and_two_thirds = "F1 | a | 1/2 | always\nF2 | b, c | 2/3 | always"

test "a total of one isn't adjusted" {
  expect adjusted(sample.rules, "husband, full sister") == "none"
  expect adjusted(sample.rules, "husband, son") == "none"
}

test "above one, the base rises to the total" {
  expect adjusted(sample.rules, "husband, 2 full sister") == "3 + 4 of 7 by A1"
  expect adjusted(sample.rules, "wife, 2 daughter, father, mother")
    == "3 + 16 + 4 + 4 + 0 of 27 by A1"
}

test "below one, what's left returns to those whom the rule names" {
  expect adjusted(sample.rules, "daughter, mother") == "3 + 1 of 4 by A2"
  expect adjusted(sample.rules, "wife, daughter, mother") == "4 + 21 + 7 of 32 by A2"
}

test "a school may put the whole loss on some of the heirs" {
  rules = abc_rules([half_and_two_thirds, "A | b | reduced | always"])
  expect adjusted(rules, "a, b") == "1 + 1 of 2 by A"
}

test "a school may give the surplus to the treasury" {
  rules = abc_rules([half_and_third, "A | treasury | surplus | a", "B | treasury | surplus | b"])
  expect adjusted(rules, "a, b") == "3 + 2 + 1 of 6 by A"
}

test "a total that no rule adjusts is referred" {
  expect adjusted(sample.rules, "wife") fails :no_rule
  expect adjusted(abc_rules([half_and_third, "A | a | reduced | always"]), "a, b") fails :no_rule
  expect adjusted(abc_rules([half_and_third, "A | a | increased | c"]), "a, b") fails :no_rule
  expect adjusted(abc_rules([half_and_two_thirds, "A | x | surplus | a"]), "a, b") fails :no_rule
}

test "adjustments that disagree are referred" {
  other = each("b | increased", "treasury | surplus")
  rules = abc_rules([half_and_third, "A | a | increased | always", "B | {other} | always"])
  expect adjusted(rules, "a, b") fails Referral(
    :disagreement(Rule { id: "A", .. }, Rule { id: "B", .. })
  )
}

test "surplus rules agree though they write their taker in different cases" {
  rules = abc_rules([half_and_third, "A | Treasury | surplus | a", "B | treasury | surplus | b"])
  expect adjusted(rules, "a, b") == "3 + 2 + 1 of 6 by A"
}

test "surplus rules that name different takers are referred" {
  rules = abc_rules([
    half_and_third,
    "A | treasury | surplus | always",
    "B | treasury | surplus | a",
    "C | the poor | surplus | b",
  ])
  expect adjusted(rules, "a") == "1 + 1 of 2 by A"
  expect adjusted(rules, "a, b") fails Referral(
    :disagreement(Rule { id: "A", .. }, Rule { id: "C", .. })
  )
}

test "an adjustment of only some who share a fraction is referred" {
  rules = abc_rules([half_and_two_thirds, "A | b | reduced | always"])
  expect adjusted(rules, "a, b, c") fails :divides_sharers(_, Rule { id: "F2", .. })
}

test "a reduction to nothing, or to less, is referred" {
  rules = abc_rules([
    "F1 | a | 1 | always",
    "F2 | b | 1/2 | always",
    "F3 | c | 1/2 | always",
    "A | b | reduced | always",
  ])
  expect adjusted(rules, each("a, b", "a, b, c")) fails :leaves_nothing(_)
}

test "adjustments pass over a fraction of the rest that came to nothing" {
  fractions = "relative | d\nF | a | 1 | a\nG | b | 1/2 | a\nH | c, d | 1/3 of the rest | a"
  expect adjusted(abc_rules([fractions, "A | c, d | reduced | a"]), "a, b, c, d") fails :no_rule

  // These don't disagree over c, and the first doesn't part c from d.
  rules = abc_rules([fractions, "A | a, c | reduced | a", "B | a | reduced | a"])
  expect adjusted(rules, "a, b, c, d") == "1 + 1 + 0 of 2 by A"
}
