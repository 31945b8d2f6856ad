import ./classroom { abc_rules, family_of, sample }

fn excluded(rules: [Rule], family: Str) -> List<Text> {
  find(rules, family_of(family)).map(exclusion => "{exclusion.name} by {exclusion.rule.id}")
}

test "each exclusion cites its rule" {
  expect excluded(sample.rules, "wife, son, son's son, full brother, 2 maternal sister")
    == ["son's son by E1", "full brother by E6", "maternal sister by E5"]
}

test "an exclusion may depend on a count, and on who is absent" {
  expect excluded(sample.rules, "daughter, son's daughter").is_empty()
  expect excluded(sample.rules, "2 daughter, son's daughter") == ["son's daughter by E2"]
  expect excluded(sample.rules, "2 daughter, son's son, son's daughter").is_empty()
}

test "a relative who is excluded still counts in a condition" {
  rules = abc_rules(["E1 | b | excluded | a", "E2 | c | excluded | b"])
  expect excluded(rules, "a, b, c") == ["b by E1", "c by E2"]
}

test "of several rules that exclude someone, the first is cited" {
  rules = abc_rules(["E1 | b | excluded | a", "E2 | b | excluded | always"])
  expect excluded(rules, "a, b") == ["b by E1"]
}

test "nobody is excluded without a rule" { expect excluded([], "son, full brother").is_empty() }
