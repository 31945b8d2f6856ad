import ./classroom { abc_rules, family_of }

test "a citation has the rule's words, its source and whom it counted" {
  rule = abc_rules(["E1 | c | excluded | at least 2 a or b | page 7"])[0]
  expect cite(rule, family_of("2 a, b, c"))
    == "Rule E1: c — excluded when at least 2 a or b (page 7). This family has a (2) and b."
}

test "a disagreement cites both rules" {
  rules = abc_rules(["X | a | 1/2 | always", "Y | a | 1/3 | no b"])
  entry = refer_assignment(:disagreement(rules[0], rules[1]), family_of("a"))
  expect entry.headline() == "Ask the teacher: rules X and Y both fit, and they disagree"
  expect entry.reasons == ["Rule X: a — 1/2.", "Rule Y: a — 1/3 when no b."]
  expect refer_adjustment(:disagreement(rules[0], rules[1]), family_of("a")) == entry
}

test "an adjustment that can't be made cites its rule" {
  rules = abc_rules(["A | a | reduced | always", "F | a, b | 1/3 | always"])
  expect refer_adjustment(:leaves_nothing(rules[0]), []).reasons == ["Rule A: a — reduced."]
  expect refer_adjustment(:divides_sharers(rules[0], rules[1]), []).reasons
    == ["Rule A: a — reduced.", "Rule F: a, b — 1/3."]
}

test "everyone whom the table doesn't cover is named" {
  expect refer_assignment(:no_rule_for(["a", "b", "c"]), []).finding
    == "the table doesn't cover a, b and c"
}
