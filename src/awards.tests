import ./classroom { abc_rules, family_of, sample }

// Nobody in these families is excluded.
fn assigned(rules: [Rule], family: Str) -> List<Award> {
  assign(rules, family_of(family), family_of(family))
}

fn cited(rules: [Rule], family: Str) -> List<Text> {
  assigned(rules, family).map(award => award.rule.id)
}

test "a father may have both a fixed fraction and the remainder" {
  expect cited(sample.rules, "daughter, father") == ["F5", "F10", "R3"]
}

test "sons count double only beside a daughter" {
  expect assigned(sample.rules, "3 son")[0].takers == [Taker { name: "son", count: 3, weight: 1 }]
  expect assigned(sample.rules, "3 son, daughter")[0].takers.map(taker => taker.weight) == [2, 1]
}

test "an heir whom no rule covers is referred" {
  rules = abc_rules(["R | a | remainder | always", "F | b | 1/2 | no a"])
  expect assigned(rules, "a, b, c") fails :no_rule_for(["b", "c"])
}

test "an estate with no heirs is referred" { expect assign(sample.rules, [], []) fails :no_heirs }

test "a rule may refer a case" {
  expect assigned(sample.rules, "father's father, full sister, paternal sister") fails :by_rule(
    Rule { id: "T2", .. }
  )
}

test "rules that disagree are referred" {
  (first, second) = each(
    ("a | 1/2", "a | 1/3"),
    ("a | 1/2", "a, b | 1/2"),
    ("a | 1/2", "a | 1/2 of the rest"),
    ("a | 1/2 of the rest", "a | 1/3 of the rest"),
    ("a | 1/2", "a | best of 1/2, 1/3"),
    ("a | best of 1/2, 1/3", "a | best of 1/3, 1/2"),
    ("a | remainder", "b | remainder"),
    ("a x2, b | remainder", "a, b | remainder"),
  )
  rules = abc_rules(["X | {first} | always", "Y | {second} | always"])
  expect assigned(rules, "a, b") fails :disagreement(Rule { id: "X", .. }, Rule { id: "Y", .. })
}

test "rules that agree give their fraction once" {
  of = each("", " of the rest")
  rules = abc_rules(["X | a, b | 1/2{of} | always", "Y | c, b x3, a x3 | 2/4{of} | b"])
  expect cited(rules, "a, b") == ["X"]
}

test "the same choice twice counts once" {
  rules = abc_rules(["X | a | best of 1/2, 1/3 | always", "Y | a | best of 2/4, 1/3 | a"])
  expect cited(rules, "a") == ["X"]
}

test "a choice of the remainder is referred unless a remainder rule that fits names that heir" {
  remainder = each("", "R | b | remainder | always", "R | a | remainder | c")
  rules = abc_rules(["X | a | best of 1/2, remainder | always", "F | b | 1/4 | always", remainder])
  expect assigned(rules, "a, b") fails :no_remainder(Rule { id: "X", .. })
}
