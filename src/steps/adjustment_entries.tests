import ../classroom { abc_rules, entries_of, headlines }

test "a reduction shows each fraction before and after" {
  expect headlines("husband, 2 full sister, brother's son", :adjustment) == [
    "Total: 7/6, which is above one",
    "Adjustment: fractions are reduced in proportion, by rule A1",
    "New base: 7",
    "husband: 1/2 becomes 3/7 of the estate, or 3 parts",
    "full sister: 2/3 becomes 4/7 of the estate, or 4 parts",
  ]
}

test "a reduction of some of the heirs shows who keeps their fraction" {
  rules = abc_rules([
    "F1 | a | 1/2 | always",
    "F2 | b | 1/2 | always",
    "F3 | c | 1/4 | always",
    "A1 | b, c | reduced | always",
  ])
  expect headlines("a, b, c", :adjustment, rules)[2..] == [
    "New base: 6",
    "a: keeps 1/2, or 3 parts",
    "b: 1/2 becomes 2/3 of the other 1/2, or 2 parts",
    "c: 1/4 becomes 1/3 of the other 1/2, or 1 part",
  ]
}

test "an increase shows who keeps their fraction" {
  expect headlines("wife, daughter, mother", :adjustment) == [
    "Total: 19/24, which is below one",
    "Adjustment: fractions are increased in proportion, by rule A2",
    "New base: 32",
    "wife: keeps 1/8, or 4 parts",
    "daughter: 1/2 becomes 12/16 of the other 7/8, or 21 parts",
    "mother: 1/6 becomes 4/16 of the other 7/8, or 7 parts",
  ]
}

test "an heir who is increased alone takes all that the others leave" {
  expect headlines("wife, daughter", :adjustment)
    .has("daughter: 1/2 becomes all of the other 7/8, or 7 parts")
}

test "a surplus cites its rule, and is one of the shares" {
  rules = abc_rules(["F | a | 1/4 | always", "A | treasury | surplus | always"])
  surplus = entries_of("a", :adjustment, rules)[1]
  expect surplus.headline() == "treasury: the surplus of 3 parts, by rule A"
  expect surplus.reasons == ["Rule A: treasury — surplus."]
  expect headlines("a", :shares, rules)[1] == "treasury: 3/4, or 3 parts of 4"
}
