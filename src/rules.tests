fn siblings(bound: Bound) -> Condition { Condition { names: ["brother", "sister"], bound } }

const family: List<Member> = [
  Member { name: "mother", count: 1 },
  Member { name: "brother", count: 2 },
  Member { name: "sister", count: 1 },
]

test "a condition counts the relatives that it names together" {
  n = each(0..6)
  expect siblings(:at_least(n)).holds(family) == (n <= 3)
  expect siblings(:at_most(n)).holds(family) == (n >= 3)
  expect siblings(:exactly(n)).holds(family) == (n == 3)
  expect siblings(:exactly(n)).holds([]) == (n == 0)
}

test "a rule fits only if all of its conditions hold" {
  var rule = Rule { id: "E1", named: [Named { name: "uncle" }], ruling: :excluded }
  expect rule.fits(family)
  rule.conditions.push(siblings(:at_least(1)))
  expect rule.fits(family)
  rule.conditions.push(Condition { names: ["mother"], bound: :exactly(0) })
  expect not rule.fits(family)
}
