import ./awards { assign }
import ./classroom { abc_rules, family_of }

// Returns the options' worths, with the winner's in brackets, and then who takes what of the base.
// Each row is a rule's WHO and RULING.
fn chosen(text: Str, rows: [Str]) -> Text {
  rules = abc_rules([List.filled_by(rows.size, at => "{at} | {rows[at]} | always").join("\n")])
  family = family_of(text)
  choice = choose(assign(rules, family, family)) else return "no choice"
  worths: List<Text> = choice.options.map(appraisal => {
    if appraisal == choice.best() { "[{appraisal.worth}]" } else { "{appraisal.worth}" }
  })

  base = choice.base(family)
  given = base.portions.map(portion => {
    "{portion.award.takers.map(taker => taker.name).join("+")} {base.fraction(portion.parts)}"
  })

  "{worths.join(" ")}: {given.join(", ")}"
}

test "an absent relative has no choice" {
  expect chosen("b", ["a | best of 1/4, 1/2", "b | 1/2"]) == "no choice"
}

test "the first listed wins a tie" {
  expect chosen("a, b", ["a | best of 1/4, remainder, 1/2", "a, b | remainder"])
    == "1/4 [1/2] 1/2: a+b 1"
  expect chosen("a, b", ["a | best of 1/2, remainder", "a, b | remainder"])
    == "[1/2] 1/2: a 1/2, b 1/2"
}

test "a winning plain fraction lessens the rest for others, and a fraction of the rest doesn't" {
  expect chosen("a, b", ["a | best of 1/3 of the rest, 1/2", "b | 1/2 of the rest"])
    == "1/3 [1/2]: b 1/4, a 1/2"
  expect chosen("a, b", ["a | best of 1/2 of the rest, 1/2", "b | 1/2 of the rest"])
    == "[1/2] 1/2: b 1/2, a 1/2"
}

test "the remainder is worth the part of all of that kind, after others' fractions of the rest" {
  rows = ["a | best of 1/3, remainder", "a x2, b | remainder", "c | 1/2 of the rest"]
  expect chosen("a, 2 b, c", rows) == "[1/3] 1/4: c 1/3, a 1/3, b 1/3"
  expect chosen("3 a, 2 b, c", rows) == "1/3 [3/8]: a+b 1/2, c 1/2"
}

test "a remainder that loses and has no other heirs goes to nobody" {
  expect chosen("a, b", ["a | best of remainder, 2/3", "a | remainder", "b | 1/2"])
    == "1/2 [2/3]: b 1/2, a 2/3"
}

test "a remainder that isn't listed is taken as well" {
  expect chosen("a, b", ["a | best of 1/4, 1/3", "a, b | remainder"]) == "1/4 [1/3]: a+b 2/3, a 1/3"
}
