import ./awards { assign }
import ./classroom { family_of, sample }

fn base_for(text: Str) -> Text {
  family = family_of(text)
  split = find_base(assign(sample.rules, family, family))
  "{split.portions.map(portion => portion.parts.decimal()).join(" + ")} of {split.denominator}"
}

test "the remainder is what the fixed fractions leave" {
  expect base_for("wife, mother, son") == "3 + 4 + 17 of 24"
  expect base_for("3 son") == "1 of 1"
}

test "the fixed fractions may leave no remainder" {
  expect base_for("husband, full sister, father's brother") == "1 + 1 + 0 of 2"
  expect base_for("husband, 2 full sister, father's brother") == "3 + 4 + 0 of 6"
}

test "with nobody to take the remainder, the total may be below one" {
  expect base_for("daughter, mother") == "3 + 1 of 6"
}
