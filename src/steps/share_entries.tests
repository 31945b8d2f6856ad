import ../classroom { family_of, headlines, read_table, sample, sample_text }
import ../lesson { Lesson }
import ../rules { Rule }

const with_surplus: List<Rule> = read_table(sample_text.replace("# A3", "A3")).rules

fn money_lines(family: Str, value: Value, rules: [Rule] = sample.rules) -> List<Text> {
  written = Lesson.new(rules, family_of(family), value).entries(:shares)
  written.flat_map(entry => [entry.headline()] + entry.reasons)
}

test "each share is given in money, and someone with nothing is still listed" {
  expect money_lines("husband, 2 daughter, mother, father's father, full brother", 4500.75) == [
    "husband: 1/5, or 3 parts of 15; gets 900.15",
    "4500.75 × 1/5 = 900.15",
    "daughter: 4/15, or 4 parts of 15, to each of 2; each gets 1200.20",
    "4500.75 × 4/15 = 1200.20",
    "mother: 2/15, or 2 parts of 15; gets 600.10",
    "4500.75 × 2/15 = 600.10",
    "father's father: 2/15, or 2 parts of 15; gets 600.10",
    "4500.75 × 2/15 = 600.10",
    "full brother: nothing, as no remainder is left",
    "Total: 3 + 2 × 4 + 2 + 2 + 0 = 15 parts, the whole estate; in money, "
      + "900.15 + 2 × 1200.20 + 600.10 + 600.10 + 0.00 = 4500.75",
  ]
}

test "the taker of a surplus has an amount too" {
  expect money_lines("wife", 10.4, with_surplus) == [
    "wife: 1/4, or 1 part of 4; gets 2.60",
    "10.40 × 1/4 = 2.60",
    "the public treasury: 3/4, or 3 parts of 4; gets 7.80",
    "10.40 × 3/4 = 7.80",
    "Total: 1 + 3 = 4 parts, the whole estate; in money, 2.60 + 7.80 = 10.40",
  ]
}

test "an amount that's rounded says so, and the total counts what's left over" {
  expect money_lines("wife, 3 son", 100) == [
    "wife: 1/8, or 3 parts of 24; gets 12.50",
    "100.00 × 1/8 = 12.50",
    "son: 7/24, or 7 parts of 24, to each of 3; each gets 29.16",
    "100.00 × 7/24 rounds down to 29.16",
    "Left over: 0.02, for the teacher to decide",
    "100.00 − 99.98 = 0.02",
    "The smallest coin is 0.01, and no rule says who takes what rounding down leaves.",
    "Total: 3 + 3 × 7 = 24 parts, the whole estate; in money, "
      + "12.50 + 3 × 29.16 + 0.02 left over = 100.00",
  ]
}

test "a father's fraction and his remainder are rounded once, together" {
  family = "daughter, father"
  expect headlines(family, :fractions).has("father: the remainder, by rule R3")
  expect headlines(family, :base).has("father (remainder): 6 − 4 = 2 parts")

  lines = money_lines(family, 0.05)
  expect lines[2..4]
    == ["father: 1/2, or 3 parts of 6; gets 0.02", "0.05 × 1/2 rounds down to 0.02"]
  expect lines[lines.size - 1].ends_with("0.02 + 0.02 + 0.01 left over = 0.05")
}

test "a share of less than a coin keeps its fraction, and a surplus doesn't take the coin" {
  lines = money_lines("wife", 0.01, with_surplus)
  expect lines.has("the public treasury: 3/4, or 3 parts of 4; gets 0.00")
  expect lines[lines.size - 1].ends_with("in money, 0.00 + 0.00 + 0.01 left over = 0.01")
}
