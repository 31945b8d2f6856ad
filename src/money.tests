import random
import ./classroom { abc_rules, family_of, random_family, sample }
import ./rules { Rule }
import ./working { work_out }

fn as_read(text: Str) -> Text { read_value(text)?.text() else "refused" }

test as_read {
  "1200"                      => "1200.00"
  "10.4"                      => "10.40"
  "4500.75"                   => "4500.75"
  "0.01"                      => "0.01"
  "999999999999999.99"        => "999999999999999.99"
  "0000000000000000000000007" => "7.00"
}

test "a number outside the limits isn't a value" {
  expect read_value(each("0", "0.00", "1000000000000000", "18446744073709551617")) is none
}

test "a number in any other form isn't a value" {
  expect read_value(each("-5", "+5", "1,200", "1_200", "1e3", " 5", "5 ", "٥", "nq", "")) is none
  expect read_value(each("1.234", "1.230", ".5", "12.", ".", "1.2.3", "1.e1", "1.-5")) is none
}

test "a value reads back as it's written" (value: Value) { expect read_value("{value}") == value }

// Returns one person's amount for each share, and then what's left over.
fn amounts(family: Str, value: Value, rules: [Rule] = sample.rules) -> Text {
  :solved(solution) = work_out(rules, family_of(family)).outcome else panic("it was referred")
  payout = pay_out(solution.division, value)
  "{payout.payments.map(payment => payment.amount.text()).join(" ")} and {payout.left_over}"
}

test "the greatest value is divided exactly" {
  expect amounts("son, daughter", greatest_value)
    == "666666666666666.66 333333333333333.33 and 0.00"
}

test "coins that don't divide are left over" {
  expect amounts("3 son", 100) == "33.33 and 0.01"
  expect amounts("3 son", 200) == "66.66 and 0.02"
  expect amounts("son, daughter", 100) == "66.66 33.33 and 0.01"
  expect amounts("2 son", 0.01) == "0.00 and 0.01"
  expect amounts("1200 son", 23.99) == "0.01 and 11.99"
}

test "a denominator may be larger than 64 bits" {
  rules = abc_rules(["A | a | 1/100000000000000000000000 | a", "B | b | remainder | b"])
  expect amounts("a, b", greatest_value, rules) == "0.00 999999999999999.98 and 0.01"
}

test "the amounts agree with plain arithmetic, a person at a time" (seed: u32, value: Value) {
  var rng = random.new(seed)
  :solved(solution) = work_out(sample.rules, random_family(edit rng)).outcome else return
  payout = pay_out(solution.division, value)
  expect payout.payments.map(payment => payment.share) == solution.division.shares

  denominator = i128(solution.division.denominator.to_u64() else panic("a small family"))
  var left = i128(value.units)
  for payment in payout.payments {
    due = i128(value.units) * i128(payment.share.parts_each.to_u64() else panic("a small family"))
    expect i128(payment.amount.units) == due / denominator
    expect payment.is_rounded == (due % denominator != 0)
    for _ in 0..payment.share.count { left -= due / denominator }
  }

  expect i128(payout.left_over.units) == left
}
