fn as_read(text: Str) -> Text { read_value(text)?.text() else "refused" }

test as_read {
  "1200"                      => "1200.00"
  "10.4"                      => "10.40"
  "4500.75"                   => "4500.75"
  "0.01"                      => "0.01"
  "999999999999999.99"        => "999999999999999.99"
  "0000000000000000000000007" => "7.00"
}

test "a number outside the limits isn't a value" {
  expect read_value(each("0", "0.00", "1000000000000000", "18446744073709551617")) is none
}

test "a number in any other form isn't a value" {
  expect read_value(each("-5", "+5", "1,200", "1_200", "1e3", " 5", "5 ", "٥", "nq", "")) is none
  expect read_value(each("1.234", "1.230", ".5", "12.", ".", "1.2.3", "1.e1", "1.-5")) is none
}

test "a value reads back as it's written" (value: Value) { expect read_value("{value}") == value }
