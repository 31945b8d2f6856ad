import ../classroom { entries_of, headlines }

test "whole parts start from the adjusted base" {
  expect headlines("2 wife, daughter, mother", :whole_parts) == [
    "wife: sharing 4 parts among 2 heads comes out whole",
    "Denominator: stays at 32, as everyone has whole parts",
  ]

  // The nephews get nothing, so they have nothing to share out.
  expect headlines("husband, 5 full sister, 2 brother's son", :whole_parts)
    == ["full sister: sharing 4 parts among 5 heads needs × 5", "Denominator: 7 × 5 = 35"]
}

test "heads are counted by weight" {
  expect entries_of("3 son, daughter", :whole_parts)[0].reasons
    == ["The heads are 3 × 2 + 1 = 7.", "1 and 7 have no common factor."]
}

test "the multiplier is explained" {
  expect entries_of("4 wife, 6 daughter, full sister", :whole_parts)
      .flat_map(entry => entry.reasons)
    == [
      "3 and 4 have no common factor.",
      "Both divide by 2, and 6 ÷ 2 = 3.",
      "12 is the least common multiple of 4 and 3.",
      "The parts are multiplied too, and become 36 + 192 + 60.",
    ]
}
