import ../classroom { headlines }

test "a fraction of the rest is counted in the base in its lowest terms" {
  expect headlines("wife, father, mother", :base) == [
    "Base: 4",
    "wife: 1/4 × 4 = 1 part",
    "mother: 1/4 × 4 = 1 part",
    "father (remainder): 4 − 2 = 2 parts",
  ]
}
