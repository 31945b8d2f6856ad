import ./awards { assign }
import ./classroom { family_of, sample }
import ./parts { find_base }

// These families need no exclusion and no adjustment.
fn divided(text: Str) -> Text {
  family = family_of(text)
  enlargement = enlarge(find_base(assign(sample.rules, family, family)))
  division = hand_out(enlargement.split)
  shares = division.shares.map(share => "{share.name} {share.parts_each}").join(", ")
  "times {enlargement.multiplier} is {division.denominator}: {shares}"
}

test "parts that already divide aren't enlarged" {
  expect divided("wife, 7 son") == "times 1 is 8: wife 1, son 1"
}

test "a son counts as two heads beside a daughter" {
  expect divided("wife, son, daughter") == "times 3 is 24: wife 3, son 14, daughter 7"
}

test "a factor that the parts and the heads share is left out" {
  expect divided("husband, 6 son") == "times 2 is 8: husband 2, son 1"
}

test "several groups are served by their least common multiple" {
  expect divided("4 wife, 6 son") == "times 12 is 96: wife 3, son 14"
}

test "a remainder of nothing needs no enlarging" {
  expect divided("husband, full sister, 5 father's brother")
    == "times 1 is 2: husband 1, full sister 1, father's brother 0"
}

test "a father's fixed fraction and remainder make one share" {
  expect divided("daughter, father") == "times 1 is 6: daughter 3, father 3"
}
