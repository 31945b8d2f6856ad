import ../classroom { entries_of }

test "each excluded relative is shown with their own rule" {
  expect entries_of("son, son's son, mother, mother's mother", :exclusions) == [
    Entry {
      subject: "son's son",
      finding: "excluded by rule E1",
      reasons: ["Rule E1: son's son, son's daughter — excluded when son. This family has son."],
    },
    Entry {
      subject: "mother's mother",
      finding: "excluded by rule E4",
      reasons: ["Rule E4: grandmother — excluded when mother. This family has mother."],
    },
  ]
}
