fn entry(subject: Str, finding: Str) -> Entry { Entry { subject, finding } }

test "a finding is kept, replaced, added or gone" {
  before = [entry("mother", "1/6"), entry("wife", "1/4"), entry("brother", "the remainder")]
  after = [entry("mother", "1/6"), entry("wife", "1/8"), entry("son", "the remainder")]
  expect mark(before, after).map(one => one.change) == [:same, :replaces("1/4"), :added, :gone]
  expect mark(before, after).map(one => one.entry.subject) == ["mother", "wife", "son", "brother"]
}

test "a father who loses the remainder keeps his fraction unmarked" {
  before = [entry("father", "1/6"), entry("father", "the remainder")]
  expect mark(before, before[..1]).map(one => one.change) == [:same, :gone]
}

test "another reason for the same finding isn't a change" {
  excluded = entry("brother", "excluded by rule E6")
  expect not has_changed(mark([excluded], [Entry { ..excluded, reasons: ["Two sons."] }]))
}
