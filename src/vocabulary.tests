fn children() -> Vocabulary {
  var vocabulary = Vocabulary.new()
  vocabulary.add_relative("Son")
  vocabulary.add_relative("daughter")
  vocabulary.add_group("child", ["son", "daughter"])
  vocabulary
}

test "a name is found whatever its case" { expect children().relatives_in(" SON ") == ["Son"] }

test "everyone is each relative, and no group" {
  var vocabulary = children()
  vocabulary.add_relative("ibu")
  expect vocabulary.relatives_in("everyone") == ["Son", "daughter", "ibu"]
}

test "a relative who is named twice is counted once" {
  expect children().relatives_in_any(["daughter", "child"]) == ["daughter", "Son"]
}

test "a misspelled name is a mistake" {
  expect children().relatives_in("sun") fails Mistake {
    message: "there's no relative or group \"sun\"",
  }
}

test "a name that's taken, or that could be misread, is refused" {
  var vocabulary = children()
  name = each("", "son", "Child", "everyone", "a, b", "aunt or uncle", "no one", "uncle x2")
  expect vocabulary.add_relative(name) fails Mistake { .. }
}
