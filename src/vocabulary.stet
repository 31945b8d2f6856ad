// The names that a table gives to relatives and to groups of them.
import unicode

// Something in a table that the teacher has to correct.
pub data Mistake { message: Text }

const everyone = "everyone"

// A name with one of these words in it could be read in two ways in a condition.
const keywords = ["and", "or", "no", "at", "exactly", "always", everyone]

// Maps the key of each name to the relatives that it stands for.
pub type Vocabulary { meanings: Map<Text, List<Text>> }

pub fn Vocabulary.new() -> Vocabulary { Vocabulary { meanings: Map() } }

pub fn Vocabulary.add_relative(edit self, name: Str) {
  @define(name, [name])
  @meanings.get_or_insert(everyone, []).push(name)
}

pub fn Vocabulary.add_group(edit self, name: Str, members: [Str]) {
  @define(name, @relatives_in_any(members))
}

fn Vocabulary.define(edit self, name: Str, take relatives: List<Text>) {
  key = unicode.name_key(name)
  if key.is_empty() { fail Mistake { message: "a name is missing" } }
  if key.has(',') { fail Mistake { message: "a name can't have a comma in it" } }
  for word in key.words() {
    if keywords.has(word) or weight_digits(word) is not none {
      fail Mistake { message: "a name can't have the word \"{word}\" in it" }
    }
  }

  if @has(name) {
    fail Mistake { message: "there's already a relative or group \"{name}\"" }
  }

  @meanings[key] = relatives
}

pub fn Vocabulary.has(self, name: Str) -> Bool { @meanings.has(unicode.name_key(name)) }

// Returns the relatives that a name stands for, spelled as they were declared.
pub fn Vocabulary.relatives_in(self, name: Str) -> List<Text> {
  if name.is_blank() { fail Mistake { message: "a name is missing" } }
  @meanings.get(unicode.name_key(name))
    else fail Mistake { message: "there's no relative or group \"{name.trim()}\"" }
}

// A relative who is in several of the groups is listed once, so that they're counted once.
pub fn Vocabulary.relatives_in_any(self, names: [Str]) -> List<Text> {
  var relatives = Set<Text>()
  for name in names { relatives.extend(@relatives_in(name)) }
  relatives.keys()
}

// Returns the digits of a weight such as "x2", or none for any other word.
pub fn weight_digits(word: Str) -> Str? {
  digits = try word.strip_prefix("x")
  if digits.is_empty() or not digits.bytes.all(byte => byte.is_digit()) { return none }
  digits
}
