// Tables, families and lessons that the tests share.
import random
import ./entries { Entry }
import ./lesson { Lesson, Step }
import ./rules { Member, Rule, RuleTable }
import ./table_file

const sample_bytes: [u8] = embed "../tables/sample.txt"
pub const sample_text: Text = sample_bytes.utf8_lossy()
pub const sample: RuleTable = read_table(sample_text)

// The sample table before it had fractions of the rest or choices.
const plain_sample_bytes: [u8] = embed "../test/plain_sample.txt"
pub const plain_sample: RuleTable = read_table(plain_sample_bytes.utf8_lossy())

pub fn read_table(text: Str) -> RuleTable {
  table_file.parse(text) catch e { panic("{e.mistakes.join("\n")}") }
}

// Returns nothing if the table is accepted.
pub fn mistakes_in(text: Str) -> List<Text> {
  _ = table_file.parse(text) catch e { return e.mistakes }
  []
}

// The first four lines of a small table, for a test to add rules to.
pub const declarations = """
  relative | wife | at most 4
  relative | son
  relative | daughter
  group | child | son, daughter
  """

// Reads rules about the relatives a, b and c.
pub fn abc_rules(rows: [Str]) -> List<Rule> {
  read_table("relative | a\nrelative | b\nrelative | c\n" + rows.join("\n")).rules
}

// Reads a family such as "wife, 2 son".
pub fn family_of(text: Str) -> List<Member> {
  text.split_text(", ").map(item => {
    if item.cut(' ') is (digits, some(name)) and digits.to_int() is some(count) {
      return Member { name, count }
    }

    Member { name: item, count: 1 }
  })
}

// Draws a family of the sample's relatives, which may be empty.
pub fn random_family(edit rng: random.Rng) -> List<Member> {
  rarity = 2 + rng.below(7)
  sample.relatives.filter(_ => rng.below(rarity) == 0).map(relative => {
    Member { name: relative.name, count: 1 + rng.below(relative.limit else 3) }
  })
}

pub fn entries_of(family: Str, step: Step, rules: [Rule] = sample.rules) -> List<Entry> {
  Lesson.new(rules, family_of(family)).entries(step)
}

pub fn headlines(family: Str, step: Step, rules: [Rule] = sample.rules) -> List<Text> {
  entries_of(family, step, rules).map(entry => entry.headline())
}
