// What a teacher's table says. The program has no relatives or rulings of its own.
import ./exact { Fraction }

pub type Count = Size where it >= 1

pub data RuleTable {
  title: Text,
  relatives: List<Relative>,
  groups: List<Group>,
  rules: List<Rule>,
}

// A kind of relative that a family may have, such as "wife", and how many of them at most.
pub data Relative { name: Text, limit: Count? = none }

// A name for several kinds of relative, such as "descendant".
pub data Group { name: Text, relatives: List<Text> }

// The living relatives of one kind. A family is a list of these.
pub data Member { name: Text, count: Count }

pub data Rule {
  id: Text,
  named: List<Named>,
  ruling: Ruling,
  conditions: List<Condition> = [],
  wording: Wording = Wording {},
}

// A relative whom a rule is about. One of weight 2 takes twice as much as one of weight 1.
pub data Named { name: Text, weight: Count = 1 }

// A "fixed fraction", in the code as on the screen, is any fraction, whether plain or of the rest.
pub type Ruling =
  | excluded
  | plain(Fraction)  // Those named share this fraction of the estate.
  | of_rest(Fraction)  // They share this fraction of what the plain fractions leave.
  | remainder  // They share what all of the fractions leave.
  | best_of(Options)  // The one named takes whichever is worth most.
  | reduced  // If the total is above one, their fractions shrink in proportion.
  | increased  // If it's below one, their fractions grow in proportion.
  | surplus  // If it's below one, the one named, who is outside the family, takes what's left.
  | refer  // The teacher decides the case.

// One of the shares that a choice lists. Each means what the ruling of that name does.
pub type Option = plain(Fraction) | of_rest(Fraction) | remainder
pub type Options = List<Option> where it.size >= 2

pub fn Option.ruling(self) -> Ruling {
  match self {
    :plain(fraction) => :plain(fraction)
    :of_rest(fraction) => :of_rest(fraction)
    :remainder => :remainder
  }
}

// A relative may have just one ruling of these kinds.
pub fn Ruling.is_fraction(self) -> Bool { self is :plain(_) | :of_rest(_) | :best_of(_) }

pub fn Ruling.is_share(self) -> Bool { @is_fraction() or self is :remainder }

pub fn Ruling.lists_remainder(self) -> Bool {
  self is :best_of(options) and options.has(:remainder)
}

// The teacher's own words, for citing the rule.
pub data Wording { who: Text = "", ruling: Text = "", condition: Text = "", source: Text = "" }

// A test of how many of these relatives the family has between them.
pub data Condition { names: List<Text>, bound: Bound }
pub type Bound = at_least(Size) | at_most(Size) | exactly(Size)

spec fn Condition.is_met_by(self, family: [Member]) -> Bool {
  count = family.sum(member => if @names.has(member.name) { member.count } else { 0 })
  match @bound {
    :at_least(n) => count >= n
    :at_most(n) => count <= n
    :exactly(n) => count == n
  }
}

pub spec fn Rule.is_met_by(self, family: [Member]) -> Bool {
  every condition in @conditions { condition.is_met_by(family) }
}

pub fn Condition.holds(self, family: [Member]) -> Bool {
  claim result == @is_met_by(family)

  count = family.filter(member => @names.has(member.name)).sum(member => member.count)
  match @bound {
    :at_least(n) => count >= n
    :at_most(n) => count <= n
    :exactly(n) => count == n
  }
}

// Conditions look at the whole family, including those who are excluded. So no rule depends on
// another, and their order doesn't matter.
pub fn Rule.fits(self, family: [Member]) -> Bool {
  claim result == @is_met_by(family)

  @conditions.all(condition => condition.holds(family))
}

pub fn Rule.is_about(self, name: Str) -> Bool { @named.any(named => named.name == name) }

// This is 0 for someone whom the rule doesn't name.
pub spec fn Rule.weight_of(self, name: Str) -> Int {
  claim result >= 0 and (result > 0) == @is_about(name)

  @named.first_where(named => named.name == name)?.weight else 0
}
