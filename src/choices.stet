// The end of step 2: finding the best option for an heir who has a choice.
import ./awards { Award, Taker }
import ./division { heads }
import ./exact { Fraction }
import ./parts { Portion, Split, find_base, rest_after }
import ./rules { Member, Option }

// `worth` is the fraction of the estate that the heir would get by it, before any adjustment.
pub data Valued { option: Option, worth: Fraction }

// `others` is how the estate would be split if the heir took no fraction.
pub data Choice { award: Award, others: Split, options: List<Valued>, winner: Size }
  where winner < options.size

pub fn Choice.best(self) -> read Valued { @options[@winner] }

// Returns none if nobody has a choice. A case with two has already been referred.
pub fn choose(awards: [Award]) -> Choice? {
  award = try awards.first_where(one => one.ruling is :best_of(_))
  :best_of(listed) = award.ruling else panic("it was found by its ruling")
  others = find_base(awards.filter(one => one.ruling is not :best_of(_)))
  rest = rest_after(others.awards())
  options = listed.map(option => {
    worth = match option {
      :fixed(fraction) => fraction
      :of_rest(fraction) => fraction.mul(rest)
      :remainder => {
        remainder = remainder_in(others)
        others.fraction(remainder.parts).mul(own_part(award, remainder.award))
      }
    }

    Valued { option, worth }
  })

  Choice { award, others, winner: first_greatest(options), options }
}

pub fn remainder_in(split: Split) -> read Portion {
  split.portions.first_where(portion => portion.award.ruling is :remainder)
    else panic("a choice of a remainder that no rule gives is referred")
}

// Returns the fraction of the remainder that goes to those who have the choice.
pub fn own_part(choice: Award, remainder: Award) -> Fraction {
  Fraction.new(heads(own_takers(choice, remainder)), heads(remainder.takers))
}

pub fn own_takers(choice: Award, remainder: Award) -> List<Taker> {
  remainder.takers.filter(taker => choice.rule.is_about(taker.name))
}

fn first_greatest(options: [Valued]) -> Size {
  var winner = 0
  for at, valued in options {
    if valued.worth.is_above(options[winner].worth) { winner = at }
  }

  winner
}

// Returns everyone's awards once the best option is taken.
pub fn Choice.awards(self, heirs: [Member]) -> List<Award> {
  others = @others.awards()
  if @best().option is :remainder { return others }
  won = Award { ..@award, ruling: @best().option.ruling() }
  if not @award.ruling.lists_remainder() { return others + [won] }

  fractions = others.filter(award => award.ruling is not :remainder) + [won]
  other_heirs = heirs.filter(heir => not @award.rule.is_about(heir.name))
  remainder = Award.among(other_heirs, remainder_in(@others).award.rule) else return fractions
  fractions + [remainder]
}
