// The end of step 2: finding the best option for an heir who has a choice.
import ./awards { Award, Taker, are_takers_of }
import ./division { head_count, heads }
import ./exact { Fraction, ratio_of_product }
import ./parts {
  Portion, Split, find_base, one_more_award, plain_fractions, remainder_is_not_plain, rest_after,
  same_rest,
}
import ./rules { Member, Option }

// `worth` is the fraction of the estate that the heir would get by it, before any adjustment.
pub data Appraisal { option: Option, worth: Fraction }

// `others` is how the estate would be split if the heir took no fraction, and `rest` is its rest.
pub data Choice {
  award: Award,
  others: Split,
  rest: Fraction,
  options: List<Appraisal>,
  winner: Size,
} where winner < options.size

pub fn Choice.best(self) -> read Appraisal { @options[@winner] }

// Returns none if nobody has a choice. A case with two has already been referred.
pub fn choose(awards: [Award]) -> Choice? {
  claim (result is none) == every award in awards { award.ruling is not :best_of(_) }
  claim if result is some(choice) {
    awards.has(choice.award)
      and choice.other_awards() == awards.filter(award => award.ruling is not :best_of(_))
      and choice.is_fair()
  }

  award = try awards.first_where(one => one.ruling is :best_of(_))
  :best_of(listed) = award.ruling else panic("it was found by its ruling")
  other_awards = awards.filter(one => one.ruling is not :best_of(_))
  others = find_base(other_awards)
  rest = rest_after(other_awards)
  options = listed.map(option => appraise(option, award, others, rest))
  Choice { award, others, rest, winner: first_greatest(options), options }
}

pub spec fn Choice.other_awards(self) -> [Award] { @others.portions.map(portion => portion.award) }

// Each listed option has its true worth, and the winner is the first of the greatest.
pub spec fn Choice.is_fair(self) -> Bool {
  @award.ruling is :best_of(listed)
    and @options.map(appraisal => appraisal.option) == listed
    and @others.is_exact()
    and @rest.is_ratio(@others.rest_parts(), @others.denominator.value())
    and is_first_greatest(@options, @winner)
    and every appraisal in @options { appraisal.is_true(@award, @others, @rest) }
}

spec fn Appraisal.is_true(self, choice: Award, others: Split, rest: Fraction) -> Bool {
  match @option {
    :plain(fraction) => @worth == fraction
    :of_rest(fraction) => @worth.is_product(fraction, rest)
    :remainder => any portion in others.portions {
      portion.award.ruling is :remainder and is_own_part(@worth, choice, portion, others)
    }
  }
}

// Those who have the choice get this fraction of the estate from a portion that's shared by heads.
spec fn is_own_part(worth: Fraction, choice: Award, portion: Portion, split: Split) -> Bool {
  takers = portion.award.takers
  worth.is_ratio(
    portion.parts.value() * head_count(takers.filter(taker => choice.rule.is_about(taker.name))),
    split.denominator.value() * head_count(takers),
  )
}

spec fn is_first_greatest(options: [Appraisal], winner: Int) -> Bool {
  0 <= winner < options.size and every at, appraisal in options {
    if at < winner {
      options[winner].worth.exceeds(appraisal.worth)
    } else {
      not appraisal.worth.exceeds(options[winner].worth)
    }
  }
}

fn appraise(option: Option, choice: Award, others: Split, rest: Fraction) -> Appraisal {
  claim result.option == option and result.is_true(choice, others, rest)

  worth = match option {
    :plain(fraction) => fraction
    :of_rest(fraction) => fraction.mul(rest)
    :remainder => {
      Portion { award, parts } = remainder_in(others)
      Fraction.new(
        parts.mul(heads(own_takers(choice, award))),
        others.denominator.mul(heads(award.takers)),
      )
    }
  }

  Appraisal { option, worth }
}

pub fn remainder_in(split: Split) -> read Portion {
  split.portions.first_where(portion => portion.award.ruling is :remainder)
    else panic("a choice of a remainder that no rule gives is referred")
}

// Returns those of the remainder's takers who have the choice.
pub fn own_takers(choice: Award, remainder: Award) -> List<Taker> {
  remainder.takers.filter(taker => choice.rule.is_about(taker.name))
}

fn first_greatest(options: [Appraisal]) -> Size {
  proved require options.size > 0
  claim is_first_greatest(options, result)

  var winner = 0
  for at in 1..options.size {
    invariant is_first_greatest(options[..at], winner)

    if options[at].worth.is_above(options[winner].worth) { winner = at }
  }

  winner
}

// Returns the base once the best option is taken.
pub fn Choice.base(self, heirs: [Member]) -> Split {
  proved require @is_fair()
  proved require every award in @other_awards() { award.ruling is not :best_of(_) }
  proved require every award in @other_awards() { award.ruling == award.rule.ruling }
  claim result.is_exact() and @is_paid_in(result)
  claim @leads_to(result.portions.map(portion => portion.award), heirs)

  if @best().option is :remainder { return @others }
  base = find_base(@awards_with_fraction(heirs))
  proof winner_is_paid(self, base)
  base
}

// The heir gets just what the best option was said to be worth.
pub spec fn Choice.is_paid_in(self, base: Split) -> Bool {
  Appraisal { option, worth } = @options[@winner]
  any portion in base.portions {
    if option is :remainder {
      portion.award.ruling is :remainder and is_own_part(worth, @award, portion, base)
    } else {
      portion.award == @won() and worth.is_ratio(portion.parts.value(), base.denominator.value())
    }
  }
}

// The other awards stand, except that a remainder that lost is shared without the heir.
pub spec fn Choice.leads_to(self, given: [Award], heirs: [Member]) -> Bool {
  others = @other_awards()
  if @options[@winner].option is :remainder { return given == others }
  if not @award.ruling.lists_remainder() { return given == others + [@won()] }

  fractions = others.filter(award => award.ruling is not :remainder) + [@won()]
  other_heirs = heirs.filter(heir => not @award.rule.is_about(heir.name))
  fractions.is_prefix_of(given) and any lost in others {
    lost.ruling is :remainder and match given[fractions.size..] {
      [] => every heir in other_heirs { not lost.rule.is_about(heir.name) }
      [shared] => shared.rule == lost.rule
        and shared.ruling == lost.rule.ruling
        and are_takers_of(shared.takers, lost.rule, other_heirs)
      else => false
    }
  }
}

fn Choice.won(self) -> Award { Award { ..@award, ruling: @best().option.ruling() } }

fn Choice.awards_with_fraction(self, heirs: [Member]) -> List<Award> {
  proved require @options[@winner].option is not :remainder
  proved require every award in @other_awards() { award.ruling == award.rule.ruling }
  claim @leads_to(result, heirs) and result.has(@won())
  claim if @options[@winner].option is :of_rest(_) {
    plain_fractions(result) == plain_fractions(@other_awards())
  }

  others = @others.awards()
  if not @award.ruling.lists_remainder() { return others + [@won()] }

  fractions = others.filter(award => award.ruling is not :remainder) + [@won()]
  proof remainder_is_not_plain(others)
  proof one_more_award(others.filter(award => award.ruling is not :remainder), @won())
  other_heirs = heirs.filter(heir => not @award.rule.is_about(heir.name))
  remainder = Award.among(other_heirs, remainder_in(@others).award.rule) else return fractions
  proof one_more_award(fractions, remainder)
  fractions + [remainder]
}

// A fraction of the rest that wins leaves the rest as it was when that option was appraised.
proof fn winner_is_paid(choice: Choice, base: Split) {
  spec best = choice.options[choice.winner]

  require choice.is_fair(), base.is_exact(), best.option is not :remainder

  spec given = base.portions.map(portion => portion.award)

  require given.has(choice.won())
  require if best.option is :of_rest(_) {
    plain_fractions(given) == plain_fractions(choice.other_awards())
  }

  claim choice.is_paid_in(base)

  :of_rest(fraction) = best.option else return
  portion = base.portions.first_where(one => one.award == choice.won()) else return
  same_rest(choice.rest, choice.others, base)
  ratio_of_product(
    best.worth,
    fraction,
    choice.rest,
    portion.parts.value(),
    base.rest_parts(),
    base.denominator.value(),
  )
}
