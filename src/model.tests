// Compares the program with a plain model on random tables. The model gives each person a fraction
// directly, with no base or parts, and shares no code with the program.
import random
import ./classroom { abc_rules, random_family, sample }
import ./rules { Member, Rule }
import ./working { Outcome, work_out }

const names = ["a", "b", "c"]
const outsiders = ["treasury", "the poor"]

type Kind =
  | excluded
  | twelfths(Int)
  | twelfths_of_rest(Int)
  | remainder
  | best_of(List<Kind>)
  | reduced
  | increased
  | surplus(Size)
  | refer

// A weight of 0 leaves that relative out. The row applies if there are `low` to `high` of
// `counted`.
type Row { kind: Kind, weights: List<Int>, counted: Size, low: Int, high: Int }

type Ratio { over: Int, under: Int }

fn ratio(over: Int, under: Int) -> Ratio {
  Ratio { over: over / over.gcd(under), under: under / over.gcd(under) }
}

fn Ratio.plus(self, other: Ratio) -> Ratio {
  ratio(@over * other.under + other.over * @under, @under * other.under)
}

fn Ratio.times(self, other: Ratio) -> Ratio { ratio(@over * other.over, @under * other.under) }

const nothing = ratio(0, 1)

// This is below zero if they add up to more than one.
fn one_minus(amounts: [Ratio]) -> Ratio {
  var left = ratio(1, 1)
  for amount in amounts { left = left.plus(ratio(-amount.over, amount.under)) }
  left
}

fn left_after(amounts: [Ratio]) -> Ratio {
  if one_minus(amounts).over > 0 { one_minus(amounts) } else { nothing }
}

// A row that applies, and what fraction of it goes to one person of each kind.
type Grant { kind: Kind, cuts: List<Ratio> }

fn Grant.reaches(self, who: Size) -> Bool { @cuts[who].over > 0 }

fn grants(rows: [Row], counts: [Int]) -> List<Grant> {
  var found = List<Grant>()
  for row in rows {
    weights = List.filled_by(3, who => if counts[who] > 0 { row.weights[who] } else { 0 })
    heads = [0, 1, 2].sum(who => weights[who] * counts[who])
    if heads > 0 {
      found.push_unique(Grant { kind: row.kind, cuts: weights.map(weight => ratio(weight, heads)) })
    }
  }

  found
}

// Returns each grant's fraction of the estate, before any adjustment.
fn amounts_of(fixed: [Grant]) -> List<Ratio> {
  plain = fixed.map(grant => if grant.kind is :twelfths(n) { ratio(n, 12) } else { nothing })
  List.filled_by(fixed.size, at => {
    :twelfths_of_rest(n) = fixed[at].kind else return plain[at]
    ratio(n, 12).times(left_after(plain))
  })
}

// Tries each option in turn, and sees what one person would get by it.
fn best_option(
  options: [Kind],
  choice: Grant,
  who: Size,
  fixed: [Grant],
  remainders: [Grant],
) -> Kind {
  gains = options.map(kind => {
    if kind is :remainder {
      return left_after(amounts_of(fixed)).times(remainders[0].cuts[who])
    }

    amounts_of([Grant { ..choice, kind }] + fixed)[0].times(choice.cuts[who])
  })

  at = gains.find_where(
    gain => gains.all(other => gain.over * other.under >= other.over * gain.under)
  )
  options[at else panic("one is greatest")]
}

// Returns what one a, one b, one c and each outsider get, or none if the case is for the teacher.
fn model(all_rows: [Row], counts: [Int]) -> List<Ratio>? {
  rows = all_rows.filter(row => row.low <= counts[row.counted] <= row.high)
  heirs = List.filled_by(3, who => {
    if rows.any(row => row.kind is :excluded and row.weights[who] > 0) { 0 } else { counts[who] }
  })

  given = grants(rows, heirs)
  var fixed = given.filter(grant => grant.kind is :twelfths(_) | :twelfths_of_rest(_) | :best_of(_))
  var remainders = given.filter(grant => grant.kind is :remainder)
  if heirs.sum() == 0 or remainders.size > 1 or given.any(grant => grant.kind is :refer) {
    return none
  }

  for who in 0..3 {
    if fixed.count(grant => grant.reaches(who)) > 1 { return none }
    if heirs[who] > 0 and not (fixed + remainders).any(grant => grant.reaches(who)) { return none }
  }

  if fixed.find_where(grant => grant.kind is :best_of(_)) is some(at) {
    choice = fixed.remove(at)
    if fixed.any(grant => grant.kind is :best_of(_)) { return none }
    :best_of(options) = choice.kind else panic("it's a choice")
    who = [0, 1, 2].find_where(one => choice.reaches(one)) else panic("a grant has a taker")
    if options.has(:remainder) and not remainders.any(grant => grant.reaches(who)) { return none }

    best = best_option(options, choice, who, fixed, remainders)
    if best is not :remainder { fixed.push(Grant { ..choice, kind: best }) }
    if best is not :remainder and options.has(:remainder) {
      others = List.filled_by(3, one => if one == who { 0 } else { heirs[one] })
      remainders = grants(rows, others).filter(grant => grant.kind is :remainder)
    }
  }

  var amounts = amounts_of(fixed), shares = List.filled(5, nothing)
  left = one_minus(amounts)
  if not remainders.is_empty() { amounts.push(left_after(amounts)) }
  if left.over < 0 or (left.over > 0 and remainders.is_empty()) {
    held = List.filled_by(fixed.size, at => at).filter(at => amounts[at] != nothing)
    holders = List.filled_by(3, who => if held.any(at => fixed[at].reaches(who)) { 1 } else { 0 })
    wanted: Kind = if left.over < 0 { :reduced } else { :increased }
    ways = grants(rows, holders).filter(grant => grant.kind == wanted)
    claimants = [0, 1].filter(outsider => rows.any(row => row.kind == :surplus(outsider)))
    if left.over > 0 and not claimants.is_empty() {
      if ways.size + claimants.size > 1 { return none }
      shares[3 + claimants[0]] = left
    } else {
      [way] = ways else return none
      amounts = try spread(left, fixed, amounts, way) + remainders.map(_ => nothing)
    }
  }

  for at, grant in fixed + remainders {
    for who, cut in grant.cuts { shares[who] = shares[who].plus(amounts[at].times(cut)) }
  }

  shares
}

// Spreads a gain or a loss over the fractions that `way` reaches.
fn spread(gain: Ratio, fixed: [Grant], amounts: [Ratio], way: Grant) -> List<Ratio>? {
  is_hit = fixed.map(grant => [0, 1, 2].any(who => grant.reaches(who) and way.reaches(who)))
  var asked = nothing
  for at, grant in fixed {
    if not is_hit[at] or amounts[at] == nothing { continue }
    if [0, 1, 2].any(who => grant.reaches(who) and not way.reaches(who)) { return none }
    asked = asked.plus(amounts[at])
  }

  if asked.plus(gain).over <= 0 { return none }
  scale = asked.plus(gain).times(ratio(asked.under, asked.over))
  List.filled_by(fixed.size, at => if is_hit[at] { amounts[at].times(scale) } else { amounts[at] })
}

fn random_plain_kind(edit rng: random.Rng) -> Kind {
  match rng.below(30) {
    0 => :refer
    1..=2 => :excluded
    3..=6 => :remainder
    7..=11 => :reduced
    12..=15 => :increased
    16..=17 => :surplus(rng.below(2))
    else => :twelfths(1 + rng.below(12))
  }
}

fn random_share(edit rng: random.Rng) -> Kind {
  n = [2, 3, 4, 6, 8, 12][rng.below(6)]
  [Kind.twelfths(n), :twelfths_of_rest(n), :remainder][rng.below(3)]
}

fn random_choice(edit rng: random.Rng) -> Kind {
  count = 2 + rng.below(3)
  var options = List<Kind>()
  while options.size < count { options.push_unique(random_share(edit rng)) }
  :best_of(options)
}

fn random_row(kind: Kind, edit rng: random.Rng) -> Row {
  top_weight = if kind is :twelfths(_) | :twelfths_of_rest(_) | :remainder { 3 } else { 1 }
  var weights = List.filled(3, 0)
  for _ in 0..=rng.below(3) { weights[rng.below(3)] = 1 + rng.below(top_weight) }
  Row { kind, weights, counted: rng.below(3), low: rng.below(2), high: 1 + rng.below(8) }
}

fn Kind.written(self) -> Text {
  match self {
    :twelfths(n) => "{n}/12"
    :twelfths_of_rest(n) => "{n}/12 of the rest"
    :best_of(options) => "best of {options.map(option => option.written()).join(", ")}"
    :surplus(_) => "surplus"
    else => "{self}"
  }
}

fn Row.written(self, label: Int) -> Text {
  named = [0, 1, 2].filter(who => @weights[who] > 0).map(who => {
    weight: Text = if @kind is :best_of(_) { "" } else { " x{@weights[who]}" }
    "{names[who]}{weight}"
  })

  who: Text = if @kind is :surplus(outsider) { outsiders[outsider] } else { named.join(", ") }
  "{label} | {who} | {@kind.written()} | at least {@low} {names[@counted]} and at most {@high} {names[@counted]}"
}

fn compare_with_model(rows: [Row], counts: [Int]) -> Ending {
  lines = List.filled_by(rows.size, at => rows[at].written(at))
  rules = abc_rules([lines.join("\n")])
  family = [0, 1, 2]
    .filter(who => counts[who] > 0)
    .map(who => Member { name: names[who], count: counts[who] })
  outcome = work_out(rules, family).outcome
  :solved(solution) = outcome else {
    expect model(rows, counts) is none
    return ending_of(outcome)
  }

  denominator = solution.division.denominator.decimal().to_int() else panic("it's small")
  fractions = ["a", "b", "c", "treasury", "the poor"].map(name => {
    share = solution.division.shares.first_where(one => one.name == name) else return ratio(0, 1)
    ratio(share.parts_each.decimal().to_int() else panic("it's small"), denominator)
  })

  expect model(rows, counts) == fractions
  ending_of(outcome)
}

type Ending =
  | whole
  | reduced
  | increased
  | surplus
  | no_heirs
  | reserved
  | heir_left_out
  | rival_awards
  | no_adjustment
  | rival_surpluses
  | rival_adjustments
  | sharers_divided
  | nothing_left
  | two_choices
  | no_remainder

fn ending_of(outcome: Outcome) -> Ending {
  match outcome {
    :solved(solution) => match solution.adjustment?.rule.ruling {
      none => :whole
      some(:reduced) => :reduced
      some(:increased) => :increased
      else => :surplus
    }
    :unassigned(:no_heirs) => :no_heirs
    :unassigned(:by_rule(_)) => :reserved
    :unassigned(:no_rule_for(_)) => :heir_left_out
    :unassigned(:disagreement(_, _)) => :rival_awards
    :unassigned(:two_choices(_, _)) => :two_choices
    :unassigned(:no_remainder(_)) => :no_remainder
    :unadjusted(_, :no_rule) => :no_adjustment
    :unadjusted(_, :disagreement(Rule { ruling: :surplus, .. }, _)) => :rival_surpluses
    :unadjusted(_, :disagreement(_, _)) => :rival_adjustments
    :unadjusted(_, :divides_sharers(_, _)) => :sharers_divided
    :unadjusted(_, :leaves_nothing(_)) => :nothing_left
  }
}

test "random tables give the model's shares, and its referrals" {
  var rng = random.new(1), endings = Map<Ending, Int>()
  for _ in 0..10_000 {
    rows = List.filled_by(2 + rng.below(5), _ => random_row(random_plain_kind(edit rng), edit rng))
    endings.increment(compare_with_model(rows, List.filled_by(3, _ => rng.below(4))))
  }

  for ending in [Ending.whole, :reduced, :increased, :surplus, :heir_left_out] {
    expect (endings.get(ending) else 0) >= 20
  }

  // Even the rarest kind of referral has come up, except those that need a choice.
  expect Ending.all.filter(ending => not endings.has(ending)) == [:two_choices, :no_remainder]
}

// Most relatives get a share of their own, so that few of these tables are referred at once.
fn random_rich_table(edit rng: random.Rng) -> List<Row> {
  var rows = List.filled_by(rng.below(3), _ => random_row(random_plain_kind(edit rng), edit rng))
  below_one: Kind = if rng.below(3) == 0 { :surplus(0) } else { :increased }
  for kind in [random_share(edit rng), :remainder, :reduced, below_one] {
    if rng.below(2) == 0 { rows.push(random_row(kind, edit rng)) }
  }

  for who in 0..3 {
    if rng.below(4) == 0 { continue }
    kind = if rng.below(3) == 0 { random_choice(edit rng) } else { random_share(edit rng) }
    weights = List.filled_by(3, other => if other == who { 1 } else { 0 })
    rows.push(Row { kind, weights, counted: who, low: 0, high: 3 })
  }

  rows
}

test "tables with the rest and choices give the model's shares, with their rules in any order" {
  var rng = random.new(10), endings = Map<Ending, Int>()
  for _ in 0..10_000 {
    var rows = random_rich_table(edit rng)
    counts = List.filled_by(3, _ => rng.below(4))
    endings.increment(compare_with_model(rows, counts))
    expected = model(rows, counts)
    rng.shuffle(edit rows)
    _ = compare_with_model(rows, counts)
    expect model(rows, counts) == expected
  }

  for ending in [Ending.whole, :reduced, :increased, :surplus, :two_choices, :no_remainder] {
    expect (endings.get(ending) else 0) >= 20
  }
}

test "the sample table refers only the cases that it means to" {
  var rng = random.new(2)
  for _ in 0..10_000 {
    family = random_family(edit rng)
    match work_out(sample.rules, family).outcome {
      :solved(_) | :unassigned(:by_rule(_) | :no_rule_for(["mother's brother"])) => {}
      :unassigned(_) => expect family.is_empty()
      :unadjusted(_, _) => expect family is [Member { name: "husband" | "wife", .. }]
    }
  }
}

fn count_of(family: [Member], kinds: [Str]) -> Int {
  family.filter(member => kinds.has(member.name)).sum(member => member.count)
}

test "the sample's grandfather has a choice exactly when he inherits beside siblings" {
  var rng = random.new(12), chosen = 0
  for _ in 0..10_000 {
    family = random_family(edit rng)
    full = count_of(family, ["full brother", "full sister"])
    paternal = count_of(family, ["paternal brother", "paternal sister"])
    has_siblings = count_of(family, ["father's father"]) > 0
      and full + paternal > 0
      and count_of(family, ["father", "son", "son's son"]) == 0
    working = work_out(sample.rules, family)
    if has_siblings and full > 0 and paternal > 0 {
      expect working.outcome is :unassigned(:by_rule(_))
    } else if working.outcome is :unassigned(:by_rule(rule)) {
      expect rule.id != "T2"
    } else {
      expect (working.choice is not none) == has_siblings
      if not has_siblings { continue }
      chosen += 1
      :solved(solution) = working.outcome else panic("the case isn't reserved")
      for portion in solution.base.portions {
        has_sister =
          portion.award.includes("full sister") or portion.award.includes("paternal sister")
        expect not has_sister or portion.award.ruling is :remainder
      }
    }
  }

  expect chosen >= 200
}
