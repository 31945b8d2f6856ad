// Writes out step 5: what each portion needs to divide among its heads, and the new denominator.
import ../division { heads, needed_multiplier }
import ../entries { Entry, list_in_words }
import ../exact { gcd, nat }
import ../parts { Portion }
import ../working { Solution }
import ./phrases { addition, in_parts, portion_name, times }

pub fn explain_enlargement(solution: Solution) -> List<Entry> {
  before = solution.adjusted()
  after = solution.enlargement.split
  multiplier = solution.enlargement.multiplier
  needs = before.portions.map(needed_multiplier).filter(need => need != nat(1))
  shared = before.portions.filter(
    portion => heads(portion.award.takers) != nat(1) and not portion.parts.is_zero()
  )
  conclusion = if needs.is_empty() {
    Entry {
      subject: "Denominator",
      finding: "stays at {before.denominator}, as everyone has whole parts",
    }
  } else {
    var reasons: List<Text> = ["The parts are multiplied too, and become {addition(after)}."]
    if needs.size > 1 {
      reasons.insert(
        0,
        "{multiplier} is the least common multiple of {list_in_words(needs.map(need => need.decimal()))}.",
      )
    }

    Entry {
      subject: "Denominator",
      finding: "{before.denominator} × {multiplier} = {after.denominator}",
      reasons,
    }
  }

  shared.map(explain_heads) + [conclusion]
}

fn explain_heads(portion: Portion) -> Entry {
  takers = portion.award.takers
  head_count = heads(takers)
  need = needed_multiplier(portion)
  var reasons = List<Text>()
  if takers.size > 1 {
    terms = takers.map(taker => times(taker.count, nat(taker.weight)))
    reasons.push("The heads are {terms.join(" + ")} = {head_count}.")
  }

  if need == head_count {
    reasons.push("{portion.parts} and {head_count} have no common factor.")
  } else if need != nat(1) {
    factor = gcd(portion.parts, head_count)
    reasons.push("Both divide by {factor}, and {head_count} ÷ {factor} = {need}.")
  }

  verdict: Text = if need == nat(1) { "comes out whole" } else { "needs × {need}" }
  Entry {
    subject: portion_name(portion),
    finding: "sharing {in_parts(portion.parts)} among {head_count} heads {verdict}",
    reasons,
  }
}
