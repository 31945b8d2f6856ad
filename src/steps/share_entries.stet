// Writes out step 6: what each person gets, in money too if the estate has a value.
import big { Nat }
import ../division { Division, Share }
import ../entries { Entry }
import ../exact { Fraction }
import ../money { Money, Payment, Value }
import ../parts { Split }
import ./phrases { in_parts, times }

pub fn explain_division(division: Division, base: Split) -> List<Entry> {
  division.shares.map(share => explain_share(share, division.denominator, base))
    + [add_up_parts(division)]
}

// Says all that `explain_division` does, with the money beside it.
pub fn explain_payout(division: Division, base: Split, value: Value) -> List<Entry> {
  // Each share keeps its fraction and its parts, word for word, and ends with its own amount.
  claim every at, payment in money.pay_out(division, value).payments {
    result.get(at) is some(entry)
      and entry.subject == payment.share.name
      and entry.finding.starts_with(
        explain_share(payment.share, division.denominator, base).finding
      )
      and (payment.share.parts_each.is_zero() or entry.finding.ends_with(" {payment.amount}"))
  }

  payout = money.pay_out(division, value)
  var written =
    payout.payments.map(payment => explain_payment(payment, division.denominator, base, value))
  var terms = payout.payments.map(payment => times(payment.share.count, payment.amount))
  if payout.left_over != 0 {
    written.push(explain_left_over(payout.left_over, value))
    terms.push("{payout.left_over} left over")
  }

  var sum = add_up_parts(division)
  sum.finding.add("; in money, {terms.join(" + ")} = {value}")
  written + [sum]
}

fn explain_share(share: Share, denominator: Nat, base: Split) -> Entry {
  fraction = Fraction.new(share.parts_each, denominator)
  finding: Text = if share.parts_each.is_zero() {
    draws_on_rest = base.portions.any(
      portion => portion.award.ruling is :of_rest(_) and portion.award.includes(share.name)
    )
    "nothing, as no {if draws_on_rest { "rest" } else { "remainder" }} is left"
  } else if share.count == 1 {
    "{fraction}, or {in_parts(share.parts_each)} of {denominator}"
  } else {
    "{fraction}, or {in_parts(share.parts_each)} of {denominator}, to each of {share.count}"
  }

  Entry { subject: share.name, finding }
}

fn explain_payment(payment: Payment, denominator: Nat, base: Split, value: Value) -> Entry {
  Payment { share, amount, is_rounded } = payment
  entry = explain_share(share, denominator, base)
  if share.parts_each.is_zero() { return entry }
  fraction = Fraction.new(share.parts_each, denominator)
  Entry {
    ..entry,
    finding: "{entry.finding}; {if share.count == 1 { "gets" } else { "each gets" }} {amount}",
    reasons: ["{value} × {fraction} {if is_rounded { "rounds down to" } else { "=" }} {amount}"],
  }
}

fn explain_left_over(left_over: Money, value: Value) -> Entry {
  Entry {
    subject: "Left over",
    finding: "{left_over}, for the teacher to decide",
    reasons: [
      "{value} − {value - left_over} = {left_over}",
      "The smallest coin is 0.01, and no rule says who takes what rounding down leaves.",
    ],
  }
}

fn add_up_parts(division: Division) -> Entry {
  terms = division.shares.map(share => times(share.count, share.parts_each))
  finding = "{terms.join(" + ")} = {in_parts(division.denominator)}, the whole estate"
  Entry { subject: "Total", finding }
}
