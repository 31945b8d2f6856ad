// Writes out step 6: what each person gets, in money too if the estate has a value.
import ../division { Division, Share }
import ../entries { Entry }
import ../exact { Fraction }
import ../money { Payment, Payout, Value }
import ../parts { Split }
import ./phrases { in_parts, times }

pub fn explain_shares(division: Division, base: Split, value: Value?) -> List<Entry> {
  // With a value, each share keeps its fraction and its parts, word for word, and ends with its own
  // amount.
  claim if value is some(entered) {
    every at, payment in money.pay_out(division, entered).payments {
      result.get(at) is some(entry)
        and entry.subject == payment.share.name
        and entry.finding.starts_with(explain_share(division, at, base, none).finding)
        and (payment.share.parts_each.is_zero() or entry.finding.ends_with(" {payment.amount}"))
    }
  }

  payout = value.map(entered => money.pay_out(division, entered))
  var written =
    List.filled_by(division.shares.size, at => explain_share(division, at, base, payout))
  if payout is some(paid) and paid.left_over != 0 { written.push(explain_left_over(paid)) }
  written + [add_up(division, payout)]
}

fn explain_share(division: Division, at: Size, base: Split, payout: Payout?) -> Entry {
  Share { name, count, parts_each } = division.shares[at]
  if parts_each.is_zero() { return explain_empty_share(name, base) }

  fraction = Fraction.new(parts_each, division.denominator)
  to_each: Text = if count == 1 { "" } else { ", to each of {count}" }
  finding = "{fraction}, or {in_parts(parts_each)} of {division.denominator}{to_each}"
  paid = payout else return Entry { subject: name, finding }

  Payment { amount, is_rounded, .. } = paid.payments[at]
  Entry {
    subject: name,
    finding: "{finding}; {if count == 1 { "gets" } else { "each gets" }} {amount}",
    reasons: [
      "{paid.value} × {fraction} {if is_rounded { "rounds down to" } else { "=" }} {amount}",
    ],
  }
}

fn explain_empty_share(name: Str, base: Split) -> Entry {
  draws_on_rest = base.portions.any(
    portion => portion.award.ruling is :of_rest(_) and portion.award.includes(name)
  )
  finding = "nothing, as no {if draws_on_rest { "rest" } else { "remainder" }} is left"
  Entry { subject: name, finding }
}

fn explain_left_over(payout: Payout) -> Entry {
  Payout { value, left_over, .. } = payout
  Entry {
    subject: "Left over",
    finding: "{left_over}, for the teacher to decide",
    reasons: [
      "{value} − {value - left_over} = {left_over}",
      "The smallest coin is 0.01, and no rule says who takes what rounding down leaves.",
    ],
  }
}

fn add_up(division: Division, payout: Payout?) -> Entry {
  terms = division.shares.map(share => times(share.count, share.parts_each))
  var finding = "{terms.join(" + ")} = {in_parts(division.denominator)}, the whole estate"
  if payout is some(paid) {
    var amounts = paid.payments.map(payment => times(payment.share.count, payment.amount))
    if paid.left_over != 0 { amounts.push("{paid.left_over} left over") }
    finding.add("; in money, {amounts.join(" + ")} = {paid.value}")
  }

  Entry { subject: "Total", finding }
}
