// Steps 5 and 6: enlarging the denominator until everyone has whole parts, and handing them out.
import big { Nat }
import ./awards { Taker }
import ./exact { divide, divides, divides_product, least_common_multiple, missing_factor, nat }
import ./parts { Portion, Split, sum_of, sum_when_scaled }
import ./rules { Count }

pub data Enlargement { multiplier: Nat, split: Split }

// Each of `count` people gets `parts_each` parts.
pub data Share { name: Text, count: Count, parts_each: Nat }

pub type Division { pub readonly denominator: Nat, pub readonly shares: List<Share> }
  // A completed division adds up to exactly the whole estate.
  claim @denominator.value() > 0 and handed_out(@shares) == @denominator.value()

pub spec fn handed_out(shares: [Share]) -> Int {
  shares.sum(share => share.count * share.parts_each.value())
}

// A portion is shared equally by heads. Someone of weight 2 counts as two heads.
pub spec fn head_count(takers: [Taker]) -> Int {
  claim result >= takers.size

  takers.sum(taker => taker.count * taker.weight)
}

pub spec fn divides_among_heads(portion: Portion) -> Bool {
  divides(head_count(portion.award.takers), portion.parts.value())
}

pub fn heads(takers: [Taker]) -> Nat {
  claim result.value() == head_count(takers)

  var sum = nat(0)
  for taker in takers { sum = sum.add(nat(taker.count).mul(nat(taker.weight))) }
  sum
}

// Returns the least number to multiply the portion by, so that it divides among its heads.
pub fn needed_multiplier(portion: Portion) -> Nat {
  claim result.value() > 0
  claim divides(head_count(portion.award.takers), portion.parts.value() * result.value())

  missing_factor(portion.parts, heads(portion.award.takers))
}

pub fn enlarge(split: Split) -> Enlargement {
  // Enlarging the denominator changes nobody's fraction of the estate.
  claim result.split.is_equivalent_to(split)
  claim if split.is_whole() { result.split.is_whole() }

  // It's enlarged enough for everyone to have whole parts.
  claim every portion in result.split.portions { divides_among_heads(portion) }

  multiplier = least_common_multiple(split.portions.map(needed_multiplier))
  portions =
    split.portions.map(portion => Portion { ..portion, parts: portion.parts.mul(multiplier) })
  proof sum_when_scaled(split.portions, portions, _ => true, multiplier.value(), 0)
  prove every at, portion in split.portions { divides_among_heads(portions[at]) } by {
    need = needed_multiplier(portion).value()
    prove divides(need, multiplier.value())
    prove portion.parts.value() * need * (multiplier.value() / need) == portions[at].parts.value()
    divides_product(
      head_count(portion.award.takers),
      portion.parts.value() * need,
      multiplier.value() / need,
    )
  }

  Enlargement {
    multiplier,
    split: Split { denominator: split.denominator.mul(multiplier), portions },
  }
}

pub fn hand_out(split: Split) -> Division {
  proved require split.is_whole()
  proved require every portion in split.portions { divides_among_heads(portion) }
  claim result.denominator == split.denominator

  // Those who have a share are exactly those who had an award.
  claim every name: Text {
    has_share(result.shares, name) == split.portions.any(portion => portion.award.includes(name))
  }

  var shares = List<Share>()
  for at, portion in split.portions {
    invariant handed_out(shares) == sum_of(split.portions[..at])
    invariant every name: Text {
      has_share(shares, name) == split.portions[..at].any(done => done.award.includes(name))
    }

    add_portion(edit shares, portion)
  }

  Division { denominator: split.denominator, shares }
}

pub spec fn has_share(shares: [Share], name: Str) -> Bool {
  shares.any(share => share.name == name)
}

fn add_portion(edit shares: List<Share>, portion: Portion) {
  proved require divides_among_heads(portion)
  claim handed_out(shares) == handed_out(old shares) + portion.parts.value()
  claim every name: Text {
    has_share(shares, name) == (has_share(old shares, name) or portion.award.includes(name))
  }

  takers = portion.award.takers
  per_head = divide(portion.parts, heads(takers))
  for at, taker in takers {
    invariant handed_out(shares)
      == handed_out(old shares)
        + per_head.value() * takers[..at].sum(done => done.count * done.weight)
    invariant every name: Text {
      has_share(shares, name)
        == (has_share(old shares, name) or takers[..at].any(done => done.name == name))
    }

    parts_each = per_head.mul(nat(taker.weight))
    add_share(edit shares, Share { name: taker.name, count: taker.count, parts_each })
  }
}

// Someone with both a fixed fraction and the remainder gets them as one share.
fn add_share(edit shares: List<Share>, added: Share) {
  claim handed_out(shares) == handed_out(old shares) + added.count * added.parts_each.value()
  claim every name: Text {
    has_share(shares, name) == (has_share(old shares, name) or name == added.name)
  }

  if shares.find_where(share => share.name == added.name and share.count == added.count)
      is some(at) {
    shares[at].parts_each = shares[at].parts_each.add(added.parts_each)
  } else {
    shares.push(added)
  }
}
