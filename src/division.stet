// Steps 5 and 6: enlarging the denominator until everyone has whole parts, and handing them out.
import big { Nat }
import ./awards { Taker }
import ./exact { divide, divides, least_common_multiple, missing_factor, nat }
import ./parts { Portion, Split, sum_of, sum_when_scaled }
import ./rules { Count, Member }

pub data Enlargement { multiplier: Nat, split: Split }

// Each of `count` people gets `parts_each` parts.
pub data Share { name: Text, count: Count, parts_each: Nat }

pub type Division { pub readonly denominator: Nat, pub readonly shares: List<Share> }
  // A completed division adds up to exactly the whole estate.
  claim @denominator.value() > 0 and handed_out(@shares) == @denominator.value()

pub spec fn handed_out(shares: [Share]) -> Int {
  shares.sum(share => share.count * share.parts_each.value())
}

// A portion is shared equally by heads. Someone of weight 2 counts as two heads.
pub spec fn head_count(takers: [Taker]) -> Int {
  claim result >= takers.size

  takers.sum(taker => taker.count * taker.weight)
}

pub spec fn divides_among_heads(portion: Portion) -> Bool {
  divides(head_count(portion.award.takers), portion.parts.value())
}

pub fn heads(takers: [Taker]) -> Nat {
  claim result.value() == head_count(takers)

  var sum = nat(0)
  for taker in takers { sum = sum.add(nat(taker.count).mul(nat(taker.weight))) }
  sum
}

// Returns the least number to multiply the portion by, so that it divides among its heads.
pub fn needed_multiplier(portion: Portion) -> Nat {
  claim result.value() > 0
  claim divides(head_count(portion.award.takers), portion.parts.value() * result.value())

  missing_factor(portion.parts, heads(portion.award.takers))
}

pub fn enlarge(split: Split) -> Enlargement {
  // Enlarging the denominator changes nobody's fraction of the estate.
  claim result.split.is_equivalent_to(split)
  claim if split.is_whole() { result.split.is_whole() }

  // It's enlarged enough for everyone to have whole parts.
  claim every portion in result.split.portions { divides_among_heads(portion) }

  multiplier = least_common_multiple(split.portions.map(needed_multiplier))
  portions =
    split.portions.map(portion => Portion { ..portion, parts: portion.parts.mul(multiplier) })
  proof sum_when_scaled(split.portions, portions, _ => true, multiplier.value(), 0)
  prove every at, portion in split.portions { divides_among_heads(portions[at]) } by {
    need = needed_multiplier(portion).value()
    prove portion.parts.value() * need * (multiplier.value() / need) == portions[at].parts.value()
  }

  Enlargement {
    multiplier,
    split: Split { denominator: split.denominator.mul(multiplier), portions },
  }
}

// What one of these relatives is due: a head's parts for each head that they count as,
// from each portion that they share.
pub spec fn parts_due(portions: [Portion], who: Member) -> Int {
  portions.sum(portion => due_from(portion, who))
}

spec fn due_from(portion: Portion, who: Member) -> Int {
  portion.parts.value() / head_count(portion.award.takers) * weight_among(portion.award.takers, who)
}

spec fn weight_among(takers: [Taker], who: Member) -> Int {
  takers.sum(taker => if taker.holder() == who { taker.weight } else { 0 })
}

spec fn Share.holder(self) -> Member { Member { name: @name, count: @count } }

spec fn parts_held(shares: [Share], who: Member) -> Int {
  shares.sum(share => if share.holder() == who { share.parts_each.value() } else { 0 })
}

// Nobody's parts are spread over several shares.
spec fn is_merged(shares: [Share]) -> Bool {
  every at, share in shares {
    every earlier in 0..at { shares[earlier].holder() != share.holder() }
  }
}

// Each person has exactly what they're due, so no part has moved from one heir to another.
pub spec fn Division.follows_from(self, split: Split) -> Bool {
  @denominator == split.denominator and every share in @shares {
    share.parts_each.value() == parts_due(split.portions, share.holder())
  }
}

pub fn hand_out(split: Split) -> Division {
  proved require split.is_whole()
  proved require every portion in split.portions { divides_among_heads(portion) }
  claim result.follows_from(split)

  // Those who have a share are exactly those who had an award.
  claim every name: Text {
    has_share(result.shares, name) == split.portions.any(portion => portion.award.includes(name))
  }

  var shares = List<Share>()
  for at, portion in split.portions {
    invariant handed_out(shares) == sum_of(split.portions[..at])
    invariant every name: Text {
      has_share(shares, name) == split.portions[..at].any(done => done.award.includes(name))
    }

    invariant is_merged(shares) and every who: Member {
      parts_held(shares, who) == parts_due(split.portions[..at], who)
    }

    add_portion(edit shares, portion)
  }

  prove every at, share in shares {
    share.parts_each.value() == parts_held(shares, share.holder())
  } by {
    held_in_one_share(shares, at)
  }

  Division { denominator: split.denominator, shares }
}

pub spec fn has_share(shares: [Share], name: Str) -> Bool {
  shares.any(share => share.name == name)
}

fn add_portion(edit shares: List<Share>, portion: Portion) {
  proved require divides_among_heads(portion)
  claim handed_out(shares) == handed_out(old shares) + portion.parts.value()
  claim every name: Text {
    has_share(shares, name) == (has_share(old shares, name) or portion.award.includes(name))
  }

  claim if is_merged(old shares) { is_merged(shares) }
  claim every who: Member {
    parts_held(shares, who) == parts_held(old shares, who) + due_from(portion, who)
  }

  takers = portion.award.takers
  per_head = divide(portion.parts, heads(takers))
  for at, taker in takers {
    invariant handed_out(shares)
      == handed_out(old shares)
        + per_head.value() * takers[..at].sum(done => done.count * done.weight)
    invariant every name: Text {
      has_share(shares, name)
        == (has_share(old shares, name) or takers[..at].any(done => done.name == name))
    }

    invariant if is_merged(old shares) { is_merged(shares) }
    invariant every who: Member {
      parts_held(shares, who)
        == parts_held(old shares, who) + per_head.value() * weight_among(takers[..at], who)
    }

    parts_each = per_head.mul(nat(taker.weight))
    add_share(edit shares, Share { name: taker.name, count: taker.count, parts_each })
  }
}

// Someone with both a fixed fraction and the remainder gets them as one share.
fn add_share(edit shares: List<Share>, added: Share) {
  claim handed_out(shares) == handed_out(old shares) + added.count * added.parts_each.value()
  claim every name: Text {
    has_share(shares, name) == (has_share(old shares, name) or name == added.name)
  }

  claim if is_merged(old shares) { is_merged(shares) }
  claim every who: Member {
    parts_held(shares, who) == parts_held(old shares, who) + parts_held([added], who)
  }

  if shares.find_where(share => share.name == added.name and share.count == added.count)
      is some(at) {
    shares[at].parts_each = shares[at].parts_each.add(added.parts_each)
  } else {
    shares.push(added)
  }
}

proof fn held_in_one_share(shares: [Share], at: Int) {
  require is_merged(shares), 0 <= at < shares.size
  claim parts_held(shares, shares[at].holder()) == shares[at].parts_each.value()
}
