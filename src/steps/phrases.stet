// Ways of writing people and numbers that several steps share.
import big { Nat }
import ../awards { Award }
import ../entries { list_in_words }
import ../exact { nat }
import ../parts { Portion, Split }
import ../rules { Count }

pub fn taker_names(award: Award) -> Text { list_in_words(award.takers.map(taker => taker.name)) }

// A relative may hold both a fixed fraction and the remainder, so the remainder is labeled.
pub fn portion_name(portion: Portion) -> Text {
  names = taker_names(portion.award)
  if portion.award.ruling is :remainder { "{names} (remainder)" } else { names }
}

pub fn in_parts(parts: Nat) -> Text {
  if parts == nat(1) { "1 part" } else { "{parts} parts" }
}

pub fn times<N: Shown>(count: Count, n: N) -> Text {
  if count == 1 { "{n}" } else { "{count} × {n}" }
}

pub fn addition(split: Split) -> Text {
  split.portions.map(portion => portion.parts.decimal()).join(" + ")
}
