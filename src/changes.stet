// Compares a step's findings before and after the family was edited. Reasons aren't compared, so a
// second son doesn't change a step in which the first already excluded the same people.
import ./entries { Entry }

pub type Change = same | added | replaces(Text) | gone
pub data Marked { entry: Entry, change: Change }

pub fn is_found_in(entries: [Entry], entry: Entry) -> Bool {
  entries.any(other => other.subject == entry.subject and other.finding == entry.finding)
}

// Returns the entries of `after`, and then those of `before` that nothing took the place of.
pub fn mark(before: [Entry], after: [Entry]) -> List<Marked> {
  // A step has a mark exactly when it has gained or lost a finding.
  claim has_changed(result)
    == (after.any(entry => not is_found_in(before, entry))
      or before.any(entry => not is_found_in(after, entry)))

  // Every entry is kept, and it's unmarked exactly when it was there before.
  claim result.size >= after.size and every at, one in result {
    if at < after.size { is_marked_fairly(one, after[at], before) } else { one.change is :gone }
  }

  var lost = before.filter(entry => not is_found_in(after, entry)), marked = List<Marked>()
  for done, entry in after {
    invariant has_changed(marked) == after[..done].any(one => not is_found_in(before, one))
    invariant has_changed(marked) or lost.is_empty() == before.all(one => is_found_in(after, one))
    invariant marked.size == done
    invariant every at, one in marked { is_marked_fairly(one, after[at], before) }

    change: Change = if is_found_in(before, entry) {
      :same
    } else if lost.find_where(earlier => earlier.subject == entry.subject) is some(at) {
      :replaces(lost.remove(at).finding)
    } else {
      :added
    }

    marked.push(Marked { entry, change })
  }

  marked + lost.map(entry => Marked { entry, change: :gone })
}

spec fn is_marked_fairly(marked: Marked, entry: Entry, before: [Entry]) -> Bool {
  marked.entry == entry
    and marked.change is not :gone
    and (marked.change is :same) == is_found_in(before, entry)
}

pub fn has_changed(marked: [Marked]) -> Bool { marked.any(one => one.change is not :same) }
