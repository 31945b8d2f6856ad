import random
import ./classroom { sample }

fn App.select(edit self, name: Str) {
  @selected = @tallies.find_where(tally => tally.relative.name == name) else panic("no {name}")
}

fn App.lost_at(self, step: Step) -> List<Text> {
  @marked_entries(step).filter(one => one.change is :gone).map(one => one.entry.headline())
}

test "a case that's referred at step 4 still lists what steps 2 and 3 lost" {
  var app = App.new(sample)
  for name in ["wife", "full brother"] {
    app.select(name)
    app.add_selected()
  }

  app.remove_selected()
  expect app.lesson.referred_at() == :adjustment
  expect app.changed_steps().map(step => step.number()) == [2, 3, 4, 5, 6]
  expect Step.all.flat_map(step => app.lost_at(step))
    == ["full brother: the remainder, by rule R4", "full brother (remainder): 4 − 1 = 3 parts"]
}

// Works out the family that has so many of each of the sample's relatives.
fn lesson_for(counts: [Int], value: Value?) -> Lesson {
  var family = List<Member>()
  for at, count in counts {
    if count > 0 {
      family.push(Member { name: sample.relatives[at].name, count })
    }
  }

  Lesson.new(sample.rules, family, value)
}

fn findings(worked: Lesson, step: Step) -> Set<Text> {
  Set.of(worked.entries(step).map(entry => entry.headline()))
}

// Returns the findings that a student would say a step had before, going by its marks.
fn undo_marks(page: [Marked]) -> Set<Text> {
  Set.of(page.filter(one => one.change is not :added).map(one => {
    if one.change is :replaces(was) { "{one.entry.subject}: {was}" } else { one.entry.headline() }
  }))
}

fn check_pages(app: App, before: Lesson, after: Lesson) {
  expect app.changed_steps()
    == Step.all.filter(step => findings(before, step) != findings(after, step))

  var is_referred = false
  for step in Step.all {
    page = app.marked_entries(step)
    expect page.filter(one => one.change is not :gone).map(one => one.entry) == after.entries(step)
    if after.entries(step).any(entry => entry.is_referral) { is_referred = true }
    if is_referred {
      expect app.lost_at(step).is_empty()
    } else {
      expect undo_marks(page) == findings(before, step)
    }
  }
}

test "after any edit, the marks show just how the family's working differs from the last one's" {
  value = money.read_value(each("", "100"))
  var rng = random.new(3)
  for _ in 0..100 {
    // Editing only a few kinds of relative makes small families, and removals, common.
    kinds = List.filled_by(2 + rng.below(5), _ => rng.below(sample.relatives.size))
    var app = App.new(sample), counts = List.filled(sample.relatives.size, 0)
    app.set_value(value)
    for _ in 0..15 {
      kind = kinds[rng.below(kinds.size)]
      before = lesson_for(counts, value)
      app.selected = kind
      if counts[kind] > 0 and rng.below(2) == 0 {
        app.remove_selected()
        counts[kind] -= 1
      } else {
        app.add_selected()
        if sample.relatives[kind].limit != counts[kind] { counts[kind] += 1 }
      }

      after = lesson_for(counts, value)
      is_first_or_last = before.family.is_empty() or after.family.is_empty()
      check_pages(app, if is_first_or_last { after } else { before }, after)
    }
  }
}
