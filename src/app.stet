// The invented family, and the step that the student is on. This knows nothing about the screen.
import ./changes { Marked, has_changed, is_found_in }
import ./lesson { Lesson, Step }
import ./money { Value }
import ./rules { Member, Relative, RuleTable }

// How many of one kind of relative the family has.
pub data Tally { relative: Relative, count: Size = 0 }

pub fn Tally.is_full(self) -> Bool { @relative.limit is some(limit) and @count >= limit }

pub type App {
  pub readonly rule_table: Frozen<RuleTable>,
  pub readonly tallies: List<Tally>,
  pub readonly lesson: Lesson,
  // Each step's entries. The view runs several times for a key, so they're written out just once.
  pages: List<List<Marked>>,
  pub readonly is_compared: Bool = false,  // The pages are marked with the last edit's changes.
  pub readonly notice: Text = "",          // What the last edit of the family did.
  pub readonly is_value_refused: Bool = false,
  pub draft: Text? = none,  // What's typed at the prompt for a value, while that's open.
  pub step: Step = :exclusions,
  pub is_reading_table: Bool = false,
  pub selected: Size = 0,  // A position in `tallies`.
}

pub fn App.new(take rule_table: RuleTable) -> App {
  App {
    tallies: rule_table.relatives.map(relative => Tally { relative }),
    lesson: Lesson.new(rule_table.rules, []),
    pages: Step.all.map(_ => List<Marked>()),
    rule_table: Frozen.of(rule_table),
  }
}

pub fn App.add_selected(edit self) {
  tally = @tallies[@selected]
  if tally.is_full() {
    @announce("Can't add {tally.relative.name}: the table allows at most {tally.count}.")
    @write_pages(none)
    return
  }

  @tallies[@selected].count += 1
  @rework("Added {tally.relative.name}.")
}

pub fn App.remove_selected(edit self) {
  if @tallies[@selected].count == 0 { return }
  @tallies[@selected].count -= 1
  @rework("Removed {@tallies[@selected].relative.name}.")
}

pub fn App.start_over(edit self) {
  for edit tally in @tallies { tally.count = 0 }
  @step = :exclusions
  @lesson.value = none
  @rework("")
}

// Closes the prompt, and sets the value to what was typed. If nothing was, it clears the value.
pub fn App.enter_draft(edit self) {
  // Entering a value never changes the family, or anyone's fraction or parts.
  claim @tallies == old @tallies and @lesson.is_worked_like(old @lesson)

  typed = @draft.take() else return
  if typed.is_empty() {
    @set_value(none)
  } else if money.read_value(typed) is some(value) {
    @set_value(value)
  } else {
    @is_value_refused = true
  }
}

fn App.set_value(edit self, value: Value?) {
  @lesson.value = value
  @write_pages(none)
  @announce("")
}

fn App.announce(edit self, notice: Str) {
  @notice = notice
  @is_value_refused = false
}

fn App.rework(edit self, notice: Str) {
  present = @tallies.filter(tally => tally.count > 0)
  family = present.map(tally => Member { name: tally.relative.name, count: tally.count })
  previous = replace(edit @lesson, Lesson.new(@rule_table.rules, family, @lesson.value))
  @write_pages(
    if previous.family.is_empty() or @lesson.family.is_empty() { none } else { previous }
  )
  @announce(notice)
}

fn App.write_pages(edit self, previous: Lesson?) {
  @is_compared = previous is not none
  @pages = Step.all.map(step => compare(previous else @lesson, @lesson, step))
}

fn compare(before: Lesson, after: Lesson, step: Step) -> List<Marked> {
  spec earlier = before.entries(step)
  spec now = after.entries(step)
  spec has_gained = now.any(entry => not is_found_in(earlier, entry))
  spec has_lost = earlier.any(entry => not is_found_in(now, entry))

  // A step is marked exactly when it changed. From a referral on, lost findings are left out.
  claim if after.referred_at() is some(first_undecided) and Int(step) >= Int(first_undecided) {
    has_changed(result) == has_gained and result.all(one => one.change is not :gone)
  } else {
    has_changed(result) == (has_gained or has_lost) and result == changes.mark(earlier, now)
  }

  marked = changes.mark(before.entries(step), after.entries(step))

  // Beside a referral, the last family's shares could be mistaken for a ruling on this one.
  is_undecided = after.referred_at() is some(referred) and step.number() >= referred.number()
  if is_undecided { marked.filter(one => one.change is not :gone) } else { marked }
}

// Returns a step's entries, marked with how the last edit changed them.
pub fn App.marked_entries(self, step: Step) -> [Marked] { @pages[Int(step)] }

pub fn App.changed_steps(self) -> List<Step> {
  Step.all.filter(step => has_changed(@marked_entries(step)))
}

pub fn App.next_step(edit self) { @step = Step.all.get(Int(@step) + 1) else @step }
pub fn App.previous_step(edit self) { @step = Step.all.get(Int(@step) - 1) else @step }
