// The invented family, and the step that the student is on. This knows nothing about the screen.
import ./lesson { Lesson, Step }
import ./rules { Member, Relative, RuleTable }

// How many of one kind of relative the family has.
pub data Tally { relative: Relative, count: Size = 0 }

pub fn Tally.is_full(self) -> Bool { @relative.limit is some(limit) and @count >= limit }

pub type App {
  pub readonly rule_table: Frozen<RuleTable>,
  pub readonly tallies: List<Tally>,
  pub readonly lesson: Lesson,
  pub readonly notice: Text = "",  // What the last edit of the family did.
  pub step: Step = :exclusions,
  pub selected: Size = 0,  // A position in `tallies`.
}

pub fn App.new(take rule_table: RuleTable) -> App {
  App {
    tallies: rule_table.relatives.map(relative => Tally { relative }),
    lesson: Lesson.new(rule_table.rules, []),
    rule_table: Frozen.of(rule_table),
  }
}

pub fn App.add_selected(edit self) {
  tally = @tallies[@selected]
  if tally.is_full() {
    @notice = "Can't add {tally.relative.name}: the table allows at most {tally.count}."
    return
  }

  @tallies[@selected].count += 1
  @rework("Added {tally.relative.name}.")
}

pub fn App.remove_selected(edit self) {
  if @tallies[@selected].count == 0 { return }
  @tallies[@selected].count -= 1
  @rework("Removed {@tallies[@selected].relative.name}.")
}

pub fn App.start_over(edit self) {
  for edit tally in @tallies { tally.count = 0 }
  @step = :exclusions
  @rework("")
}

fn App.rework(edit self, notice: Str) {
  present = @tallies.filter(tally => tally.count > 0)
  family = present.map(tally => Member { name: tally.relative.name, count: tally.count })
  @lesson = Lesson.new(@rule_table.rules, family)
  @notice = notice
}

pub fn App.next_step(edit self) { @step = Step.all.get(Int(@step) + 1) else @step }
pub fn App.previous_step(edit self) { @step = Step.all.get(Int(@step) - 1) else @step }
