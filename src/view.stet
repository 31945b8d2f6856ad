// What the screen shows, and what each key does.
import unicode
import extra/term_ui as ui
import extra/tui { Run, Style }
import ./app { App, Tally }
import ./changes { Change, Marked }
import ./entries { list_in_words, quote, with_count }
import ./lesson { Step }
import ./money { greatest_value, least_value }
import ./rules { RuleTable }

const bold = Style { bold: true }
const dim = Style { dim: true }
const change_style = Style { color: :yellow, bold: true }
const referral_style = Style { color: :red, bold: true }

// This just fits on a line of 80 columns.
const key_help = "↑↓ choose  + add  - remove  ←→ step  PgDn more  e value  t table  n new  q quit"

const value_refusal: Text =
  "That isn't a value. Type digits, with an optional point and one or two "
    + "decimals, from {least_value} to {greatest_value}."

// This runs again after every key, so it changes the state only inside a handler.
pub fn show(edit app: App) {
  ui.label(app.rule_table.title, style: bold)
  if app.is_reading_table { table_screen(app.rule_table) } else { problem_screen(edit app) }
  if ui.is_pressed(:char('t')) { app.is_reading_table = not app.is_reading_table }
  if ui.is_pressed(:escape) { app.is_reading_table = false }
  if ui.is_pressed(:char('q')) { ui.quit() }
}

fn table_screen(rule_table: RuleTable) {
  groups = rule_table.groups
  ui.panel("The teacher's groups and rules", () => {
    ui.scroll_list("table", groups.size + rule_table.rules.size, at => {
      if groups.get(at) is some(group) {
        ui.text("{group.name}: {list_in_words(group.relatives)}.")
      } else {
        ui.text(quote(rule_table.rules[at - groups.size]))
      }
    })
  })

  ui.text("↑↓ PgUp PgDn scroll  t back  q quit", style: dim)
}

fn problem_screen(edit app: App) {
  step_strip(app)
  ui.with_size((columns, rows) => ui.row(height: :fill, () => {
    family_panel(edit app, max_width: columns / 3)
    step_panel(app)
    if app.draft is none { scroll_with_page_keys(app.step.name, rows / 2) }
  }))

  status_lines(app)
  ui.text(key_help, style: dim)
  handle_keys(edit app)
  if app.draft is not none { value_prompt(edit app) }
}

// While a dialog is open, the shortcuts outside it get no keys.
fn value_prompt(edit app: App) {
  ui.dialog("prompt", "What is the estate's value?", () => {
    if edit app.draft is some(draft) and ui.text_input("value", edit draft) { app.enter_draft() }
    ui.text("Enter set (or clear, if empty)  Esc cancel", style: dim)
    if ui.is_pressed(:escape) { app.draft = none }

    // Some terminals send the keypad's Enter as a line feed, which arrives as Ctrl-J.
    if ui.is_pressed(:char('j'), mods: :ctrl) { app.enter_draft() }

    // Unless they're taken here, these suspend the program and redraw the screen.
    _ = ui.is_pressed(:char('z'), mods: :ctrl)
    _ = ui.is_pressed(:char('l'), mods: :ctrl)
  })
}

fn handle_keys(edit app: App) {
  // On many keyboards, = is + without Shift.
  if ui.is_pressed(:char('+')) or ui.is_pressed(:char('=')) { app.add_selected() }
  if ui.is_pressed(:char('-')) { app.remove_selected() }
  if ui.is_pressed(:right) or ui.is_pressed(:char(' ')) { app.next_step() }
  if ui.is_pressed(:left) { app.previous_step() }
  for step in Step.all {
    if ui.is_pressed(:char(Char('0' + u8(step.number())))) { app.step = step }
  }

  if ui.is_pressed(:char('e')) { app.draft = "" }
  if ui.is_pressed(:char('n')) { app.start_over() }
}

// The list of relatives has the focus, and would otherwise take these keys.
fn scroll_with_page_keys(name: Str, rows: Int) {
  ui.intercept_keys(event => {
    match event {
      :key(:page_down, _) => ui.scroll_by(name, rows)
      :key(:page_up, _) => ui.scroll_by(name, -rows)
      else => return false
    }

    true
  })
}

fn step_strip(app: App) {
  changed = app.changed_steps()
  ui.styled_text(Step.all.map(step => {
    (mark, style) = if changed.has(step) { ("*", change_style) } else { (" ", Style {}) }
    Run {
      text: " {step.number()} {step.title}{mark}",
      style: Style { ..style, reverse: step == app.step },
    }
  }))
}

fn family_panel(edit app: App, max_width: Size) {
  longest = app.tallies.map(tally => unicode.display_width(tally.relative.name)).max() else 0

  // The count, the border and the scrollbar take seven columns.
  ui.panel("Relatives", width: :fixed(min(longest + 7, max_width)), () => {
    app.selected =
      ui.list("relatives", app.tallies.size, app.selected, at => tally_row(app.tallies[at]))
  })
}

fn tally_row(tally: Tally) {
  count: Text = if tally.count == 0 { "" } else { "{tally.count}" }
  style = Style { bold: tally.count > 0 }
  ui.row(gap: 1, () => {
    ui.label(count.pad_start(3), style: style)

    // A long name wraps, since two of them may differ only in their last word.
    ui.text(tally.relative.name, style: style, width: :fill)
  })
}

fn step_panel(app: App) {
  ui.panel("{app.step.number()}. {app.step.question}", width: :fill, () => {
    // Each step has its own name, so that it opens at its top.
    ui.scroll(app.step.name, takes_focus: false, () => {
      if app.lesson.family.is_empty() {
        ui.text("Someone has died. Who is left? Choose a relative with ↑ and ↓, and press +.")
      }

      for marked in app.marked_entries(app.step) { entry_rows(marked) }
    })
  })
}

// Changes have signs as well as a color, for terminals that have none.
table margin_sign(change: Change) -> Str {
  :same        => ""
  :added       => "+"
  :replaces(_) => "*"
  :gone        => "-"
}

fn entry_rows(marked: Marked) {
  Marked { entry, change } = marked
  ui.row(() => {
    ui.label(margin_sign(change), style: change_style, width: :fixed(2))
    ui.column(width: :fill, () => {
      if change is :gone { return ui.text(entry.lost_headline(), style: dim) }
      subject = Run {
        text: "{entry.subject}: ",
        style: if entry.is_referral { referral_style } else { bold },
      }

      ui.styled_text([subject, Run { text: entry.finding }])
      if change is :replaces(earlier) { indented("Was: {earlier}", dim) }
      for reason in entry.reasons { indented(reason, Style { color: :cyan }) }
    })
  })
}

fn indented(text: Str, style: Style) {
  ui.row(() => {
    ui.label("", width: :fixed(2))
    ui.text(text, style: style, width: :fill)
  })
}

fn status_lines(app: App) {
  ui.label("Family: {app.lesson.family.map(with_count).join(", ")}")
  if app.lesson.value is some(value) { ui.text("Value of the estate: {value}") }
  var runs: List<Run> = [Run { text: app.notice }]
  changed = app.changed_steps().map(step => "{step.number()}")
  if not changed.is_empty() {
    noun = if changed.size == 1 { "Step" } else { "Steps" }
    runs.push(Run { text: " {noun} {list_in_words(changed)} changed.", style: change_style })
  } else if app.is_compared {
    runs.push(Run { text: " No step changed." })
  }

  if app.lesson.referred_at() is some(step) {
    runs.push(Run { text: " Ask the teacher: see step {step.number()}.", style: referral_style })
  }

  ui.styled_text(runs)
  if app.is_value_refused { ui.text(value_refusal, style: bold) }
}
