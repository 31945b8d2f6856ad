// Types into the built program, PROGRAM, on a terminal of its own, and checks what it draws.
//
// Keep this to starting, a key or two and quitting. Test whole screens with a ui.Session.
import exec
import io
import net
import settings
import tasks
import extra/tui

const sample: [u8] = embed "../tables/sample.txt"

// Plays the program's output on `screen`, which is a terminal emulator, until that shows `text`.
fn wait_for(terminal: net.Conn, edit screen: tui.Pane, text: Str) {
  while not screen.frame(0).text().contains(text) {
    output = tasks.limit_waits(10s, () => terminal.next()) catch _ { none }
    _ = screen.push(output else panic("it didn't show {text}, but {screen.frame(0).text()}"))
  }
}

// Runs the program on a table, types the keys, waits for `expected` and quits.
fn play(rule_table: [u8], keys: Str, expected: Str) {
  program = settings.program("PROGRAM") else panic("PROGRAM isn't set")
  options = exec.Start {
    input: :terminal,
    output: :terminal,
    rows: 24,
    columns: 80,
    input_permit: exec.any_input(),
  }

  io.save("table.txt", rule_table)
  :started(child) = exec.start("{program} table.txt", options) else panic("it didn't start")
  terminal = Exec.stream(child, :input) else panic("it has no terminal")
  var screen = tui.Pane.new(80, 24, 0)
  wait_for(terminal, edit screen, "Who is left?")
  terminal.add(keys.bytes)
  wait_for(terminal, edit screen, expected)
  terminal.add("q".bytes)

  // Read to the end, since it can't end while the terminal's buffer is full.
  while tasks.limit_waits(10s, () => terminal.next()) is not none {}
  if not exec.wait_for_end(child) is :exited(0) { panic("it didn't end cleanly") }
}

// Has several times as many relatives as a school's table, and a base of over 40 digits.
fn large_table() -> Text {
  var text = "A | everyone | reduced | always\n"
  for n in 2..=101 {
    text.add("relative | heir {n}\nF{n} | heir {n} | 1/{n} | always\n")
  }

  text
}

// The first of 100 heirs has 1,000 options, and the others each draw on the rest.
fn large_choice() -> Text {
  options = List.filled_by(999, at => "1/{1000 - at} of the rest").join(", ")
  var text = "relative | elder\nG | elder | best of remainder, {options} | always\n"
  text.add("R | everyone | remainder | always\n")
  for n in 2..=100 {
    text.add("relative | heir {n}\nF{n} | heir {n} | 1/{200 + n} of the rest | always\n")
  }

  text
}

fn main() {
  down = "\x1b[B"
  play(sample, "{down}+{down}++6", "son: 7/16, or 7 parts of 16, to each of 2")

  // This is how the numerator of (1/2) / (1/2 + 1/3 + … + 1/101) begins.
  play(large_table(), "+{down}".repeat(100) + "6", "heir 2: 140835157964019203872358294049")
  play(large_choice(), "+{down}".repeat(100) + "2", "elder, option 1: the remainder is")

  // These amounts were worked out separately, with exact fractions.
  with_greatest_value = "e999999999999999.99\r" + "+{down}".repeat(100) + "6"
  play(large_table(), with_greatest_value, "119124808867969.36")
  play(large_choice(), with_greatest_value, "5964052546475.15")
}
