// shares TABLE
//
// Reads a teacher's table, and then works problems through on the terminal until the user quits.
import cli
import io
import screen_io { ScreenIo }
import system
import terminal
import extra/term_ui as ui
import ./app { App }
import ./table_file
import ./view

// Works through classroom problems in Islamic inheritance, by a teacher's own rules.
data Options {
  file: cli.File,  // the teacher's table, such as tables/sample.txt
}

Options is cli.Cli { file as "TABLE" }

// How long the program has to finish after a signal such as SIGTERM.
const time_to_stop = 5s

// Takes over the terminal, runs the view until it ends, and then puts the terminal back.
fn run_on_screen(edit app: App) -> ui.Ending {
  (ending, received) = terminal.full_screen(time_to_stop, screen => with ScreenIo = screen.io() {
    ui.run(edit app, (edit draft, edit provider) => with ui.View = edit provider {
      view.show(edit draft)
    })
  })

  // If a signal stopped the program, it exits by that signal once main has returned.
  if received is some(signal) { Signals.exit_with_signal(signal) }
  ending
}

fn main() -> u8 {
  options = cli.read<Options>("shares") catch e { return cli.report(e) }
  text = io.read_text(options.file.path()) catch e { return io.report(2, "shares: {e}") }
  rule_table = table_file.parse(text) catch e {
    for mistake in e.mistakes { Log.line("shares: {system.unquoted_line(mistake)}") }
    return 2
  }

  var app = App.new(rule_table)
  ending = run_on_screen(edit app) catch e {
    return io.report(1, "shares: can't use the terminal: {e}")
  }

  match ending {
    :quit => 0
    :interrupted => 130  // as a shell reports Ctrl-C
  }
}
