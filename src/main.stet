// combos MOVES
//
// A notebook for fighting game combos.
import cli
import io
import screen_io { ScreenIo }
import system
import terminal
import extra/term_ui as ui
import ./files
import ./moves { Roster }
import ./view

// Shows the attacks in the file MOVES.
data Options { moves: cli.File }

Options is cli.Cli { moves as "MOVES" }

// How long the program has to finish after a signal such as SIGTERM.
const time_to_stop = 5s

// Takes over the terminal, runs the view until it ends, and then puts the terminal back.
fn run_on_screen(roster: Roster) -> ui.Ending {
  var selected: Size = 0
  (ending, received) = terminal.full_screen(time_to_stop, screen => with ScreenIo = screen.io() {
    ui.run(edit selected, (edit draft, edit provider) => with ui.View = edit provider {
      view.show(roster, edit draft)
    })
  })

  // If a signal stopped the program, it exits by that signal once main has returned.
  if received is some(signal) { Signals.exit_with_signal(signal) }
  ending
}

fn complain(message: Str) -> u8 { io.report(1, "combos: {system.unquoted_line(message)}") }

fn main() -> u8 {
  options = cli.read<Options>("combos") catch e { return cli.report(e) }
  roster = files.read_moves(options.moves.path()) catch e { return complain(e.message) }
  ending = run_on_screen(roster) catch e { return complain("can't use the terminal: {e}") }

  match ending {
    :quit => 0
    :interrupted => 130  // as a shell reports Ctrl-C
  }
}
