// combos NOTES MOVES
//
// A notebook for fighting game combos.
import cli
import io
import screen_io { ScreenIo }
import system
import terminal
import extra/term_ui as ui
import ./actions
import ./app { App }
import ./files { Paths }
import ./view

// Edits the file NOTES, and checks the combos in it against the attacks in the file MOVES.
data Options { notes: cli.File, moves: cli.File }

Options is cli.Cli { notes as "NOTES", moves as "MOVES" }

// Only a save and a rescue write anything.
claim never uses files except [
  files.read_moves,
  files.read_notes,
  files.is_missing,
  files.save_notes,
  files.rescue,
]

claim never uses files.save_notes except [actions.save]

// How long the program has to finish after a signal such as SIGTERM. The notes can't be rescued
// until the key in hand is done, and a search for loops among thousands of moves takes minutes.
const time_to_stop = 1h

// Takes over the terminal, runs the view until it ends, and then puts the terminal back.
fn run_on_screen(edit state: App, paths: Paths) -> ui.Ending {
  // The mouse is left to the terminal, for selecting and copying text.
  options = ui.Options { uses_mouse: false }
  (ending, received) = terminal.full_screen(time_to_stop, screen => with ScreenIo = screen.io() {
    ui.run(edit state, options, (edit draft, edit provider) => with ui.View = edit provider {
      view.show(edit draft, paths)
    })
  })

  // If a signal stopped the program, it exits by that signal once main has returned.
  if received is some(signal) { Signals.exit_with_signal(signal) }
  ending
}

fn complain(message: Str) -> u8 { io.report(1, "combos: {system.unquoted_line(message)}") }

// For when the program is stopped without being able to ask about saving.
fn rescue_changes(state: App, paths: Paths) {
  // It only drops notes that are as they were saved, and are empty or still have their file.
  claim if state.notes.text != state.saved_text()
      or not (state.notes.text.is_empty() or io.stat(path: paths.notes) returned some(_)) {
    files.rescue(notes: state.notes.text) returned _ or Console.print(state.notes.text) called
  }

  if actions.loss_if_stopped(state, paths) is none { return }
  name = files.rescue(state.notes.text) catch e {
    Console.print(state.notes.text)
    _ = complain("the unsaved notes are printed above, as they couldn't be kept: {e.message}")
    return
  }

  _ = complain("the unsaved notes are in {name}")
}

fn main() -> u8 {
  // Unless the designer quit, and so was asked about them, unsaved notes are rescued.
  claim not run_on_screen called or run_on_screen returned :quit or rescue_changes called

  options = cli.read<Options>("combos") catch e { return cli.report(e) }
  paths = Paths { notes: options.notes.path(), moves: options.moves.path() }
  roster = files.read_moves(paths.moves) catch e { return complain(e.message) }
  notes = files.read_notes(paths.notes) catch e { return complain(e.message) }
  var state = App.new(notes, roster)
  ending = run_on_screen(edit state, paths) catch e {
    rescue_changes(state, paths)
    return complain("can't use the terminal: {e}")
  }

  if ending is :interrupted { rescue_changes(state, paths) }

  match ending {
    :quit => 0
    :interrupted => 130  // as a shell reports Ctrl-C
  }
}
