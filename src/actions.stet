// The commands that touch files or end the program.
import io
import extra/term_ui as ui
import ./app { App }
import ./files { Paths }

pub fn save(edit state: App, paths: Paths, then_quit: Bool = false, overwrites: Bool = false) {
  // Saving, or failing to, leaves the text on the screen and the moves alone.
  claim state.notes.text == old state.notes.text
  claim state.has_moves_of(old state)
  claim before ui.quit() { files.save_notes returned _ }

  // It saves what's on the screen, and the notes only count as saved if that worked.
  claim before files.save_notes(path, notes, known, forced) {
    path == paths.notes
      and notes == old state.notes.text
      and known == (old state).saved_text()
      and forced == overwrites
  }

  claim if files.save_notes returned _ {
    state.saved_text() == state.notes.text
  } else {
    state.saved == old state.saved
  }

  // Whatever is typed next, undo can get back to what was saved.
  claim if files.save_notes returned _ { state.notes.is_at_undo_stop() }

  // The status line tells of this save, and not of an earlier one.
  claim if files.save_notes returned _ {
    state.notice is :news(_)
  } else {
    state.notice is :failure(_)
  }

  state.popup = :closed
  files.save_notes(paths.notes, state.notes.text, state.saved_text(), overwrites) catch e {
    match e {
      :changed_elsewhere => {
        state.notice = :failure("Not saved: another program has changed the file")
        state.popup = :changed_elsewhere(then_quit)
      }
      :failed(reason) => state.notice = :failure("Not saved: {reason}")
    }

    return
  }

  state.saved = Frozen.of(state.notes.text)
  state.notes.end_word()
  state.notice = :news("Saved")
  if then_quit { ui.quit() }
}

pub fn reload(edit state: App, paths: Paths) {
  claim never uses files except [files.read_moves, files.read_notes]
  claim files.read_moves(path: paths.moves) called
  claim after files.read_moves(_) returned _ { files.read_notes(path: paths.notes) called }
  claim state.cut_lines == old state.cut_lines
  claim state.has_true_notice()

  // The report is about the notes that it leaves on the screen.
  claim every files.read_moves(_) returned roster {
    identical(state.roster.value, roster) and state.shows_change(state.earlier_roster.value, roster)
  }

  // It's about the last change to the moves, so only another change ends a comparison.
  claim every files.read_moves(_) returned roster {
    if roster == (old state.roster).value {
      identical(state.earlier_roster, old state.earlier_roster)
    } else {
      identical(state.earlier_roster, old state.roster)
    }
  }

  // A changed file is shown as if it had just been opened, and otherwise the notes are left alone.
  spec was = old state
  claim every files.read_notes(_) returned found {
    if found is some(text)
        and text != was.saved_text()
        and (was.notes.text == was.saved_text() or was.notes.text == text) {
      state.notes.text == text and state.saved_text() == text and state.notes.is_just_opened()
    } else {
      state.has_notes_of(was)
    }
  }

  claim files.read_notes returned _ or state.has_notes_of(was)

  // Unsaved notes are never replaced.
  claim if was.notes.text != was.saved_text() { state.notes.text == was.notes.text }

  // A move file that's refused changes nothing but the status line.
  claim if not files.read_moves returned _ {
    identical(state, App { ..old state, notice: state.notice })
  }

  roster = files.read_moves(paths.moves) catch e {
    state.notice = :failure("Kept the old moves: {e.message}")
    return
  }

  found = files.read_notes(paths.notes) catch e {
    return state.reload(roster, :unreadable(e.message))
  }

  state.reload(roster, if take found is some(text) { :holds(text) } else { :missing })
}

// Whether there are notes that have no file.
fn has_only_copy(state: App, paths: Paths) -> Bool {
  not state.notes.text.is_empty() and files.is_missing(paths.notes)
}

pub type Loss = unsaved_changes | only_copy

// What would be lost if the editor stopped now, if anything would. With unsaved changes it doesn't
// wait for the disk, since a rescue comes next.
pub fn loss_if_stopped(state: App, paths: Paths) -> Loss? {
  if state.is_modified() { return :unsaved_changes }
  if has_only_copy(state, paths) { :only_copy } else { none }
}

pub fn quit(edit state: App, paths: Paths) {
  claim before ui.quit() { old state.notes.text == (old state).saved_text() }

  // It only drops notes unasked if it has just seen their file.
  claim before ui.quit() {
    old state.notes.text.is_empty() or io.stat(path: paths.notes) returned some(_)
  }

  loss = loss_if_stopped(state, paths) else return ui.quit()

  // The prompt tells of a file that's gone even if there are unsaved changes too.
  is_only_copy = loss is :only_copy or has_only_copy(state, paths)
  state.popup = :unsaved(is_only_copy and state.saved is not none)
}
