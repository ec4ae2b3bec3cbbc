// What the screen shows, and what each key does.
import extra/term_ui as ui
import extra/tui { Event, Style }
import ./actions
import ./app { App, Command, TableRows }
import ./dialogs
import ./files { Paths }
import ./menu
import ./page
import ./panel

// On a shorter screen, the notes get all of the room.
const fewest_rows_for_panel = 10

const bar = Style { reverse: true }

table command_for(event: Event) -> Command? {
  :key(:char(char), :plain) => :write(char)
  :key(:enter, :plain)      => :paste("\n")
  :paste(text)              => :paste(text)
  :key(:backspace, _)       => :delete_back
  :key(:char('h'), :ctrl)   => :delete_back
  :key(:delete, _)          => :delete_forward
  :key(:char('k'), :ctrl)   => :cut_line
  :key(:char('u'), :ctrl)   => :put_back
  :key(:char('z'), :ctrl)   => :undo
  :key(:char('y'), :ctrl)   => :redo
  :key(:left, _)            => :left
  :key(:right, _)           => :right
  :key(:up, _)              => :down(-1)
  :key(:down, _)            => :down(1)
  :key(:home, :ctrl)        => :text_start
  :key(:end, :ctrl)         => :text_end
  :key(:home, _)            => :line_start
  :key(:end, _)             => :line_end
  :key(:tab, :plain)        => :complete
  _                         => none
}

// Returns false for a key that the menu doesn't use.
fn press_in_menu(edit state: App, event: Event) -> Bool {
  match event {
    :key(:up, _) | :key(:tab, :shift) => state.move_in_menu(-1)
    :key(:down, _) | :key(:tab, _) => state.move_in_menu(1)
    :key(:enter, _) => state.choose()
    :key(:escape, _) => state.popup = :closed
    else => return false
  }

  true
}

fn notes_page(edit state: App, width: Size, height: Size) {
  columns = page.text_columns(state.notes, width)
  ui.on_event(event => {
    if state.popup is :menu(_) and press_in_menu(edit state, event) { return true }
    command = if event is :key(key, _) and key is :page_up | :page_down {
      Command.down(
        page.page_jump(state.notes, state.roster.value, key is :page_up, columns, height)
      )
    } else {
      command_for(event) else return false
    }

    state.run(command, columns)
    true
  })

  ui.canvas((edit frame) => {
    state.top = page.scroll(
      state.notes,
      state.roster.value,
      state.top,
      page.text_columns(state.notes, frame.columns),
      frame.rows,
    )
    page.draw(edit frame, state.notes, state.roster.value, state.top)
    if state.popup is :menu(open) {
      menu.draw(edit frame, state.menu().map(choice => choice.label()), open.selected)
    }
  })
}

fn status_line(state: App, paths: Paths) {
  (text, style) = match state.notice {
    :nothing =>
      ("{paths.notes.display()}{if state.is_modified() { " (modified)" } else { "" }}", bar)
    :news(message) | :at_fault(_, message) => (message, bar)
    :every_combo_connects => ("Every combo connects", bar)
    :failure(message) => (message, Style { ..bar, color: :red, bold: true })
  }

  ui.row(padding: (1, 0), style: style, () => ui.text(text, style: style, width: :fill))
}

fn shortcuts(edit state: App, paths: Paths) {
  if ui.is_pressed(:char('s'), mods: :ctrl, help: "save") { actions.save(edit state, paths) }
  if ui.is_pressed(:char('r'), mods: :ctrl, help: "reload") { actions.reload(edit state, paths) }
  if ui.is_pressed(:char('n'), mods: :ctrl, help: "next fault") { state.go_to_next_fault() }
  if ui.is_pressed(:function(2), help: "moves") { state.popup = :tables(TableRows {}) }
  if ui.is_pressed(:function(3), help: "report") { state.open_report() }
  if ui.is_pressed(:char('q'), mods: :ctrl, help: "quit")
      or ui.is_pressed(:char('c'), mods: :ctrl) {
    actions.quit(edit state, paths)
  }
}

// This runs again after every key, so the notes only change inside a handler.
pub fn show(edit state: App, paths: Paths) {
  ui.with_size((_, screen_rows) => {
    ui.with_size((_, rows) => {
      ui.with_size((width, height) => notes_page(edit state, width, height))
      if rows >= fewest_rows_for_panel { panel.show(state) }
    })

    shortcuts(edit state, paths)

    // These wrap, and mustn't crowd out the notes.
    ui.column(height: :at_most(screen_rows.ceil_div(2)), () => {
      status_line(state, paths)
      ui.key_help()
    })
  })

  match state.popup {
    :closed | :menu(_) => {}
    :tables(selected) => dialogs.tables(edit state, selected)
    :report(found, selected) => dialogs.reload_report(edit state, copy found, selected)
    :unsaved(is_file_gone) => dialogs.unsaved(edit state, paths, is_file_gone)
    :changed_elsewhere(then_quit) => dialogs.changed_elsewhere(edit state, paths, then_quit)
  }
}
