// The boxes that open over the notes.
import extra/term_ui as ui
import ./actions
import ./app { App }
import ./files { Paths }

const move_columns = [
  ui.TableColumn { title: "Move" },
  ui.TableColumn { title: "Windup", width: :fixed(10), align: :right },
  ui.TableColumn { title: "Recovery", width: :fixed(10), align: :right },
  ui.TableColumn { title: "Stun", width: :fixed(10), align: :right },
  ui.TableColumn { title: "Push", width: :fixed(11), align: :right },
  ui.TableColumn { title: "Reach", width: :fixed(10), align: :right },
]

pub fn move_table(edit state: App) {
  entries = state.roster.value.entry_list()
  ui.dialog("moves", "Moves", width: :percent(96), height: :percent(80), () => {
    state.selected = ui.table_list(
      "moves",
      move_columns,
      entries.size,
      state.selected,
      (row, column) => {
        move = entries[row].value
        numbers: [Int; 5] = [move.windup, move.recovery, move.stun, move.push, move.reach]
        if column == 0 { return ui.label(entries[row].key) }
        ui.label("{numbers[column - 1]}", align: :right)
      },
    )
    ways_back(edit state)
  })
}

pub fn unsaved(edit state: App, paths: Paths) {
  ui.dialog("unsaved", "Quit", () => {
    ui.text("The notes have changes that aren't saved.")
    if ui.is_pressed(:char('s'), help: "save") { actions.save(edit state, paths, then_quit: true) }
    if ui.is_pressed(:char('d'), help: "discard them") { ui.quit() }
    ways_back(edit state)
  })
}

pub fn changed_elsewhere(edit state: App, paths: Paths, then_quit: Bool) {
  ui.dialog("changed", "Not saved", () => {
    ui.text("Another program has changed the notes' file. Saving would replace what it wrote.")
    if ui.is_pressed(:char('o'), help: "overwrite it") {
      actions.save(edit state, paths, then_quit, overwrites: true)
    }

    ways_back(edit state)
  })
}

fn ways_back(edit state: App) {
  if ui.is_pressed(:escape, help: "back") or ui.is_pressed(:char('c'), mods: :ctrl) {
    state.popup = :closed
  }

  ui.key_help()
}
