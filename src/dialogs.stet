// The boxes that open over the notes.
import extra/term_ui as ui
import ./app { App }

const move_columns = [
  ui.TableColumn { title: "Move" },
  ui.TableColumn { title: "Windup", width: :fixed(10), align: :right },
  ui.TableColumn { title: "Recovery", width: :fixed(10), align: :right },
  ui.TableColumn { title: "Stun", width: :fixed(10), align: :right },
  ui.TableColumn { title: "Push", width: :fixed(11), align: :right },
  ui.TableColumn { title: "Reach", width: :fixed(10), align: :right },
]

pub fn move_table(edit state: App) {
  entries = state.roster.value.entry_list()
  ui.dialog("moves", "Moves", width: :percent(96), height: :percent(80), () => {
    state.selected = ui.table_list(
      "moves",
      move_columns,
      entries.size,
      state.selected,
      (row, column) => {
        move = entries[row].value
        numbers: [Int; 5] = [move.windup, move.recovery, move.stun, move.push, move.reach]
        if column == 0 { return ui.label(entries[row].key) }
        ui.label("{numbers[column - 1]}", align: :right)
      },
    )
    if ui.is_pressed(:escape, help: "close") { state.popup = :closed }
  })
}
