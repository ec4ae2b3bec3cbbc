// What the screen shows, and what each key does.
import extra/term_ui as ui
import ./moves { Roster }

const move_columns = [
  ui.TableColumn { title: "Move" },
  ui.TableColumn { title: "Windup", width: :fixed(10), align: :right },
  ui.TableColumn { title: "Recovery", width: :fixed(10), align: :right },
  ui.TableColumn { title: "Stun", width: :fixed(10), align: :right },
  ui.TableColumn { title: "Push", width: :fixed(11), align: :right },
  ui.TableColumn { title: "Reach", width: :fixed(10), align: :right },
]

// Returns the selected row.
fn move_table(roster: Roster, selected: Size) -> Size {
  entries = roster.entry_list()
  ui.table_list("moves", move_columns, entries.size, selected, (row, column) => {
    move = entries[row].value
    numbers: [Int; 5] = [move.windup, move.recovery, move.stun, move.push, move.reach]
    if column == 0 { return ui.label(entries[row].key) }
    ui.label("{numbers[column - 1]}", align: :right)
  })
}

pub fn show(roster: Roster, edit selected: Size) {
  ui.panel("Moves", () => { selected = move_table(roster, selected) })
  if ui.is_pressed(:char('q'), mods: :ctrl, help: "quit") { ui.quit() }
  ui.key_help()
}
