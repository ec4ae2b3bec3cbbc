// A table that cuts nothing short. If its columns don't fit, each entry takes several rows.
import extra/term_ui as ui
import extra/tui { Style }
import ./lines { Span }
import ./wrap

// `width` is that of its widest cell. `label` goes before a cell that isn't below the title.
pub data Column { title: Str, width: Size, label: Str = "" }

const scroll_bar_width = 1
const indent = "  "

// The most rows that a move takes at 40 columns: two for 30 wide letters, and five for its numbers.
const tallest_entry = 7

fn Column.least_width(self) -> Size { max(@width, @title.size) }

// The first cell wraps, and the others fill the rows below it, each in one piece with its label.
fn stacked_entry(columns: [Column], cells: [Text], width: Size) {
  // ui.text would break a name between wide letters, even if it fits on the next row.
  for part in wrap.rows(cells[0], Span { start: 0, end: cells[0].size }, width) {
    ui.label(cells[0][part.start..part.end].trim_end())
  }

  var row = ""
  for at in 1..cells.size {
    if cells[at].is_empty() { continue }
    piece = "{indent}{columns[at].label}{cells[at]}"
    if not row.is_empty() and row.size + piece.size > width { ui.text(replace(edit row, "")) }
    row.add(piece)
  }

  ui.text(row)
}

// `cells` gives an entry's text for each column. All but the first are ASCII, and are aligned to
// the right. Returns the entry that's selected.
pub fn show(
  name: Str,
  columns: [Column],
  count: Size,
  selected: Size,
  cells: fn(Size) -> List<Text>,
) -> Size {
  var chosen = selected
  ui.with_size((width, height) => {
    room = max(width - scroll_bar_width, 1)
    spare = room - columns.sum(column => column.least_width()) - (columns.size - 1)
    if spare >= 0 {
      layout = List.filled_by(columns.size, at => {
        column = columns[at]
        if at == 0 { return ui.TableColumn { title: column.title } }
        ui.TableColumn {
          title: column.title,
          width: :fixed(column.least_width() + spare / columns.size),
          align: :right,
        }
      })

      chosen = ui.table_list(name, layout, count, selected, (entry, at) => {
        ui.label(cells(entry)[at], align: layout[at].align)
      })

      return
    }

    // A list with a selection can't scroll to the end of an entry that's taller than it is.
    ui.label(columns[0].title, style: Style { bold: true })
    if height > tallest_entry {
      chosen = ui.list(name, count, selected, entry => stacked_entry(columns, cells(entry), room))
    } else {
      ui.scroll_list(name, count, entry => stacked_entry(columns, cells(entry), room))
    }
  })

  chosen
}
