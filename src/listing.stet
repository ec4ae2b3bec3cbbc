// A table that cuts nothing short. If its columns don't fit, each entry takes several rows.
import extra/term_ui as ui
import extra/tui { Style }
import ./lines { Span }
import ./wrap

// In a stacked entry, the title goes before the cell as its label, unless the cell explains itself.
pub data Column { title: Str, has_label: Bool = true }

// `widest` has the widest cell of each column. The caller finds those from its data, because the
// table is measured at every key, and making the text of 100,000 entries would be too slow.
pub data Layout { columns: List<Column>, widest: List<Text> }

const scroll_bar_width = 1
const indent = "  "

// The most rows that a move takes at 40 columns: two for 30 wide letters, and five for its numbers.
const tallest_entry = 7

fn Column.label(self) -> Text {
  if @has_label { "{@title.lower_ascii()} " } else { "" }
}

fn Layout.least_widths(self) -> List<Size> {
  List.filled_by(@columns.size, at => max(tui.display_width(@widest[at]), @columns[at].title.size))
}

// The first cell wraps, and the others fill the rows below it, each in one piece with its label.
fn stacked_entry(columns: [Column], cells: [Text], width: Size) {
  // ui.text would break a name between wide letters, even if it fits on the next row.
  for part in wrap.rows(cells[0], Span { start: 0, end: cells[0].size }, width) {
    ui.label(cells[0][part.start..part.end].trim_end())
  }

  var row = ""
  for at in 1..cells.size {
    if cells[at].is_empty() { continue }
    piece = "{indent}{columns[at].label()}{cells[at]}"
    if not row.is_empty() and row.size + piece.size > width { ui.text(replace(edit row, "")) }
    row.add(piece)
  }

  ui.text(row)
}

// `cells` gives an entry's text for each column. All but the first are ASCII, and are aligned to
// the right. Returns the entry that's selected.
pub fn show(
  name: Str,
  layout: Layout,
  count: Size,
  selected: Size,
  cells: fn(Size) -> List<Text>,
) -> Size {
  (columns, widths) = (layout.columns, layout.least_widths())
  var chosen = selected
  ui.with_size((width, height) => {
    room = max(width - scroll_bar_width, 1)
    spare = room - widths.sum() - (columns.size - 1)
    if spare >= 0 {
      headings = List.filled_by(columns.size, at => {
        column = columns[at]
        if at == 0 { return ui.TableColumn { title: column.title } }
        ui.TableColumn {
          title: column.title,
          width: :fixed(widths[at] + spare / columns.size),
          align: :right,
        }
      })

      chosen = ui.table_list(name, headings, count, selected, (entry, at) => {
        ui.label(cells(entry)[at], align: headings[at].align)
      })

      return
    }

    // A list with a selection can't scroll to the end of an entry that's taller than it is.
    ui.label(columns[0].title, style: Style { bold: true })
    if height > tallest_entry {
      chosen = ui.list(name, count, selected, entry => stacked_entry(columns, cells(entry), room))
    } else {
      ui.scroll_list(name, count, entry => stacked_entry(columns, cells(entry), room))
    }
  })

  chosen
}
