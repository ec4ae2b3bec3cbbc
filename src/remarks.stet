// Lays out the remarks that go below a row of the notes. None of them runs off the page, since a
// shortfall that's cut off can read as a smaller one.
import extra/tui { Frame, Style }
import ./lines { Span }
import ./wrap

// A note about the text at `offset`.
pub data Remark { offset: Size, text: Text, color: tui.Color }

// A remark's rows, which start at `column`. It points at the column `target`.
pub data Label { target: Size, column: Size, rows: List<Text>, color: tui.Color }

// A remark goes to the right of its line, or else to the left. If neither side has room, it goes
// below the line's end, where it has the page's whole width.
pub fn Remark.label(self, target: Size, columns: Size) -> Label {
  width = wrap.width(@text)
  if target + width < columns {
    return Label { target, column: target, rows: ["╰ {@text}"], color: @color }
  }

  if width < target {
    return Label { target, column: target - width - 1, rows: ["{@text} ╯"], color: @color }
  }

  column = min(target, max(columns - width, 0))
  var rows: List<Text> = ["{" ".repeat(target - column)}│"]
  for row in wrap.rows(@text, Span { start: 0, end: @text.size }, columns) {
    rows.push(@text[row.start..row.end])
  }

  Label { target, column, rows, color: @color }
}

pub fn height(labels: [Label]) -> Int { labels.sum(label => label.rows.size) }

// The rightmost label is on top, so that the others' lines run down beside it. They're drawn from
// the bottom up, so where a line crosses a label, it's the label that shows.
pub fn draw(edit frame: Frame, left: Int, top: Int, labels: [Label]) {
  var y = top + height(labels)
  for label in labels {
    y -= label.rows.size
    style = Style { color: label.color }
    for above in top..y { frame.put(left + label.target, above, "│", style) }
    for index, row in label.rows { frame.put(left + label.column, y + index, row, style) }
  }
}

// If a row's labels need more than `room` rows, leaves out those on top until the one at the caret
// is in view. Scrolling can't help there, as it stops at the row itself.
pub fn count_to_show(labels: [Label], caret_column: Size, room: Int) -> Size {
  at = labels.find_last_where(label => label.target <= caret_column) else 0
  var end = labels.size
  while end > at + 1 and height(labels[at..end]) > room { end -= 1 }
  end
}
