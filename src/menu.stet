// The list of moves that drops down from the caret.
import unicode
import extra/tui { Frame, Style }

const most_rows = 8

// It opens below the caret, or above if there's more room there.
pub fn draw(edit frame: Frame, names: [Text], selected: Size) {
  (column, row) = frame.cursor else return
  below = frame.rows - row - 1
  is_below = below >= min(names.size, most_rows) or below >= row
  height = min(min(names.size, most_rows), if is_below { below } else { row })
  first = max(selected - height + 1, 0)
  width = names.map(name => tui.display_width(name)).max() else return
  left = max(min(column - 1, frame.columns - width - 3), 0)
  top = if is_below { row + 1 } else { row - height }

  for at in first..first + height {
    has_more = at == first + height - 1 and at + 1 < names.size
    entry = "{if at == selected { "▸" } else { " " }}{unicode.pad_end(names[at], width)} "
    style = Style { color: if at == selected { :cyan } else { :usual }, reverse: true }
    frame.put(left, top + at - first, entry + if has_more { "↓" } else { " " }, style)
  }
}

test "a long menu scrolls, and opens upward at the bottom of the page" {
  var frame = Frame.new((12, 4))
  frame.cursor = (11, 3)
  draw(edit frame, ["a", "b", "c", "dd", "e"], 3)
  expect frame.text().lines().map(row => row.trim()).first_items(3) == ["b", "c", "▸dd ↓"]
}
