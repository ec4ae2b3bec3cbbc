// Wraps lines into the rows of a screen, and moves a caret between those rows.
import unicode
import extra/tui
import ./lines { Span }

const tab_columns = 4

// The columns that one character, as a person sees it, takes on the screen.
pub fn glyph_width(glyph: Str) -> Size {
  if glyph == "\t" { tab_columns } else { tui.display_width(glyph) }
}

pub fn width(text: Str) -> Size {
  var total = 0
  for glyph in unicode.graphemes(text) { total += glyph_width(glyph) }
  total
}

// Splits a line into rows, after a space where it can. The screen keeps one more column than
// `columns`, for that space or for a caret at the line's end.
pub fn rows(text: Str, line: Span, columns: Size) -> List<Span> {
  var found = List<Span>(), start = line.start, offset = line.start, used = 0
  var word_start = line.start, word_width = 0
  for glyph in unicode.graphemes(text[line.start..line.end]) {
    needed = glyph_width(glyph)
    room = if glyph == " " { columns + 1 } else { columns }
    while used + needed > room and offset > start {
      if word_start == start { (word_start, word_width) = (offset, 0) }
      found.push(Span { start, end: word_start })
      (start, used) = (word_start, word_width)
    }

    offset += glyph.size
    used += needed
    word_width += needed
    if glyph == " " { (word_start, word_width) = (offset, 0) }
  }

  found.push(Span { start, end: line.end })
  if used > columns { found.push(Span { start: line.end, end: line.end }) }
  found
}

// Which of a line's rows has an offset. One that's between two rows is at the start of the second.
pub fn row_with(line_rows: [Span], offset: Size) -> Size {
  line_rows.partition_point(row => row.start <= offset) - 1
}

pub fn column_of(text: Str, offset: Size, columns: Size) -> Size {
  line_rows = rows(text, lines.at(text, offset), columns)
  width(text[line_rows[row_with(line_rows, offset)].start..offset])
}

fn offset_in_row(text: Str, row: Span, is_last: Bool, column: Size) -> Size {
  var offset = row.start, used = 0
  for glyph in unicode.graphemes(text[row.start..row.end]) {
    used += glyph_width(glyph)
    if used > column or (offset + glyph.size == row.end and not is_last) { break }
    offset += glyph.size
  }

  offset
}

// Returns the offset that's `down` rows below another, or above if that's negative, and as near to
// `column` as the row allows. Past the first or the last row, it's that end of the text.
pub fn offset_below(text: Str, offset: Size, down: Int, column: Size, columns: Size) -> Size {
  var line = lines.at(text, offset)
  var line_rows = rows(text, line, columns)
  var index: Int = row_with(line_rows, offset) + down
  while index < 0 {
    line = lines.before(text, line) else return 0
    line_rows = rows(text, line, columns)
    index += line_rows.size
  }

  while index >= line_rows.size {
    index -= line_rows.size
    line = lines.after(text, line) else return text.size
    line_rows = rows(text, line, columns)
  }

  offset_in_row(text, line_rows[index], index == line_rows.size - 1, column)
}
