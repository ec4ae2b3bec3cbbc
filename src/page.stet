// Draws the notes, with each combo's verdicts marked in them.
import unicode
import extra/tui { Frame, Style }
import ./buffer { Buffer }
import ./checker { Verdict }
import ./lines { Span }
import ./moves { Roster }
import ./notation { Slot }
import ./remarks { Label, Remark }
import ./wrap

// Faults differ by more than their color, for terminals that have none.
table Ink | style: Style {
  prose   | Style {}
  faint   | Style { dim: true }
  hit     | Style { color: :cyan, bold: true }
  link    | Style { color: :green }
  miss    | Style { color: :red, bold: true }
  escape  | Style { color: :red, bold: true, reverse: true }
  unknown | Style { color: :yellow, underline: true }
}

// A line that's ready to draw. `inks` has an item for each of its bytes.
data Marked { line: Span, rows: List<Span>, inks: List<Ink>, remarks: List<Remark> }

// The inks for a slot's mark and for its name.
fn inks_for(verdict: Verdict) -> (Ink, Ink) {
  match verdict {
    :opener => (:faint, :hit)
    :link(link) => if link.connects() { (:link, :hit) } else { (:escape, :miss) }
    :refused(_, _) => (:escape, :miss)
    :unknown => (:faint, :unknown)
    :unchecked => (:faint, :faint)
  }
}

fn Marked.mark_slot(edit self, slot: Slot, verdict: Verdict, caret: Size?, columns: Size) {
  (mark_ink, name_ink) = inks_for(verdict)
  for at in slot.mark..slot.mark_end() { @inks[at] = mark_ink }
  for at in slot.start..slot.end() { @inks[at] = name_ink }

  if verdict is :link(link) and not link.connects() {
    text = "escape: {checker.shortfall(link)}"
    @remarks.push(Remark { offset: @line.start + slot.mark, text, color: :red })
  }

  if verdict is :refused(_, _) and verdict.complaint(slot.name) is some(text) {
    @remarks.push(Remark { offset: @line.start + slot.mark, text, color: :red })
  }

  // Every name is unknown while it's being typed, and a remark would make the rows jump.
  is_being_typed = caret is some(at) and slot.mark < at - @line.start <= slot.stop
  if verdict is :unknown and not is_being_typed {
    // After a brace that's never closed, the name can be a whole paragraph.
    text = unicode.truncate(checker.unknown_complaint(slot.name), columns)
    @remarks.push(Remark { offset: @line.start + slot.mark, text, color: :yellow })
  }
}

fn mark(text: Str, line: Span, roster: Roster, columns: Size, caret: Size?) -> Marked {
  var marked = Marked {
    line,
    rows: wrap.rows(text, line, columns),
    inks: List.filled(line.end - line.start, Ink.prose),
    remarks: [],
  }

  for combo in notation.find(text[line.start..line.end]) {
    marked.inks[combo.end - 1] = :faint
    if not combo.is_closed() {
      marked.remarks.push(Remark {
        offset: line.start + combo.start,
        text: checker.not_closed,
        color: :yellow,
      })
    }

    for at, verdict in checker.check(combo.strikes(), roster) {
      marked.mark_slot(combo.slots[at], verdict, caret, columns)
    }
  }

  marked
}

// The labels that go below a row, from left to right.
fn Marked.labels(self, text: Str, row: Span, columns: Size) -> List<Label> {
  first = @remarks.partition_point(remark => remark.offset < row.start)
  end = @remarks.partition_point(remark => remark.offset < row.end)
  @remarks[first..end].map(
    remark => remark.label(wrap.width(text[row.start..remark.offset]), columns)
  )
}

// How much of the page a row takes, with its remarks.
fn Marked.height(self, text: Str, index: Int, columns: Size) -> Int {
  1 + remarks.height(@labels(text, @rows[index], columns))
}

// The columns for line numbers, with a space on each side.
fn gutter_width(notes: Buffer) -> Size { max("{notes.text.count("\n") + 1}".size, 3) + 2 }

// How many of a page's columns the text wraps to.
pub fn text_columns(notes: Buffer, page_columns: Size) -> Size {
  max(page_columns - gutter_width(notes) - 1, 1)
}

// `top` is an offset in the first row that's shown. Returns the nearest one that keeps the caret's
// row and its remarks in view.
pub fn scroll(notes: Buffer, roster: Roster, top: Size, columns: Size, height: Size) -> Size {
  var marked = mark(notes.text, notes.line(), roster, columns, notes.caret)
  var index = wrap.row_with(marked.rows, notes.caret)
  latest = marked.rows[index].start
  var earliest = latest, used = 0
  loop {
    used += marked.height(notes.text, index, columns)
    if used > height { break }
    earliest = marked.rows[index].start
    if earliest <= top { break }
    if index == 0 {
      line = lines.before(notes.text, marked.line) else break
      marked = mark(notes.text, line, roster, columns, notes.caret)
      index = marked.rows.size
    }

    index -= 1
  }

  top.clamp(earliest, latest)
}

// How many rows down the caret goes for a page, or up if that's negative. It passes only as many
// as fit on the page with their remarks, so that none goes by unseen.
pub fn page_jump(
  notes: Buffer,
  roster: Roster,
  is_upward: Bool,
  columns: Size,
  height: Size,
) -> Int {
  step = if is_upward { -1 } else { 1 }
  var marked = mark(notes.text, notes.line(), roster, columns, caret: none)
  var index: Int = wrap.row_with(marked.rows, notes.caret), passed = 0, used = 0
  loop {
    index += step
    if not (0 <= index < marked.rows.size) {
      next = if is_upward {
        lines.before(notes.text, marked.line)
      } else {
        lines.after(notes.text, marked.line)
      }

      // A row past the last is that end of the notes.
      line = next else return step * (passed + 1)
      marked = mark(notes.text, line, roster, columns, caret: none)
      index = if is_upward { marked.rows.size - 1 } else { 0 }
    }

    used += marked.height(notes.text, index, columns)
    if used > height { return step * max(passed, 1) }
    passed += 1
  }
}

fn draw_text(edit frame: Frame, left: Int, y: Int, text: Str, marked: Marked, row: Span) {
  var x = left, offset = row.start
  for glyph in unicode.graphemes(text[row.start..row.end]) {
    if glyph != "\t" {
      frame.put(x, y, glyph, marked.inks[offset - marked.line.start].style)
    }

    x += wrap.glyph_width(glyph)
    offset += glyph.size
  }
}

// Draws from the row that has `top`, and puts the frame's cursor at the caret.
pub fn draw(edit frame: Frame, notes: Buffer, roster: Roster, top: Size) {
  (left, columns) = (gutter_width(notes), text_columns(notes, frame.columns))
  var line = lines.at(notes.text, top), y = 0
  var number = notes.text[..line.start].count("\n") + 1
  while y < frame.rows {
    marked = mark(notes.text, line, roster, columns, notes.caret)
    first = if top > line.start { wrap.row_with(marked.rows, top) } else { 0 }
    has_caret = line.start <= notes.caret <= line.end
    if first == 0 {
      frame.put(0, y, "{number}".pad_start(left - 1), Style { dim: not has_caret })
    }

    for index in first..marked.rows.size {
      if y >= frame.rows { return }
      row = marked.rows[index]
      draw_text(edit frame, left, y, notes.text, marked, row)
      var labels = marked.labels(notes.text, row, columns)
      if has_caret and index == wrap.row_with(marked.rows, notes.caret) {
        caret_column = wrap.width(notes.text[row.start..notes.caret])
        frame.cursor = (left + caret_column, y)
        labels.truncate(remarks.count_to_show(labels, caret_column, room: frame.rows - 1))
      }

      remarks.draw(edit frame, left, y + 1, labels)
      y += 1 + remarks.height(labels)
    }

    line = lines.after(notes.text, line) else return
    number += 1
  }
}
