// The text that's being edited, with its caret and its undo history.
import unicode
import ./lines { Span }

const byte_order_mark = "\u{feff}"

// One edit: at a byte offset, `removed` gave way to `inserted`. `caret` is where it was before.
data Splice { at: Size, removed: Text, inserted: Text, caret: Size }

spec fn Splice.undone(self, text: [u8]) -> [u8]? {
  end = @at + @inserted.size
  if end > text.size or text[@at..end] != @inserted.bytes { return none }
  text[..@at] + @removed.bytes + text[end..]
}

spec fn Splice.redone(self, text: [u8]) -> [u8]? {
  end = @at + @removed.size
  if end > text.size or text[@at..end] != @removed.bytes { return none }
  text[..@at] + @inserted.bytes + text[end..]
}

// Whether undoing the splices, from the last, takes out just what each put in and ends at `first`.
spec fn leads_back(text: [u8], past: [Frozen<Splice>], first: [u8]) -> Bool {
  splice = past.last() else return text == first
  splice.undone(text) is some(earlier) and leads_back(earlier, past[..past.size - 1], first)
}

spec fn can_redo(text: [u8], future: [Frozen<Splice>]) -> Bool {
  splice = future.last() else return true
  splice.redone(text) is some(later) and can_redo(later, future[..future.size - 1])
}

// The caret is a byte offset, and is never inside a character as a person sees it. The splices are
// frozen because the screen copies its state for every key.
pub type Buffer {
  pub readonly text: Text,
  pub readonly start: Size,  // after the file's byte order mark, which the caret stays behind
  pub readonly caret: Size,
  past: List<Frozen<Splice>> = [],
  future: List<Frozen<Splice>> = [],
  is_in_word: Bool = false,  // whether the next letter joins the last splice
  first: ProofOnly<Text>,    // the text that it was opened with
}
  // No edit is left out of the history, so undoing them all gives the first text.
  claim leads_back(@text, @past, @first) and can_redo(@text, @future)
  claim if @is_in_word {
    @future.is_empty() and @past.last() is some(last) and @caret == last.at + last.inserted.size
  }
  claim every method { @first == old @first }

pub fn Buffer.new(text: Str) -> Buffer {
  claim result.text == text and result.first == text

  start = if text.starts_with(byte_order_mark) { byte_order_mark.size } else { 0 }
  Buffer { text, start, caret: start, first: proof_only(text) }
}

pub spec fn Buffer.is_just_opened(self) -> Bool { @past.is_empty() and @future.is_empty() }

// Whether the next edit will be undone by itself, and so leave the text as it is now.
pub spec fn Buffer.is_at_undo_stop(self) -> Bool { not @is_in_word }

// Opens another text, with the caret at the start of the line with the same number, or of the last.
pub fn Buffer.reopened(self, text: Str) -> Buffer {
  claim result.text == text and result.is_just_opened()

  index = @text.bytes[..@caret].count(byte => byte == '\n')
  spans = lines.all(text)
  var opened = Buffer.new(text)
  opened.move_to(spans[min(index, spans.size - 1)].start)
  opened
}

pub fn Buffer.line(self) -> Span { lines.at(@text, @caret) }

// The caret's line, and the caret's offset in it.
pub fn Buffer.line_and_caret(self) -> (Str, Size) {
  line = @line()
  (@text[line.start..line.end], @caret - line.start)
}

// The offset that's one character on from a character's start, or the end of the text.
fn Buffer.step_from(self, offset: Size) -> Size {
  offset + unicode.first_graphemes(@text[offset..], 1).size
}

pub fn Buffer.next_offset(self) -> Size { @step_from(@caret) }

pub fn Buffer.previous_offset(self) -> Size {
  if @caret == @start { @start } else { unicode.grapheme_start(@text, @caret - 1) }
}

// An edit can join two characters into one, so an offset inside one moves on to its end.
pub fn Buffer.move_to(edit self, offset: Size) {
  require offset <= @text.size
  claim @text == old @text

  char_start = unicode.grapheme_start(@text, offset)
  @caret = max(if char_start == offset { offset } else { @step_from(char_start) }, @start)
  @is_in_word = false
}

// Replaces the bytes `start..end`, and leaves the caret after what it put there.
pub fn Buffer.replace(edit self, start: Size, end: Size, inserted: Str) {
  require @start <= start <= end <= @text.size
  claim @text.bytes == (old @text).bytes[..start] + inserted.bytes + (old @text).bytes[end..]

  if start == end and inserted.is_empty() { return }
  @past.push(Frozen.of(Splice { at: start, removed: @text[start..end], inserted, caret: @caret }))
  @future.clear()
  @text.replace_range(start, end, inserted)
  @is_in_word = false
  @move_to(start + inserted.size)
}

pub fn Buffer.insert(edit self, inserted: Str) { @replace(@caret, @caret, inserted) }

// A word that's typed a letter at a time is undone as one edit, with the space after it.
pub fn Buffer.type_char(edit self, char: Char) {
  spec caret = old @caret
  claim @text.bytes == (old @text).bytes[..caret] + "{char}".bytes + (old @text).bytes[caret..]
  claim if (old self).is_at_undo_stop() { @past.size == old @past.size + 1 }

  (typed, at) = ("{char}", @caret)
  if @is_in_word {
    @past[@past.size - 1].edit_value(splice => splice.inserted.add(typed))
    @text.insert(at, typed)
    @is_in_word = false
    @move_to(at + typed.size)
  } else {
    @insert(typed)
  }

  @is_in_word = not char.is_space() and @caret == at + typed.size
}

pub fn Buffer.end_word(edit self) { @is_in_word = false }

// Inserts text whose lines may end in any way, with the line breaks that the first line has.
pub fn Buffer.insert_lines(edit self, inserted: Str) {
  line_break = if @text.get(lines.at(@text, 0).end) == '\r' { "\r\n" } else { "\n" }
  @insert(inserted.replace("\r\n", "\n").replace("\r", "\n").replace("\n", line_break))
}

pub fn Buffer.delete_back(edit self) { @replace(@previous_offset(), @caret, "") }

pub fn Buffer.delete_forward(edit self) { @replace(@caret, @next_offset(), "") }

pub fn Buffer.undo(edit self) {
  claim @past.size == max(old @past.size - 1, 0)

  splice = @past.pop() else return
  @text.replace_range(splice.at, splice.at + splice.inserted.size, splice.removed)
  @future.push(splice)
  @is_in_word = false
  @move_to(splice.caret)
}

pub fn Buffer.redo(edit self) {
  splice = @future.pop() else return
  @text.replace_range(splice.at, splice.at + splice.removed.size, splice.inserted)
  @past.push(splice)
  @move_to(splice.at + splice.inserted.size)
}
