// The lines of a text, as byte offsets. A line ends with LF or CR LF.

// `start..end` leaves out the line break.
pub data Span { start: Size, end: Size }

// Returns the line that an offset is in, or whose line break it's at.
pub fn at(text: Str, offset: Size) -> Span {
  start = if text.bytes[..offset].find_last('\n') is some(found) { found + 1 } else { 0 }
  end = offset + text.bytes[offset..].find_or_end('\n')
  has_return = start < end < text.size and text[end - 1] == '\r'
  Span { start, end: if has_return { end - 1 } else { end } }
}

pub fn after(text: Str, line: Span) -> Span? {
  gap = try text.bytes[line.end..].find('\n')
  at(text, line.end + gap + 1)
}

pub fn before(text: Str, line: Span) -> Span? {
  if line.start == 0 { none } else { at(text, line.start - 1) }
}

pub fn all(text: Str) -> List<Span> {
  var spans: List<Span> = [at(text, 0)]
  while after(text, spans[spans.size - 1]) is some(next) { spans.push(next) }
  spans
}

test "a text has one more line than it has line breaks" {
  text = "a\r\n\nb\rc\n"
  expect all(text).map(line => text[line.start..line.end]) == ["a", "", "b\rc", ""]
  expect all("") == [Span { start: 0, end: 0 }]
  expect before(text, at(text, 3)) == Span { start: 0, end: 1 }
}
