// The lines of a text, as byte offsets. A line ends with LF or CR LF.

// `start..end` leaves out the line break.
pub data Span { start: Size, end: Size }

// Whether a span is a whole line, and nothing more.
pub spec fn is_line(text: [u8], line: Span) -> Bool {
  line.start <= line.end <= text.size
    and (line.start == 0 or text[line.start - 1] == '\n')
    and (every offset in line.start..line.end { text[offset] != '\n' })
    and (line.end == text.size or break_size(text, line.end) > 0)
    and not (line.start < line.end and break_size(text, line.end - 1) == 2)
}

// The size of the line break that starts at an offset, or 0 if none does.
pub spec fn break_size(text: [u8], offset: Int) -> Int {
  if text.get(offset) == '\n' { return 1 }
  if text.get(offset) == '\r' and text.get(offset + 1) == '\n' { 2 } else { 0 }
}

// Returns the line that an offset is in, or whose line break it's at.
pub fn at(text: Str, offset: Size) -> Span {
  claim is_line(text, result) and result.start <= offset <= result.end + 1
  claim offset <= result.end or break_size(text, result.end) == 2

  start = if text.bytes[..offset].find_last('\n') is some(found) { found + 1 } else { 0 }
  end = offset + text.bytes[offset..].find_or_end('\n')
  has_return = start < end < text.size and text[end - 1] == '\r'
  Span { start, end: if has_return { end - 1 } else { end } }
}

pub spec fn follows(text: [u8], line: Span, next: Span) -> Bool {
  line.end < text.size and next.start == line.end + break_size(text, line.end)
}

pub fn after(text: Str, line: Span) -> Span? {
  claim if is_line(text, line) {
    if result is some(next) {
      is_line(text, next) and follows(text, line, next)
    } else {
      line.end == text.size
    }
  }

  gap = try text.bytes[line.end..].find('\n')
  at(text, line.end + gap + 1)
}

pub fn before(text: Str, line: Span) -> Span? {
  if line.start == 0 { none } else { at(text, line.start - 1) }
}

pub spec fn are_first_lines(text: [u8], spans: [Span]) -> Bool {
  spans.size > 0
    and spans[0].start == 0
    and (every line in spans { is_line(text, line) })
    and every index in 1..spans.size { follows(text, spans[index - 1], spans[index]) }
}

pub fn all(text: Str) -> List<Span> {
  // Nothing but line breaks is left out.
  claim are_first_lines(text, result) and result[result.size - 1].end == text.size

  var spans: List<Span> = [at(text, 0)]
  while after(text, spans[spans.size - 1]) is some(next) { spans.push(next) }

  spans
}

test "a text has one more line than it has line breaks" {
  text = "a\r\n\nb\rc\n"
  expect all(text).map(line => text[line.start..line.end]) == ["a", "", "b\rc", ""]
  expect all("") == [Span { start: 0, end: 0 }]
  expect before(text, at(text, 3)) == Span { start: 0, end: 1 }
}
