// Finds the combos that are written in a line of notes, as in "Try {jab > jab > cross} here".

// The place for one move. Its numbers are byte offsets in the line.
pub data Slot {
  name: Text,   // empty if nothing is written there yet
  start: Size,  // where the name starts
  mark: Size,   // the { or > before the name
  stop: Size,   // the >, the brace or the line's end after it
}

pub fn Slot.end(self) -> Int { @start + @name.size }

// It takes up the bytes `start..end` of its line, including its braces.
pub data Combo { start: Size, end: Size, slots: List<Slot> } where slots.size > 0

pub fn Combo.names(self) -> List<Text> { @slots.map(slot => slot.name) }

const slot_ends = ascii_set("\{}>")

fn read_slot(line: Str, mark: Size) -> Slot {
  (written, _) = line[mark + 1..].cut_in(slot_ends)
  stop = mark + 1 + written.size
  Slot { name: written.trim(), start: stop - written.trim_start().size, mark, stop }
}

// A combo that's never closed runs up to the next one, or to the end of the line.
fn read_combo(line: Str, start: Size) -> Combo {
  var slots = List<Slot>(), mark = start
  loop {
    slots.push(read_slot(line, mark))
    mark = slots[slots.size - 1].stop
    match line.get(mark) {
      some('>') => continue
      some('}') => return Combo { start, end: mark + 1, slots }
      else => return Combo { start, end: mark, slots }
    }
  }
}

pub fn find(line: Str) -> List<Combo> {
  var combos = List<Combo>(), from = 0
  while line.bytes[from..].find('{') is some(gap) {
    combo = read_combo(line, from + gap)
    from = combo.end
    combos.push(combo)
  }

  combos
}

// Returns the combo that a caret is inside, and which of its slots the caret is in.
pub fn slot_at(line: Str, caret: Size) -> (Combo, Size)? {
  for combo in find(line) {
    if combo.slots.find_where(slot => slot.mark < caret <= slot.stop) is some(at) {
      return (combo, at)
    }
  }

  none
}
