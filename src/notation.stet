// Finds the combos that are written in a line of notes, as in "Try {jab > cross >> palm} here".

// The place for one move. Its numbers are byte offsets in the line.
pub data Slot {
  name: Text,       // empty if nothing is written there yet
  is_cancel: Bool,  // whether its mark is >>
  start: Size,      // where the name starts
  mark: Size,       // where the {, > or >> before the name starts
  stop: Size,       // the mark, the brace or the line's end after it
}

pub fn Slot.end(self) -> Int { @start + @name.size }

pub fn Slot.mark_end(self) -> Int {
  @mark + if @is_cancel { 2 } else { 1 }
}

// The part of the name that's before the caret.
pub fn Slot.before(self, caret: Size) -> Str { @name[..caret.clamp(@start, @end()) - @start] }

// It takes up the bytes `start..end` of its line, including its braces.
pub data Combo { start: Size, end: Size, slots: List<Slot> } where slots.size > 0

// If it isn't, it ends where its last slot does, at the next { or the line's end.
pub fn Combo.is_closed(self) -> Bool { @end > @slots[@slots.size - 1].stop }

// A move as a combo has it: its name, and whether it's written as a cancel of the move before.
pub data Strike { name: Text, is_cancel: Bool = false }

pub fn Combo.strikes(self) -> List<Strike> {
  claim result.size == @slots.size and every at, slot in @slots {
    result[at].name == slot.name and result[at].is_cancel == slot.is_cancel
  }

  @slots.map(slot => Strike { name: slot.name, is_cancel: slot.is_cancel })
}

// Such as "jab > cross >> palm". The first one's mark is left out.
pub fn spell(strikes: [Strike]) -> Text {
  var text = ""
  for at, strike in strikes {
    if at > 0 {
      text.add(if strike.is_cancel { " >> " } else { " > " })
    }

    text.add(strike.name)
  }

  text
}

pub spec fn is_mark(byte: u8) -> Bool { byte is '{' | '}' | '>' }

pub spec fn is_blank(byte: u8) -> Bool { byte is ' ' | '\t' | '\n' | '\r' | 12 }

// Whether a slot runs from its mark to the next one, and its name is all that's there but blanks.
pub spec fn is_slot(line: [u8], slot: Slot) -> Bool {
  end = slot.start + slot.name.size
  slot.mark_end() <= slot.start
    and slot.is_cancel == (line.get(slot.mark) == '>' and line.get(slot.mark + 1) == '>')
    and end <= slot.stop <= line.size
    and (every at in slot.mark_end()..slot.stop { not is_mark(line[at]) })
    and (slot.stop == line.size or is_mark(line[slot.stop]))
    and slot.name.bytes == line[slot.start..end]
    and (every at in slot.mark_end()..slot.start { is_blank(line[at]) })
    and (every at in end..slot.stop { is_blank(line[at]) })
    and (slot.start == end or not (is_blank(line[slot.start]) or is_blank(line[end - 1])))
}

// Whether the slots follow one another from the offset `start`, with > or >> between each two.
pub spec fn are_slots(line: [u8], start: Int, slots: [Slot]) -> Bool {
  every at, slot in slots {
    is_slot(line, slot)
      and if at == 0 {
        slot.mark == start
      } else {
        slot.mark == slots[at - 1].stop and line[slot.mark] == '>'
      }
  }
}

// Whether a combo starts at a brace, and has every slot as far as the next brace or the line's end.
pub spec fn is_combo(line: [u8], combo: Combo) -> Bool {
  stop = combo.slots[combo.slots.size - 1].stop
  line.get(combo.start) == '{'
    and are_slots(line, combo.start, combo.slots)
    and line.get(stop) != '>'
    and combo.end == if line.get(stop) == '}' { stop + 1 } else { stop }
}

const slot_ends = ascii_set("\{}>")

fn read_slot(line: Str, mark: Size) -> Slot {
  claim result.mark == mark and is_slot(line, result)

  is_cancel = line[mark] == '>' and line.get(mark + 1) == '>'
  mark_end = mark + if is_cancel { 2 } else { 1 }
  (written, _) = line[mark_end..].cut_in(slot_ends)
  stop = mark_end + written.size
  Slot { name: written.trim(), is_cancel, start: stop - written.trim_start().size, mark, stop }
}

// A combo that's never closed runs up to the next one, or to the end of the line.
fn read_combo(line: Str, start: Size) -> Combo {
  require line.get(start) == '{'
  claim result.start == start and is_combo(line, result)
  claim start < result.end <= line.size and every at in start + 1..result.end { line[at] != '{' }

  var slots = List<Slot>(), mark = start
  loop {
    invariant are_slots(line, start, slots) and start <= mark < line.size
    invariant if slots.last() is some(last) {
      mark == last.stop and line[mark] == '>'
    } else {
      mark == start
    }

    slots.push(read_slot(line, mark))
    mark = slots[slots.size - 1].stop
    match line.get(mark) {
      some('>') => continue
      some('}') => return Combo { start, end: mark + 1, slots }
      else => return Combo { start, end: mark, slots }
    }
  }
}

pub fn find(line: Str) -> List<Combo> {
  // There's one combo for each opening brace, in order.
  claim every combo in result { is_combo(line, combo) }
  claim every at in 0..line.size {
    if line[at] == '{' {
      any combo in result { combo.start == at }
    }
  }

  claim every at in 1..result.size {
    result[at - 1].start < result[at - 1].end <= result[at].start
  }

  var combos = List<Combo>(), from = 0
  while line.bytes[from..].find('{') is some(gap) {
    invariant from <= line.size
      and every combo in combos { is_combo(line, combo) and combo.start < combo.end <= from }
    invariant every at in 0..from {
      if line[at] == '{' {
        any combo in combos { combo.start == at }
      }
    }

    combo = read_combo(line, from + gap)
    from = combo.end
    combos.push(combo)
  }

  combos
}

// Returns the combo that a caret is inside, and which of its slots the caret is in.
pub fn slot_at(line: Str, caret: Size) -> (Combo, Size)? {
  claim if result is some((combo, at)) {
    is_combo(line, combo)
      and at < combo.slots.size
      and combo.slots[at].mark < caret <= combo.slots[at].stop
  }

  for combo in find(line) {
    if combo.slots.find_where(slot => slot.mark < caret <= slot.stop) is some(at) {
      return (combo, at)
    }
  }

  none
}

// A caret, as an offset in its line, with the combo that it's inside and its slot's position there.
pub data Place { combo: Combo, at: Size, caret: Size }

pub fn Place.slot(self) -> read Slot { @combo.slots[@at] }
