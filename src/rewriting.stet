// Proves what a combo reads as after one of its names is replaced in the text. Nothing here runs.
import ./moves { is_name }
import ./notation { Combo, Slot, is_combo, is_slot }

// Whether `start..end` is all of a slot's name, or a place in a slot that has none.
pub spec fn spans_name(slot: Slot, start: Int, end: Int) -> Bool {
  if slot.name.size == 0 {
    slot.mark_end() <= start <= slot.stop and end == start
  } else {
    start == slot.start and end == slot.start + slot.name.size
  }
}

// The bytes `start..end` of the line `before` give way to `name`, which makes the line `after`.
// If `adds_cancel` is set, the slot's > becomes >> as well.
pub spec data Rewrite {
  before: [u8],
  start: Int,
  end: Int,
  name: [u8],
  adds_cancel: Bool,
  after: [u8],
}

pub spec fn arrow(adds_cancel: Bool) -> [u8] {
  if adds_cancel { ['>'] } else { [] }
}

pub spec fn Rewrite.replaces(self, slot: Slot) -> Bool {
  slot.mark < @start <= @end <= @before.size
    and @after
      == @before[..slot.mark]
        + arrow(@adds_cancel)
        + @before[slot.mark..@start]
        + @name
        + @before[@end..]
    and (not @adds_cancel or (@before[slot.mark] == '>' and not slot.is_cancel))
    and spans_name(slot, @start, @end)
    and is_name(@name)
}

spec fn Rewrite.growth(self) -> Int { arrow(@adds_cancel).size + @name.size - (@end - @start) }

proof fn replaced_slot(change: Rewrite, was: Slot, now: Slot) {
  require change.replaces(was), is_slot(change.before, was), is_slot(change.after, now)
  require now.mark == was.mark
  claim now.stop == was.stop + change.growth() and now.name.bytes == change.name
  claim now.is_cancel == (was.is_cancel or change.adds_cancel)
}

// Slots before the changed one stay where they were, and those after it move along together.
proof fn slots_match(change: Rewrite, was: Combo, now: Combo, at: Int, index: Int) {
  require is_combo(change.before, was), is_combo(change.after, now), now.start == was.start
  require 0 <= at < was.slots.size, change.replaces(was.slots[at]), 0 <= index < was.slots.size
  claim index < now.slots.size
  claim now.slots[index].stop
    == was.slots[index].stop + if index < at { 0 } else { change.growth() }
  claim change.after.get(now.slots[index].stop) == change.before.get(was.slots[index].stop)
  claim now.slots[index].name.bytes
    == if index == at { change.name } else { was.slots[index].name.bytes }
  claim now.slots[index].is_cancel
    == (was.slots[index].is_cancel or (index == at and change.adds_cancel))

  if index > 0 { slots_match(change, was, now, at, index - 1) }
  if index < at {
    in_order(change.before, was, index, at)
  } else if index == at {
    replaced_slot(change, was.slots[index], now.slots[index])
  } else {
    in_order(change.before, was, at, index)
  }
}

proof fn in_order(line: [u8], combo: Combo, first: Int, later: Int) {
  require is_combo(line, combo), 0 <= first < later < combo.slots.size
  claim combo.slots[first].stop <= combo.slots[later].mark

  if first < later - 1 { in_order(line, combo, first, later - 1) }
}

pub proof fn keeps_brace(change: Rewrite, was: Combo, at: Int) {
  require is_combo(change.before, was), 0 <= at < was.slots.size, change.replaces(was.slots[at])
  claim change.after.get(was.start) == '{'

  if at > 0 { in_order(change.before, was, 0, at) }
}

// The combo has the new name and mark in that slot, and is otherwise the same.
pub proof fn reads_back(change: Rewrite, was: Combo, now: Combo, at: Int) {
  require is_combo(change.before, was), is_combo(change.after, now), now.start == was.start
  require 0 <= at < was.slots.size, change.replaces(was.slots[at])
  claim now.slots.size == was.slots.size
  claim every index, slot in was.slots {
    now.slots[index].name.bytes == if index == at { change.name } else { slot.name.bytes }
      and now.slots[index].is_cancel == (slot.is_cancel or (index == at and change.adds_cancel))
  } by {
    slots_match(change, was, now, at, index)
  }

  slots_match(change, was, now, at, was.slots.size - 1)
}
