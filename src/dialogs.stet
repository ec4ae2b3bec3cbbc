// The boxes that open over the notes.
import extra/term_ui as ui
import extra/tui { Run, Style }
import ./actions
import ./app { App, TableRows }
import ./files { Paths }
import ./listing { Column, Layout }
import ./moves { Cancel, Move, Roster }
import ./notation
import ./report { Report }

fn numbers(move: Move) -> [Int; 5] {
  [move.windup, move.recovery, move.stun, move.push, move.reach]
}

fn move_cells(name: Str, values: [Int]) -> List<Text> { [name] + values.map(number => "{number}") }

fn cancel_cells(from: Str, into: Str, cancel: Cancel) -> List<Text> {
  ["{from} >> {into}", "{cancel.delay}", if cancel.is_once { "once" } else { "" }]
}

// The cells of a made-up move, which has the longest name and the longest of each number.
fn widest_move(roster: Roster) -> List<Text> {
  var name: Str = "", name_width = 0, values = [0; 5], sizes = [0; 5]
  for each_name, move in roster.moves {
    width = tui.display_width(each_name)
    if width > name_width { (name, name_width) = (each_name, width) }
    for at, number in numbers(move) {
      size = "{number}".size
      if size > sizes[at] { (values[at], sizes[at]) = (number, size) }
    }
  }

  move_cells(name, values)
}

// The same for a cancel, with the longest pair of names and the longest delay.
fn widest_cancel(roster: Roster) -> List<Text> {
  var pair: (Str, Str) = ("", ""), pair_width = 0, longest = Cancel { delay: 0, is_once: true }
  for from, listed in roster.cancels {
    from_width = tui.display_width(from)
    for into, cancel in listed {
      width = from_width + tui.display_width(into)
      if width > pair_width { (pair, pair_width) = ((from, into), width) }
      longest.delay = max(longest.delay, cancel.delay)
    }
  }

  cancel_cells(pair.0, pair.1, longest)
}

// Returns the row that's selected now, as `cancel_table` does.
fn move_table(roster: Roster, selected: Size) -> Size {
  layout = Layout {
    columns: ["Move", "Windup", "Recovery", "Stun", "Push", "Reach"].map(title => Column { title }),
    widest: widest_move(roster),
  }

  listing.show("moves", layout, roster.moves.size, selected, row => {
    move_cells(roster.moves.key_at(row), numbers(roster.moves.value_at(row)))
  })
}

// This goes below the moves, and scrolls by itself. Its rows are grouped by their first move.
fn cancel_table(roster: Roster, selected: Size) -> Size {
  var group_starts = List<Size>(), count = 0
  for _, listed in roster.cancels {
    group_starts.push(count)
    count += listed.size
  }

  if count == 0 { return selected }
  layout = Layout {
    columns: [
      Column { title: "Cancel" },
      Column { title: "Delay" },
      Column { title: "Limit", has_label: false },
    ],
    widest: widest_cancel(roster),
  }

  chosen = listing.show("cancels", layout, count, selected, row => {
    group = group_starts.partition_point(start => start <= row) - 1
    (listed, at) = (roster.cancels.value_at(group), row - group_starts[group])
    cancel_cells(roster.cancels.key_at(group), listed.key_at(at), listed.value_at(at))
  })

  if ui.is_pressed(:tab, help: "other table") {
    ui.focus(if ui.has_focus("moves") { "cancels" } else { "moves" })
  }

  chosen
}

pub fn tables(edit state: App, selected: TableRows) {
  ui.dialog("moves", "Moves", width: :percent(96), height: :percent(80), () => {
    move = move_table(state.roster.value, selected.move)
    cancel = cancel_table(state.roster.value, selected.cancel)
    state.popup = :tables(TableRows { move, cancel })
    ways_back(edit state)
  })
}

fn report_entry(tag: Str, color: tui.Color, text: Str) {
  ui.styled_text([Run { text: tag.pad_end(10), style: Style { color, bold: true } }, Run { text }])
}

// The rows are the broken combos, then the new loops, and then the old ones.
fn report_row(found: Report, row: Size) {
  new_row = row - found.broken.size
  old_row = new_row - found.new_loops.size
  if found.broken.get(row) is some(combo) {
    report_entry("broke", :red, "line {combo.line_number}: {notation.spell(combo.strikes)}")
    ui.row(() => {
      ui.text("", width: :fixed(10))
      ui.text(combo.complaints.join("\n"), width: :fill)
    })
  } else if found.new_loops.get(new_row) is some(cycle) {
    report_entry("new loop", :magenta, found.describe(cycle))
  } else {
    report_entry("old loop", :usual, found.describe(found.old_loops[old_row]))
  }
}

pub fn reload_report(edit state: App, frozen: Frozen<Report>, selected: Size) {
  found = frozen.value
  loops = found.new_loops.size + found.old_loops.size
  ui.dialog("report", "Reload report", width: :percent(90), height: :percent(80), () => {
    broke = found.broken.size.with_noun("combo", "combos")
    repeat = loops.with_noun("short loop repeats", "short loops repeat")
    ui.text("{broke} broke. {repeat} forever ({found.new_loops.size} new).")
    ui.separator()
    chosen = ui.list("entries", found.broken.size + loops, selected, row => report_row(found, row))
    state.popup = :report(frozen, chosen)
    if found.broken.get(chosen) is some(combo) and ui.is_pressed(:enter, help: "go to it") {
      state.go_to(combo.offset)
    }

    ways_back(edit state)
  })
}

// A prompt can open while the designer is typing, so none of these keys may answer one.
spec fn types_text(key: tui.Key, mods: tui.Mods) -> Bool {
  key is :char(_) | :enter | :tab and mods is not :ctrl
}

pub fn unsaved(edit state: App, paths: Paths, is_file_gone: Bool) {
  claim before ui.is_pressed(key, mods, _) { not types_text(key, mods) }

  ui.dialog("unsaved", "Quit", () => {
    if is_file_gone { ui.text("The notes' file is gone.") }
    if state.is_modified() { ui.text("The notes have changes that aren't saved.") }
    if ui.is_pressed(:char('s'), mods: :ctrl, help: "save and quit") {
      actions.save(edit state, paths, then_quit: true)
    }

    if ui.is_pressed(:char('d'), mods: :ctrl, help: "discard and quit") { ui.quit() }
    ways_back(edit state, ctrl_c_help: "back")
  })
}

pub fn changed_elsewhere(edit state: App, paths: Paths, then_quit: Bool) {
  claim before ui.is_pressed(key, mods, _) { not types_text(key, mods) }

  ui.dialog("changed", "Not saved", () => {
    ui.text("Another program has changed the notes' file. Saving would replace what it wrote.")
    if ui.is_pressed(:char('o'), mods: :ctrl, help: "overwrite it") {
      actions.save(edit state, paths, then_quit, overwrites: true)
    }

    ways_back(edit state)
  })
}

fn ways_back(edit state: App, ctrl_c_help: Str = "") {
  if ui.is_pressed(:escape, help: "back")
      or ui.is_pressed(:char('c'), mods: :ctrl, help: ctrl_c_help) {
    state.popup = :closed
  }

  ui.key_help()
}
