// The boxes that open over the notes.
import extra/term_ui as ui
import extra/tui { Run, Style }
import ./actions
import ./app { App }
import ./files { Paths }
import ./listing { Column }
import ./moves { Cancel, Move }
import ./notation
import ./report { Report }

// This goes below the moves, and scrolls by itself.
fn cancel_table(edit state: App) {
  var pairs = List<(Str, Str, Cancel)>(), widest = 0, longest = 0
  for from, listed in state.roster.value.cancels {
    head = tui.display_width("{from} >> ")
    for into, cancel in listed {
      pairs.push((from, into, cancel))
      widest = max(widest, head + tui.display_width(into))
      longest = max(longest, cancel.delay)
    }
  }

  if pairs.is_empty() { return }
  columns = [
    Column { title: "Cancel", width: widest },
    Column { title: "Delay", width: "{longest}".size, label: "delay " },
    Column { title: "Limit", width: "once".size },
  ]

  state.selected_cancel = listing.show(
    "cancels",
    columns,
    pairs.size,
    state.selected_cancel,
    row => {
      (from, into, cancel) = pairs[row]
      ["{from} >> {into}", "{cancel.delay}", if cancel.is_once { "once" } else { "" }]
    },
  )

  if ui.is_pressed(:tab, help: "other table") {
    ui.focus(if ui.has_focus("moves") { "cancels" } else { "moves" })
  }
}

fn numbers(move: Move) -> [Int; 5] {
  [move.windup, move.recovery, move.stun, move.push, move.reach]
}

pub fn move_table(edit state: App) {
  entries = state.roster.value.moves.entry_list()
  var columns = [
    Column { title: "Move", width: 0 },
    Column { title: "Windup", width: 0, label: "windup " },
    Column { title: "Recovery", width: 0, label: "recovery " },
    Column { title: "Stun", width: 0, label: "stun " },
    Column { title: "Push", width: 0, label: "push " },
    Column { title: "Reach", width: 0, label: "reach " },
  ]

  for entry in entries {
    columns[0].width = max(columns[0].width, tui.display_width(entry.key))
    for at, number in numbers(entry.value) {
      columns[at + 1].width = max(columns[at + 1].width, "{number}".size)
    }
  }

  ui.dialog("moves", "Moves", width: :percent(96), height: :percent(80), () => {
    state.selected = listing.show("moves", columns, entries.size, state.selected, row => {
      [entries[row].key] + numbers(entries[row].value).map(number => "{number}")
    })

    cancel_table(edit state)
    ways_back(edit state)
  })
}

fn report_entry(tag: Str, color: tui.Color, text: Str) {
  ui.styled_text([Run { text: tag.pad_end(10), style: Style { color, bold: true } }, Run { text }])
}

// The rows are the broken combos, then the new loops, and then the old ones.
fn report_row(found: Report, row: Size) {
  new_row = row - found.broken.size
  old_row = new_row - found.new_loops.size
  if found.broken.get(row) is some(combo) {
    report_entry("broke", :red, "line {combo.line_number}: {notation.spell(combo.strikes)}")
    ui.row(() => {
      ui.text("", width: :fixed(10))
      ui.text(combo.complaints.join("\n"), width: :fill)
    })
  } else if found.new_loops.get(new_row) is some(cycle) {
    report_entry("new loop", :magenta, found.describe(cycle))
  } else {
    report_entry("old loop", :usual, found.describe(found.old_loops[old_row]))
  }
}

pub fn reload_report(edit state: App, frozen: Frozen<Report>) {
  found = frozen.value
  loops = found.new_loops.size + found.old_loops.size
  ui.dialog("report", "Reload report", width: :percent(90), height: :percent(80), () => {
    broke = found.broken.size.with_noun("combo", "combos")
    repeat = loops.with_noun("short loop repeats", "short loops repeat")
    ui.text("{broke} broke. {repeat} forever ({found.new_loops.size} new).")
    ui.separator()
    state.selected =
      ui.list("entries", found.broken.size + loops, state.selected, row => report_row(found, row))
    if found.broken.get(state.selected) is some(combo) and ui.is_pressed(:enter, help: "go to it") {
      state.go_to(combo.offset)
    }

    ways_back(edit state)
  })
}

// A prompt can open while the designer is typing, so none of these keys may answer one.
spec fn types_text(key: tui.Key, mods: tui.Mods) -> Bool {
  key is :char(_) | :enter | :tab and mods is not :ctrl
}

pub fn unsaved(edit state: App, paths: Paths, is_file_gone: Bool) {
  claim before ui.is_pressed(key, mods, _) { not types_text(key, mods) }

  ui.dialog("unsaved", "Quit", () => {
    if is_file_gone { ui.text("The notes' file is gone.") }
    if state.is_modified() { ui.text("The notes have changes that aren't saved.") }
    if ui.is_pressed(:char('s'), mods: :ctrl, help: "save and quit") {
      actions.save(edit state, paths, then_quit: true)
    }

    if ui.is_pressed(:char('d'), mods: :ctrl, help: "discard and quit") { ui.quit() }
    ways_back(edit state, ctrl_c_help: "back")
  })
}

pub fn changed_elsewhere(edit state: App, paths: Paths, then_quit: Bool) {
  claim before ui.is_pressed(key, mods, _) { not types_text(key, mods) }

  ui.dialog("changed", "Not saved", () => {
    ui.text("Another program has changed the notes' file. Saving would replace what it wrote.")
    if ui.is_pressed(:char('o'), mods: :ctrl, help: "overwrite it") {
      actions.save(edit state, paths, then_quit, overwrites: true)
    }

    ways_back(edit state)
  })
}

fn ways_back(edit state: App, ctrl_c_help: Str = "") {
  if ui.is_pressed(:escape, help: "back")
      or ui.is_pressed(:char('c'), mods: :ctrl, help: ctrl_c_help) {
    state.popup = :closed
  }

  ui.key_help()
}
