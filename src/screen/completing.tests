// Tab, and its menu.
import system { FakeDisk }
import /test/keys { ctrl, down, escape, left, right, shift_tab, up }
import ../checker
import ../fight_model { Game, Pick, Press, SmallMove, letters, play }
import ../moves { Roster }
import ../notation
import ../sample
import ./harness { Editor, after_keys, after_typing, at_caret, two_moves }

with Fs, Disk, FileInfo, FileControl = FakeDisk.new()

// Each name starts with the one before it, so that a part of one can be taken for another.
const nested_names: List<Text> = ["掌", "掌k", "掌ké"]

// Those of the moves at `picks` that could be at `slot` in a combo, by playing it with each.
fn playable(small: [SmallMove], combo: [Int], slot: Size, picks: [Int]) -> List<Int> {
  picks.filter(pick => {
    var chain = combo.map(each => small[each].move())
    chain[slot] = small[pick].move()
    misses = [(0, 0)] + play(chain)
    misses[slot..].first_items(2).all(miss => miss == (0, 0))
      and misses[slot..].all(miss => miss.1 == 0)
  })
}

// Whether the move at `slot` could be offered there, by playing the combo with and without its
// cancels.
fn plays(game: Game, combo: [Press], slot: Size) -> Bool {
  var plain = copy combo
  for at in slot..min(slot + 2, combo.size) { plain[at].is_cancel = false }
  (faults, others) = (game.faults(combo), game.faults(plain))
  faults[slot..].first_items(2).all(fault => fault.is_empty())
    and faults[min(slot + 2, combo.size)..] == others[min(slot + 2, combo.size)..]
    and play(combo.map(press => game.moves[press.pick].move()))[slot..].all(miss => miss.1 == 0)
}

type Length = Int where 1 <= it <= 3

type MenuRow = Int where 0 <= it <= 4

test "Tab completes the only move that fits, and otherwise opens a menu" {
  expect after_keys("", "\{jab > c\t") == `{jab > cross|}`
  expect after_keys("", "\{jab > \t{down}{down}\r") == `{jab > elbow|}`
  expect after_keys("", "\{jab > \t{up}\t\r") == `{jab > jab|}`
  expect after_keys("", "\{jab > \te\r") == `{jab > elbow|}`
  expect after_keys("", "a\t") == "a\t|"
}

test "Shift-Tab goes from the top of the menu round to its last row" {
  var editor = after_typing("\{", "{two_moves}\nelbow 5 10 17 0 1")
  expect editor.screen.contains("─ Any move can open a combo ─")
  editor.press("jab > \t")
  expect editor.menu() == ["jab", "cross", "elbow"]
  editor.press("{shift_tab}\r")
  expect editor.state.notes.text == `{jab > elbow}`
}

test "Tab inside a name replaces all of it" {
  expect after_keys(`{jab > cross}`, "{right.repeat(9)}\t") == `{jab > cross|}`
  expect after_keys(`{jab > crane > sweep}`, "{right.repeat(9)}\t") == `{jab > cross| > sweep}`
  expect after_keys(`{jab >  sweep }`, "{right.repeat(7)}\t{down}\r") == `{jab >  cross| }`
}

test "Tab between a cancel's arrows puts the name after them" {
  var editor = Editor.new("", sample.with_cancels())
  editor.press("\{palm >>{left}\t")
  expect editor.marked() == `{palm >>pull|}`
}

test "wherever the caret is, Tab leaves a move that hits and changes nothing else" (
  small: [SmallMove; 3],
  combo: [Pick; 3],
  slot: Pick,
  letters_before_caret: Pick,
  choice: Pick,
) {
  roster = Roster { moves: Map.of([0, 1, 2], at => (nested_names[at], small[at].move())) }
  names = combo.map(at => nested_names[at])
  head = "掌\r\n\{掌} or \{ " + names[..slot].map(name => "{name} > ").join("")
  tail = names[slot + 1..].map(name => ">{name}").join("") + "} é\r\n\{"

  // At a name's end, Tab would offer its family or start another link.
  typed = Text.from_chars(names[slot].char_list()[..min(letters_before_caret, combo[slot])])
  var editor = Editor.new(head + names[slot] + tail, roster)
  editor.state.go_to(head.size + typed.size)
  editor.press("\t")
  if editor.state.popup is :menu(open) and not open.is_family {
    editor.press("{down.repeat(choice)}\r")
  }

  starting = [0, 1, 2].filter(at => nested_names[at].starts_with(typed))
  fitting = playable(small, combo.map(at => Int(at)), slot, starting)
  if fitting.is_empty() {
    expect editor.state.notes.text == head + names[slot] + tail
  } else {
    expect editor.marked() == "{head}{nested_names[fitting[choice % fitting.size]]}|{tail}"
  }
}

test "Tab after a name starts the next link" {
  expect after_keys("", "\{j\t\t\r\t\r\t") == `{jab > jab > jab > cross|}`
  expect after_keys(`{jab > sweep}`, "{right.repeat(4)}\t") == `{jab > cross| > sweep}`
  expect after_keys(`{jab  > sweep}`, "{right.repeat(5)}\t") == `{jab > cross|  > sweep}`
}

test "Tab adds no link if nothing fits between two moves" {
  expect after_keys(`{jab > hook}`, "{right.repeat(4)}\t") == `{jab| > hook}`
}

test "Tab puts in a longer name at once, if it's the only one that connects" {
  var editor = after_typing("\{jab > kick\t", sample.kicks)
  expect editor.marked() == `{jab > kick_low|}` and editor.menu() == []
  editor.press(ctrl('z'))
  expect editor.marked() == `{jab > kick|}`
}

test "Tab offers a whole name and the longer ones, and a longer one takes its place" {
  var editor = after_typing("\{step > kick\t", sample.kicks)
  expect editor.marked() == `{step > kick|}` and editor.menu() == ["kick", "kick_low", "kick_high"]
  editor.press("{down}\r")
  expect editor.marked() == `{step > kick_low|}` and editor.menu() == []
}

test "choosing the typed name goes on to the next link" {
  editor = after_typing("\{step > kick\t\r", sample.kicks)
  expect editor.marked() == `{step > kick > |}` and editor.menu() == ["jab", "kick_low", "step"]
}

test "Tab after a name that starts no longer one goes on to the next link" {
  editor = after_typing("\{step > kick_low\t", sample.kicks)
  expect editor.marked() == `{step > kick_low > |}` and editor.menu() == ["jab", "kick_low", "step"]
}

test "the typed name comes first only in Tab's menu, and the panel previews the right row" {
  kick_last = "kick_low 5 9 18 1\nkick_high 12 9 18 1\nkick 9 9 18 1\nstep 4 4 20 0"
  var editor = after_typing("\{step > kick\t", kick_last)
  expect editor.menu() == ["kick", "kick_low", "kick_high"]
  expect editor.screen.contains("step > kick  links")
  editor.press(down)
  expect editor.screen.contains("step > kick_low  links")

  // A menu that typing has narrowed keeps the file's order, and its choice adds no link.
  editor = after_typing("\{step > \tkick", kick_last)
  expect editor.menu() == ["kick_low", "kick_high", "kick"]
  editor.press("{up}\r")
  expect editor.marked() == `{step > kick|}` and editor.menu() == []
}

test "typing narrows the menu of longer names, and Esc closes it" {
  expect after_typing("\{step > kick\t_", sample.kicks).menu() == ["kick_low", "kick_high"]
  expect after_typing("\{step > kick\t_h\r", sample.kicks).marked() == `{step > kick_high|}`
  editor = after_typing("\{step > kick\t{escape}", sample.kicks)
  expect editor.marked() == `{step > kick|}` and editor.menu() == []
}

test "Tab offers no longer name past a space, or after an unknown move" {
  expect after_typing("\{jab > kick \t", sample.kicks).marked() == `{jab > kick > | }`
  editor = after_typing("\{stp > kick\t", sample.kicks)
  expect editor.marked() == `{stp > kick|}`
  expect editor.status() == "Nothing was checked, as no move is named stp"
}

test "at the end of a whole name, Tab offers the family that plays, or else the next link" (
  small: [SmallMove; 3],
  picks: [Pick; 3],
  length: Length,
  at: Pick,
  choice: Pick,
) {
  file_order: List<Int> = each([0, 1, 2], [2, 0, 1], [2, 1, 0])
  roster = Roster { moves: Map.of(file_order, pick => (nested_names[pick], small[pick].move())) }
  (combo, slot) = (picks[..length].map(pick => Int(pick)), at % length)
  head = "\{" + combo[..slot].map(pick => "{nested_names[pick]} > ").join("")
  tail = combo[slot + 1..].map(pick => " > {nested_names[pick]}").join("") + "}"
  typed = nested_names[combo[slot]]
  var editor = Editor.new(head + typed + tail, roster)
  editor.state.go_to(head.size + typed.size)
  editor.press("\t")

  longer = playable(small, combo, slot, file_order.filter(pick => pick > combo[slot]))
  if not longer.is_empty() {
    names = (playable(small, combo, slot, [combo[slot]]) + longer).map(pick => nested_names[pick])
    if names.size > 1 {
      expect editor.marked() == "{head}{typed}|{tail}" and editor.choices() == names
      editor.press("{down.repeat(choice)}\r")
    }

    chosen = names[choice % names.size]
    if chosen != typed {
      expect editor.marked() == "{head}{chosen}|{tail}" and editor.state.popup is :closed
      return
    }
  }

  extended = combo[..slot + 1] + [0] + combo[slot + 1..]
  next = playable(small, extended, slot + 1, file_order).map(pick => nested_names[pick])
  expect (editor.state.popup is :menu(_)) == (next.size > 1)
  match next {
    [] => expect editor.marked() == "{head}{typed}|{tail}"
      and editor.status() == "No move connects here"
    [only] => expect editor.marked() == "{head}{typed} > {only}|{tail}"
    else => expect editor.marked() == "{head}{typed} > |{tail}" and editor.choices() == next
  }
}

test "Tab offers the cancels after the links, and one Ctrl-Z undoes a cancel's mark and name" {
  var editor = after_typing(`{cross`, sample.cancel_file)
  expect editor.move_list() == "After cross: jab  cross  >> palm"
  editor.press("\t")
  expect editor.marked() == `{cross > |}` and editor.menu() == ["jab", "cross", ">> palm"]
  editor.press("{down}{down}")
  expect editor.screen.contains("cross >> palm  links, with 4 frames to spare")
  editor.press("\r")
  expect editor.marked() == `{cross >> palm|}`
  editor.press(ctrl('z'))
  expect editor.marked() == `{cross > |}`
  expect after_typing("\{cross >> \t", sample.cancel_file).menu() == ["jab", "palm"]
}

test "Tab adds a link that only a cancel can take, unless that cancel is used" {
  expect after_typing("\{palm\t", sample.cancel_file).marked() == `{palm >> pull|}`
  editor = after_typing("\{palm >> pull > cross >> palm\t", sample.cancel_file)
  expect editor.marked() == `{palm >> pull > cross >> palm|}`
  expect editor.status() == "No move connects here"
}

test "a move that Tab adds before a cancel leaves that cancel's mark alone" {
  var editor = at_caret(`{jab|>>palm}`, sample.with_cancels())
  editor.press("\t")
  expect editor.marked() == `{jab > cross|>>palm}`
}

test "a typed name that only connects as a cancel is first in its family, and goes on as one" {
  var editor = after_typing("\{cross > palm\t", "{sample.palms}\npalm >> cross 1")
  expect editor.choices() == [">> palm", "palm_low", ">> palm_far"]
  editor.press("\r")
  expect editor.marked() == `{cross >> palm > |}` and editor.menu() == [">> cross", ">> pull"]
  editor.press(ctrl('z'))
  expect editor.marked() == `{cross > palm|}`
  editor.press("\t{up}\r")
  expect editor.marked() == `{cross >> palm_far|}`
}

test "the typed name becomes a cancel even if no move can follow it" {
  editor = after_typing("\{cross > palm\t\r", sample.palms.replace("pull  4", "pull  40"))
  expect editor.marked() == `{cross >> palm|}` and editor.status() == "No move connects here"
}

test "among any links and cancels, Tab offers what plays, and changes no other mark" (
  game: Game,
  presses: [Press; 5],
  choice: Pick,
) {
  for slot in 0..presses.size {
    var labels = List<Text>(), results = List<Text>(), combo = presses
    for adds_cancel in [false, true] {
      for pick in 0..3 {
        combo[slot] = Press { pick, is_cancel: presses[slot].is_cancel or adds_cancel }
        if labels.has(letters[pick]) or not plays(game, combo, slot) { continue }
        labels.push("{if adds_cancel { ">> " } else { "" }}{letters[pick]}")
        results.push("掌\n\{{fight_model.written(combo)}}")
      }
    }

    notes = "掌\n\{{fight_model.written(presses)}}"
    var editor = Editor.new(notes, game.roster())
    editor.state.go_to("掌\n".size + fight_model.written(presses[..slot + 1]).size)
    editor.press("\t")
    if labels.size > 1 {
      expect editor.choices() == labels
      editor.press("{down.repeat(choice)}\r")
    }

    expect editor.state.popup is :closed
    expect editor.state.notes.text
      == if results.is_empty() { notes } else { results[choice % results.size] }
    editor.press(ctrl('z'))
    expect editor.state.notes.text == notes
  }
}

test "when typing narrows the menu, its first move is the one that's chosen" {
  roster = moves.parse("a 1 1 9 0\nba 1 1 9 0\nbb 1 1 9 0")
  var editor = Editor.new("", roster)
  editor.press("\{\t{down}{down}b\r")
  expect editor.marked() == `{ba|}`
}

test "a combo that's built only by completion never has a fault" (rows: List<MenuRow>) {
  roster = moves.parse(each(sample.move_file, sample.kicks, sample.cancel_file, sample.palms))
  var editor = Editor.new("", roster)
  editor.press("\{")
  for row in rows.first_items(6) {
    editor.press("\t")
    while editor.state.popup is :menu(_) { editor.press("{down.repeat(row)}\r") }
    strikes = notation.find(editor.state.notes.text)[0].strikes()
    expect checker.check(strikes, roster).all(verdict => verdict.hits())
  }
}
