import io
import system { FakeDisk }
import /test/keys { ctrl, down, end, escape, f2, f3, left, page_down, page_up, right, up }
import ./checker
import ./moves { Roster }
import ./notation
import ./sample
import ./small_moves { Game, Pick, Press, SmallMove, letters, play }
import ./screen/harness {
  Editor, Line, after_keys, after_typing, at_caret, opened, slower_cross, two_combos, two_moves,
}
import ./screen/strokes { Stroke }

with Fs, Disk, FileInfo, FileControl = FakeDisk.new()

// The keys that open each prompt, once the notes are edited and another program has saved too.
table Prompt | keys: Str | question: Str {
  quit       | ctrl('q') | "aren't saved"
  interrupt  | ctrl('c') | "aren't saved"
  overwrite  | ctrl('s') | "Another program"
}

test "nothing that's typed or pasted answers a prompt, or reaches the notes" (other: Text) {
  set_time_limit(120s)
  prompt = each(Prompt.all)
  var editor = Editor.new("ours")
  Fs.write_file("notes.txt", "theirs")
  editor.press("!{prompt.keys}")

  // Whatever the prompt listens for is tried, so that a key that's added later is too.
  var typed = editor.session.active_events().filter(event => command_for(event) is not none)
  for char in other.chars { typed.push(:key(:char(char), :plain)) }
  typed += [:key(:enter, :plain), :key(:tab, :plain), :paste(other)]
  typed.push(:paste("sd{ctrl('s')}{ctrl('d')}{ctrl('o')}{ctrl('c')}"))
  for event in typed {
    editor.session.send_event(event)
    editor.press("")
    expect not editor.session.has_quit() and editor.screen.contains(prompt.question)
    expect editor.marked() == "!|ours" and Fs.files["notes.txt"] == "theirs"
  }
}

test "Tab completes the only move that fits, and otherwise opens a menu" {
  expect after_keys("", "\{jab > c\t") == `{jab > cross|}`
  expect after_keys("", "\{jab > \t{down}{down}\r") == `{jab > elbow|}`
  expect after_keys("", "\{jab > \t{up}\t\r") == `{jab > jab|}`
  expect after_keys("", "\{jab > \te\r") == `{jab > elbow|}`
  expect after_keys("", "a\t") == "a\t|"
}

test "Tab inside a name replaces all of it" {
  expect after_keys(`{jab > cross}`, "{right.repeat(9)}\t") == `{jab > cross|}`
  expect after_keys(`{jab > crane > sweep}`, "{right.repeat(9)}\t") == `{jab > cross| > sweep}`
  expect after_keys(`{jab >  sweep }`, "{right.repeat(7)}\t{down}\r") == `{jab >  cross| }`
}

test "Tab between a cancel's arrows puts the name after them" {
  var editor = Editor.new("", sample.with_cancels())
  editor.press("\{palm >>{left}\t")
  expect editor.marked() == `{palm >>pull|}`
}

// Each name starts with the one before it, so that a part of one can be taken for another.
const nested_names: List<Text> = ["掌", "掌k", "掌ké"]

test "wherever the caret is, Tab leaves a move that hits and changes nothing else" (
  small: [SmallMove; 3],
  combo: [Pick; 3],
  slot: Pick,
  letters_before_caret: Pick,
  choice: Pick,
) {
  roster = Roster { moves: Map.of([0, 1, 2], at => (nested_names[at], small[at].move())) }
  names = combo.map(at => nested_names[at])
  head = "掌\r\n\{掌} or \{ " + names[..slot].map(name => "{name} > ").join("")
  tail = names[slot + 1..].map(name => ">{name}").join("") + "} é\r\n\{"

  // At a name's end, Tab would offer its family or start another link.
  typed = Text.from_chars(names[slot].char_list()[..min(letters_before_caret, combo[slot])])
  var editor = Editor.new(head + names[slot] + tail, roster)
  editor.state.go_to(head.size + typed.size)
  editor.press("\t")
  if editor.state.popup is :completions { editor.press("{down.repeat(choice)}\r") }

  starting = [0, 1, 2].filter(at => nested_names[at].starts_with(typed))
  fitting = playable(small, combo.map(at => Int(at)), slot, starting)
  if fitting.is_empty() {
    expect editor.state.notes.text == head + names[slot] + tail
  } else {
    expect editor.marked() == "{head}{nested_names[fitting[choice % fitting.size]]}|{tail}"
  }
}

test "Tab after a name starts the next link" {
  expect after_keys("", "\{j\t\t\r\t\r\t") == `{jab > jab > jab > cross|}`
  expect after_keys(`{jab > sweep}`, "{right.repeat(4)}\t") == `{jab > cross| > sweep}`
  expect after_keys(`{jab  > sweep}`, "{right.repeat(5)}\t") == `{jab > cross|  > sweep}`
}

test "Tab adds no link if nothing fits between two moves" {
  expect after_keys(`{jab > hook}`, "{right.repeat(4)}\t") == `{jab| > hook}`
}

test "Tab puts in a longer name at once, if it's the only one that connects" {
  var editor = after_typing("\{jab > kick\t", sample.kicks)
  expect editor.marked() == `{jab > kick_low|}` and editor.menu() == []
  editor.press(ctrl('z'))
  expect editor.marked() == `{jab > kick|}`
}

test "Tab offers a whole name and the longer ones, and a longer one takes its place" {
  var editor = after_typing("\{step > kick\t", sample.kicks)
  expect editor.marked() == `{step > kick|}` and editor.menu() == ["kick", "kick_low", "kick_high"]
  editor.press("{down}\r")
  expect editor.marked() == `{step > kick_low|}` and editor.menu() == []
}

test "choosing the typed name goes on to the next link" {
  editor = after_typing("\{step > kick\t\r", sample.kicks)
  expect editor.marked() == `{step > kick > |}` and editor.menu() == ["jab", "kick_low", "step"]
}

test "Tab after a name that starts no longer one goes on to the next link" {
  editor = after_typing("\{step > kick_low\t", sample.kicks)
  expect editor.marked() == `{step > kick_low > |}` and editor.menu() == ["jab", "kick_low", "step"]
}

test "the typed name comes first only in Tab's menu, and the panel previews the right row" {
  kick_last = "kick_low 5 9 18 1\nkick_high 12 9 18 1\nkick 9 9 18 1\nstep 4 4 20 0"
  var editor = after_typing("\{step > kick\t", kick_last)
  expect editor.menu() == ["kick", "kick_low", "kick_high"]
  expect editor.screen.contains("step > kick  links")
  editor.press(down)
  expect editor.screen.contains("step > kick_low  links")

  // A menu that typing has narrowed keeps the file's order, and its choice adds no link.
  editor = after_typing("\{step > \tkick", kick_last)
  expect editor.menu() == ["kick_low", "kick_high", "kick"]
  editor.press("{up}\r")
  expect editor.marked() == `{step > kick|}` and editor.menu() == []
}

test "typing narrows the menu of longer names, and Esc closes it" {
  expect after_typing("\{step > kick\t_", sample.kicks).menu() == ["kick_low", "kick_high"]
  expect after_typing("\{step > kick\t_h\r", sample.kicks).marked() == `{step > kick_high|}`
  editor = after_typing("\{step > kick\t{escape}", sample.kicks)
  expect editor.marked() == `{step > kick|}` and editor.menu() == []
}

test "Tab offers no longer name past a space, or after an unknown move" {
  expect after_typing("\{jab > kick \t", sample.kicks).marked() == `{jab > kick > | }`
  editor = after_typing("\{stp > kick\t", sample.kicks)
  expect editor.marked() == `{stp > kick|}`
  expect editor.status() == "Nothing was checked, as no move is named stp"
}

// Those of the moves at `picks` that could be at `slot` in a combo, by playing it with each.
fn playable(small: [SmallMove], combo: [Int], slot: Size, picks: [Int]) -> List<Int> {
  picks.filter(pick => {
    var chain = combo.map(each => small[each].move())
    chain[slot] = small[pick].move()
    misses = [(0, 0)] + play(chain)
    misses[slot..].first_items(2).all(miss => miss == (0, 0))
      and misses[slot..].all(miss => miss.1 == 0)
  })
}

type Length = Int where 1 <= it <= 3

test "at the end of a whole name, Tab offers the family that plays, or else the next link" (
  small: [SmallMove; 3],
  picks: [Pick; 3],
  length: Length,
  at: Pick,
  choice: Pick,
) {
  file_order: List<Int> = each([0, 1, 2], [2, 0, 1], [2, 1, 0])
  roster = Roster { moves: Map.of(file_order, pick => (nested_names[pick], small[pick].move())) }
  (combo, slot) = (picks[..length].map(pick => Int(pick)), at % length)
  head = "\{" + combo[..slot].map(pick => "{nested_names[pick]} > ").join("")
  tail = combo[slot + 1..].map(pick => " > {nested_names[pick]}").join("") + "}"
  typed = nested_names[combo[slot]]
  var editor = Editor.new(head + typed + tail, roster)
  editor.state.go_to(head.size + typed.size)
  editor.press("\t")

  longer = playable(small, combo, slot, file_order.filter(pick => pick > combo[slot]))
  if not longer.is_empty() {
    names = (playable(small, combo, slot, [combo[slot]]) + longer).map(pick => nested_names[pick])
    if names.size > 1 {
      expect editor.marked() == "{head}{typed}|{tail}" and editor.choices() == names
      editor.press("{down.repeat(choice)}\r")
    }

    chosen = names[choice % names.size]
    if chosen != typed {
      expect editor.marked() == "{head}{chosen}|{tail}" and editor.state.popup is :closed
      return
    }
  }

  extended = combo[..slot + 1] + [0] + combo[slot + 1..]
  next = playable(small, extended, slot + 1, file_order).map(pick => nested_names[pick])
  expect editor.state.popup.is_menu() == (next.size > 1)
  match next {
    [] => expect editor.marked() == "{head}{typed}|{tail}"
      and editor.status() == "No move connects here"
    [only] => expect editor.marked() == "{head}{typed} > {only}|{tail}"
    else => expect editor.marked() == "{head}{typed} > |{tail}" and editor.choices() == next
  }
}

test "Tab offers the cancels after the links, and one Ctrl-Z undoes a cancel's mark and name" {
  var editor = after_typing(`{cross`, sample.cancel_file)
  expect editor.move_list() == "After cross: jab  cross  >> palm"
  editor.press("\t")
  expect editor.marked() == `{cross > |}` and editor.menu() == ["jab", "cross", ">> palm"]
  editor.press("{down}{down}")
  expect editor.screen.contains("cross >> palm  links, with 4 frames to spare")
  editor.press("\r")
  expect editor.marked() == `{cross >> palm|}`
  editor.press(ctrl('z'))
  expect editor.marked() == `{cross > |}`
  expect after_typing("\{cross >> \t", sample.cancel_file).menu() == ["jab", "palm"]
}

test "Tab adds a link that only a cancel can take, unless that cancel is used" {
  expect after_typing("\{palm\t", sample.cancel_file).marked() == `{palm >> pull|}`
  editor = after_typing("\{palm >> pull > cross >> palm\t", sample.cancel_file)
  expect editor.marked() == `{palm >> pull > cross >> palm|}`
  expect editor.status() == "No move connects here"
}

test "a move that Tab adds before a cancel leaves that cancel's mark alone" {
  var editor = at_caret(`{jab|>>palm}`, sample.with_cancels())
  editor.press("\t")
  expect editor.marked() == `{jab > cross|>>palm}`
}

test "a typed name that only connects as a cancel is first in its family, and goes on as one" {
  var editor = after_typing("\{cross > palm\t", "{sample.palms}\npalm >> cross 1")
  expect editor.choices() == [">> palm", "palm_low", ">> palm_far"]
  editor.press("\r")
  expect editor.marked() == `{cross >> palm > |}` and editor.menu() == [">> cross", ">> pull"]
  editor.press(ctrl('z'))
  expect editor.marked() == `{cross > palm|}`
  editor.press("\t{up}\r")
  expect editor.marked() == `{cross >> palm_far|}`
}

test "the typed name becomes a cancel even if no move can follow it" {
  editor = after_typing("\{cross > palm\t\r", sample.palms.replace("pull  4", "pull  40"))
  expect editor.marked() == `{cross >> palm|}` and editor.status() == "No move connects here"
}

// Whether the move at `slot` could be offered there, by playing the combo with and without its
// cancels.
fn plays(game: Game, combo: [Press], slot: Size) -> Bool {
  var plain = copy combo
  for at in slot..min(slot + 2, combo.size) { plain[at].is_cancel = false }
  (faults, others) = (game.faults(combo), game.faults(plain))
  faults[slot..].first_items(2).all(fault => fault.is_empty())
    and faults[min(slot + 2, combo.size)..] == others[min(slot + 2, combo.size)..]
    and play(combo.map(press => game.moves[press.pick].move()))[slot..].all(miss => miss.1 == 0)
}

test "among any links and cancels, Tab offers what plays, and changes no other mark" (
  game: Game,
  presses: [Press; 5],
  choice: Pick,
) {
  for slot in 0..presses.size {
    var labels = List<Text>(), results = List<Text>(), combo = presses
    for adds_cancel in [false, true] {
      for pick in 0..3 {
        combo[slot] = Press { pick, is_cancel: presses[slot].is_cancel or adds_cancel }
        if labels.has(letters[pick]) or not plays(game, combo, slot) { continue }
        labels.push("{if adds_cancel { ">> " } else { "" }}{letters[pick]}")
        results.push("掌\n\{{small_moves.written(combo)}}")
      }
    }

    notes = "掌\n\{{small_moves.written(presses)}}"
    var editor = Editor.new(notes, game.roster())
    editor.state.go_to("掌\n".size + small_moves.written(presses[..slot + 1]).size)
    editor.press("\t")
    if labels.size > 1 {
      expect editor.choices() == labels
      editor.press("{down.repeat(choice)}\r")
    }

    expect editor.state.popup is :closed
    expect editor.state.notes.text
      == if results.is_empty() { notes } else { results[choice % results.size] }
    editor.press(ctrl('z'))
    expect editor.state.notes.text == notes
  }
}

test "when typing narrows the menu, its first move is the one that's chosen" {
  roster = moves.parse("a 1 1 9 0\nba 1 1 9 0\nbb 1 1 9 0")
  var editor = Editor.new("", roster)
  editor.press("\{\t{down}{down}b\r")
  expect editor.marked() == `{ba|}`
}

type MenuRow = Int where 0 <= it <= 4

test "a combo that's built only by completion never has a fault" (rows: List<MenuRow>) {
  roster = moves.parse(each(sample.move_file, sample.kicks, sample.cancel_file, sample.palms))
  var editor = Editor.new("", roster)
  editor.press("\{")
  for row in rows.first_items(6) {
    editor.press("\t")
    while editor.state.popup.is_menu() { editor.press("{down.repeat(row)}\r") }
    strikes = notation.find(editor.state.notes.text)[0].strikes()
    expect checker.check(strikes, roster).all(verdict => verdict.hits())
  }
}

test "a reload lists what broke and what loops, and Enter goes to the fault" {
  var editor = Editor.new(`{jab > jab}` + "\n" + `{jab > cross}`)
  changed = sample.move_file.replace("cross  6", "cross  8").replace("14  1 2", "14  0 2")
  Fs.write_file("moves.txt", changed)
  editor.press(ctrl('r'))
  expect editor.screen.contains("1 combo broke.")
  expect editor.screen.contains("broke     line 2: jab > cross")
  expect editor.screen.contains("cross is 2 frames late")
  expect editor.screen.contains("new loop  jab > jab …")
  expect editor.screen.contains("old loop  elbow > elbow …")

  editor.press("\r")
  expect editor.marked().ends_with("jab > |cross}")
  expect editor.screen.contains("╰ escape: 2 frames late")

  // Once the combo is mended, the report no longer has it.
  editor.press("\t\r{f3}")
  expect editor.screen.contains("0 combos broke.") and editor.screen.contains("new loop")
}

test "the report shows all of each entry, and Enter goes to the one that's chosen" {
  before = moves.parse("a 1 1 9 0\nb 1 1 3 0\nc 9 9 0 0")
  var editor = Editor.new(`{a > b} {a > b > a > b}`, before)
  editor.session.resize((80, 30))
  Fs.write_file("moves.txt", "a 1 1 3 0\nb 2 0 3 0\nc 9 9 19 0")
  editor.press(ctrl('r'))
  expect editor.dialog_text().starts_with(
    [
      "2 combos broke. 3 short loops repeat forever (1 new).",
      "broke line 1: a > b b is 1 frame late",
      "broke line 1: a > b > a > b b is 1 frame late b is 1 frame late",
      "new loop c > c …",
      "old loop a > a …",
      "old loop b > b …",
    ].join(" ")
  )
  editor.press("{down}\r")
  expect editor.marked() == `{a > b} {a > |b > a > b}`
}

test "each change is compared with the last reload that worked" {
  var editor = Editor.new(`{jab > cross} {elbow > jab}`)
  slow_cross = sample.move_file.replace("cross  6", "cross  8")
  Fs.write_file("moves.txt", slow_cross)
  editor.press(ctrl('r'))
  expect editor.screen.contains("1 combo broke.") and editor.screen.contains("1: jab > cross")

  // A file that's refused leaves the report as it was.
  Fs.write_file("moves.txt", "jab 4 7")
  editor.press(escape)
  editor.press("{ctrl('r')}{f3}")
  expect editor.screen.contains("1 combo broke.") and editor.screen.contains("1: jab > cross")

  // The cross was already too slow, and now the elbow's loop is gone.
  Fs.write_file("moves.txt", slow_cross.replace("10 17", "10 14"))
  editor.press(escape)
  editor.press(ctrl('r'))
  expect editor.screen.contains("1 combo broke. 0 short loops")
  expect editor.screen.contains("1: elbow > jab")

  // The loop was there at the start, but not just before, so it's new.
  Fs.write_file("moves.txt", sample.move_file)
  editor.press(escape)
  editor.press(ctrl('r'))
  expect editor.screen.contains("0 combos broke.")
  expect editor.screen.contains("new loop  elbow > elbow …")

  // It's only old after another change.
  Fs.write_file("moves.txt", slow_cross)
  editor.press(escape)
  editor.press(ctrl('r'))
  expect editor.screen.contains("old loop  elbow > elbow …")
}

test "the report's rows reach every combo and loop, and its shortfalls are whole" {
  var editor = Editor.new(`{palm > elbow} `.repeat(2) + "\n" + `{palm > elbow}`)
  editor.session.resize((each(30, 40, 50, 80), 20))
  loops = "elbow 5 10 17 0 1\npoke 1 1 3 0\n"
  Fs.write_file("moves.txt", "palm 10 18 30 0\nelbow 5 10 17 0 1")
  editor.press(ctrl('r'))
  Fs.write_file("moves.txt", "{loops}palm 10 18 21 4")
  editor.press(escape)
  editor.press(ctrl('r'))
  for row in [
    "broke line 1: palm > elbow elbow is 3 frames late, 3 steps short",
    "broke line 1: palm > elbow elbow is 3 frames late, 3 steps short",
    "broke line 2: palm > elbow elbow is 3 frames late, 3 steps short",
    "new loop poke > poke …",
    "old loop elbow > elbow …",
  ] {
    expect editor.dialog_text().contains(row)
    editor.press(down)
  }
}

test "a move file that can't be read leaves the old moves in use" {
  var editor = Editor.new("")
  Fs.write_file("moves.txt", "jab 4 7")
  editor.press(ctrl('r'))
  expect editor.screen.contains("Kept the old moves: moves.txt: line 1: expected")
  expect editor.state.roster.value == sample.roster()
}

test "a bad cancel line leaves the old moves and cancels in use" {
  line = each("jab >> kick 2", "cross >> palm 6", "jab >> cross", "jab >> cross -1", "jab >> 2")
  var editor = Editor.new("", sample.with_cancels())
  Fs.write_file("moves.txt", "{sample.cancel_file}\n{line}")
  editor.press(ctrl('r'))
  expect editor.screen.contains("Kept the old moves: moves.txt: line 8: ")
  expect editor.state.roster.value == sample.with_cancels()
}

test "a combo whose cancel was slowed, removed or made once is listed with its marks" {
  (from, to, entry) = each(
    ("palm jab  3", "palm jab  8", "line 1: cross >> palm palm is 1 frame late"),
    ("palm jab  3", "palm 3", "line 2: cross >> jab cross can't cancel into jab"),
    ("jab 0", "jab 0 once", "line 4: jab >> jab >> jab jab >> jab is already used"),
  )
  notes = [`{cross >> palm}`, `{cross >> jab}`, `{cross > palm}`, `{jab>>jab>>jab}`].join("\n")
  move_file = "{sample.cancel_file}\njab >> jab 0"
  var editor = Editor.new(notes, moves.parse(move_file))
  Fs.write_file("moves.txt", move_file.replace(from, to))
  editor.press(ctrl('r'))
  expect editor.dialog_text()
    .starts_with("1 combo broke. 0 short loops repeat forever (0 new). broke {entry} enter")
}

test "a cancel opens a loop unless it's once" {
  var editor = Editor.new("", sample.with_cancels())
  (unlimited, lap) = (sample.cancel_file.replace("once", ""), "palm >> pull > cross >> palm …")
  for (move_file, shown) in [
    (unlimited, "1 short loop repeats forever (1 new). new loop {lap}"),
    (unlimited, "1 short loop repeats forever (1 new). new loop {lap}"),
    ("{unlimited}\nsweep 9 9 0 0", "1 short loop repeats forever (0 new). old loop {lap}"),
    (sample.cancel_file, "0 short loops repeat forever (0 new)."),
  ] {
    Fs.write_file("moves.txt", move_file)
    editor.press(ctrl('r'))
    expect editor.dialog_text() == "0 combos broke. {shown} escape back"
    editor.press(escape)
  }
}

test "a change to the cancels alone counts as a change" {
  (line, status) = each(("jab >> jab 0", "Reloaded the moves"), ("", "No move has changed"))
  var editor = Editor.new("", sample.with_cancels())
  Fs.write_file("moves.txt", "{sample.cancel_file}\n{line}")
  editor.press(ctrl('r'))
  expect editor.status() == status
}

test "a reload closes the menu, so that it can't offer a move that no longer connects" {
  var editor = Editor.new("")
  Fs.write_file("moves.txt", sample.move_file.replace("jab    4  7 14", "jab    4  7 12"))
  editor.press("\{jab > \t{down}{ctrl('r')}")
  editor.press(escape)
  editor.press("\t")
  expect editor.marked() == `{jab > jab|}`
}

test "a move that's renamed in both files breaks no combo, and the new notes count as saved" {
  var editor = opened()
  Fs.write_file("moves.txt", two_moves.replace("cross", "straight"))
  Fs.write_file("notes.txt", two_combos.replace("cross", "straight"))
  editor.press(ctrl('r'))
  expect editor.dialog_text().starts_with("0 combos broke.")
  expect editor.status() == "Reloaded the notes and the moves"
  editor.press(escape)
  expect editor.screen.lines()[..3].map(row => row.trim())
    == [`1 {jab > straight}`, `2 {straight > jab}`, ""]
  editor.press(ctrl('q'))
  expect editor.session.has_quit()
}

test "the report is about the new notes, and has their line numbers" {
  var editor = opened()
  Fs.write_file("notes.txt", "Openers\n{two_combos}\n\{jab > jab > cross}")
  Fs.write_file("moves.txt", slower_cross)
  editor.press(ctrl('r'))
  expect editor.dialog_text().starts_with(
    [
      "2 combos broke. 0 short loops repeat forever (0 new).",
      "broke line 2: jab > cross cross is 2 frames late",
      "broke line 4: jab > jab > cross cross is 2 frames late",
    ].join(" ")
  )
  editor.press("\r")
  expect editor.marked().lines()[1] == `{jab > |cross}`
}

test "in shorter notes the caret goes to the last line, and saving them doesn't ask" {
  var editor = opened()
  Fs.write_file("notes.txt", "Start over")
  editor.press("{down}{end}{ctrl('r')}")
  expect editor.status() == "Reloaded the notes. No move has changed"
  editor.press(escape)
  expect editor.marked() == "|Start over"
  editor.press("x{ctrl('s')}")
  expect editor.status() == "Saved" and Fs.files["notes.txt"] == "xStart over"
}

test "reloaded notes have nothing to undo, but cut lines can be put back" {
  var editor = opened()
  editor.press("{ctrl('k')}{ctrl('s')}")
  Fs.write_file("notes.txt", "New")
  editor.press("{ctrl('r')}{escape}")
  editor.press(ctrl('z'))
  expect editor.marked() == "|New"
  editor.press(ctrl('u'))
  expect editor.marked() == "\{jab > cross}\n|New"
}

test "if only the moves have changed, the caret and the undo history stay" {
  var editor = opened()
  editor.press("{end}!{ctrl('s')}")
  Fs.write_file("moves.txt", slower_cross)
  editor.press(ctrl('r'))
  expect editor.status() == "Reloaded the moves" and editor.dialog_text().contains("broke line 1:")
  editor.press(escape)
  expect editor.marked() == "\{jab > cross}!|\n\{cross > jab}"
  editor.press(ctrl('z'))
  expect editor.state.notes.text == two_combos
}

test "the notes aren't reloaded until the move file is accepted" {
  var editor = opened()
  Fs.write_file("notes.txt", "New")
  Fs.write_file("moves.txt", "{two_moves}\nkick 1")
  editor.press(ctrl('r'))
  expect editor.screen.contains("Kept the old moves: moves.txt: line 3: ")
  expect editor.marked() == "|{two_combos}"
  Fs.write_file("moves.txt", two_moves)
  editor.press(ctrl('r'))
  expect editor.marked() == "|New"
}

test "notes whose file isn't UTF-8 or is missing stay, and the moves are reloaded" {
  var editor = opened()
  Fs.write_file("notes.txt", [0xff])
  Fs.write_file("moves.txt", slower_cross)
  editor.press(ctrl('r'))
  expect editor.marked() == "|{two_combos}" and editor.dialog_text().contains("broke line 1:")
  expect editor.status() == "Kept the old notes: notes.txt: it isn't UTF-8 text"
  editor.press(escape)
  io.remove("notes.txt")
  editor.press(ctrl('r'))
  expect editor.marked() == "|{two_combos}"
  expect editor.status() == "No move has changed. The report is about the last change"
}

test "notes whose file can't be read stay, and the status line says why" {
  var editor = opened()
  io.remove("notes.txt")
  io.make_folders("notes.txt")
  editor.press(ctrl('r'))
  expect editor.marked() == "|{two_combos}" and editor.dialog_text().starts_with("0 combos broke.")
  expect editor.status() == "Kept the old notes: notes.txt: it's a folder"
}

test "reloaded notes keep their byte order mark and their line breaks" {
  var editor = opened()
  Fs.write_file("notes.txt", "\u{feff}a\r\nb")
  editor.press("{ctrl('r')}{escape}")
  editor.press("x\r{ctrl('s')}")
  expect Fs.files["notes.txt"] == "\u{feff}x\r\na\r\nb"
}

test "a reload keeps unsaved changes, and saving them still asks before it overwrites" {
  var editor = opened()
  editor.press("{end}!")
  Fs.write_file("notes.txt", "Openers\n{two_combos}")
  Fs.write_file("moves.txt", slower_cross)
  editor.press(ctrl('r'))
  expect editor.status() == "Kept the old notes: the file has changed, and you have unsaved changes"
  expect editor.dialog_text().contains("broke line 1:")
  editor.press(escape)
  expect editor.marked() == "\{jab > cross}!|\n\{cross > jab}"
  editor.press(ctrl('s'))
  expect editor.screen.contains("Another program")

  // With the changes undone, there's nothing to lose.
  editor.press(escape)
  editor.press("{ctrl('z')}{ctrl('r')}{escape}")
  editor.press(ctrl('y'))
  expect editor.marked() == "|Openers\n{two_combos}"
}

test "a file that holds just the unsaved notes is reloaded" {
  var editor = opened()
  editor.press("!")
  Fs.write_file("notes.txt", "!{two_combos}")
  editor.press(ctrl('r'))
  expect editor.status() == "Reloaded the notes. No move has changed"
  expect editor.marked() == "|!{two_combos}" and not editor.state.is_modified()
}

test "a reload ends a run of Down keys, or of cuts" {
  var editor = opened("abc\nabc")
  editor.press("{end}{down}")
  Fs.write_file("notes.txt", "one\ntwo\nthree")
  editor.press("{ctrl('r')}{escape}")
  editor.press(down)
  expect editor.marked() == "one\ntwo\n|three"

  editor.press("{up}{ctrl('k')}{ctrl('s')}")
  Fs.write_file("notes.txt", "uno\ndos\n")
  editor.press("{ctrl('r')}{escape}")
  editor.press("{ctrl('k')}{ctrl('u')}")
  expect editor.marked() == "uno\ndos\n|"
}

test "shorter notes are shown from their top, wherever the page was" {
  var editor = opened("note\n".repeat(99))
  editor.press(page_down.repeat(3))
  Fs.write_file("notes.txt", "掌\n掌掌")
  editor.press("{ctrl('r')}{escape}")
  expect editor.screen.lines()[..2].map(row => row.trim()) == ["1 掌", "2 掌掌"]
}

test "F3 reads neither file" {
  var editor = opened()
  Fs.write_file("notes.txt", "New")
  Fs.write_file("moves.txt", slower_cross)
  editor.press(f3)
  expect editor.marked() == "|{two_combos}" and editor.dialog_text().starts_with("0 combos broke.")
}

test "after undoing unsaved changes, a second reload still lists what the update broke" {
  var editor = opened()
  editor.press("x")
  Fs.write_file("notes.txt", "{two_combos}\n\{jab > jab > cross}")
  Fs.write_file("moves.txt", slower_cross)
  editor.press("{ctrl('r')}{escape}")
  editor.press("{ctrl('z')}{ctrl('r')}")
  listed = editor.dialog_text()
  expect listed.starts_with(
    [
      "2 combos broke. 0 short loops repeat forever (0 new).",
      "broke line 1: jab > cross cross is 2 frames late",
      "broke line 3: jab > jab > cross cross is 2 frames late",
    ].join(" ")
  )
  expect editor.status()
    == "Reloaded the notes. No move has changed. The report is about the last change"
  editor.press(escape)
  editor.press(f3)
  expect editor.dialog_text() == listed
}

test "the report stays the same, with its new loops, until the moves change again" {
  var editor = opened()
  expect editor.reload() == "0 combos broke. 0 short loops repeat forever (0 new)."
  expect editor.status() == "No move has changed"

  Fs.write_file("moves.txt", "jab 4 7 14 0 2\ncross 8 9 18 1")
  for status in ["Reloaded the moves", "No move has changed. The report is about the last change"] {
    expect editor.reload()
      == [
        "1 combo broke. 1 short loop repeats forever (1 new).",
        "broke line 1: jab > cross cross is 2 frames late",
        "new loop jab > jab …",
      ].join(" ")
    expect editor.status() == status
  }

  Fs.write_file("moves.txt", "jab 9 7 14 0 2\ncross 8 9 18 1")
  expect editor.reload()
    == [
      "1 combo broke. 0 short loops repeat forever (0 new).",
      "broke line 2: cross > jab jab is 1 frame late",
    ].join(" ")
}

// What the move file says, which breaks the first of `two_combos` or the second.
data Tuning { is_cross_slow: Bool, is_jab_slow: Bool }

type Export = untouched | refused | tuned(Tuning, is_reordered: Bool)

test "however often it's asked, the report lists what the last change broke, and no more" (
  rounds: [(Export, Bool); 5],
) {
  var editor = opened(), first_line = 1
  var now = Tuning { is_cross_slow: false, is_jab_slow: false }, before: Tuning? = none
  for (export, adds_line) in rounds {
    is_changed = export is :tuned(tuning, _) and tuning != now
    if export is :refused {
      move_file = io.read_text("moves.txt")
      Fs.write_file("moves.txt", "jab")
      editor.press(ctrl('r'))
      Fs.write_file("moves.txt", move_file)
    }

    if export is :tuned(tuning, is_reordered) {
      jab = "jab {if tuning.is_jab_slow { 9 } else { 4 }} 7 14 1 2"
      cross = "cross {if tuning.is_cross_slow { 8 } else { 6 }} 9 18 1"
      Fs.write_file("moves.txt", if is_reordered { "{cross}\n{jab}" } else { "{jab}\n{cross}" })
      if is_changed { (before, now) = (now, tuning) }
    }

    if adds_line {
      Fs.write_file("notes.txt", "\n".repeat(first_line) + two_combos)
      first_line += 1
    }

    var entries = List<Text>()
    if before is some(was) and now.is_cross_slow and not was.is_cross_slow {
      entries.push(" broke line {first_line}: jab > cross cross is 2 frames late")
    }

    if before is some(was) and now.is_jab_slow and not was.is_jab_slow {
      entries.push(" broke line {first_line + 1}: cross > jab jab is 1 frame late")
    }

    count = entries.size.with_noun("combo", "combos")
    expect editor.reload()
      == "{count} broke. 0 short loops repeat forever (0 new).{entries.join("")}"
    about = if before is none { "" } else { ". The report is about the last change" }
    expect editor.status() == match (adds_line, is_changed) {
      (true, true) => "Reloaded the notes and the moves"
      (false, true) => "Reloaded the moves"
      (true, false) => "Reloaded the notes. No move has changed{about}"
      (false, false) => "No move has changed{about}"
    }
  }
}

type LineCount = Int where 0 <= it <= 4

data Update { lines: [Line; 4], size: LineCount, has_mark: Bool, has_returns: Bool }

fn Update.text(self) -> Text {
  line_break = if @has_returns { "\r\n" } else { "\n" }
  (if @has_mark { "\u{feff}" } else { "" })
    + @lines[..@size].map(line => line.written).join(line_break)
}

type Turn = type_text | add_line | go_down | undo | save | update(Update) | delete | spoil

test "whoever changes the notes, a reload loses no work, writes nothing and reports on them" (
  rounds: [[Turn; 3]; 3],
) {
  var editor = opened(), known: Text = two_combos
  for turns in rounds {
    for turn in turns {
      match turn {
        :type_text => editor.press("{end}!")
        :add_line => editor.press("{end}\r")
        :go_down => editor.press(down)
        :undo => editor.press(ctrl('z'))
        :save => {
          editor.press("{ctrl('s')}{ctrl('o')}")
          known = editor.state.notes.text
        }
        :update(update) => Fs.write_file("notes.txt", update.text())
        :delete => io.remove("notes.txt")
        :spoil => Fs.write_file("notes.txt", [0xff])
      }
    }

    // The cross is slowed for this reload alone, so just the openers break.
    (marked, shown) = (editor.marked(), copy editor.state.notes.text)
    Fs.write_file("moves.txt", slower_cross)
    changes = Fs.changes_tried
    editor.press(ctrl('r'))
    expect Fs.changes_tried == changes

    if Fs.files.get("notes.txt")?.utf8() is some(text)
        and text != known
        and (shown == known or shown == text) {
      var rows = text.trim_prefix("\u{feff}").split('\n').map(row => "{row}")
      rows[min(marked.cut('|').0.count("\n"), rows.size - 1)].insert(0, "|")
      expect editor.state.notes.text == text
      expect editor.marked().trim_prefix("\u{feff}") == rows.join("\n")
      known = text
    } else {
      expect editor.marked() == marked
    }

    expect editor.state.is_modified() == (editor.state.notes.text != known)
    notes = editor.state.notes.text.lines()
    broken = List.filled_by(notes.size, at => at).filter(at => notes[at].contains("> cross"))
    expect editor.dialog_text().starts_with("{broken.size.with_noun("combo", "combos")} broke.")
    for row, at in broken {
      editor.press(down.repeat(row))
      expect editor.dialog_text().contains("broke line {at + 1}: jab > cross")
      editor.press("\r")
      expect editor.marked().lines()[at].contains(`{jab > |cross}`)
      editor.press(f3)
    }

    editor.press(escape)
    editor.state.roster = Frozen.of(moves.parse(two_moves))
  }
}

type Columns = Int where 1 <= it <= 50
type Rows = Int where 1 <= it <= 16

test "no keys can crash it on any screen, or change the notes beyond undoing" (
  strokes: List<Stroke>,
  size: (Columns, Rows),
) {
  set_time_limit(120s)
  notes = `a {jab > sweep > } b` + "\r\n" + `{jab`
  Fs.write_file("moves.txt", sample.move_file.replace("cross  6", "cross  8"))
  var editor = Editor.new(
    notes,
    moves.parse("{sample.move_file}\ncross_up 5 9 18 1\njab >> sweep cross 2 once"),
  )
  editor.session.resize((size.0, size.1))
  pressed = strokes.first_items(30)
  for stroke in pressed { editor.press(stroke.keys) }

  // A key makes at most two edits.
  for _ in 0..2 * pressed.size { editor.state.notes.undo() }
  expect editor.state.notes.text == notes
}

test "keys that only look around leave the notes alone, even with the menu open" {
  looks = [up, down, page_down, page_up, escape, f2, f3, ctrl('n'), ctrl('r'), ctrl('s'), ctrl('q')]
  notes = `{jab > } {jab > sweep}` + "\r\nend"
  Fs.write_file("moves.txt", sample.move_file.replace("cross  6", "cross  8"))
  var editor = Editor.new(notes)
  editor.press(right.repeat(7) + each("", "\t"))
  editor.press(looks[each(0..looks.size)])
  editor.press(looks[each(0..looks.size)])
  expect editor.state.notes.text == notes
}
