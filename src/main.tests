// These tests run the real main on a simulated machine.
import extra/tui
import server/scenarios {
  CommandResult, HostProcess, becomes_true, main_host, power_loss, read_file, remove_file,
  run_command, start_command, write_file,
}
import /test/keys { ctrl, text_end }
import ./sample

fn screen(app: HostProcess) -> Text {
  var pane = tui.Pane.new(80, 24, 0)
  _ = pane.push(app.terminal_output().bytes)
  pane.frame(0).text()
}

// Types the keys, and waits for the screen to show the text.
fn press(app: HostProcess, keys: Str, expected: Str) {
  app.type_text(keys)
  expect becomes_true(5s, () => screen(app).contains(expected))
}

test "it shows the notes until it's told to quit" with scenarios {
  scenarios.run(main, autostart: false, () => {
    write_file("moves.txt", "jab 4 7 14 1 2")
    write_file("notes.txt", `{jab > jab > jab > jab}`)
    app = start_command("notes.txt moves.txt", has_terminal: true)
    press(app, "", "1 step short")
    app.type_text(ctrl('q'))
    expect app.wait_for_exit(5s) == 0
  })
}

test "it says why it can't start" with scenarios {
  scenarios.run(main, autostart: false, () => {
    expect run_command("notes.txt moves.txt")
      == CommandResult { exit_code: 1, stderr: "combos: moves.txt: no such file or folder\n" }

    write_file("moves.txt", "jab 4 7 14 1\njab 4 7 14 1")
    expect run_command("notes.txt moves.txt") == CommandResult {
      exit_code: 1,
      stderr: "combos: moves.txt: line 2: jab is already listed\n",
    }

    write_file("moves.txt", "{sample.cancel_file}\njab >> kick 2")
    expect run_command("notes.txt moves.txt") == CommandResult {
      exit_code: 1,
      stderr: "combos: moves.txt: line 8: no move is named kick\n",
    }

    write_file("moves.txt", "jab 4 7 14 1")
    without_terminal = run_command("notes.txt moves.txt")
    expect without_terminal.exit_code == 1
    expect without_terminal.stderr.starts_with("combos: can't use the terminal")
  })
}

fn start_editor() -> HostProcess {
  app = start_command("notes.txt moves.txt", has_terminal: true)
  press(app, "", "notes.txt")
  app
}

test "after typing on at the quit prompt, Ctrl-S saves and Ctrl-D discards" with scenarios {
  scenarios.run(main, autostart: false, () => {
    write_file("moves.txt", "")
    write_file("notes.txt", "intro")
    app = start_editor()
    press(app, "my work{ctrl('c')}and so on", "aren't saved")
    (answer, left) = each((ctrl('s'), "my workintro"), (ctrl('d'), "intro"))
    app.type_text(answer)
    expect app.wait_for_exit(5s) == 0
    expect read_file("notes.txt") == left and read_file("rescued-notes-1.txt") is none
  })
}

test "a signal puts unsaved notes in a new file, and leaves the old ones" with scenarios {
  scenarios.run(main, autostart: false, () => {
    write_file("moves.txt", "")
    write_file("notes.txt", "old")
    write_file("rescued-notes-1.txt", "older")
    app = start_editor()
    press(app, "new ", "new old")
    app.signal(:term)
    _ = app.wait_for_exit(10s)
    expect read_file("rescued-notes-2.txt") == "new old"
    expect read_file("notes.txt") == "old" and read_file("rescued-notes-1.txt") == "older"
  })
}

test "after a rescue it says where the notes are, and ends by the signal" with scenarios {
  scenarios.run(main, autostart: false, () => {
    write_file("moves.txt", "jab 4 7 14 1 2\ncross 6 9 18 1")
    write_file("notes.txt", "\{jab > cross}\n\{cross > jab}")
    app = start_editor()
    press(app, "x", "(modified)")
    app.signal(:term)
    expect app.wait_for_exit(10s) == 128 + 15
    expect app.terminal_output().contains("combos: the unsaved notes are in rescued-notes-1.txt")
  })
}

test "a hangup, an interrupt or a closed terminal rescues the notes, if they've changed"
    with scenarios {
  scenarios.run(main, autostart: false, () => {
    write_file("moves.txt", "")
    write_file("notes.txt", "old")
    app = start_editor()
    is_changed = each(true, false)
    if is_changed { press(app, "new ", "new old") }
    match each(0..3) {
      0 => app.signal(:hup)
      1 => app.signal(:int)
      else => app.close_input()
    }

    expect app.wait_for_exit(10s) is not none
    expect read_file("rescued-notes-1.txt") == if is_changed { "new old" } else { none }
    expect read_file("notes.txt") == "old"
  })
}

test "a signal rescues notes whose file is gone, but not if it was only changed" with scenarios {
  scenarios.run(main, autostart: false, () => {
    notes = "\{jab > cross}\n\{cross > jab}"
    write_file("moves.txt", "")
    write_file("notes.txt", notes)
    app = start_editor()
    is_gone = each(true, false)
    if is_gone { remove_file("notes.txt") } else { write_file("notes.txt", "New") }
    app.signal(:term)
    expect app.wait_for_exit(10s) is not none
    expect read_file("rescued-notes-1.txt") == if is_gone { notes } else { none }
  })
}

test "notes that can't be rescued to a file are printed" with scenarios {
  scenarios.run(main, autostart: false, () => {
    write_file("moves.txt", "")
    app = start_editor()
    press(app, "one\rtwo", "two")
    main_host().edit_disk(disk => { disk.free_bytes = 0 })
    app.signal(:term)
    expect app.wait_for_exit(10s) is not none
    expect app.terminal_output().replace("\r", "").contains("one\ntwo\n")
  })
}

test "whatever fails in a save, the file is whole, and it's new if the editor quit" with scenarios {
  scenarios.run(main, autostart: false, () => {
    write_file("moves.txt", "")
    write_file("notes.txt", "old")
    app = start_editor()
    press(app, "new {ctrl('q')}", "aren't saved")
    code = simulate(() => {
      app.type_text(ctrl('s'))
      app.wait_for_exit(10m)
    })

    power_loss()
    expect read_file("notes.txt") == "new old" or (code != 0 and read_file("notes.txt") == "old")
  })
}

test "from the file to the save, bytes that weren't edited stay as they were" with scenarios {
  scenarios.run(main, autostart: false, () => {
    notes = "\u{feff}a \r\n\tb\rc\0\x1b[0m\n\n掌 "
    write_file("moves.txt", "")
    write_file("notes.txt", notes)
    press(start_editor(), "{text_end}!{ctrl('s')}", "Saved")
    expect read_file("notes.txt") == "{notes}!"
  })
}

test "of two editors that save at once, one is told about the other" with scenarios {
  scenarios.run(main, autostart: false, () => {
    write_file("moves.txt", "")
    (first, second) = (start_editor(), start_editor())
    first.type_text("one{ctrl('s')}")
    second.type_text("two{ctrl('s')}")
    expect becomes_true(
      5s,
      () => [first, second].any(app => screen(app).contains("Another program")),
    )
    winner = if screen(first).contains("Another program") { "two" } else { "one" }
    expect read_file("notes.txt") == winner
  })
}

test "notes that were called saved survive a power loss" with scenarios {
  scenarios.run(main, autostart: false, () => {
    write_file("moves.txt", "")
    write_file("notes.txt", "old")
    press(start_editor(), "new {ctrl('s')}", "Saved")
    power_loss()
    expect read_file("notes.txt") == "new old"
  })
}

test "notes in a missing folder open, and saving them fails with a message" with scenarios {
  scenarios.run(main, autostart: false, () => {
    write_file("moves.txt", "")
    app = start_command("gone/notes.txt moves.txt", has_terminal: true)
    press(app, "", "gone/notes.txt")
    press(app, "new{ctrl('s')}", "Not saved: gone/notes.txt")
  })
}

test "notes that aren't text are refused" with scenarios {
  scenarios.run(main, autostart: false, () => {
    write_file("moves.txt", "")
    write_file("notes.txt", [0xff])
    refused = run_command("notes.txt moves.txt")
    expect refused.exit_code == 1 and refused.stderr.starts_with("combos: notes.txt: ")
  })
}
