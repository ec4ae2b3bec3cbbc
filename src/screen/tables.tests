// F2's tables of moves and cancels.
import system { FakeDisk }
import /test/keys { down, escape, f2 }
import ../fight_model { letters }
import ../moves
import ../sample
import ./harness { Editor, two_moves }

with Fs, Disk, FileInfo, FileControl = FakeDisk.new()

test "F2 shows the moves, and keys don't reach the notes behind them" {
  var editor = Editor.new("")
  editor.press("{f2}x")
  expect editor.screen.contains("Recovery") and editor.screen.contains("elbow")
  expect editor.dialog_text().starts_with("Move Windup Recovery Stun Push Reach jab 4 7 14 1 2")
  editor.press(escape)
  expect editor.marked() == "|" and not editor.screen.contains("Recovery")
}

test "F2 shows the cancels below the moves, if there are any" {
  var editor = Editor.new("", sample.with_cancels())
  editor.press(f2)
  expect editor.dialog_text().contains(
    [
      "pull 10 3 12 -3 4",
      "Cancel Delay Limit",
      "cross >> palm 3",
      "cross >> jab 3",
      "jab >> palm 5",
      "palm >> pull 4 once",
      "tab other table",
    ].join(" ")
  )

  editor = Editor.new("")
  editor.press(f2)
  expect editor.dialog_text().ends_with("hook 9 11 15 -2 4 escape back")
}

test "each of F2's tables scrolls to its last row" {
  move_file = List.filled_by(40, n => "m{n} 1 1 9 0\nm0 >> m{n} {n}\n").join("")
  var editor = Editor.new("", moves.parse(move_file))
  editor.press("{f2}\t{down.repeat(39)}")
  expect editor.dialog_text().contains("m0 >> m39 39") and editor.dialog_text().contains("m0 1 1 9")
  editor.press("\t{down.repeat(39)}")
  expect editor.dialog_text().contains("m39 1 1 9")
}

// The dialog's words at each of so many presses of Down, in one of F2's tables and then the other.
fn Editor.scroll_tables(edit self, presses: Size) -> List<Text> {
  var views = List<Text>()
  for key in [f2, "\t"] {
    @press(key)
    for _ in 0..presses {
      views.push(@dialog_text().replace("掌 掌", "掌掌"))
      @press(down)
    }
  }

  views
}

// Whether a move is whole in one of the views, with its numbers below their titles or after them.
fn shows_move(views: [Text], name: Str, numbers: [Int]) -> Bool {
  titles = ["windup", "recovery", "stun", "push", "reach"]
  plain = numbers.map(number => "{number}").join(" ")
  titled = List.filled_by(5, at => "{titles[at]} {numbers[at]}").join(" ")
  views.any(view => {
    view.contains(" {name} {titled} ")
      or (view.contains(" {name} {plain} ") and view.contains("Windup Recovery Stun Push Reach"))
  })
}

fn shows_cancel(views: [Text], from: Str, into: Str, delay: Int, is_once: Bool) -> Bool {
  rest = "{delay} {if is_once { "once " } else { "" }}"
  views.any(view => {
    view.contains(" {from} >> {into} delay {rest}")
      or (view.contains(" {from} >> {into} {rest}") and view.contains("Delay Limit"))
  })
}

const crouching = """
  crouching_heavy_punch 9 12 22 2
  crouching_heavy_kick 11 14 25 2 4
  crouching_heavy_punch >> crouching_heavy_kick 3 once
  """

test "F2 shows long names and their numbers whole, on a narrow screen too" {
  var editor = Editor.new("", moves.parse("{two_moves}\n{crouching}"))
  editor.session.resize((each(80, 64, 40), 24))
  views = editor.scroll_tables(4)
  expect shows_move(views, "jab", [4, 7, 14, 1, 2]) and shows_move(views, "cross", [6, 9, 18, 1, 3])
  expect shows_move(views, "crouching_heavy_punch", [9, 12, 22, 2, 3])
  expect shows_move(views, "crouching_heavy_kick", [11, 14, 25, 2, 4])
  expect shows_cancel(views, "crouching_heavy_punch", "crouching_heavy_kick", 3, true)
}

type Letters = Int where 1 <= it <= 30
type Digits = Int where 0 <= it <= 9
type TableColumns = Int where 40 <= it <= 130

// A move whose numbers are powers of ten.
data Wordy { letters: Letters, is_wide: Bool, powers: [Digits; 5], pulls: Bool }

test "from 40 columns up, F2 shows every number and every name of up to 30 letters" (
  drawn: [Wordy; 3],
  delay_power: Digits,
  is_once: Bool,
  columns: TableColumns,
) {
  var move_file = "", entries = List<(Text, List<Int>)>()
  for at, move in drawn {
    name = letters[at] + (if move.is_wide { "掌" } else { "x" }).repeat(move.letters - 1)
    var numbers = move.powers.map(power => Int(10).pow(power))
    if move.pulls { numbers[3] = -numbers[3] }
    move_file.add("{name} {numbers.map(number => "{number}").join(" ")}\n")
    entries.push((name, numbers))
  }

  (from, delay) = (entries[0].0, Int(10).pow(delay_power))
  for (into, _) in entries {
    move_file.add("{from} >> {into} {delay} {if is_once { "once" } else { "" }}\n")
  }

  var editor = Editor.new("", moves.parse(move_file))
  editor.session.resize((columns, 24))
  views = editor.scroll_tables(3)
  for (name, numbers) in entries {
    expect shows_move(views, name, numbers) and shows_cancel(views, from, name, delay, is_once)
  }
}

test "F2 doesn't break a name of wide letters that fits on the next row" {
  name = "x".repeat(27)
  var editor = Editor.new("", moves.parse("{name} 1 1 1 1\nc掌 1 1 1 1\n{name} >> c掌 1"))
  editor.session.resize((40, 24))
  editor.press(f2)
  expect editor.dialog_text().contains("{name} >> c掌 delay 1")
}

test "at no width do F2's scroll bars cut an entry short" {
  name = "x".repeat(30)
  others = List.filled_by(9, n => "m{n} 1 1 1 1\nm{n} >> m0 1").join("\n")
  move_file = "{name} 100 200 300 400 500\n{name} >> {name} 600 once\n{others}"
  var editor = Editor.new("", moves.parse(move_file))
  editor.session.resize((each(40..=90), 24))
  views = editor.scroll_tables(1)
  expect editor.screen.contains("┃") and shows_move(views, name, [100, 200, 300, 400, 500])
  expect shows_cancel(views, name, name, 600, true)
}

test "F2 keeps its place in a table as the screen narrows and widens" {
  move_file = List.filled_by(40, n => "long_move_{n} 1 1 9 0\nlong_move_0 >> long_move_{n} {n}\n")
  var editor = Editor.new("", moves.parse(move_file.join("")))
  editor.press("{f2}\t{down.repeat(29)}")
  for at, columns in [40, 80] {
    editor.session.resize((columns, 24))
    editor.press("")
    editor.press(down)
    expect editor.state.popup is :tables(selected) and selected.cancel == 30 + at
    expect editor.dialog_text().contains("long_move_0 >> long_move_{30 + at}")
  }
}

test "on a short screen, scrolling F2 still gets to every part of the tallest entries" {
  (first, second, most) = ("a".repeat(30), "b".repeat(30), 1_000_000_000)
  var editor = Editor.new(
    "",
    moves.parse(
      [
        "{first} {most} {most} {most} -{most} {most}",
        "{second} 1 2 3 4 5",
        "{second} >> {first} {most} once",
      ].join("\n")
    ),
  )
  editor.session.resize((40, each(9..24)))
  seen = editor.scroll_tables(9).join(" ")
  for part in ["windup {most}", "recovery {most}", "stun {most}", "push -{most}", "reach {most}"] {
    expect seen.contains(part)
  }

  for part in [first, second, "reach 5", "{second} >>", "delay {most} once"] {
    expect seen.contains(part)
  }
}
