# Fighting Combo Notebook

A terminal editor for design notes. It checks the combos written among them, marks where the opponent could escape, draws the timing under the caret, and completes only moves that connect.

    stet build
    tmp/main sample/notes.txt sample/moves.txt

The first file is the notes, which is created when it's first saved. The second is the moves.

```
   9 Playtesters keep trying {jab > sweep}, and they mash
                                  ╰ escape: 2 frames late
─ jab > sweep  escape: 2 frames late ───────────────────────────────────────────
 frame        0         5         10        15
 jab          ▒▒▒▒▒▒▒▒▒▒▒▒▒▒                         recovery 7
 sweep                      ░░░░░░░░░░░░░░░░●        windup 8, hits on 15
 opponent     ████████████████████████████!!!!       free on frame 14
 distance     ━━━◆━━━━━━━━┫                          1 step away, reach 4
```

## Moves and combos
The move file has a line for each attack. Reach is 3 if it's left out, and a negative push pulls.

    # name  windup  recovery  stun  push  reach
    jab        4        7      14     1     2
    cross      6        9      18     1

A combo is written in braces, on one line of the notes: `{jab > jab > cross}`. It starts at 0 steps, and each hit adds its push. A link counts if the first move's recovery plus the second's windup is less than the first's stun, and the opponent is no further away than the second's reach. So a hit on the very frame that the stun ends is 1 frame late.

A `{` that isn't closed before the next `{` or the line's end is a fault, with the remark "not closed on this line". If a combo is split over two lines, what's past the line break isn't checked.

A cancel cuts a move's recovery short. Its line can go anywhere in the move file, and gives a move, `>>`, the moves that it cancels into, and the delay in frames from the first one's hit until the second starts. With `once`, each of those pairs may be used once in a combo.

    cross >> palm sweep  3
    palm  >> crane_kick  4  once

In a combo it's written `{jab > cross >> palm}`, and is judged as a link is, with its delay in place of the recovery. One that isn't listed, or is already used, is refused.

## Keys
| Key | What it does |
|-|-|
| Tab | In a combo, completes a move, or after a whole name adds the next one. Moves that connect only as a cancel come last, as `>> palm`, and choosing one turns the `>` into `>>`. If longer names that start with that one would connect, as kick_low after kick, it offers those, after the typed name if that connects too. In its menu, Up and Down choose, Enter accepts and Esc closes |
| Ctrl-N | Goes to the next broken link, refused cancel, unknown move or unclosed `{` |
| Ctrl-R | Reloads the move file and the notes, and lists the combos that broke and the loops of up to three hits that repeat forever, by links or by cancels that aren't `once`. Enter goes to a combo |
| F2, F3 | Shows the moves and the cancels, with Tab to go between them, or the report on the last change to the moves. Neither reads a file |
| Ctrl-S | Saves |
| Ctrl-Q or Ctrl-C | Quits. If there are unsaved changes, or the notes' file is gone, it asks: Ctrl-S saves and quits, Ctrl-D discards and quits, and Esc or Ctrl-C goes back |
| Ctrl-Z, Ctrl-Y | Undoes, redoes |
| Ctrl-K, Ctrl-U | Cuts a line, puts the cut lines back |
| Arrows, Home, End, Page Up, Page Down | Moves the caret. Ctrl-Home and Ctrl-End go to the ends of the notes |

If another program has changed the notes' file, Ctrl-R shows its text, unless you'd lose unsaved changes. In that case, undo them and press Ctrl-R again to get the file's text, or save to overwrite it.

If SIGTERM, SIGINT, SIGHUP, SIGQUIT or a closed terminal stops the editor, it *rescues* unsaved notes to a new file, rescued-notes-N.txt, in the working folder.

If no move has changed, Ctrl-R reports on the last change again, so pressing it twice loses nothing.

To see a report, change cross's windup to 8 and elbow's stun to 17 in sample/moves.txt while the editor is open, and press Ctrl-R.

## Limits
- **A report can take a lot of memory.** It's never capped, and if hundreds of moves all link into one another, it has a loop for every three of them: 300 such moves take 450 MB, and 500 take 2 GB. Running out of memory loses unsaved notes, so save before you press Ctrl-R or F3 with such a file.
- The editor takes no keys during a reload or F3, which is slow if thousands of moves all link. 2,000 took 10 seconds.
- The report misses a move that's renamed and changed at once, and a change made across a reload of an empty move file. Ctrl-N finds those faults.
- If another program empties or overwrites the notes' file, quitting doesn't ask, and Ctrl-R takes that text with no undo.
- The end of a very tall report entry can't be seen, and on a small screen the report can cover the status line.
- "No move connects here" can mean that a later move is out of reach.
- A cut last line with no line break joins the line where it's put back.
- A no-break space counts as part of a name.
- A rescue file doesn't get the notes' permissions, a frozen terminal holds up the rescue, and saving parts the notes from their hard links.
- Nothing is rescued after a power cut, or after a signal other than the four above, such as SIGKILL.

## What's proved
The numbers are those of the rules in NOTES.md. The proofs hold for any moves and any notes, and are about calls that return: they don't rule out a panic.

The proofs take three things about cancels on trust, and those are only tested:
- A link that's written with `>` never gets a cancel's delay.
- A `once` cancel is used up only by the same pair, written with `>>`. That it never hits twice is proved.
- A loop of one move can use that move's cancel into itself.

**Links and cancels (1, 2, 10)**
- The notes are split into lines with nothing left out. Each opening brace starts one combo, whose names are what's written between its marks. A mark is a cancel exactly when it's two arrows in a row, read from the left.
- Up to a combo's first unknown move, a link counts exactly when its hit arrives within reach before the stun ends. No link or cancel after that counts.
- Up to there, a cancel counts exactly when it's listed, isn't a `once` pair that the combo has already written with `>>`, and its hit arrives after its delay, within reach, before the stun ends. One that isn't allowed has no shortfall.
- The shortfall of each of those links and allowed cancels is exact: that many frames and steps would mend it, and one fewer wouldn't. The words for it, such as "2 frames late, 1 step short", have those numbers.
- Ctrl-N's search finds no fault exactly when every combo is closed and all its moves hit. Only then does it say "Every combo connects", and no editing command, choice from the menu or reload leaves that message up once it's false.

Reading a move's numbers and the cancels from their file, which reason a refused cancel is given, where Ctrl-N lands, how many faults it counts and what it says there, and all that's drawn are only tested.

**Completion (3, 8)**
- A *slot* is the place for one move in a combo. Its candidates are exactly the moves that hit there, let the next move hit by its own mark, leave the later ones in reach and use no `once` cancel that's written again later. A move changes a `>` to `>>` only if it wouldn't be a candidate otherwise.
- Every menu is given only candidates. The usual menu has all those that start with the letters before the caret, unless the slot holds several words.
- At the end of a whole name that starts a longer candidate, as kick starts kick_low, the name has a *family*: the usual menu's names, with the typed one first if it's among them. Anywhere else it has none.
- If an offered move is put into the line and the line is read again, that combo has the move in that slot, its other moves and marks are as they were, and the checker accepts the move. That holds for any name that a move file can give.
- Accepting a choice puts it there, with its second `>` if it has one, and changes nothing else in the notes. The exception is the typed name in its family's menu, which goes on to the next link.
- Every slot after an unknown move is given a reason why nothing was checked, which is about the combo's first unknown move.

That the typed letters narrow the menu, the order of its rows, that Tab offers the family, the " > " that Tab adds after a whole name and the `>>` that a family's typed name gets, that one Ctrl-Z undoes a choice, the menu's keys and the panel's "After" list are only tested. So are which other slots count as unchecked, and that the panel and Tab give the reason, or "no move starts with", in place of "no move connects".

**Reloads (4, 5, 9)**
- A reload writes no file. A move file that's refused changes nothing but the status line, and otherwise the notes' file is read too.
- If that file's text isn't what was last read or saved, and showing it loses no unsaved changes, it becomes the notes, counts as saved and has nothing to undo or redo. Otherwise the notes, the caret, the undo history and what counts as saved all stay. The cut lines stay either way.
- A reload makes its report from the notes that it leaves on the screen and the moves that it read. If those differ from the moves in use, it compares the two, and otherwise it keeps the older set of the last comparison. Saving and the editing commands change neither set of moves, and no editing command leaves a report open.
- The report has one entry for each combo in which a move hit with the old data and doesn't with the new, and no others. Each has the combo's line, names and marks, and points at the first such move. So "0 combos broke" doesn't mean that every combo connects: nothing is listed from a new or renamed move onward, since the old data doesn't have it. Ctrl-N finds those faults.
- The report has exactly the loops of one, two or three hits a lap that are a true combo for any number of laps, whichever move they're started from. Each move goes into the next by the quicker of its plain link and a cancel that isn't `once`. A lap of one move two or three times is listed as that move's own loop. A loop is called old exactly when it was endless with the old data too.

An entry's complaints, the order of the lines and loops, that no loop is listed twice, a loop's wording and marks, the dialog and where its Enter goes are only tested. So are the caret's place in reloaded notes, the status line's words, and reading the notes' file: that its text comes through unchanged, and that a missing file is told from one that can't be read.

**Your notes (6, 7)**
- Undoing every edit gives the notes as they were opened, or as a reload last replaced them. Moving the caret, Ctrl-N and saving don't change them, and a reload never changes notes that have unsaved changes.
- Only a save and a rescue write to files, and a rescue only makes a new file.
- A save is given the text on the screen, and the notes count as saved only if it succeeded. If it did, the next letter starts a new edit for Ctrl-Z. If it didn't, the status line is given a failure.
- The check for other programs' changes refuses a file that holds anything but the text being saved or what was last read or saved, unless you chose to overwrite.
- Ctrl-Q quits without asking only if the notes are as they were last read or saved, and either they're empty or it has just found something at their file's path. It doesn't look at what that holds. Saving at the quit prompt only quits if the save succeeded.
- Neither the quit prompt nor the question about overwriting has a shortcut that types text.
- If the screen is interrupted or fails, and you didn't quit, the rescue runs. Unless Ctrl-Q could have quit without asking, by the rule above, it writes the notes that it's given to a rescue file, or prints them. Only SIGTERM, SIGINT, SIGHUP, SIGQUIT and a closed terminal interrupt the screen, so any other signal that stops the editor loses unsaved notes.

These are only tested:
- that a save applies that check to the real file, and writes the text that it's given
- that a folder in the file's place counts as no file, that quitting doesn't ask when nothing would be lost, and the quit prompt's words
- which key runs which action, what each editing key does, and that a byte order mark stays in front
- that typing and pastes at a prompt do nothing, and what its answers do
- which signals interrupt the screen, and that the rescue is given the screen's notes and has time to run

## How the rest is tested
- The checker, completion, loops and reports are compared with a model that plays fights frame by frame, with and without cancels. Without cancels, so are the shortfalls on the page, the text that Tab leaves and the panel's next moves.
- Shortfalls are checked to be drawn whole at each column of pages from 7 to 81 columns wide.
- F2's entries are read back on screens from 40 to 130 columns wide, with names of up to 30 narrow or wide letters and numbers of up to a billion.
- Notes are drawn from braces, names and line breaks, and each unclosed brace has to have its remark and be reached by Ctrl-N.
- The editing keys are compared with a plain list of characters, and random keys are pressed on screens as small as one cell. Paging through generated notes has to show every word, and undo and redo have to stop at every saved text.
- Reloads are tried among random edits, saves and other programs' changes to the notes' file, and in runs where the move file is changed, reordered, refused or left alone.
- Quitting is tried after random edits, saves, reloads and deletions of the notes' file.
- The real `main` runs on a simulated machine, with signals, two editors saving at once, and a failing disk, a kill or a power cut during a save.
- test/run.stet drives the built program on 100,000 lines of notes and 1,000 moves, with and without 100,000 cancels, and reloads them. test/places.stet gives it files in other folders and behind links, and deletes them, and test/busy.stet stops it during a long reload.

Indexes, arithmetic and `require` lines that the compiler can't prove safe are checked at run time. If one fails during a key, the editor goes back to its state before that key. The runtime also keeps the program to the files that package.stet lists.
