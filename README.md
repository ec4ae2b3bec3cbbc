# Fighting Combo Notebook

This is a terminal editor for the design notes of a fighting game. A *combo* is a string of attacks that leaves the opponent no time to respond. You write combos among your notes, and the editor checks them against a file of your game's moves. It marks where the opponent could escape, draws the timing under the caret, and completes only moves that connect. When the moves change, it reports which combos broke, and which short loops now repeat forever.

## Try it
Run these commands in the project's folder. They build the editor, and open the sample notes with a copy of the sample moves. For your own game, name your own two files. The notes' file is created when you first save it.

    stet build
    cp sample/moves.txt tmp/moves.txt
    tmp/main sample/notes.txt tmp/moves.txt

Press Ctrl-N to go to the first broken link. The panel below the notes shows why the opponent escapes:

```
─ jab > sweep  escape: 2 frames late ───────────────────────────────────────────
 frame        0         5         10        15
 jab          ▒▒▒▒▒▒▒▒▒▒▒▒▒▒                         recovery 7
 sweep                      ░░░░░░░░░░░░░░░░●        windup 8, hits on 15
 opponent     ████████████████████████████!!!!       free on frame 14
 distance     ━━━◆━━━━━━━━┫                          1 step away, reach 4
```

Leave the editor open, and run this in a second terminal, in the same folder. It makes cross's windup 8 and elbow's stun 17.

    sed -e '/^cross/s/ 6 / 8 /' -e '/^elbow/s/ 15 / 17 /' sample/moves.txt > tmp/moves.txt

Back in the editor, press Ctrl-R to reload the moves. This report opens:

```
╭ Reload report ───────────────────────────────────────────────────────╮
│ 2 combos broke. 1 short loop repeats forever (1 new).                │
│ ──────────────────────────────────────────────────────────────────── │
│ broke     line 3: jab > jab > cross > sweep                          │
│           cross is 2 frames late                                     │
│ broke     line 5: elbow > jab > cross                                │
│           cross is 2 frames late                                     │
│ new loop  elbow > elbow …                                            │
```

Press Enter to go to the first broken combo, and then Ctrl-Q to quit.

## Moves and combos
The move file has a line for each attack, with its times in frames and its distances in steps.

    # name  windup  recovery  stun  push  reach
    jab        4        7      14     1     2
    cross      6        9      18     1

A move hits after its *windup*, and the attacker can start another after its *recovery*. Its hit holds the opponent for its *stun*, and moves them away by its *push*, or pulls them in if that's negative. Its *reach* is how far away it can hit, and is 3 if you leave it out.

Write a combo in braces, on one line of the notes, as in `{jab > jab > cross}`. Each `>` is a *link*. The opponent starts 0 steps away, and each hit adds its push. A link counts if the first move's recovery plus the second's windup is less than the first's stun, and the opponent is within the second's reach. So a hit on the very frame that the stun ends is 1 frame late.

If a `{` isn't closed before the next `{` or the line's end, it's marked "not closed on this line". What's past the line break isn't checked.

A *cancel* cuts a move's recovery short. Its line can go anywhere in the move file, and gives a move, `>>`, the moves that it cancels into, and the delay in frames from the first one's hit until the second starts. With `once`, each of those pairs may be used once in a combo.

    cross >> palm sweep  3
    palm  >> crane_kick  4  once

Write it in a combo as `{jab > cross >> palm}`. It's judged as a link is, with its delay in place of the recovery. A cancel that isn't listed, or is already used, is refused.

## Keys
| Key | What it does |
|-|-|
| Tab | In a combo, it completes a move, or adds the next one after a whole name. In its menu, Up and Down choose, Enter accepts and Esc closes. Choosing a row such as `>> palm` turns the link into a cancel. |
| Ctrl-N | It goes to the next broken link, refused cancel, unknown move or unclosed `{`. |
| Ctrl-R | It reloads the moves and the notes, and lists the combos that broke and the loops of up to three hits that repeat forever. If no move has changed, it reports on the last change again. |
| F2 | It shows the moves and the cancels, and Tab goes between them. It reads no file. |
| F3 | It shows the report again, and reads no file. |
| Ctrl-S | It saves the notes. |
| Ctrl-Q or Ctrl-C | It quits, but asks first if there are unsaved changes or the notes' file is gone. Then Ctrl-S saves and quits, Ctrl-D discards and quits, and Esc or Ctrl-C goes back. |
| Ctrl-Z, Ctrl-Y | They undo and redo. |
| Ctrl-K, Ctrl-U | They cut a line, and put the cut lines back. |
| Arrows, Home, End, Page Up, Page Down | They move the caret. Ctrl-Home and Ctrl-End go to the ends of the notes. |

If another program has changed the notes' file, Ctrl-R shows its text, unless you'd lose unsaved changes. In that case, undo them and press Ctrl-R again to get the file's text, or save to overwrite it.

If SIGTERM, SIGINT, SIGHUP, SIGQUIT or a closed terminal stops the editor, it *rescues* unsaved notes to a new file, rescued-notes-N.txt, in the working folder.

## Limits
- **A report can take a lot of memory.** It's never capped, and if hundreds of moves all link into one another, it has a loop for every three of them: 300 such moves take 450 MB, and 500 take 2 GB. Running out of memory loses unsaved notes, so save before you press Ctrl-R or F3 with such a file.
- The editor takes no keys during a reload or F3, which is slow if thousands of moves all link. 2,000 took 10 seconds.
- The report misses a move that's renamed and changed at once, and a change made across a reload of an empty move file. Ctrl-N finds those faults.
- If another program empties or overwrites the notes' file, quitting doesn't ask, and Ctrl-R takes that text with no undo.
- The end of a very tall report entry can't be seen, and on a small screen the report can cover the status line.
- "No move connects here" can mean that a later move is out of reach.
- A cut last line with no line break joins the line where it's put back.
- A no-break space counts as part of a name.
- A rescue file doesn't get the notes' permissions, a frozen terminal holds up the rescue, and saving parts the notes from their hard links.
- Nothing is rescued after a power cut, or after a signal other than the four above, such as SIGKILL.

## What's proved, and what's only tested
What's proved holds for any moves and any notes, though it doesn't rule out a crash. All that's drawn is only tested, and so is which key does what. The numbers are those of the rules in NOTES.md.

**Links and cancels (1, 2, 10).** It's proved that:
- Every combo is found, and is read as it's written.
- Up to a combo's first unknown move, a link or an allowed cancel counts exactly when it hits in time and within reach. Nothing else counts, and a `once` cancel never hits twice.
- A shortfall such as "2 frames late" is exact: that much would mend the link, and less wouldn't.
- "Every combo connects" is only said when it's true, and no edit or reload leaves it up once it's false.

Reading the move file is only tested, as are the reason given for a refused cancel and where Ctrl-N goes. So are three things that the proofs rely on: a `>` never gets a cancel's delay, only the same pair written with `>>` uses up a `once` cancel, and a loop can use a move's cancel into itself.

**Completion (3, 8).** It's proved that:
- Tab only offers moves that the checker accepts once they're put in.
- Its usual menu has every move that fits there and starts with the letters typed, unless the place holds several words.
- Putting a move in changes only that name, and its `>` if it has to be a cancel.

The menu's order and keys, narrowing it by typing, offering longer names, adding the next link and the panel's "After" list are only tested. So is saying that nothing was checked, in place of "no move connects".

**Reloads (4, 5, 9).** It's proved that:
- A reload writes no file, and a refused move file changes nothing but the status line.
- The report is about the notes on the screen and the last change to the moves. It lists exactly the combos in which a move used to hit and no longer does.
- It lists exactly the loops of up to three hits that repeat forever, and tells the new from the old.

Reading the notes' file is only tested, as are the report's words and order, that no loop is listed twice, and where Enter goes.

**Your notes (6, 7).** It's proved that:
- Moving the caret, Ctrl-N and saving never change the notes, and a reload never replaces unsaved changes.
- Undoing every edit gives the notes as they were opened or last replaced by a reload.
- Only a save and a rescue write to files, and a rescue only makes a new one. The notes count as saved only if the save worked.
- The check before a save refuses to replace another program's changes, unless you chose to overwrite them.
- Quitting only skips its question if there are no unsaved changes, and either the notes are empty or something is still at their file's path. Any other notes are rescued or printed if the screen is interrupted or fails.
- No shortcut at either prompt is a key that types text.

It's only tested that a save applies that check to the real file and writes the right text, that the signals above interrupt the screen, and that the rescue gets the screen's notes in time. What the editing keys and the prompts' answers do is only tested too.

## Working on it
`stet prove --thorough` proves the claims, and `stet test --thorough --scripts` runs all the tests.
- The checker, completion, loops and reports are compared with the model in src/fight_model.tests, which plays fights frame by frame.
- The tests in src/screen/ and src/view.tests press keys and read the screen, on screens as small as one cell. Many of them generate their notes, keys and other programs' changes.
- src/main.tests runs the whole program on a simulated machine, with signals, two editors saving at once, and a failing disk, a kill or a power cut during a save.
- The scripts in test/ drive the built program with 100,000 lines of notes, 1,000 moves and 100,000 cancels, with files behind links, and with a signal during a long reload.

What the compiler can't prove safe is checked as the program runs. If such a check fails during a key, the editor goes back to its state before that key. The program can only use the files that package.stet lists.
