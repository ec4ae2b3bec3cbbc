# Fighting Combo Notebook

A terminal editor for design notes. It checks the combos written among them, marks where the opponent could escape, draws the timing under the caret, and completes only moves that connect.

    stet build
    tmp/main sample/notes.txt sample/moves.txt

The first file is the notes, which is created when it's first saved. The second is the moves.

```
   7 Playtesters keep trying {jab > sweep}, and they mash
                                  ╰ escape: 2 frames late
─ jab > sweep  escape: 2 frames late ───────────────────────────────────────────
 frame        0         5         10        15
 jab          ▒▒▒▒▒▒▒▒▒▒▒▒▒▒                         recovery 7
 sweep                      ░░░░░░░░░░░░░░░░●        windup 8, hits on 15
 opponent     ████████████████████████████!!!!       free on frame 14
 distance     ━━━◆━━━━━━━━┫                          1 step away, reach 4
```

## Moves and combos
The move file has a line for each attack. Reach is 3 if it's left out, and a negative push pulls.

    # name  windup  recovery  stun  push  reach
    jab        4        7      14     1     2
    cross      6        9      18     1

A combo is written in braces, on one line of the notes: `{jab > jab > cross}`. It starts at 0 steps, and each hit adds its push. A link counts if the first move's recovery plus the second's windup is less than the first's stun, and the opponent is no further away than the second's reach.

## Keys
| Key | What it does |
|-|-|
| Tab | In a combo, completes a move, or after a whole name adds the next one. In its menu, Up and Down choose, Enter accepts and Esc closes |
| Ctrl-N | Goes to the next broken link or unknown move |
| Ctrl-R | Reloads the move file, and lists the combos that broke and the loops of up to three moves that repeat forever. Enter goes to a combo |
| F2, F3 | Shows the moves, or the last reload's report |
| Ctrl-S, Ctrl-Q | Saves, quits |
| Ctrl-Z, Ctrl-Y | Undoes, redoes |
| Ctrl-K, Ctrl-U | Cuts a line, puts the cut lines back |
| Arrows, Home, End, Page Up, Page Down | Moves the caret. Ctrl-Home and Ctrl-End go to the ends of the notes |

To see a report, change cross's windup to 8 and elbow's stun to 17 in sample/moves.txt while the editor is open, and press Ctrl-R.

## What's proved
These hold for any moves, and any list of names:
- Up to a combo's first unknown move, a link counts exactly when its hit arrives within reach before the stun ends. No link after that counts.
- Each of those links' shortfalls is exact: that many frames and steps would mend it, and one fewer wouldn't.
- The checker accepts every move that completion finds for a slot. They're exactly the moves that hit there, link into the next move and leave the later ones in reach.
- A combo is judged to have broken exactly when one of its moves hit with the old data and doesn't with the new.
- The loop search finds exactly the loops of one, two or three different moves that, started from the one that's first in the move file, are a true combo for any number of laps.

Also, choosing to save at the quit prompt only quits if the save succeeded.

## What's only tested
Reading the move file, finding combos in the notes, putting a completion into the text, gathering the report and telling new loops from old, that a loop is the same from any of its moves, editing and undo, what a save writes, and all that's drawn. The checker, completion, loops and reports are also compared with a model that plays fights frame by frame. test/run.stet drives the built program on 100,000 lines of notes and 1,000 moves.
