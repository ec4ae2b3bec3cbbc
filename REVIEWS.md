# Reviews

## 2027-01-09, after "Reload the notes too"
I read the code, and drove the built program on a terminal. I found no wrong verdict, no panic and nothing slow. There's one bug that matters, and three small ones.

**Tried**
- 200 random updates of both files, with cancels, odd names, CR LF and byte order marks, against a model of my own. The number of broken combos and the place where Enter went were right each time.
- Files that were deleted, emptied, made a folder or made invalid while open. Folders that were replaced, links that were repointed or dangling, one file as both arguments, and the two swapped.
- Control characters, wide letters, JSON and `->` in the notes, numbers of a billion, narrow screens, ten signals and a closed terminal.
- A 1 MB line, 100,000 lines, a 12 MB paste, a combo of 500 moves, and 20,000 moves. No key took a second.

### Bugs
Unless it says otherwise, each starts at 80 by 24 with these moves, and the two lines of notes `{jab > cross}` and `{cross > jab}`:

    jab    4  7  14  1  2
    cross  6  9  18  1

**1. Undo can't get back to the saved notes after a save in mid-word, so Ctrl-R goes on refusing the file's text.**
- Input: press End, type `!`, press Ctrl-S, and type `?`. Outside, make the notes `New`. Press Ctrl-R, which says "Kept the old notes", and then Esc, Ctrl-Z and Ctrl-R.
- Right: Ctrl-Z leaves `{jab > cross}!`, and Ctrl-R shows `New`. README.md says of unsaved changes, "undo those and press Ctrl-R again to get the file's text".
- Seen: Ctrl-Z takes away the saved `!` too, and Ctrl-R still says "you have unsaved changes". Ctrl-Y brings back both, so no number of undos and redos helps. The ways out are to restore the saved text by hand, to quit and discard, or to overwrite the other program's work. It happens whenever you save straight after a word and type on, even with a space.

**2. F2 doesn't say which move a row is, on a narrow screen or with long names.**
- Input: open the sample on a screen 64 columns wide or less, and press F2. Or, at 80 columns, have moves named crouching_heavy_punch and crouching_heavy_kick.
- Right: the rows can be told apart, as the table is no use otherwise.
- Seen: every name is just `…`, though the numbers' columns are mostly blank. At 40 columns a stun of 14 also reads `1…`, and push and reach are gone. The two long names both read `crouching_heav…`.

**3. The end of a tall entry in the report can't be seen.**
- Input: the moves `a 1 1 9 0` and `b 1 1 9 0`, and one combo of 24 moves, `{a > b > a > b …}`. Outside, change both pushes to 2, and press Ctrl-R.
- Right: all 22 shortfalls can be read, since a report is never capped.
- Seen: the first 12 and a scroll bar. Down, Page Down and End don't scroll it. The rest can still be seen in the notes.

**4. "Every combo connects" can outlast an edit that makes it false.**
- Input: the moves `kick 1 1 9 0` and `kick_low 1 1 9 0`, and the notes `{kick}`. With the caret after kick, press Tab, Ctrl-N and Enter.
- Right: the message goes, as it does at any other edit.
- Seen: the notes read `{kick > }`, which has a missing move, and the status line still says "Every combo connects".

### For the owner to decide
These follow the ticket or NOTES.md, or are gaps that they name, but each could hurt a designer. I saw them all.

1. **A move that's renamed and changed in one update breaks combos unreported.** Change cross to straight in both files, make its windup 8, and press Ctrl-R. `{jab > straight}` is 2 frames late, but the report says "0 combos broke", because the old moves have no straight. The page still marks it. Should the report also count the combos that fail and couldn't be compared?
2. **Following README.md's advice on unsaved changes gives an empty report.** Type `x`. Outside, add `{jab > jab > cross}` to the notes, and make cross's windup 8. Press Ctrl-R, Esc, Ctrl-Z and Ctrl-R. The first report was about the old notes, and the second compares the new moves with themselves. So it says "0 combos broke", as F3 then does, and the new combo is never listed. This bears on the open question in NOTES.md.
3. **The last copy of the notes can go without a word.** Delete the notes' file. Ctrl-R says only "No move has changed", and Ctrl-Q quits without asking. Or empty the file, as a failed write might: Ctrl-R shows nothing, with no undo. Version control only has what was committed. Should quitting ask when the file is gone?
4. **Some stops rescue nothing.** NOTES.md excepts only SIGKILL and a power cut. SIGUSR1, SIGUSR2, SIGALRM, SIGXCPU and SIGABRT lose unsaved notes too. So does closing the terminal once the working folder has been removed, even if the notes' own folder is fine, since they're then printed to nowhere.
5. **A rescue can show private notes to others.** Notes with mode 600 were rescued to a file with mode 644.

## 2027-01-09, a second look at the same code
I looked where the review above didn't, by driving the built program on a terminal. I found one small bug, and no lost notes, no wrong shortfall and no panic. The code hasn't changed, so the bugs and questions above are still open.

**Tried**
- 400 sessions of 400 random keys, pastes and menu choices, resized as they went, with names made of combining marks, flags, emoji and invisible letters. None panicked, and undoing everything gave back the file's bytes each time.
- The keys of the Linux console and rxvt, mouse reports, keys in one burst, a letter split between two reads, and pastes that stall or hold control keys or bad UTF-8.
- Odd file names, `--`, pipes as either file, hard links, a file size limit, and move files that are empty or have a byte order mark or lone CRs.
- Two signals from 0 to 50 ms apart, 150 times, and a terminal closed under bash and dash, 60 times. The notes were rescued every time.
- Dialogs on short screens, a report of 23,575 loops, and up to 6,000 moves that link into one another.
- I ran as root, so I couldn't try files that the user may not read or write.

### Bugs
**1. On a small screen the report covers "Kept the old notes", and Enter then clears it unseen.**
- Input: the moves and notes of the review above, on a screen 70 columns by 20 rows, or 80 by 10. Type `x`. Outside, make the notes `New`, and change cross's windup to 8. Press Ctrl-R, and then Enter.
- Right: the status line can be read, as the ticket and NOTES.md have it say "Kept the old notes: " and why. Nothing else tells the designer that the report is about notes that are out of date.
- Seen: the report's border is drawn over it, leaving `Ke` and `changes` at 70 by 20, and `Kep` at 80 by 10. After Enter it reads `notes.txt (modified)`. Leaving by Esc does show the message, and saving still asks before it overwrites.

### For the owner to decide
These follow README.md or NOTES.md, or aren't covered by them, but each could hurt a designer. I saw them all.

1. **A combo that's split over two lines is half checked, without a word.** Write `{jab > jab` on one line and `> cross}` on the next, as Enter or another editor's wrapping would leave it. Change cross's windup to 8. Ctrl-R says "0 combos broke", and Ctrl-N says "Every combo connects", though on one line cross would be 2 frames late. Should a brace that's never closed count as a fault?
2. **A reload can freeze the editor for minutes, even if it finds no loop.** Give 4,000 moves as `m7 1 1 9 1`, each with a cancel such as `m7 >> m0 1`. They all push, so none can loop. Ctrl-R takes 67 s with nothing changed and no sign on the screen, and F3 takes as long again. 1,000 take 1 s, and 6,000 varied moves with five cancels each took 157 s. README.md warns only of memory. Will a move file ever hold a whole cast?
3. **"No move connects here" is said where moves do connect.** With the sample's moves, press Tab after `cr` in `{jab > cr > cross >> palm > jab}`. Typed by hand, cross hits, and so do the next two moves. Tab refuses it since the last jab is out of reach, which it is whatever goes there. Should the message name the later link?
4. **An empty move file is accepted, and hides what the update broke.** Empty it, as a failed export might, and press Ctrl-R: every move is unknown. Restore it with cross's windup at 8, and press Ctrl-R: "0 combos broke", though `{jab > cross}` worked before. Moves that come through a pipe, as `<(cat moves.txt)`, are all gone at the first Ctrl-R too. Should a file with no moves be refused at a reload?
5. **Moving the last line joins it to another.** In the two lines of notes above, press Down, Ctrl-K, Up and Ctrl-U. They become the one line `{cross > jab}{jab > cross}`, as the cut line had no line break.
6. **A frozen terminal holds up the rescue.** Type something, stop reading the terminal's output, and press Page Down until its buffer is full. 100 s after SIGTERM the editor was still running, with no rescue file, so a SIGKILL would have lost the notes. Closing the terminal did rescue them.
7. **A no-break or full-width space is part of a name.** With one after the `>`, as pasted text or a Japanese keyboard may give, `{jab > cross}` looks right but gets "no move is named  cross".
8. **Saving parts the notes from their hard links.** The file's other name keeps the old text, and nothing says so.
