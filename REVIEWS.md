# Reviews

## 2027-01-09, after "Reload the notes too"
I read the code, and drove the built program on a terminal. I found no wrong verdict, no panic and nothing slow. There's one bug that matters, and three small ones.

**Tried**
- 200 random updates of both files, with cancels, odd names, CR LF and byte order marks, against a model of my own. The number of broken combos and the place where Enter went were right each time.
- Files that were deleted, emptied, made a folder or made invalid while open. Folders that were replaced, links that were repointed or dangling, one file as both arguments, and the two swapped.
- Control characters, wide letters, JSON and `->` in the notes, numbers of a billion, narrow screens, ten signals and a closed terminal.
- A 1 MB line, 100,000 lines, a 12 MB paste, a combo of 500 moves, and 20,000 moves. No key took a second.

### Bugs
Unless it says otherwise, each starts at 80 by 24 with these moves, and the two lines of notes `{jab > cross}` and `{cross > jab}`:

    jab    4  7  14  1  2
    cross  6  9  18  1

**1. Undo can't get back to the saved notes after a save in mid-word, so Ctrl-R goes on refusing the file's text.**
- Input: press End, type `!`, press Ctrl-S, and type `?`. Outside, make the notes `New`. Press Ctrl-R, which says "Kept the old notes", and then Esc, Ctrl-Z and Ctrl-R.
- Right: Ctrl-Z leaves `{jab > cross}!`, and Ctrl-R shows `New`. README.md says of unsaved changes, "undo those and press Ctrl-R again to get the file's text".
- Seen: Ctrl-Z takes away the saved `!` too, and Ctrl-R still says "you have unsaved changes". Ctrl-Y brings back both, so no number of undos and redos helps. The ways out are to restore the saved text by hand, to quit and discard, or to overwrite the other program's work. It happens whenever you save straight after a word and type on, even with a space.

**2. F2 doesn't say which move a row is, on a narrow screen or with long names.**
- Input: open the sample on a screen 64 columns wide or less, and press F2. Or, at 80 columns, have moves named crouching_heavy_punch and crouching_heavy_kick.
- Right: the rows can be told apart, as the table is no use otherwise.
- Seen: every name is just `…`, though the numbers' columns are mostly blank. At 40 columns a stun of 14 also reads `1…`, and push and reach are gone. The two long names both read `crouching_heav…`.

**3. The end of a tall entry in the report can't be seen.**
- Input: the moves `a 1 1 9 0` and `b 1 1 9 0`, and one combo of 24 moves, `{a > b > a > b …}`. Outside, change both pushes to 2, and press Ctrl-R.
- Right: all 22 shortfalls can be read, since a report is never capped.
- Seen: the first 12 and a scroll bar. Down, Page Down and End don't scroll it. The rest can still be seen in the notes.

**4. "Every combo connects" can outlast an edit that makes it false.**
- Input: the moves `kick 1 1 9 0` and `kick_low 1 1 9 0`, and the notes `{kick}`. With the caret after kick, press Tab, Ctrl-N and Enter.
- Right: the message goes, as it does at any other edit.
- Seen: the notes read `{kick > }`, which has a missing move, and the status line still says "Every combo connects".

### For the owner to decide
These follow the ticket or NOTES.md, or are gaps that they name, but each could hurt a designer. I saw them all.

1. **A move that's renamed and changed in one update breaks combos unreported.** Change cross to straight in both files, make its windup 8, and press Ctrl-R. `{jab > straight}` is 2 frames late, but the report says "0 combos broke", because the old moves have no straight. The page still marks it. Should the report also count the combos that fail and couldn't be compared?
2. **Following README.md's advice on unsaved changes gives an empty report.** Type `x`. Outside, add `{jab > jab > cross}` to the notes, and make cross's windup 8. Press Ctrl-R, Esc, Ctrl-Z and Ctrl-R. The first report was about the old notes, and the second compares the new moves with themselves. So it says "0 combos broke", as F3 then does, and the new combo is never listed. This bears on the open question in NOTES.md.
3. **The last copy of the notes can go without a word.** Delete the notes' file. Ctrl-R says only "No move has changed", and Ctrl-Q quits without asking. Or empty the file, as a failed write might: Ctrl-R shows nothing, with no undo. Version control only has what was committed. Should quitting ask when the file is gone?
4. **Some stops rescue nothing.** NOTES.md excepts only SIGKILL and a power cut. SIGUSR1, SIGUSR2, SIGALRM, SIGXCPU and SIGABRT lose unsaved notes too. So does closing the terminal once the working folder has been removed, even if the notes' own folder is fine, since they're then printed to nowhere.
5. **A rescue can show private notes to others.** Notes with mode 600 were rescued to a file with mode 644.
