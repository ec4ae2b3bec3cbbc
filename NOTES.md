# Notes

## Rules that must always hold
1. A link or a cancel counts exactly when its hit arrives within reach before the stun ends, and, for a cancel, the move file allows it there.
2. Every broken link tells me exactly how many frames and steps it is short by.
3. Completion never offers me a move or a cancel that the checker would then reject.
4. The report lists every combo in the notes that I see that the last change to the moves broke, and no other, and Enter takes me to the combo that it names. A combo broke if one of its moves hit with the old moves, and doesn't with the new.
5. A reload lists every short loop that repeats forever, by links or cancels, and no loop that the opponent gets out of.
6. The editor never loses or changes my notes unless I ask it to, so quitting asks before it drops their only copy. README.md's limits give the exceptions.
7. Typing on at a prompt never loses or overwrites anybody's work.
8. The editor tells me that no move connects only where it checked.
9. A reload writes no file.
10. The editor says "Every combo connects" only while every combo in the notes that I see is closed, and all its moves hit.

## Other rules

### The move file
- A move's name is case-sensitive, and has no spaces, braces, `>` or `#`. Its numbers are within a billion of 0, and only its push may be negative.
- A line that has `>>` outside its comment is a cancel line. It's read from its end, so a move may be named `once` or `2`. Its delay is from 0 to a billion, and may exceed the recovery.
- One bad line, a name or a cancel's pair that's given twice, or a cancel with a move that the file doesn't have refuses the whole file. The last is only reported if nothing else is wrong. At the start the program then exits with 1, and at a reload it keeps the old moves and the old notes.

### Checking a combo
- A combo's first move always hits, and a pull never brings the opponent closer than 0 steps.
- A move that misses, or whose cancel is refused, still pushes, so each later link is judged as if it had hit.
- Marks are read from the left, so `>>>` is a cancel into a missing move, and then a link. `> >` is a missing move. A caret inside a `>>` is in the slot after it. A lone `}` is prose.
- A combo that isn't closed runs to the next `{` or the line's end, and is checked, completed and reported as any other. Its remark is shown wherever the caret is, and isn't among a report's complaints. If a move is missing just before an unclosed `{`, Ctrl-N stops there twice.
- A cancel that isn't listed is refused, even if a plain link would count. Writing a `once` pair with `>>` uses it, whether or not it hits. A refused cancel is a fault with no shortfall, and the panel draws no chart for it.
- Links and cancels after an unknown move are dimmed and not checked, since its push is unknown. An empty slot counts as an unknown move, and is called missing.
- An unknown or missing name has no remark while the caret is in its slot. If Ctrl-N or Enter in the report put the caret there, the status line says what's wrong, until the next edit or movement.

### Completion
- A broken link earlier in a combo doesn't stop completion. An earlier unknown move does, and so does a slot that holds several words. The panel's list and Tab then say that nothing was checked, and why, naming the combo's first unknown move if there is one.
- In a slot with one unknown word, "no move connects" is about the moves that start with the letters before the caret. If there are none, the panel and Tab say "no move starts with crss".
- After `>`, the plain links are offered first, and then the moves that connect only as a cancel, each group in the move file's order. Choosing one of those changes that mark alone, and one Ctrl-Z undoes the mark and the name.
- Nothing is offered that would use up a `once` cancel written later in the combo, by the cancel into it or the one out of it, even if an unknown move comes between. The panel's "After" list leaves out such a cancel too, unless it's the very next link, and otherwise ignores the rest of the combo.
- At the end of a whole name, Tab adds the next link, unless a longer name that starts with it would connect in that place, as kick_low might after kick. Then it offers the name's *family*: the typed name, if that would connect either way, and the longer ones in the usual menu's order. One choice alone is put in at once, and several open the menu.
- In a family's menu, a longer name replaces the typed one, and the typed one goes on to the next link, after turning its `>` into `>>` if its row says so. Typing or Backspace makes it the usual menu, where a choice is only put in.

### Reloading
- A reload that changes the moves is compared with those that were loaded just before it. A change to the cancels alone counts as a change, and a new order doesn't, though the menus and F2 follow it. A reload that finds no change keeps the last comparison, so new loops stay new.
- F3 makes the same comparison again, on the notes as they are now. So it may list a combo that was written after the reload. A combo that has another fault, or is half mended, is listed too.
- A short loop may use a move twice a lap, as jab > jab > hook does. It may use any cancel that isn't `once`, and is listed with `>>` only where a plain link would be late. If those moves, in that order, repeated forever before by either kind of link, it's listed last, as old.
- If the notes' file holds something other than what was last read or saved, a reload shows that text as if it had just been opened. The caret goes to the start of the line with the same number, or of the last line, which is the empty one after a final line break. Cut lines can still be put back, with the line breaks that they had, and the next Ctrl-K doesn't add to them.
- The notes, the caret and the undo history stay if that file is unchanged or missing. They also stay if it can't be read, isn't UTF-8 or would replace unsaved changes, and the status line then says "Kept the old notes: " and why. Either way the moves are reloaded, and nothing is asked. A file that holds just what's on the screen replaces no changes.
- Otherwise the status line says "Reloaded the moves", "Reloaded the notes and the moves", "No move has changed" or "Reloaded the notes. No move has changed". If an earlier reload did change the moves, the last two go on ". The report is about the last change".

### Editing, saving and stopping
- Typing `{` adds its `}`. Outside a combo, Tab types a tab, which is shown 4 columns wide.
- Typing is undone a word at a time, and what's typed after a save is undone separately from what was typed before it.
- Notes have to be UTF-8. Bytes that weren't edited are saved as they were, a byte order mark stays at the start, and new lines end as the first line does.
- If another program has changed the notes' file, and no reload has shown its text, saving asks before it overwrites that. Only Ctrl-O says yes. What's typed or pasted at this prompt, or at the quit prompt, is dropped.
- If the notes aren't empty and their file is gone, they count as unsaved when the editor stops, and not before. The file is also gone if it's now a folder or a link that leads nowhere, or if the system won't say whether it's there. It isn't if it was only made unreadable.
- The quit prompt then says "The notes' file is gone.", and tells of unsaved changes too if there are any. If the editor has never read or saved that file, the notes are only called unsaved.
- A rescue waits for a reload that's under way. If it can't write its file, it prints the notes.

### The screen
- A shortfall that fits on neither side of its link goes on rows of its own, and wraps if it must. If a row of notes has more remarks than the page can hold, those at the caret are shown.
- The status line and the list of keys take half of the screen at most. Page Up and Page Down pass no row without showing it.
- The timing panel is hidden if it would leave the notes fewer than 3 rows. A chart that is too long for the screen is scaled down, and its numbers stay exact. Its words end in … if they don't fit, and a number is never cut short.
- After a `>>` with no move yet, the panel draws the shortest delay of the cancels that are allowed there.
- F2 lists the cancels a pair to an entry, grouped by their first move. Its two tables need a screen of at least 9 rows. From 40 columns up, they show every number and every name of up to 30 letters whole.
- If any entry of one of F2's tables doesn't fit on one row, each of that table's entries takes several rows, with a label before each number. Such a table with room for fewer than 7 rows scrolls a row at a time, and has no selection.
