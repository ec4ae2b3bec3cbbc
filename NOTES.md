# Notes

## Open questions about the spec
- Should quitting ask if another program has emptied or overwritten the notes' file? The editor may then hold the only copy of the old text, which rule 13 would protect. But the ticket on deleted files says that a file that was only changed doesn't make it ask, so it doesn't.

## Rules that must always hold
1. A link counts only if the next hit arrives within reach before the stun ends, and then it always counts.
2. Every broken link tells me exactly how many frames and steps it is short by.
3. Completion never offers me a move or a cancel that the checker would then reject.
4. A reload lists every combo that the last change to the moves broke, and no other.
5. A reload lists every short loop that repeats forever, by links or cancels, and no loop that the opponent gets out of.
6. My notes are never lost or changed unless I ask for it.
7. Typing on at a prompt never loses or overwrites anybody's work.
8. The editor tells me that no move connects only where it checked.
9. A cancel counts only if the move file allows it there and its hit arrives within reach before the stun ends, and then it always counts.
10. The report is always about the notes that I see, and Enter takes me to the combo that it names.
11. A reload writes no file.
12. The editor says "Every combo connects" only while every combo in the notes that I see is closed, and all its moves hit.
13. Quitting never drops the only copy of my notes without asking.

## Other rules
- Reach is a move's optional fifth number, and is 3 steps by default.
- A hit on the very frame that the stun ends is 1 frame late: a link needs `recovery + windup < stun`.
- Pushes add up from 0 steps. A negative push pulls the opponent in, but never closer than 0 steps.
- A move's name is case-sensitive, and has no spaces, braces, `>` or `#`. Its numbers are within a billion of 0, and only its push may be negative.
- A line of the move file that has `>>` outside its comment is a cancel line. It's read from its end, so a move may be named `once` or `2`. Its delay is from 0 to a billion, and may exceed the recovery.
- One bad line, a name or a cancel's pair that's given twice, or a cancel with a move that the file doesn't have refuses the whole move file. The last is only reported if nothing else is wrong. At the start the program then exits with 1, and at a reload it keeps the old moves and the old notes.
- A combo's first move always hits. Typing `{` adds its `}`, and a lone `}` is prose.
- A combo that isn't closed runs to the next `{` or the line's end, and is checked, completed and reported as any other. Its remark is shown wherever the caret is, and isn't among a report's complaints. If a move is missing just before an unclosed `{`, Ctrl-N stops there twice.
- A move that misses still pushes, so each later link is judged as if it had hit.
- Marks are read from the left, so `>>>` is a cancel into a missing move, and then a link. `> >` is a missing move. A caret inside a `>>` is in the slot after it.
- A cancel that isn't listed is refused, even if a plain link would count. Writing a `once` pair with `>>` uses it, whether or not it hits, and its later uses in that combo are refused.
- A refused cancel is a fault with no shortfall, and the panel draws no chart for it. Its move doesn't hit, but later links are judged as if it had.
- After a `>>` with no move yet, the panel draws the shortest delay of the cancels that are allowed there.
- Links and cancels after an unknown move are dimmed and not checked, since its push is unknown, and nothing is completed there. The panel's list and Tab say that nothing was checked, and name the combo's first unknown move. An empty slot counts as one, and is called missing.
- Nothing is checked or completed in a slot that holds several words, and the panel and Tab say so. In a slot with one unknown word, "no move connects" is about the moves that start with the letters before the caret. If there are none, the panel and Tab say "no move starts with crss".
- An unknown or missing name has no remark while the caret is in its slot. If Ctrl-N or Enter in the report put the caret there, the status line says what's wrong, until the next edit or movement.
- A broken link earlier in a combo doesn't stop completion.
- The panel's "After" list leaves out a `once` cancel that's written later in the combo, unless it's the very next link. It ignores the rest of the combo otherwise, where Tab doesn't.
- After `>`, the plain links are offered first, and then the moves that connect only as a cancel, each group in the move file's order. Choosing one of those changes that mark alone, and one Ctrl-Z undoes the mark and the name.
- Nothing is offered that would use up a `once` cancel written later in the combo, by the cancel into it or the one out of it. That holds even if an unknown move comes between.
- At the end of a whole name, Tab adds the next link, unless a longer name that starts with it would connect in that place. Then it offers the typed name, if that would connect either way, and the longer ones in the usual menu's order. One choice alone is put in at once, and several open the menu.
- In that menu, a longer name replaces the typed one, and the typed one goes on to the next link, after turning its `>` into `>>` if its row says so. Typing or Backspace makes it the usual menu, where a choice is only put in.
- Outside a combo, Tab types a tab, which is shown 4 columns wide.
- A reload that changes the moves is compared with those that were loaded just before it. A change to the cancels alone counts as a change, and a new order doesn't, though the menus and F2 follow it. A combo that already had a fault is listed if another of its moves stops hitting. Loops that already repeated forever are listed last, as old.
- A reload that finds no change keeps the last comparison, so new loops stay new. If an earlier reload did change the moves, "No move has changed" goes on ". The report is about the last change". "Kept the old notes" takes the place of both.
- If the notes' file holds something other than what was last read or saved, a reload shows that text as if it had just been opened, and reports on it. The status line says "Reloaded the notes and the moves", or "Reloaded the notes. No move has changed".
- The caret then goes to the start of the line with the same number, or of the last line, which is the empty one after a final line break. Cut lines can still be put back, with the line breaks that they had, and the next Ctrl-K doesn't add to them.
- If the notes' file is unchanged or missing, a reload leaves the notes, the caret and the undo history alone. So it does if the file can't be read, isn't UTF-8 or would replace unsaved changes, and then the status line says "Kept the old notes: " and why. A file that holds just what's on the screen replaces no changes.
- Ctrl-R never asks about unsaved changes. If the notes' file has changed too, it keeps them, and still reloads the moves.
- A short loop has up to three hits a lap, and may use a move twice, as jab > jab > hook does. It may use any cancel that isn't `once`, and is listed with `>>` only where a plain link would be late. It's old if those moves, in that order, repeated forever before by either kind of link.
- A report is never capped, and the editor takes no keys while it's made.
- F3 compares the same two sets of moves again, on the notes as they are now, and reads no file. So it may list a combo that was written after the reload, and a half-mended combo stays listed.
- F2 lists the cancels a pair to an entry, grouped by their first move. If any entry of a table doesn't fit on one row, all of that table's entries are stacked. A stacked table with room for fewer than 7 rows scrolls a row at a time, and has no selection.
- Typing is undone a word at a time, and what's typed after a save is undone separately from what was typed before it.
- Ctrl-J is ignored.
- Notes in a missing folder open, and saving them fails with a message.
- Notes have to be UTF-8. Bytes that weren't edited are saved as they were, a byte order mark stays at the start, and new lines end as the first line does.
- If another program has changed the notes' file, and no reload has shown its text, saving asks before it overwrites that. Only Ctrl-O says yes.
- Quitting, by Ctrl-Q or Ctrl-C, asks about unsaved changes. What's typed or pasted at either prompt is dropped.
- If the notes aren't empty and their file no longer exists, they count as unsaved when the editor stops, and not before. The quit prompt says "The notes' file is gone.", and tells of unsaved changes too if there are any. Notes that never had a file are only called unsaved.
- The file is gone too if it's now a folder or a link that leads nowhere, or if the system won't say whether it's there. It isn't if it was only changed, emptied or made unreadable.
- If a signal or a closed terminal stops the editor, unsaved notes go to a new file, rescued-notes-N.txt, in the working folder, or are printed if that fails. A reload that's under way is finished first. A SIGKILL or a power cut loses what wasn't saved.
- A shortfall that fits on neither side of its link goes on rows of its own, and wraps if it must. If a row of notes has more remarks than the page can hold, those at the caret are shown.
- The status line and the list of keys take half of the screen at most. Page Up and Page Down pass no row without showing it.
- The timing panel is hidden if it would leave the notes fewer than 3 rows. A chart that is too long for the screen is scaled down, and its numbers stay exact. Its words end in … if they don't fit, and a number is never cut short.
