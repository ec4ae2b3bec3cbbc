# Notes

## Open questions about the spec
None.

## Rules that must always hold
1. A link counts only if the next hit arrives within reach before the stun ends, and then it always counts.
2. Every broken link tells me exactly how many frames and steps it is short by.
3. Completion never offers me a move that the checker would then reject.
4. A reload lists every combo that it broke, and no other.
5. A reload lists every short loop that repeats forever, and no loop that the opponent gets out of.
6. My notes are never lost or changed unless I ask for it.
7. Typing on at a prompt never loses or overwrites anybody's work.
8. The editor tells me that no move connects only where it checked.

## Other rules
- Reach is a move's optional fifth number, and is 3 steps by default.
- A hit on the very frame that the stun ends is 1 frame late: a link needs `recovery + windup < stun`.
- Pushes add up from 0 steps. A negative push pulls the opponent in, but never closer than 0 steps.
- A move's name is case-sensitive, and has no spaces, braces, `>` or `#`. Its numbers are within a billion of 0, and only its push may be negative.
- One bad line, or a name that's used twice, refuses the whole move file. At the start the program then exits with 1, and at a reload it keeps the old moves.
- A combo's first move always hits. A brace that's never closed runs to the next opening brace or the end of the line. Typing `{` adds its `}`.
- A move that misses still pushes, so each later link is judged as if it had hit.
- Links after an unknown move are dimmed and not checked, since its push is unknown, and nothing is completed there. The panel's list and Tab say that nothing was checked, and name the combo's first unknown move. An empty slot counts as one, and is called missing.
- Nothing is checked or completed in a slot that holds several words, and the panel and Tab say so. In a slot with one unknown word, "no move connects" is about the moves that start with the letters before the caret.
- An unknown or missing name has no remark while the caret is in its slot. If Ctrl-N or Enter in the report put the caret there, the status line says what's wrong, until the next edit or movement.
- A broken link earlier in a combo doesn't stop completion. The panel's "After" list ignores the rest of the combo, where Tab doesn't.
- At the end of a whole name, Tab adds the next link, unless a longer name that starts with it would connect in that place. Then it offers the typed name, if that would connect too, and the longer ones in the move file's order. One choice alone is put in at once, and several open the menu.
- In that menu, a longer name replaces the typed one, and the typed one goes on to the next link. Typing or Backspace makes it the usual menu, where a choice is only put in.
- Outside a combo, Tab types a tab, which is shown 4 columns wide.
- A reload is compared with the moves that were loaded just before it. A combo that already had a fault is listed if another of its moves stops hitting. Loops that already repeated forever are listed last, as old.
- A short loop has up to three hits a lap, and may use a move twice, as jab > jab > hook does.
- A report is never capped, and the editor takes no keys while it's made.
- F3 compares the same two sets of moves again, on the notes as they are now. So it may list a combo that was written after the reload, and a half-mended combo stays listed.
- Ctrl-J is ignored.
- Notes in a missing folder open, and saving them fails with a message.
- Notes have to be UTF-8. Bytes that weren't edited are saved as they were, a byte order mark stays at the start, and new lines end as the first line does.
- If another program has changed the notes' file, saving asks before it overwrites that. Only Ctrl-O says yes.
- Quitting, by Ctrl-Q or Ctrl-C, asks about unsaved changes. What's typed or pasted at either prompt is dropped.
- If a signal or a closed terminal stops the editor, unsaved notes go to a new file, rescued-notes-N.txt, in the working folder, or are printed if that fails. A reload that's under way is finished first. A SIGKILL or a power cut loses what wasn't saved.
- A shortfall that fits on neither side of its link goes on rows of its own, and wraps if it must. If a row of notes has more remarks than the page can hold, those at the caret are shown.
- The status line and the list of keys take half of the screen at most. Page Up and Page Down pass no row without showing it.
- The timing panel is hidden if it would leave the notes fewer than 3 rows. A chart that is too long for the screen is scaled down, and its numbers stay exact. Its words end in … if they don't fit, and a number is never cut short.
