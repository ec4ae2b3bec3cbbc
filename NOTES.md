# Notes

## Open questions about the spec
- **Where does reach come from?** Links depend on it, but it isn't among a move's four numbers. A move may give it as a fifth, and has a reach of 3 steps if it doesn't.
- **Does a hit count on the very frame that the stun ends?** The spec says "before", so it doesn't: it is 1 frame late. A link needs `recovery + windup < stun`.
- **Do pushes add up?** Here they do. A combo starts at 0 steps, and each hit adds its push. A negative push pulls the opponent in, but never closer than 0 steps.
- **How short is a short loop?** Here it has one, two or three different moves.

## Rules that must always hold
1. A link counts only if the next hit arrives within reach before the stun ends, and then it always counts.
2. Every broken link tells me exactly how many frames and steps it is short by.
3. Completion never offers me a move that the checker would then reject.
4. A reload lists every combo that it broke, and no other.
5. A reload lists every short loop that repeats forever, and no loop that the opponent gets out of.
6. My notes are never lost or changed unless I ask for it.
