# Notes

## Open questions
None. SPEC.md leaves the mat, the moves, the dancers and the scoring to the builder.

## Rules that must always hold
1. I get credit for every move I land, even one that overlaps another or is tucked inside it, and for no move that I didn't land. The moves spotted are exactly those found by trying every move at every position.
2. Renumbering never changes a match or a score, even when my dance looks nothing like the rehearsal.
3. My steps get the same result whether they arrive in pieces or all at once.
4. Judging allocates nothing per step, and tens of millions of steps against twenty thousand moves take seconds at most.
5. The timing says what was measured, even when renumbering made no difference or made things slower.
