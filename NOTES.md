# Notes

## Open questions
There are none.

## Rules that must always hold
1. I get credit for every move I land, even one that overlaps another or is tucked inside it, and for no move that I didn't land. The moves spotted are exactly those found by trying every move at every position.
2. Renumbering never changes a match, a score, a ranking or a mistake, even when my dance looks nothing like the rehearsal.
3. My dance or log gets the same result, or the same mistake, whether it arrives in pieces or all at once.
4. Against twenty thousand moves, it takes seconds at most to judge tens of millions of steps, a contest of 100,000 turns of 400 steps, or one turn of 50 million. Judging allocates nothing per step, and a contest's memory may grow with its turns, but not with their steps.
5. The timing says what was measured, even when renumbering made no difference or made things slower.
6. Each line of my book that isn't blank or a comment becomes exactly one move, with the name and steps that I wrote, or else the book is refused with the first bad line's number. The outcome is the same whether it's saved with LF, CR LF or CR.
7. A book that's accepted never has the same name with the same steps twice.
8. My turn in a contest scores exactly what `judge` gives those steps alone, with the same `--repeats`. Nothing carries over from any other turn, even my own.
9. My place is one more than the number of dancers who beat me, and every turn is listed once, under its own dancer.
10. One whole byte order mark at the very start of a dance, rehearsal or log is skipped, and no other is. Putting one in front of a text that has none never changes my landings, score or ranking, or the mistake that's reported.
11. Blanks before a comment, or around a name, never change my landings, score or ranking.
12. Unless a change keeps a file's size and time, an answer with exit code 0 is that of one whole version of each file. README.md has one more limit, for a system without /dev/stdin.

## Other rules

### Books
- A book is UTF-8, even in its comments, or it's refused with a line's number, as in `line 3: the book isn't UTF-8`.
- Only a whole line can be a comment, and it may hold any number of colons. A name may have a # after its first character.
- A move's line with a second colon is reported as `more than one colon`, whatever else is wrong with it.
- A move needs a name and at least one step. An empty book or dance is allowed, and scores 0.
- A book whose automaton needs more than 2^32 states is refused.

### Dances and logs
- The white space among steps is a space, tab, LF, CR or form feed. Any other character that isn't a pad's lower-case letter is a mistake, even a blank: `judge` scores nothing, and `spot` stops after listing what was landed before it.
- A log has no comments, and an `@` after white space or any other blank is a mistake.
- The message for a bad character in a log counts the steps on its own line, as a book's does. A line with several mistakes is reported for its first.
- Steps in a `--rehearsal` file earn nothing, and no move carries over from them into the dance. A dance's own opening is scored in full.
- A contest's `--rehearsal` is a dance and not a log. `spot` and `contest` only renumber if they're given one.

### Files and pipes
- No two of the book, the rehearsal and the dance or log may be the same pipe, under any names. That's refused before anything is read. They may share a file or a terminal.
- A named dance or log is opened after the book is read, and before the rehearsal is. One on standard input counts as opened when the command starts, even if it's partly read or open for writing too.
- A change to a file doesn't outrank a mistake in one that's read before it.
- The lines that `spot` printed before it refused a changed dance are all true of the version that it opened.

### What's printed
- `spot` lists landings by their last step, then longest first, then in the book's order. It prints them as the steps arrive.
- The scorecard lists the 10 moves that earned most, or `--top N`, with ties in the book's order. Its totals cover all the moves.
- Control characters in a name are shown as U+FFFD, after its blanks are trimmed. Names that differ only in the blanks or control characters inside them are different dancers, so two lines of a ranking can show the same name.
- A name or a run of steps that's over 60 columns wide is printed whole on the scorecard or the ranking, and pushes the rest of its own line to the right. It doesn't widen its column.
- The table is only timed on 10,000 steps or more. Renumbering is said to have helped or hurt only if it won or lost at least 10 of the 11 rounds. If the timing can't be written to standard error, the exit code is still 0.
- The timing's cache lines are those of the transitions that the timed steps read. They describe the table's layout, so they change when it does.
- A made-up book never repeats a name or a run of steps. The same options always give the same book or dance.
