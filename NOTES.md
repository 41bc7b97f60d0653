# Notes

## Open questions
There are none. SPEC.md leaves the mat, the moves, the dancers and the scoring to the builder, and gives no format for a book.

## Rules that must always hold
1. I get credit for every move I land, even one that overlaps another or is tucked inside it, and for no move that I didn't land. The moves spotted are exactly those found by trying every move at every position.
2. Renumbering never changes a match or a score, even when my dance looks nothing like the rehearsal.
3. My steps get the same result whether they arrive in pieces or all at once.
4. Judging allocates nothing per step, and tens of millions of steps against twenty thousand moves take seconds at most.
5. The timing says what was measured, even when renumbering made no difference or made things slower.
6. My book gives the same moves, or the same mistake on the same line, whether it's saved with LF, CR LF or CR.
7. Each line of my book that isn't blank or a comment becomes exactly one move, with the name and steps that I wrote, or else the book is refused with the first bad line's number.
8. My turn in a contest scores exactly what `judge` gives those steps alone, with the same `--repeats`. Nothing carries over from any other turn, even my own.
9. My place is one more than the number of dancers who beat me, and every turn is listed once, under its own dancer.
10. A log gives the same ranking, or the same mistake, whether it arrives in pieces or all at once, and after any rehearsal.
11. Against twenty thousand moves, a contest of 100,000 turns of 400 steps takes seconds at most, and so does one turn of 50 million steps. Its memory may grow with the number of turns, but not with their steps.
12. Putting a byte order mark in front of a dance, rehearsal or log that has none never changes my landings, score or ranking, or the mistake that's reported.
13. Only one whole mark, at the very start, is skipped. A dance, rehearsal or log that doesn't begin with a mark is read from its first byte.
14. Blanks before a comment, or around a name, never change my landings, score or ranking.
15. A book that's accepted never has the same name with the same steps twice.
16. Unless a change keeps a file's size and time, an answer with exit code 0 is that of one whole version of each file.

## Other rules
- A book is UTF-8, even in its comments, or it's refused with a line's number, as in `line 3: the book isn't UTF-8`. A line is skipped if it has only blanks, or is a comment, whose first character that isn't a blank is #.
- A blank is any of Unicode's white space, U+200B to U+200D, U+2060 or a byte order mark. Other characters that can't be seen, such as a soft hyphen or a direction mark, aren't blanks.
- LF, CR LF and a lone CR each count as one line ending when a book's or a log's lines are numbered.
- Only a whole line can be a comment, and it may hold any number of colons. A name may have a # after its first character, and control characters in it are shown as U+FFFD.
- A move's line with a second colon is reported as `more than one colon`, whatever else is wrong with it.
- A move needs a name and at least one step. An empty book or dance is allowed, and scores 0.
- A book's line with the same name, as it's shown, and the same steps as an earlier one is a mistake in every command, as in `line 4: the move repeats line 1`. Lines that share only a name, or only steps, each get credit.
- A dance, a rehearsal or a log may begin with one byte order mark, which isn't a step or a line. A second mark, a later one or a part of one is a mistake, unless it's in a dancer's name.
- Pads are lower-case letters. Any other character in a dance, apart from white space (a space, tab, LF, CR or form feed), is a mistake: `judge` scores nothing, and `spot` stops after listing what was landed before it.
- `spot` lists landings by their last step, then longest first, then in the book's order. It prints them as the steps arrive, and only renumbers if it's given `--rehearsal`.
- A book, rehearsal, dance or log in a regular file is refused with exit code 2 if its size or modification time changes between its being opened and the end of reading it. That outranks a mistake in that file, but not in one that's read before it. Deleting it, or renaming another over it, isn't a change.
- A named dance or log is opened after the book is read, and before the rehearsal is. One on standard input counts as opened when the command starts, even if it's partly read or open for writing too.
- The lines that `spot` printed before it refused a changed dance are all true of the version that it opened.
- The scorecard lists the 10 moves that earned most, or `--top N`, with ties in the book's order. Its totals cover all the moves.
- A name or a run of steps that's over 60 columns wide is printed whole on the scorecard or the ranking, and pushes the rest of its own line to the right. It doesn't widen its column.
- Steps in a `--rehearsal` file earn nothing, and no move carries over from them into the dance. A dance's own opening is scored in full.
- A log has no comments, and an `@` after white space is a mistake. No other blank may come before an `@` or among steps either.
- Blanks are trimmed from both ends of a move's or a dancer's name, before its control characters are replaced. Names that differ only in the blanks or control characters inside them are different dancers, so two lines of a ranking can show the same name.
- The message for a bad character in a log counts the steps on its own line, as a book's does. A line with several mistakes is reported for its first.
- A contest's `--rehearsal` is a dance and not a log. Without one, `contest` doesn't renumber.
- No two of the book, the rehearsal and the dance or log may be the same pipe, under any names. That's refused with exit code 2 before anything is read. They may share a file or a terminal.
- The table is only timed on 10,000 steps or more. Renumbering is said to have helped or hurt only if it won or lost at least 10 of the 11 rounds.
- The timing's cache lines are those of the transitions that the timed steps read. They describe the table's layout, so they change when it does.
- A made-up book never repeats a name or a run of steps. The same options always give the same book or dance.
- A book whose automaton needs more than 2^32 states is refused.
- The exit code is 1 for a mistake in a book, a dance or a log, and 2 for a wrong option, a file or stream that fails, or a file that changes. Standard error is the exception: if the timing can't be written there, the code is still 0.
