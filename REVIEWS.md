# Reviews

## 2027-01-07, of 2fa4efb

**No bug found.**

### What was tried
- 3,500 random cases of `judge`, `spot` and `contest` against a separate Python judge: nested and repeated
  moves of up to 80,000 steps, every line ending, marks, late mistakes, rehearsals, `--repeats` and
  `--best`, from files and pipes, on 1 to 9 cores. All agreed.
- Terminals, live pipes, named pipes, a link, standard input that was partly read, a full disk, and the
  program piped into itself. A log that's replaced while it's read gives the first file's ranking. A
  dance or log that's cut short while it's read gives exit code 2, though the message is only `it's busy`.
- 50 million steps, and 100,000 turns of 400 steps, against books of 20,000 moves that are identical,
  nested, very short or 1,000 steps long, or have one move of 3 million steps. None took over 5 s. With a
  million moves, those turns took 15 s.
- Over 2^32 steps as a dance, a rehearsal and one turn. The scores and step numbers were exact.
- The timing after an empty rehearsal, which changes nothing: 149 of 150 runs found no clear difference.

### For the owner to decide
Each of these follows the rules as they're written, but can change a score or a place with no warning.
`classics.txt` is the book in README.md.

1. **Joining two books that begin with byte order marks can turn a comment into a move.**

       printf '\357\273\277Tap: qq\n' > one; printf '\357\273\277# Slide: ed\n' > two; cat one two > both
       echo qq ed | dancemat judge both

   The SCORE is 25, though `one` gives 12 and `two` gives 0. The second mark can't be seen, and is taken
   as the start of a name, so the move that was commented out earns 13. A no-break space before the `#`
   has the same effect. If the comment isn't shaped like a move, the book is refused for a line that
   looks right. A later mark in a dance is a mistake, but the ticket says that books are read as before.
   Should such a line be skipped, or refused?
2. **Steps on a dancer's own line become part of the name.** With `classics.txt`, the log
   `@Ann qq qeda\n@Bob\ned\n` puts Bob first with 13, and `Ann qq qeda` second with 0, where Ann's steps
   are worth 46. A book does put a name and steps on one line. Should a turn with no steps get a warning?
3. **Names that look the same can split a dancer's total.** With `classics.txt`, the log
   `@Ann\nqq\n@Bob\nqqq\n@Ann\302\240\nqq\n` has a no-break space after the second `Ann`. Bob wins with
   14, over two lines of `Ann` with 12 each. `Zoë` is also two dancers if its `ë` is one character in one
   turn and two in another. The ticket settles this for marks and control characters, but not for these.
4. **A move whose name begins with `#` is dropped as a comment.** The book `#1 Hit: qq` scores 0 for `qq`.
