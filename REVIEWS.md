# Reviews

The owner has settled all seven questions below. 1, 5, 7 and the no-break space in 3 are fixed, and README.md
gives the rest as limits.

## 2027-01-07, of 2fa4efb

**No bug found.**

### What was tried
- 3,500 random cases of `judge`, `spot` and `contest` against a separate Python judge: nested and repeated
  moves of up to 80,000 steps, every line ending, marks, late mistakes, rehearsals, `--repeats` and
  `--best`, from files and pipes, on 1 to 9 cores. All agreed.
- Terminals, live pipes, named pipes, a link, standard input that was partly read, a full disk, and the
  program piped into itself. A log that's replaced while it's read gives the first file's ranking. A
  dance or log that's cut short while it's read gives exit code 2, though the message is only `it's busy`.
- 50 million steps, and 100,000 turns of 400 steps, against books of 20,000 moves that are identical,
  nested, very short or 1,000 steps long, or have one move of 3 million steps. None took over 5 s. With a
  million moves, those turns took 15 s.
- Over 2^32 steps as a dance, a rehearsal and one turn. The scores and step numbers were exact.
- The timing after an empty rehearsal, which changes nothing: 149 of 150 runs found no clear difference.

### For the owner to decide
Each of these follows the rules as they're written, but can change a score or a place with no warning.
`classics.txt` is the book in README.md.

1. **Joining two books that begin with byte order marks can turn a comment into a move.**

       printf '\357\273\277Tap: qq\n' > one; printf '\357\273\277# Slide: ed\n' > two; cat one two > both
       echo qq ed | dancemat judge both

   The SCORE is 25, though `one` gives 12 and `two` gives 0. The second mark can't be seen, and is taken
   as the start of a name, so the move that was commented out earns 13. A no-break space before the `#`
   has the same effect. If the comment isn't shaped like a move, the book is refused for a line that
   looks right. A later mark in a dance is a mistake, but the ticket says that books are read as before.
   Should such a line be skipped, or refused?
2. **Steps on a dancer's own line become part of the name.** With `classics.txt`, the log
   `@Ann qq qeda\n@Bob\ned\n` puts Bob first with 13, and `Ann qq qeda` second with 0, where Ann's steps
   are worth 46. A book does put a name and steps on one line. Should a turn with no steps get a warning?
3. **Names that look the same can split a dancer's total.** With `classics.txt`, the log
   `@Ann\nqq\n@Bob\nqqq\n@Ann\302\240\nqq\n` has a no-break space after the second `Ann`. Bob wins with
   14, over two lines of `Ann` with 12 each. `Zoë` is also two dancers if its `ë` is one character in one
   turn and two in another. The ticket settles this for marks and control characters, but not for these.
4. **A move whose name begins with `#` is dropped as a comment.** The book `#1 Hit: qq` scores 0 for `qq`.

## 2027-01-07, of 4615346

**No bug found.** This review looked where the one above didn't.

### What was tried
- The table's edges, against a separate judge in C, with and without rehearsals: books on both sides of the
  switch to wide cells, 128 pairs of a move's length and a dance's at the edges of the lanes and pieces, dances
  that end around the opening's last step, and names of 1 to 200 bytes. `judge`, `spot` and `contest` all agreed.
  They also gave the same answers under Valgrind, which hides AVX-512.
- The timing's steps and cache lines, against a separate model of the layout and the rehearsal. All 7 cases
  were exact, with narrow and wide cells. README.md's 12,049 and 6,183 lines, and its saving, were reproduced.
- Pauses of 11 minutes in a book, a rehearsal, a dance, a log and the output's reader, and in a stopped process.
  Nothing timed out or was lost. On 1 to 16 cores, `spot` printed all of each burst before the next arrived,
  and all that came before a mistake when its reader was slow.
- Sockets, a serial line, non-blocking and closed streams, deleted and growing files, odd file names and
  options at their limits. A connection that's reset, or a line that's unplugged, gives exit code 2.
- `book` and `dance`, with extreme seeds and empty books. Two million made-up moves repeat no name or steps.
- A million dancers in four ties, who kept their order, a million turns by one dancer, and huge or odd names.
  100,000 turns took at most 3.3 s against books whose chains meet often. On a billion steps from a pipe, no
  command took over 21 MB.

### For the owner to decide
These follow the rules as they're written too. The four questions above are still open.

5. **A log that's saved over while it's being read can get a ranking that neither version has.** The slow
   rehearsal here only holds the run open.

       printf '@Ann\nqq\n@Bob\ned\n' > log; printf '@Ann\nqq qeda\n@Bob\ned\n' > fixed
       dancemat contest classics.txt log --rehearsal <(sleep 1; cp fixed log)

   The old log gives Bob 13 and Ann 12, and the new one gives Ann 46 and Bob 13. The program gives Ann 46
   and a dancer `Bo` 0, with exit code 0. With no rehearsal, a 100 MB log that was overwritten in mid-read gave
   Bob 12, where both versions give him 46. `judge` misreads a dance in the same way. README.md's proof assumes
   that the log doesn't change, and NOTES.md says that it's read up to its first size. A file that's found to be
   shorter is refused. Should one that has been rewritten be refused too?
6. **Joining files whose last line has no ending can give a turn to the wrong name, or drop a move.**
   `@Ann\nqq\n@Eve` and `@Bob\nqq qeda\n` are both good logs. After `cat`, Bob's 46 goes to a dancer `Eve@Bob`,
   and neither Eve nor Bob is listed. Likewise the books `Tap: qq\n# end` and `Slide: ed\n` join into one with
   no Slide, so `qq ed` scores 12 and not 25. Should a name that holds an `@` get a warning?
7. **A move that's in the book twice is paid twice, and gets around `--repeats`.** With `classics.txt` joined
   to itself, `qq qeda` lands "6 of 6" different moves and scores 92, not 46. With `--repeats 1` it scores 88,
   not 44. NOTES.md says that each line is its own move, but two books that share a few moves would favor those
   with no warning. Should a line that repeats both the name and the steps of another be refused?
