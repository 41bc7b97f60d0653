# Dance Mat Judge

`dancemat` scores freestyle dancing on a simulated dance mat. You give it a book of named moves and a
dancer's steps. It spots every move that was landed, even those that overlap or are tucked inside
longer ones, and prints a scorecard. It can also rank the dancers in a contest.

## Scoring a dance

Build the program from the top of this project.

    stet build -o tmp/dancemat
    cd tmp

The mat has six pads, which are named after the keys of a keyboard. A dance is their letters in order,
and white space is ignored.

    q w e
    a s d

A book has a move on each line, written as a name, a colon and steps. This saves a book of three
moves, and then judges a dance of six steps.

    $ printf 'Box Step: qeda\nSlide: ed\nDouble Tap: qq\n' > classics.txt
    $ echo qq qeda | ./dancemat judge classics.txt
    Steps danced           6
    Moves landed           4
    Different moves   3 of 3
    Points for moves      16
    Variety bonus         30
    SCORE                 46

    Move        Steps  Worth  Landed  Points
    Box Step    qeda       9       1       9
    Double Tap  qq         2       2       4
    Slide       ed         3       1       3

    The dance is too short to time the table.

A move is worth a point for each step, and a point for each row and column crossed from one step to
the next. It earns that every time it's landed, and each different move earns a bonus of 10.

The dance can also be a file, named after the book. Each command has a `--help`.

## The other commands

### Listing the landings

`spot` lists each move as it's landed, with its first and last step.

    $ echo qq qeda | ./dancemat spot classics.txt
    1-2 Double Tap
    2-3 Double Tap
    4-5 Slide
    3-6 Box Step

### Ranking a contest

`contest` ranks the dancers in a log, which is a file or standard input. A line whose first character
is `@` starts a turn, and the rest of it is the dancer's name. The turn's steps follow on any number
of lines. Here only each dancer's best two turns count.

    $ printf '@Ann\nqq qe\nda\n@Bob\ned\n@Ann\nqq\n@Ann\nqeda\n' > log.txt
    $ ./dancemat contest classics.txt log.txt --best 2
    Place  Dancer  Total  Turns
        1  Ann        78  46 (12) 32
        2  Bob        13  13

### Trying it at full size

The program finds moves by walking a table of states. It counts the visits to each state during a
rehearsal, and then renumbers them so that the busiest share cache lines. This makes up 20,000 moves,
and has a simulated dancer rehearse and then perform.

    ./dancemat book --moves 20000 > book.txt
    ./dancemat dance book.txt --steps 1000000 --seed 2 > rehearsal.txt
    ./dancemat dance book.txt --steps 50000000 > dance.txt
    ./dancemat judge book.txt dance.txt --rehearsal rehearsal.txt

For a dance that's nothing like its rehearsal, give `dance` another `--dancer`, or `--style drill`
or `--style wild`.

Without `--rehearsal`, `judge` rehearses on the first fifth of the dance, up to a million steps.
After the scorecard, it times the table before and after renumbering, on what it didn't rehearse of
the first five million steps. That report goes to standard error, since it varies from run to run:

    Timing of 5,000,000 steps, as the median of 11 rounds
    Table       ns a step  Cache lines for 90% of steps
    As built         1.67                        12,049
    Renumbered       1.57                         6,183
    Renumbering helped: it took 5.5% less time, and won 11 of 11 rounds.

## What's proved, and what's tested

The main thing that's proved is that `judge`'s count of each move is what trying it at every position
finds, and that renumbering the table never changes a count. The code that connects the proved parts
is mostly just tested, and so is all that's printed.

The proofs hold for every book, dance and log, after any rehearsal or none. They don't rule out a
panic, or a run that never ends. An index, a sum or a `require` that isn't proved to hold is checked
at run time.

### Counts and scores

These are proved:
- `judge`'s counts are exact however the dance is divided among the cores, and whichever finishes first
  (`counts_every_landing` in src/tally.stet). The parts fail to add up exactly when one of them was
  flagged as having a mistake.
- `spot` finds exactly the steps that land a move, in order, and the longest move that each lands,
  however the dance is cut into pieces.
- Given the counts, the SCORE is each move's worth for each landing up to any limit on repeats, and 10
  for each different move. A move's worth is its steps plus the distances between them.

These are only tested:
- Every part of a dance goes to a core once, with its place in the dance. The parts that have a mistake
  are flagged, and `judge` reports the first mistake.
- `spot` prints the move that it found, and every other that ends on the same step.
- A distance is the number of rows and columns crossed.
- The moves, their counts and `--repeats` reach the scorecard, and the rest of it is right.

### Contests

These are proved:
- A turn gets that same score for its own steps alone, whatever turns came before it.
- The ranking lists each dancer once, by place, with just their own turns' scores in the order danced.
- With `--best K`, a dancer's K highest turns count, the earlier of equal ones first. The total is the
  sum of those that count.
- A place is one more than the number of dancers with a higher total, or the same total and a higher
  best turn.

These are only tested:
- A log's turns, `--repeats` and `--best` are passed on to the scoring and the ranking.
- Dancers who share a place are listed in the right order.

### Reading

These are proved:
- Each line of a book that isn't blank or a comment becomes exactly one move, in order. The move has
  that line's steps and its name, trimmed and with any control characters replaced.
- A book is refused exactly when it has a bad line, and with the first one's number. The reason given
  is a second colon exactly when that line has one and isn't a comment.
- A book that's accepted never has the same name with the same steps twice. A line that repeats another
  is a bad line, and if nothing else is wrong with it, the reason is that earlier line.
- A book gives the same moves, or the same mistake on the same line, whether it's saved with LF, CR LF
  or CR (`endings_make_no_difference` in src/book.stet).
- A book's line is a comment whatever blanks come before its `#`. A move's or a dancer's name runs from
  its first character that isn't a blank to its last, so blanks around it never make it another name
  (`blanks_make_no_difference` in src/notation.stet).
- A text gives the same steps wherever it's cut into pieces. It's refused exactly when it has a mistake,
  and then gives the steps before the first one.
- The code that skips a byte order mark skips one whole mark at the very start, however its bytes
  arrive, and nothing else.
- However a log arrives, each turn is read once and in order, with its dancer's trimmed name and its
  score. A leading mark is skipped, and lines end as a book's do. The log is refused exactly when it has
  a bad line, and for the first mistake on the first one. This assumes that the log can be read, and
  doesn't change meanwhile.

These are only tested:
- Files and pipes are opened, and a book or a dance is read from one.
- `judge`, `spot` and a rehearsal skip a mark before they read steps.
- A file that changes is refused.
- The right reason is given for a book's bad line, when it isn't a second colon or a repeated move.

### The table and its speed

These are proved:
- Each of the automaton's states stands for the longest run of recent steps that begins a move. It lists
  exactly the moves that end there, longest first and then in the book's order. A book with under 2^32
  steps in all is never refused for its size.
- Every table, renumbered or not, follows that automaton and tells which steps land a move. Walking it
  in 64 lanes finds just what single steps would.
- Renumbering keeps every row, and puts the busiest states nearest the divide between the rows that land
  a move and those that don't. Each pad's rows are ranked separately, by the visit counts that they're
  given. The start state has several rows, and may be ranked by any of them.
- The timing measures each table's times on that table.
- Turning text into steps, `judge`'s walk over a piece of them, and writing one of `spot`'s lines never
  allocate. That doesn't cover reading the input, setting up each core's work, `contest`, or the rest of
  `spot`, which allocates for each piece and about every 10,000 steps.

These are only tested:
- A rehearsal counts the visits correctly.
- The timing is given the right tables and steps. Its report has the right figures on each table's line,
  and the right verdict.
- The program is fast enough. Its memory is measured by hand.

### How it's tested

- `judge` and `spot` are compared from end to end with trying every move at every position, and
  `contest`'s scores with `judge`'s. Both use generated books and dances, after like and unlike rehearsals.
- A Python judge checks every line and every count for 20,000 moves on 50 million steps, and for 100,000
  moves, which need wide cells, on 7 million. Those long dances repeat a routine of 100,003 steps.
- Against 20,000 moves, Python checks one turn of 50 million steps, and whole rankings of 100,000 turns.
  Those are drawn from up to 50 routines that `judge` has scored.
- A simulation saves over a file before each of a command's file operations, and a script changes real
  ones, by name and on standard input.
- The made-up books and dancers have tests, but no proofs.

## The finer rules

### Books

A name can't hold a colon, so a move's line with more than one is refused. A line ends with LF, CR LF
or a lone CR, in any mixture, and the last line needs no ending. A line is skipped if it has only
blanks, or if its first character that isn't a blank is `#`.

A line with the same name, as it's shown, and the same steps as an earlier one is refused, as in
`line 4: the move repeats line 1`. Lines that share only a name, or only steps, each get credit.

### Limiting repeats

With `--repeats N`, only each move's first N landings earn points, so looping one move doesn't pay.
The points, the SCORE and the table's order follow that limit. "Moves landed" and the Landed column
still count every landing, and the variety bonus is the same. N must be at least 1.

### Turns and places

A log's lines end as a book's do. Names are trimmed and then compared exactly, so `ann` isn't `Ann`.

Each turn scores what `judge` would give its steps alone, with the same `--repeats N`. A dancer's
total is the sum of their turns. With `--best K`, only their K highest count, and the others are in
parentheses. Of equal turns, the earlier counts first. K must be at least 1. `--rehearsal PATH` lays
the table out for a dance, and never changes the ranking.

The higher total ranks first, and then the higher best single turn. Dancers who are still level share
a place, as in 1, 2, 2, 4, and are listed in the order of their first turns.

A step before the first turn, a name that's blank or isn't UTF-8, and any other character that a dance
can't hold are mistakes. Then nobody is ranked, and the message gives the log's first bad line.

### Blanks and byte order marks

A *blank* is any of Unicode's white space, U+200B to U+200D, U+2060 or a byte order mark. Blanks are
trimmed from both ends of a move's or a dancer's name, and those in the middle stay.

A dance, a rehearsal or a contest's log may begin with one byte order mark (the bytes EF BB BF), which
some editors add. It's skipped, in a file or on standard input, and isn't counted as a step or a line.
A second mark, a later one or a part of one is a mistake, but a mark in a dancer's name is a blank
like any other.

### Joined and edited files

A book, rehearsal, dance or log in a regular file, even on standard input, is refused if its size or
modification time changes between its being opened and the end of reading it. That outranks any mistake
in the file. The message is like `log.txt: the file changed while it was being read`, and standard
output is empty, except for lines that `spot` had already printed. A file that's deleted, or has another
renamed over it, is still read as it was.

These limits can change a score with no warning:
- A book's line that starts with `#` is a comment, even `#1 Hit: qq`.
- All of a log's line after its first `@` is the name, even steps or another `@`.
- Two encodings of one accent make two names.
- Files should end with a line ending before they're joined, or two lines become one.
- A change that keeps a file's size and time goes unnoticed. A file that's still being written needs a pipe.
- On a system without /dev/stdin, a change to a partly read or writable standard input goes unnoticed.

### Exit codes

| Code | Meaning |
|-|-|
| 0 | The command did its job. |
| 1 | A book, a dance, a rehearsal or a log has a mistake. |
| 2 | An option is wrong, a file or stream failed, two inputs are the same pipe, or a file changed while it was being read. |
| 141 | The output's reader went away, as after `\| head`. |

## Speed and memory

`judge` and `spot` use every core, or as many as `STET_CORES` says. The timing is of one core's
walk, while the others score the dance. These are medians on four shared cores of a Xeon, each with
2 MB of L2 cache, and the memory is the same however long the dance is:

| With 20,000 moves | Time | Memory |
|-|-|-|
| `judge` on 500 million steps, with its timing | 0.2 to 0.3 s | 16 MB |
| `spot` on 100 million steps, which prints 723 MB to a file or a pipe | 0.2 s | 21 MB |

Renumbering saves 5 to 15% there on a freestyle or wild dance. A dancer who drills all the moves
evenly has no favorite rows, and the report usually finds no clear difference.

Some books are slower. One of over about 390,000 states needs a table twice as wide, and one with a
move of over about 6,000 steps is walked a step at a time. One whose moves use a single pad takes six
times the rows that it needs.

`contest` uses one core, and takes a step at a time. Its memory grows with the turns, but not with
their steps.

| With 20,000 moves | Time | Memory |
|-|-|-|
| 100,000 turns of 400 steps | 1.5 to 2 s | 24 MB, or 50 MB if each has its own dancer |
| The same, if the moves are nested so that every turn lands them all | up to 5 s | up to 32 MB |
| One turn of 50 million steps | 1 to 1.5 s | 13 MB |

## How it works

- src/main.stet has the commands, and src/setup.stet what `judge`, `spot` and `contest` all do first.
- src/source.stet opens what's read, and refuses a file that changes meanwhile. src/input.stet reads a
  book or a log through it, and src/dance.stet a dance.
- src/automaton.stet builds an Aho-Corasick automaton from the book.
- src/layout.stet holds it as a table of 12-byte rows, each with six 16-bit transitions. The rows
  that land a move are on one side of a divide, and a rehearsal moves the busiest toward it.
- src/walk.stet walks 64 lanes of a dance side by side, and counts the steps that land a move. The
  counts become landings at the end, so a step that lands a thousand moves costs no more than one
  that lands one.
- src/judging.stet gives each core stretches of the dance, and src/tally.stet joins them up.
- src/spotting.stet has the cores make `spot`'s lines with src/listing.stet, and prints them in order.
- src/contest_log.stet reads a log as it arrives, src/referee.stet scores each turn without going over
  every move that it landed, and src/ranking.stet ranks the dancers.
- src/matching.stet says what it means to land a move, and src/notation.stet and src/log_notation.stet
  what a book's and a log's text mean, for the claims. src/proofs/ has their lemmas.
- A module's tests are beside it, and those of whole commands are in src/end_to_end/, by subject. The
  scripts in test/ run the built program. `stet prove` and `stet test --scripts` check it all.
