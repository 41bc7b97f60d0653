# Dance Mat Judge

`dancemat` spots every named move in a stream of steps from a simulated dance mat, including moves
that overlap or are tucked inside longer ones, and prints a scorecard.

    stet build -o tmp/dancemat
    cd tmp

## The mat and the score

The mat has six pads. A dance is their letters in order, and white space is ignored.

    q w e
    a s d

A book has a name, a colon and steps on each line. A move is worth a point for each step, and a
point for each row and column crossed from one step to the next. It earns that every time it's
landed, and each different move earns a bonus of 10.

    $ printf 'Box Step: qeda\nSlide: ed\nDouble Tap: qq\n' > classics.txt
    $ echo qq qeda | ./dancemat spot classics.txt
    1-2 Double Tap
    2-3 Double Tap
    4-5 Slide
    3-6 Box Step
    $ echo qq qeda | ./dancemat judge classics.txt
    Steps danced           6
    Moves landed           4
    Different moves   3 of 3
    Points for moves      16
    Variety bonus         30
    SCORE                 46

    Move        Steps  Worth  Landed  Points
    Box Step    qeda       9       1       9
    Double Tap  qq         2       2       4
    Slide       ed         3       1       3

    The dance is too short to time the table.

## At full size

This makes up 20,000 moves, and has a simulated dancer rehearse and then perform.

    ./dancemat book --moves 20000 > book.txt
    ./dancemat dance book.txt --steps 1000000 --seed 2 > rehearsal.txt
    ./dancemat dance book.txt --steps 50000000 > dance.txt
    ./dancemat judge book.txt dance.txt --rehearsal rehearsal.txt

For a dance that's nothing like its rehearsal, give `dance` another `--dancer`, or `--style drill`
or `--style wild`. Each command has a `--help`.

Without `--rehearsal`, `judge` rehearses on the first fifth of the dance, up to a million steps.
After the scorecard, it times the table before and after renumbering, on what it didn't rehearse of
the first five million steps. That report goes to standard error, since it varies from run to run:

    Timing of 5,000,000 steps, as the median of 11 rounds
    Table       ns a step  Cache lines for 90% of steps
    As built         1.67                        12,049
    Renumbered       1.57                         6,183
    Renumbering helped: it took 5.5% less time, and won 11 of 11 rounds.

`judge` and `spot` use every core, or as many as `STET_CORES` says. The timing is of one core's
walk, while the others score the dance. These are medians on four shared cores of a Xeon, each with
2 MB of L2 cache, and the memory is the same however long the dance is:

| With 20,000 moves | Time | Memory |
|-|-|-|
| `judge` on 500 million steps, with its timing | 0.2 to 0.3 s | 16 MB |
| `spot` on 100 million steps, which prints 723 MB to a file or a pipe | 0.2 s | 21 MB |

Renumbering saves 5 to 15% there on a freestyle or wild dance. A dancer who drills all the moves
evenly has no favorite rows, and the report usually finds no clear difference.

Some books are slower. One of over about 390,000 states needs a table twice as wide, and one with a
move of over about 6,000 steps is walked a step at a time. One whose moves use a single pad takes six
times the rows that it needs.

## How it works

- src/automaton.stet builds an Aho-Corasick automaton from the book.
- src/layout.stet holds it as a table of 12-byte rows, each with six 16-bit transitions. The rows
  that land a move are on one side of a divide, and a rehearsal moves the busiest toward it.
- src/walk.stet walks 64 lanes of a dance side by side, and counts the steps that land a move. The
  counts become landings at the end, so a step that lands a thousand moves costs no more than one
  that lands one.
- src/judging.stet gives each core stretches of the dance, and src/tally.stet joins them up.
- src/spotting.stet has the cores make `spot`'s lines with src/listing.stet, and prints them in order.

## What's proved, and what's tested

Proved, for every call that returns:
- The order that renumbering chooses leaves out no row, and keeps each on its own side of the divide.
  Among the rows that one pad leads to, it puts the busiest nearest the divide. Rewriting the table
  in that order is only tested.
- Decoding a piece of a dance, and counting its visits to the table's rows, never allocate. Reading
  that piece, setting up each stretch and making `spot`'s lines aren't covered.

Only tested:
- The table has the automaton's transitions, both as it's built and after renumbering.
- The moves spotted and counted are those found by trying every move at every position. That's
  compared on generated books and dances, and against a Python judge with 20,000 and 100,000 moves.
- The side-by-side walk agrees with single steps. Pieces give the same result as the whole, in
  whatever order the cores finish them.
- Matches and scores are the same from end to end after a like or an unlike rehearsal.
- The scoring, the parsing, the made-up books and dancers, the timing report and the speed.

An index or a sum that isn't proved to be in range is checked at run time.
