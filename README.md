# Dance Mat Judge

`dancemat` spots every named move in a stream of steps from a simulated dance mat, including moves
that overlap or are tucked inside longer ones, and prints a scorecard.

    stet build -o tmp/dancemat
    cd tmp

## The mat and the score

The mat has six pads. A dance is their letters in order, and white space is ignored.

    q w e
    a s d

A book has a name, a colon and steps on each line. A move is worth a point for each step, and a
point for each row and column crossed from one step to the next. It earns that every time it's
landed, and each different move earns a bonus of 10.

    $ printf 'Box Step: qeda\nSlide: ed\nDouble Tap: qq\n' > classics.txt
    $ echo qq qeda | ./dancemat spot classics.txt
    1-2 Double Tap
    2-3 Double Tap
    4-5 Slide
    3-6 Box Step
    $ echo qq qeda | ./dancemat judge classics.txt
    Steps danced           6
    Moves landed           4
    Different moves   3 of 3
    Points for moves      16
    Variety bonus         30
    SCORE                 46

    Move        Steps  Worth  Landed  Points
    Box Step    qeda       9       1       9
    Double Tap  qq         2       2       4
    Slide       ed         3       1       3

    The dance is too short to time the table.

## At full size

This makes up 20,000 moves, and has a simulated dancer rehearse and then perform.

    ./dancemat book --moves 20000 > book.txt
    ./dancemat dance book.txt --steps 1000000 --seed 2 > rehearsal.txt
    ./dancemat dance book.txt --steps 50000000 > dance.txt
    ./dancemat judge book.txt dance.txt --rehearsal rehearsal.txt

For a dance that's nothing like its rehearsal, give `dance` another `--dancer`, or `--style drill`
or `--style wild`. Each command has a `--help`.

Without `--rehearsal`, `judge` rehearses on the first fifth of the dance, up to a million steps.
After the scorecard, it times the table before and after renumbering, on what it didn't rehearse of
the first five million steps. That report goes to standard error, since it varies from run to run:

    Timing of 5,000,000 steps, as the median of 11 rounds
    Table       ns a step  Cache lines for 90% of steps
    As built         2.27                        18,822
    Renumbered       2.31                        15,807
    No clear difference: it took 1.7% more time, and won 8 of 11 rounds.

On one core of a Xeon with 2 MB of L2 cache, that `judge` takes about 0.4 s, half of which is the
timing, and 22 MB however long the dance is. Renumbering changes little there: runs ranged from
about 7% less time to 10% more. The rows along a move are already neighbors as built, and the walk
hides much of the cost of a cache miss.

## How it works

- src/automaton.stet builds an Aho-Corasick automaton from the book.
- src/layout.stet holds it as a table of 32-byte rows, each with six transitions and a visit count.
  It walks sixteen stretches of a dance side by side, and sorts the rows by a rehearsal's counts.
- A step only counts a visit. The counts become landings at the end, so a step that lands a thousand
  moves costs no more than one that lands none.

## What's proved, and what's tested

Proved, for every call that returns:
- Renumbering keeps every transition, each state's visit count and the dancer's place, and puts the
  busiest rows first.
- In a table that matches the automaton, a single step goes to the state that the automaton gives.
- Decoding a piece of a dance and walking it through the table never allocate. Reading that piece
  and printing aren't covered.

Only tested:
- The moves spotted and counted are those found by trying every move at every position. That's
  compared on generated books and dances, and against a Python judge with 20,000 moves.
- The side-by-side walk agrees with single steps, and pieces give the same result as the whole.
- Matches and scores are the same from end to end after a like or an unlike rehearsal.
- The scoring, the parsing, the made-up books and dancers, the timing report and the speed.

An index or a sum that isn't proved to be in range is checked at run time.
