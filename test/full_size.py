#!/usr/bin/env python3
"""Runs the built program on 20,000 moves and 50 million steps, and checks it against plain Python."""
import collections
import re
import time

from helpers import printed, run, save, start

PLACES = {pad: divmod(at, 3) for at, pad in enumerate("qweasd")}


def made_up(path, arguments):
    """Saves a book or a dance that the program makes up, and returns it."""
    text = printed(arguments)
    save(path, text)
    return text


def worth(steps):
    places = [PLACES[pad] for pad in steps]
    return len(steps) + sum(abs(a - c) + abs(b - d) for (a, b), (c, d) in zip(places, places[1:]))


def landed_counts(scorecard):
    rows = [re.split(r"  +", line) for line in scorecard.split("\n\n")[1].splitlines()[1:]]
    return {row[1]: int(row[3].replace(",", "")) for row in rows}


def names_in(book):
    return {move: name for name, move in (line.split(": ") for line in book.splitlines())}


def landings(names, steps):
    """Tries every move at every position, and returns the last step and the move of each match."""
    lengths = sorted({len(move) for move in names}, reverse=True)
    return [
        (end, steps[end - length : end])
        for end in range(len(steps) + 1)
        for length in lengths
        if length <= end and steps[end - length : end] in names
    ]


def listing(names, found, before=0):
    return "".join(f"{before + end - len(move) + 1}-{before + end} {names[move]}\n" for end, move in found)


def check_every_landing(names, style):
    steps = made_up(style, f"dance book --steps 200000 --style {style} --seed 5").replace("\n", "")
    found = landings(names, steps)
    assert printed(f"spot book {style} --rehearsal long") == listing(names, found)

    counts = collections.Counter(move for _, move in found)
    score = sum(count * worth(move) + 10 for move, count in counts.items())
    scorecard = printed(f"judge book {style} --top 20000")
    assert landed_counts(scorecard) == counts
    assert re.search(rf"^SCORE +{score:,}$", scorecard, re.MULTILINE)


def check_long_dance(text):
    started = time.monotonic()
    result = run("judge book long --top 20000")
    assert time.monotonic() - started < 20, "50 million steps should take seconds"
    assert result.exit_code == 0, result.stderr
    assert re.search(r"^Steps danced +50,000,000$", result.stdout, re.MULTILINE)
    assert "Timing of 4,000,000 steps" in result.stderr
    assert re.search(r"^Renumbered +\d+\.\d\d ", result.stderr, re.MULTILINE)

    # A pipe, and the lack of line breaks, cut the steps at other places.
    steps = text.replace("\n", "")
    assert printed("judge book --top 20000 --rehearsal wild", steps) == result.stdout

    # The stretches of a file are found by their offsets, which a byte order mark shifts.
    save("marked", "\ufeff" + text)
    assert printed("judge book marked --top 20000 --rehearsal marked") == result.stdout

    # A mistake after the opening is found by whichever core has that stretch of the file.
    save("spoiled", text[: 81 * 300_000] + "x" + text[: 81 * 1000] + "y")
    refused = run("judge book spoiled")
    assert (refused.exit_code, refused.stdout) == (1, "") and "step 24000001 is 'x'" in refused.stderr

    # Python is too slow to count every move in a dance this long.
    for move, count in list(landed_counts(result.stdout).items())[::4000]:
        assert len(re.findall(f"(?={move})", steps)) == count


def check_repeated_routine(book, names, rounds, options=""):
    """Checks every line and every count of a long dance, which repeats one routine.

    Every round but the first lands the same moves, so Python only has to search two. The routine's
    length is prime, so the pieces, the stretches and the lanes cut it at ever different places.
    """
    size = 100_003
    text = printed(f"dance {book} --steps {size} --style drill --seed 7")
    save("routine", text * rounds)
    found = landings(names, text.replace("\n", "") * 2)
    first = [(end, move) for end, move in found if end <= size]
    later = [(end - size, move) for end, move in found if end > size]

    with start(f"spot {book} routine {options}", encoding=None) as spot:
        for done in range(rounds):
            lines = listing(names, later if done else first, done * size).encode()
            assert spot.stdout.read(len(lines)) == lines, f"round {done + 1} is listed wrongly"
        assert spot.stdout.read() == b""
    assert spot.returncode == 0

    counts = collections.Counter(move for _, move in first)
    for _, move in later:
        counts[move] += rounds - 1
    assert landed_counts(printed(f"judge {book} routine --top {len(names)} {options}")) == counts


def check_wide_table():
    """A book this large has more rows than a 16-bit cell can reach."""
    names = names_in(made_up("large", "book --moves 100000"))
    assert len({move[:end] for move in names for end in range(len(move) + 1)}) > 6 * 2**16
    steps = made_up("drill", "dance large --steps 100000 --style drill").replace("\n", "")
    counts = collections.Counter(move for _, move in landings(names, steps))
    assert landed_counts(printed("judge large drill --top 100000")) == counts

    # These go on past the opening that `judge` holds in memory.
    check_repeated_routine("large", names, 70)
    check_repeated_routine("large", names, 70, "--rehearsal wild")


names = names_in(made_up("book", "book --moves 20000"))
assert len(names) == 20000
long_dance = made_up("long", "dance book --steps 50000000")
for style in ["freestyle", "drill", "wild"]:
    check_every_landing(names, style)
check_long_dance(long_dance)
check_repeated_routine("book", names, 500, "--rehearsal wild")
check_wide_table()
