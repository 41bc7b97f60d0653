#!/usr/bin/env python3
"""Runs contests of the largest size against 20,000 moves, and checks their rankings and their time."""
import collections
import random
import time

from helpers import printed, save

TURNS, TURN_SIZE = 100_000, 400


def judged(book, steps, options=""):
    return int(printed(f"judge {book} --top 0 {options}", steps).split()[-1].replace(",", ""))


def ranked(arguments, log=None):
    started = time.monotonic()
    output = printed(f"contest {arguments}", log)
    assert time.monotonic() - started < 20, f"contest {arguments} should take seconds"
    return output


def ranking(turns, best=TURNS):
    """Lays out a ranking, given each turn's dancer and score."""
    scores = collections.defaultdict(list)
    for dancer, score in turns:
        scores[dancer].append(score)
    merits = {dancer: (sum(sorted(own)[-best:]), max(own)) for dancer, own in scores.items()}
    rows, places = [("Place", "Dancer", "Total", "Turns")], {}
    for above, dancer in enumerate(sorted(scores, key=merits.get, reverse=True)):
        own = scores[dancer]
        counted = set(sorted(range(len(own)), key=lambda at: (-own[at], at))[:best])
        listed = " ".join(f"{score:,}" if at in counted else f"({score:,})" for at, score in enumerate(own))
        rows.append((f"{places.setdefault(merits[dancer], above + 1):,}", dancer, f"{merits[dancer][0]:,}", listed))
    a, b, c = (max(len(row[column]) for row in rows) for column in range(3))
    return "".join(f"{place:>{a}}  {dancer:<{b}}  {total:>{c}}  {listed}\n" for place, dancer, total, listed in rows)


def check_many_turns(book, routines, dancers, repeats="", best=TURNS, options=""):
    """Each turn is one of a few routines, so that `judge` can score them all."""
    rng = random.Random(dancers)
    scores = {steps: judged(book, steps, repeats) for steps in routines}
    turns = [(f"Dancer {rng.randrange(dancers)}", rng.choice(routines)) for _ in range(TURNS)]
    log = "".join(f"@{dancer}\r\n{steps[:150]}\r{steps[150:]}\n" for dancer, steps in turns)
    expected = ranking([(dancer, scores[steps]) for dancer, steps in turns], best)
    assert ranked(f"{book} {repeats} --best {best} {options}", log) == expected


def check_nested_books():
    """Every turn here lands thousands of different moves."""
    routine = printed(f"dance book --steps {TURN_SIZE} --style wild").replace("\n", "")
    parts = [routine[at : at + size] for size in range(1, 60) for at in range(TURN_SIZE - size)]
    for moves, steps in [(parts[:20_000], routine), (["q"] * 20_000, "q" * TURN_SIZE)]:
        save("nested", "".join(f"Part {at}: {move}\n" for at, move in enumerate(moves)))
        check_many_turns("nested", [steps, steps[::-1]], 10, "--repeats 3")


def check_long_turn(steps):
    save("log", "@Ann\n" + steps)
    for repeats in ["", "--repeats 1000"]:
        assert ranked(f"book log {repeats}") == ranking([("Ann", judged("book", steps, repeats))])
    assert ranked("book", "\ufeff@Ann\n" + steps) == ranked("book log")


save("book", printed("book --moves 20000"))
save("wild", printed("dance book --style wild"))
dance = printed("dance book --steps 50000000").replace("\n", "")
routines = [dance[at * TURN_SIZE : (at + 1) * TURN_SIZE] for at in range(50)]
check_many_turns("book", routines, 1_000_000)
check_many_turns("book", routines, 5000, "--repeats 1", 7, "--rehearsal wild")
check_many_turns("book", routines, 1, best=TURNS // 2)
check_nested_books()
check_long_turn(dance)
