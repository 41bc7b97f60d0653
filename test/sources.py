#!/usr/bin/env python3
"""Gives the book, the rehearsal and the dance or log to the built program in every mix of files and pipes.

The answer never depends on where they come from. A pipe can only be read once, so if two of them
name the same one, however it's spelled, the program has to refuse.
"""
import contextlib
import itertools
import os
import subprocess

from helpers import refusal, run, save

STEPS = "qqqwqe"
TEXTS = {"book": "Long: qwqe\nInner: wq\nTap: qq\n", "rehearsal": STEPS, "dance": STEPS, "log": f"@Ann\n{STEPS}"}

# The pipe that each name leads to. "file" stands for a regular file, and None for no argument.
PIPES = {"/dev/stdin": "stdin", "/dev/fd/0": "stdin", "fifo": "fifo", "link": "fifo", "other": "other"}
NAMES = ["file", *PIPES]


def pipe_of(role, name):
    return "stdin" if role in ("dance", "log") and name is None else PIPES.get(name)


def run_with(command, names, **stdin):
    # A file can be read twice, so the rehearsal and the dance share one.
    files = {"book": "book", "rehearsal": "steps", "dance": "steps", "log": "log"}
    arguments = [command]
    for role, name in names.items():
        if name:
            arguments += ["--rehearsal"] * (role == "rehearsal") + [files[role] if name == "file" else name]
    return run(" ".join(arguments), seconds=20, **stdin)


@contextlib.contextmanager
def writing(fifo, text):
    os.mkfifo(fifo)
    with subprocess.Popen(["sh", "-c", 'printf %s "$1" > "$2"', "sh", text, fifo]) as writer:
        try:
            yield
        finally:
            writer.kill()
            os.remove(fifo)


def check(command, names, answer):
    piped = [(role, pipe) for role, name in names.items() if (pipe := pipe_of(role, name))]
    texts = {pipe: TEXTS[role] for role, pipe in reversed(piped)}
    with writing("fifo", texts.get("fifo", "")), writing("other", texts.get("other", "")):
        result = run_with(command, names, text=texts.get("stdin", ""))

    sharing = [(a, b) for (a, one), (b, another) in itertools.combinations(piped, 2) if one == another]
    if sharing:
        message = "the {} and the {} are the same pipe, which can only be read once".format(*sharing[0])
        answer = refusal(2, message)
    assert result == answer, f"{command} {names} gave {result}"


for path, text in [("book", TEXTS["book"]), ("steps", STEPS), ("log", TEXTS["log"])]:
    save(path, text)
os.symlink("fifo", "link")

for command, last, landed in [
    ("judge", "dance", "SCORE                 45\n"),
    ("spot", "dance", "3-6 Long\n"),
    ("contest", "log", "Ann        45  45\n"),
]:
    answer = run_with(command, {"book": "file", last: "file"})
    assert answer.exit_code == 0 and landed in answer.stdout
    for sources in itertools.product(NAMES, [None, *NAMES], [None, *NAMES]):
        check(command, dict(zip(["book", "rehearsal", last], sources)), answer)

    # Standard input is only used up if it's a pipe.
    with open("steps") as file:
        names = {"book": "file", "rehearsal": "/dev/stdin", last: "file" if last == "log" else None}
        assert run_with(command, names, stdin=file) == answer
