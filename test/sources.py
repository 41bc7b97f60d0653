#!/usr/bin/env python3
"""Gives the book, the rehearsal and the dance or log to the built program in every mix of files and pipes.

The answer never depends on where they come from. A pipe can only be read once, so if two of them
name the same one, however it's spelled, the program has to refuse.
"""
import contextlib
import itertools
import os
import subprocess

PROGRAM = os.environ["PROGRAM"]
STEPS = "qqqwqe"
TEXTS = {"book": "Long: qwqe\nInner: wq\nTap: qq\n", "rehearsal": STEPS, "dance": STEPS, "log": f"@Ann\n{STEPS}"}

# The pipe that each name leads to. "file" stands for a regular file, and None for no argument.
PIPES = {"/dev/stdin": "stdin", "/dev/fd/0": "stdin", "fifo": "fifo", "link": "fifo", "other": "other"}
NAMES = ["file", *PIPES]


def pipe_of(role, name):
    return "stdin" if role in ("dance", "log") and name is None else PIPES.get(name)


def run(command, names, **stdin):
    # A file can be read twice, so the rehearsal and the dance share one.
    files = {"book": "book", "rehearsal": "steps", "dance": "steps", "log": "log"}
    arguments = [PROGRAM, command]
    for role, name in names.items():
        if name:
            arguments += ["--rehearsal"] * (role == "rehearsal") + [files[role] if name == "file" else name]
    result = subprocess.run(arguments, capture_output=True, text=True, timeout=20, **stdin)
    return result.returncode, result.stdout, result.stderr


@contextlib.contextmanager
def writing(fifo, text):
    os.mkfifo(fifo)
    with subprocess.Popen(["sh", "-c", 'printf %s "$1" > "$2"', "sh", text, fifo]) as writer:
        try:
            yield
        finally:
            writer.kill()
            os.remove(fifo)


def check(command, names, answer):
    piped = [(role, pipe) for role, name in names.items() if (pipe := pipe_of(role, name))]
    texts = {pipe: TEXTS[role] for role, pipe in reversed(piped)}
    with writing("fifo", texts.get("fifo", "")), writing("other", texts.get("other", "")):
        result = run(command, names, input=texts.get("stdin", ""))

    sharing = [(a, b) for (a, one), (b, another) in itertools.combinations(piped, 2) if one == another]
    if sharing:
        message = "the {} and the {} are the same pipe, which can only be read once".format(*sharing[0])
        answer = (2, "", f"dancemat: {message}\n")
    assert result == answer, f"{command} {names} gave {result}"


for path, text in [("book", TEXTS["book"]), ("steps", STEPS), ("log", TEXTS["log"])]:
    with open(path, "w") as file:
        file.write(text)
os.symlink("fifo", "link")

for command, last, landed in [
    ("judge", "dance", "SCORE                 45\n"),
    ("spot", "dance", "3-6 Long\n"),
    ("contest", "log", "Ann        45  45\n"),
]:
    answer = run(command, {"book": "file", last: "file"})
    assert answer[0] == 0 and landed in answer[1]
    for sources in itertools.product(NAMES, [None, *NAMES], [None, *NAMES]):
        check(command, dict(zip(["book", "rehearsal", last], sources)), answer)

    # Standard input is only used up if it's a pipe.
    with open("steps") as file:
        names = {"book": "file", "rehearsal": "/dev/stdin", last: "file" if last == "log" else None}
        assert run(command, names, stdin=file) == answer
