#!/usr/bin/env python3
"""Changes real files while the built program has them open."""
import itertools
import os

from helpers import finish, refusal, save, start

CLASSICS = "Box Step: qeda\nSlide: ed\nDouble Tap: qq\n"
WAYS = ["by name", "redirected", "writable", "partly read", "before the book"]


def run_held(arguments, change, text="qq", **stdin):
    """Makes the change once the program has opened the pipe `held`, and then sends it the text."""
    with start(arguments, seconds=20, **stdin) as program:
        with open("held", "w") as held:
            change()
            held.write(text)
        return finish(program)


def changed(name):
    return refusal(2, f"{name}: the file changed while it was being read")


def rewrite(text, later_ns):
    """Saves over the steps, and sets their time itself, since a disk's clock may not have ticked."""
    saved = os.stat("steps").st_mtime_ns + later_ns
    save("steps", text)
    os.utime("steps", ns=(saved, saved))


def replace(text):
    save("other", text)
    os.rename("other", "steps")


def run_changing(command, way, text, change):
    """Gives the text by name or on standard input, which can be open for writing or partly read."""
    skipped = "x" * (way == "partly read")
    save("steps", skipped + text)
    with open("steps", "rb+" if way == "writable" else "rb", buffering=0) as file:
        file.read(len(skipped))
        if way == "by name":
            return run_held(f"{command} book steps --rehearsal held", change)
        if way == "before the book":
            return run_held(f"{command} held", change, CLASSICS, stdin=file)
        return run_held(f"{command} book --rehearsal held", change, stdin=file)


def check_every_way(command, way, text):
    size = len(text) + (way == "partly read")
    for change in [
        lambda: rewrite("q" * (size + 1), 0),
        lambda: rewrite("q" * (size // 2), 0 if size else 10**9),
        lambda: rewrite("x" * size, 10**9),
        lambda: rewrite("q" * size, -(10**9)),
        lambda: (rewrite("x", 10**9), os.remove("steps")),
    ]:
        result = run_changing(command, way, text, change)
        assert result == changed("steps" if way == "by name" else "standard input"), (command, way, text, result)

    # None of these changes the bytes that are still to be read.
    answer = run_changing(command, way, text, lambda: None)
    assert answer.exit_code == ("x" in text)
    for change in [lambda: os.remove("steps"), lambda: replace("x"), lambda: os.chmod("steps", 0o600)]:
        assert run_changing(command, way, text, change) == answer, (command, way, text)


def check_corrections():
    for command, first, fixed in [
        ("contest", "@Ann\nqq\n@Bob\ned\n", "@Ann\nqq qeda\n@Bob\ned\n"),
        ("judge", "qq\ned\n", "qq qeda\ned\n"),
    ]:
        save("steps", first)
        result = run_held(f"{command} book steps --rehearsal held", lambda: save("steps", fixed))
        assert result == changed("steps"), result


def check_finished_files(command, heading):
    """A book or a rehearsal may change once it has been read."""
    save("moves", CLASSICS)
    save("warmup", "qq")
    with start(f"{command} moves --rehearsal warmup", seconds=20) as program:
        # This is more than a pipe holds, so the program has to have started on it.
        program.stdin.write(heading + " " * 2**22)
        save("moves", "x")
        save("warmup", "x")
        exit_code, stdout, _ = finish(program, "qq")
    assert exit_code == 0 and ("1-2 Double Tap" in stdout or " 12\n" in stdout)


def check_lines_already_printed():
    """`spot` is held up by its output, far from the end of the dance."""
    save("steps", "q" * 50_000_000)
    with start("spot book steps", seconds=20) as program:
        lines = [program.stdout.readline()]
        with open("steps", "r+") as file:
            file.write("ed" * 25_000_000)
        lines += program.stdout
        assert (program.wait(), "", program.stderr.read()) == changed("steps")
    assert all(line == f"{at}-{at + 1} Double Tap\n" for at, line in enumerate(lines, 1))


save("book", CLASSICS)
os.mkfifo("held")
check_corrections()
check_lines_already_printed()
for command, heading in [("judge", ""), ("spot", ""), ("contest", "@Ann\n")]:
    check_finished_files(command, heading)
    for way, text in itertools.product(WAYS, ["", heading + "qq qeda\n", heading + "qq x\n"]):
        check_every_way(command, way, text)
