#!/usr/bin/env python3
"""Changes real files while the built program has them open."""
import itertools
import os
import subprocess

PROGRAM = os.environ["PROGRAM"]
CLASSICS = "Box Step: qeda\nSlide: ed\nDouble Tap: qq\n"
PIPES = {"stdout": subprocess.PIPE, "stderr": subprocess.PIPE, "text": True}
WAYS = ["by name", "redirected", "writable", "partly read", "before the book"]


def save(path, text):
    with open(path, "w") as file:
        file.write(text)


def run_held(arguments, change, text="qq", **stdin):
    """Makes the change once the program has opened the pipe `held`, and then sends it the text."""
    with subprocess.Popen(["timeout", "20", PROGRAM, *arguments.split()], **PIPES, **stdin) as program:
        with open("held", "w") as held:
            change()
            held.write(text)
        stdout, stderr = program.communicate()
    return program.returncode, stdout, stderr


def refusal(name):
    return 2, "", f"dancemat: {name}: the file changed while it was being read\n"


def rewrite(text, later_ns):
    """Saves over the steps, and sets their time itself, since a disk's clock may not have ticked."""
    saved = os.stat("steps").st_mtime_ns + later_ns
    save("steps", text)
    os.utime("steps", ns=(saved, saved))


def replace(text):
    save("other", text)
    os.rename("other", "steps")


def run_changing(command, way, text, change):
    """Gives the text by name or on standard input, which can be open for writing or partly read."""
    skipped = "x" * (way == "partly read")
    save("steps", skipped + text)
    with open("steps", "rb+" if way == "writable" else "rb", buffering=0) as file:
        file.read(len(skipped))
        if way == "by name":
            return run_held(f"{command} book steps --rehearsal held", change)
        if way == "before the book":
            return run_held(f"{command} held", change, CLASSICS, stdin=file)
        return run_held(f"{command} book --rehearsal held", change, stdin=file)


def check_every_way(command, way, text):
    size = len(text) + (way == "partly read")
    for change in [
        lambda: rewrite("q" * (size + 1), 0),
        lambda: rewrite("q" * (size // 2), 0 if size else 10**9),
        lambda: rewrite("x" * size, 10**9),
        lambda: rewrite("q" * size, -(10**9)),
        lambda: (rewrite("x", 10**9), os.remove("steps")),
    ]:
        result = run_changing(command, way, text, change)
        assert result == refusal("steps" if way == "by name" else "standard input"), (command, way, text, result)

    # None of these changes the bytes that are still to be read.
    answer = run_changing(command, way, text, lambda: None)
    assert answer[0] == ("x" in text)
    for change in [lambda: os.remove("steps"), lambda: replace("x"), lambda: os.chmod("steps", 0o600)]:
        assert run_changing(command, way, text, change) == answer, (command, way, text)


def check_corrections():
    for command, first, fixed in [
        ("contest", "@Ann\nqq\n@Bob\ned\n", "@Ann\nqq qeda\n@Bob\ned\n"),
        ("judge", "qq\ned\n", "qq qeda\ned\n"),
    ]:
        save("steps", first)
        result = run_held(f"{command} book steps --rehearsal held", lambda: save("steps", fixed))
        assert result == refusal("steps"), result


def check_finished_files(command, start):
    """A book or a rehearsal may change once it has been read."""
    save("moves", CLASSICS)
    save("warmup", "qq")
    with subprocess.Popen([PROGRAM, command, "moves", "--rehearsal", "warmup"], stdin=subprocess.PIPE, **PIPES) as program:
        # This is more than a pipe holds, so the program has to have started on it.
        program.stdin.write(start + " " * 2**22)
        save("moves", "x")
        save("warmup", "x")
        stdout, _ = program.communicate("qq", timeout=20)
    assert program.returncode == 0 and ("1-2 Double Tap" in stdout or " 12\n" in stdout)


def check_lines_already_printed():
    """`spot` is held up by its output, far from the end of the dance."""
    save("steps", "q" * 50_000_000)
    with subprocess.Popen(["timeout", "20", PROGRAM, "spot", "book", "steps"], **PIPES) as program:
        lines = [program.stdout.readline()]
        with open("steps", "r+") as file:
            file.write("ed" * 25_000_000)
        lines += program.stdout
        assert (program.wait(), "", program.stderr.read()) == refusal("steps")
    assert all(line == f"{at}-{at + 1} Double Tap\n" for at, line in enumerate(lines, 1))


save("book", CLASSICS)
os.mkfifo("held")
check_corrections()
check_lines_already_printed()
for command, start in [("judge", ""), ("spot", ""), ("contest", "@Ann\n")]:
    check_finished_files(command, start)
    for way, text in itertools.product(WAYS, ["", start + "qq qeda\n", start + "qq x\n"]):
        check_every_way(command, way, text)
