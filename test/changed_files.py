#!/usr/bin/env python3
"""Changes real files while the built program has them open."""
import os
import subprocess

PROGRAM = os.environ["PROGRAM"]
CLASSICS = "Box Step: qeda\nSlide: ed\nDouble Tap: qq\n"


def save(path, text):
    with open(path, "w") as file:
        file.write(text)


def run_held(arguments, change, text="qq", **stdin):
    """Makes the change once the program has opened the pipe `held`, and then sends it the text."""
    pipes = {"stdout": subprocess.PIPE, "stderr": subprocess.PIPE, "text": True}
    with subprocess.Popen(["timeout", "20", PROGRAM, *arguments.split()], **pipes, **stdin) as program:
        with open("held", "w") as held:
            change()
            held.write(text)
        stdout, stderr = program.communicate()
    return program.returncode, stdout, stderr


def refusal(name):
    return 2, "", f"dancemat: {name}: the file changed while it was being read\n"


def check_corrections():
    for command, first, fixed in [
        ("contest", "@Ann\nqq\n@Bob\ned\n", "@Ann\nqq qeda\n@Bob\ned\n"),
        ("judge", "qq\ned\n", "qq qeda\ned\n"),
    ]:
        save("steps", first)
        result = run_held(f"{command} book steps --rehearsal held", lambda: save("steps", fixed))
        assert result == refusal("steps"), result


save("book", CLASSICS)
os.mkfifo("held")
check_corrections()
