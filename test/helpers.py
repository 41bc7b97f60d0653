"""How the scripts beside this one run the built program, and save files for it."""
import collections
import os
import subprocess

Result = collections.namedtuple("Result", "exit_code stdout stderr")


def save(path, text):
    """Saves the text as UTF-8, with its line endings as they are."""
    with open(path, "w", encoding="utf-8", newline="") as file:
        file.write(text)


def start(arguments, seconds=None, stdin=subprocess.PIPE, encoding="utf-8"):
    """Starts the program with pipes for its output. It's stopped if it takes over `seconds`."""
    limit = ["timeout", str(seconds)] if seconds else []
    command = [*limit, os.environ["PROGRAM"], *arguments.split()]
    return subprocess.Popen(command, stdin=stdin, stdout=subprocess.PIPE, stderr=subprocess.PIPE, encoding=encoding)


def finish(program, text=None):
    """Sends a started program the rest of its input, and waits for it to end."""
    stdout, stderr = program.communicate(text)
    return Result(program.returncode, stdout, stderr)


def run(arguments, text=None, **options):
    with start(arguments, **options) as program:
        return finish(program, text)


def printed(arguments, text=None):
    """Returns the standard output of a run that has to succeed."""
    result = run(arguments, text)
    assert result.exit_code == 0, result.stderr
    return result.stdout


def refusal(exit_code, message):
    return Result(exit_code, "", f"dancemat: {message}\n")
