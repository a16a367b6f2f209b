"""Runs the built program, $PROGRAM, for the scripts in this folder."""
import os
import random
import subprocess
from collections import namedtuple

Printed = namedtuple("Printed", ["stdout", "stderr"])


def run(arguments, lines, exit_code=0, aliases=()):
    """Gives the program `lines` as its input, checks its exit code, and returns its lines."""
    command = [os.environ["PROGRAM"], *arguments.split()]
    if aliases:
        with open("aliases", "w", encoding="utf-8") as file:
            file.write("\n".join(aliases))
        command += ["--aliases", "aliases"]
    done = subprocess.run(command, input="\n".join(lines), capture_output=True, encoding="utf-8")
    assert done.returncode == exit_code, (arguments[:100], done.returncode, done.stderr[:500])
    return Printed(done.stdout.splitlines(), done.stderr.splitlines())


def shuffled(lines):
    return random.Random(1).sample(lines, len(lines))
