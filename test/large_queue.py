#!/usr/bin/env python3
"""Runs catalog-sized lists through `reconcile --to` in the built program, $PROGRAM."""
import os
import random
import subprocess


def reconcile(lines, exit_code):
    command = [os.environ["PROGRAM"], "reconcile", "--to", "readable"]
    done = subprocess.run(command, input="\n".join(lines), capture_output=True, encoding="utf-8")
    assert done.returncode == exit_code, (done.returncode, done.stderr[:500])
    return done.stdout.splitlines(), done.stderr.splitlines()


# The last asteroid has 300,000 comments, and each comes twice.
numbers = range(1, 400_001)
lines = [f"({number}) # field {number}" for number in numbers]
comments = [f"exposure {count}" for count in range(300_000)]
repeated = [f"2024 YR4 # {comment}" for comment in comments * 2]
queue, _ = reconcile(random.Random(1).sample(lines, len(lines)) + repeated, exit_code=0)
assert queue == lines + [f"2024 YR4 # {'; '.join(comments)}"]

# Every row is marked, since they all give one designation to different numbers.
queue, messages = reconcile([f"({number}) 2004 MN4" for number in numbers], exit_code=1)
assert queue == [f"({number})" for number in numbers]
assert [line for line in messages if line.startswith("  ! ")] == [
    f"  ! 2004 MN4 is in another row, and no alias links it to ({number})." for number in numbers
]
