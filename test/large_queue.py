#!/usr/bin/env python3
"""Runs catalog-sized lists through `reconcile --to` in the built program, $PROGRAM."""
import string
from functools import partial
from itertools import product

from runner import run, shuffled

reconcile = partial(run, "reconcile --to readable")

# The last asteroid has 300,000 comments, and each comes twice.
numbers = range(1, 400_001)
lines = [f"({number}) # field {number}" for number in numbers]
comments = [f"exposure {count}" for count in range(300_000)]
repeated = [f"2024 YR4 # {comment}" for comment in comments * 2]
queue, _ = reconcile(shuffled(lines) + repeated, exit_code=0)
assert queue == lines + [f"2024 YR4 # {'; '.join(comments)}"]

# Every row is marked, since they all give one designation to different numbers.
queue, messages = reconcile([f"({number}) 2004 MN4" for number in numbers], exit_code=1)
assert queue == [f"({number})" for number in numbers]
assert [line for line in messages if line.startswith("  ! ")] == [
    f"  ! 2004 MN4 is in another row, and no alias links it to ({number})." for number in numbers
]

# Each number has a name of its own, and the first is also listed under all the others.
names = ["A" + "".join(letters) for letters in product(string.ascii_lowercase, repeat=4)]
named = [f"({each}) {name}" for number, name in zip(numbers, names) for each in (number, 1)]
for aliases, mark, count in [
    ([], "is also the name", len(named) - 2),
    (["(500000) Zz"], "No alias gives the name", len(set(named))),
]:
    queue, messages = reconcile(named, exit_code=1, aliases=aliases)
    assert queue == [f"({number})" for number in numbers]
    assert sum(mark in line for line in messages) == count

# One chain links every number, and only the last is listed.
chain = [f"{number - 1} = {number}" for number in numbers[1:]]
queue, messages = reconcile([str(numbers[-1])], exit_code=1, aliases=chain)
assert queue == [f"({numbers[-1]})"]
assert messages[-2].endswith(f"also {', '.join(f'({number})' for number in numbers[:-1])}.")
