#!/usr/bin/env python3
"""Runs catalog-sized lists through the built program, $PROGRAM.

The expected packed forms come from counting through the alphabets, and not from arithmetic.
"""
import string
from itertools import chain, cycle, islice, product

from runner import run, shuffled

DIGITS = string.digits
BASE_62 = DIGITS + string.ascii_uppercase + string.ascii_lowercase
LETTERS = string.ascii_uppercase.replace("I", "")


def spelled(*alphabets):
    return map("".join, product(*alphabets))


def numbers(count):
    forms = chain(spelled(BASE_62, *[DIGITS] * 4), spelled("~", *[BASE_62] * 4))
    return [(f"({number})", form) for number, form in islice(enumerate(forms), 1, count + 1)]


def half_month_of_2007(letter):
    written = (f"2007 {letter}{order}{trips or ''}" for trips in range(700) for order in LETTERS)
    forms = chain(
        spelled(["K07" + letter], BASE_62, DIGITS, LETTERS),
        spelled(["_7" + letter], *[BASE_62] * 4),
    )
    return zip(written, forms)


pairs = numbers(700_000) + [pair for letter in LETTERS[:24] for pair in half_month_of_2007(letter)]
readable, packed = map(list, zip(*pairs))

assert run("convert", readable).stdout == packed
assert run("convert", packed).stdout == readable

mixed = [pair[index % 2] for index, pair in enumerate(pairs)]
assert run("sort", shuffled(mixed)).stdout == mixed

# With no LF at all, each comment still ends with its line.
ends = cycle("\r\v\f\x85\u2028\u2029")
without_lf = "".join(f"{form} # Å{next(ends)}" for form in readable)
assert run("convert", [without_lf]).stdout == packed

assert run("convert" + " 2024 YR 4 2007 T0418 433" * 10_000, [], exit_code=1).stdout == [
    "?", "?", "00433"
] * 10_000

headings = [line for line in run("explain", mixed[::11]).stdout if "packed as" in line]
assert [heading.split()[-1] for heading in headings] == packed[::11]

# One long chain links every provisional designation to the last number.
links = [f"{a} = {b}" for a, b in zip(readable[699_999:], packed[700_000:])]
rows = run("reconcile", shuffled(readable), aliases=shuffled(links)).stdout[1:]
assert [tuple(row.split()[:2]) for row in rows] == pairs[:700_000]
assert rows[-1].count("(line ") == len(links) + 1

assert len(run("reconcile", ["K" * 10_000_000, *readable[:1000]], exit_code=1).stdout) == 1003

# A catalog of 900,000 lines is an alias list.
count = 900_000
numbered, numbered_packed = map(list, zip(*numbers(count)))
names = list(islice(spelled(string.ascii_uppercase, *[string.ascii_lowercase] * 4), count))
provisional = spelled(["2007 "], LETTERS[:24], LETTERS, map(str, range(1, 1501)))
catalog = [f"{number} {name} ({last})" for number, name, last in zip(numbered, names, provisional)]
catalog = shuffled(catalog)
assert run("convert", names, aliases=catalog).stdout == numbered_packed
rows = run("reconcile", catalog, aliases=catalog).stdout[1:]
assert [row.split()[1] for row in rows] == numbered_packed

# It's no slower if one name has very many numbers, and one number very many names.
crowded = [f"{number} Eros" for number in numbered[::2]] + [f"(2) {name}" for name in names[::2]]
converted = run("convert", crowded, aliases=crowded).stdout
assert converted == numbered_packed[::2] + ["00002"] * (count // 2)
