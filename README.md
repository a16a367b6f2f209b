# Packed Asteroid Designations

`asteroids` turns a night's list of asteroids into a queue for a telescope. Such a list often has one asteroid several times: in readable form as `2007 TA418`, in packed form as `K07Tf8A`, or under an alias. The command merges those, puts the targets in true sequence, and marks likely typing errors, which it never corrects. It can also convert, explain and sort designations.

Build it with `stet release -o out/asteroids`, and put out/ on your PATH. The examples run from this folder.

## From a night's list to the queue

The target list has one target on each line, and `#` starts a comment. Each line of the alias list has one asteroid's designations, and lines that share a designation are one asteroid.

    $ cat examples/tonight.txt
    # Targets for tonight
    2007 TA418
    1956 PC
    K07Tf8A
    2004 MN4
    00433  # Eros
    K07TF8A
    2007 TZ3
    1998 SI
    $ cat examples/aliases.txt
    (433) Eros = A898 PA = 1956 PC
    99942 Apophis (2004 MN4)
    2007 TA418

`reconcile --to packed` writes the queue, and prints the marked rows and a summary on standard error. For a queue in readable form, use `--to readable`.

    $ asteroids reconcile examples/tonight.txt --aliases examples/aliases.txt --to packed > queue.txt
    asteroids: check these rows:
    TARGET      PACKED   LISTED AS
    2007 TA158  K07TF8A  K07TF8A (line 7)
      ! K07TF8A differs from K07Tf8A, on this list, only by the case of a letter.
    ?           ?        1998 SI (line 9)
      ! Unreadable: the half-month and order letters skip I. Did you mean 1998 SJ?
    asteroids: 5 targets, 2 duplicates merged, 1 doubtful, 1 unreadable
    $ cat queue.txt
    00433 # Eros
    99942
    K07T03Z
    K07TF8A
    K07Tf8A

**Read the marks before you load the queue.** A marked asteroid, such as K07TF8A here, is still in it. An unreadable entry, such as 1998 SI, isn't.

The queue has one line for each asteroid, in sequence. An asteroid gets the comments of all its entries, in the order typed and joined by `; `, apart from empty ones and exact repeats. A comment is what follows the first `#`, without the spaces around it, and its characters are shown as `sort` shows them. Comments on lines by themselves, and in the alias list, are dropped.

Without `--to`, you get the whole table, which shows what was merged. The summary and the exit code are the same.

    $ asteroids reconcile examples/tonight.txt --aliases examples/aliases.txt
    TARGET      PACKED   LISTED AS
    (433)       00433    1956 PC (line 3), 00433 (line 6)
    (99942)     99942    2004 MN4 (line 5)
    2007 TZ3    K07T03Z  2007 TZ3 (line 8)
    2007 TA158  K07TF8A  K07TF8A (line 7)
      ! K07TF8A differs from K07Tf8A, on this list, only by the case of a letter.
    2007 TA418  K07Tf8A  2007 TA418 (line 2), K07Tf8A (line 4)
    ?           ?        1998 SI (line 9)
      ! Unreadable: the half-month and order letters skip I. Did you mean 1998 SJ?
    asteroids: 5 targets, 2 duplicates merged, 1 doubtful, 1 unreadable

The rows are sorted by TARGET, which is the lowest permanent number that one of the row's entries stands for. If none stands for one, it's the first of the row's aliases in sequence. Unreadable entries come last, each in a row of its own.

Every command exits with 0 if all is well, and with 1 if something was unreadable or marked. It exits with 2 for a wrong command line, a file that can't be read or a damaged alias list, and with another nonzero code if output was lost.

### What gets marked

- An entry that can't be read is marked with the reason, and any likely meanings.
- A near miss of a designation on either list is marked. It may differ by the case of its letters, by one look-alike (0/O, 0/o, 1/I, 1/l, I/l, I/J, 2/Z, 5/S or 8/B), or by two swapped neighbors, unless the swap leaves a valid permanent number. To vouch for a target, put it in the alias list, if need be on a line by itself.
- Even where the aliases mention both, a packed form is marked if it differs only in case from that of a designation listed in another row, as `A1955` and `a1955` do. To vouch for such a pair, type them in readable form.
- A half-month that hasn't begun is marked, whether it's in an entry or in a TARGET that came from the aliases.
- A target is marked if the aliases give it more than one permanent number. The mark lists the others, in sequence.
- A [catalog form](#catalog-forms-and-names) with a number is marked if its designation equals or is linked to another row's target, or the designation in a readable catalog form of another row. So `99942 (2004 MN4)` and `99924 (2004 MN4)` are both marked.
- If the aliases give any name at all, a readable catalog form is marked when they don't give its name to its number, as with `99924 Apophis tonight` or `8 January`.
- If no alias gives a name, a name is marked when the readable catalog forms of two rows share it. After that, so is a row whose forms have more than one name.

Near misses and half-months go by the part that a catalog form stands for, as if that were typed alone. A name by itself has no near misses.

## The other commands

**convert** prints each designation in its other form, or all in one with `--to packed` or `--to readable`. It prints `?` for an entry that it can't read.

    $ asteroids convert '2007 TA418' K07TF8A a0017
    K07Tf8A
    2007 TA158
    (360017)

**explain** says what each part means.

    $ asteroids explain K07Tf8A
    2007 TA418 is a provisional designation, packed as K07Tf8A
      K07  year 2007 (K is 20)
      T    half-month: October 1-15
      f8   418 trips through the alphabet (f is 41)
      A    order letter 1 of 25 (I is skipped)
      It's number 10,451 in its half-month: 418 x 25 + 1.

**sort** prints a list's lines as typed, in true sequence. Ties keep the order typed, and so do unreadable lines, which come last.

    $ printf '2007 TA10\nK07T02A\n2007 TZ1\n' | asteroids sort
    2007 TZ1
    K07T02A
    2007 TA10

## Designations

A target is a plain designation, in either of these forms, or else a [catalog form or a name](#catalog-forms-and-names).

| Kind | Readable | Packed |
|-|-|-|
| Permanent number | `433` or `(433)`, `(360017)`, `(3140113)` | `00433`, `a0017`, `~AZaz` |
| Provisional designation | `2007 TA418`, `A898 PA`, `2026 CA620` | `K07Tf8A`, `I98P00A`, `_QC0000` |
| Survey designation | `2040 P-L`, `3138 T-1` | `PLS2040`, `T1S3138` |

In true sequence, permanent numbers come first, by value. Provisional designations follow, by year, half-month, cycle count and then order letter. Surveys are last, as P-L, T-1, T-2 and T-3, each by number.

Cycle counts above 619, which pack with a `_`, are read for 2000 to 2061. The Minor Planet Center may use that form for fewer years.

A command that's given no designations or file reads a list from standard input. In either kind of list, a line and its comment end at LF, CR LF, CR, a vertical tab, a form feed, NEL (U+0085), U+2028 or U+2029.

On the command line, put quotes around `(433)` and `~0000`. `2007 TA418` needs none. So that a slip in it doesn't pass for two asteroids, these arguments are joined too, and are read or refused as they would be in a list:
- A year from 1925 to 2099 is joined to a next argument that begins with a letter, as in `2007 T0418` or `1998 S1`. A provisional or survey designation, or a year such as `A898`, still starts a new entry.
- An unquoted provisional designation with no cycle count is joined to one to three digits after it, as in `2024 YR 4`.

When you do mean two asteroids, write `'2019 OK' 433`, `2019 OK '(433)'` or `02007 T0418`. Other slips, such as a space before a four-digit cycle count, can still read as two asteroids. Quotes around each designation prevent that.

## Catalog forms and names

Every command also reads the five forms that catalogs use, with single spaces:

    (433) Eros
    99942 Apophis (2004 MN4)
    163899 (2003 SD220)
    (101955) 1999 RQ36
    (2024 YR4)

No part may be packed, and the number's parentheses are optional except in the fourth. The designation is a provisional or survey one. The entry stands for its number, or else its designation, and that's all that `convert` and `explain` write. `sort` and LISTED AS show it as typed.

A name has two or more letters, of any script, and otherwise only combining marks, single spaces and ``' ’ ` - . ! |``. Neither `P-L` nor just two ASCII capitals is a name.

There are two limits:
- In a form without parentheses, the name must begin with an ASCII capital and two small ASCII letters. So the slips `2019 Ok` and `2007 TAl` stay unreadable, and Io needs `(85) Io`.
- On the command line, catalog forms need quotes, since arguments are joined only as above. Without them, `433 Eros` is two entries, and `1566 Icarus` is one. So is `2007 Bennu`: for those two asteroids, write `'(2007)' Bennu`.

A catalog form may stand wherever a designation does in an alias list, so a catalog is an alias list. There it links its number and designation, and gives its name to that number. On a target list it does neither. An alias list that has a name by itself is refused.

A target may be a name by itself, and stands for the one number that the aliases give it. Names match ignoring ASCII case, and otherwise exactly. Every command takes `--aliases` (`-a`), but only `reconcile` uses it to merge.

    $ asteroids convert -a examples/aliases.txt apophis '2004 MN4' '(433) Eros'
    99942
    K04M04N
    00433

In every command, a target is unreadable for the first of these reasons that applies. A missing part contradicts nothing, and the alias list's own entries aren't checked.

| When | Reason |
|-|-|
| A name by itself has no number | no alias gives that name |
| It has several, even linked ones | the aliases give that name to more than one number |
| The aliases give a catalog form's name only to other numbers | the aliases give that name to (433) |
| They give its number names, and its name is none of them | the aliases call (433) Eros |
| They link its designation to a number, but not to its own | the aliases link 2004 MN4 to (99942) |

Where several would do, the reason quotes the lowest number, or the name listed first.

## Limits

- Without names in the aliases, a heading such as `8 January` is a target, so headings need `#`. With names, such a heading is marked or unreadable.
- Only `reconcile` marks, and converting first hides slips of case.
- Where the aliases mention both `A1955` and `a1955`, the second isn't marked beside just `1999 RQ36`, though that's an alias of the first and prints as A1955.
- A list that's empty, or cut short at a valid designation, isn't an error.
- An unnumbered TARGET may not be the Minor Planet Center's principal designation.
- Comments should be UTF-8. Other bytes become U+FFFD, with no warning.
- Lists are held in memory. Reconciling a million targets takes a few seconds and up to about 1 GB, or 1.1 to 1.6 GB if they're all marked. Loading a catalog of 900,000 lines as aliases takes about 3 seconds and 700 MB. These figures are for short lines.

## What's proved

- **Both forms are exact.** Every designation reads back as itself from either form. Text is read as a plain designation only if it's spelled exactly so, case included, though a number needs no parentheses. `convert` writes the same asteroid in the right form, or `?`, for each entry.
- **Nothing that you list is lost.** Each line with something before its comment becomes one entry, and no comment runs past its line. Every argument goes into an entry, in order and unchanged but for the spaces around it. A designation that the shell split is one entry, as are the slips in the two joining rules above. A quoted designation with a space in it is an entry by itself.
- **Nothing is guessed.** A plain designation is read the same way with any aliases. A name stands only for the one number that the aliases give it, and a recognized catalog form is unreadable exactly when they contradict it. An alias list is refused exactly when something in it, outside a comment, can't be read.
- **The order is the true sequence,** for the lines of `sort` and the rows of `reconcile`. `sort` has one line for each entry.
- **Merging follows the aliases.** Each entry is in exactly one row, whatever its marks. Two share a row exactly when they stand for the same designation, or a chain of alias lines joins them. A row's TARGET and PACKED are one designation, chosen as above, so an asteroid that you list by number is printed under a number that you listed.
- **Two marks are never missed.** An unreadable entry always has a mark, and so does a TARGET whose half-month hasn't begun.
- **The queue matches the rows.** It has one line for each asteroid, in the same order, with just the comments that were typed beside that asteroid's entries.
- **Printing an answer gives exit code 0 or 1 only if all of its standard output was written.** The code is then 1 exactly when an entry was unreadable or a row was marked.

The proofs cover calls that return, so they don't rule out a panic or running out of memory. They rely on what Stet's libraries claim. Some indexes and arithmetic are checked at run time, and so is the rule that only an unreadable entry is asked for its reason. A failed check stops the program.

## What's only tested

- The two forms are checked to be the Minor Planet Center's by examples, and against 1.1 million forms made another way.
- Examples, and models on drawn lists, check which other targets are marked, the table's layout, the summary, the rows on standard error, and which of the five reasons above a target gets.
- Tests check that each catalog form is recognized, which texts count as names, and how other mistyped arguments are joined.
- They check the wording of the marks, reasons, suggestions and explanations. They also check the printed text of a sorted line, or of an asteroid's comments, where that isn't all printable ASCII.
- They cover what surrounds the proofs: reading the options and files, decoding UTF-8, running the right command, passing on its answer to be printed, and the other exit codes.

## Finding your way in the code

NOTES.md has the rules that must always hold. In src/, a list goes through `lines` (or arguments through `joining`), `entries`, `targets`, `marks`, `reconciliation` and `layout`. `reports` puts each command's answer together, and `main` prints it.

A module's tests are beside it, and share test_setup.tests and merge_model.tests. Those in src/command_tests/ run whole commands, and the scripts in test/ run the built program. To check everything, run `stet prove --thorough` and then `stet test --thorough --scripts`.
