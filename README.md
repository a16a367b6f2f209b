# Packed Asteroid Designations

`asteroids` converts asteroid designations between their readable and packed forms, explains them, sorts them in true sequence, and reconciles a night's target list against known aliases.

Build it with `stet release -o out/asteroids`, and put out/ on your PATH.

| Kind | Readable | Packed |
|-|-|-|
| Permanent number | `433` or `(433)`, `(360017)`, `(3140113)` | `00433`, `a0017`, `~AZaz` |
| Provisional designation | `2007 TA418`, `A898 PA`, `2026 CA620` | `K07Tf8A`, `I98P00A`, `_QC0000` |
| Survey designation | `2040 P-L`, `3138 T-1` | `PLS2040`, `T1S3138` |

Cycle counts above 619, which pack with a `_`, are read for 2000 to 2061. The Minor Planet Center may use that form for fewer years.

## Using it

A list has one target on each line: a designation in either form, or a [catalog form or name](#catalog-forms-and-names). `#` starts a comment. A line, and so its comment, ends at LF, CR LF, CR, a vertical tab, a form feed, NEL (U+0085), U+2028 or U+2029, in alias lists too. A command that's given no designations or file reads a list from standard input. In a shell, put quotes around `(433)` and `~0000`.

On the command line, `2007 TA418` needs no quotes. So arguments that could be one designation with a slip are joined, and read or refused as they would be in a list:
- A year from 1925 to 2099, and a next argument that begins with a letter, as in `2007 T0418` or `1998 S1`. A provisional or survey designation, or a year such as `A898`, still starts a new entry.
- An unquoted provisional designation with no cycle count, and one to three digits after it, as in `2024 YR 4`.

When you do mean two asteroids, write `'2019 OK' 433`, `2019 OK '(433)'` or `02007 T0418`. Other slips, such as a space before a four-digit cycle count, can still read as two asteroids. Quotes around each designation prevent that.

**convert** prints each designation in its other form, or all in one with `--to packed` or `--to readable`.

    $ asteroids convert '2007 TA418' K07TF8A a0017
    K07Tf8A
    2007 TA158
    (360017)

**explain** says what each part means.

    $ asteroids explain K07Tf8A
    2007 TA418 is a provisional designation, packed as K07Tf8A
      K07  year 2007 (K is 20)
      T    half-month: October 1-15
      f8   418 trips through the alphabet (f is 41)
      A    order letter 1 of 25 (I is skipped)
      It's number 10,451 in its half-month: 418 x 25 + 1.

**sort** prints a list's lines as typed: permanent numbers, then provisional designations by year, half-month, cycle count and order letter, then surveys.

    $ printf '2007 TA10\nK07T02A\n2007 TZ1\n' | asteroids sort
    2007 TZ1
    K07T02A
    2007 TA10

**reconcile** merges duplicate targets, sorts them, and marks likely typing errors with `!`. Each line of the alias list has one asteroid's designations, as in `(433) Eros = A898 PA = 1956 PC`. Lines that share a designation are one asteroid.

    $ asteroids reconcile examples/tonight.txt --aliases examples/aliases.txt
    TARGET      PACKED   LISTED AS
    (433)       00433    1956 PC (line 3), 00433 (line 6)
    (99942)     99942    2004 MN4 (line 5)
    2007 TZ3    K07T03Z  2007 TZ3 (line 8)
    2007 TA158  K07TF8A  K07TF8A (line 7)
      ! K07TF8A differs from K07Tf8A, on this list, only by the case of a letter.
    2007 TA418  K07Tf8A  2007 TA418 (line 2), K07Tf8A (line 4)
    ?           ?        1998 SI (line 9)
      ! Unreadable: the half-month and order letters skip I. Did you mean 1998 SJ?
    asteroids: 5 targets, 2 duplicates merged, 1 doubtful, 1 unreadable

A row is named and sorted by the lowest permanent number that one of its entries stands for. If none stands for one, it goes by the first of its aliases in sequence.

These are marked, and never corrected:
- An entry that can't be read, with the reason and any likely meanings.
- A near miss of a designation on either list: the case of its letters, one look-alike (0/O, 0/o, 1/I, 1/l, I/l, I/J, 2/Z, 5/S or 8/B), or two swapped neighbors, unless the swap leaves a valid permanent number. To vouch for a target, put it in the alias list, if need be on a line by itself.
- Even where the aliases mention both, a packed form that differs only in case from that of a designation listed in another row, as `A1955` and `a1955` do. To vouch for such a pair, type them in readable form.
- A half-month that hasn't begun, in an entry or in a TARGET that came from the aliases.
- A target that the aliases give more than one permanent number. The mark lists the others, in sequence.
- A catalog form with a number, whose designation equals or is linked to another row's target, or the designation in a readable catalog form of another row. So `99942 (2004 MN4)` and `99924 (2004 MN4)` are both marked.
- Where the aliases give any name at all, a readable catalog form whose name they don't give to its number, such as `99924 Apophis tonight` or `8 January`.
- Where there's no alias list, or it gives no names, a name that the readable catalog forms of two rows share, and then a row whose forms have more than one name.

Near misses and half-months go by the part that a catalog form stands for, as if that were typed alone. A name by itself has no near misses.

**reconcile --to packed** or **--to readable** prints a list for the telescope's queue, in place of the table. It has one line for each asteroid, in sequence: its PACKED or its TARGET, and then your comments on it.

    $ printf 'Apophis # priority 1\n433\nK04M04N # 60 s\n' | asteroids reconcile -a examples/aliases.txt --to packed
    00433
    99942 # priority 1; 60 s
    asteroids: 2 targets, 1 duplicate merged, 0 doubtful, 0 unreadable

- A comment is what follows the first `#` on an entry's line, without the spaces around it, and its characters are shown as `sort` shows them. An asteroid gets those of all its entries, in the order typed, apart from empty ones and exact repeats. Comments on lines by themselves, and in the alias list, are dropped.
- A marked asteroid is in the list, and an unreadable entry isn't. The table's rows for both go to standard error, with their marks, so read those before you load the queue. The summary, which is on standard error too, and the exit code are the same as with the table.

The exit code is 0 if all is well, 1 if something was unreadable or marked, 2 for a wrong command line, a file that can't be read or a damaged alias list, and otherwise nonzero if output was lost.

## Catalog forms and names

Every command reads these, with single spaces:

    (433) Eros
    99942 Apophis (2004 MN4)
    163899 (2003 SD220)
    (101955) 1999 RQ36
    (2024 YR4)

No part may be packed, and the number's parentheses are optional except in the fourth. The designation is a provisional or survey one. The entry stands for its number, or else its designation, and that's all that `convert` and `explain` write. `sort` and LISTED AS show it as typed.

A name has two or more letters, of any script, and otherwise only combining marks, single spaces and ``' ’ ` - . ! |``. Neither `P-L` nor just two ASCII capitals is a name.

There are two limits:
- In a form without parentheses, the name must begin with an ASCII capital and two small ASCII letters. So the slips `2019 Ok` and `2007 TAl` stay unreadable, and Io needs `(85) Io`.
- On the command line, catalog forms need quotes, since arguments are joined only as above. Without them, `433 Eros` is two entries, and `1566 Icarus` is one. So is `2007 Bennu`: for those two asteroids, write `'(2007)' Bennu`.

A catalog form may stand wherever a designation does in an alias list, so a catalog is an alias list. There it links its number and designation, and gives its name to that number. On a target list it does neither. A name by itself refuses an alias list.

A target may be a name by itself, and stands for the one number that the aliases give it. Names match ignoring ASCII case, and otherwise exactly. Every command takes `--aliases` (`-a`), but only `reconcile` uses it to merge.

    $ asteroids convert -a examples/aliases.txt apophis '2004 MN4' '(433) Eros'
    99942
    K04M04N
    00433

In every command, a target is unreadable for the first of these reasons that applies. A missing part contradicts nothing, and the alias list's own entries aren't checked.

| When | Reason |
|-|-|
| A name by itself has no number | no alias gives that name |
| It has several, even linked ones | the aliases give that name to more than one number |
| The aliases give a catalog form's name only to other numbers | the aliases give that name to (433) |
| They give its number names, and its name is none of them | the aliases call (433) Eros |
| They link its designation to a number, but not to its own | the aliases link 2004 MN4 to (99942) |

Where several would do, the reason quotes the lowest number, or the name listed first.

## Limits

- Without names in the aliases, a heading such as `8 January` is a target, so headings need `#`. With names, such a heading is marked or unreadable.
- Only `reconcile` marks, and converting first hides slips of case.
- Where the aliases mention both `A1955` and `a1955`, the second isn't marked beside just `1999 RQ36`, though that's an alias of the first and prints as A1955.
- A list that's empty, or cut short at a valid designation, isn't an error.
- An unnumbered TARGET may not be the Minor Planet Center's principal designation.
- Comments should be UTF-8. Other bytes become U+FFFD, with no warning.
- The [figures for memory](#whats-checked-at-run-time) are for short lines.

## What's proved

Here a plain designation is one in readable or packed form, as opposed to a catalog form or a name.

Designations
- Every designation, written in either form, reads back as itself, so no two share a spelling. So does a number without its parentheses.
- Text is read as a plain designation only if it's exactly that designation's packed form, case included, or its readable form, where a number's parentheses are optional.
- The sequence has permanent numbers first, by value. Provisional designations follow, by year, half-month, cycle count and then order letter. Surveys are last, as P-L, T-1, T-2 and T-3, each by number. Counting through a half-month skips the letter I, and nothing else.

What you type
- A list is split into lines at each of the line ends above, and nowhere else, so no comment runs past one.
- Each line of a list that has something before its comment becomes one entry, in order and with its line number, and no other line does. A line that holds just a designation is read as that one.
- Every command-line argument goes into an entry, in order and unchanged apart from the spaces around it. No number or packed form is cut out of a longer argument.
- A designation that the shell split in two is one entry. So are slips such as `2007 T0418` and `2024 YR 4`, by the two joining rules under [Using it](#using-it).
- A quoted designation with a space in it is always an entry by itself. Outside those two rules, so is any other plain designation, unless it's four digits and the next argument isn't a plain designation. That exception covers `4179 Apophis`, which is one entry even when the aliases know the name.
- An alias list is refused exactly when something in it, outside a comment, can't be read as a designation or a catalog form.

Catalog forms and names
- A plain designation is read the same way with any alias list, though `reconcile` may print it under one of its aliases.
- Text is read as a catalog form only if it's exactly one of the five, with nothing left over.
- An alias list gives a name to a number exactly when one of its catalog forms has both, ignoring ASCII case.
- A target that's recognized as a catalog form is unreadable exactly when the aliases contradict it, in one of the last three ways in the table above. Otherwise it stands for its number, or else its designation.
- A target that's neither a plain designation nor a catalog form is read exactly when it's a name that the aliases give to just one number, and it stands for that number.

The commands
- `convert` has one line for each entry. It names the same asteroid, in the form that you asked for or else in the other one, or it's `?` for an unreadable entry.
- `sort` has one line for each entry, in sequence, with ties in the order typed and unreadable entries last. A line of printable ASCII is printed exactly as typed, apart from the spaces around it.
- `reconcile` puts each entry in exactly one row. Two entries share a row exactly when the designations that they stand for are equal, or a chain of alias lines joins them.
- Its rows are in sequence, and no target comes twice. A row's TARGET and PACKED are the same designation: the lowest permanent number that one of its entries stands for, or else the first in sequence of its aliases. So an asteroid that you list by a number is printed under a number that you listed. An unreadable entry comes last, alone, marked and with no name.
- A row whose TARGET is from a half-month that hasn't begun always has a mark. What the mark says is only tested.
- `reconcile --to` has one line for each row that names an asteroid, in the same order, and no other line. It's that row's PACKED or TARGET, as you asked, and then any comments, after ` # ` and joined by `; `.
- All that holds whatever marks a row has, so a mark never merges, splits, drops or corrects a target.
- An asteroid has a comment exactly when it isn't empty and was typed beside one of that asteroid's entries. Each comes once, in the order typed. If they're all printable ASCII, they're printed exactly.
- Printing a command's answer gives exit code 0 or 1 only if all of its standard output was written. The code is then 1 exactly when an entry was unreadable or a row was marked.

### Where the proofs stop
- They start from the text of a list, or from the arguments. Reading the options and files, decoding them as UTF-8, running the right command and passing on its answer to be printed are only tested.
- That each of the five catalog forms is recognized, and which texts count as names, are only tested, in target lists and alias lists alike.
- If a line of `sort`, or any of an asteroid's comments, has a tab or another character outside printable ASCII, such as `°`, it still prints as one line. But the text of that line, or of all those comments, is only tested.
- For `reconcile`'s table the proofs end at the rows. Laying those out, with LISTED AS and the summary's counts, is tested against a model, and so are the marked rows that `--to` prints on standard error.
- They cover calls that return, so they don't rule out a panic or running out of memory. They rely on what Stet's libraries claim, such as which characters are spaces.

## What's only tested

- That the two forms are the Minor Planet Center's: by examples, and against 1.1 million forms made another way.
- Which valid targets are marked. Drawn lists are compared with a model, which checks that each near miss is marked and that nothing else is, for every look-alike pair and both forms. Half-months that haven't begun, and a second permanent number, are tested on drawn input too. "Is in another row" and the three marks on names are compared with models too, and the other marks on catalog forms are tested by examples.
- Which of the five reasons above a target gets, and what it quotes, against a model on drawn alias lists.
- The reasons and suggestions for unreadable entries, the joining of any other mistyped designation that the shell split, the explanations, and the other exit codes.

## What's checked at run time

Some indexes and arithmetic are, and so is the rule that only an unreadable entry is asked for its reason. A failed check stops the program.

Lists are held in memory: reconciling a million targets takes a few seconds and up to about 1 GB, or 1.1 to 1.6 GB if they're all marked. Loading a catalog of 900,000 lines as aliases takes about 3 seconds and 700 MB.
