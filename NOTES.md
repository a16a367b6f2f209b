# Notes

## Open questions
- Where the aliases mention both of a pair such as `A1955` and `a1955`, is one "in a different row" if it's only listed under an alias? I took it that it isn't, as it's not "on this list". So `a1955` is marked beside `101955` or `Bennu`, but not beside `1999 RQ36`, though that prints as A1955.
- If one row has a name under two linked numbers, in two cases, which spelling is "first typed"? I went by the name and number together, so `1566 Icarus` and `(1656) ICARUS` are each quoted as typed in "No alias gives the name".

## Rules that must always hold
1. Converting a designation never changes which asteroid it names, and converting it back gives what I started with.
2. The letter case of a packed form is never altered: K07Tf8A and K07TF8A stay two asteroids.
3. Designations come out in true sequence. Within a half-month the cycle count sorts before the order letter, and the letter I is skipped.
4. Two targets merge when their designations are equal or my aliases link them, and never otherwise.
5. No target on my list is lost, even if it can't be read.
6. A likely typing error is marked, and never corrected for me.
7. No target or alias is lost in a comment, whichever line ends my list uses.
8. Joining arguments never drops, changes or corrects what I typed, and a valid designation given as one quoted argument with a space in it is always an entry by itself.
9. A name by itself is never guessed: it stands only for the one number that my aliases give it.
10. A target that my aliases contradict is never read as any asteroid.
11. A plain designation, readable or packed, means the same asteroid with any alias list.
12. The printed list names the same asteroids as the table, in the same order.
13. A comment beside a target stays with that asteroid, and never moves to another.
14. If I list an asteroid by a permanent number, it's printed under a number that I listed.
15. A TARGET whose half-month hasn't begun is always marked.
16. A mark never merges, splits, drops or corrects a target.
17. A doubtful target stays in the `--to` list. Leaving it out would lose a good 2024 YR4 beside a mistyped 2042 YR4.

## Other rules that a user would notice
- Only what can be packed is read: numbers from 1 to 15,396,335, years from 1800 to 2099, and survey numbers from 1000 to 9999. Cycle counts end at 619, or for 2000 to 2061 at order letter L of cycle 591,673. Comets and satellites aren't read.
- A cycle count above 619 is read for every year from 2000 to 2061, as in `_7T0000` for 2007 TA620.
- A catalog form, such as `99942 Apophis (2004 MN4)`, stands for its number, or else its designation. In an alias list it links the two, and gives its name to the number. On a target list it links nothing and teaches no name.
- A name goes only to the number in its own catalog form, and not to numbers that are linked to that one. So with `(433) Eros = 434`, `Eros` is (433), and `(434) Eros` is unreadable.
- Names match ignoring ASCII case, and otherwise exactly, so `Šteins` matches neither `šteins` nor an S with a combining caron. `io` finds Io, but `IO` is two capitals, and so isn't a name.
- A name by itself refuses an alias list with the reason that any other such text gets, and never with "no alias gives that name".
- Near misses and half-months go by the part that a catalog form stands for, so `2092 YR4` and `(2092 YR4)` share one mark. Only that part counts as "on this list", as does the number that a name stands for.
- A catalog form with a number is marked if its designation equals or is linked to another row's target, or the designation in a readable catalog form of another row: once for each such designation, in the order typed, after the row's marks for numbers, half-months and near misses. The two rows don't merge.
- Marks on names follow a row's other marks, in the order typed. "No alias gives the name" comes once in a row for each name and number, spelled as that pair was first typed there, and quotes the form's own number even if the row has another. "Is also the name in another row" quotes no number, and so comes once in a row for each name, as first typed there.
- A year before 1925 is written with an A, as in A904 OA. `1904 OA` belongs to an older scheme, and is unreadable.
- A readable designation needs exactly one space, so `2007TA418` is marked and not merged.
- Bare digits are a permanent number, even `2007`. Five digits count as packed, so `convert 12345` prints `(12345)`.
- On the command line, `2007 TA418` needs no quotes. An unreadable argument is joined to one before it that could be a year, if it begins with two letters or a letter and `-`, or if together they're one slip from a designation. Any four bytes with a digit could be a year, unless they begin with `(`. A year such as `A898` always starts a new entry.
- An argument of just four digits, from 1925 to 2099, is also joined to a next one that begins with an ASCII letter, unless that's a provisional or survey designation, in either form, or a year such as `A898`.
- Where two arguments were joined into a valid provisional designation with no cycle count, a next argument of just one to three digits is joined to them too.
- Joined arguments are one entry, with the reason and suggestions that it would have in a list. The spaces around an argument are dropped before any joining, so `2019 OK ' 433'` is one entry too.
- A line ends at the line ends that README.md lists, and at nothing else: not at a byte 0x85 that's inside another character or isn't UTF-8. Each counts once in line numbers, and so does CR LF. So `433<FF># Eros` is two lines.
- Spaces around an entry, and a byte order mark at the start of a list, are ignored.
- `convert` prints `?` for an unreadable entry. It, `explain` and `sort` give the reason on standard error, and carry on.
- An entry of exactly five characters is never told that a packed provisional designation has seven. It gets the general reason instead, "it isn't shaped like …".
- `sort` keeps duplicates in the order typed, keeps a comment that's beside an entry, and drops other comments and blank lines. `convert` and `reconcile`'s table drop all comments.
- Surveys sort as P-L, T-1, T-2 and T-3, each by number. Unreadable entries come last, in the order typed, and never merge, even with each other.
- An alias list with anything unreadable in it is refused whole, with each fault listed. There's at most one alias list, and without one only equal designations merge.
- Aliases that link two permanent numbers merge, and the target is marked.
- A name by itself counts as listing its number. So with `(433) Eros = 434`, the entries `434` and `Eros` print as (433).
- Swapped digits in a valid permanent number aren't marked, since pairs such as 12 and 21 are common. That includes the base-62 digits after `~`.
- A near miss goes by the spelling that was typed. Beside `2007 TA418`, `K07TF8A` is marked, but its readable form `2007 TA158` isn't.
- Where one of the guesses for an unreadable target is on either list, the guesses that aren't are left out. A near miss of a designation on either list is always among them.
- With no guess on either list, only the mildest repairs are offered. So `_qc0aem` gets just `_qC0aem`, though its other letters may have lost their case too.
- A TARGET's half-month mark quotes its readable form, and comes last. It's left out if one of the row's entries has that mark for the same designation.
- Whether a half-month has begun goes by today's date in UTC.
- `reconcile` prints its summary on standard error.
- An unreadable entry names no asteroid, so neither it nor its comment is in the list that `reconcile --to` prints. So that no target or mark is lost (rules 5 and 6), the table's marked and unreadable rows go to standard error, before the summary.
- The list compares whole comments, before their control characters are replaced. So `V` and `V; 60 s` are both kept, and so are two that differ only in a control character. Bytes that aren't UTF-8 are already U+FFFD by then.
- Control characters and bytes that aren't UTF-8 are shown as U+FFFD, though `sort` keeps tabs. `sort` and error messages show a stray byte order mark as U+FFFD too.
