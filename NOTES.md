# Notes

## Rules that must always hold
1. Converting a designation never changes which asteroid it stands for, and converting it back gives what I started with.
2. The letter case of a packed form is never altered: K07Tf8A and K07TF8A stay two asteroids.
3. A plain designation, readable or packed, means the same asteroid with any alias list.
4. A name by itself is never guessed: it stands only for the one number that my aliases give it. A target that my aliases contradict is never read as any asteroid.
5. Joining arguments never drops, changes or corrects what I typed, and a valid designation given as one quoted argument with a space in it is always an entry by itself.
6. No target on my list is lost, even if it can't be read. No target or alias is lost in a comment, whichever line ends my list uses.
7. Designations come out in true sequence. Within a half-month the cycle count sorts before the order letter, and the letter I is skipped.
8. Two targets merge when their designations are equal or my aliases link them, and never otherwise.
9. If I list an asteroid by a permanent number, it's printed under a number that I listed.
10. A likely typing error is marked, and a TARGET whose half-month hasn't begun always is. A mark never merges, splits, drops or corrects a target, so a doubtful one stays in the `--to` list. Leaving it out would lose a good 2024 YR4 beside a mistyped 2042 YR4.
11. The `--to` list has the same asteroids as the table, in the same order.
12. A comment beside a target stays with that asteroid, and never moves to another.

## Other rules that a user would notice

### Designations
- Only what can be packed is read: numbers from 1 to 15,396,335, years from 1800 to 2099, survey numbers from 1000 to 9999, and nothing past order letter L of cycle 591,673. Comets and satellites aren't read.
- A year before 1925 is written with an A, as in A904 OA. `1904 OA` belongs to an older scheme, and is unreadable.
- A readable designation needs exactly one space, so `2007TA418` is marked and not merged.
- Bare digits are a permanent number, even `2007`. Five digits count as packed, so `convert 12345` prints `(12345)`.

### Lists and arguments
- Spaces around an entry are ignored, and so are up to two byte order marks at the start of a list.
- Each line end counts once in line numbers, even CR LF, so `433<FF># Eros` is two lines. A byte 0x85 that's inside another character, or isn't UTF-8, ends no line.
- Besides README.md's two joining rules, an unreadable argument is joined to one before it that could be a year, if it begins with two letters or a letter and `-`, or if together they're one slip from a designation. Any four bytes with a digit could be a year, unless they begin with `(`. Here too, a year such as `A898` starts a new entry.
- Only ASCII letters count in joining. The spaces around an argument are dropped first, so `2019 OK ' 433'` is one entry.

### Aliases
- There's at most one alias list. If anything in it is unreadable, it's refused whole, with each fault listed. A name by itself there is never told "no alias gives that name".
- A name doesn't go to the numbers that are linked to its own, and by itself it counts as listing its own. So with `(433) Eros = 434`, the entries `434` and `Eros` print as (433), and `(434) Eros` is unreadable.

### Marks
- A row's marks come in this order, and within each kind in the order typed:
  1. More than one permanent number.
  2. For each spelling, its half-month and then its near misses. `2092 YR4` and `(2092 YR4)` are one spelling.
  3. Each designation that's in another row, once.
  4. Names. "No alias gives the name" comes once for each name and number. It spells the name as it was first typed with that number, and quotes that number even if the TARGET is another. "Is also the name in another row" comes once for each name, as first typed in the row.
  5. The TARGET's half-month, in readable form, unless one of the row's entries stands for that designation.
- Whether a half-month has begun goes by today's date in UTC.
- A near miss goes by the spelling that was typed. Beside `2007 TA418`, `K07TF8A` is marked, but its readable form `2007 TA158` isn't.
- Only what an entry stands for is "on this list". That includes a name's number, but not the other parts of a catalog form.
- The base-62 digits after `~` belong to a permanent number, so a swap of them isn't marked.

### Unreadable entries
- `convert`, `explain` and `sort` give the reason on standard error, and carry on. In `reconcile`, unreadable entries keep the order typed.
- An entry of exactly five characters is never told that a packed provisional designation has seven. It gets the general reason instead, "it isn't shaped like …".
- Only the mildest repairs are offered as guesses. So `_qc0aem` gets just `_qC0aem`, though its other letters may have lost their case too.
- Only in `reconcile`, the guesses for a target go by what's on either list. A near miss of a designation there is always among them, and if any guess is there, those that aren't are left out.

### Output
- `sort` keeps a comment that's beside an entry, and drops other comments and blank lines. `convert` and `reconcile`'s table drop all comments.
- The `--to` list compares whole comments, before their control characters are replaced. So `V` and `V; 60 s` are both kept, and so are two that differ only in a control character. Bytes that aren't UTF-8 are already U+FFFD by then.
- Control characters and bytes that aren't UTF-8 are shown as U+FFFD, though `sort` keeps tabs. `sort` and error messages show a stray byte order mark as U+FFFD too.
