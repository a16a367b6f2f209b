# Reviews

## 2027-01-08, at 4d5148a

**No bug found.**

### What I tried
- 3,000 drawn pairs of a target list and an alias list, against a model written for this review. They mixed both forms, catalog forms, names, comments, every line end and the edges of the packed ranges. `convert`, `reconcile --to`, the marks and the exit codes all agreed with it. The output of `sort` and of `reconcile --to` came back unchanged when fed in again.
- 300,000 lines of junk through every command, and as an alias list, with no panic. Also UTF-16, Latin-1, byte order marks, terminal escapes, wrong options, a link, a pipe, a folder, and full or closed output.
- Lists of 500,000 to a million lines: one asteroid with that many comments or spellings, one long chain of aliases, all marked, and all unreadable. Also lines of 10 MB. None took over 6 seconds.

### For the owner to decide
Each of these follows README.md or NOTES.md, but could hurt. The worst come first. Commands are `reconcile --to packed` with no aliases, unless they say otherwise.

1. **A slip in the aliases sends another asteroid to the telescope.** With the aliases `99942 Apophis (2004 MN4)` and `99924 = 2004 MN4`, the correctly typed `99942 # 60 s` prints as `99924 # 60 s`. Only standard error and exit code 1 warn of it. This bears on the open question in NOTES.md: should a marked target be in the list?
2. **A heading can become a target.** The lines `8 January`, `2027 Jan` and `30 Targets for tonight` print as 00008, 02027 and 00030, with exit code 0. Likewise `1 Ceres and Vesta` is just 00001. Should a name that the aliases don't confirm be marked?
3. **On the command line, a four-digit number swallows the name after it.** `convert -a examples/aliases.txt 4179 Bennu` prints only 04179, with exit code 0, though `Bennu` by itself would be refused. `4179 Apophis` prints one `?`, while `Apophis 4179` prints both asteroids. Should such a pair be read only when the aliases confirm it?
4. **A full catalog turns off the near misses of everything in it.** `A1955` and `a1955` on one list are both marked. With a catalog of 900,000 numbers as the aliases, neither is, and the exit code is 0. Should a catalog vouch for a target whose near miss is on tonight's list too?
5. **Two numbers with one name aren't marked.** `99942 Apophis` and `99924 Apophis` both go in the list, with exit code 0, though `99942 (2004 MN4)` and `99924 (2004 MN4)` are marked. `99942 Apophis # a` and `99942 Bennu # b` print as `99942 # a; b`, unmarked too. Should these be marked?
6. **A catalog form's designation is no evidence for a near miss.** `2004 NM4` beside `99942 (2004 MN4)` goes in the list as K04N04M, with exit code 0. Should it be marked?
7. **A stray space on the command line can still give two asteroids.** `convert 2007 TA4 18` prints K07T04A and 00018, and `convert 2026 CA 1234` prints K26C00A and 01234, both with exit code 0. Should these be refused?
8. **The list may use a designation that the telescope doesn't know.** With the alias `2014 UR116 = 2008 XB`, `2014 UR116` prints as K08X00B, the first in sequence. Does the queue need the Minor Planet Center's principal designation?
9. **A comment that isn't UTF-8 is spoiled without a warning.** In Latin-1, `433 # ½ s` and `433 # ¼ s` print as one comment, with U+FFFD for the fraction, and exit code 0. Should that be reported?

### Smaller things
- `2024 YR4` followed by an invisible U+200E is rightly unreadable, but the table leaves that character out, so the entry looks perfect. `sort` shows it as U+FFFD.
- NOTES.md says that the guesses for an unreadable target go by what's on either list. That's so only in `reconcile`.
- A million commented packed forms, nearly all marked and with over two marks each on average, took 1.6 GB with `--to packed`. README.md gave 1.2 GB for a list that's all marked.

## 2027-01-08, a second review, at a1bd5ba

**No bug found.** I looked where the first review didn't.

### What I tried
- `explain` on 46,000 provisional designations, covering every half-month from 1800 to 2099, and on 20,000 numbers. The forms, dates and counts agreed with a model written for this review.
- 69,000 slips made from known designations: case, look-alikes and swaps. Every suggestion was readable, and none came twice. With the originals as aliases, each slip that should be marked named its original, and LISTED AS had each line once. Of 6,000 typed unquoted, none became two asteroids with exit code 0.
- Lists cut short, two lists run together, one file or pipe as both lists, and the commands piped into each other. Also a terminal, input that came a byte at a time and then stalled, slow readers on non-blocking pipes, and arguments and file names that aren't UTF-8.
- Comets, misspelled names, and names with words after them.
- `explain` on a million numbers, 100,000 arguments, 900,000 aliases on one line or with one name, and 1.4 million lines of orbits given as either list. None took over 6 seconds.
- README.md's release command, on a fresh clone.

### For the owner to decide
None of these breaks a rule in README.md or NOTES.md, but each could hurt. The worst come first, numbered on from the first review's. Commands are `reconcile --to packed` with no aliases, unless they say otherwise. All give exit code 0.

10. **A word after a name turns off the check of its number.** With examples/aliases.txt, `99924 Apophis` is rightly refused. But `99924 Apophis tonight` and `99924 Apophis.` print as 99924. So does another spelling: with the alias `(2867) Šteins`, the wrong `2876 Steins` prints as 02876, though the right `2867 Steins` would be refused. A note without its `#` is dropped too, so `433 Eros - do not observe` prints as 00433. As in 2, should a name that the aliases don't confirm be marked?
11. **A list that's cut short names another asteroid.** A last line `2007 TA418` that's cut to `2007 TA4` prints as K07T04A, and cut after its year, as 02007. With the alias `2014 UR116 = 2008 XB` cut after `2008`, the correct target `2014 UR116` prints as 02008. Should a last line with no line end get a warning?
12. **A future half-month can reach the queue unmarked.** With the alias `6344 P-L = 2070 RR9`, a slip for 2007 RR9, the correct target `6344 P-L` prints as K70R09R. Should the mark go by the row's TARGET, as well as by what was typed?
13. **Any parentheses let a mistyped designation pass for a number and a name.** `2007 TAl` and `2019 Ok` are refused, but `(2007) TAl`, `(2019) Ok` and `6344 P-l (2007 RR9)` print as 02007, 02019 and 06344. Should these be marked?
14. **Converting a list first hides its near misses.** `K07TF8A` beside `2007 TA418` is marked, but after `convert --to readable` nothing is. Should README.md say to reconcile first?
15. **An empty queue looks like success.** `asteroids sort missing.txt | asteroids reconcile --to packed` prints no list. Nor does a list piped to `reconcile -a /dev/stdin --to packed`, where it's all taken as the aliases. Standard error does say "0 targets", but `sort -a /dev/stdin` says nothing. Should a list with no targets give exit code 1?

### Smaller things
- With no guess on either list, the only suggestion can be the wrong asteroid. `K26fF5X`, a swap in K26Ff5X, gets just K26FF5X. `1916 QF`, a swap in 1961 QF, gets just A916 QF.
- `sort` and `reconcile` take a file, but `convert tonight.txt` answers "no alias gives that name".
- `reconcile` took 2.8 GB on the 290 MB of orbits. README.md's figures for memory hold only for short lines.
