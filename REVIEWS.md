# Reviews

## 2027-01-08, at 4d5148a

**No bug found.**

### What I tried
- 3,000 drawn pairs of a target list and an alias list, against a model written for this review. They mixed both forms, catalog forms, names, comments, every line end and the edges of the packed ranges. `convert`, `reconcile --to`, the marks and the exit codes all agreed with it. The output of `sort` and of `reconcile --to` came back unchanged when fed in again.
- 300,000 lines of junk through every command, and as an alias list, with no panic. Also UTF-16, Latin-1, byte order marks, terminal escapes, wrong options, a link, a pipe, a folder, and full or closed output.
- Lists of 500,000 to a million lines: one asteroid with that many comments or spellings, one long chain of aliases, all marked, and all unreadable. Also lines of 10 MB. None took over 6 seconds.

### For the owner to decide
Each of these follows README.md or NOTES.md, but could hurt. The worst come first. Commands are `reconcile --to packed` with no aliases, unless they say otherwise.

1. **A slip in the aliases sends another asteroid to the telescope.** With the aliases `99942 Apophis (2004 MN4)` and `99924 = 2004 MN4`, the correctly typed `99942 # 60 s` prints as `99924 # 60 s`. Only standard error and exit code 1 warn of it. This bears on the open question in NOTES.md: should a marked target be in the list?
2. **A heading can become a target.** The lines `8 January`, `2027 Jan` and `30 Targets for tonight` print as 00008, 02027 and 00030, with exit code 0. Likewise `1 Ceres and Vesta` is just 00001. Should a name that the aliases don't confirm be marked?
3. **On the command line, a four-digit number swallows the name after it.** `convert -a examples/aliases.txt 4179 Bennu` prints only 04179, with exit code 0, though `Bennu` by itself would be refused. `4179 Apophis` prints one `?`, while `Apophis 4179` prints both asteroids. Should such a pair be read only when the aliases confirm it?
4. **A full catalog turns off the near misses of everything in it.** `A1955` and `a1955` on one list are both marked. With a catalog of 900,000 numbers as the aliases, neither is, and the exit code is 0. Should a catalog vouch for a target whose near miss is on tonight's list too?
5. **Two numbers with one name aren't marked.** `99942 Apophis` and `99924 Apophis` both go in the list, with exit code 0, though `99942 (2004 MN4)` and `99924 (2004 MN4)` are marked. `99942 Apophis # a` and `99942 Bennu # b` print as `99942 # a; b`, unmarked too. Should these be marked?
6. **A catalog form's designation is no evidence for a near miss.** `2004 NM4` beside `99942 (2004 MN4)` goes in the list as K04N04M, with exit code 0. Should it be marked?
7. **A stray space on the command line can still give two asteroids.** `convert 2007 TA4 18` prints K07T04A and 00018, and `convert 2026 CA 1234` prints K26C00A and 01234, both with exit code 0. Should these be refused?
8. **The list may use a designation that the telescope doesn't know.** With the alias `2014 UR116 = 2008 XB`, `2014 UR116` prints as K08X00B, the first in sequence. Does the queue need the Minor Planet Center's principal designation?
9. **A comment that isn't UTF-8 is spoiled without a warning.** In Latin-1, `433 # ½ s` and `433 # ¼ s` print as one comment, with U+FFFD for the fraction, and exit code 0. Should that be reported?

### Smaller things
- `2024 YR4` followed by an invisible U+200E is rightly unreadable, but the table leaves that character out, so the entry looks perfect. `sort` shows it as U+FFFD.
- NOTES.md says that the guesses for an unreadable target go by what's on either list. That's so only in `reconcile`.
- A million commented packed forms, nearly all marked and with over two marks each on average, took 1.6 GB with `--to packed`. README.md gave 1.2 GB for a list that's all marked.
