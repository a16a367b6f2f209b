# Notes

## Open questions
- Should proper names, such as Eros, be read? SPEC.md speaks only of designations, so for now `Eros` and `(433) Eros` are unreadable. A name can go in a comment.
- What if the aliases link two permanent numbers, which can't be one asteroid? For now they merge, as the aliases say, and the target is marked.
- Which designation should name a merged target? For now it's the first in sequence of all its aliases, which is its permanent number if it has one. For an unnumbered asteroid, that may not be the Minor Planet Center's principal designation.

## Rules that must always hold
1. Converting a designation never changes which asteroid it names, and converting it back gives what I started with.
2. The letter case of a packed form is never altered: K07Tf8A and K07TF8A stay two asteroids.
3. Designations come out in true sequence. Within a half-month the cycle count sorts before the order letter, and the letter I is skipped.
4. Two targets merge when their designations are equal or my aliases link them, and never otherwise.
5. No target on my list is lost, even if it can't be read.
6. A likely typing error is marked, and never corrected for me.
