# Reviews

## 2027-01-08: independent review
I read the spec, the code and the claims, and ran the built program on a terminal. I tried repeated and undone edits, scrolling, tiny windows, 1,200 sons, a family of 100 kinds, a denominator of 4,999 digits, Arabic and Chinese names, control characters, and tables that were empty, linked or in UTF-16. `stet test --for 5m` found nothing. I found no fault in the arithmetic, the marks or the screen, and no input that fails a guard.

### Bugs, all fixed
Each was in reading the table, and gave shares with no warning.

| Input | Right answer | What it did |
|-|-|-|
| A surplus to `husband or wife`, or to `brother x2` | Refuse the table, since a surplus goes to an outsider | Gave the rest to an outsider of that name, even with the brother excluded |
| A group of `everyone`, with a relative declared below it | The group has that relative | Left them out, so three halves were reduced to 1/4, 1/4 and 1/2 |
| A direction mark or a byte-order mark before the `#` of a rule that's commented out | It's a comment | Applied the rule |
| A comment that ends in a lone CR or a line separator | Read the next line | Dropped the next rule, and divided a case that it reserved |

### A gap in the claims, closed
A case that's referred at step 2 could have lost its exclusions, and passed every proof and test.

### For the owner to decide
- A surplus to `the wife`, `husband/wife` or the same in another language still goes to an outsider of that name. See the open questions in NOTES.md.
- A rule that's labeled `#7` is a comment, as README.md says, so it's dropped without a warning. The alternative is to ask for a space after a comment's `#`.
- An excluded relative still counts in conditions, so they can exclude someone else. This is NOTES.md's first open question.
