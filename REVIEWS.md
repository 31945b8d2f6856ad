# Reviews

## 2027-01-08: independent review
I read the spec, the code and the claims, and ran the built program on a terminal. I tried repeated and undone edits, scrolling, tiny windows, 1,200 sons, a family of 100 kinds, a denominator of 4,999 digits, Arabic and Chinese names, control characters, and tables that were empty, linked or in UTF-16. `stet test --for 5m` found nothing. I found no fault in the arithmetic, the marks or the screen, and no input that fails a guard.

### Bugs, all fixed
Each was in reading the table, and gave shares with no warning.

| Input | Right answer | What it did |
|-|-|-|
| A surplus to `husband or wife`, or to `brother x2` | Refuse the table, since a surplus goes to an outsider | Gave the rest to an outsider of that name, even with the brother excluded |
| A group of `everyone`, with a relative declared below it | The group has that relative | Left them out, so three halves were reduced to 1/4, 1/4 and 1/2 |
| A direction mark or a byte-order mark before the `#` of a rule that's commented out | It's a comment | Applied the rule |
| A comment that ends in a lone CR or a line separator | Read the next line | Dropped the next rule, and divided a case that it reserved |

### A gap in the claims, closed
A case that's referred at step 2 could have lost its exclusions, and passed every proof and test.

### For the owner to decide
- A surplus to `the wife`, `husband/wife` or the same in another language still goes to an outsider of that name. See the open questions in NOTES.md.
- A rule that's labeled `#7` is a comment, as README.md says, so it's dropped without a warning. The alternative is to ask for a space after a comment's `#`.
- An excluded relative still counts in conditions, so they can exclude someone else. This is NOTES.md's first open question.

## 2027-01-08: second review, after choices and money
**I found no bug.** I read the spec, the last two tickets, the code and the claims, and tried:

- **The arithmetic,** through a caller that isn't committed. 140,000 edits and values on 10,000 random tables agreed with a model of my own on the shares, the step of a referral, the money and what's left over. The sums and products that the steps write out were true, and the marks matched the findings.
- **The sample table.** 20,000 random families agreed with the textbook rules, written out without the table.
- **The prompt,** in the built program on a terminal: 31 keys while it's open, a click, keys in a burst, Ctrl-C, and pasted text with line breaks, tabs, invisible characters, Arabic digits or 44 digits.
- **The screen:** paging through step 6 with the greatest value at 80 by 24, windows down to 1 by 1, and 300 kinds of heir, added one by one in 1.5 s.
- **Tables:** about 40 odd rulings, conditions and names, the greatest weight, the same text twice, and a file that was empty, linked, cut short or emptied while in use.

### For the owner to decide
The first review's three questions have since been settled as built. These are new:

- **Coins that don't divide go to nobody.** Three sons and `100` get 33.33 each, and 0.01 is listed as left over, for the teacher. With `0.02` they get 0.00 each, and all of it is left over. Step 6 says so, but the status line doesn't say "Ask the teacher". This is NOTES.md's open question.
- **A table that's cut short between rules is used without a warning.** Without its last section, the sample gives a husband, a wife and a son 1/4, 1/8 and 5/8, where the whole table refers them. The format has no closing line that could show the loss.
- **A vertical tab or a form feed doesn't end a line,** as NOTES.md's list of endings implies. So after a comment that ends in one, the next rule is dropped without a warning. With `# note`, a vertical tab and `T | wife | refer | always`, a wife was given her share. Text that's copied from a word processor can have them.
- **An Enter that arrives as a line feed doesn't close the prompt.** That's how tmux sent the keypad's Enter. Nothing is lost, and the main Enter key works.

## 2027-01-08: third review, where the second didn't look
**I found no bug.** I read the spec, the last two tickets and the code, and didn't repeat the second review's checks of the arithmetic. All of this was in the built program:

- **Paging.** All six steps of 60 random families with a value, in windows from 50 by 16 to 132 by 43, gave the same text as a window that needs no scrolling. I also edited the family while scrolled down, used the wheel, and resized with the prompt open.
- **Keys.** 100 random runs of about 70 keys, with Tab, pastes, focus events and the table screen among them, ended on the same screen in a burst as one by one. The family's line, the step and the value agreed with a model. A session of 5,000 edits stayed under 6 MB.
- **The table screen.** It quotes all 57 of the sample's rules as they're written, and a source of 1,500 words can be read to its end.
- **Typing mistakes.** Of 8,562 copies of the sample with one character dropped or doubled, all but 94 were refused. Those had only a different number, or no space after a comma.
- **Other tables:** 20,000 rules, with no delay; names in Bengali, Malayalam, Persian and vowelled Arabic; and heirs named like the working's own lines, such as `Total`, `The rest` and `Left over`.
- **The process.** Ctrl-Z and `fg` kept the family, four signals each put the terminal back, and closing the terminal ended the program. I also tried a table from a pipe, and redirected input and output.

### For the owner to decide
- **A joiner at the end of a name is dropped, which can change its last letter.** NOTES.md keeps one only inside a word, but Malayalam's older encoding ends words with it. "Son", written `മകന്` and then U+200D, is shown without the joiner, and so reads "to the son". The shares were right.
- **A rule that's commented out with `//` still applies.** Only `#` starts a comment, and a label can be any text. With the sample's `# A3` changed to `// A3`, a lone wife's surplus goes to the public treasury "by rule // A3", where the sample refers her.
- **A table that's cut short inside a rule can widen that rule.** This adds to the second review's question on cut tables. With the sample cut just before E2's `and no son's son`, two daughters exclude a son's daughter even beside a son's son. The shortened rule is quoted, but there's no warning.
