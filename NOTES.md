# Notes

## Rules that must always hold
1. A completed division adds up to exactly the whole estate, and everyone has a whole number of parts.
2. My fraction, of the estate or of the rest, is exactly what the teacher's rule gives, unless a cited rule adjusts it. Enlarging the denominator never changes what I get.
3. Nobody is excluded, and no total is adjusted, except by a rule of the teacher's that fits this family, and that rule is cited. Someone who is excluded gets nothing.
4. A case that the table doesn't cover, or covers in two ways, is referred to the teacher, and no shares are given. Nobody is quietly left out.
5. When I add a relative, the steps that are marked as changed are exactly those that changed.
6. If I have a choice, I'm given exactly one of its options, and none that's listed is worth more.
7. The order of a table's rules never affects the shares.
8. Entering a value never changes my fraction or my parts.
9. My money is my fraction of the value: never more, and less only by a part of one coin. Someone with the same fraction gets the same money.
10. No coin is made up or lost. The amounts, and anything that's shown as left over, add up to exactly the value.
11. Every rule that the teacher wrote on a line of its own is read, however the lines end, but a line that starts with `#` or `//` never gives a ruling.

## Other rules
- Fractions in rulings are compared in their lowest terms, so `2/6 of the rest` is `1/3 of the rest`. `1 of the rest` is a fraction, and isn't the same as `remainder`.
- A choice's WHO is refused even if it comes to one relative, as `aunt x1`, `aunt, aunt` and a group of one do.
- An option's worth is found from the rest that the other heirs' plain fractions leave. If a plain fraction wins and others draw on the rest, step 2 finds the rest again for them.
- Where a family has a fraction of the rest or a choice, step 2 is in the order of calculation, and not of the rules.
- A taker of the remainder gets nothing when the fractions leave nothing. That's a completed division.
- An adjusted base is in its lowest terms. Step 5 multiplies it by the least number that lets each portion divide among its heads.
- A different reason for the same finding, such as a second son behind the same exclusion, isn't a change. Step 2's amounts, a choice's winner, a tie for the greatest worth and a person's money are findings, and their arithmetic is a reason.
- Nothing is marked as changed after a family's first relative is added, after its last is removed, or after one is refused for passing the table's limit.
- Coins that are left over don't go to the taker of a surplus or of the remainder. They don't refer the case, and the status line doesn't mention them.
- A value's digits are 0 to 9. It may have leading zeros, but no spaces.
- Enter closes the prompt even if the text is refused. The marks then stay, and the message shows until the family is edited, or a value is set or cleared.
- At the prompt, a line feed that isn't part of a paste is Enter. So is Ctrl-J, which sends the same byte.
- Entering the same value again, or clearing it when there's none, removes the marks too.
- `e` does nothing while the teacher's table is shown.
- When an edit brings a family's first exclusion, step 1 ends with "Before, nobody was excluded". Every other lost finding is listed after "No longer".
- From the step at which a case is referred, the last family's lost findings aren't listed, so that they can't be taken for a ruling.
- Names and labels are matched whatever their case. The taker of a surplus is shown as the table first spells them. The format's own words are English, in lower case, and those used in conditions can't be part of a name. A group can name any relative, but only the groups above it. `everyone` is every relative in the table, wherever they're declared.
- A surplus rule's WHO is one taker, even if it reads like a list. It's refused if it has a weight, or if a relative or a group stands alone between its commas, `and`s or `or`s. So `husband or wife` is refused, and `son of the road` isn't.
- A table's line ends at LF, CR, CR LF, a vertical tab, a form feed, or Unicode's next-line, line or paragraph separator.
- Invisible characters, such as direction marks, are dropped, except for a joiner inside a word that isn't in ASCII. U+200D is kept at the end of a word too, straight after a letter outside ASCII or that letter's visible marks. A word hasn't ended if the next visible character is a letter, a mark or a digit. A joiner that's kept is part of the spelling, so a name or a label with it differs from one without it.
- The program exits with 2 if the table can't be read or has mistakes, 1 if there's no terminal, and 130 after Ctrl-C. It saves nothing.
