# Notes

## Open questions
- **Does an excluded relative still count in another rule's condition?** SPEC.md doesn't say. Here they do, as when brothers whom the father excludes still lower the mother's fraction. A school that rules otherwise says so in the condition, as in `brother and no father`.
- **When two rules disagree, should the earlier one win?** Here the case is referred to the teacher, since choosing would be a guess. So a table has to exclude the farther takers of the remainder, and can't just list them in order.
- **Should a surplus rule be refused whenever its WHO has a relative's name anywhere in it?** Here `the wife`, `husband/wife` and `suami atau istri` are taken as outsiders, and get the surplus as one person. Refusing them would also refuse real outsiders, such as `son of the road` and `anak yatim`.

## Rules that must always hold
1. A completed division adds up to exactly the whole estate, and everyone has a whole number of parts.
2. My fixed fraction is exactly what the teacher's rule gives, unless a rule of the teacher's adjusts it. Enlarging the denominator never changes what I get.
3. Nobody is excluded except by a rule of the teacher's that fits this family, and that rule is cited. Someone who is excluded gets nothing.
4. No total is adjusted except by a rule of the teacher's that fits this family, and that rule is cited.
5. A case that the table doesn't cover, or covers in two ways, is referred to the teacher, and no shares are given. Nobody is quietly left out.
6. When I add a relative, the steps that are marked as changed are exactly those that changed.

## Other rules
- If several rules come to the same thing for a family, it's given once, and the first is cited.
- A case is also referred if everyone is excluded, if an adjustment names only some of those who share a fraction, or if a reduction would leave those it names with nothing.
- A taker of the remainder gets nothing when the fixed fractions leave nothing. That's a completed division.
- An adjusted base is in its lowest terms. Step 5 multiplies it by the least number that lets each portion divide among its heads.
- A step has changed when one of its findings has. A different reason for the same finding, such as a second son behind the same exclusion, isn't a change.
- Nothing is marked as changed after a family's first relative is added, after its last is removed, or after one is refused for passing the table's limit.
- From the step at which a case is referred, the last family's lost findings aren't listed, so that they can't be taken for a ruling.
- Names and labels are matched whatever their case. The taker of a surplus is shown as the table first spells them. The format's own words are English, in lower case, and those used in conditions can't be part of a name. A group can name any relative, but only the groups above it. `everyone` is every relative in the table, wherever they're declared.
- A surplus rule's WHO is one taker, even if it reads like a list. It's refused if it has a weight, or if a relative or a group stands alone between its commas, `and`s or `or`s. So `husband or wife` is refused, and `son of the road` isn't.
- A table's line ends at LF, CR, CR LF, or Unicode's next-line, line or paragraph separator. Invisible characters, such as direction marks, are dropped, except for a joiner inside a word that isn't in ASCII.
- The program exits with 2 if the table can't be read or has mistakes, 1 if there's no terminal, and 130 after Ctrl-C. It saves nothing.
