# Notes

## Open questions
- **Does an excluded relative still count in another rule's condition?** SPEC.md doesn't say. Here they do, as when brothers whom the father excludes still lower the mother's fraction. A school that rules otherwise says so in the condition, as in `brother and no father`.
- **When two rules disagree, should the earlier one win?** Here the case is referred to the teacher, since choosing would be a guess. So a table has to exclude the farther takers of the remainder, and can't just list them in order.

## Rules that must always hold
1. A completed division adds up to exactly the whole estate, and everyone has a whole number of parts.
2. My fixed fraction is exactly what the teacher's rule gives, unless a rule of the teacher's adjusts it. Enlarging the denominator never changes what I get.
3. Nobody is excluded except by a rule of the teacher's that fits this family, and that rule is cited. Someone who is excluded gets nothing.
4. No total is adjusted except by a rule of the teacher's that fits this family, and that rule is cited.
5. A case that the table doesn't cover, or covers in two ways, is referred to the teacher, and no shares are given. Nobody is quietly left out.
6. When I add a relative, the steps that are marked as changed are exactly those that changed.
