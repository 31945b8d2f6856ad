# Inheritance Shares Worked Through

This is a full-screen terminal program for teaching how an estate is divided in Islamic inheritance. The teacher writes the rules of their school in a table, and the student invents a family. The program works the problem in six steps, as a student would on paper, and cites the teacher's rules as it goes:

1. **Exclusions.** It finds who is excluded.
2. **Fractions.** It finds who takes a fraction, and who takes the remainder. If a rule offers an heir the best of several shares, it makes that choice.
3. **Base.** It puts the fractions over a common denominator.
4. **Adjustment.** It brings a total that's above or below one to exactly one.
5. **Whole parts.** It enlarges the denominator until everyone's parts are whole.
6. **Shares.** It shows what each person gets, in money too if you've entered the estate's value.

It has no rulings of its own. Where the table doesn't cover a case, it stops and says "Ask the teacher".

## A first problem

A man dies, and leaves a wife, a son, a daughter and a son's son. In this folder, build the program and start it with the sample table:

    stet build
    tmp/main tables/sample.txt

The relatives are listed on the left, with `husband` selected, and step 1 is on the right.

1. Press ↓ and then `+` to add the wife.
2. Press ↓ and then `+` to add the son.
3. Press ↓ and then `+` to add the daughter.
4. Press ↓ and then `+` to add the son's son. Step 1 now says `son's son: excluded by rule E1`, and quotes that rule.
5. Press → five times, and read each step as you pass it.

Step 6 shows the shares:

    wife: 1/8, or 3 parts of 24
    son: 7/12, or 14 parts of 24
    daughter: 7/24, or 7 parts of 24
    Total: 3 + 14 + 7 = 24 parts, the whole estate

Press `n` to start another family, or `q` to quit.

No scholar has checked the sample table. Before you teach from it, copy it and change it to your school's rules, as "Writing a table" explains. Then start the program with your copy's name in place of `tables/sample.txt`.

## The keys

| Key | What it does |
|-|-|
| ↑ ↓ | Choose a relative |
| `+` `-` | Add or remove one |
| ← →, Space, `1` to `6` | Move through the steps |
| PgUp, PgDn | Scroll a long step |
| `e` | Enter the estate's value |
| `t` | Read the teacher's groups and rules |
| `n` | Start a new family, with no value |
| `q` | Quit |

When you add or remove a relative, each step that changed gets a `*`. Inside it, `+` marks a new finding, `*` one that changed, with what it was, and `-` one that no longer holds.

## Shares in money

Press `e` at any step, type the estate's value and press Enter. A value is digits, with an optional point and one or two decimals, from 0.01 to 999999999999999.99. Backspace corrects, Esc cancels, and Enter with nothing typed clears the value. It stays as you add and remove relatives, and setting or clearing it removes any marks.

At step 6 of the first problem, press `e`, type `1200` and press Enter. The step now says:

    wife: 1/8, or 3 parts of 24; gets 150.00
      1200.00 × 1/8 = 150.00
    son: 7/12, or 14 parts of 24; gets 700.00
      1200.00 × 7/12 = 700.00
    daughter: 7/24, or 7 parts of 24; gets 350.00
      1200.00 × 7/24 = 350.00
    Total: 3 + 14 + 7 = 24 parts, the whole estate; in
    money, 150.00 + 700.00 + 350.00 = 1200.00

The smallest coin is 0.01. An amount that isn't a whole number of coins is rounded down, and says so. No rule says who takes what that leaves, so it's listed as left over, for the teacher to decide. For three sons and `100`, the total is `3 × 33.33 + 0.01 left over = 100.00`.

## Writing a table

A table is a text file in UTF-8, with `|` between its cells. Names can be in any language.

A line that starts with `#` is a comment, so a rule that's labeled `#7` is dropped without a warning. A line that starts with `//` is a mistake, and the table is refused. Any other sign, such as `--` or `;`, becomes part of the rule's label, and the rule still applies. So does a control character before `#` or `//`, such as U+0001, unless it's a space or a line ending. Your editor may hide it, but the program shows it as `?`.

    title | Our first table

    relative | wife | at most 4
    relative | son
    relative | daughter
    relative | brother
    group | child | son, daughter

    # LABEL | WHO | RULING | WHEN | SOURCE, which may be left out
    E1 | brother          | excluded  | son
    F1 | wife             | 1/4       | no child | Qur'an 4:12
    F2 | wife             | 1/8       | child    | Qur'an 4:12
    F3 | daughter         | 1/2       | exactly 1 daughter and no son
    F4 | daughter         | 2/3       | at least 2 daughter and no son
    R1 | son x2, daughter | remainder | son
    R2 | brother          | remainder | always
    A1 | everyone         | reduced   | always
    A2 | daughter         | increased | always

| Ruling | What happens to those under WHO |
|-|-|
| `excluded` | They get nothing, and other rules pass them over. |
| a fraction | They share it between them. Someone marked `x2` takes twice as much as the others. |
| `1/3 of the rest` | They share that fraction of the rest, in the same way. |
| `remainder` | They share what all of the fractions leave, in the same way. A relative may have a fraction too. |
| `best of remainder, 1/3 of the rest, 1/6` | They take whichever option is worth most. WHO is one relative's name, without a weight. |
| `reduced` | If the total is above one, their fractions shrink in proportion. The others keep theirs. |
| `increased` | If the total is below one, their fractions grow in proportion. The others keep theirs. |
| `surplus` | If the total is below one, WHO takes what's left. It's someone outside the family, such as `the public treasury`. Even `the wife` is taken for an outsider of that name, so to give it to a relative, use `remainder` or `increased`. |
| `refer` | If one of them is an heir, the case goes to the teacher. |

WHO is a list of relatives and groups, or `everyone`, which is all of the table's relatives.

WHEN is `always`, or conditions joined by `and`. A condition counts relatives: `son` (at least one), `no son`, `at least 2 son`, `at most 2 son` or `exactly 2 son`. `or` counts several kinds together, so `no son or daughter` means neither, and `wife and son or daughter` means a wife and at least one child. For "this or else that", write two rules. Relatives who are excluded are counted too.

The order of the rules doesn't affect the shares. If several rules come to the same thing for a family, it's given once, and the first is cited. A case goes to the teacher if two rules that fit it disagree, if a relative is neither excluded nor given anything, or if no rule adjusts a total that needs it. A table with mistakes in it is refused, and their lines are listed.

A table that's cut short, and is still a good table, is used as it stands, since nothing in it shows the loss. It may have lost whole rules, or the end of a rule's condition, so check the last rule with `t` after you copy one.

### The rest
The rest is what the plain fractions leave before any adjustment, or nothing if they reach one. All fractions of the rest draw on that same rest. Each is then a fraction of the estate like any other, and may be reduced or increased. If it comes to nothing, its takers are listed with nothing, and adjustments pass them over.

### A choice
`best of` lists two or more different options, each a fraction, a fraction of the rest or `remainder`. An option is worth what WHO, all together, would get by it before any adjustment. The greatest wins, and on a tie the first listed. A plain fraction that wins lessens the rest for others.

`remainder` there means WHO's own part under the remainder rule that fits. If it loses, that rule's other heirs share the remainder without WHO. If it isn't listed, remainder rules apply as usual. The case goes to the teacher if it's listed and no remainder rule that fits names WHO, or if two kinds of heir each have a choice.

A fraction of the rest or a choice counts as a relative's one fraction. Different rulings disagree even if their amounts match, and so do the same options in another order.

The sample table gives the mother a third of the rest (F15), and a grandfather with siblings his choice (G4). It refers a grandfather with both full and paternal siblings, and al-akdariyya. It refers al-mushtaraka only if there's no father's father.

## What's proved

The command `stet prove` proves the statements below for any table that has been read, and any family. They show that the program follows your table, and not that your table is right. They cover the numbers that are worked out, and only tests check that the screen shows those same numbers.

- **The whole estate.** A completed division adds up to exactly the whole estate, and its denominator is large enough for everyone to have whole parts. Fractions and parts are never rounded.
- **Fractions and the remainder.** Each rule that fits the family and gives an heir something is followed, and rules that come to the same thing count once. A fraction, of the estate or of the rest, is exactly what its rule gives, unless an adjustment names those who hold it. The remainder is what the fractions leave.
- **Choices.** Each listed option's worth is found as above, and the first of the greatest wins. Before any adjustment, the heir gets just what it's worth, and nothing by another listed option. A remainder that loses is shared by its rule's other heirs.
- **Each person's parts.** A fraction or the remainder is shared by its rule's weights, among all of the heirs whom that rule names, except an heir who chose a fraction in place of the remainder. Enlarging the denominator doesn't change what anyone gets.
- **Exclusions.** Every exclusion comes from a rule of the table that fits the family, and none is missed, even in a case that's referred. In a completed division, someone who is excluded gets nothing, and every other relative is listed. This supposes that no surplus rule names a relative. Refusing such a table is only tested.
- **Adjustments.** Every adjustment comes from a rule that fits the family. Only a total above one is reduced, and only a total below one is increased or has a surplus. Those whom the rule names keep their proportions to each other. Nobody gains by a reduction, loses by an increase, or has a fraction cut to nothing.
- **Referrals.** A case is referred, with no shares, if there's no heir, a `refer` rule applies, two rules disagree, two kinds of heir have a choice, a choice lists a remainder that no rule gives that heir, an heir is given nothing by any rule, no rule adjusts a total that needs it, or the adjustment names only some who share a fraction or leaves them nothing. No other case is referred, and the reason that's found is true.
- **Money.** For any value, a person's amount is their fraction of it, rounded down to a whole coin, so equal fractions get equal money. The amounts and what's left over add up to exactly the value. What's left over is never negative, and is less than a coin a person. Entering a value leaves the family, the fractions and the parts as they were.
- **What a step says.** Each exclusion and adjustment is written out with its own rule's label, WHO and RULING. A referral is written at its step, and later steps say only that they weren't reached. With a value, a share's line begins with all that it says without one. Unless the share is nothing, it ends with that share's own amount.
- **Changes.** When two families are compared, a step is marked exactly when it has gained or lost a finding. From the step of a referral onward, only a gained finding counts.

## What's only tested

The proofs say that an answer is right if one is given. Only tests check that the working never stops with an internal error. Putting a fraction in its lowest terms is checked on every call, and would stop with an error rather than round.

The following are tried on examples, and aren't proved:

- A table is read correctly. That includes where its lines end, and which joiners (invisible characters that shape a word) are kept. A line that starts with `#` or `//` gives no ruling, and `2/4` and `1/2` are the same ruling.
- The small checks that the proofs share with the code are right. They decide such things as whether a rule names someone, whether an adjustment passes over a fraction that came to nothing, and whether two findings are the same.
- The base and the multiplier are the least that would do, and the first of several rules is the one cited.
- The order of the rules doesn't affect the shares.
- The sample table gives the textbooks' answers, and refers only the cases that it means to.
- The prompt reads a value correctly, and step 6 uses the value that was entered. A value adds to step 6, and changes nothing else that the steps say.
- The steps are worded correctly, beyond "What a step says" above. That includes all of the written arithmetic, the reason given for a referral, and the fractions, parts, left-over coins and total that step 6 writes.
- The keys build the family, each edit is compared with the family before it, and the screen draws every finding, mark and reason.

Shares and referrals are compared with textbook problems, and with a separate model on 20,000 random tables, which reach every kind of referral. The marks and the screen are checked on random families. The command `stet test --scripts` runs all of the tests.
