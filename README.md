# Inheritance Shares Worked Through

A full-screen terminal program for classroom problems in Islamic inheritance. The teacher writes the rules of their school in a table, and the student invents a family. The program works through six steps, and cites the teacher's rules as it goes:

1. **Exclusions:** who is excluded.
2. **Fractions:** who takes a fixed fraction, and who takes the remainder.
3. **Base:** the common denominator.
4. **Adjustment:** what happens to a total above or below one.
5. **Whole parts:** enlarging the denominator until everyone's parts are whole.
6. **Shares:** what each person gets.

It has no rulings of its own. Where the table doesn't cover a case, it stops and says "Ask the teacher".

## Running it

    stet build
    tmp/main tables/sample.txt

The sample table is there to be copied and changed. No scholar has checked it.

| Key | What it does |
|-|-|
| ↑ ↓ | Choose a relative |
| `+` `-` | Add or remove one |
| ← →, Space, `1` to `6` | Move through the steps |
| PgUp, PgDn | Scroll a long step |
| `t` | Read the teacher's groups and rules |
| `n` | Start a new family |
| `q` | Quit |

When you add or remove a relative, each step that changed gets a `*`. Inside it, `+` marks a new finding, `*` one that changed, with what it was, and `-` one that no longer holds.

## Writing a table

A table is a text file in UTF-8, with `|` between its cells. A line that starts with `#` is a comment. Names can be in any language.

    title | Our first table

    relative | wife | at most 4
    relative | son
    relative | daughter
    relative | brother
    group | child | son, daughter

    # LABEL | WHO | RULING | WHEN | SOURCE, which may be left out
    E1 | brother          | excluded  | son
    F1 | wife             | 1/4       | no child | Qur'an 4:12
    F2 | wife             | 1/8       | child    | Qur'an 4:12
    F3 | daughter         | 1/2       | exactly 1 daughter and no son
    F4 | daughter         | 2/3       | at least 2 daughter and no son
    R1 | son x2, daughter | remainder | son
    R2 | brother          | remainder | always
    A1 | everyone         | reduced   | always
    A2 | daughter         | increased | always

| Ruling | What happens to those under WHO |
|-|-|
| `excluded` | They get nothing, and other rules pass them over. |
| a fraction | They share it between them. Someone marked `x2` takes twice as much as the others. |
| `remainder` | They share what the fractions leave, in the same way. A relative may have a fraction too. |
| `reduced` | If the total is above one, their fractions shrink in proportion. The others keep theirs. |
| `increased` | If the total is below one, their fractions grow in proportion. The others keep theirs. |
| `surplus` | If the total is below one, WHO takes the rest. It's someone outside the family, such as `the public treasury`. |
| `refer` | If one of them is an heir, the case goes to the teacher. |

WHEN is `always`, or conditions joined by `and`. A condition counts relatives: `son` (at least one), `no son`, `at least 2 son`, `at most 2 son` or `exactly 2 son`. `or` counts several kinds together, so `no son or daughter` means neither, and `wife and son or daughter` means a wife and at least one child. For "this or else that", write two rules. Relatives who are excluded are counted too.

The order of the rules doesn't affect the shares. A case goes to the teacher if two rules that fit it disagree, if a relative is neither excluded nor given anything, or if no rule adjusts a total that needs it. A table with mistakes in it is refused, and their lines are listed.

## What's proved

For any table and any family:

- A completed division adds up to exactly the whole estate. This rests on a check, at every call, that dividing a number of parts leaves nothing over. The program would panic rather than round.
- A fixed fraction is exactly what a rule that fits the family gives, unless an adjustment names one of those who hold it. Enlarging the denominator doesn't change it.
- Every exclusion and adjustment carries a rule of the table that fits the family and gives that kind of ruling. No exclusion is missed.
- In a completed division, someone who is excluded gets nothing, and every other relative is listed, even if no remainder is left for them. This supposes that no surplus rule names a relative. Refusing such a table is only tested.
- Comparing a step with how it was finds a change exactly when it has gained or lost a finding.

The rest is only tested: reading a table, deciding whether a condition holds, choosing between a division and a referral, the proportions within an adjustment, turning each fraction and the remainder into each person's parts, that the enlarged denominator is always large enough, and all the words and marks on the screen. Shares and referrals are compared with textbook problems, and with a separate model on 10,000 random tables.
