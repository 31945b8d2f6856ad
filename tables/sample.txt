# A table to copy and change. It shows the format on common textbook positions, and no scholar
# has checked it. Replace it with the rules of your own school before you teach from it.

title | Sample table (to be replaced by your teacher's)

relative | husband | at most 1
relative | wife | at most 4
relative | son
relative | daughter
relative | son's son
relative | son's daughter
relative | father | at most 1
relative | mother | at most 1
relative | father's father | at most 1
relative | father's mother | at most 1
relative | mother's mother | at most 1
relative | full brother
relative | full sister
relative | paternal brother
relative | paternal sister
relative | maternal brother
relative | maternal sister
# These two are a full brother's son, and the father's full brother.
relative | brother's son
relative | father's brother
# No rule below gives him anything, so he's referred to the teacher unless he's excluded.
relative | mother's brother

group | spouse            | husband, wife
group | male descendant   | son, son's son
group | female descendant | daughter, son's daughter
group | descendant        | male descendant, female descendant
group | forefather        | father, father's father
group | grandmother       | father's mother, mother's mother
group | full sibling      | full brother, full sister
group | paternal sibling  | paternal brother, paternal sister
group | maternal sibling  | maternal brother, maternal sister
group | sibling           | full sibling, paternal sibling, maternal sibling
group | farther kinsman   | brother's son, father's brother
group | blood heir        | descendant, forefather, mother, grandmother, sibling, farther kinsman

# LABEL | WHO | RULING | WHEN | SOURCE

# Exclusions (hajb)
E1  | son's son, son's daughter         | excluded | son
E2  | son's daughter                    | excluded | at least 2 daughter and no son's son
E3  | father's father, father's mother  | excluded | father
E4  | grandmother                       | excluded | mother
E5  | maternal sibling                  | excluded | descendant or forefather
E6  | full sibling, paternal sibling    | excluded | male descendant or father
E7  | paternal sibling                  | excluded | full brother
E8  | paternal sibling, farther kinsman | excluded | full sister and female descendant
E9  | paternal sister                   | excluded | at least 2 full sister and no paternal brother
E10 | farther kinsman                   | excluded | male descendant or forefather or full brother or paternal brother
E11 | farther kinsman                   | excluded | paternal sister and female descendant
E12 | father's brother                  | excluded | brother's son
E13 | mother's brother                  | excluded | blood heir

# Fixed fractions (furud)
F1  | husband          | 1/2 | no descendant | Qur'an 4:12
F2  | husband          | 1/4 | descendant | Qur'an 4:12
F3  | wife             | 1/4 | no descendant | Qur'an 4:12
F4  | wife             | 1/8 | descendant | Qur'an 4:12
F5  | daughter         | 1/2 | exactly 1 daughter and no son | Qur'an 4:11
F6  | daughter         | 2/3 | at least 2 daughter and no son | Qur'an 4:11
F7  | son's daughter   | 1/2 | exactly 1 son's daughter and no daughter or son's son
F8  | son's daughter   | 2/3 | at least 2 son's daughter and no daughter or son's son
F9  | son's daughter   | 1/6 | exactly 1 daughter and no son's son | completing two thirds
F10 | father           | 1/6 | descendant
F11 | mother           | 1/6 | descendant | Qur'an 4:11
F12 | mother           | 1/6 | at least 2 sibling | Qur'an 4:11
F13 | mother           | 1/3 | no descendant or spouse and at most 1 sibling | Qur'an 4:11
F14 | mother           | 1/3 | no descendant or father and at most 1 sibling | Qur'an 4:11
F15 | mother           | 1/3 of the rest | spouse and father and no descendant and at most 1 sibling | the two cases of Umar
F17 | grandmother      | 1/6 | always
F18 | full sister      | 1/2 | exactly 1 full sister and no full brother or descendant or father's father | Qur'an 4:176
F19 | full sister      | 2/3 | at least 2 full sister and no full brother or descendant or father's father | Qur'an 4:176
F20 | paternal sister  | 1/2 | exactly 1 paternal sister and no full sister or paternal brother or descendant or father's father
F21 | paternal sister  | 2/3 | at least 2 paternal sister and no full sister or paternal brother or descendant or father's father
F22 | paternal sister  | 1/6 | exactly 1 full sister and no paternal brother or descendant or father's father | completing two thirds
F23 | maternal sibling | 1/6 | exactly 1 maternal sibling | Qur'an 4:12
F24 | maternal sibling | 1/3 | at least 2 maternal sibling | Qur'an 4:12

# The remainder ('asaba)
R1 | son x2, daughter                     | remainder | son | Qur'an 4:11
R2 | son's son x2, son's daughter         | remainder | son's son
R3 | father                               | remainder | no male descendant
R4 | full brother x2, full sister         | remainder | full brother and no father's father | Qur'an 4:176
R5 | full sister                          | remainder | female descendant and no full brother or father's father
R6 | paternal brother x2, paternal sister | remainder | paternal brother and no father's father
R7 | paternal sister                      | remainder | female descendant and no paternal brother or father's father
R8 | brother's son                        | remainder | always
R9 | father's brother                     | remainder | always

# The father's father is like the father, unless full or paternal siblings are heirs beside him
G1 | father's father | 1/6 | male descendant
G2 | father's father | 1/6 | female descendant and no full sibling or paternal sibling
G3 | father's father | remainder | no male descendant or full sibling or paternal sibling
G4 | father's father | best of remainder, 1/3 of the rest, 1/6 | full sibling or paternal sibling and no male descendant
G5 | father's father x2, full brother x2, full sister | remainder | father's father and full sibling and no male descendant | muqasama
G6 | father's father x2, paternal brother x2, paternal sister | remainder | father's father and paternal sibling and no male descendant | muqasama

# Totals above one ('awl) and below one (radd)
A1 | everyone   | reduced   | always | 'awl
A2 | blood heir | increased | always | radd
# What a lone spouse leaves is referred to the teacher, unless you add a rule such as this one.
# A3 | the public treasury | surplus | no blood heir

# Cases for the teacher
T1 | spouse                         | refer | husband and wife | nobody leaves both a husband and a wife
T2 | full sibling                   | refer | father's father and paternal sibling | the schools differ on a grandfather with both kinds of sibling
T3 | full brother                   | refer | husband and mother or grandmother and at least 2 maternal sibling and no descendant or father's father | the schools differ on al-mushtaraka
T4 | full sister, paternal sister   | refer | husband and mother and father's father and exactly 1 sibling and no descendant | the schools differ on al-akdariyya
