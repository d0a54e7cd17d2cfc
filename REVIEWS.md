# Reviews

## 2027-01-08, after `adopt` was added

One bug, which is of speed. I found no wrong answer, panic or break of a rule that must always hold.

### What I tried
All of it was through a caller in a project of its own.
- 40,000 histories of random calls, under varied customs, ran with no panic.
- In 600 more, a separate model checked each adoption's refusal, moves and kept names, the lines of
  succession, and homes for children left alone. They had 989 chosen adoptions, 12,450 refused ones
  and 188 by chance. `describe` was compared both ways for 180,000 pairs.
- By hand: an adoption followed by a death, a separation, a new partner or another adoption, ties
  between equally short ways, and the gaps that README.md and NOTES.md name, but for their timings.
- Up to 3 million people, under several customs, to compare times.

### Bugs
**1. With `crowded_at: none`, a battle or a plague takes a minute in place of a second.**

Input: start in 1200 with the demo's rates and ten couples, the men born in 1178 and the women
in 1180. Use the default customs, but with `residence: :husbands_household`, `crowded_at: none`,
`separation_chance: 0.0` and `outsiders: :barred`. Advance with `random.new(1)` to 2052, when
3,008,997 people have lived and 1,078,401 are alive. Then either `kill` the living whose ids are
even, or advance one year with no births and `deaths: [(0, 0.4)]`.

Right answer: about as long as with `crowded_at: 12`, which grows as many people. README.md says
that a year's time goes by the number alive, and that a `kill` goes through the living once. This
isn't among its three customs that cost more.

What it did:

| | `crowded_at: 12` | `crowded_at: none` |
|-|-|-|
| Largest household | 32 | 409,728 |
| Growing to 2052 | 42 s | 217 s |
| `kill` of 539,642 | 0.55 s | 60 s |
| The plague year | 1.2 s | 61 s |

With a tenth of the people, that `kill` took 0.04 s and 0.45 s. `:wifes_household` is slow in the
same way. Where outsiders were welcome, the largest household stayed under 80,000, and a `kill` of a
third of the living took 3 s at most.

### For the owner to decide
Each of these may be meant, but could surprise or hurt a user. Hugh, Ada, Nell, Tom, Joan and Piers
are as in the ticket for `adopt`.
1. **`:after_birth_heirs` can put an adopted stranger before the holder's own son.** Hugh has sons
   Ivo and Wat, and a title by `:eldest_line` with that rule. Ivo and his wife adopt Kit, who is no
   kin. The line is Ivo, Kit, Wat, and when Hugh and Ivo die, Kit inherits. The rule only ranks one
   parent's children. Under seniority the same rule gives Ivo, Wat, Kit. README.md now says so.
2. **An adopted child can leave a living adopter's care.** Hugh and Ada adopt Piers, and separate.
   When Ada dies, Piers Vale goes back to Tom and Joan, though Hugh is alive. And if they adopt
   Nell's son while she lives with them, he moves out with her when she takes a partner. NOTES.md
   has both.
3. **A king can't adopt his dead daughter's husband,** under the default customs. It's refused as
   `:makes_partners_kin`. That's the open question in NOTES.md.
4. **An adoption by strangers changes "adoptive" to "adopted".** Hugh and Ada adopt Tom, so Piers is
   Hugh's "adoptive grandson". An unrelated couple then adopt Piers, and he's Hugh's "adopted
   grandson", though he's still Tom's son by birth. NOTES.md's wording allows it.
5. **Of two ways through partnerships, the one by birth doesn't always come first.** Tom's wife's
   brother is Nell's husband, and Tom's "brother-in-law". Once Hugh and Ada adopt Tom, he's Tom's
   "adoptive sister's husband", while Tom is still his "brother-in-law". Both ways have three steps.
   NOTES.md's "kinship by birth comes first" reads as if it covered this, but the ticket that it
   came from spoke only of ways with no partnership in them.
6. **An id from a copy of a population can kill the wrong person.** Copy a population, as for an
   undo, and add someone to each. `kill` on the copy, with the original's new id, kills the copy's
   newcomer with no refusal. An id beyond the copy's last panics. README.md warns of ids from
   elsewhere.

## 2027-01-08, a second look at the same code

One new bug, which is of speed. I found no wrong answer or panic. The bug above is still open.

### What I tried
All of it was through a caller in a project of its own.
- In 1,000 histories with 93,000 calls, a model in Python agreed after every call on each surname,
  and on each household's name, members, heads and end. They had every custom of residence and
  surname, partners from the age of 7, years before 0, and empty, hyphenated and non-ASCII surnames.
  I wrote the model after reading the code, so it may share a misreading of the rules.
- It also agreed with `describe`'s word for kinship by birth, for 1.8 million related pairs.
- Twelve of those histories came out the same when built natively, as JavaScript and as Wasm.
- For time: 5,000 years at a steady size, lives 30 times as long, plagues that spare children,
  500 titles under four rules of succession, and customs with no limit on an outsider's age.
  I didn't repeat README.md's timings of seniority, extinction or `adopt`.

### Bugs
**1. After a long history, naming each person's mother with `describe` takes minutes.**

Input: start in 1200 with the demo's rates, the default customs and 100 couples, the men born in 1178
and the women in 1180. Advance with `random.new(1)`. Before each year, set the births to
`[(18, 0.1)]` if more than 5,000 are alive, and otherwise to the demo's. Then call
`describe(id, mother)` for each living person who has one, as a program that labels a family tree
would.

Right answer: "mother" each time, in well under a second in all. The two are one step apart, however
long the history is. README.md gives a cost only for two people picked at random among 3 million.

What it did: the words were right, but it took 100 times as long as growing the whole history.

| Years | People in all | Growing them | Calls | Their time |
|-|-|-|-|-|
| 100 | 3,112 | 0.02 s | 1,324 | 0.007 s |
| 500 | 50,680 | 0.7 s | 4,785 | 7.9 s |
| 1,000 | 114,051 | 1.6 s | 4,789 | 162 s |

After 3,000 years, one such call took about 0.2 s. It's as slow with `outsiders: :barred`.

### For the owner to decide
Each of these may be meant, but could surprise or hurt a user.
1. **Chance gives a child king to strangers, and the dynasty loses its name.** Wat Vale, who is 4,
   inherits The Crown and lives with his widowed grandmother. The next year an unrelated couple adopt
   him, and he's King Wat Rook, in their home. Only a couple counts as kin who may adopt, and
   `hold_back` doesn't stop an adoption. With the demo's rates, the default customs and ten couples,
   an adoption changed a monarch's surname in 15 of 200 histories of 300 years.
2. **Nothing limits how many orphans one couple adopts.** Grow ten such couples to 1814, when 109,135
   are alive, and advance one year with no births and `deaths: [(16, 0.9)]`. One couple goes on to
   adopt 142 children. At 0.99 one adopts 14,877, and the ten years to 1865 take 30 s in place of
   1 s, though README.md says that a year's time goes by the number alive.
3. **A minor who has had a partner counts as the adult at home.** Allow partners from 12. Nell and
   Tom, both 12, are partners, and her parents die. Her brother Wat, who is 2, moves in with them and
   stays, though his grandparents are alive. NOTES.md gives that order of relatives, but speaks of
   children "with no adult at home", and this home has none.
4. **Full cousins can be called half cousins.** Two people are first cousins once removed through
   their fathers, and half first cousins once removed, the other way round, through their mothers.
   `describe` says "half first cousin once removed" or "first cousin once removed", by which
   ancestors were added first. Each is true, but the first hides the closer tie. It happened in 124
   of the 1.8 million pairs.
5. **A dead child can become a "stepson".** `kill` Ada's son, and then make her Tom's partner in the
   same year. The boy is Tom's "stepson". NOTES.md allows no step word for a child who wasn't alive
   during the partnership, which holds only by whole years.
6. **Showing each title's next heir is slow.** Only `line_of_succession` gives the heir, and README.md
   says that it looks at every descendant. With 300,000 people and 500 titles from the first year,
   asking once for each took 55 s, and growing the history took 6 s.
