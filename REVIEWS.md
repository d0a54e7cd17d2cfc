# Reviews

## 2027-01-08, after `adopt` was added

One bug, which is of speed. I found no wrong answer, panic or break of a rule that must always hold.

### What I tried
All of it was through a caller in a project of its own.
- 40,000 histories of random calls, under varied customs, ran with no panic.
- In 600 more, a separate model checked each adoption's refusal, moves and kept names, the lines of
  succession, and homes for children left alone. They had 989 chosen adoptions, 12,450 refused ones
  and 188 by chance. `describe` was compared both ways for 180,000 pairs.
- By hand: an adoption followed by a death, a separation, a new partner or another adoption, ties
  between equally short ways, and the gaps that README.md and NOTES.md name, but for their timings.
- Up to 3 million people, under several customs, to compare times.

### Bugs
**1. With `crowded_at: none`, a battle or a plague takes a minute in place of a second.**

Input: start in 1200 with the demo's rates and ten couples, the men born in 1178 and the women
in 1180. Use the default customs, but with `residence: :husbands_household`, `crowded_at: none`,
`separation_chance: 0.0` and `outsiders: :barred`. Advance with `random.new(1)` to 2052, when
3,008,997 people have lived and 1,078,401 are alive. Then either `kill` the living whose ids are
even, or advance one year with no births and `deaths: [(0, 0.4)]`.

Right answer: about as long as with `crowded_at: 12`, which grows as many people. README.md says
that a year's time goes by the number alive, and that a `kill` goes through the living once. This
isn't among its three customs that cost more.

What it did:

| | `crowded_at: 12` | `crowded_at: none` |
|-|-|-|
| Largest household | 32 | 409,728 |
| Growing to 2052 | 42 s | 217 s |
| `kill` of 539,642 | 0.55 s | 60 s |
| The plague year | 1.2 s | 61 s |

With a tenth of the people, that `kill` took 0.04 s and 0.45 s. `:wifes_household` is slow in the
same way. Where outsiders were welcome, the largest household stayed under 80,000, and a `kill` of a
third of the living took 3 s at most.

### For the owner to decide
Each of these may be meant, but could surprise or hurt a user. Hugh, Ada, Nell, Tom, Joan and Piers
are as in the ticket for `adopt`.
1. **`:after_birth_heirs` can put an adopted stranger before the holder's own son.** Hugh has sons
   Ivo and Wat, and a title by `:eldest_line` with that rule. Ivo and his wife adopt Kit, who is no
   kin. The line is Ivo, Kit, Wat, and when Hugh and Ivo die, Kit inherits. The rule only ranks one
   parent's children. Under seniority the same rule gives Ivo, Wat, Kit. README.md now says so.
2. **An adopted child can leave a living adopter's care.** Hugh and Ada adopt Piers, and separate.
   When Ada dies, Piers Vale goes back to Tom and Joan, though Hugh is alive. And if they adopt
   Nell's son while she lives with them, he moves out with her when she takes a partner. NOTES.md
   has both.
3. **A king can't adopt his dead daughter's husband,** under the default customs. It's refused as
   `:makes_partners_kin`. That's the open question in NOTES.md.
4. **An adoption by strangers changes "adoptive" to "adopted".** Hugh and Ada adopt Tom, so Piers is
   Hugh's "adoptive grandson". An unrelated couple then adopt Piers, and he's Hugh's "adopted
   grandson", though he's still Tom's son by birth. NOTES.md's wording allows it.
5. **Of two ways through partnerships, the one by birth doesn't always come first.** Tom's wife's
   brother is Nell's husband, and Tom's "brother-in-law". Once Hugh and Ada adopt Tom, he's Tom's
   "adoptive sister's husband", while Tom is still his "brother-in-law". Both ways have three steps.
   NOTES.md's "kinship by birth comes first" reads as if it covered this, but the ticket that it
   came from spoke only of ways with no partnership in them.
6. **An id from a copy of a population can kill the wrong person.** Copy a population, as for an
   undo, and add someone to each. `kill` on the copy, with the original's new id, kills the copy's
   newcomer with no refusal. An id beyond the copy's last panics. README.md warns of ids from
   elsewhere.
