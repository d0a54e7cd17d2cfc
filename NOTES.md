# Notes

## Open questions
None.

## Rules that must always hold
1. Nobody is their own ancestor, by birth or by adoption.
2. Every child is born to living parents of the ages that the customs allow.
3. No partners are closer kin than the customs permit, even after later adoptions.
4. Nobody has two partners at once, or a partner who is dead.
5. A title is vacant when its holder dies or is barred. It goes to the first living person in the
   declared order who isn't barred, or is recorded as extinct if there's none. So after any call,
   every title that isn't extinct has a living holder.
6. Every living person is in exactly one household, and the dead are in none.
7. The same founders, rates, customs, calls and random numbers give the same history. Only `advance`
   uses random numbers.
8. A refused call changes nothing.
9. The past stays as it was recorded: each birth, parent, adoption, death and ended partnership, and
   the past holders of each title, how they came by it, and the past heads of each household.
10. A line of succession never has the title's present holder, or anyone dead, in it.
11. The way given between two people is a shortest one, and no equally short way crosses fewer
    separations.
12. Every household that hasn't ended is headed by one of its members, and a head whom the user
    could once read in its list stays there.
13. Someone who is barred from a title never again holds it or stands in its line.
14. No year begins or separates a partnership of someone who is held back.
15. Nobody is adopted twice.
16. An adoption takes away no kinship by birth, and takes nobody out of a line of succession.
17. While either adopter lives, a minor's birth parents don't count as parents in deciding where the
    minor lives: at a new partnership, even the minor's own, at a separation, or with no adult at
    home. So the minor never changes home to follow or join one. A birth parent who shares their
    home is still an adult there, and birth parents count again once both adopters have died.
18. Chance never gives an orphan to strangers while a relative could take them in.

## Other rules that a user would notice

### Years and births
- A year goes in this order: births, separations, new partnerships, deaths, adoptions, new homes
  for children left alone, and then titles.
- An age is the year minus the year of birth. Of two born in one year, the first recorded is elder.
- `advance` gives children only to partners, and a woman at most one in a year. No child is born
  after its father's death.
- Founders may be twins. A founder's parents have to be alive when the founder is added, but needn't
  be partners.

### Partners
- A partnership is one woman and one man. It begins when it's added, so founders have to be of the
  allowed ages in that year.
- Kinship is the civil degree, by birth and adoption alone, so no custom keeps a widower from his
  stepdaughter. A person's own ancestor is forbidden whatever the customs say.
- A seeker's partner is picked evenly from all the single people whom the customs allow.
- An outsider arrives with no kin. Their age is picked evenly from those allowed, but they're never
  born before the year -2^31, which is the earliest that a founder can have.
- One held partner is enough to keep a couple from separating by chance. A hold ends at death.

### Names
- Parents pass on their own surnames, and never one taken from a partner. A taken surname is given
  up at a separation, and kept by a widow or widower.
- A child isn't given a living sibling's name while the list has another.

### Households
- A founder with no parents starts a household. A household keeps its founder's surname, and ends
  when it's empty.
- Minor children move with a parent who takes a new partner. At a separation, the partner who came
  to the household later is the one who leaves.
- `kill` moves only the children of a household in which it took the last adult. Those who had none
  already, as after `add_partnership`, wait for the next year.
- A household passes to its head's widow or widower, then to their eldest adult child at home, and
  then to its eldest member.
- So a minor who is left behind heads the household until they get a new home, and stays in its list
  of heads. The one exception is a minor who takes it over and moves out within one `advance`,
  whether they're taken in or take a partner: they're never listed. One who founded it, or dies
  there, is.

### Titles
- Someone who descends from a title's root by several lines takes the best of their places.
  Being adopted counts against an heir before their sex does.
- A holder is never displaced by a later birth, a minor may hold a title, and one person may hold
  several. An extinct title stays extinct, even if someone who was barred has a child later.
- A bar is from one title, and outlasts the person's death.
- A holder who loses a title by a grant has whatever place the new order gives.

### Relations
- Of equally short ways between two people, kinship by birth comes first, then kinship by adoption,
  and then a way through partnerships. A partnership that a death ended is no separation, and a
  couple who reunited are judged by their latest partnership.
- `describe` uses no in-law or step word across a separation, and no step word for a child who
  wasn't alive during the partnership.
- It calls a descendant through an adoption "adopted" just when their own adoption lies on a
  shortest way down to them. All other kinship through an adoption is "adoptive".

### What the user's calls report
- `kill` reports the deaths in the order that the people were added, and then the titles in theirs.
- If `adopt`, `bar` or `grant` could be refused for several reasons, it gives the first that
  README.md's table lists for it.
