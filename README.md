# families

This Stet package invents large families for strategy games and genealogy software. You give it
founders, rates of birth and death, and customs. It grows a population from them year by year, and
passes down names, households and titles. It can then tell you who is next in line for a title, and
how any two people are related.

Its main rules are proved: nobody is their own ancestor, parents are of the allowed ages, partners
are never closer kin than the customs permit, and a vacant title goes to the rightful heir. Names,
chances, most of who lives where, and the words for relatives are only tested.
[The last section](#what-is-proved-and-what-is-tested) has the details.

## Growing a history

Add the package to a Stet project with `stet add PATH/TO/families local/families`. The program below
founds a royal family, lives through 150 years, and prints everyone who wore the crown. Save it as
src/main.stet, and run it with `stet run src/main.stet`.

```stet
import local/families { Customs, Founder, Population, Rates, Succession }
import random

fn main() {
  // Each pair is an age, and the chance in each year from that age on.
  rates = Rates {
    births: [(18, 0.27), (35, 0.1)],
    deaths: [(0, 0.15), (1, 0.01), (60, 0.06), (80, 0.3)],
  }

  var world = Population(1200, rates, Customs { succession: Succession { sex: :first(:male) } })
  king = world.add_founder(Founder { given_name: "Hugh", surname: "Vale", sex: :male, born: 1178 })
  queen = world.add_founder(Founder { given_name: "Ada", surname: "Moor", sex: :female, born: 1180 })
  _ = world.add_partnership(king, queen)
  crown = world.add_title("The Crown", king)

  var rng = random.new(1)
  for _ in 0..150 { _ = world.advance(() => rng.next()) }

  for tenure in world.title(crown).tenures {
    holder = world.person(tenure.holder)
    Console.print("{tenure.since}: {holder.name}, {world.describe(king, holder.id)}")
  }
}
```
```text
1200: Hugh Vale, self
1258: Hugh Vale, son
1287: Nell Vale, granddaughter
1298: Alban Brook, great-grandson
1330: Osric Brook, great-great-grandson
```

The same founders, rates, customs, calls and random numbers always give the same history.

demo/main.stet is a longer program, with three families, two titles, a battle and a usurper. In this
folder, build it with `stet build demo/main.stet -o tmp/demo`, and run `tmp/demo 2` to see the
history for seed 2.

## The calls

These calls start a population, grow it and read it.

| Call | What it does |
|-|-|
| `Population(year, rates, customs)` | It starts a population with nobody in it. It fails with a `SetupError` if, say, a list of names is empty. |
| `add_founder`, `add_partnership`, `add_title` | They add to the population, in any year. They fail with a `Refusal`, and change nothing, if the customs forbid it. |
| `advance(draw)` | It lives through one year, and returns that year's `Event`s. Each call of `draw` must give **64** random bits. |
| `set_rates(rates)` | It changes the rates, as for a plague. The customs never change. |
| `people()`, `living()`, `person(id)` | They give people, with their names, dates, parents, adoption, children and partnerships. |
| `partnerships()`, `partnership(id)`, `partner(id)` | They say who was with whom, and when and how it ended. |
| `households()`, `household_of(id)` | They give households, with their members and everyone who has headed them. |
| `titles()`, `title(id)`, `line_of_succession(id)` | They give titles with their holders and bars, and the living heirs in order. |
| `held_back()` | It gives the living people whom you've held back. |
| `describe(a, b)` | It says what b is to a, such as "half-sister", "wife's uncle" or "husband, and third cousin once removed". |
| `relation(a, b)` | It says the same as data, for you to word or draw in your own way. |

The next calls let you decide what happens. They take effect at once, in the present year, and use
no random numbers. One that's refused fails with a `Refusal` that says why, and changes nothing.

| Call | What it does | Refused as |
|-|-|-|
| `kill(people)` | They die together, and none succeeds another. Households and titles pass on, and children whom this leaves with no adult move in with a relative. | `:dead`, if any of them is |
| `separate(partnership)` | It ends as it would by chance, with the same surnames, homes, custody and wait. | `:already_ended` |
| `adopt(partnership, person)` | That couple adopts the person, who may be of any age and needn't be an orphan. | `:already_ended`, `:dead`, `:already_adopted`, `:own_child`, `:wrong_age`, `:makes_partners_kin` |
| `bar(title, person)` | They never again hold that title or stand in its line, but their descendants keep their places. Barring the holder is an abdication. | `:extinct`, `:dead` |
| `grant(title, person)` | They get the title, whoever they are, and become its root. It keeps its bars, and adds none. | `:extinct`, `:dead`, `:barred`, `:already_holder` |
| `hold_back(person)`, `release(person)` | While they're held, chance neither matches nor separates them. They may still be adopted, and your own calls still work on them. | `:dead` |

`kill` and `bar` return the deaths, inheritances and extinctions that they caused. The next year
doesn't report those again, nor your adoptions.

## Customs

Every custom has a default, and core/customs.stet explains each one.

| Field of `Customs` | What it sets |
|-|-|
| `mothers`, `fathers`, `adult_age` | The ages allowed at a child's birth, and when a child comes of age. |
| `partners` | Ages, the age gap, the forbidden degree of kinship, second partnerships, separations, and partners from outside. |
| `naming` | Lists of names, naming after elders, and whether a surname is the father's, the mother's, both or a patronymic. |
| `households` | Where a couple lives, when a household splits, and who keeps the children. |
| `adoption` | How likely an orphan is to be adopted by chance, and how much older any adopters have to be. |
| `succession` | Primogeniture, ultimogeniture or seniority, a preference for one sex, and the place of adopted heirs. A title may have its own. |

### Orphans and adoption

Children who are left with no adult at home move in with a parent, sibling, grandparent, aunt or
uncle, in that order. With none of those, they stay where they are.

Chance adopts only a minor whose birth parents are known and have both died, and who has had no
partner or child. While a relative could take the child in, chance gives them only to such a
relative's couple, nearest first, and never to strangers. Children whom `kill` orphans wait for the
next year to be adopted. Your own `adopt` has none of these limits.

Any adopters have to be adults, and older than the person by the customs' `least_age_gap` and by at
least a year, or the adoption is `:wrong_age`. It `:makes_partners_kin` if any two partners, past or
present, would become kin whom the customs forbid. So a king can adopt his son-in-law only under
customs that allow it, such as `ties: :birth`.

An adopted minor who has had no partner or child takes the adopters' surname and moves in with them,
even if that minor is a monarch. Anyone else keeps their name and home. While either adopter lives,
a minor's birth parents don't count as parents in deciding where that minor lives.

### Titles

A title's order ranks the descendants of its `root()`, who is the person to whom it was last
granted, or else its first holder. Each of its `tenures` says whether it `is_granted`, and its
`barred` is the set of people who are barred from it.

An adopted person and their descendants join each line as that title's succession says, but no title
changes hands. Under seniority, `:after_birth_heirs` and `:first(sex)` rank all the claimants. Under
the other two orders they only rank the children of one parent, so the heir's adopted child still
comes before all of the heir's brothers and sisters.

### Outsiders

An outsider's age is within the customs' ages and age gap. If the rates in force make death certain
for their sex at some age and at every later age, they're also no older than the first such age. If
that leaves no age, no outsider comes. The rates don't limit a founder's age.

## Limits

- Use an id only with the population that gave it out. One from another population, even from a copy
  that has since grown, panics or finds the wrong person.
- Keep ids from year to year, and not copies of records, which go out of date.
- **If death is never certain, only the customs limit an outsider's age.** Customs with no limit
  then bring outsiders who are millions of years old. To rule that out, end the deaths with a band
  such as `(100, 1.0)`.
- Nothing caps the population, so rates with more births than deaths grow it without end.
- Nothing caps how many orphans one couple adopts by chance. After a great plague a couple may adopt
  thousands, which also slows the years that follow.
- A minor who has had a partner or a child counts as the adult at home.
- Step words go by whole years, so a child who died earlier in the year that a partnership began may
  be called a stepchild.
- Of two equally near kinships, or equally short ways through partnerships with as many separations,
  the one that's given may be the half or adoptive one.

### Time and memory

A year's time goes by the number of people who are alive, whatever the size of their households. On
one core, 500 years with 290,000 people in all take about 5 s, even with 500 titles. With 3 million
people they take about 70 s and 1.1 GB. Most calls take microseconds, and these are the exceptions.

| What is slower | Why | For example |
|-|-|-|
| A very high `forbidden_degree` | Nearly everyone is kin, and each seeker looks through them all. | Growing 60,000 people took 0.5 s at degree 4, and 13 s at degree 14. |
| Seniority, and any `line_of_succession` | They look at every descendant of the title's root. Seniority does so at each vacancy, and its old holders die often. | With 20 titles by seniority, growing 300,000 people took 90 s. |
| A title that dies out, even by an abdication | It's only found extinct by looking at all its root's descendants. | Ending 500 titles at once took about a minute. |
| Long lists of given names | Each birth looks through the list. | With 5,000 for each sex, growing 300,000 people took 15 s. |
| `kill` | Each call goes through the living once, so name a battle's dead in one call. | With half a million alive, one death took up to 20 ms, and half of them together under 2 s. |
| Moving someone out of a huge household | The call goes through its members once. | With 700,000 members, that took under a millisecond. |
| `adopt`, for someone with many descendants | It checks each partnership of the person and their descendants. | Where nobody had died for 300 years, adopting one of the eldest took up to 12 s. |
| `describe` and `relation`, beyond first cousins | Without close kinship by birth, even partners cost a search of all the ancestors of both. | Among 3 million people, two picked at random took about a second. |

## What is proved and what is tested

### Proved

These hold for any founders, rates, customs and random numbers, after any calls in any order.

- **Families.** Nobody is their own ancestor, by birth or by adoption, and nobody is adopted twice.
  Every child's birth parents were alive, and of the allowed ages, in the year of the birth. Each
  person's lists of children and partnerships have just their own, each once.
- **Partners.** No partners are kin of a forbidden degree, and neither is the other's ancestor, even
  after later adoptions. Nobody is in two partnerships at once, and none goes on after a partner's
  death. No year begins or separates a partnership of anyone who is held back.
- **Households.** Every living person is in exactly one household, and the dead are in none.
  `living()` lists just the living, each once. A household is headed by one of its members until it
  ends, and then it has no members.
- **Titles.** A title whose holder dies or is barred goes to the living, unbarred claimant who comes
  before all the others, or is recorded as extinct if there's none. So every title that isn't
  extinct has a living holder. Nothing else changes a title but a bar or a grant, and a bar is never
  lifted. `line_of_succession` is every living claimant but the holder and the barred, in the order
  that core/ranking.stet spells out. An extinct title has no line.
- **Adoption.** `adopt` takes away no recorded kinship by birth, and takes nobody out of a title's
  line. While either adopter lives, a minor who is moved by someone else's partnership or separation
  moves with an adopter, and one who is left with no adult is sent only to an adopter. While a
  relative could take an orphan in, any couple that chance picks includes such a relative.
- **Your own calls.** A refused call leaves the population exactly as it was. A founder, partnership
  or title is refused just when the customs forbid it, or it names someone dead or a birth that's
  still to come. The calls that decide what happens are refused just in the cases that their table
  gives. An accepted call records what you asked for: `kill` kills nobody else, `separate` parts no
  other couple, and `adopt` adopts and renames nobody else. Only `advance` changes the year.
- **The past.** No call changes a recorded birth, death, adoption or ended partnership, or anyone's
  given name or surname at birth. A title keeps its past holders, and a household keeps every head
  whom you could once read in its list. An extinct title or an ended household never comes back.

The compiler also checks that the calls which make or change a population use no clock, no files and
no random numbers but yours. `stet prove --list-claims` prints each claim in full.

The proofs have limits of their own.

- They're about calls that return. That no call panics, given the population's own ids, is only
  tested.
- The rules on births and partners are checked as each birth, adoption and partnership is recorded.
  What's proved is that those checks are enough, and that nothing else undoes them. If `advance`
  ever proposed a change that failed its check, it would panic.
- The rules on adopted minors and orphans are proved of the steps that decide. That the calls move
  and adopt nobody in any other way is only tested.
- They're about the population's records. That `advance` records each newborn's own parents, and
  that `people()`, `titles()` and the like hand the records back, is only tested.
- They don't say that anything has to happen in a year.

### Only tested

- **Whole histories** are grown under generated customs, some with extreme numbers and years, while
  the user's calls change them. They check the rules above against plain models. They also check who
  moves and who heads a household, whom chance adopts, the ages and waits for partnerships and
  adoptions by chance, the reason for each refusal of a deciding call, and the events that each call
  returns.
- **Relations** are compared with a model in those histories. `relation` finds a shortest way with
  the fewest separations, and the nearest kinship by birth, and `describe` agrees with each person's
  record.
- **Large samples** check that things happen at the given chances, that partners, adopters and names
  are picked evenly, and that outsiders come at just the allowed ages.
- **Examples** cover names, homes, refused rates and customs, and the English of `describe`. They
  also check that the same numbers give the same history, and that `kill` and `separate` leave the
  same people, homes and titles as chance would.
- **Scripts** run the example on this page, and time close kin and huge households.

AGENTS.md says where the code and the tests are, and NOTES.md has the smaller rules.
