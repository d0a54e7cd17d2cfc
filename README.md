# families

Grows a fictional population through partnerships, births and deaths under your customs, passing
down names, households and titles. It's for strategy games and genealogy software that need large
families who never existed.

Add it to a Stet project with `stet add PATH/TO/families local/families`, and then:

```stet
import local/families { Customs, Founder, Population, Rates, Succession }
import random

fn main() {
  // Each pair is an age, and the chance in each year from that age on.
  rates = Rates {
    births: [(18, 0.27), (35, 0.1)],
    deaths: [(0, 0.15), (1, 0.01), (60, 0.06), (80, 0.3)],
  }

  var world = Population(1200, rates, Customs { succession: Succession { sex: :first(:male) } })
  king = world.add_founder(Founder { given_name: "Hugh", surname: "Vale", sex: :male, born: 1178 })
  queen = world.add_founder(Founder { given_name: "Ada", surname: "Moor", sex: :female, born: 1180 })
  _ = world.add_partnership(king, queen)
  crown = world.add_title("The Crown", king)

  var rng = random.new(1)
  for _ in 0..150 { _ = world.advance(() => rng.next()) }

  for tenure in world.title(crown).tenures {
    holder = world.person(tenure.holder)
    Console.print("{tenure.since}: {holder.name}, {world.describe(king, holder.id)}")
  }
}
```
```text
1200: Hugh Vale, self
1258: Hugh Vale, son
1287: Nell Vale, granddaughter
1298: Alban Brook, great-grandson
1330: Osric Brook, great-great-grandson
```

demo/main.stet is a longer program, with founding families, two titles and their heirs, a battle and
a usurper. Build it with `stet build demo/main.stet -o tmp/demo`, and run `tmp/demo 2` for the
history with seed 2.

## A population's calls

| Call | What it does |
|-|-|
| `Population(year, rates, customs)` | Starts with nobody. It fails with a `SetupError` if, say, a list of names is empty. |
| `add_founder`, `add_partnership`, `add_title` | Add to it, in any year. They fail with a `Refusal`, and change nothing, if the customs forbid it. |
| `advance(draw)` | Lives through one year, and returns its `Event`s. Each call of `draw` must give **64** random bits. |
| `set_rates(rates)` | Changes the rates, as for a plague. The customs never change. |
| `people()`, `living()`, `person(id)` | People, with their names, dates, parents, adoption, children and partnerships. |
| `partnerships()`, `partnership(id)`, `partner(id)` | Who was with whom, and when and how it ended. |
| `households()`, `household_of(id)` | Households, with their members and everyone who has headed them. |
| `titles()`, `title(id)`, `line_of_succession(id)` | Titles with their ids, holders and bars, and the living heirs in order. |
| `describe(a, b)` | What b is to a: "half-sister", "stepson", "wife's uncle", "husband, and third cousin once removed". |
| `relation(a, b)` | The same as data, to word or draw in your own way. |

Use an id only with the population that gave it out. Keep ids from year to year, and not copies of
records, which go out of date.

## Deciding what happens

These calls take effect at once, in the present year, and use no random numbers. One that's refused
fails with a `Refusal` that says why, and changes nothing.

| Call | What it does | Refused as |
|-|-|-|
| `kill(people)` | They die together, and none succeeds another. Households and titles pass on, and children whom this leaves with no adult move in with a relative. Adoptions by chance wait for the next year. | `:dead`, if any of them is |
| `separate(partnership)` | Ends it as a separation by chance does, with the same surnames, homes, custody and wait. | `:already_ended` |
| `adopt(partnership, person)` | That couple adopts them, orphan or not, at any age. A minor who has had no partner or child takes their surname and moves in. Anyone else keeps their name and home. They and their descendants join each line as its title's rule says, but no title changes hands. | `:already_ended`, `:dead`, `:already_adopted`, `:own_child`, `:wrong_age`, `:makes_partners_kin` |
| `bar(title, person)` | They never again hold that title or stand in its line, but their descendants keep their places. Barring the holder is an abdication. | `:extinct`, `:dead` |
| `grant(title, person)` | Gives it to anyone, and from then on its order ranks their descendants. It keeps its bars, and adds none. | `:extinct`, `:dead`, `:barred`, `:already_holder` |
| `hold_back(person)`, `release(person)` | While they're held, chance neither matches nor separates them. Your own calls still work on them. | `:dead` |

`kill` and `bar` return the deaths, inheritances and extinctions that they caused, and the next year
doesn't report those again. `held_back()` is the set of living people who are held. A title's
`barred` is the set who are barred from it, each of its `tenures` says whether it `is_granted`, and
its `root()` is the person whose descendants its order ranks.

An adoption is `:wrong_age` unless both adopters are adults, and older than the person by the
customs' `least_age_gap` and by at least a year. It `:makes_partners_kin` if any two partners, past
or present, would become kin whom the customs forbid. So a king can adopt his son-in-law only under
customs that allow it, such as `ties: :birth`. The next year doesn't report your adoptions.

While either adopter lives, a minor's birth parents don't count as parents in deciding where that
minor lives. Chance gives no orphan to strangers while a sibling, grandparent, aunt or uncle could
take them in, though such a relative's couple may adopt them. That doesn't limit your own adoptions.

## Customs

Every custom has a default, and core/customs.stet explains each one.

| Field of `Customs` | What it sets |
|-|-|
| `mothers`, `fathers`, `adult_age` | The ages allowed at a child's birth, and when a child comes of age. |
| `partners` | Ages, the age gap, the forbidden degree of kinship, second partnerships, separations, and partners from outside. |
| `naming` | Lists of names, naming after elders, and whether a surname is the father's, the mother's, both or a patronymic. |
| `households` | Where a couple lives, when a household splits, and who keeps the children. |
| `adoption` | How likely an orphan is to be adopted by chance, and how much older any adopters have to be. |
| `succession` | Primogeniture, ultimogeniture or seniority, a preference for one sex, and the place of adopted heirs. A title may have its own. |

An outsider's age is within the customs' ages and age gap. If the rates in force make death certain
for their sex at some age and at every later age, they're also no older than the first such age, and
if that leaves no age, none comes. **Where the rates have no such age, only the customs limit it,**
so customs with no limit bring outsiders who are millions of years old. To rule that out, end the
deaths with a band such as `(100, 1.0)`. The rates don't limit a founder's age.

## Limits

- Nothing caps how many orphans one couple adopts by chance, which shows after a great plague.
- A minor who has had a partner or a child counts as the adult at home.
- Step words go by whole years.
- Of two equally near kinships, or equally short ways through partnerships with as many separations,
  the one given may be the half or adoptive one.

## Size

Nothing caps the population, so rates with more births than deaths grow it without end. A year's
time goes by the number who are alive. On one core, 500 years with 290,000 people in all took 5 s,
with or without 500 titles. With 3 million people they took 70 s and 1.1 GB, and `describe` then
took about a second for two people picked at random. Three customs cost more:
- A forbidden degree so high that nearly everyone is kin makes each seeker look through them all.
  250 years with 60,000 people took 0.5 s at degree 4, 1 s at degree 8 and 13 s at degree 14.
- Seniority looks at every descendant of the title's root at each vacancy, as
  `line_of_succession` does for any title, and its old holders make vacancies frequent. With 300,000
  people, 20 such titles took 90 s in place of 5 s.
- Each birth looks through the list of given names. With 5,000 for each sex, as many people took 15 s.

`describe` and `relation` take microseconds for kin by birth as far as first cousins, however long
the history is. For two people with no close kinship by birth, even partners, they go through all
the ancestors of both.

Years and deaths take about as long in households of any size. A call that moves someone out of one
goes through its members once, which took under a millisecond with 700,000.

Each `kill` goes through the living once, so name a battle's dead in one call. With 3 million
people, of whom 520,000 were alive, one death took 3 ms (9 ms with everyone held back), and 260,000
together took 0.2 s. The other deciding calls took microseconds, but for an abdication, which costs
what any vacancy does. A title is only found extinct by looking at all its root's descendants, so
killing everyone who was left, after 500 titles had been founded, took 53 s.

`adopt` checks each partnership of the person and their descendants. Among 3 million people, 900,000
adoptions took 10 s in all. Where nobody had died for 300 years, adopting one of the eldest took up
to 12 s.

## What's proved

For any founders, rates, customs and random numbers, after any calls in any order:

**Families**
- Nobody is their own ancestor, by birth or by adoption.
- Every child's birth parents were alive, and of the allowed ages, in the year of the birth.
- No partners are kin of a forbidden degree, and neither is the other's ancestor. That stays true
  through later births and adoptions.
- Nobody is in two partnerships at once, and no partnership goes on after a partner's death. That's
  true of the recorded years too, though one may end in the year that the next begins.
- A person's `children` are just those who were born to them or adopted by them, and their
  `partnerships` just those that they've been in, each once.
- Nobody is adopted twice.

**Households**
- Every living person is in exactly one household, which `household_of` returns, and the dead are in
  none. `living()` lists just the living, each once.
- A household is headed by one of its members until it ends, and then it has no members.

**Adopted children and orphans**

These two are proved of the steps that decide. That the calls move and adopt nobody in any other
way is only tested.
- While either adopter lives, a minor who is moved by someone else's new partnership or separation
  moves with an adopter, and a minor who is left with no adult is sent to nobody but an adopter.
- While an orphan has a living sibling, grandparent, aunt or uncle who could take them in, any
  couple that chance picks to adopt them includes such a relative.

**Titles**
- A title's claimants are its root, and those of the root's descendants whom its succession allows.
  The root is the person to whom it was last granted, or else its first holder.
- The declared order has each claimant once, and nobody else. It ranks them as the title's
  succession says, which core/ranking.stet spells out.
- Under seniority, `:after_birth_heirs` and `:first(sex)` rank all the claimants. Under the other
  two orders they only rank the children of one parent, so the heir's adopted child still comes
  before all of the heir's brothers and sisters.
- After every call, each title that isn't extinct has a living holder who isn't barred from it.
- After a year, a `kill` or a `bar`, a title whose holder has died or been barred has gone to the
  living, unbarred claimant who comes before all the others, or is recorded as extinct if there's
  none. Nothing else about the titles changes, except that `bar` records its bar.
- No call but those three and `grant` changes an existing title.
- `line_of_succession` is every living claimant but the title's present holder and the barred, in
  the declared order. An extinct title has no line.
- A bar is never lifted, and nobody who is barred becomes the title's holder again.
- A new title follows the customs' succession, unless it's given its own.

**Your own changes**
- `add_founder` and `add_partnership` are refused just when the customs forbid them, or when they
  name someone who's dead or a birth that's still to come. `add_title` is refused just when the
  holder is dead.
- An accepted founder is recorded with the sex, year of birth and parents that you gave. An accepted
  partnership makes the two each other's `partner` from that year, and puts them in one household.
- `kill`, `separate`, `adopt`, `bar`, `grant`, `hold_back` and `release` are refused just in the
  cases that their table gives. Which reason they give is only tested.
- After `kill`, those you named are dead, and nobody else has died. `separate` records that one
  partnership as separated in this year, and changes no other.
- `adopt` records that couple as the person's adopters, in this year. It adopts and renames nobody
  else, and changes no partnership or title. The person's own surname, and who moves, are only
  tested.
- After `adopt`, any two people are as closely kin by birth as they were. That `relation` still
  reports that kinship is only tested.
- Everyone who was in a title's line before `adopt` is still in it, though perhaps further down.
- `bar` and `grant` change nothing but their title. A grant adds the one tenure, marked as granted.
- `hold_back` and `release` change nothing but whether that person is held. Nothing else ends a hold
  but a death.
- No year begins or separates a partnership of anyone who is held back.
- No call but `advance` changes the year.
- If any of these calls or `set_rates` is refused, the population is exactly as it was.

**The past**
- No call changes a person's sex, year of birth, parents, given name or surname at birth, or who was
  in a partnership and when it began.
- A death, an adoption or the end of a partnership is never changed once it's recorded.
- A title keeps its past holders, and a household every head whom you could once read in its list.
- An extinct title stays extinct, and a household that has ended stays ended.

The compiler also checks that the calls which make or change a population use no clock, no files and
no random numbers but yours.

### Where the proofs stop
- They're about calls that return. Indexes and arithmetic are checked at run time, so an id from
  another population panics or finds the wrong person. That no other call panics is only tested.
- The rules on births and partners hold because each birth, adoption and partnership is checked as
  it's recorded. What's proved is that those checks are enough, and that no other change undoes
  them. If `advance` ever proposed one that failed its check, it would panic.
- They're about the population's records. That `people()`, `person`, `titles()` and the like
  hand those back is only tested.
- They don't say that anything has to happen in a year, and say little of which household someone
  lives in.
- Kinship goes by the recorded parents. That `advance` gives each newborn theirs is only tested.

## What's only tested

Whole histories are grown under generated customs, including extreme numbers and years, while
founders, partnerships and titles are added, the rates change, and the user kills, separates,
adopts, bars, grants and holds back. Those check the main rules above against plain models, and also
that:
- Partners go on living together.
- Whoever is listed as taking over a household during `advance` still heads it at the year's end,
  unless they died, or are an adult who began or ended a partnership. So a child who was left
  behind, and got a new home in that year, isn't listed.
- The ages, age gaps and waiting times for adoptions, and for the partnerships that `advance` makes,
  are kept.
- Chance adopts only orphaned minors who have had no partner or child. Where it's certain, it leaves
  none whom some couple may adopt.
- `add_partnership` and `separate` move just the young children who belong with a partner who
  moves.
- `adopt` moves a minor who has had no partner or child in with the couple, and moves nobody else.
- A year's events are just what changed in it, in the order of its stages, and `advance` gives no
  woman two children in a year.
- `kill` and `bar` return just what they caused, in a year's order. `kill` lists none of its dead as
  a new head, and moves just the children whom it left with no adult and who have a relative.
- `relation` finds a shortest way between two people, and no equally short one crosses fewer
  separations. It also finds their nearest kinship by birth, and tells half kin from full.
- What `describe` says of each person's sex, adoption and death agrees with their record. A
  descendant through an adoption is "adopted" just when their own adoption lies on a shortest way
  down to them.

Under generated death rates, outsiders come at just the ages that the customs and rates allow.

Large samples test that births, deaths, seeking, separations, outsiders, adoptions and namesakes
come at the given chances, and that partners, adopters, names and outsiders' ages are picked evenly.

Examples test that the same numbers give the same history, and that `kill` and `separate` leave the
same people, homes and titles as chance would. They also cover names, where people live,
who heads a household, who takes a child in, which rates and customs are refused, and the English of
`describe`. test/readme.sh runs the example at the top of this page, and compares what it prints.
The other scripts in test/ time close kin after 100 and 1,000 years, and years and deaths in small
and huge households.
