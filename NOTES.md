# Notes

## Open questions
- The spec doesn't say who may be partners. Here a partnership is one woman and one man, each with
  one partner at a time, and children are born only to partners. Should customs offer more?
- It doesn't say how kinship is measured. Here it's the civil degree, and a person's own ancestor is
  forbidden whatever the customs say.
- It doesn't say who is in a title's "declared order". Here it's the descendants of the first
  holder, ranked by a rule that the user declares.

## Rules that must always hold
1. Nobody is their own ancestor, by birth or by adoption.
2. Every child is born to living parents of the ages that the customs allow.
3. No partners are closer kin than the customs permit, even after later adoptions.
4. Nobody has two partners at once, or a partner who is dead.
5. A vacant title goes to the first living person in the declared order, or is recorded as extinct.
6. Every living person is in exactly one household, and the dead are in none.
7. The same founders, rates, customs and random numbers give the same history.
