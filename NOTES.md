# Notes
README.md explains the words that these rules use.

## Rules that must always hold
1. No money appears or vanishes: the total after the sweeps is the total before, to the cent.
2. Unless I allow negative participants, none ends negative, and paying the instructions in order never has one pay more than it holds at that moment.
3. Unless I allow blocked pairs, no account sweeps with its parent, in either direction, while my list pairs its entity with that of its parent or of any other account above it. No other sweep is held back as blocked, and a pair that I've blocked stays blocked.
4. Changing only the spacing of entity names, or the case of A to Z in them, never changes the plan or the refusal.
5. No pool ever holds a blank name for an entity. A call that's refused for one changes nothing.
6. An account sweeps only with its parent, and once at most. Its parent never changes.
7. At every level, a participant whose own sweep wasn't held back ends at exactly zero, or exactly its target.
8. Paying the instructions leaves exactly the balances that I was shown.
9. Every sweep that's held back moves nothing, and is listed with a true reason. So one that's listed as blocked is blocked with its parent or with the account that the reason names, and one that's listed as below the minimum is below it.
10. A refusal for overdrafts names every account that would end negative, and no other.
11. The minimum never has an account refused as overdrawn that wouldn't be without it, and a minimum of 0 or 1 is the same as none.
12. No small payment is made for a short sub-header by way of an idle account.
13. The option lifts only the default that I name, and I can ban it by name, for each copy of this package that my program has. Once I have, no call of that copy lifts one, even from a package that I trust.
14. A plan that I write as JSON reads back equal, with its instructions in the same order.

## Other rules
- A sweep has to fit in 64 bits even if it's held back.
- No sweep below the minimum is paid to keep a balance within 64 bits, and that includes a small payment that doesn't help a short sub-header. It's held back, and the range is judged on the plan that's left.
- An account is refused when I add it if its own balance is too far from its target for 64 bits, even if children that I add later would bring its sweep within range.
- A sub-header whose children leave it exactly at a target below zero has no sweep. It would still end negative, so the pool is refused as overdrawn unless I allow that.
- A pair that names one entity twice, even in two spellings, holds back each account of that entity that has another of them above it.
- A blocked pair may name entities that have no account in the pool, so one list can serve a whole group.
- Only an entity's name is refused for being blank. An account's id may be any text.
