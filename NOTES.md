# Notes

## Open questions
1. **May holding back a small payment that doesn't help a short sub-header change whether the pool fits in 64 bits?** The ticket says that no refusal changes, but also that such a payment is never made (rule 18). They clash only where a sub-header's balance or sweep is near 9 × 10¹⁸, and that payment decides whether it fits. For now rule 18 wins, and the range is judged on the plan that's left. The other way is to make the payment there.

## Rules that must always hold
1. No money appears or vanishes: the total after the sweeps is the total before, to the cent.
2. Unless I opt out, no participant ends negative.
3. Unless I opt out, no instruction joins a blocked pair, in either direction, however either name is spaced and whichever of its letters A to Z are capitals. A pair that I've blocked stays blocked.
4. At every level, a participant whose own sweep wasn't held back ends at exactly zero, or exactly its target.
5. Paying the instructions leaves exactly the balances that I was shown.
6. Every sweep that's held back is listed with a true reason, and moves nothing.
7. The option lifts only the default that I name, and I can ban it by name, for each copy of this package that my program has. Once I have, no call of that copy lifts one, even from a package that I trust.
8. A refusal for overdrafts names every account that would end negative, and no other.
9. Changing only the spacing of entity names, or the case of A to Z in them, never changes the plan or the refusal.
10. A sweep is held back as blocked only if my list pairs its account's entity, by README.md's rule for names, with its parent's, or with that of the account above it that the reason names.
11. Unless I allow negative participants, paying the instructions in order never has a participant pay more than it holds at that moment.
12. Unless I allow blocked pairs, no account sweeps with its parent while its entity is blocked with that of any account above it.
13. An account sweeps only with its parent, and once at most. Its parent never changes.
14. A sweep is held back as below the minimum only if its amount is below my minimum.
15. With a minimum of 0 or 1, every pool gets the plan or refusal that the other rules alone give it.
16. The minimum never has an account refused as overdrawn that wouldn't be without it.
17. No pool ever holds an account or a pair with a blank name for an entity. A call that's refused for one changes nothing.
18. No small payment is made for a short sub-header by way of an account that has no sweep paid, with those payments or without them.
19. A plan that I write as JSON reads back equal, with its instructions in the same order.

## Other rules
- The header isn't a participant. It carries the group's net debt, with no limit of its own.
- Cash that has reached a sub-header or the header is that account's, so a pair between accounts in different branches holds nothing back.
- A held-back sweep is listed as an ordinary `Instruction`, so that I can pay it by hand once it's approved.
- The final balances of the header and each sub-header have to fit in 64 bits, and so does each sweep, held back or not. A pool isn't refused for a running balance.
- An account is refused when I add it if its own balance is too far from its target for 64 bits, even if children that I add later would bring its sweep within range.
- A pool that has an uncovered overdraft is refused for that, even if a balance or a sweep wouldn't fit either.
- A sub-header whose children leave it exactly at a target below zero has no sweep. It would still end negative, so the pool is refused as overdrawn unless I allow that.
- A sweep that's held back is listed once, for the first reason that isn't lifted: blocked with its parent, blocked further above, aimed below zero, or below the minimum.
- Unless I allow negative participants, a sweep below the minimum is paid in full if its account would otherwise end negative.
- The small payments that help a short sub-header are all made, even if fewer would do, since picking some would make the plan depend on the accounts' order. A sub-header is short if it's blocked or has a target below zero, and would end negative, against the default, with them held back.
- A sweep isn't paid below the minimum to keep a balance within 64 bits. The pool is refused as out of range.
- A pair that names one entity twice, even in two spellings, holds back each account of that entity that has another of them above it.
- Only an entity's name is refused for being blank. An account's id may be any text.
- A blocked pair may name entities that have no account in the pool, so one list can serve a whole group.
