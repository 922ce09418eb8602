# Notes

## Open questions
None.

## Rules that must always hold
1. No money appears or vanishes: the total after the sweeps is the total before, to the cent.
2. Unless I opt out, no participant ends negative.
3. Unless I opt out, no instruction joins a blocked pair, in either direction, however either name is spaced and whichever of its letters A to Z are capitals. A pair that I've blocked stays blocked.
4. A participant whose sweep wasn't held back ends at exactly zero, or exactly its target.
5. Paying the instructions leaves exactly the balances that I was shown.
6. Every sweep that's held back is listed with a true reason, and moves nothing.
7. The option lifts only the default that I name, and I can ban it. Once I have, no other call lifts one.
8. A refusal for overdrafts names every account that would end negative, and no other.
9. Changing only the spacing of entity names, or the case of A to Z in them, never changes the plan or the refusal.
10. A sweep is held back as blocked only if its two entities, by README.md's rule for names, are a pair on my list.

## Other rules
- The header isn't a participant. It carries the group's net debt, with no limit of its own.
- Cash that has reached the header is the header's, so a pair that doesn't name the header's entity holds nothing back.
- A held-back sweep is listed as an ordinary `Instruction`, so that I can pay it by hand once it's approved.
- Only the header's final balance has to fit in 64 bits. A pool isn't refused for its running balance.
- A pool that has an uncovered overdraft is refused for that, even if the header's balance wouldn't fit either.
- A sweep that's both blocked and aimed below zero is listed once, as blocked.
- A pair that names one entity twice, even in two spellings, blocks sweeps between that entity's own accounts.
- A blocked pair may name entities that have no account in the pool, so one list can serve a whole group.
