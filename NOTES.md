# Notes

## Open questions
1. **What if a participant is overdrawn and its sweep is held back?** SPEC.md says that no participant ends negative, but a blocked pair or a target below zero can stop the sweep that would have covered it. No plan keeps both promises, so the whole build is refused, and the refusal names every such account. The caller can leave those accounts out or use the option. The other reading, that a sweep only mustn't *cause* an overdraft, would return a plan and leave them negative.
2. **May the header go negative?** Yes. It has no rule, so it isn't taken to be a participant, and it carries the group's net debt with no limit.
3. **Does a blocked pair cover money that passes through the header?** No. A pair is tested against the two ends of each instruction. If A and B are blocked, but neither is blocked with the header's entity, A can be swept and B funded on the same evening.
4. **Should a target below zero be swept as far as zero?** No. The sweep is held back whole, since zero isn't what the rule asked for.
5. **Should a held-back sweep be harder to pay by mistake?** It's listed as an ordinary `Instruction`, so a caller can pass it to the code that pays, even with the option banned. The alternative is to list just its amount and reason, which breaks callers that read `held.instruction`, and still can't stop one that means to pay it.
6. **Must the header's balance fit in 64 bits after each instruction?** No, only after the last. A header at the largest Int that collects 1 and then pays 1 gets a plan, and a ledger that pays it in order overflows on the first instruction. The alternative is to refuse such a pool as `:header_out_of_range`. It takes over 9 × 10¹⁸ minor units.

## Rules that must always hold
1. No money appears or vanishes: the total after the sweeps is the total before, to the cent.
2. Unless I opt out, no participant ends negative.
3. Unless I opt out, no instruction joins a blocked pair, in either direction, however either name is spaced and whichever of its letters A to Z are capitals. A pair that I've blocked stays blocked.
4. A participant whose sweep wasn't held back ends at exactly zero, or exactly its target.
5. Paying the instructions leaves exactly the balances that I was shown.
6. Every sweep that's held back is listed with a true reason, and moves nothing.
7. The option lifts only the default that I name, and I can ban it. Once I have, no other call lifts one.
8. A refusal for overdrafts names every account that would end negative, and no other.
9. Changing only the spacing of entity names, or the case of A to Z in them, never changes the plan or the refusal.
10. A sweep is held back as blocked only if its two entities, by README.md's rule for names, are a pair on my list.

## Other rules
- A pool that has an uncovered overdraft is refused for that, even if the header's balance wouldn't fit either.
- A sweep that's both blocked and aimed below zero is listed once, as blocked.
- A pair that names one entity twice, even in two spellings, blocks sweeps between that entity's own accounts.
- A blocked pair may name entities that have no account in the pool, so one list can serve a whole group.
