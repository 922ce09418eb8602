# Reviews

## 2027-01-07, at a3aa360
I called the package from programs that import it, and tried:
- 60,000 random pools, by default and under each opt-out, against a separate model of README.md's rules. They had up to ten levels, amounts at the ends of 64 bits, odd spellings, refused accounts and changing minimums. Every plan, refusal and error agreed. That model pays every small payment to a parent in a short branch, as the package does, which is how bug 2 showed up.
- A million accounts, with equal amounts at three minimums, all under one short sub-header, all overdrawn, or with a million pairs, and also very long names. Each run took under 3 s, reading and printing included.
- Ways round the ban: a constant, a stored function, a type's `text`, a spec function, editing or rebuilding a pool's fields, JSON, and another folder or package. All were refused, but for bug 1.

I found no wrong total, no participant left negative by default, and no panic.

### Bugs
**1. With `nobody may use other opt-outs`, a trusted package can still sweep across a blocked pair.**
- Input: a package acme/helper imports treasury/sweeps, and has this function:

  ```stet
  pub fn evening(pool: Pool) -> Plan fails Refusal uses Pool.sweep_with_opt_out {
    pool.sweep_with_opt_out(OptOut { allow_blocked_pairs: true })
  }
  ```

  A program adds both packages, marks acme/helper `trusted`, and has `nobody may use other opt-outs` as its only limit. Its header HQ, of entity P, has 0. B, of entity F, has 20 and is zero-balance. P is blocked with F. It calls `helper.evening(pool)`.
- Right answer: the build is refused. README.md said that this line bans the call, except where sweeps.stet is among your own source. NOTES.md's rule 7 says that once it's banned, no other call lifts a default.
- What it did: `stet release` passed, though it listed the opt-out under Risks. The program's plan moved the 20 to HQ. The ban by name does refuse this program, and so does either ban if the helper isn't trusted. README.md now warns of it.

**2. A payment below the minimum is made though it does nothing for the sub-header that's short.** It only costs a fee.
- Input: HQ has 1,000, the minimum is 50, and there's no opt-out. TRUST, under HQ, has -10 and is blocked with HQ. Under TRUST, A has 10, and MID has 60 and a target of 100. Under MID, C has 5. All but MID are zero-balance.
- Right answer: the only instruction is 10 from A to TRUST. 5 from C to MID and 40 from TRUST to MID are held back as below the minimum. README.md and NOTES.md make an exception only for payments on their way up to the short sub-header. C's stops at MID, whose own sweep is held back with it or without it.
- What it did: it paid 5 from C to MID as well, and held back 35 from TRUST to MID. TRUST ends at 0 either way.

### For the owner to decide
I ran each of these. They follow README.md or NOTES.md, but could hurt a user.
1. **A shortfall of 1 can cost any number of fees** (NOTES.md's question 2). With a minimum of 50, a blocked sub-header at -1 with a million children of 1 each gets a million instructions, where one would do.
2. **Paying a held-back sweep by hand can overdraw a sub-header.** With a minimum of 50, DE has 0, and its child PAY has 160 and a target of 200. 40 from DE to PAY is held back, and nothing funds DE, so paying it leaves DE at -40.
3. **`allow_negative` leaves small overdrafts that the default covers** (see question 1). With a minimum of 50, an account at -1 gets its 1 by default, but stays at -1 with the opt-out, even if that was set for another account's sake.
4. **A character that can't be seen gets past a block, with no warning.** With "Acme Trust" blocked with the header's entity, an account is swept if its entity has a no-break space, or starts with a byte order mark, as a file's first field may. You've accepted this rule, but a byte order mark would defeat company codes too.
5. **Cash passes between blocked siblings by way of their parent.** A has 900, B has -900, and they're a blocked pair. A pays HQ 900, and HQ pays B 900. You've accepted this.
6. **A program that says `must not panic` can't be released if it calls `sweep`.** demo/main.stet with that line, importing treasury/sweeps, is refused because "`sweep` may panic", even after `stet prove deps`. The package's own release proves every guard, so this may be the toolchain's limit. `must only panic explicitly` works. README.md didn't give this gap, and now does.

Two more gaps need amounts near 9 × 10¹⁸, so I don't expect them to hurt: a running balance can pass 64 bits, and a minimum can get a pool refused as out of range.

## 2027-01-07, at 9b698b5
The code is as it was for the review above, so I looked where that one didn't. I tried:
- More ways round the ban: an alias, a distinct type, a trait, a port's provider, a task, an iterator, a parameter's default, a second program, a library, an export, and a second copy of the package. All were refused, but for the last.
- 200,000 random pools, by default. Adding the accounts in another order changed no balance or held-back sweep, scaling every amount scaled the balances, and sweeping the final balances again paid nothing.
- Each of the first 256 characters, at every place in a name of up to 140, in an optimized build. All matched as README.md says.
- The tests as JavaScript, as Wasm and optimized, and an importer's own tests and claims.
- A million accounts with dense pairs, pairs of one entity, 200-character names, or refused calls between the additions. Filling a pool and sweeping it twice took under 5 s when optimized, and under 11 s in a development build.
- The messages, with commas, quotes, line feeds and control characters in the ids.

I found no wrong plan and no panic.

### Bugs
**1. The ban by name misses a second copy of the package, which another package can bring with it.**
- Input: a package acme/helper adds this folder as `bank/sweeps`. Its `pub fn hq()` builds a pool whose header HQ, of entity P, has 0. B, of entity F, has 20 and is zero-balance, and P is blocked with F. It calls `sweep_with_opt_out` with `allow_blocked_pairs`, and returns HQ's final balance.

  A program adds this folder as `treasury/sweeps`, and then adds acme/helper, which brings bank/sweeps along. It marks the helper `trusted`, prints `helper.hq()`, and has both of README.md's bans:

      limits
        nobody may use treasury/sweeps.Pool.sweep_with_opt_out
        nobody may use other opt-outs

- Right answer: the build is refused. NOTES.md's rule 7 says that once the option is banned, no other call lifts a default. README.md gives the ban by name as the one that stops a trusted package, and has no exception for it.
- What it did: `stet release` passed, though it listed the opt-out under Risks. The program printed 20, so the money crossed the blocked pair.
- With only the ban by name, it also gets through if the helper is granted the opt-out in place of being trusted, or if the program adds and calls the second copy itself. `other opt-outs` stops those two. A line for `bank/sweeps` stops the trusted helper. This may be the toolchain's limit, since the two copies have the same hash but it tells them apart by name.

### For the owner to decide
I ran each of these, and none is in the list above.
1. **A minimum can cost more fees than having none.** HQ has 1,000. Nine sub-headers with 0 each form a chain below it, and under the last, A has 10 and B has -10. All are zero-balance. With no minimum there are 2 instructions. With a minimum of 50 there are 10, each for 10, since A's is held back and B is funded from HQ through every level. About 1 in 1,300 of my random plans grew. It bears on NOTES.md's question 1.
2. **One account that's given twice is swept twice if its id is spelled differently.** "A", "A " and "a", each at -100, get 100 each from HQ. README.md says that ids are compared exactly, but the same slips in an entity's name are forgiven.
3. **An account with a blank entity is swept with no warning.** With P blocked with T, an account whose entity is "", as a missing field would give, pays its 900 to a header of entity P.
4. **One target below zero can stop the whole pool, though the header has the cash.** HQ has 1,000,000. OD has -500 and a target of -100, and S has 500. There's no plan, even for S. It's the same if DE has 0 and a target of -1, and its child needs 100. `allow_negative` would lift the default for every account.
5. **A blocked sub-header still funds other entities' accounts under it.** TRUST has 900 and is blocked with HQ. OPS, of a third entity, is under it with -900. TRUST pays OPS all 900, and nothing is listed as held back.
6. **The header has no limit.** With 0 in HQ, a mistyped target of 5,000,000,000 is paid in full.
7. **A program that says `must terminate` can't be released if it calls `sweep`.** demo/main.stet with that line, importing treasury/sweeps, is refused at sweeps.stet:424, even after `stet prove deps`. README.md says that every call ends, and only gives this gap for `must not panic`.
8. **Adding a library that's built on this one looks like a failure.** For a helper that only calls `sweep`, `stet add` exits with 3 and "NOT READY". It lists sweeps.stet's guards as unproved, and says that the author has to fix them. A program that uses the helper is still released, and works. This and the last may be the toolchain's limits.
9. **An importer can't save a plan as JSON, or print it whole.** `Saved is json.Json`, on a record that holds a `Plan`, is refused because of `Reason`, which the importer can't mend. `"{plan}"` is refused too. So a plan that waits for approval has to be copied into the importer's own types.
