# sweeps
A Stet package that turns a cash pool's end-of-day balances into zero-balance and threshold sweeps. It returns the instructions, the balances that they leave, and every sweep that it held back, with the reason. Accounts sweep with the header, or through sub-headers, and a minimum transfer skips the sweeps that aren't worth their fee. By default, no participant ends negative, and no account sweeps while its legal entity is blocked with that of an account above it.

## Using it
In your project, run `stet add DIR treasury/sweeps`, where DIR is this folder. The package only computes, so it needs no grants.

```stet
import treasury/sweeps { Header, Participant, Pool }

fn main() {
  var pool = Pool(Header { id: "HQ", entity: "Acme Holdings", balance: 1_000_000 })
  pool.add("SALES", Participant { entity: "Acme DE", balance: 425_050, rule: :zero_balance })
  pool.add("PAYROLL", Participant { entity: "Acme FR", balance: -30_000, rule: :threshold(50_000) })
  pool.add("CLIENTS", Participant { entity: "Acme Trust", balance: 90_000, rule: :zero_balance })
  pool.block("Acme Holdings", "Acme Trust")

  plan = pool.sweep()
  for instruction in plan.instructions {
    Console.print("pay {instruction.amount} from {instruction.from} to {instruction.to}")
  }

  for id, held in plan.held_back {
    Console.print("held back {held.instruction.amount} for {id}: {held.reason}")
  }

  for id, balance in plan.balances { Console.print("{id} ends at {balance}") }
}
```

That's demo/main.stet, and it prints:

    pay 425050 from SALES to HQ
    pay 80000 from HQ to PAYROLL
    held back 90000 for CLIENTS: the two entities are a blocked pair
    SALES ends at 0
    PAYROLL ends at 50000
    CLIENTS ends at 90000
    HQ ends at 1345050

| Call | What it does | It fails with |
|-|-|-|
| `Pool(header)` | Starts a pool. The header isn't a participant, and may end negative with no limit | `:blank_entity(id)`, with the header's id |
| `pool.add(id, participant)` | Adds an account, whose rule is `:zero_balance` or `:threshold(target)` | `:duplicate(id)`, `:sweep_too_large(id)` if the gap between its balance and its target doesn't fit in an Int, or `:blank_entity(id)` |
| `pool.add(id, participant, parent: other)` | Adds an account under the header or a participant | Those, with `:unknown_parent(id)`, or `:too_deep(id)` past level 10, coming before `:blank_entity(id)` |
| `pool.parent_of(id)` | Returns a participant's parent, and none for any other id | |
| `pool.block(first, second)` | Bars sweeps between two entities, in both directions | `BlankInPair { first, second }` |
| `pool.set_minimum_transfer(amount)` | Sets the minimum, which `pool.minimum_transfer` reads back | `NegativeMinimum { amount }` |
| `pool.sweep()` | Returns the plan | `:overdrawn(ids)`, or `:header_out_of_range` if the header's new balance, or a sub-header's new balance or sweep, doesn't fit in an Int |

- Amounts are Ints, in the minor units of one currency. Use a pool for each currency.
- Account ids are compared exactly. Entities are compared as the next section says.
- Pay the instructions in order. Payments to a parent come first, deepest level first, and then payments from one. Otherwise they follow the order that the accounts were added. An account sweeps with its parent once at most.
- If a participant would end negative, there's no plan, and `:overdrawn` names every such account. Leave those out of the pool, with any accounts under them, or opt out.

A sweep is held back whole, for the first of these that applies and isn't lifted:

| Reason | When | Lifted by |
|-|-|-|
| `:blocked_pair` | The account's entity is blocked with its parent's | `allow_blocked_pairs` |
| `:blocked_above(id)` | It's blocked with that of an account further up, whether or not that one sweeps. `id` is the nearest, and may be the header | `allow_blocked_pairs` |
| `:target_below_zero` | Its target is below zero | `allow_negative` |
| `:below_minimum` | Its amount is below the minimum transfer, and it isn't needed against an overdraft | Neither |

## Sub-headers
An account's parent is the header, unless you name a participant that's already in the pool. A participant with children is a sub-header. The header's children are at level 1, and level 10 is the deepest.

```stet
pool.add("DE", Participant { entity: "DE", balance: 50, rule: :zero_balance })
pool.add("SALES", Participant { entity: "DE", balance: 400, rule: :zero_balance }, parent: "DE")
pool.add("PAYROLL", Participant { entity: "DE", balance: -100, rule: :threshold(200) }, parent: "DE")
```

SALES pays DE 400, DE pays the header 150, and DE pays PAYROLL 300.

- A sub-header's sweep takes it to its target once its children's sweeps are paid, leaving out any that are held back. If that's nothing, it has no sweep.
- If its own sweep is held back, its children still sweep with it, and it ends with what they leave it. So it can be `:overdrawn` though it started in credit.
- A held-back sweep is an ordinary `Instruction`. If you pay it by hand once it's approved, the cash stops at the parent, since the parent's own sweep left it out.

## The minimum transfer
A pool has one minimum, for every level and both directions. It starts at 0, and you can set it at any time.

```stet
pool.set_minimum_transfer(50)
```

A sweep of 49 is then held back whole, and one of 50 is paid. No amount is rounded up. A sub-header's sweep leaves out its children's that are held back, and that amount is what's compared.

The minimum is only there to save fees, so it never gets a pool refused as `:overdrawn`. **Unless you set `allow_negative`, two kinds of sweep are paid in full though they're below it:**
- One whose account would end negative without it. An account at -10 with a target of 20 gets its 30.
- The payments to a parent that help a *short* sub-header, which is one that's blocked or has a target below zero, and would end negative with them held back. All of those are paid, even if fewer would do, since picking some would make the plan depend on the accounts' order.

A payment helps unless there's an *idle* account on its way up to that sub-header. An account is idle if it has no sweep paid in either direction, whether all the small payments under it are made or none. So a payment that only lessens what the sub-header pays down is made. But if MID has 60 and a target of 100, its child's 5 is held back, since MID's own sweep is too small to be paid either way.

With `allow_negative`, both kinds are held back too, and the account ends negative.

## Saving a plan
A `Plan` can be written as JSON, by itself or in a record of your own, and it reads back equal.

```stet
import json { Json }
import treasury/sweeps { Plan }

data Waiting is Json { approver: Text, plan: Plan }
```

`json.encode(waiting)` writes one, and `json.decode<Waiting>(saved)` reads it. A plan has this form, without the spacing:

```json
{
  "instructions": [{"from": "DE", "to": "HQ", "amount": 500}],
  "balances": {"DE": 0, "A": 70, "B": 80, "HQ": 1500},
  "held_back": {
    "A": {"instruction": {"from": "A", "to": "DE", "amount": 70}, "reason": {"blocked_above": "HQ"}},
    "B": {"instruction": {"from": "B", "to": "HQ", "amount": 80}, "reason": "blocked_pair"}
  }
}
```

The other two reasons are `"target_below_zero"` and `"below_minimum"`. Amounts are exact JSON numbers. Stet reads them all exactly, but JavaScript's `JSON.parse` and some other readers round those past 2⁵³.

## Naming entities
Two names are the same entity if they're equal once every space, tab, carriage return and line feed is left out, and the letters A to Z are read as a to z. So a pair that names "Acme Trust" also blocks "ACME TRUST " and "AcmeTrust". That goes for the header's entity, each participant's and both names of a pair, whether you block it before or after you add the account.

A name is blank if it's empty, or has only those four kinds of spacing. No list can be checked against one, so starting a pool, adding an account or blocking a pair with a blank name fails, and changes nothing. A placeholder such as "-" isn't blank.

**Nothing else is ignored.** Punctuation, extra words, other kinds of space (such as a no-break space), accents and the case of other letters all make a different entity, which is swept with no warning. "Acme Trust" doesn't block "Acme-Trust" or "Acme Trust Ltd", and "Société" doesn't block "SOCIÉTÉ". **So use company codes in place of names,** both for your accounts and on your list.

Two real entities whose names differ only in spacing, or in the case of A to Z, are taken for one. That can only bar more sweeps, and you're told of those.

A pool gives every name back as you spelled it. `==` on an `Entity`, and `pool.blocked_pairs.has`, compare those spellings exactly, so they don't tell you whether a sweep is blocked.

## Opting out
To lift a default, import `OptOut` too, and set `allow_negative`, `allow_blocked_pairs` or both:

```stet
plan = pool.sweep_with_opt_out(OptOut { allow_negative: true })
```

To ban that call from your program, put this in its package.stet:

    limits
      nobody may use treasury/sweeps.Pool.sweep_with_opt_out

That ban by name stops the call even if a `trusted` package makes it for you. `nobody may use other opt-outs` bans it too, along with every opt-out that no other line names.

**The bans have two limits, which this package can't remove:**

1. The ban on `other opt-outs` stops your own calls, but not those of a package that you've marked `trusted`. The ban by name, above, stops those.
2. A ban by name covers only the copy that it names, and a package can bring its own copy under another name. If that package is trusted, neither ban stops it. Give each copy a line of its own, as for one that's named bank/sweeps:

       limits
         nobody may use treasury/sweeps.Pool.sweep_with_opt_out
         nobody may use bank/sweeps.Pool.sweep_with_opt_out
         nobody may use other opt-outs

`stet needs -v` has an `opt-out` row for each copy whose opt-out your program reaches, so read it whenever you add or upgrade a package. The build refuses a line for a copy that you don't have.

A copy may also be a plain module or a trusted folder, among your own source or a package's. `other opt-outs` doesn't cover that, so ban it by the module's path. For cash.stet in the package acme/helper, that's `nobody may use acme/helper/cash.Pool.sweep_with_opt_out`. No ban can vouch for a copy that someone has edited.

## What's proved
These hold for every pool, with or without the opt-out. Entities are matched just as "Naming entities" says.

Money:
- The total of all balances after the sweeps equals the total before.
- Unless you set `allow_negative`, no participant ends negative, and paying the instructions in order never has one pay more than it holds at that moment.
- At every level, a participant that isn't listed as held back ends at exactly zero, or exactly its target.

Instructions:
- Each instruction moves a positive amount between a participant and its parent, and paying them all leaves exactly the plan's balances.
- Each participant sweeps with its parent exactly once, unless it's held back or is already at its target once its children's sweeps are paid. Then it doesn't sweep with its parent at all.
- Payments to a parent come first, deepest level first, and then payments from one. Otherwise they follow the order that the accounts were added.
- A held-back sweep is the one that would take its account from its final balance to its target. Its reason is the first that applies and wasn't lifted. `:blocked_above` names the nearest account that it's blocked with.

Blocked pairs:
- Unless you set `allow_blocked_pairs`, no instruction joins a blocked pair, and no account sweeps with its parent while its entity is blocked with that of any account above it.
- A sweep is held back as blocked only if your list pairs its account's entity with its parent's, or with that of the account above it that the reason names.
- Changing only the spacing of entities' names, or the case of A to Z in them, changes no instruction, balance, held-back sweep or refusal.

The minimum:
- A sweep is held back as `:below_minimum` only if its amount is below your minimum.
- A sweep below the minimum is paid only in the two cases that "The minimum transfer" gives. So a small payment to a parent is made only under a short sub-header, with no idle account on the way there.
- No payment that helps a short sub-header is held back as `:below_minimum`. Holding back the others overdraws no one: just those accounts are refused as `:overdrawn` that would be if every small payment to a parent were made.
- A minimum of 0 or 1 gives the same plan or refusal as having no minimum.
- Whatever the minimum, an account that's refused as `:overdrawn` would end negative with no minimum too.

Refusals:
- A pool is refused only if a participant would end negative without `allow_negative`, or a final balance or a sweep wouldn't fit in an Int. If both apply, it's refused as `:overdrawn`.
- `:overdrawn` names exactly the participants that would end negative, once each and in the order that they were added. Each of them starts negative or has children.

Saving:
- Any plan that's written as JSON reads back equal, with its instructions, balances and held-back sweeps in the same order.

The calls:
- `add` and `block` record what they're given and change nothing else, and `parent_of` reads the parent back.
- `add` refuses just a duplicate, a sweep that's too large, an unknown parent, a level past 10 or a blank entity. Its error names the account and the first of those faults, and the pool is left unchanged.
- No pool holds a header, a participant or a pair with a blank name for an entity. `Pool(header)` and `block` refuse just such a name, and `block` then leaves the pool unchanged.
- The minimum starts at 0. `set_minimum_transfer` refuses just an amount below zero, and then leaves the pool unchanged. Otherwise it changes the minimum and nothing else.
- No method that edits a pool takes back a blocked pair or changes an account's entity or parent, and your program can't edit its fields.
- Every call ends, and none panics.

The compiler also checks that the package has no way round a ban that names it. Only `sweep` and `sweep_with_opt_out` can work out a plan, and nothing else in the package calls either of them. That last part is checked when test/routes.sh runs.

## Where the proofs stop
- They're about the plan as it's returned. A `Plan` is plain data, so neither they nor the ban stop your program from editing one, or from paying a held-back instruction. Paying one from a sub-header to its child can overdraw the sub-header, since the plan didn't fund it.
- Reading a plan from JSON checks only its form, so it won't notice that someone has changed an amount.
- They take the balances, entities and pairs as you give them. A pair doesn't block an account whose entity differs from it by more than spacing and the case of A to Z.
- An account is only tested against those above it. So cash can pass between two blocked participants in different branches, by way of an account that's above both.
- Only final balances are known to fit in an Int. The header's or a sub-header's running balance, partway through the instructions, may not.
- They say nothing about time, or running out of memory.
- Your program doesn't inherit the proof that nothing panics. If it says `must not panic` and calls `sweep`, its release is refused. `must only panic explicitly` works.
- `stet add` exits with 3 and says "NOT READY" when you add a library that's built on this one, and lists this package's guards as unproved. The library is added all the same, and a program that uses it is released and works.

Nothing above rests on a check at run time.

## What's only tested
- The wording of the messages, and the form of a plan's JSON.
- That a plan reads back from inside a record of your own.
- That leaving out the overdrawn accounts, and those under them, gets a plan, on pools whose amounts are too small to go out of range.
- That each ban stops an importer's own code from calling `sweep_with_opt_out`, and still lets it call `sweep` (test/ban.sh).
- The bans' two limits, and that a ban by name stops a trusted package, whether that shares your copy or has its own as a package or a module (slow/trusted.sh, which you run by hand).
- That a program can make every call, and ban the opt-out by name, whether it holds this as a package, a folder or a plain module (test/import.sh).
- That a program that says `must terminate` is released, whichever calls it makes (test/terminate.sh).
- Size: test/large.stet fills and sweeps a pool of a million accounts and 100,000 blocked pairs, with the accounts' entities padded and in capitals, which took 0.6 s and 440 MB. test/large_nested.stet does that over ten levels, with every entity on the list, which took 1.6 s and 490 MB. test/large_minimum.stet adds a minimum, with half of the accounts under sub-headers that need their small payments, which took 1.8 s and 530 MB. test/large_idle.stet has an idle account in half of its short branches, and reads its plan back from JSON, which took no more than that.

tests/model.tests also compares whole plans with a plain model, on generated pools, levels, minimums and spellings.
