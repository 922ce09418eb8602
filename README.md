# sweeps
A group of companies keeps its cash in many bank accounts. Each evening its treasurer gathers that cash in one account, so that it earns interest or offsets debts there. This Stet package works out the payments that do that, from the end-of-day balances that you give it. It doesn't pay anything itself.

- A **pool** is a set of accounts, in one currency, whose cash is gathered together.
- The **header** is the account that gathers it. The pool's other accounts are its **participants**.
- Each participant has a **target**, which is the balance that it should end with. That's zero for a *zero-balance* account, and an amount that you choose for a *threshold* account.
- A **sweep** is the one payment that takes a participant to its target. The participant pays its excess to its **parent**, or the parent covers its shortfall. The parent is the header, unless you name another.
- Each account belongs to a legal **entity**. A **blocked pair** is two entities that mustn't sweep with each other.
- A **plan** is the package's answer. It has the **instructions**, which are the sweeps to pay, and the balances that they leave. It also lists each sweep that was **held back**, with the reason.

It's proved that no money appears or vanishes. Unless you opt out, it's also proved that no participant ends negative, and that no instruction joins a blocked pair. [What's proved](#whats-proved) and [What's only tested](#whats-only-tested) have the full lists.

## Your first evening
Make a program and add the package to it, where DIR is the path of this folder. The package only computes, so it needs no grants.

    stet new evening tool empty
    cd evening
    stet add DIR treasury/sweeps

Put this in src/main.stet. Amounts are Ints, in the currency's minor units, such as cents.

```stet
import treasury/sweeps { Header, Participant, Pool }

fn main() {
  var pool = Pool(Header { id: "HQ", entity: "Acme Holdings", balance: 1_000_000 })
  pool.add("SALES", Participant { entity: "Acme DE", balance: 425_050, rule: :zero_balance })
  pool.add("PAYROLL", Participant { entity: "Acme FR", balance: -30_000, rule: :threshold(50_000) })
  pool.add("CLIENTS", Participant { entity: "Acme Trust", balance: 90_000, rule: :zero_balance })
  pool.block("Acme Holdings", "Acme Trust")

  plan = pool.sweep()
  for instruction in plan.instructions {
    Console.print("pay {instruction.amount} from {instruction.from} to {instruction.to}")
  }

  for id, held in plan.held_back {
    Console.print("held back {held.instruction.amount} for {id}: {held.reason}")
  }

  for id, balance in plan.balances { Console.print("{id} ends at {balance}") }
}
```

Run it with `stet run`, and it prints:

    pay 425050 from SALES to HQ
    pay 80000 from HQ to PAYROLL
    held back 90000 for CLIENTS: the two entities are a blocked pair
    SALES ends at 0
    PAYROLL ends at 50000
    CLIENTS ends at 90000
    HQ ends at 1345050

## The calls
| Call | What it does | It fails with |
|-|-|-|
| `Pool(header)` | Starts a pool. The header may end negative, with no limit | `:blank_entity(id)`, with the header's id |
| `pool.add(id, participant)` | Adds an account, whose rule is `:zero_balance` or `:threshold(target)` | `:duplicate(id)`, `:sweep_too_large(id)` if the gap between its balance and its target doesn't fit in an Int, or `:blank_entity(id)` |
| `pool.add(id, participant, parent: other)` | Adds an account under the header or a participant | `:duplicate(id)`, `:sweep_too_large(id)`, `:unknown_parent(id)`, `:too_deep(id)` past level 10, or `:blank_entity(id)` |
| `pool.parent_of(id)` | Returns a participant's parent, and none for any other id | |
| `pool.block(first, second)` | Blocks a pair of entities, in both directions | `BlankInPair { first, second }` if either name is blank |
| `pool.set_minimum_transfer(amount)` | Sets the smallest sweep that's worth paying, which `pool.minimum_transfer` reads back | `NegativeMinimum { amount }` if it's below zero |
| `pool.sweep()` | Returns the plan | `:overdrawn(ids)`, or `:header_out_of_range` if the header's new balance, or a [sub-header](#sub-headers)'s new balance or sweep, doesn't fit in an Int |

Use a pool for each currency. Account ids are compared exactly, and entities as [Naming entities](#naming-entities) says.

## Reading the plan
**Pay the instructions in order.** Payments to a parent come first, starting with those furthest from the header, and then payments from a parent. Otherwise they follow the order that the accounts were added.

A sweep is held back whole, for the first of these reasons that applies and that you haven't [opted out](#opting-out) of:

| Reason | When | Lifted by |
|-|-|-|
| `:blocked_pair` | The account's entity is blocked with its parent's | `allow_blocked_pairs` |
| `:blocked_above(id)` | It's blocked with that of an account further up, whether or not that one sweeps. `id` is the nearest, and may be the header | `allow_blocked_pairs` |
| `:target_below_zero` | Its target is below zero | `allow_negative` |
| `:below_minimum` | Its amount is below the minimum transfer, and it isn't needed against an overdraft | Neither |

A held-back sweep is an ordinary `Instruction`, so you can pay it by hand once it's approved.

If a participant would end negative, there's no plan, and `:overdrawn` names every such account. Leave those out of the pool, with any accounts under them, or opt out.

## Naming entities
Two names are the same entity if they're equal once every space, tab, carriage return and line feed is left out, and the letters A to Z are read as a to z. So a pair that names "Acme Trust" also blocks "ACME TRUST " and "AcmeTrust". That goes for the header's entity, each participant's and both names of a pair, whether you block it before or after you add the account.

A name is blank if it's empty, or has only those four kinds of spacing. No list can be checked against one, so starting a pool, adding an account or blocking a pair with a blank name fails, and changes nothing. A placeholder such as "-" isn't blank.

**Nothing else is ignored.** Punctuation, extra words, other kinds of space (such as a no-break space), a byte order mark, accents and the case of other letters all make a different entity, which is swept with no warning. "Acme Trust" doesn't block "Acme-Trust" or "Acme Trust Ltd", and "Société" doesn't block "SOCIÉTÉ". **So use company codes in place of names,** both for your accounts and on your list. A file's first field may start with a byte order mark, even if it's a company code, so take that off as you read the file.

Two real entities whose names differ only in spacing, or in the case of A to Z, are taken for one. That can only block more sweeps, and you're told of those.

A pool gives every name back as you spelled it. `==` on an `Entity`, and `pool.blocked_pairs.has`, compare those spellings exactly, so they don't tell you whether a sweep is blocked.

## Sub-headers
A participant that's already in the pool can be the parent of others, which makes it a **sub-header**. The header's children are at level 1, and level 10 is the deepest.

```stet
pool.add("DE", Participant { entity: "DE", balance: 50, rule: :zero_balance })
pool.add("SALES", Participant { entity: "DE", balance: 400, rule: :zero_balance }, parent: "DE")
pool.add("PAYROLL", Participant { entity: "DE", balance: -100, rule: :threshold(200) }, parent: "DE")
```

SALES pays DE 400, DE pays the header 150, and DE pays PAYROLL 300.

- A sub-header's sweep takes it to its target once its children's sweeps are paid, leaving out any that are held back. If that's nothing, it has no sweep.
- If its own sweep is held back, its children still sweep with it, and it ends with what they leave it. So it can be `:overdrawn` though it started in credit.
- If you pay a held-back sweep by hand, the cash stops at the parent, since the parent's own sweep left it out.

## The minimum transfer
A bank charges for each payment, so a minimum transfer holds back the sweeps that aren't worth their fee. A pool has one minimum, for every level and both directions. It starts at 0, and you can set it at any time.

```stet
pool.set_minimum_transfer(50)
```

A sweep of 49 is then held back whole, and one of 50 is paid. No amount is rounded up. A sub-header's sweep leaves out its children's that are held back, and that amount is what's compared.

The minimum is only there to save fees, so it never gets a pool refused as `:overdrawn`. **Unless you set `allow_negative`, two kinds of sweep are paid in full though they're below it:**
- One whose account would end negative without it. An account at -10 with a target of 20 gets its 30.
- The payments to a parent that help a *short* sub-header, which is one that's blocked or has a target below zero, and would end negative with them held back. All of those are paid, even if fewer would do, since picking some would make the plan depend on the accounts' order.

A payment helps unless there's an *idle* account on its way up to that sub-header. An account is idle if it has no sweep paid in either direction, whether all the small payments under it are made or none. So a payment that only lessens what the sub-header pays down is made. But if MID has 60 and a target of 100, its child's 5 is held back, since MID's own sweep is too small to be paid either way.

With `allow_negative`, both kinds are held back too, and the account ends negative.

## Saving a plan
A `Plan` can be written as JSON, by itself or in a record of your own, and it reads back equal.

```stet
import json { Json }
import treasury/sweeps { Plan }

data Waiting is Json { approver: Text, plan: Plan }
```

`json.encode(waiting)` writes one, and `json.decode<Waiting>(saved)` reads it. A plan has this form, without the spacing:

```json
{
  "instructions": [{"from": "DE", "to": "HQ", "amount": 500}],
  "balances": {"DE": 0, "A": 70, "B": 80, "HQ": 1500},
  "held_back": {
    "A": {"instruction": {"from": "A", "to": "DE", "amount": 70}, "reason": {"blocked_above": "HQ"}},
    "B": {"instruction": {"from": "B", "to": "HQ", "amount": 80}, "reason": "blocked_pair"}
  }
}
```

The other two reasons are `"target_below_zero"` and `"below_minimum"`. Amounts are exact JSON numbers. Stet reads them all exactly, but JavaScript's `JSON.parse` and some other readers round those past 2⁵³.

## Opting out
By default, no participant ends negative and no sweep crosses a blocked pair. To lift one of those defaults or both, import `OptOut` too, and set `allow_negative` or `allow_blocked_pairs`:

```stet
plan = pool.sweep_with_opt_out(OptOut { allow_negative: true })
```

To ban that call from your program, put this in its package.stet. If that already has a `limits` block, as a new tool's does, add just the second line to it.

    limits
      nobody may use treasury/sweeps.Pool.sweep_with_opt_out

That ban by name stops the call even if a `trusted` package makes it for you. `nobody may use other opt-outs` bans it too, along with every opt-out that no other line names.

**The bans have two limits, which this package can't remove:**

1. The ban on `other opt-outs` stops your own calls, but not those of a package that you've marked `trusted`. The ban by name, above, stops those.
2. A ban by name covers only the copy that it names, and a package can bring its own copy under another name. If that package is trusted, neither ban stops it. Give each copy a line of its own, as for one that's named bank/sweeps:

       limits
         nobody may use treasury/sweeps.Pool.sweep_with_opt_out
         nobody may use bank/sweeps.Pool.sweep_with_opt_out
         nobody may use other opt-outs

`stet needs -v` has an `opt-out` row for each copy whose opt-out your program reaches, so read it whenever you add or upgrade a package. The build refuses a line for a copy that you don't have.

A copy may also be a plain module or a trusted folder, among your own source or a package's. It's then sweeps.stet with the folders planner/, spec/ and proofs/, which all make one module. `other opt-outs` doesn't cover that, so ban it by the module's path. For a copy that `stet rename` has made cash.stet, in the package acme/helper, that's `nobody may use acme/helper/cash.Pool.sweep_with_opt_out`. No ban can vouch for a copy that someone has edited.

## What's proved
These hold for every pool, with or without the opt-out, and none rests on a check at run time.

About the money:
- The total of all balances after the sweeps equals the total before.
- Unless you set `allow_negative`, no participant ends negative, and paying the instructions in order never has one pay more than it holds at that moment.
- At every level, a participant that isn't listed as held back ends at exactly its target.

About the plan:
- Each instruction moves a positive amount between a participant and its parent, and paying them all leaves exactly the plan's balances.
- Each participant sweeps with its parent exactly once, unless it's held back or is already at its target once its children's sweeps are paid. Then it doesn't sweep with its parent at all.
- The instructions' order, and each held-back sweep's reason, are as [Reading the plan](#reading-the-plan) says.
- A held-back sweep is the one that would take its account from its final balance to its target.
- Any plan that's written as JSON reads back equal, with its instructions, balances and held-back sweeps in the same order.

About blocked pairs, with entities matched just as [Naming entities](#naming-entities) says:
- Unless you set `allow_blocked_pairs`, no instruction joins a blocked pair, and no account sweeps with its parent while its entity is blocked with that of any account above it.
- Changing only the spacing of entities' names, or the case of A to Z in them, changes no instruction, balance, held-back sweep or refusal.

About the minimum:
- A sweep below the minimum is paid only in the two cases that [The minimum transfer](#the-minimum-transfer) gives, and no payment that helps a short sub-header is held back as `:below_minimum`.
- Unless you set `allow_negative`, just those accounts are refused as `:overdrawn` that would be if every small payment to a parent were made. Each of them would end negative with no minimum too.
- A minimum of 0 or 1 gives the same plan or refusal as having no minimum.

About refusals:
- A pool is refused only if a participant would end negative without `allow_negative`, or a final balance or a sweep wouldn't fit in an Int. If both apply, it's refused as `:overdrawn`.
- `:overdrawn` names exactly the participants that would end negative, once each and in the order that they were added. Each of them starts negative or has children.

About the calls:
- `Pool(header)`, `add`, `block` and `set_minimum_transfer` fail in just the cases that [The calls](#the-calls) gives, with the first fault that applies. A call that fails leaves the pool unchanged, and no pool holds a blank name for an entity.
- Otherwise they record what they're given and change nothing else. `parent_of` reads the parent back, and the minimum starts at 0.
- No method that edits a pool takes back a blocked pair or changes an account's entity or parent, and your program can't edit its fields.
- Every call ends, and none panics.

The compiler also checks that the package has no way round a ban that names it. Only `sweep` and `sweep_with_opt_out` can work out a plan, and nothing else in the package calls either of them. That last part is checked when test/routes.sh runs.

## Where the proofs stop
- They're about the plan as it's returned. A `Plan` is plain data, so neither they nor the ban stop your program from editing one, or from paying a held-back instruction. Paying one from a sub-header to its child can overdraw the sub-header, since the plan didn't fund it.
- Reading a plan from JSON checks only its form, so it won't notice that someone has changed an amount.
- They take the balances, entities and pairs as you give them. A pair doesn't block an account whose entity differs from it by more than spacing and the case of A to Z.
- An account is only tested against those above it. So cash can pass between two blocked participants in different branches, by way of an account that's above both.
- Only final balances are known to fit in an Int. The header's or a sub-header's running balance, partway through the instructions, may not.
- They say nothing about time, or running out of memory.
- Your program doesn't inherit the proof that nothing panics. If it says `must not panic` and calls `sweep`, its release is refused. `must only panic explicitly` works.
- `stet add` exits with 3 and says "NOT READY" when you add a library that's built on this one, and lists this package's guards as unproved. The library is added all the same, and a program that uses it is released and works.

## What's only tested
These have tests and no proof:
- The wording of the messages, and the form of a plan's JSON.
- That a plan reads back from inside a record of your own.
- That leaving out the overdrawn accounts, and those under them, gets a plan, on pools whose amounts are too small to go out of range.
- That each ban stops an importer's own code from calling `sweep_with_opt_out`, and still lets it call `sweep` (test/ban.sh).
- The bans' two limits, and that a ban by name stops a trusted package, whether that shares your copy or has its own as a package or a module (slow/trusted.sh, which you run by hand).
- That a program can make every call, and ban the opt-out by name, whether it holds this as a package, a folder or a plain module (test/import.sh).
- That a program that says `must terminate` is released, whichever calls it makes, and that the first example prints what's shown (test/terminate.sh).

tests/model.tests also compares whole plans with a plain model, on generated pools, levels, minimums and spellings.

Four scripts each fill and sweep a pool of a million accounts:

| Script | Its pool | It took |
|-|-|-|
| test/large.stet | It has 100,000 blocked pairs, and the accounts' entities are padded and in capitals | 0.6 s and 440 MB |
| test/large_nested.stet | It's the same over ten levels, with every entity on the list | 1.6 s and 490 MB |
| test/large_minimum.stet | It adds a minimum, and half of the accounts are under sub-headers that need their small payments | 1.8 s and 530 MB |
| test/large_idle.stet | Half of its short branches have an idle account, and its plan is read back from JSON | No more than that |

## Working on the package
| Where | What's there |
|-|-|
| sweeps.stet | Every type and call that importers use, with its claims |
| planner/ | The code that works out a plan. Start with worksheet.stet, which explains its words |
| spec/ | The terms that the claims are written in |
| proofs/ | The lemmas that those claims rest on, the rules about the minimum, and in found/, the proofs that Stet saved |
| laws/ | The proofs about spelling and about JSON, which proved.stet lists |
| sweeps.tests and tests/ | The tests, which share tests/helpers.tests |
| test/ and slow/ | The scripts, which share test/support/ |
| demo/main.stet | The first example, which `stet run demo/main.stet` runs from this folder |

To check a change, run `stet prove --thorough` and then `stet test --thorough --scripts`. NOTES.md has the rules that must always hold.
