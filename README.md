# sweeps
A Stet package that turns a cash pool's end-of-day balances into zero-balance and threshold sweeps. It returns the instructions, the balances that they leave, and every sweep that it held back, with the reason. By default, no participant ends negative, and no instruction joins a blocked pair of legal entities.

## Using it
In your project, run `stet add DIR treasury/sweeps`, where DIR is this folder. The package only computes, so it needs no grants.

```stet
import treasury/sweeps { Header, Participant, Pool }

fn main() {
  var pool = Pool(Header { id: "HQ", entity: "Acme Holdings", balance: 1_000_000 })
  pool.add("SALES", Participant { entity: "Acme DE", balance: 425_050, rule: :zero_balance })
  pool.add("PAYROLL", Participant { entity: "Acme FR", balance: -30_000, rule: :threshold(50_000) })
  pool.add("CLIENTS", Participant { entity: "Acme Trust", balance: 90_000, rule: :zero_balance })
  pool.block("Acme Holdings", "Acme Trust")

  plan = pool.sweep()
  for instruction in plan.instructions {
    Console.print("pay {instruction.amount} from {instruction.from} to {instruction.to}")
  }

  for id, held in plan.held_back {
    Console.print("held back {held.instruction.amount} for {id}: {held.reason}")
  }

  for id, balance in plan.balances { Console.print("{id} ends at {balance}") }
}
```

That's demo/main.stet, and it prints:

    pay 425050 from SALES to HQ
    pay 80000 from HQ to PAYROLL
    held back 90000 for CLIENTS: the two entities are a blocked pair
    SALES ends at 0
    PAYROLL ends at 50000
    CLIENTS ends at 90000
    HQ ends at 1345050

| Call | What it does | It fails with |
|-|-|-|
| `Pool(header)` | Starts a pool. The header may end negative | |
| `pool.add(id, participant)` | Adds an account, whose rule is `:zero_balance` or `:threshold(target)` | `:duplicate(id)`, or `:sweep_too_large(id)` if its sweep doesn't fit in an Int |
| `pool.block(first, second)` | Bars sweeps between two entities, in both directions | |
| `pool.sweep()` | Returns the plan | `:overdrawn(ids)`, or `:header_out_of_range` if the header's new balance doesn't fit in an Int |

- Amounts are Ints, in the minor units of one currency. Use a pool for each currency.
- Account ids are compared exactly. Entities are compared as the next section says.
- Instructions that pay the header come first, and then those that it pays, each in the order that the accounts were added. An account gets at most one, and none if it's at its target.
- A sweep is held back whole, as `:blocked_pair` or `:target_below_zero`.
- If a participant starts negative and no permitted sweep covers it, there's no plan, and `:overdrawn` names every such account. Leave those out of the pool, or opt out.

## Naming entities
Two names are the same entity if they're equal once every space, tab, carriage return and line feed is left out, and the letters A to Z are read as a to z. So a pair that names "Acme Trust" also blocks "ACME TRUST " and "AcmeTrust". That goes for the header's entity, each participant's and both names of a pair, whether you block it before or after you add the account.

**Nothing else is ignored.** Punctuation, extra words, other kinds of space (such as a no-break space), accents and the case of other letters all make a different entity, which is swept with no warning. "Acme Trust" doesn't block "Acme-Trust" or "Acme Trust Ltd", and "Société" doesn't block "SOCIÉTÉ". **So use company codes in place of names,** both for your accounts and on your list.

Two real entities whose names differ only in spacing, or in the case of A to Z, are taken for one. That can only bar more sweeps, and you're told of those.

A pool gives every name back as you spelled it. `==` on an `Entity`, and `pool.blocked_pairs.has`, compare those spellings exactly, so they don't tell you whether a sweep is blocked.

## Opting out
To lift a default, import `OptOut` too, and set `allow_negative`, `allow_blocked_pairs` or both:

```stet
plan = pool.sweep_with_opt_out(OptOut { allow_negative: true })
```

To ban that call from your program, put this in its package.stet. `nobody may use other opt-outs` bans it too.

    limits
      nobody may use treasury/sweeps.Pool.sweep_with_opt_out

If you keep sweeps.stet among your own source, as a plain module or a trusted folder, `other opt-outs` doesn't cover it. Ban it by name, with the module's path in place of `treasury/sweeps`.

## What's proved
For every pool, with or without the opt-out:
- The total of all balances after the sweeps equals the total before.
- No participant ends negative unless you set `allow_negative`, and no instruction joins a blocked pair unless you set `allow_blocked_pairs`.
- A sweep is held back as blocked only if its two entities are a pair on your list. Here and above, names are matched just as "Naming entities" says.
- Changing only the spacing of entities' names, or the case of A to Z in them, changes no instruction, balance, held-back sweep or refusal.
- A participant that isn't listed as held back ends at exactly zero, or exactly its target.
- Each instruction moves a positive amount between the header and a participant, and paying them all leaves exactly the plan's balances.
- A sweep that's held back is the one that the rule called for. Its reason is true and wasn't lifted, and that participant's balance is unchanged. If both reasons apply, it's listed as blocked.
- No instruction names a participant that's held back or already at its target, and exactly one names each of the others.
- Instructions that pay the header come before those that it pays, each in the order that the accounts were added.
- A pool is refused only if a participant would end negative against the default, or the header's balance wouldn't fit. If both apply, it's refused as `:overdrawn`.
- `:overdrawn` names exactly the participants that would end negative, once each and in the order that they were added. Each of them starts negative.
- `add` and `block` record what they're given and change nothing else. `add` refuses just a duplicate or a sweep that's too large, and says which, and for what account.
- No method that edits a pool takes back a blocked pair or changes an account's entity, and your program can't edit its fields.
- Every call ends, and none panics.

The compiler also checks that the package's planner can be reached only through `sweep` and `sweep_with_opt_out`, and, when test/routes.sh runs, that no other call in the package leads to either of them. So once the opt-out is banned, only `sweep` runs the planner, and only on the pool that you give it.

## Where the proofs stop
- They're about the plan as it's returned. A `Plan` is plain data, so neither they nor the ban stop your program from editing one, or from paying a held-back instruction.
- They take the balances, entities and pairs as you give them. A pair doesn't block an account whose entity differs from it by more than spacing and the case of A to Z.
- A pair is tested against the two ends of each instruction, so cash can pass between two blocked participants by way of the header.
- Only the header's final balance is known to fit in an Int. Its running balance, partway through the instructions, may not.
- They say nothing about time, or running out of memory.

Nothing above rests on a check at run time.

## What's only tested
- The wording of the messages.
- That leaving out the overdrawn accounts gets a plan, on pools whose amounts are too small to put the header out of range.
- That each ban stops an importer's build from calling `sweep_with_opt_out`, and still lets it call `sweep` (test/ban.sh).
- That a program can make every call, and ban the opt-out by name, whether it holds this as a package, a folder or a plain module (test/import.sh).
- Size: test/large.stet fills and sweeps a pool of a million accounts and 100,000 blocked pairs, with the accounts' entities padded and in capitals, which took 0.9 s and 365 MB.

tests/model.tests also compares whole plans with a plain model, on generated pools and spellings.
