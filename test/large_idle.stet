// Sweeps a million accounts over ten levels, all under short sub-headers, and saves the plan. In
// half of the branches an account at level 3 is idle, so the payments under it are held back.
import json
import sweeps { AccountId, Entity, Header, Participant, Plan, Pool, Rule }

const level_size = 100_000

fn id_at(level: Int, n: Int) -> AccountId {
  if level == 0 { "HQ" } else { AccountId("account {level} {n}") }
}

fn main() {
  var pool = Pool(Header { id: "HQ", entity: "Parent", balance: 0 })
  pool.set_minimum_transfer(50)
  pool.block("Parent", "Trust")
  for level in 1..=10 {
    for n in 0..level_size {
      entity: Entity = if level == 1 { "Trust" } else { "Sub" }
      rule: Rule = if level == 3 and n % 2 == 0 { :threshold(40) } else { :zero_balance }
      participant = Participant { entity, balance: if level == 1 { -1 } else { 1 }, rule }
      pool.add(id_at(level, n), participant, parent: id_at(level - 1, n))
    }
  }

  plan = pool.sweep()
  half = level_size / 2
  if plan.instructions.size != 9 * half + half {
    panic("a branch should collect nine payments, or just one if it has an idle account")
  }

  if plan.held_back.count((_, held) => held.reason == :below_minimum) != 8 * half {
    panic("each idle account's sweep, and the seven under it, should be held back")
  }

  if json.decode<Plan>(json.encode(plan)) != plan { panic("the plan should read back") }
}
