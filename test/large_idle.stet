// Sweeps a million accounts over ten levels, all under short sub-headers, and saves the plan. In
// half of the branches an account at level 3 is idle, so the payments under it are held back.
import json
import sweeps { Entity, Header, Participant, Plan, Pool, Rule }
import ./support/levels { add_ten_levels, level_size }

fn main() {
  var pool = Pool(Header { id: "HQ", entity: "Parent", balance: 0 })
  pool.set_minimum_transfer(50)
  pool.block("Parent", "Trust")
  add_ten_levels(edit pool, stride: 1, participant_at: (level, n) => {
    entity: Entity = if level == 1 { "Trust" } else { "Sub" }
    rule: Rule = if level == 3 and n % 2 == 0 { :threshold(40) } else { :zero_balance }
    Participant { entity, balance: if level == 1 { -1 } else { 1 }, rule }
  })

  plan = pool.sweep()
  half = level_size / 2
  if plan.instructions.size != 9 * half + half {
    panic("a branch should collect nine payments, or just one if it has an idle account")
  }

  if plan.held_back.count((_, held) => held.reason == :below_minimum) != 8 * half {
    panic("each idle account's sweep, and the seven under it, should be held back")
  }

  if json.decode<Plan>(json.encode(plan)) != plan { panic("the plan should read back") }
}
