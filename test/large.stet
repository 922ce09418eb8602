// Sweeps a million accounts against 100,000 blocked pairs, which would never finish if the work
// grew with their product. The accounts spell their entities as a bank's file might.
import sweeps { AccountId, Entity, Header, Participant, Pool }

const account_count = 1_000_000
const entity_count = 200_000

fn main() {
  var pool = Pool(Header { id: "HQ", entity: "Parent", balance: 0 })
  for n in 0..entity_count by 2 { pool.block("Parent", Entity("entity {n}")) }
  for n in 0..account_count {
    entity = Entity("ENTITY {n % entity_count}".pad_end(35))
    pool.add(AccountId("account {n}"), Participant { entity, balance: 350, rule: :threshold(100) })
  }

  plan = pool.sweep()
  half = account_count / 2
  if plan.instructions.size != half or plan.held_back.size != half {
    panic("every other account should be held back")
  }

  if plan.balances["HQ"] != half * 250 { panic("the header should get 250 from each of the rest") }
}
