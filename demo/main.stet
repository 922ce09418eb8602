// One evening for a small group. Amounts are in cents.
import sweeps { Header, Participant, Pool }

fn main() {
  var pool = Pool(Header { id: "HQ", entity: "Acme Holdings", balance: 1_000_000 })
  pool.add("SALES", Participant { entity: "Acme DE", balance: 425_050, rule: :zero_balance })
  pool.add("PAYROLL", Participant { entity: "Acme FR", balance: -30_000, rule: :threshold(50_000) })
  pool.add("CLIENTS", Participant { entity: "Acme Trust", balance: 90_000, rule: :zero_balance })
  pool.block("Acme Holdings", "Acme Trust")

  plan = pool.sweep()
  for instruction in plan.instructions {
    Console.print("pay {instruction.amount} from {instruction.from} to {instruction.to}")
  }

  for id, held in plan.held_back {
    Console.print("held back {held.instruction.amount} for {id}: {held.reason}")
  }

  for id, balance in plan.balances { Console.print("{id} ends at {balance}") }
}
