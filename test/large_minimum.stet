// Sweeps a million accounts over ten levels, with a minimum that each one's own excess is below.
// Half of them are in branches that are short of cash, so the planner needs its second pass.
import sweeps { Entity, Header, Participant, Pool }
import ./support/levels { add_ten_levels, level_size, scattering_stride }

fn main() {
  var pool = Pool(Header { id: "HQ", entity: "Parent", balance: 0 })
  pool.set_minimum_transfer(50)
  for n in 0..level_size {
    pool.block(Entity("entity {n}"), if n % 2 == 0 { "Parent" } else { "Elsewhere" })
  }

  // Each account has one child, and n stays odd or even all the way down. An even account at level
  // 1 is blocked with the header, and needs all that the nine below it hold.
  add_ten_levels(edit pool, scattering_stride, (level, n) => {
    is_short = level == 1 and n % 2 == 0
    entity = Entity("ENTITY {if is_short { n } else { n | 1 }}".pad_end(35))
    Participant { entity, balance: if is_short { -90 } else { 10 }, rule: :zero_balance }
  })

  plan = pool.sweep()
  half = level_size / 2
  if plan.instructions.size != 9 * half { panic("each short branch should collect nine payments") }
  if plan.held_back.size != 10 * half
      or plan.held_back.any((_, held) => held.reason != :below_minimum) {
    panic("every sweep in the other branches should be held back as too small")
  }

  if plan.balances["HQ"] != 0 { panic("nothing should reach the header") }
}
