// Sweeps a million accounts over ten levels against 100,000 blocked pairs. Every entity is on the
// list, so each account is tested against all those above it, and parents are scattered in memory.
import sweeps { Entity, Header, Participant, Pool }
import ./support/levels { add_ten_levels, level_size, scattering_stride }

fn main() {
  var pool = Pool(Header { id: "HQ", entity: "Parent", balance: 0 })
  for n in 0..level_size {
    pool.block(Entity("entity {n}"), if n % 2 == 0 { "Parent" } else { "Elsewhere" })
  }

  // Each account has one child. Only at level 10 are half of the entities blocked with the
  // header's.
  add_ten_levels(edit pool, scattering_stride, (level, n) => {
    entity = Entity("ENTITY {if level == 10 { n } else { n | 1 }}".pad_end(35))
    Participant { entity, balance: 350, rule: :threshold(100) }
  })

  plan = pool.sweep()
  held_count = level_size / 2
  swept_count = 10 * level_size - held_count
  if plan.instructions.size != swept_count or plan.held_back.size != held_count {
    panic("every other account at level 10 should be held back")
  }

  if plan.held_back.any((_, held) => held.reason != :blocked_above("HQ")) {
    panic("each reason should name the header")
  }

  if plan.balances["HQ"] != swept_count * 250 {
    panic("the header should get 250 from each of the rest")
  }
}
