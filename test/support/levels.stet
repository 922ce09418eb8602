// Fills a pool with a million accounts over ten levels, for the large scripts.
import sweeps { AccountId, Participant, Pool }

pub const level_size = 100_000

// With this stride, an account's parent is far from its neighbors' parents in memory. It has no
// factor in common with `level_size`, so no two accounts share a parent, and it's odd, so an
// account's number is odd or even just as its parent's is.
pub const scattering_stride = 7_919

// Numbers each level's accounts from 0. Account n goes under account n × `stride` of the level
// above, wrapping round at its end.
pub fn add_ten_levels(edit pool: Pool, stride: Int, participant_at: fn(Int, Int) -> Participant) {
  for level in 1..=10 {
    for n in 0..level_size {
      parent = id_at(level - 1, n * stride % level_size)
      pool.add(id_at(level, n), participant_at(level, n), parent)
    }
  }
}

fn id_at(level: Int, n: Int) -> AccountId {
  if level == 0 { "HQ" } else { AccountId("account {level} {n}") }
}
