// Entities whose names are blank, as an importer sees them.
import sweeps { Entity, Header, Participant, Pool }

fn headed_by(entity: Entity) -> Pool { Pool(Header { id: "HQ", entity, balance: 1_000 }) }

fn zeroed(entity: Entity, balance: Int) -> Participant {
  Participant { entity, balance, rule: :zero_balance }
}

test "an account whose entity is missing isn't swept past the list" {
  var pool = headed_by("HQ")
  pool.block("HQ", "T")
  pool.add("A", zeroed("", 900)) catch _ {}
  expect pool.sweep().instructions.is_empty()
}
