// Entities whose names are blank, as an importer sees them.
import sweeps { AccountId, BlankInPair, Entity, Header, HeldBack, Instruction, Participant, Pool }

fn headed_by(entity: Entity) -> Pool { Pool(Header { id: "HQ", entity, balance: 1_000 }) }

fn zeroed(entity: Entity, balance: Int) -> Participant {
  Participant { entity, balance, rule: :zero_balance }
}

test "an account whose entity is missing isn't swept past the list" {
  var pool = headed_by("HQ")
  pool.block("HQ", "T")
  expect pool.add("A", zeroed("", 900)) fails :blank_entity("A")
  expect pool.add("A", zeroed(" \t\r\n", 900)) fails :blank_entity("A")
  expect pool.add("A", zeroed("", 900), parent: "NOWHERE") fails :unknown_parent("A")
  expect pool.participants.is_empty() and pool.sweep().instructions.is_empty()

  pool.add("A", zeroed(" t ", 900))
  instruction = Instruction { from: "A", to: "HQ", amount: 900 }
  expect pool.sweep().held_back.values() == [HeldBack { instruction, reason: :blocked_pair }]
  expect pool.add("A", zeroed("", 900)) fails :duplicate("A")
}

test "a blank entity is an account's last fault, and leaves no trace under a sub-header" {
  var pool = headed_by("HQ")
  pool.add("L1", zeroed("DE", 1))
  for level in 2..=10 {
    pool.add(AccountId("L{level}"), zeroed("DE", 1), parent: AccountId("L{level - 1}"))
  }

  before = pool
  expect pool.add("A", zeroed("", Int.min_value())) fails :sweep_too_large("A")
  expect pool.add("A", zeroed("", 1), parent: "L10") fails :too_deep("A")
  expect pool.add("A", zeroed("", 1), parent: "L9") fails :blank_entity("A")
  expect pool == before
}

test "a header or a pair with a blank name is refused" {
  expect headed_by(each("", "  ")) fails :blank_entity("HQ")

  var pool = headed_by("HQ")
  expect pool.block("", "HQ") fails BlankInPair { first: "", second: "HQ" }
  expect pool.block("HQ", "\t") fails BlankInPair { first: "HQ", second: "\t" }
  expect pool.blocked_pairs.is_empty()

  pool.add("B", zeroed("-", 10))
  expect pool.sweep().instructions == [Instruction { from: "B", to: "HQ", amount: 10 }]
}

fn is_refused(entity: Entity) -> Bool {
  _ = headed_by(entity) catch :blank_entity(_) { return true }
  false
}

// This reaches the form feed, the byte order mark, and each of Unicode's other spaces.
test "just four characters are blank" {
  characters = List.filled_by(0x10000, code => u32(code)).filter_map(code => Char.of(code))
  expect characters.filter(each => is_refused(Entity("{each}"))) == ['\t', '\n', '\r', ' ']
}

test "an id isn't a name, so it may be blank" {
  var pool = headed_by("HQ")
  pool.add("", zeroed("DE", 10))
  expect pool.sweep().instructions == [Instruction { from: "", to: "HQ", amount: 10 }]
}
