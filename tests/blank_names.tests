// Entities whose names are blank, as an importer sees them.
import sweeps { BlankInPair, Entity }
import ./helpers { basic_characters, headquarters, held, level, pay, zeroed }

test "an account whose entity is missing isn't swept past the list" {
  var pool = headquarters()
  pool.block("HQ", "T")
  expect pool.add("A", zeroed(900, "")) fails :blank_entity("A")
  expect pool.add("A", zeroed(900, " \t\r\n")) fails :blank_entity("A")
  expect pool.add("A", zeroed(900, ""), parent: "NOWHERE") fails :unknown_parent("A")
  expect pool.participants.is_empty() and pool.sweep().instructions.is_empty()

  pool.add("A", zeroed(900, " t "))
  expect pool.sweep().held_back.values() == [held(900, "A", "HQ", :blocked_pair)]
  expect pool.add("A", zeroed(900, "")) fails :duplicate("A")
}

test "a blank entity is an account's last fault, and leaves no trace under a sub-header" {
  var pool = headquarters()
  pool.add("L1", zeroed(1, "DE"))
  for number in 2..=10 {
    pool.add(level(number), zeroed(1, "DE"), parent: level(number - 1))
  }

  before = pool
  expect pool.add("A", zeroed(Int.min_value(), "")) fails :sweep_too_large("A")
  expect pool.add("A", zeroed(1, ""), parent: "L10") fails :too_deep("A")
  expect pool.add("A", zeroed(1, ""), parent: "L9") fails :blank_entity("A")
  expect pool == before
}

test "a header or a pair with a blank name is refused" {
  expect headquarters(entity: each("", "  ")) fails :blank_entity("HQ")

  var pool = headquarters()
  expect pool.block("", "HQ") fails BlankInPair { first: "", second: "HQ" }
  expect pool.block("HQ", "\t") fails BlankInPair { first: "HQ", second: "\t" }
  expect pool.blocked_pairs.is_empty()

  pool.add("B", zeroed(10, "-"))
  expect pool.sweep().instructions == [pay(10, "B", "HQ")]
}

fn is_refused(entity: Entity) -> Bool {
  _ = headquarters(entity: entity) catch :blank_entity(_) { return true }
  false
}

test "just a space, a tab, a carriage return and a line feed are blank in an entity's name" {
  expect basic_characters().filter(each => is_refused(Entity("{each}"))) == ['\t', '\n', '\r', ' ']
}

test "an id isn't a name, so it may be blank" {
  var pool = headquarters()
  pool.add("", zeroed(10, "DE"))
  expect pool.sweep().instructions == [pay(10, "", "HQ")]
}
