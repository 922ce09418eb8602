// How entities' names are matched against the blocked pairs, as an importer sees it.
import sweeps { AccountId, Entity, Header, HeldBack, Instruction, OptOut, Participant, Pool }

fn headed_by(entity: Entity) -> Pool { Pool(Header { id: "HQ", entity, balance: 1_000 }) }

fn acme() -> Pool {
  var pool = headed_by("Acme Holdings")
  pool.block("Acme Holdings", "Acme Trust")
  pool
}

fn zeroed(entity: Entity, balance: Int) -> Participant {
  Participant { entity, balance, rule: :zero_balance }
}

fn pay(from: AccountId, to: AccountId, amount: Int) -> Instruction {
  Instruction { from, to, amount }
}

fn blocked(from: AccountId, to: AccountId, amount: Int) -> HeldBack {
  HeldBack { instruction: pay(from, to, amount), reason: :blocked_pair }
}

test "a blocked entity in capitals is held back, and reads back as it was spelled" {
  var pool = acme()
  pool.add("CLIENTS", zeroed("ACME TRUST", 900))
  pool.add("SALES", zeroed("Acme DE", 250))

  plan = pool.sweep()
  expect plan.instructions == [pay("SALES", "HQ", 250)]
  expect plan.held_back.values() == [blocked("CLIENTS", "HQ", 900)]
  expect plan.balances["CLIENTS"] == 900 and plan.balances["SALES"] == 0
  expect plan.balances["HQ"] == 1_250
  expect pool.participants["CLIENTS"].entity == "ACME TRUST"
}

test "a blocked entity is held back however it's spaced" {
  var pool = acme()
  pool.add("A", zeroed("Acme Trust   ", 10))
  pool.add("B", zeroed("AcmeTrust", 20))
  pool.add("C", Participant { entity: " acme\ttrust\r\n", balance: 30, rule: :threshold(100) })

  plan = pool.sweep()
  expect plan.instructions.is_empty()
  expect plan.held_back.values()
    == [blocked("A", "HQ", 10), blocked("B", "HQ", 20), blocked("HQ", "C", 70)]
  expect plan.balances["A"] == 10 and plan.balances["B"] == 20 and plan.balances["C"] == 30
  expect plan.balances["HQ"] == 1_000
}

test "the header's entity and a pair that's blocked later are matched in the same way" {
  var pool = headed_by("ACME HOLDINGS ")
  pool.add("CLIENTS", zeroed("Acme Trust", 900))
  pool.block("acme trust", "Acme Holdings")

  plan = pool.sweep()
  expect plan.instructions.is_empty()
  expect plan.held_back.values() == [blocked("CLIENTS", "HQ", 900)]
  expect pool.header.entity == "ACME HOLDINGS "
  expect pool.blocked_pairs.keys() == [(Entity("acme trust"), Entity("Acme Holdings"))]
}

test "a blocked overdraft in capitals refuses the pool, unless a default is lifted" {
  var pool = acme()
  pool.add("CLIENTS", zeroed("ACME TRUST", -40))
  expect pool.sweep() fails :overdrawn(["CLIENTS"])

  left = pool.sweep_with_opt_out(OptOut { allow_negative: true })
  expect left.instructions.is_empty() and left.balances["CLIENTS"] == -40
  expect left.held_back.values() == [blocked("HQ", "CLIENTS", 40)]

  covered = pool.sweep_with_opt_out(OptOut { allow_blocked_pairs: true })
  expect covered.instructions == [pay("HQ", "CLIENTS", 40)] and covered.balances["HQ"] == 960
}

test "extra words, punctuation and the case of an accented letter make another entity" {
  var pool = acme()
  pool.block("Acme Holdings", "Société")
  pool.add("A", zeroed("Acme Trust Ltd", 10))
  pool.add("B", zeroed("Acme-Trust", 20))
  pool.add("C", zeroed("SOCIÉTÉ", 30))
  pool.add("D", zeroed("SOCIéTé", 40))

  plan = pool.sweep()
  expect plan.instructions == [pay("A", "HQ", 10), pay("B", "HQ", 20), pay("C", "HQ", 30)]
  expect plan.held_back.values() == [blocked("D", "HQ", 40)]
  expect plan.balances["HQ"] == 1_060
}

test "a pair may spell one entity in two ways, but ids are compared exactly" {
  var pool = headed_by("Acme Holdings")
  pool.block("Acme Holdings", "ACME HOLDINGS")
  pool.add("ops", zeroed("acme holdings", 10))
  pool.add("OPS", zeroed("Acme DE", 20))

  plan = pool.sweep()
  expect plan.instructions == [pay("OPS", "HQ", 20)] and plan.balances["HQ"] == 1_020
  expect plan.held_back.values() == [blocked("ops", "HQ", 10)]
}

// Whether blocking the one name holds back an account of the other.
fn are_matched(listed: Entity, held: Entity) -> Bool {
  var pool = headed_by("Parent")
  pool.block("Parent", listed)
  pool.add("A", zeroed(held, 1))
  pool.sweep().held_back.has("A")
}

// This reaches the form feed, the vertical tab, and each of Unicode's other spaces.
test "just four characters are left out of a name" {
  characters = List.filled_by(0x10000, code => u32(code)).filter_map(code => Char.of(code))
  ignored = characters.filter(each => are_matched("ab", Entity("a{each}b")))
  expect ignored == ['\t', '\n', '\r', ' ']
}

test "of the first 256 characters, only A to Z are taken for others" {
  characters = List.filled_by(256, code => Char(u8(code))).filter(each => not is_blank(each))
  for first in characters {
    matches = characters.filter(second => are_matched(Entity("{first}"), Entity("{second}")))
    expect matches == characters.filter(second => first.lower_ascii() == second.lower_ascii())
  }
}

fn is_blank(character: Char) -> Bool { character is ' ' | '\t' | '\r' | '\n' }
