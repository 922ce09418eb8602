// How entities' names are matched against the blocked pairs, as an importer sees it.
import sweeps { Entity, Pool }
import ./helpers { allow_blocked_pairs, allow_negative, basic_characters, headquarters, held }
import ./helpers { keeping, pay, zeroed }

fn acme() -> Pool {
  var pool = headquarters(entity: "Acme Holdings")
  pool.block("Acme Holdings", "Acme Trust")
  pool
}

test "a blocked entity in capitals is held back, and reads back as it was spelled" {
  var pool = acme()
  pool.add("CLIENTS", zeroed(900, "ACME TRUST"))
  pool.add("SALES", zeroed(250, "Acme DE"))

  plan = pool.sweep()
  expect plan.instructions == [pay(250, "SALES", "HQ")]
  expect plan.held_back.values() == [held(900, "CLIENTS", "HQ", :blocked_pair)]
  expect plan.balances["CLIENTS"] == 900 and plan.balances["SALES"] == 0
  expect plan.balances["HQ"] == 1_250
  expect pool.participants["CLIENTS"].entity == "ACME TRUST"
}

test "a blocked entity is held back however it's spaced" {
  var pool = acme()
  pool.add("A", zeroed(10, "Acme Trust   "))
  pool.add("B", zeroed(20, "AcmeTrust"))
  pool.add("C", keeping(30, target: 100, entity: " acme\ttrust\r\n"))

  plan = pool.sweep()
  expect plan.instructions.is_empty()
  expect plan.held_back.values() == [
    held(10, "A", "HQ", :blocked_pair),
    held(20, "B", "HQ", :blocked_pair),
    held(70, "HQ", "C", :blocked_pair),
  ]
  expect plan.balances["A"] == 10 and plan.balances["B"] == 20 and plan.balances["C"] == 30
  expect plan.balances["HQ"] == 1_000
}

test "case and spacing are ignored in the header's entity, and in a pair that's blocked later" {
  var pool = headquarters(entity: "ACME HOLDINGS ")
  pool.add("CLIENTS", zeroed(900, "Acme Trust"))
  pool.block("acme trust", "Acme Holdings")

  plan = pool.sweep()
  expect plan.instructions.is_empty()
  expect plan.held_back.values() == [held(900, "CLIENTS", "HQ", :blocked_pair)]
  expect pool.header.entity == "ACME HOLDINGS "
  expect pool.blocked_pairs.keys() == [(Entity("acme trust"), Entity("Acme Holdings"))]
}

test "a blocked overdraft in capitals refuses the pool, unless a default is lifted" {
  var pool = acme()
  pool.add("CLIENTS", zeroed(-40, "ACME TRUST"))
  expect pool.sweep() fails :overdrawn(["CLIENTS"])

  left = pool.sweep_with_opt_out(allow_negative)
  expect left.instructions.is_empty() and left.balances["CLIENTS"] == -40
  expect left.held_back.values() == [held(40, "HQ", "CLIENTS", :blocked_pair)]

  covered = pool.sweep_with_opt_out(allow_blocked_pairs)
  expect covered.instructions == [pay(40, "HQ", "CLIENTS")] and covered.balances["HQ"] == 960
}

test "extra words, punctuation and the case of an accented letter make another entity" {
  var pool = acme()
  pool.block("Acme Holdings", "Société")
  pool.add("A", zeroed(10, "Acme Trust Ltd"))
  pool.add("B", zeroed(20, "Acme-Trust"))
  pool.add("C", zeroed(30, "SOCIÉTÉ"))
  pool.add("D", zeroed(40, "SOCIéTé"))

  plan = pool.sweep()
  expect plan.instructions == [pay(10, "A", "HQ"), pay(20, "B", "HQ"), pay(30, "C", "HQ")]
  expect plan.held_back.values() == [held(40, "D", "HQ", :blocked_pair)]
  expect plan.balances["HQ"] == 1_060
}

test "a byte order mark or a no-break space makes another entity, even in a company code" {
  var pool = headquarters()
  pool.block("HQ", "T")
  pool.add("A", zeroed(900, "\u{feff}T"))
  pool.add("B", zeroed(70, "T\u{a0}"))
  pool.add("C", zeroed(5, " t"))

  plan = pool.sweep()
  expect plan.instructions == [pay(900, "A", "HQ"), pay(70, "B", "HQ")]
  expect plan.held_back.values() == [held(5, "C", "HQ", :blocked_pair)]
  expect plan.balances["HQ"] == 1_970
}

test "a pair may spell one entity in two ways, but ids are compared exactly" {
  var pool = headquarters(entity: "Acme Holdings")
  pool.block("Acme Holdings", "ACME HOLDINGS")
  pool.add("ops", zeroed(10, "acme holdings"))
  pool.add("OPS", zeroed(20, "Acme DE"))

  plan = pool.sweep()
  expect plan.instructions == [pay(20, "OPS", "HQ")] and plan.balances["HQ"] == 1_020
  expect plan.held_back.values() == [held(10, "ops", "HQ", :blocked_pair)]
}

// Whether blocking the one name holds back an account of the other.
fn are_matched(listed: Entity, spelled: Entity) -> Bool {
  var pool = headquarters(entity: "Parent")
  pool.block("Parent", listed)
  pool.add("A", zeroed(1, spelled))
  pool.sweep().held_back.has("A")
}

test "just four characters are left out of a name" {
  ignored = basic_characters().filter(each => are_matched("ab", Entity("a{each}b")))
  expect ignored == ['\t', '\n', '\r', ' ']
}

test "of the first 256 characters, only A to Z are taken for others" {
  characters = List.filled_by(256, code => Char(u8(code))).filter(each => not is_blank(each))
  for first in characters {
    matches = characters.filter(second => are_matched(Entity("{first}"), Entity("{second}")))
    expect matches == characters.filter(second => first.lower_ascii() == second.lower_ascii())
  }
}

fn is_blank(character: Char) -> Bool { character is ' ' | '\t' | '\r' | '\n' }
