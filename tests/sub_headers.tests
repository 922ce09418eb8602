// Pools whose accounts sweep through sub-headers, as an importer sees them.
import sweeps { AccountId, Entity, Header, Participant, Pool, Rule }

fn headquarters(balance: Int = 1_000) -> Pool { Pool(Header { id: "HQ", entity: "HQ", balance }) }

// Adds an account whose entity is spelled as its id.
fn open(
  edit pool: Pool,
  id: AccountId,
  balance: Int,
  under: AccountId? = none,
  target: Int? = none,
) {
  rule: Rule = if target is some(amount) { :threshold(amount) } else { :zero_balance }
  pool.add(id, Participant { entity: Entity(Text(id)), balance, rule }, parent: under)
}

fn germany(sales: Int = 400) -> Pool {
  var pool = headquarters()
  open(edit pool, "DE", 50)
  open(edit pool, "SALES", sales, under: "DE")
  open(edit pool, "PAYROLL", -100, under: "DE", target: 200)
  pool
}

fn level(number: Int) -> AccountId {
  if number == 0 { "HQ" } else { AccountId("L{number}") }
}

fn ten_levels() -> Pool {
  var pool = headquarters()
  for number in 1..=10 { open(edit pool, level(number), 1, under: level(number - 1)) }
  pool
}

test "a parent reads back, and only a participant has one" {
  pool = germany()
  expect pool.parent_of("DE") == "HQ" and pool.parent_of("SALES") == "DE"
  expect pool.parent_of("HQ") is none and pool.parent_of("sales") is none
}

test "naming the header as the parent is the same as naming none" {
  var named = headquarters(), unnamed = headquarters()
  open(edit named, "DE", 50, under: "HQ")
  open(edit unnamed, "DE", 50)
  expect named == unnamed
}

test "an unknown parent or an eleventh level is refused, and leaves the pool unchanged" {
  var pool = ten_levels()
  expect open(edit pool, "L11", 1, under: "L10") fails :too_deep("L11")
  expect open(edit pool, "X", 1, under: "l1") fails :unknown_parent("X")
  expect open(edit pool, "X", 1, under: "X") fails :unknown_parent("X")
  expect pool == ten_levels()
}

test "a duplicate or a sweep that's too large is reported before a bad parent" {
  var pool = ten_levels()
  under: AccountId = each("NOWHERE", "L10", "L2")
  expect open(edit pool, "L1", 1, under) fails :duplicate("L1")
  expect open(edit pool, "X", Int.min_value(), under) fails :sweep_too_large("X")
  expect pool == ten_levels()
}
