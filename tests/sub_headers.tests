// Pools whose accounts sweep through sub-headers, as an importer sees them.
import sweeps { AccountId, Pool }
import ./helpers { allow_blocked_pairs, allow_negative, headquarters, held, level, most, open }
import ./helpers { pay, zeroed }

fn germany(sales: Int = 400) -> Pool {
  var pool = headquarters()
  open(edit pool, "DE", 50)
  open(edit pool, "SALES", sales, under: "DE")
  open(edit pool, "PAYROLL", -100, under: "DE", target: 200)
  pool
}

fn ten_levels() -> Pool {
  var pool = headquarters()
  for number in 1..=10 { open(edit pool, level(number), 1, under: level(number - 1)) }
  pool
}

test "a parent reads back, and only a participant has one" {
  pool = germany()
  expect pool.parent_of("DE") == "HQ" and pool.parent_of("SALES") == "DE"
  expect pool.parent_of("HQ") is none and pool.parent_of("sales") is none
}

test "naming the header as the parent is the same as naming none" {
  var named = headquarters(), unnamed = headquarters()
  open(edit named, "DE", 50, under: "HQ")
  open(edit unnamed, "DE", 50)
  expect named == unnamed
}

test "an unknown parent or an eleventh level is refused, and leaves the pool unchanged" {
  var pool = ten_levels()
  expect open(edit pool, "L11", 1, under: "L10") fails :too_deep("L11")
  expect open(edit pool, "X", 1, under: "l1") fails :unknown_parent("X")
  expect open(edit pool, "X", 1, under: "X") fails :unknown_parent("X")
  expect pool == ten_levels()
}

test "a duplicate or a sweep that's too large is reported before a bad parent" {
  var pool = ten_levels()
  under: AccountId = each("NOWHERE", "L10", "L2")
  expect open(edit pool, "L1", 1, under) fails :duplicate("L1")
  expect open(edit pool, "X", Int.min_value(), under) fails :sweep_too_large("X")
  expect pool == ten_levels()
}

test "a sub-header sweeps what its children leave it, and funds them afterward" {
  plan = germany().sweep()
  expect plan.instructions
    == [pay(400, "SALES", "DE"), pay(150, "DE", "HQ"), pay(300, "DE", "PAYROLL")]
  expect plan.balances.keys() == ["DE", "SALES", "PAYROLL", "HQ"]
  expect plan.balances.values() == [0, 0, 200, 1_150] and plan.held_back.is_empty()
}

test "payments to a parent go deepest first, and payments from one in the order added" {
  var pool = headquarters()
  open(edit pool, "UK", 70)
  open(edit pool, "EU", 0, target: 100)
  open(edit pool, "DE", 10, under: "EU")
  open(edit pool, "FR", -500, under: "EU")
  open(edit pool, "SHOP", 25, under: "DE")
  open(edit pool, "IT", 5, under: "EU")
  open(edit pool, "US", -40)

  plan = pool.sweep()
  expect plan.instructions == [
    pay(25, "SHOP", "DE"),
    pay(35, "DE", "EU"),
    pay(5, "IT", "EU"),
    pay(70, "UK", "HQ"),
    pay(560, "HQ", "EU"),
    pay(500, "EU", "FR"),
    pay(40, "HQ", "US"),
  ]
  expect plan.balances.values() == [0, 100, 0, 0, 0, 0, 0, 470]
}

test "cash climbs all ten levels" {
  plan = ten_levels().sweep()
  expect plan.instructions == List.filled_by(10, n => pay(n + 1, level(10 - n), level(9 - n)))
  expect plan.balances["HQ"] == 1_010
}

fn blocked_germany(sales: Int) -> Pool {
  var pool = germany(sales)
  pool.block("DE", "HQ")
  pool
}

test "a sub-header that's held back still sweeps with its children" {
  plan = blocked_germany(sales: 400).sweep()
  expect plan.instructions == [pay(400, "SALES", "DE"), pay(300, "DE", "PAYROLL")]
  expect plan.held_back.values() == [held(150, "DE", "HQ", :blocked_pair)]
  expect plan.balances["DE"] == 150 and plan.balances["HQ"] == 1_000
}

test "a blocked sub-header that its children leave at its target isn't listed" {
  plan = blocked_germany(sales: 250).sweep()
  expect plan.instructions == [pay(250, "SALES", "DE"), pay(300, "DE", "PAYROLL")]
  expect plan.held_back.is_empty() and plan.balances["DE"] == 0
}

test "a blocked sub-header funds a child of another entity, and nothing is held back" {
  var pool = headquarters()
  pool.block("TRUST", "HQ")
  open(edit pool, "TRUST", 900)
  open(edit pool, "OPS", -900, under: "TRUST")

  plan = pool.sweep()
  expect plan.instructions == [pay(900, "TRUST", "OPS")]
  expect plan.held_back.is_empty() and plan.balances["HQ"] == 1_000
}

test "a blocked sub-header that its children overdraw is named, though it started in credit" {
  pool = blocked_germany(sales: 200)
  expect pool.sweep() fails :overdrawn(["DE"])

  plan = pool.sweep_with_opt_out(allow_negative)
  expect plan.instructions == [pay(200, "SALES", "DE"), pay(300, "DE", "PAYROLL")]
  expect plan.held_back.values() == [held(50, "HQ", "DE", :blocked_pair)]
  expect plan.balances["DE"] == -50
}

test "a sub-header that its children leave at a target below zero is overdrawn" {
  var pool = headquarters()
  open(edit pool, "DE", 10, target: -20)
  open(edit pool, "A", -30, under: "DE")
  expect pool.sweep() fails :overdrawn(["DE"])
  expect pool.sweep_with_opt_out(allow_negative).instructions == [pay(30, "DE", "A")]
}

test "a pair across branches holds nothing back, and a low target holds just its own sweep" {
  var pool = headquarters()
  open(edit pool, "DE", 0, target: -20)
  open(edit pool, "FR", 0)
  open(edit pool, "A", 30, under: "DE")
  open(edit pool, "B", -10, under: "FR")
  pool.block("A", "B")

  plan = pool.sweep()
  expect plan.instructions == [pay(30, "A", "DE"), pay(10, "HQ", "FR"), pay(10, "FR", "B")]
  expect plan.held_back.values() == [held(50, "DE", "HQ", :target_below_zero)]
  expect plan.balances["DE"] == 30 and plan.balances["HQ"] == 990
}

fn client_money() -> Pool {
  var pool = headquarters()
  open(edit pool, "EU", 0)
  open(edit pool, "DE", 5, under: "EU")
  pool.add("CLIENTS", zeroed(900, "Trust"), parent: "DE")
  pool.block("hq", "TRUST")
  pool
}

test "cash that's blocked with the header can't reach it through a sub-header" {
  plan = client_money().sweep()
  expect plan.instructions == [pay(5, "DE", "EU"), pay(5, "EU", "HQ")]
  expect plan.held_back.values() == [held(900, "CLIENTS", "DE", :blocked_above("HQ"))]
  expect plan.balances["CLIENTS"] == 900 and plan.balances["HQ"] == 1_005
}

test "a held-back sweep's reason is its nearest block, and the opt-out lifts every block" {
  var pool = client_money()
  pool.block("Trust", "EU")
  expect pool.sweep().held_back["CLIENTS"].reason == :blocked_above("EU")
  pool.block("Trust", "DE")
  expect pool.sweep().held_back["CLIENTS"].reason == :blocked_pair

  plan = pool.sweep_with_opt_out(allow_blocked_pairs)
  expect plan.instructions
    == [pay(900, "CLIENTS", "DE"), pay(905, "DE", "EU"), pay(905, "EU", "HQ")]
  expect plan.held_back.is_empty()
}

test "a block above comes before a low target, though the account above doesn't sweep" {
  var pool = headquarters()
  open(edit pool, "EU", 0)
  open(edit pool, "DE", 0, under: "EU")
  open(edit pool, "A", 10, under: "DE", target: -5)
  pool.block("A", "EU")
  expect pool.sweep().instructions.is_empty()
  expect pool.sweep().held_back["A"].reason == :blocked_above("EU")
  expect pool.sweep_with_opt_out(allow_negative).held_back["A"].reason == :blocked_above("EU")

  lifted = pool.sweep_with_opt_out(allow_blocked_pairs)
  expect lifted.held_back["A"].reason == :target_below_zero
}

test "an entity that's paired with itself is blocked with its own account further above" {
  var pool = headquarters()
  pool.block("E", "E")
  pool.add("DE", zeroed(5, "E"))
  open(edit pool, "MID", 7, under: "DE")
  pool.add("A", zeroed(30, "e"), parent: "MID")

  plan = pool.sweep()
  expect plan.instructions == [pay(7, "MID", "DE"), pay(12, "DE", "HQ")]
  expect plan.held_back.values() == [held(30, "A", "MID", :blocked_above("DE"))]
}

test "a block reaches from level 10 to the header" {
  var pool = ten_levels()
  pool.block("L10", "HQ")
  expect pool.sweep().held_back.values() == [held(1, "L10", "L9", :blocked_above("HQ"))]
}

test "a sub-header's sweep has to fit in 64 bits, but its running balance needn't" {
  var pool = headquarters(-1_000)
  open(edit pool, "DE", most)
  open(edit pool, "A", 1, under: "DE")
  expect pool.sweep() fails :header_out_of_range

  open(edit pool, "B", -1, under: "DE")
  plan = pool.sweep()
  expect plan.instructions == [pay(1, "A", "DE"), pay(most, "DE", "HQ"), pay(1, "DE", "B")]
  expect plan.balances["HQ"] == 9_223_372_036_854_774_807
}

test "a shortfall of 2^63 doesn't fit, held back or not, and an overdraft is reported first" {
  var pool = headquarters()
  open(edit pool, "DE", -most)
  open(edit pool, "A", -1, under: "DE")
  expect pool.sweep() fails :header_out_of_range

  pool.block("DE", "HQ")
  expect pool.sweep() fails :overdrawn(["DE"])
  expect pool.sweep_with_opt_out(allow_negative) fails :header_out_of_range
}

test "a held-back sub-header's balance has to fit in 64 bits, even if its sweep does" {
  var pool = headquarters()
  open(edit pool, "DE", most, target: most)
  open(edit pool, "A", 1, under: "DE")
  expect pool.sweep().balances.values() == [most, 0, 1_001]

  pool.block("DE", "HQ")
  expect pool.sweep() fails :header_out_of_range
}
