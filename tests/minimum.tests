// Pools that have a minimum transfer, as an importer sees them.
import sweeps { AccountId, HeldBack, NegativeMinimum, OptOut, Pool }
import ./helpers { allow_blocked_pairs, allow_negative, headquarters, held, level, most, open }
import ./helpers { pay }

fn pool_with_minimum(balance: Int = 1_000, minimum: Int = 50) -> Pool {
  var pool = headquarters(balance)
  pool.set_minimum_transfer(minimum)
  pool
}

fn too_small(amount: Int, from: AccountId, to: AccountId) -> HeldBack {
  held(amount, from, to, :below_minimum)
}

test "the minimum starts at 0, and reads back as it was last set" {
  var pool = headquarters()
  expect pool.minimum_transfer == 0
  for amount in [50, Int.max_value(), 1, 0] {
    pool.set_minimum_transfer(amount)
    expect pool.minimum_transfer == amount
  }
}

test "a minimum below zero is refused, and leaves the pool unchanged" {
  var pool = pool_with_minimum()
  amount = each(-1, Int.min_value())
  expect pool.set_minimum_transfer(amount) fails NegativeMinimum { amount }
  expect pool == pool_with_minimum()
}

test "a sweep below the minimum is held back, and one of exactly the minimum is paid" {
  var pool = pool_with_minimum()
  open(edit pool, "A", 49)
  open(edit pool, "B", 50)
  open(edit pool, "C", 51)

  plan = pool.sweep()
  expect plan.instructions == [pay(50, "B", "HQ"), pay(51, "C", "HQ")]
  expect plan.held_back.values() == [too_small(49, "A", "HQ")]
  expect plan.balances.values() == [49, 0, 0, 1_101]
}

test "a small shortfall is held back, and an account at its target isn't listed" {
  var pool = pool_with_minimum()
  open(edit pool, "P", 151, target: 200)
  open(edit pool, "Q", 150, target: 200)
  open(edit pool, "R", 200, target: 200)

  plan = pool.sweep()
  expect plan.instructions == [pay(50, "HQ", "Q")]
  expect plan.held_back.values() == [too_small(49, "HQ", "P")]
  expect plan.balances.values() == [151, 200, 200, 950]
}

fn small_branch(b: Int) -> Pool {
  var pool = pool_with_minimum()
  open(edit pool, "DE", 20)
  open(edit pool, "A", 30, under: "DE")
  open(edit pool, "B", b, under: "DE")
  pool
}

test "a sub-header's sweep leaves out its children's small ones before it's compared" {
  idle = small_branch(b: 40).sweep()
  expect idle.instructions.is_empty()
  expect idle.held_back.values()
    == [too_small(20, "DE", "HQ"), too_small(30, "A", "DE"), too_small(40, "B", "DE")]

  plan = small_branch(b: 60).sweep()
  expect plan.instructions == [pay(60, "B", "DE"), pay(80, "DE", "HQ")]
  expect plan.held_back.values() == [too_small(30, "A", "DE")]
  expect plan.balances["HQ"] == 1_080
}

test "a sub-header whose sweep is too small still sweeps with its children" {
  var pool = pool_with_minimum()
  open(edit pool, "DE", 10)
  open(edit pool, "SALES", 400, under: "DE")
  open(edit pool, "PAYROLL", 100, under: "DE", target: 480)

  plan = pool.sweep()
  expect plan.instructions == [pay(400, "SALES", "DE"), pay(380, "DE", "PAYROLL")]
  expect plan.held_back.values() == [too_small(30, "DE", "HQ")]
  expect plan.balances.values() == [30, 0, 480, 1_000]
}

test "a block or a target below zero comes before the minimum, which no opt-out lifts" {
  var pool = pool_with_minimum()
  open(edit pool, "A", 10)
  open(edit pool, "B", 10, target: -5)
  pool.block("A", "HQ")

  plan = pool.sweep()
  expect plan.instructions.is_empty()
  expect plan.held_back.values()
    == [held(10, "A", "HQ", :blocked_pair), held(15, "B", "HQ", :target_below_zero)]

  lifted = pool.sweep_with_opt_out(OptOut { allow_negative: true, allow_blocked_pairs: true })
  expect lifted.instructions.is_empty()
  expect lifted.held_back.values() == [too_small(10, "A", "HQ"), too_small(15, "B", "HQ")]
}

test "a block further above comes before the minimum" {
  var pool = small_branch(b: 60)
  pool.block("A", "HQ")
  expect pool.sweep().held_back["A"].reason == :blocked_above("HQ")
}

test "the minimum can be set again once the accounts are added" {
  var pool = headquarters()
  open(edit pool, "A", 1)
  expect pool.sweep().instructions == [pay(1, "A", "HQ")]

  pool.set_minimum_transfer(1)
  expect pool.sweep().instructions == [pay(1, "A", "HQ")]

  pool.set_minimum_transfer(2)
  expect pool.sweep().instructions.is_empty()
  expect pool.sweep().held_back.values() == [too_small(1, "A", "HQ")]
  expect pool.set_minimum_transfer(-1) fails NegativeMinimum { amount: -1 }
  expect pool.minimum_transfer == 2

  pool.set_minimum_transfer(0)
  expect pool.sweep().instructions == [pay(1, "A", "HQ")]
}

test "a small sweep is paid in full if its account would end negative, unless that's allowed" {
  var pool = pool_with_minimum()
  open(edit pool, "A", -1)
  open(edit pool, "B", -10, target: 20)
  open(edit pool, "C", 0, target: 20)

  plan = pool.sweep()
  expect plan.instructions == [pay(1, "HQ", "A"), pay(30, "HQ", "B")]
  expect plan.held_back.values() == [too_small(20, "HQ", "C")]
  expect plan.balances.values() == [0, 20, 0, 969]
  expect pool.sweep_with_opt_out(allow_blocked_pairs) == plan

  lifted = pool.sweep_with_opt_out(allow_negative)
  expect lifted.instructions.is_empty()
  expect lifted.held_back.values()
    == [too_small(1, "HQ", "A"), too_small(30, "HQ", "B"), too_small(20, "HQ", "C")]
  expect lifted.balances.values() == [-1, -10, 0, 1_000]
}

test "a sub-header that its children would leave negative is funded, however little it needs" {
  var pool = pool_with_minimum()
  open(edit pool, "EU", 0)
  open(edit pool, "DE", 40, under: "EU")
  open(edit pool, "PAYROLL", 0, under: "DE", target: 60)

  plan = pool.sweep()
  expect plan.instructions == [pay(20, "HQ", "EU"), pay(20, "EU", "DE"), pay(60, "DE", "PAYROLL")]
  expect plan.held_back.is_empty() and plan.balances.values() == [0, 0, 60, 980]
}

test "a minimum can add instructions, by having an overdraft funded through every level" {
  var pool = headquarters()
  for number in 1..=9 { open(edit pool, level(number), 0, under: level(number - 1)) }
  open(edit pool, "A", 10, under: "L9")
  open(edit pool, "B", -10, under: "L9")
  expect pool.sweep().instructions == [pay(10, "A", "L9"), pay(10, "L9", "B")]

  pool.set_minimum_transfer(50)
  plan = pool.sweep()
  expect plan.instructions
    == List.filled_by(9, n => pay(10, level(n), level(n + 1))) + [pay(10, "L9", "B")]
  expect plan.held_back.values() == [too_small(10, "A", "L9")]
  expect plan.balances["HQ"] == 990
}

test "a small overdraft that's blocked still refuses the pool, and is the only one named" {
  var pool = pool_with_minimum()
  open(edit pool, "A", -10)
  open(edit pool, "B", -10)
  pool.block("B", "HQ")
  expect pool.sweep() fails :overdrawn(["B"])
}

// Nothing can fund DE from above, and it has to pay PAYROLL 100.
fn blocked_payroll_branch(balance: Int) -> Pool {
  var pool = pool_with_minimum()
  open(edit pool, "DE", balance)
  open(edit pool, "PAYROLL", 0, under: "DE", target: 100)
  open(edit pool, "SALES", 30, under: "DE")
  open(edit pool, "SHOP", 10, under: "SALES")
  open(edit pool, "FLOAT", 0, under: "DE", target: 20)
  open(edit pool, "UK", 5)
  pool.block("DE", "HQ")
  pool
}

test "a blocked sub-header that would be overdrawn collects the small payments under it" {
  plan = blocked_payroll_branch(each(60, 99)).sweep()
  expect plan.instructions
    == [pay(10, "SHOP", "SALES"), pay(40, "SALES", "DE"), pay(100, "DE", "PAYROLL")]
  expect plan.held_back["FLOAT"] == too_small(20, "DE", "FLOAT")
  expect plan.held_back["UK"] == too_small(5, "UK", "HQ")
}

test "a blocked sub-header collects no small payments if it needs none, or may end negative" {
  expect blocked_payroll_branch(100).sweep().instructions == [pay(100, "DE", "PAYROLL")]

  lifted = blocked_payroll_branch(99).sweep_with_opt_out(allow_negative)
  expect lifted.instructions == [pay(100, "DE", "PAYROLL")] and lifted.balances["DE"] == -1
}

test "a pool is refused if all the small payments under a blocked sub-header don't cover it" {
  expect blocked_payroll_branch(59).sweep() fails :overdrawn(["DE"])
}

test "a small payment that couldn't reach the overdrawn sub-header is still held back" {
  var pool = blocked_payroll_branch(60)
  open(edit pool, "LOW", 0, under: "DE", target: -1)
  open(edit pool, "KIOSK", 10, under: "LOW")
  expect pool.sweep().held_back["KIOSK"] == too_small(10, "KIOSK", "LOW")
}

test "a short sub-header collects more than it needs, but nothing once its block is lifted" {
  var pool = pool_with_minimum()
  pool.block("TRUST", "HQ")
  open(edit pool, "TRUST", -1)
  open(edit pool, "A", 10, under: "TRUST")
  open(edit pool, "B", 20, under: "TRUST")

  plan = pool.sweep()
  expect plan.instructions == [pay(10, "A", "TRUST"), pay(20, "B", "TRUST")]
  expect plan.held_back.values() == [held(29, "TRUST", "HQ", :blocked_pair)]

  lifted = pool.sweep_with_opt_out(allow_blocked_pairs)
  expect lifted.instructions == [pay(1, "HQ", "TRUST")]
  expect lifted.held_back.values() == [too_small(10, "A", "TRUST"), too_small(20, "B", "TRUST")]
  expect lifted.balances["HQ"] == 999
}

// Nothing can fund TRUST from above, and MID would like to hold 100.
fn trust_over_mid(trust: Int, mid: Int, c: Int, a: Int? = none) -> Pool {
  var pool = pool_with_minimum()
  pool.block("TRUST", "HQ")
  open(edit pool, "TRUST", trust)
  if a is some(balance) { open(edit pool, "A", balance, under: "TRUST") }
  open(edit pool, "MID", mid, under: "TRUST", target: 100)
  open(edit pool, "C", c, under: "MID")
  pool
}

test "a small payment is held back if it would stop at an account that has no sweep either way" {
  c = each(5, 40)
  plan = trust_over_mid(trust: -10, mid: 60, c: c, a: 10).sweep()
  expect plan.instructions == [pay(10, "A", "TRUST")]
  expect plan.held_back.values() == [too_small(40, "TRUST", "MID"), too_small(c, "C", "MID")]
  expect plan.balances.values() == [0, 0, 60, c, 1_000]
}

test "a small payment is made if some of it goes on up to the short sub-header" {
  plan = trust_over_mid(trust: -10, mid: 60, c: 45, a: 10).sweep()
  expect plan.instructions == [pay(45, "C", "MID"), pay(10, "A", "TRUST"), pay(5, "MID", "TRUST")]
  expect plan.held_back.values() == [held(5, "TRUST", "HQ", :blocked_pair)]
}

test "a small payment is made if it only lessens what the short sub-header pays down" {
  lessened = trust_over_mid(trust: 95, mid: 0, c: 5).sweep()
  expect lessened.instructions == [pay(5, "C", "MID"), pay(95, "TRUST", "MID")]

  spared = trust_over_mid(trust: 45, mid: 50, c: 5).sweep()
  expect spared.instructions == [pay(5, "C", "MID")]
  expect spared.held_back.values()
    == [held(45, "TRUST", "HQ", :blocked_pair), too_small(45, "TRUST", "MID")]
}

test "small payments are held back at any depth under an idle account, but not beside it" {
  var pool = trust_over_mid(trust: -10, mid: 60, c: 5, a: 10)
  open(edit pool, "D", 5, under: "C")
  open(edit pool, "E", 5, under: "TRUST")

  plan = pool.sweep()
  expect plan.instructions == [pay(10, "A", "TRUST"), pay(5, "E", "TRUST")]
  expect plan.held_back.values() == [
    held(5, "TRUST", "HQ", :blocked_pair),
    too_small(40, "TRUST", "MID"),
    too_small(5, "C", "MID"),
    too_small(5, "D", "C"),
  ]
}

test "a short sub-header that's under an idle account still collects its small payments" {
  var pool = trust_over_mid(trust: -10, mid: 60, c: 5, a: 10)
  open(edit pool, "LOW", -3, under: "MID", target: -1)
  open(edit pool, "KIOSK", 3, under: "LOW")
  expect pool.sweep().instructions == [pay(3, "KIOSK", "LOW"), pay(10, "A", "TRUST")]
}

test "the largest minimum lets only the largest sweep through" {
  var pool = pool_with_minimum(-1_000, minimum: most)
  open(edit pool, "A", most)
  open(edit pool, "B", most - 1)

  plan = pool.sweep()
  expect plan.instructions == [pay(most, "A", "HQ")]
  expect plan.held_back.values() == [too_small(most - 1, "B", "HQ")]
  expect plan.balances["HQ"] == 9_223_372_036_854_774_807
}

test "what a small sweep leaves in a sub-header has to fit in 64 bits" {
  var pool = pool_with_minimum()
  open(edit pool, "DE", most - 49, target: most)
  open(edit pool, "A", 50, under: "DE")
  expect pool.sweep() fails :header_out_of_range
}

test "a small payment that doesn't help a short sub-header isn't made to keep within 64 bits" {
  var pool = trust_over_mid(trust: -10, mid: 60, c: 0, a: 10)
  open(edit pool, "DE", most - 49, under: "MID", target: most)
  open(edit pool, "B", 50, under: "DE")
  expect pool.sweep() fails :header_out_of_range
}
