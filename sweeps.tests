fn empty_pool(balance: Int = 0) -> Pool { Pool(Header { id: "HQ", entity: "Parent", balance }) }

fn zeroed(balance: Int, entity: Entity = "Sub") -> Participant {
  Participant { entity, balance, rule: :zero_balance }
}

fn keeping(target: Int, balance: Int, entity: Entity = "Sub") -> Participant {
  Participant { entity, balance, rule: :threshold(target) }
}

test "an account can't be in the pool twice" {
  var pool = empty_pool()
  pool.add("A", zeroed(100))
  expect pool.add("A", zeroed(200)) fails :duplicate("A")
  expect pool.add("HQ", zeroed(200)) fails :duplicate("HQ")
  expect pool.participants.size == 1 and pool.participants["A"].balance == 100
}

test "a sweep has to fit in 64 bits" {
  var pool = empty_pool()
  pool.add("A", zeroed(Int.max_value()))
  pool.add("B", zeroed(-Int.max_value()))
  expect pool.add("C", zeroed(Int.min_value())) fails :sweep_too_large("C")
  expect pool.add("C", keeping(-1, balance: Int.max_value())) fails :sweep_too_large("C")
  expect pool.add("C", keeping(Int.max_value(), balance: -1)) fails :sweep_too_large("C")
}

fn pay(from: AccountId, to: AccountId, amount: Int) -> Instruction {
  Instruction { from, to, amount }
}

test "a zero-balance account is emptied or covered" {
  var pool = empty_pool(1_000)
  pool.add("A", zeroed(250))
  pool.add("B", zeroed(-75))
  plan = pool.sweep()
  expect plan.instructions == [pay("A", "HQ", 250), pay("HQ", "B", 75)]
  expect plan.balances["A"] == 0 and plan.balances["B"] == 0 and plan.balances["HQ"] == 1_175
}

test "a threshold account moves only its excess or its shortfall" {
  var pool = empty_pool()
  pool.add("A", keeping(500, balance: 501))
  pool.add("B", keeping(500, balance: -20))
  plan = pool.sweep()
  expect plan.instructions == [pay("A", "HQ", 1), pay("HQ", "B", 520)]
  expect plan.balances["A"] == 500 and plan.balances["B"] == 500 and plan.balances["HQ"] == -519
}

test "an account that's at its target gets no instruction" {
  var pool = empty_pool(7)
  pool.add("A", zeroed(0))
  pool.add("B", keeping(500, balance: 500))
  expect pool.sweep().instructions.is_empty()
}

test "a pool with no participants has just the header's balance" {
  plan = empty_pool(-7).sweep()
  expect plan.instructions.is_empty() and plan.balances.size == 1 and plan.balances["HQ"] == -7
}

test "the header collects before it funds, each in the order that the accounts were added" {
  var pool = empty_pool()
  pool.add("D", zeroed(-1))
  pool.add("C", zeroed(2))
  pool.add("B", zeroed(-3))
  pool.add("A", zeroed(4))
  expect pool.sweep().instructions
    == [pay("C", "HQ", 2), pay("A", "HQ", 4), pay("HQ", "D", 1), pay("HQ", "B", 3)]
}

test "only the header's final balance has to fit in 64 bits" {
  var pool = empty_pool(Int.max_value())
  pool.add("A", zeroed(1))
  expect pool.sweep() fails :header_out_of_range
  pool.add("B", zeroed(-1))
  expect pool.sweep().balances["HQ"] == Int.max_value()

  var drained = empty_pool(Int.min_value())
  drained.add("A", zeroed(-1))
  expect drained.sweep() fails :header_out_of_range
}

test "a blocked pair holds back sweeps both ways, in whichever order it was listed" {
  var pool = empty_pool()
  pool.add("A", zeroed(100, "Fenced"))
  pool.add("B", keeping(50, balance: 20, entity: "Fenced"))
  pool.add("C", zeroed(5))
  if each(true, false) { pool.block("Parent", "Fenced") } else { pool.block("Fenced", "Parent") }

  plan = pool.sweep()
  expect plan.instructions == [pay("C", "HQ", 5)]
  expect plan.held_back.keys() == ["A", "B"]
  expect plan.held_back["A"] == HeldBack { instruction: pay("A", "HQ", 100), reason: :blocked_pair }
  expect plan.held_back["B"] == HeldBack { instruction: pay("HQ", "B", 30), reason: :blocked_pair }
  expect plan.balances["A"] == 100 and plan.balances["B"] == 20 and plan.balances["HQ"] == 5
}

test "a blocked account with nothing to sweep isn't listed" {
  var pool = empty_pool()
  pool.add("A", keeping(50, balance: 50))
  pool.block("Parent", "Sub")
  expect pool.sweep().held_back.is_empty()
}

test "a pair that doesn't include the header's entity holds nothing back" {
  var pool = empty_pool()
  pool.add("A", zeroed(100, "East"))
  pool.add("B", zeroed(-100, "West"))
  pool.block("East", "West")
  pool.block("Parent", "Elsewhere")
  expect pool.sweep().instructions == [pay("A", "HQ", 100), pay("HQ", "B", 100)]
}

test "an entity that's paired with itself can't sweep between its own accounts" {
  var pool = empty_pool()
  pool.add("A", zeroed(100, "Parent"))
  expect pool.sweep().instructions == [pay("A", "HQ", 100)]
  pool.block("Parent", "Parent")
  expect pool.sweep().held_back.keys() == ["A"]
}

test "a sweep to a target below zero is held back whole" {
  var pool = empty_pool()
  pool.add("A", keeping(-1, balance: 100))
  plan = pool.sweep()
  expect plan.instructions.is_empty() and plan.balances["A"] == 100
  expect plan.held_back["A"]
    == HeldBack { instruction: pay("A", "HQ", 101), reason: :target_below_zero }
}

test "a sweep with both faults is listed as blocked" {
  var pool = empty_pool()
  pool.add("A", keeping(-1, balance: 100))
  pool.block("Parent", "Sub")
  expect pool.sweep().held_back["A"].reason == :blocked_pair
}

test "a pool is refused if an overdraft can't be covered, and each such account is named" {
  var pool = empty_pool(1_000)
  pool.add("blocked", zeroed(-1, "Fenced"))
  pool.add("covered", zeroed(-1))
  pool.add("under target", keeping(-50, balance: -80))
  pool.add("at target", keeping(-50, balance: -50))
  pool.add("over target", keeping(-50, balance: -20))
  pool.block("Parent", "Fenced")
  expect pool.sweep() fails :overdrawn(["blocked", "under target", "at target", "over target"])
}

test "an overdraft is reported even if the header's balance wouldn't fit either" {
  var pool = empty_pool(Int.max_value())
  pool.add("A", zeroed(1))
  pool.add("B", zeroed(-1, "Fenced"))
  pool.block("Parent", "Fenced")
  expect pool.sweep() fails :overdrawn(["B"])
  expect pool.sweep_with_opt_out(OptOut { allow_negative: true }) fails :header_out_of_range
}

// Each default holds back one of the first two accounts, and both hold back the third.
fn pool_that_needs_both_lifted() -> Pool {
  var pool = empty_pool()
  pool.add("blocked", zeroed(100, "Fenced"))
  pool.add("low", keeping(-50, balance: 10))
  pool.add("both", keeping(-5, balance: 2, entity: "Fenced"))
  pool.block("Parent", "Fenced")
  pool
}

test "allowing negative balances still holds back blocked pairs" {
  plan = pool_that_needs_both_lifted().sweep_with_opt_out(OptOut { allow_negative: true })
  expect plan.instructions == [pay("low", "HQ", 60)] and plan.balances["low"] == -50
  expect plan.held_back.keys() == ["blocked", "both"]
}

test "allowing blocked pairs still holds back a target below zero" {
  plan = pool_that_needs_both_lifted().sweep_with_opt_out(OptOut { allow_blocked_pairs: true })
  expect plan.instructions == [pay("blocked", "HQ", 100)]
  expect plan.held_back.keys() == ["low", "both"]
  expect plan.held_back["both"].reason == :target_below_zero
}

test "with both lifted, nothing is held back" {
  opt_out = OptOut { allow_negative: true, allow_blocked_pairs: true }
  plan = pool_that_needs_both_lifted().sweep_with_opt_out(opt_out)
  expect plan.held_back.is_empty() and plan.balances["HQ"] == 167
}

test "either opt-out gets a plan for a blocked overdraft" {
  var pool = empty_pool()
  pool.add("A", zeroed(-30))
  pool.block("Parent", "Sub")
  expect pool.sweep_with_opt_out(OptOut {}) fails :overdrawn(["A"])

  left = pool.sweep_with_opt_out(OptOut { allow_negative: true })
  expect left.balances["A"] == -30 and left.held_back["A"].reason == :blocked_pair

  covered = pool.sweep_with_opt_out(OptOut { allow_blocked_pairs: true })
  expect covered.instructions == [pay("HQ", "A", 30)]
}

test "a failure or a reason says what's wrong" {
  expect "{BadAccount.duplicate("A")}" == "account A is already in the pool"
  expect "{BadAccount.sweep_too_large("A")}" == "the sweep for account A doesn't fit in 64 bits"
  expect "{BadAccount.unknown_parent("A")}" == "the parent of account A isn't in the pool"
  expect "{BadAccount.too_deep("A")}" == "account A would be more than 10 levels below the header"
  expect "{BadAccount.blank_entity("A")}" == "the entity of account A is blank"
  expect "{BlankInPair { first: "HQ", second: " " }}" == `the pair of "HQ" and " " has a blank name`
  expect "{NegativeMinimum { amount: -1 }}" == "the minimum transfer can't be below zero, and -1 is"
  expect "{Reason.target_below_zero}" == "the participant's target is below zero"
  expect "{Reason.blocked_above("HQ")}"
    == "the participant's entity is blocked with that of account HQ above it"
  expect "{Reason.below_minimum}" == "the amount is below the minimum transfer"
  expect "{Refusal.overdrawn(["A", "B"])}"
    == `no permitted sweep covers these overdrawn accounts: ["A", "B"]`
  expect "{Refusal.header_out_of_range}"
    == "the header's final balance, or a sub-header's balance or sweep, doesn't fit in 64 bits"
}
