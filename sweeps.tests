// Pools with no sub-header and no minimum, and the wording of every message.
import ./tests/helpers { allow_blocked_pairs, allow_negative, headquarters, held, keeping, most }
import ./tests/helpers { pay, zeroed }

fn empty_pool(balance: Int = 0) -> Pool { headquarters(balance, "Parent") }

test "an account can't be in the pool twice" {
  var pool = empty_pool()
  pool.add("A", zeroed(100))
  expect pool.add("A", zeroed(200)) fails :duplicate("A")
  expect pool.add("HQ", zeroed(200)) fails :duplicate("HQ")
  expect pool.participants.size == 1 and pool.participants["A"].balance == 100
}

test "a sweep has to fit in 64 bits" {
  var pool = empty_pool()
  pool.add("A", zeroed(most))
  pool.add("B", zeroed(-most))
  expect pool.add("C", zeroed(Int.min_value())) fails :sweep_too_large("C")
  expect pool.add("C", keeping(most, target: -1)) fails :sweep_too_large("C")
  expect pool.add("C", keeping(-1, target: most)) fails :sweep_too_large("C")
}

test "a zero-balance account is emptied or covered" {
  var pool = empty_pool(1_000)
  pool.add("A", zeroed(250))
  pool.add("B", zeroed(-75))
  plan = pool.sweep()
  expect plan.instructions == [pay(250, "A", "HQ"), pay(75, "HQ", "B")]
  expect plan.balances["A"] == 0 and plan.balances["B"] == 0 and plan.balances["HQ"] == 1_175
}

test "a threshold account moves only its excess or its shortfall" {
  var pool = empty_pool()
  pool.add("A", keeping(501, target: 500))
  pool.add("B", keeping(-20, target: 500))
  plan = pool.sweep()
  expect plan.instructions == [pay(1, "A", "HQ"), pay(520, "HQ", "B")]
  expect plan.balances["A"] == 500 and plan.balances["B"] == 500 and plan.balances["HQ"] == -519
}

test "an account that's at its target gets no instruction" {
  var pool = empty_pool(7)
  pool.add("A", zeroed(0))
  pool.add("B", keeping(500, target: 500))
  expect pool.sweep().instructions.is_empty()
}

test "a pool with no participants has just the header's balance" {
  plan = empty_pool(-7).sweep()
  expect plan.instructions.is_empty() and plan.balances.size == 1 and plan.balances["HQ"] == -7
}

test "the header collects before it funds, each in the order that the accounts were added" {
  var pool = empty_pool()
  pool.add("D", zeroed(-1))
  pool.add("C", zeroed(2))
  pool.add("B", zeroed(-3))
  pool.add("A", zeroed(4))
  expect pool.sweep().instructions
    == [pay(2, "C", "HQ"), pay(4, "A", "HQ"), pay(1, "HQ", "D"), pay(3, "HQ", "B")]
}

test "only the header's final balance has to fit in 64 bits" {
  var pool = empty_pool(most)
  pool.add("A", zeroed(1))
  expect pool.sweep() fails :header_out_of_range
  pool.add("B", zeroed(-1))
  expect pool.sweep().balances["HQ"] == most

  var drained = empty_pool(Int.min_value())
  drained.add("A", zeroed(-1))
  expect drained.sweep() fails :header_out_of_range
}

test "a blocked pair holds back sweeps both ways, in whichever order it was listed" {
  var pool = empty_pool()
  pool.add("A", zeroed(100, "Fenced"))
  pool.add("B", keeping(20, target: 50, entity: "Fenced"))
  pool.add("C", zeroed(5))
  if each(true, false) { pool.block("Parent", "Fenced") } else { pool.block("Fenced", "Parent") }

  plan = pool.sweep()
  expect plan.instructions == [pay(5, "C", "HQ")]
  expect plan.held_back.keys() == ["A", "B"]
  expect plan.held_back["A"] == held(100, "A", "HQ", :blocked_pair)
  expect plan.held_back["B"] == held(30, "HQ", "B", :blocked_pair)
  expect plan.balances["A"] == 100 and plan.balances["B"] == 20 and plan.balances["HQ"] == 5
}

test "a blocked account with nothing to sweep isn't listed" {
  var pool = empty_pool()
  pool.add("A", keeping(50, target: 50))
  pool.block("Parent", "Sub")
  expect pool.sweep().held_back.is_empty()
}

test "a pair that doesn't include the header's entity holds nothing back" {
  var pool = empty_pool()
  pool.add("A", zeroed(100, "East"))
  pool.add("B", zeroed(-100, "West"))
  pool.block("East", "West")
  pool.block("Parent", "Elsewhere")
  expect pool.sweep().instructions == [pay(100, "A", "HQ"), pay(100, "HQ", "B")]
}

test "an entity that's paired with itself can't sweep between its own accounts" {
  var pool = empty_pool()
  pool.add("A", zeroed(100, "Parent"))
  expect pool.sweep().instructions == [pay(100, "A", "HQ")]
  pool.block("Parent", "Parent")
  expect pool.sweep().held_back.keys() == ["A"]
}

test "a sweep to a target below zero is held back whole" {
  var pool = empty_pool()
  pool.add("A", keeping(100, target: -1))
  plan = pool.sweep()
  expect plan.instructions.is_empty() and plan.balances["A"] == 100
  expect plan.held_back["A"] == held(101, "A", "HQ", :target_below_zero)
}

test "a sweep that's blocked and has a target below zero is listed as blocked" {
  var pool = empty_pool()
  pool.add("A", keeping(100, target: -1))
  pool.block("Parent", "Sub")
  expect pool.sweep().held_back["A"].reason == :blocked_pair
}

test "a pool is refused if an overdraft can't be covered, and each such account is named" {
  var pool = empty_pool(1_000)
  pool.add("blocked", zeroed(-1, "Fenced"))
  pool.add("covered", zeroed(-1))
  pool.add("under target", keeping(-80, target: -50))
  pool.add("at target", keeping(-50, target: -50))
  pool.add("over target", keeping(-20, target: -50))
  pool.block("Parent", "Fenced")
  expect pool.sweep() fails :overdrawn(["blocked", "under target", "at target", "over target"])
}

test "an overdraft is reported even if the header's balance wouldn't fit either" {
  var pool = empty_pool(most)
  pool.add("A", zeroed(1))
  pool.add("B", zeroed(-1, "Fenced"))
  pool.block("Parent", "Fenced")
  expect pool.sweep() fails :overdrawn(["B"])
  expect pool.sweep_with_opt_out(allow_negative) fails :header_out_of_range
}

// Each default holds back one of the first two accounts, and both hold back the third.
fn pool_that_needs_both_lifted() -> Pool {
  var pool = empty_pool()
  pool.add("blocked", zeroed(100, "Fenced"))
  pool.add("low", keeping(10, target: -50))
  pool.add("both", keeping(2, target: -5, entity: "Fenced"))
  pool.block("Parent", "Fenced")
  pool
}

test "allowing negative balances still holds back blocked pairs" {
  plan = pool_that_needs_both_lifted().sweep_with_opt_out(allow_negative)
  expect plan.instructions == [pay(60, "low", "HQ")] and plan.balances["low"] == -50
  expect plan.held_back.keys() == ["blocked", "both"]
}

test "allowing blocked pairs still holds back a target below zero" {
  plan = pool_that_needs_both_lifted().sweep_with_opt_out(allow_blocked_pairs)
  expect plan.instructions == [pay(100, "blocked", "HQ")]
  expect plan.held_back.keys() == ["low", "both"]
  expect plan.held_back["both"].reason == :target_below_zero
}

test "with both defaults lifted, no block or target below zero holds a sweep back" {
  opt_out = OptOut { allow_negative: true, allow_blocked_pairs: true }
  plan = pool_that_needs_both_lifted().sweep_with_opt_out(opt_out)
  expect plan.held_back.is_empty() and plan.balances["HQ"] == 167
}

test "either opt-out gets a plan for a blocked overdraft" {
  var pool = empty_pool()
  pool.add("A", zeroed(-30))
  pool.block("Parent", "Sub")
  expect pool.sweep_with_opt_out(OptOut {}) fails :overdrawn(["A"])

  left = pool.sweep_with_opt_out(allow_negative)
  expect left.balances["A"] == -30 and left.held_back["A"].reason == :blocked_pair

  covered = pool.sweep_with_opt_out(allow_blocked_pairs)
  expect covered.instructions == [pay(30, "HQ", "A")]
}

test "a failure or a reason says what's wrong" {
  expect "{BadAccount.duplicate("A")}" == "account A is already in the pool"
  expect "{BadAccount.sweep_too_large("A")}" == "the sweep for account A doesn't fit in 64 bits"
  expect "{BadAccount.unknown_parent("A")}" == "the parent of account A isn't in the pool"
  expect "{BadAccount.too_deep("A")}" == "account A would be more than 10 levels below the header"
  expect "{BadAccount.blank_entity("A")}" == "the entity of account A is blank"
  expect "{BlankInPair { first: "HQ", second: " " }}" == `the pair of "HQ" and " " has a blank name`
  expect "{NegativeMinimum { amount: -1 }}" == "the minimum transfer can't be below zero, and -1 is"
  expect "{Reason.target_below_zero}" == "the participant's target is below zero"
  expect "{Reason.blocked_above("HQ")}"
    == "the participant's entity is blocked with that of account HQ above it"
  expect "{Reason.below_minimum}" == "the amount is below the minimum transfer"
  expect "{Refusal.overdrawn(["A", "B"])}"
    == `no permitted sweep covers these overdrawn accounts: ["A", "B"]`
  expect "{Refusal.header_out_of_range}"
    == "the header's final balance, or a sub-header's balance or sweep, doesn't fit in 64 bits"
}
