// What each account's sweep should be, and whether it should be paid. planner/worksheet.stet
// explains the words.
//
// The terms build on each other in four steps: the bars, the sweeps in one pass, the pass that each
// account follows, and so what's finally due.

part of sweeps

// Why a participant's sweep should be held back, whatever its amount.
pub spec fn due_bar(pool: Pool, opt_out: OptOut, id: AccountId) -> Reason? {
  opaque

  if not opt_out.allow_blocked_pairs and due_block(pool, id) is some(reason) { return reason }
  if not opt_out.allow_negative and target_of(pool, id) < 0 { return :target_below_zero }
  none
}

pub spec fn due_block(pool: Pool, id: AccountId) -> Reason? {
  above = blocker_above(pool, id, id) else return none
  if above == parent_in(pool, id) { :blocked_pair } else { :blocked_above(above) }
}

// The nearest account above `start` that `id` is blocked with.
pub spec fn blocker_above(pool: Pool, id: AccountId, start: AccountId) -> AccountId? {
  decreases level_of(pool, start)
  claim if result is some(above) { are_blocked(pool, id, above) and is_account(pool, above) }

  if not pool.participants.has(start) { return none }
  parent = parent_in(pool, start)
  if are_blocked(pool, id, parent) { parent } else { blocker_above(pool, id, parent) }
}

// What an account holds over its target in this pass, once its children's sweeps are paid.
internal spec fn excess_in(pool: Pool, opt_out: OptOut, pass: Pass, id: AccountId) -> Int {
  opaque

  decreases (levels_below(pool, id), 1, 0)

  opening_balance(pool, id)
    + paid_to(pool, opt_out, pass, id, pool.participants.keys())
    - target_of(pool, id)
}

// What an account gets in this pass from those of `ids` that are its children, less what it pays
// them.
internal spec fn paid_to(
  pool: Pool,
  opt_out: OptOut,
  pass: Pass,
  id: AccountId,
  ids: [AccountId],
) -> Int {
  decreases (levels_below(pool, id), 0, ids.size)

  last = ids.last() else return 0
  from_last = if is_child(pool, last, id) { payment_in(pool, opt_out, pass, last) } else { 0 }
  paid_to(pool, opt_out, pass, id, ids[..ids.size - 1]) + from_last
}

// What an account pays its parent in this pass. It's negative if the parent pays.
spec fn payment_in(pool: Pool, opt_out: OptOut, pass: Pass, id: AccountId) -> Int {
  decreases (levels_below(pool, id), 2, 0)

  if not pool.participants.has(id) or due_bar(pool, opt_out, id) is not none { return 0 }
  excess = excess_in(pool, opt_out, pass, id)
  if is_skipped(pool, opt_out, pass, id, excess) { 0 } else { excess }
}

// The minimum holds back a sweep of this excess in this pass. It's below the minimum, and is
// neither a small payment that the pass makes nor needed to keep its account from ending negative.
spec fn is_skipped(pool: Pool, opt_out: OptOut, pass: Pass, id: AccountId, excess: Int) -> Bool {
  if excess == 0 or magnitude(excess) >= pool.minimum_transfer { return false }
  if pass == :collect_all and excess > 0 { return false }
  opt_out.allow_negative or target_of(pool, id) + excess >= 0
}

// The account has a bar, and would end negative against the default with no small payment made.
pub spec fn is_short(pool: Pool, opt_out: OptOut, id: AccountId) -> Bool {
  pool.participants.has(id)
    and due_bar(pool, opt_out, id) is not none
    and not opt_out.allow_negative
    and target_of(pool, id) + excess_in(pool, opt_out, :collect_none, id) < 0
}

// The account has no sweep paid in either direction, whether all the small payments under it are
// made or none.
pub spec fn is_idle(pool: Pool, opt_out: OptOut, id: AccountId) -> Bool {
  payment_in(pool, opt_out, :collect_all, id) == 0
    and payment_in(pool, opt_out, :collect_none, id) == 0
}

// The small payments to this account are made. It's short, or it isn't idle and its parent
// collects.
pub spec fn is_collecting(pool: Pool, opt_out: OptOut, id: AccountId) -> Bool {
  decreases level_of(pool, id)
  claim if result {
    any short in pool.participants.keys() { is_short(pool, opt_out, short) }
  }

  if not pool.participants.has(id) { return false }
  is_short(pool, opt_out, id)
    or (not is_idle(pool, opt_out, id) and is_collecting(pool, opt_out, parent_in(pool, id)))
}

// The pass that an account takes its excess from.
spec fn due_pass(pool: Pool, opt_out: OptOut, id: AccountId) -> Pass {
  if is_collecting(pool, opt_out, id) { :collect_all } else { :collect_none }
}

// What an account holds over its target once its children's sweeps are paid.
pub spec fn due_excess(pool: Pool, opt_out: OptOut, id: AccountId) -> Int {
  excess_in(pool, opt_out, due_pass(pool, opt_out, id), id)
}

// Why a participant's sweep should be held back, if it has one.
pub spec fn due_reason(pool: Pool, opt_out: OptOut, id: AccountId) -> Reason? {
  opaque

  if due_bar(pool, opt_out, id) is some(reason) { return reason }
  if is_skipped(pool, opt_out, due_pass(pool, opt_out, id), id, due_excess(pool, opt_out, id)) {
    return :below_minimum
  }

  none
}

// What an account should pay its parent. It's negative if the parent should pay.
pub spec fn due_payment(pool: Pool, opt_out: OptOut, id: AccountId) -> Int {
  is_swept = pool.participants.has(id) and due_reason(pool, opt_out, id) is none
  if is_swept { due_excess(pool, opt_out, id) } else { 0 }
}

pub spec fn due_balance(pool: Pool, opt_out: OptOut, id: AccountId) -> Int {
  target_of(pool, id) + due_excess(pool, opt_out, id) - due_payment(pool, opt_out, id)
}
