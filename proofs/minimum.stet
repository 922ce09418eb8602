// Which small payments are made, and what a minimum transfer can't change.

part of sweeps

proof fn due_plan_makes_just_the_small_payments_that_help(pool: Pool, opt_out: OptOut, plan: Plan) {
  require is_due_plan(pool, opt_out, plan)

  claim pays_small_sweeps_only_against_overdrafts(pool, opt_out, plan)
  claim holds_no_small_payment_that_helps(pool, opt_out, plan)

  prove every each in plan.instructions {
    if each.amount < pool.minimum_transfer and goes_up(pool, each) {
      not opt_out.allow_negative and helps_short_sub_header(pool, opt_out, each.from)
    }
  } by {
    collected_payment_helps(pool, opt_out, each.from)
  }

  prove every id, held in plan.held_back {
    if held.reason == :below_minimum and held.instruction.from == id {
      not helps_short_sub_header(pool, opt_out, id)
    }
  } by {
    held_payment_would_not_help(pool, opt_out, id)
  }
}

// An account that has something to pay with no small payment made isn't idle.
proof fn held_payment_would_not_help(pool: Pool, opt_out: OptOut, id: AccountId) {
  claim if due_reason(pool, opt_out, id) == :below_minimum and due_excess(pool, opt_out, id) > 0 {
    not helps_short_sub_header(pool, opt_out, id)
  }

  collected_payment_helps(pool, opt_out, id)
  small_payments_take_nothing_away(pool, opt_out, id, pool.participants.keys())
}

proof fn collected_payment_helps(pool: Pool, opt_out: OptOut, id: AccountId) {
  decreases level_of(pool, id)

  spec parent = parent_in(pool, id)
  claim helps_short_sub_header(pool, opt_out, id)
    == (pool.participants.has(id) and is_collecting(pool, opt_out, parent))

  if pool.participants.has(id) {
    collected_payment_helps(pool, opt_out, parent)
    blocker_is_nearest(pool, id, parent)
  }
}

proof fn small_payments_take_nothing_away(
  pool: Pool,
  opt_out: OptOut,
  id: AccountId,
  ids: [AccountId],
) {
  decreases (levels_below(pool, id), ids.size)

  claim paid_to(pool, opt_out, :collect_all, id, ids)
    >= paid_to(pool, opt_out, :collect_none, id, ids)

  if ids.last() is some(child) {
    small_payments_take_nothing_away(pool, opt_out, id, ids[..ids.size - 1])
    if is_child(pool, child, id) {
      small_payments_take_nothing_away(pool, opt_out, child, pool.participants.keys())
    }
  }
}

// Holding back the small payments under an idle account changes nothing for a sub-header with a
// bar. Just those accounts are overdrawn that would be with every small payment made.
pub proof fn idle_accounts_change_no_overdraft(pool: Pool, opt_out: OptOut, id: AccountId) {
  require not opt_out.allow_negative, pool.participants.has(id)

  claim would_end_negative(pool, opt_out, id)
    == (due_bar(pool, opt_out, id) is not none
      and target_of(pool, id) + excess_in(pool, opt_out, :collect_all, id) < 0)

  small_payments_take_nothing_away(pool, opt_out, id, pool.participants.keys())
}

// A plan or a refusal depends on the minimum only through these four.
pub proof fn minimum_of_0_or_1_changes_nothing(pool: Pool, opt_out: OptOut, id: AccountId) {
  require pool.minimum_transfer <= 1

  claim due_reason(pool, opt_out, id) == due_bar(pool, opt_out, id)
  claim due_excess(pool, opt_out, id) == plain_excess(pool, opt_out, id)
  claim due_payment(pool, opt_out, id) == plain_payment(pool, opt_out, id)
  claim due_balance(pool, opt_out, id) == plain_balance(pool, opt_out, id)

  nothing_is_skipped(pool, opt_out, due_pass(pool, opt_out, id), id, pool.participants.keys())
}

proof fn nothing_is_skipped(
  pool: Pool,
  opt_out: OptOut,
  pass: Pass,
  id: AccountId,
  ids: [AccountId],
) {
  require pool.minimum_transfer <= 1
  decreases (levels_below(pool, id), ids.size)

  claim paid_to(pool, opt_out, pass, id, ids) == plain_from(pool, opt_out, id, ids)

  if ids.last() is some(child) {
    nothing_is_skipped(pool, opt_out, pass, id, ids[..ids.size - 1])
    if is_child(pool, child, id) {
      nothing_is_skipped(pool, opt_out, pass, child, pool.participants.keys())
    }
  }
}

// An account that's refused as overdrawn would end negative with no minimum too.
pub proof fn minimum_overdraws_no_account(pool: Pool, opt_out: OptOut, refusal: Refusal) {
  require explains_refusal(pool, opt_out, refusal)

  claim if refusal is :overdrawn(ids) {
    every id in ids { plain_balance(pool, opt_out, id) < 0 }
  }

  prove every id: AccountId {
    if not opt_out.allow_negative and would_end_negative(pool, opt_out, id) {
      plain_balance(pool, opt_out, id) < 0
    }
  } by {
    collecting_brings_no_less(pool, opt_out, id, pool.participants.keys())
  }
}

proof fn collecting_brings_no_less(pool: Pool, opt_out: OptOut, id: AccountId, ids: [AccountId]) {
  decreases (levels_below(pool, id), ids.size)

  claim paid_to(pool, opt_out, :collect_all, id, ids) >= plain_from(pool, opt_out, id, ids)

  if ids.last() is some(child) {
    collecting_brings_no_less(pool, opt_out, id, ids[..ids.size - 1])
    if is_child(pool, child, id) {
      collecting_brings_no_less(pool, opt_out, child, pool.participants.keys())
    }
  }
}
