// The plan that's due follows the rules and crosses no block, and an overdraft has a cause.

part of sweeps

proof fn due_plan_follows_the_rules(pool: Pool, opt_out: OptOut, plan: Plan) {
  require is_due_plan(pool, opt_out, plan)

  claim follows_the_rules(pool, opt_out, plan)

  prove every id: AccountId {
    if is_account(pool, id) {
      plan.balances.get(id) == due_balance(pool, opt_out, id)
    } else {
      not plan.balances.has(id)
    }
  }

  prove every id: AccountId {
    opening_balance(pool, id) + net_inflow(plan.instructions, id) == due_balance(pool, opt_out, id)
  } by {
    due_balance_adds_up(pool, opt_out, id)
    inflow_is_due(pool, opt_out, plan.instructions, id)
  }

  prove every id, held in plan.held_back { is_first_reason(pool, opt_out, id, held.reason) } by {
    due_reason_is_true(pool, opt_out, id)
  }

  prove reaches_targets(pool, plan)
  prove instructions_leave_balances(pool, plan)
  prove each_instruction_joins_a_parent(pool, plan)
  prove explains_held_sweeps(pool, opt_out, plan)

  due_plan_makes_just_the_small_payments_that_help(pool, opt_out, plan)
}

proof fn due_plan_crosses_no_block(pool: Pool, opt_out: OptOut, plan: Plan) {
  require is_due_plan(pool, opt_out, plan)

  claim opt_out.allow_blocked_pairs or sweeps_nothing_blocked_above(pool, plan)
  claim opt_out.allow_blocked_pairs or joins_no_blocked_pair(pool, plan)

  if not opt_out.allow_blocked_pairs {
    prove every each in plan.instructions { is_clear_above(pool, swept_by(pool, each), 0) } by {
      due_reason_is_true(pool, opt_out, swept_by(pool, each))
    }
  }
}

proof fn due_reason_is_true(pool: Pool, opt_out: OptOut, id: AccountId) {
  claim match due_reason(pool, opt_out, id) {
    some(reason) => is_first_reason(pool, opt_out, id, reason)
    none => opt_out.allow_blocked_pairs or is_clear_above(pool, id, 0)
  }

  blocker_is_nearest(pool, id, id)
}

proof fn blocker_is_nearest(pool: Pool, id: AccountId, start: AccountId) {
  decreases level_of(pool, start)

  spec blocker = blocker_above(pool, id, start)
  claim if blocker is some(above) { is_above(pool, above, start) }
  claim every other: AccountId {
    if is_above(pool, other, start) { level_of(pool, other) < level_of(pool, start) }
  }

  claim every other: AccountId {
    if is_above(pool, other, start) and are_blocked(pool, id, other) {
      blocker is some(above) and level_of(pool, other) <= level_of(pool, above)
    }
  }

  if pool.participants.has(start) { blocker_is_nearest(pool, id, parent_in(pool, start)) }
}

proof fn childless_overdrafts_start_negative(pool: Pool, opt_out: OptOut, ids: [AccountId]) {
  require not opt_out.allow_negative, every id in ids { would_end_negative(pool, opt_out, id) }

  claim start_negative_or_have_children(pool, ids)
}
