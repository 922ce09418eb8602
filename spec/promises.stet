// What `sweep` and `sweep_with_opt_out` promise of a plan or a refusal.

part of sweeps

pub spec fn conserves_total(pool: Pool, plan: Plan) -> Bool {
  maps.sum(plan.balances, balance => balance)
    == pool.header.balance + maps.sum(pool.participants, participant => participant.balance)
}

pub spec fn leaves_no_participant_negative(pool: Pool, plan: Plan) -> Bool {
  every id, _ in pool.participants { plan.balances.get(id) is some(balance) and balance >= 0 }
}

// Paid in order, no instruction takes more from a participant than it holds at that moment.
pub spec fn never_overdraws(pool: Pool, plan: Plan) -> Bool {
  every at, each in plan.instructions {
    if pool.participants.get(each.from) is some(payer) {
      each.amount <= payer.balance + net_inflow(plan.instructions[..at], each.from)
    }
  }
}

pub spec fn joins_no_blocked_pair(pool: Pool, plan: Plan) -> Bool {
  every each in plan.instructions {
    entity_of(pool, each.from) is some(payer)
      and entity_of(pool, each.to) is some(payee)
      and not is_listed(pool, payer, payee)
  }
}

// No account sweeps with its parent while it's blocked with any account above it.
pub spec fn sweeps_nothing_blocked_above(pool: Pool, plan: Plan) -> Bool {
  every each in plan.instructions { is_clear_above(pool, swept_by(pool, each), 0) }
}

// The account is blocked with none of those above it that are at this level or deeper.
pub spec fn is_clear_above(pool: Pool, id: AccountId, level: Int) -> Bool {
  every above: AccountId {
    if is_above(pool, above, id) and level_of(pool, above) >= level {
      not are_blocked(pool, id, above)
    }
  }
}

// What holds of every plan, whatever is lifted.
pub spec fn follows_the_rules(pool: Pool, opt_out: OptOut, plan: Plan) -> Bool {
  is_due_plan(pool, opt_out, plan)
    and reaches_targets(pool, plan)
    and instructions_leave_balances(pool, plan)
    and each_instruction_joins_a_parent(pool, plan)
    and explains_held_sweeps(pool, opt_out, plan)
    and holds_only_small_sweeps_as_small(pool, plan)
    and pays_small_sweeps_only_against_overdrafts(pool, opt_out, plan)
    and holds_no_small_payment_that_helps(pool, opt_out, plan)
}

pub spec fn reaches_targets(pool: Pool, plan: Plan) -> Bool {
  every id, participant in pool.participants {
    plan.held_back.has(id) or plan.balances.get(id) == wanted_balance(participant)
  }
}

// The plan has a balance for just the pool's accounts, and each is what paying the instructions
// would leave there.
pub spec fn instructions_leave_balances(pool: Pool, plan: Plan) -> Bool {
  (every id, _ in plan.balances { id == pool.header.id or pool.participants.has(id) })
    and plan.balances.get(pool.header.id) is some(header_balance)
    and header_balance == pool.header.balance + net_inflow(plan.instructions, pool.header.id)
    and every id, participant in pool.participants {
      plan.balances.get(id) is some(balance)
        and balance == participant.balance + net_inflow(plan.instructions, id)
    }
}

pub spec fn each_instruction_joins_a_parent(pool: Pool, plan: Plan) -> Bool {
  every each in plan.instructions {
    each.amount > 0
      and ((pool.participants.has(each.from) and each.to == parent_in(pool, each.from))
        or (pool.participants.has(each.to) and each.from == parent_in(pool, each.to)))
  }
}

// Each sweep that's held back would take its account from its final balance to its target. It isn't
// among the instructions, and its reason is true.
pub spec fn explains_held_sweeps(pool: Pool, opt_out: OptOut, plan: Plan) -> Bool {
  every id, held in plan.held_back {
    pool.participants.get(id) is some(participant)
      and plan.balances.get(id) is some(balance)
      and is_sweep_of(pool, held.instruction, id, balance - wanted_balance(participant))
      and times_swept(pool, plan.instructions, id) == 0
      and is_first_reason(pool, opt_out, id, held.reason)
  }
}

// The reason is true and wasn't lifted, and no earlier reason or nearer block applies.
pub spec fn is_first_reason(pool: Pool, opt_out: OptOut, id: AccountId, reason: Reason) -> Bool {
  match reason {
    :blocked_pair => not opt_out.allow_blocked_pairs and are_blocked(pool, id, parent_in(pool, id))
    :blocked_above(above) => not opt_out.allow_blocked_pairs
      and is_above(pool, above, parent_in(pool, id))
      and are_blocked(pool, id, above)
      and is_clear_above(pool, id, level_of(pool, above) + 1)
    :target_below_zero => not opt_out.allow_negative
      and target_of(pool, id) < 0
      and (opt_out.allow_blocked_pairs or is_clear_above(pool, id, 0))
    :below_minimum => 0 < magnitude(due_excess(pool, opt_out, id)) < pool.minimum_transfer
      and (opt_out.allow_negative or target_of(pool, id) >= 0)
      and (opt_out.allow_blocked_pairs or is_clear_above(pool, id, 0))
  }
}

pub spec fn holds_only_small_sweeps_as_small(pool: Pool, plan: Plan) -> Bool {
  every _, held in plan.held_back {
    if held.reason == :below_minimum { held.instruction.amount < pool.minimum_transfer }
  }
}

// A sweep below the minimum is paid only while the no-negative default is in force, and then only
// to an account that would be negative without it, or up to help a sub-header that's short.
pub spec fn pays_small_sweeps_only_against_overdrafts(
  pool: Pool,
  opt_out: OptOut,
  plan: Plan,
) -> Bool {
  every each in plan.instructions {
    if each.amount < pool.minimum_transfer {
      not opt_out.allow_negative
        and if goes_up(pool, each) {
          helps_short_sub_header(pool, opt_out, each.from)
        } else {
          plan.balances.get(each.to) is some(balance) and balance < each.amount
        }
    }
  }
}

pub spec fn holds_no_small_payment_that_helps(pool: Pool, opt_out: OptOut, plan: Plan) -> Bool {
  every id, held in plan.held_back {
    if held.reason == :below_minimum and held.instruction.from == id {
      not helps_short_sub_header(pool, opt_out, id)
    }
  }
}

// There's a short sub-header above this account, and no idle account on the way there.
pub spec fn helps_short_sub_header(pool: Pool, opt_out: OptOut, id: AccountId) -> Bool {
  opaque

  any short: AccountId {
    is_above(pool, short, id) and is_short(pool, opt_out, short) and every between: AccountId {
      if is_above(pool, between, id) and level_of(pool, between) > level_of(pool, short) {
        not is_idle(pool, opt_out, between)
      }
    }
  }
}

// A pool is only refused if a participant would end negative, or a balance or a sweep wouldn't fit.
pub spec fn can_be_swept(pool: Pool, opt_out: OptOut) -> Bool {
  fits(due_balance(pool, opt_out, pool.header.id)) and every id, _ in pool.participants {
    (opt_out.allow_negative or not would_end_negative(pool, opt_out, id))
      and fits(due_balance(pool, opt_out, id))
      and -Int.max_value() <= due_excess(pool, opt_out, id) <= Int.max_value()
  }
}

// An overdraft is always reported, even if something wouldn't fit either. The list has each such
// account once, in the order that they were added, and no other.
pub spec fn explains_refusal(pool: Pool, opt_out: OptOut, refusal: Refusal) -> Bool {
  overdrawn = pool.participants.keys().filter(id => would_end_negative(pool, opt_out, id))
  match refusal {
    :overdrawn(ids) => not opt_out.allow_negative and ids == overdrawn and ids.size > 0
    :header_out_of_range => opt_out.allow_negative or overdrawn.size == 0
  }
}

// Only a sub-header can be reported as overdrawn when it isn't, whatever the rules for holding back
// are.
pub spec fn start_negative_or_have_children(pool: Pool, ids: [AccountId]) -> Bool {
  every id in ids {
    pool.participants.get(id) is some(participant)
      and (participant.balance < 0
        or any child in pool.participants.keys() { parent_in(pool, child) == id })
  }
}

pub spec fn would_end_negative(pool: Pool, opt_out: OptOut, id: AccountId) -> Bool {
  pool.participants.has(id) and due_balance(pool, opt_out, id) < 0
}

pub spec fn net_inflow(instructions: [Instruction], id: AccountId) -> Int {
  instructions.sum(each => inflow(each, id))
}

pub spec fn inflow(instruction: Instruction, id: AccountId) -> Int {
  received = if instruction.to == id { instruction.amount } else { 0 }
  paid = if instruction.from == id { instruction.amount } else { 0 }
  received - paid
}

pub spec fn fits(amount: Int) -> Bool { Int.min_value() <= amount <= Int.max_value() }

spec fn magnitude(amount: Int) -> Int { max(amount, -amount) }
