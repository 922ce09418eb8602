// The plan that's due keeps the total, its instructions leave its balances, and no participant pays
// more than it holds.

part of sweeps

proof fn due_plan_keeps_the_total(pool: Pool, opt_out: OptOut, plan: Plan) {
  require is_due_plan(pool, opt_out, plan)

  claim conserves_total(pool, plan)

  ids = pool.participants.keys()
  accounts = ids + [pool.header.id]

  prove every id in accounts {
    due_balance(pool, opt_out, id)
      == opening_balance(pool, id)
        + due_from_children(pool, opt_out, id)
        - due_payment(pool, opt_out, id)
  } by {
    due_balance_adds_up(pool, opt_out, id)
  }

  // Whatever an account pays, its parent receives.
  prove every child in ids {
    due_payment(pool, opt_out, child) == accounts.sum(id => if parent_in(pool, child) == id {
      due_payment(pool, opt_out, child)
    } else {
      0
    })
  } by {
    sum_at_one_id(pool, parent_in(pool, child), due_payment(pool, opt_out, child))
  }

  sum_by_rows_or_columns(
    accounts,
    ids,
    (id, child) => if parent_in(pool, child) == id { due_payment(pool, opt_out, child) } else { 0 },
    id => due_from_children(pool, opt_out, id),
    child => due_payment(pool, opt_out, child),
  )

  prove accounts.sum(id => due_balance(pool, opt_out, id))
    == accounts.sum(id => opening_balance(pool, id))
      + accounts.sum(id => due_from_children(pool, opt_out, id))
      - accounts.sum(id => due_payment(pool, opt_out, id))
  prove accounts.sum(id => due_payment(pool, opt_out, id))
    == ids.sum(id => due_payment(pool, opt_out, id))
  prove plan.balances.entry_list().map(entry => entry.value)
    == accounts.map(id => due_balance(pool, opt_out, id))
  prove maps.sum(plan.balances, balance => balance)
    == accounts.sum(id => due_balance(pool, opt_out, id))
  prove pool.participants.entry_list().map(entry => entry.value.balance)
    == ids.map(id => opening_balance(pool, id))
  prove maps.sum(pool.participants, each => each.balance)
    == ids.sum(id => opening_balance(pool, id))
}

// What an account's children are due to pay it, less what it's due to pay them.
pub spec fn due_from_children(pool: Pool, opt_out: OptOut, id: AccountId) -> Int {
  opaque

  pool.participants.keys()
    .sum(child => if parent_in(pool, child) == id { due_payment(pool, opt_out, child) } else { 0 })
}

// The accounts follow different passes, but their figures still add up.
proof fn due_balance_adds_up(pool: Pool, opt_out: OptOut, id: AccountId) {
  claim due_balance(pool, opt_out, id)
    == opening_balance(pool, id)
      + due_from_children(pool, opt_out, id)
      - due_payment(pool, opt_out, id)

  // A child collects just as its parent does, unless it has a bar or is idle, and then it pays
  // nothing either way.
  pass = due_pass(pool, opt_out, id)
  prove every child in pool.participants.keys() {
    if parent_in(pool, child) == id {
      due_payment(pool, opt_out, child) == payment_in(pool, opt_out, pass, child)
    }
  }

  paid_to_is_a_sum(pool, opt_out, pass, id, pool.participants.keys())
}

// Each account is in the pool just once.
proof fn sum_at_one_id(pool: Pool, one: AccountId, amount: Int) {
  spec ids = pool.participants.keys()

  claim ids.sum(id => if one == id { amount } else { 0 })
    == if pool.participants.has(one) { amount } else { 0 }
}

proof fn inflow_is_due(pool: Pool, opt_out: OptOut, instructions: [Instruction], id: AccountId) {
  require are_due_instructions(pool, opt_out, instructions)

  claim net_inflow(instructions, id)
    == due_from_children(pool, opt_out, id) - due_payment(pool, opt_out, id)

  ids = pool.participants.keys()
  prove every each in instructions {
    inflow(each, id) == ids.sum(child => if swept_by(pool, each) == child {
      due_inflow(pool, opt_out, child, id)
    } else {
      0
    })
  } by {
    sum_at_one_id(pool, swept_by(pool, each), inflow(each, id))
  }

  sum_by_rows_or_columns(
    instructions,
    ids,
    (each, child) => if swept_by(pool, each) == child {
      due_inflow(pool, opt_out, child, id)
    } else {
      0
    },
    each => inflow(each, id),
    child => due_inflow(pool, opt_out, child, id),
  )
}

// What one account's sweep is due to bring into another, or into itself.
spec fn due_inflow(pool: Pool, opt_out: OptOut, swept: AccountId, id: AccountId) -> Int {
  received = if parent_in(pool, swept) == id { due_payment(pool, opt_out, swept) } else { 0 }
  paid = if id == swept { due_payment(pool, opt_out, id) } else { 0 }
  received - paid
}

// Once an account has paid, nothing more comes in. So it never holds less than it ends with.
proof fn due_plan_never_overdraws(pool: Pool, opt_out: OptOut, plan: Plan) {
  require follows_the_rules(pool, opt_out, plan)

  claim if leaves_no_participant_negative(pool, plan) { never_overdraws(pool, plan) }

  instructions = plan.instructions
  prove every at, each in instructions {
    net_inflow(instructions, each.from) <= net_inflow(instructions[..at], each.from) - each.amount
  } by {
    payer_receives_no_more(pool, opt_out, instructions, at)
  }
}

proof fn payer_receives_no_more(pool: Pool, opt_out: OptOut, instructions: [Instruction], at: Int) {
  require are_due_instructions(pool, opt_out, instructions), are_in_paying_order(pool, instructions)
  require 0 <= at < instructions.size

  spec paid = instructions[at]
  claim net_inflow(instructions, paid.from)
    <= net_inflow(instructions[..at], paid.from) - paid.amount

  rest = instructions[at + 1..]
  prove every later in rest { inflow(later, paid.from) <= 0 }
}
