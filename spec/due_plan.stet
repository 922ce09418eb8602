// The one plan that's due, given what each account's sweep should be.

part of sweeps

// The plan is the one that the rules call for. The other claims about it follow from this.
pub spec fn is_due_plan(pool: Pool, opt_out: OptOut, plan: Plan) -> Bool {
  are_due_balances(pool, opt_out, plan.balances)
    and are_due_holds(pool, opt_out, plan.held_back)
    and are_due_instructions(pool, opt_out, plan.instructions)
    and are_in_paying_order(pool, plan.instructions)
}

pub spec fn are_due_balances(pool: Pool, opt_out: OptOut, balances: Map<AccountId, Int>) -> Bool {
  balances.keys() == pool.participants.keys() + [pool.header.id]
    and every id, balance in balances { balance == due_balance(pool, opt_out, id) }
}

// Just the participants that have a sweep, and a reason against it, are listed.
pub spec fn are_due_holds(
  pool: Pool,
  opt_out: OptOut,
  held_back: Map<AccountId, HeldBack>,
) -> Bool {
  (every id, held in held_back {
    pool.participants.has(id)
      and due_reason(pool, opt_out, id) == held.reason
      and is_sweep_of(pool, held.instruction, id, due_excess(pool, opt_out, id))
  })
    and every id, _ in pool.participants {
      held_back.has(id)
        or due_excess(pool, opt_out, id) == 0
        or due_reason(pool, opt_out, id) is none
    }
}

// A participant that's due to sweep has exactly one instruction, and there are no others. Balances
// alone would allow a payment out and back, or a split sweep.
pub spec fn are_due_instructions(pool: Pool, opt_out: OptOut, instructions: [Instruction]) -> Bool {
  (every each in instructions { is_due_instruction(pool, opt_out, each) })
    and every id, _ in pool.participants {
      times_swept(pool, instructions, id) == if due_payment(pool, opt_out, id) == 0 { 0 } else { 1 }
    }
}

pub spec fn is_due_instruction(pool: Pool, opt_out: OptOut, instruction: Instruction) -> Bool {
  id = swept_by(pool, instruction)
  pool.participants.has(id) and is_sweep_of(pool, instruction, id, due_payment(pool, opt_out, id))
}

// The instruction moves this excess to the account's parent, or covers this shortfall from there.
pub spec fn is_sweep_of(pool: Pool, instruction: Instruction, id: AccountId, excess: Int) -> Bool {
  parent = parent_in(pool, id)
  instruction.amount > 0
    and if excess > 0 {
      instruction.from == id and instruction.to == parent and instruction.amount == excess
    } else {
      instruction.from == parent and instruction.to == id and instruction.amount == -excess
    }
}

pub spec fn times_swept(pool: Pool, instructions: [Instruction], id: AccountId) -> Int {
  instructions.count(each => swept_by(pool, each) == id)
}

pub spec fn are_in_paying_order(pool: Pool, instructions: [Instruction]) -> Bool {
  every later in 0..instructions.size {
    every earlier in 0..later {
      goes_before(pool, instructions[earlier], instructions[later])
    }
  }
}

// Payments to a parent come first, deepest level first, and then payments from one. Otherwise they
// follow the order that the accounts were added.
pub spec fn goes_before(pool: Pool, first: Instruction, second: Instruction) -> Bool {
  if goes_up(pool, first) != goes_up(pool, second) { return goes_up(pool, first) }
  if goes_up(pool, first) and level_of(pool, first.from) != level_of(pool, second.from) {
    return level_of(pool, first.from) > level_of(pool, second.from)
  }

  position_in(pool, swept_by(pool, first)) < position_in(pool, swept_by(pool, second))
}

pub spec fn goes_up(pool: Pool, instruction: Instruction) -> Bool {
  level_of(pool, instruction.from) > level_of(pool, instruction.to)
}

// The account whose own sweep this is, which is the lower of its two ends.
pub spec fn swept_by(pool: Pool, instruction: Instruction) -> AccountId {
  if goes_up(pool, instruction) { instruction.from } else { instruction.to }
}
