// The steps that the planner's loops rest on.

part of sweeps

// `paid_to` can't be written as this sum, since a spec function can't recurse inside a closure.
proof fn paid_to_is_a_sum(
  pool: Pool,
  opt_out: OptOut,
  pass: Pass,
  id: AccountId,
  ids: [AccountId],
) {
  decreases ids.size

  claim paid_to(pool, opt_out, pass, id, ids) == ids.sum(child => if is_child(pool, child, id) {
    payment_in(pool, opt_out, pass, child)
  } else {
    0
  })

  if ids.size > 0 {
    paid_to_is_a_sum(pool, opt_out, pass, id, ids[..ids.size - 1])
  }
}

proof fn children_come_later(pool: Pool, opt_out: OptOut, pass: Pass, at: Int) {
  require 0 <= at < pool.participants.size

  spec id = account_at(pool, at)
  spec ids = pool.participants.keys()
  claim paid_to(pool, opt_out, pass, id, ids) == paid_to(pool, opt_out, pass, id, ids[at + 1..])
}

// Settling one more account adds its payment to what its parent gets, and to no other's.
proof fn one_more_settled(pool: Pool, opt_out: OptOut, pass: Pass, at: Int, id: AccountId) {
  require 0 <= at < pool.participants.size

  spec next = account_at(pool, at)
  spec ids = pool.participants.keys()
  claim paid_to(pool, opt_out, pass, id, ids[at..])
    == paid_to(pool, opt_out, pass, id, ids[at + 1..])
      + if parent_in(pool, next) == id { payment_in(pool, opt_out, pass, next) } else { 0 }
}

proof fn one_more_paid(
  pool: Pool,
  opt_out: OptOut,
  instructions: [Instruction],
  round: Int,
  at: Int,
  next: Instruction,
) {
  require are_paid_up_to(pool, opt_out, instructions, round, at), 0 <= at < pool.participants.size
  require is_sweep_of(
    pool,
    next,
    account_at(pool, at),
    due_payment(pool, opt_out, account_at(pool, at)),
  )
  require due_round(pool, opt_out, account_at(pool, at)) == round

  claim are_paid_up_to(pool, opt_out, instructions + [next], round, at + 1)

  prove swept_by(pool, next) == account_at(pool, at)
  prove every each in instructions { goes_before(pool, each, next) }
}

proof fn none_more_paid(
  pool: Pool,
  opt_out: OptOut,
  instructions: [Instruction],
  round: Int,
  at: Int,
) {
  require are_paid_up_to(pool, opt_out, instructions, round, at), 0 <= at < pool.participants.size
  require due_payment(pool, opt_out, account_at(pool, at)) == 0
    or due_round(pool, opt_out, account_at(pool, at)) != round

  claim are_paid_up_to(pool, opt_out, instructions, round, at + 1)
}
