// The steps that the planner's loops rest on.

part of sweeps

proof fn from_children_if_is_a_sum(pool: Pool, opt_out: OptOut, pass: Pass, id: AccountId) {
  claim from_children_if(pool, opt_out, pass, id)
    == paid_to_if(pool, opt_out, pass, id, pool.participants.keys())
}

proof fn children_come_later(pool: Pool, opt_out: OptOut, pass: Pass, at: Int) {
  require 0 <= at < pool.participants.size

  spec id = account_at(pool, at)
  claim from_children_if(pool, opt_out, pass, id)
    == paid_to_if(pool, opt_out, pass, id, pool.participants.keys()[at + 1..])

  from_children_if_is_a_sum(pool, opt_out, pass, id)
}

proof fn one_more_paid(
  pool: Pool,
  opt_out: OptOut,
  instructions: [Instruction],
  round: Int,
  at: Int,
  next: Instruction,
) {
  require are_paid_up_to(pool, opt_out, instructions, round, at), 0 <= at < pool.participants.size
  require is_sweep_of(
    pool,
    next,
    account_at(pool, at),
    due_payment(pool, opt_out, account_at(pool, at)),
  )
  require due_round(pool, opt_out, account_at(pool, at)) == round

  claim are_paid_up_to(pool, opt_out, instructions + [next], round, at + 1)

  prove swept_by(pool, next) == account_at(pool, at)
  prove every each in instructions { goes_before(pool, each, next) }
}

proof fn none_more_paid(
  pool: Pool,
  opt_out: OptOut,
  instructions: [Instruction],
  round: Int,
  at: Int,
) {
  require are_paid_up_to(pool, opt_out, instructions, round, at), 0 <= at < pool.participants.size
  require due_payment(pool, opt_out, account_at(pool, at)) == 0
    or due_round(pool, opt_out, account_at(pool, at)) != round

  claim are_paid_up_to(pool, opt_out, instructions, round, at + 1)
}
