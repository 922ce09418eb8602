// Ties the planner's lists to the accounts. Only the planner's own claims use these terms.

part of sweeps

spec fn account_at(pool: Pool, at: Int) -> AccountId {
  pool.participants.keys().get(at) else pool.header.id
}

spec fn are_links(pool: Pool, links: [Link]) -> Bool {
  links.size == pool.participants.size and every at, link in links { is_link(pool, at, link) }
}

spec fn is_link(pool: Pool, at: Int, link: Link) -> Bool {
  id = account_at(pool, at)
  (0 <= link.parent < at or link.parent == pool.participants.size)
    and account_at(pool, link.parent) == parent_in(pool, id)
    and link.level == level_of(pool, id)
    and 1 <= link.level <= last_level()
}

spec fn key_of(entity: Entity) -> EntityKey { EntityKey { bytes: plain_spelling(entity) } }

spec fn are_due_bars(pool: Pool, opt_out: OptOut, bars: [Reason?]) -> Bool {
  bars.size == pool.participants.size
    and every at, bar in bars { bar == due_bar(pool, opt_out, account_at(pool, at)) }
}

spec fn are_short_accounts(pool: Pool, opt_out: OptOut, are_short: [Bool]) -> Bool {
  are_short.size == pool.participants.size
    and every at, each in are_short { each == is_short(pool, opt_out, account_at(pool, at)) }
}

spec fn are_due_passes(pool: Pool, opt_out: OptOut, passes: [Pass]) -> Bool {
  passes.size == pool.participants.size
    and every at, pass in passes { pass == due_pass(pool, opt_out, account_at(pool, at)) }
}

spec fn are_held_sweeps(pool: Pool, opt_out: OptOut, are_held: [Bool]) -> Bool {
  are_held.size == pool.participants.size and every at, is_held in are_held {
    is_held == (due_reason(pool, opt_out, account_at(pool, at)) is not none)
  }
}

// The list has what `excess_of` gives for each account, including the header.
spec fn are_excesses(pool: Pool, excesses: [i128], excess_of: fn(AccountId) -> Int) -> Bool {
  excesses.size == pool.participants.size + 1 and every at, excess in excesses {
    excess == excess_of(account_at(pool, at)) and magnitude(excess) <= excess_limit()
  }
}

// This is more than all of a pool's excesses can add up to, and well within an i128.
spec fn excess_limit() -> Int { 1 << 120 }

spec fn is_worked_out(pool: Pool, sheet: Worksheet) -> Bool {
  are_links(pool, sheet.links)
    and are_due_bars(pool, sheet.opt_out, sheet.bars)
    and are_held_sweeps(pool, sheet.opt_out, sheet.are_held)
    and are_excesses(pool, sheet.excesses, id => due_excess(pool, sheet.opt_out, id))
}

spec fn every_sweep_fits(sheet: Worksheet) -> Bool {
  every at, excess in sheet.excesses {
    at == sheet.links.size or magnitude(excess) <= Int.max_value()
  }
}

// The rounds count from 0, with one for each level and then one for all the payments from a parent.
spec fn last_round() -> Int { last_level() }

spec fn due_round(pool: Pool, opt_out: OptOut, id: AccountId) -> Int {
  if due_payment(pool, opt_out, id) > 0 { levels_below(pool, id) } else { last_round() }
}

// The account is due to sweep, in an earlier round or from an earlier position in this one.
spec fn is_paid_before(pool: Pool, opt_out: OptOut, id: AccountId, round: Int, at: Int) -> Bool {
  own_round = due_round(pool, opt_out, id)
  due_payment(pool, opt_out, id) != 0
    and (own_round < round or (own_round == round and position_in(pool, id) < at))
}

// The instructions are just those that are due before this round gets to this position, in order.
spec fn are_paid_up_to(
  pool: Pool,
  opt_out: OptOut,
  instructions: [Instruction],
  round: Int,
  at: Int,
) -> Bool {
  opaque

  are_in_paying_order(pool, instructions)
    and (every each in instructions {
      is_due_instruction(pool, opt_out, each)
        and is_paid_before(pool, opt_out, swept_by(pool, each), round, at)
    })
    and every id, _ in pool.participants {
      times_swept(pool, instructions, id)
        == if is_paid_before(pool, opt_out, id, round, at) { 1 } else { 0 }
    }
}
