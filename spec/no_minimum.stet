// What the rules give a pool if they have no minimum at all. These terms never read the minimum, or
// call one that does. Keep them apart from spec/due_sweeps.stet, since the two are compared.

part of sweeps

pub spec fn plain_balance(pool: Pool, opt_out: OptOut, id: AccountId) -> Int {
  plain_excess(pool, opt_out, id) + target_of(pool, id) - plain_payment(pool, opt_out, id)
}

pub spec fn plain_payment(pool: Pool, opt_out: OptOut, id: AccountId) -> Int {
  is_swept = pool.participants.has(id) and due_bar(pool, opt_out, id) is none
  if is_swept { plain_excess(pool, opt_out, id) } else { 0 }
}

pub spec fn plain_excess(pool: Pool, opt_out: OptOut, id: AccountId) -> Int {
  opening_balance(pool, id)
    + plain_from(pool, opt_out, id, pool.participants.keys())
    - target_of(pool, id)
}

pub spec fn plain_from(pool: Pool, opt_out: OptOut, id: AccountId, ids: [AccountId]) -> Int {
  decreases (levels_below(pool, id), ids.size)

  child = ids.last() else return 0
  from_others = plain_from(pool, opt_out, id, ids[..ids.size - 1])
  is_own_child = pool.participants.has(child) and parent_in(pool, child) == id
  if not is_own_child or due_bar(pool, opt_out, child) is not none { return from_others }

  from_its_children = plain_from(pool, opt_out, child, pool.participants.keys())
  from_others + opening_balance(pool, child) + from_its_children - target_of(pool, child)
}
