// Respelling a pool's entities changes neither its plan nor its refusal.
//
// Every sweep is proved to meet `can_be_swept`, `explains_refusal` and `follows_the_rules`. These
// lemmas show that those leave just one answer, and the same one for each spelling.

import ../sweeps { AccountId, Instruction, OptOut, Pass, Plan, Pool, Refusal }
import ../sweeps { can_be_swept, explains_refusal, follows_the_rules, would_end_negative }
import ../sweeps { are_due_instructions, are_in_paying_order, goes_before, is_due_instruction }
import ../sweeps { blocker_above, due_bar, excess_in, is_collecting, paid_to }
import ../sweeps { due_balance, due_excess, due_payment, due_reason }
import ../sweeps { are_blocked, is_child, is_listed, is_same_entity, level_of, levels_below }
import ../sweeps { opening_balance, parent_in, position_in, target_of }

// The two pools differ at most in how they spell their entities.
pub spec fn is_respelling(pool: Pool, other: Pool) -> Bool {
  pool.header.id == other.header.id
    and pool.header.balance == other.header.balance
    and is_same_entity(pool.header.entity, other.header.entity)
    and pool.participants.keys() == other.participants.keys()
    and pool.nested == other.nested
    and pool.minimum_transfer == other.minimum_transfer
    and (every id, participant in pool.participants {
      other.participants.get(id) is some(twin)
        and twin.balance == participant.balance
        and twin.rule == participant.rule
        and is_same_entity(twin.entity, participant.entity)
    })
    and (every pair in pool.blocked_pairs { is_listed(other, pair.0, pair.1) })
    and every pair in other.blocked_pairs { is_listed(pool, pair.0, pair.1) }
}

pub proof fn spelling_changes_no_refusal(pool: Pool, other: Pool, opt_out: OptOut) {
  require is_respelling(pool, other)

  claim can_be_swept(pool, opt_out) == can_be_swept(other, opt_out)
  claim every refusal: Refusal, other_refusal: Refusal {
    if explains_refusal(pool, opt_out, refusal)
        and explains_refusal(other, opt_out, other_refusal) {
      refusal == other_refusal
    }
  }

  same_dues(pool, other, opt_out)
  filter_same(
    pool.participants.keys(),
    id => would_end_negative(pool, opt_out, id),
    id => would_end_negative(other, opt_out, id),
  )
}

pub proof fn spelling_changes_no_plan(
  pool: Pool,
  other: Pool,
  opt_out: OptOut,
  plan: Plan,
  other_plan: Plan,
) {
  require is_respelling(pool, other)
  require follows_the_rules(pool, opt_out, plan), follows_the_rules(other, opt_out, other_plan)

  claim plan == other_plan

  same_dues(pool, other, opt_out)
  same_instructions(pool, other, opt_out, plan.instructions, other_plan.instructions)

  prove every id: AccountId { plan.balances.get(id) == other_plan.balances.get(id) }
  prove every id: AccountId { plan.held_back.has(id) == other_plan.held_back.has(id) }
  prove every id, held in plan.held_back { other_plan.held_back.get(id) == held }
}

// The two pools have the same accounts, in the same places and with the same amounts and blocks.
spec fn have_same_accounts(pool: Pool, other: Pool) -> Bool {
  pool.header.id == other.header.id
    and pool.minimum_transfer == other.minimum_transfer
    and pool.participants.keys() == other.participants.keys()
    and (every id: AccountId {
      pool.participants.has(id) == other.participants.has(id)
        and position_in(pool, id) == position_in(other, id)
        and parent_in(pool, id) == parent_in(other, id)
        and level_of(pool, id) == level_of(other, id)
        and opening_balance(pool, id) == opening_balance(other, id)
        and target_of(pool, id) == target_of(other, id)
    })
    and every first: AccountId, second: AccountId {
      are_blocked(pool, first, second) == are_blocked(other, first, second)
    }
}

proof fn same_accounts(pool: Pool, other: Pool) {
  require is_respelling(pool, other)

  claim have_same_accounts(pool, other)

  prove every id: AccountId { pool.participants.has(id) == other.participants.has(id) }
  prove every id: AccountId { position_in(pool, id) == position_in(other, id) }
  prove every id: AccountId { pool.nested.get(id) == other.nested.get(id) }
}

proof fn same_dues(pool: Pool, other: Pool, opt_out: OptOut) {
  require is_respelling(pool, other)

  claim have_same_accounts(pool, other)
  claim every id: AccountId {
    due_reason(pool, opt_out, id) == due_reason(other, opt_out, id)
      and due_excess(pool, opt_out, id) == due_excess(other, opt_out, id)
      and due_payment(pool, opt_out, id) == due_payment(other, opt_out, id)
      and due_balance(pool, opt_out, id) == due_balance(other, opt_out, id)
  }

  same_accounts(pool, other)
  prove every id: AccountId { due_bar(pool, opt_out, id) == due_bar(other, opt_out, id) } by {
    same_blocker(pool, other, id, id)
  }

  prove every id: AccountId, pass: Pass {
    excess_in(pool, opt_out, pass, id) == excess_in(other, opt_out, pass, id)
  } by {
    same_paid_to(pool, other, opt_out, pass, id, pool.participants.keys())
  }

  prove every id: AccountId {
    is_collecting(pool, opt_out, id) == is_collecting(other, opt_out, id)
  } by {
    same_collecting(pool, other, opt_out, id)
  }
}

proof fn same_collecting(pool: Pool, other: Pool, opt_out: OptOut, id: AccountId) {
  require have_same_accounts(pool, other)
  require every each: AccountId, pass: Pass {
    due_bar(pool, opt_out, each) == due_bar(other, opt_out, each)
      and excess_in(pool, opt_out, pass, each) == excess_in(other, opt_out, pass, each)
  }

  decreases level_of(pool, id)

  claim is_collecting(pool, opt_out, id) == is_collecting(other, opt_out, id)

  if pool.participants.has(id) { same_collecting(pool, other, opt_out, parent_in(pool, id)) }
}

proof fn same_blocker(pool: Pool, other: Pool, id: AccountId, start: AccountId) {
  require have_same_accounts(pool, other)
  decreases level_of(pool, start)

  claim blocker_above(pool, id, start) == blocker_above(other, id, start)

  if pool.participants.has(start) { same_blocker(pool, other, id, parent_in(pool, start)) }
}

proof fn same_paid_to(
  pool: Pool,
  other: Pool,
  opt_out: OptOut,
  pass: Pass,
  id: AccountId,
  ids: [AccountId],
) {
  require have_same_accounts(pool, other)
  require every each: AccountId {
    due_bar(pool, opt_out, each) == due_bar(other, opt_out, each)
  }

  decreases (levels_below(pool, id), ids.size)

  claim paid_to(pool, opt_out, pass, id, ids) == paid_to(other, opt_out, pass, id, ids)

  if ids.last() is some(child) {
    same_paid_to(pool, other, opt_out, pass, id, ids[..ids.size - 1])
    if is_child(pool, child, id) {
      same_paid_to(pool, other, opt_out, pass, child, pool.participants.keys())
    }
  }
}

// Both lists have the same instructions, and the paying order leaves no ties.
proof fn same_instructions(
  pool: Pool,
  other: Pool,
  opt_out: OptOut,
  first: [Instruction],
  second: [Instruction],
) {
  require have_same_accounts(pool, other)
  require every id: AccountId {
    due_payment(pool, opt_out, id) == due_payment(other, opt_out, id)
  }

  require are_due_instructions(pool, opt_out, first), are_in_paying_order(pool, first)
  require are_due_instructions(other, opt_out, second), are_in_paying_order(other, second)

  claim first == second

  prove every each: Instruction {
    is_due_instruction(pool, opt_out, each) == is_due_instruction(other, opt_out, each)
  }

  prove every each in first { second.has(each) } by {
    has_what_is_due(other, opt_out, second, each)
  }

  // The same goes the other way.
  prove every each in second { first.has(each) }
  prove are_in_paying_order(pool, second)

  same_members_sorted(first, second, (a, b) => goes_before(pool, a, b))
}

proof fn has_what_is_due(
  pool: Pool,
  opt_out: OptOut,
  instructions: [Instruction],
  due: Instruction,
) {
  require are_due_instructions(pool, opt_out, instructions), is_due_instruction(pool, opt_out, due)

  claim instructions.has(due)
}
