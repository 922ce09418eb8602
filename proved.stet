// Proves that respelling a pool's entities changes neither its plan nor its refusal.
//
// Every sweep is proved to meet `can_be_swept`, `explains_refusal` and `follows_the_rules`. These
// lemmas show that those leave just one answer, and the same one for each spelling.

import ./sweeps { AccountId, Instruction, OptOut, Plan, Pool, Refusal }
import ./sweeps { can_be_swept, explains_refusal, follows_the_rules, is_listed, is_same_entity }
import ./sweeps { collection_routes, due_balance, due_change, funding_routes, would_end_negative }
import ./sweeps { inflow, net_inflow, times_named, wanted_balance }

// The two pools differ at most in how they spell their entities.
pub spec fn is_respelling(pool: Pool, other: Pool) -> Bool {
  pool.header.id == other.header.id
    and pool.header.balance == other.header.balance
    and is_same_entity(pool.header.entity, other.header.entity)
    and pool.participants.keys() == other.participants.keys()
    and (every id, participant in pool.participants {
      other.participants.get(id) is some(twin)
        and twin.balance == participant.balance
        and twin.rule == participant.rule
        and is_same_entity(twin.entity, participant.entity)
    })
    and (every pair in pool.blocked_pairs { is_listed(other, pair.0, pair.1) })
    and every pair in other.blocked_pairs { is_listed(pool, pair.0, pair.1) }
}

pub proof fn spelling_changes_no_refusal(pool: Pool, other: Pool, opt_out: OptOut) {
  require is_respelling(pool, other)

  claim can_be_swept(pool, opt_out) == can_be_swept(other, opt_out)
  claim every refusal: Refusal, other_refusal: Refusal {
    if explains_refusal(pool, opt_out, refusal)
        and explains_refusal(other, opt_out, other_refusal) {
      refusal == other_refusal
    }
  }

  prove pool.participants.entry_list()
      .map(entry => entry.value.balance - due_balance(pool, opt_out, entry.value))
    == other.participants.entry_list()
      .map(entry => entry.value.balance - due_balance(other, opt_out, entry.value))

  filter_same(
    pool.participants.keys(),
    id => would_end_negative(pool, opt_out, id),
    id => would_end_negative(other, opt_out, id),
  )
}

pub proof fn spelling_changes_no_plan(
  pool: Pool,
  other: Pool,
  opt_out: OptOut,
  plan: Plan,
  other_plan: Plan,
) {
  require is_respelling(pool, other)
  require follows_the_rules(pool, opt_out, plan), follows_the_rules(other, opt_out, other_plan)

  claim plan == other_plan

  ids = pool.participants.keys()
  prove every id: AccountId {
    due_change(pool, opt_out, id) == due_change(other, opt_out, id)
  }

  same_routes(pool, other, opt_out, ids)
  instructions_are_due(pool, opt_out, plan)
  instructions_are_due(other, opt_out, other_plan)
  prove plan.instructions.map(each => (each.from, each.to))
    == other_plan.instructions.map(each => (each.from, each.to))
  prove plan.instructions == other_plan.instructions
  prove plan.balances == other_plan.balances
  prove every id: AccountId { plan.held_back.has(id) == other_plan.held_back.has(id) }
  prove every id, held in plan.held_back { other_plan.held_back.get(id) == held }
  prove plan.held_back == other_plan.held_back
}

proof fn same_routes(pool: Pool, other: Pool, opt_out: OptOut, ids: [AccountId]) {
  require pool.header.id == other.header.id
  require every id: AccountId {
    due_change(pool, opt_out, id) == due_change(other, opt_out, id)
  }

  claim collection_routes(pool, opt_out, ids) == collection_routes(other, opt_out, ids)
  claim funding_routes(pool, opt_out, ids) == funding_routes(other, opt_out, ids)

  filter_same(
    ids,
    id => due_change(pool, opt_out, id) < 0,
    id => due_change(other, opt_out, id) < 0,
  )

  // The same goes for the accounts that are due to be funded.
  filter_same(
    ids,
    id => due_change(pool, opt_out, id) > 0,
    id => due_change(other, opt_out, id) > 0,
  )
}

// Each instruction takes its participant to its target, so its route decides its amount.
proof fn instructions_are_due(pool: Pool, opt_out: OptOut, plan: Plan) {
  require follows_the_rules(pool, opt_out, plan)

  claim every each in plan.instructions {
    id = if each.from == pool.header.id { each.to } else { each.from }
    pool.participants.get(id) is some(participant)
      and participant.balance + inflow(each, id) == wanted_balance(participant)
  } by {
    only_instruction(
      plan.instructions,
      each,
      if each.from == pool.header.id { each.to } else { each.from },
    )
  }
}

// If just one instruction names an account, that's all that flows in or out of it.
proof fn only_instruction(instructions: [Instruction], one: Instruction, id: AccountId) {
  claim if times_named(instructions, id) == 0 { net_inflow(instructions, id) == 0 }
  claim if instructions.has(one) and (one.from == id or one.to == id) {
    times_named(instructions, id) >= 1
      and if times_named(instructions, id) == 1 { net_inflow(instructions, id) == inflow(one, id) }
  }

  if instructions.size > 0 {
    only_instruction(instructions[..instructions.size - 1], one, id)
  }
}
