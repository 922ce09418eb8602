// Proves that respelling a pool's entities changes neither its plan nor its refusal.
//
// Every sweep is proved to meet `can_be_swept`, `explains_refusal` and `follows_the_rules`. These
// lemmas show that those leave just one answer, and the same one for each spelling.

import ./sweeps { AccountId, OptOut, Plan, Pool, Refusal }
import ./sweeps { can_be_swept, explains_refusal, follows_the_rules, is_listed, is_same_entity }

// The two pools differ at most in how they spell their entities.
pub spec fn is_respelling(pool: Pool, other: Pool) -> Bool {
  pool.header.id == other.header.id
    and pool.header.balance == other.header.balance
    and is_same_entity(pool.header.entity, other.header.entity)
    and pool.participants.keys() == other.participants.keys()
    and pool.nested == other.nested
    and (every id, participant in pool.participants {
      other.participants.get(id) is some(twin)
        and twin.balance == participant.balance
        and twin.rule == participant.rule
        and is_same_entity(twin.entity, participant.entity)
    })
    and (every pair in pool.blocked_pairs { is_listed(other, pair.0, pair.1) })
    and every pair in other.blocked_pairs { is_listed(pool, pair.0, pair.1) }
}

pub proof fn spelling_changes_no_refusal(pool: Pool, other: Pool, opt_out: OptOut) {
  require is_respelling(pool, other)

  claim can_be_swept(pool, opt_out) == can_be_swept(other, opt_out)
  claim every refusal: Refusal, other_refusal: Refusal {
    if explains_refusal(pool, opt_out, refusal)
        and explains_refusal(other, opt_out, other_refusal) {
      refusal == other_refusal
    }
  }
}

pub proof fn spelling_changes_no_plan(
  pool: Pool,
  other: Pool,
  opt_out: OptOut,
  plan: Plan,
  other_plan: Plan,
) {
  require is_respelling(pool, other)
  require follows_the_rules(pool, opt_out, plan), follows_the_rules(other, opt_out, other_plan)

  claim plan == other_plan
}
