// Turns a cash pool's end-of-day balances into sweep instructions.
//
// This file has every type and call that importers use. Its parts have the rest.

pub module

must be proved
must not panic
must terminate

import json { Json }
import maps

// The code that works out a plan. The first of these explains the words that all the parts use.
part planner/worksheet, planner/bars, planner/names, planner/minimum, planner/plan

// The terms that the claims are written in. They restate the rules, and call none of the code that
// they check.
part spec/promises, spec/due_plan, spec/due_sweeps, spec/accounts, spec/planner
part spec/no_minimum

// The lemmas. The public ones are rules that compare several calls.
part proofs/planner, proofs/promises, proofs/money, proofs/minimum

// An importer's ban only sees its own calls of `sweep_with_opt_out`. So nothing else that it can
// call may lead to the planner, which lifts whatever it's told to, except `sweep`, which is proved
// to lift nothing. test/routes.sh has the claims about what may lead to those two.
claim never uses Pool.build_plan except [Pool.sweep, Pool.sweep_with_opt_out]

// An id is compared exactly as it's spelled.
pub type AccountId = distinct Text

// A legal entity's name, kept as it was given. `==` compares spellings, so it can't tell whether
// two names are the same entity. They are if they have the same `key`.
pub type Entity = distinct Text

// Balances, targets and amounts are all in the minor units of the pool's one currency.
pub type Rule = zero_balance | threshold(Int)

pub data Header { id: AccountId, entity: Entity, balance: Int }
pub data Participant { entity: Entity, balance: Int, rule: Rule }

// The header's children are at level 1.
const deepest_level = 10

// Where an account is in the pool.
pub data Place { parent: AccountId, level: Int }

// One evening's balances, before any sweep.
pub type Pool {
  pub readonly header: Header,
  pub readonly participants: Map<AccountId, Participant>,
  pub readonly blocked_pairs: Set<(Entity, Entity)>,

  // The accounts that are under a sub-header. The header's own children aren't listed.
  pub readonly nested: Map<AccountId, Place>,

  // The smallest sweep that's worth the bank's fee, at every level.
  pub readonly minimum_transfer: Int,
}
  claim @minimum_transfer >= 0
  claim not @participants.has(@header.id)
  claim every _, participant in @participants { is_in_reach_of_target(participant) }

  // No list can be checked against a blank name.
  claim not is_blank_name(@header.entity)
  claim every _, participant in @participants { not is_blank_name(participant.entity) }
  claim every pair in @blocked_pairs { not is_blank_name(pair.0) and not is_blank_name(pair.1) }

  // An account comes after its parent, and is one level below it.
  claim every id, place in @nested {
    @participants.position(id) is some(position)
      and @participants.position(place.parent) is some(parent_position)
      and parent_position < position
      and place.level - 1 == (@nested.get(place.parent)?.level else 1)
      and 2 <= place.level <= last_level()
  }

  // A sweep that's blocked stays blocked: no method takes back a pair, or gives an account another
  // entity or parent. Each would lift a default without the opt-out.
  claim every method {
    (every pair in old @blocked_pairs { @blocked_pairs.has(pair) })
      and @header.entity == old @header.entity
      and every id, participant in @participants {
        (old @participants).get(id) is none
          or ((old @participants).get(id)?.entity == participant.entity
            and (old @nested).get(id) == @nested.get(id))
      }
  }

// Each case names the account that was being added, or the header that a pool was to start with.
pub type BadAccount =
  | duplicate(AccountId)
  | sweep_too_large(AccountId)
  | unknown_parent(AccountId)
  | too_deep(AccountId)
  | blank_entity(AccountId)

BadAccount is Shown {
  fn text(self) -> Text {
    match self {
      :duplicate(id) => "account {id} is already in the pool"
      :sweep_too_large(id) => "the sweep for account {id} doesn't fit in 64 bits"
      :unknown_parent(id) => "the parent of account {id} isn't in the pool"
      :too_deep(id) => "account {id} would be more than {deepest_level} levels below the header"
      :blank_entity(id) => "the entity of account {id} is blank"
    }
  }
}

pub fn Pool.new(take header: Header) -> Pool fails BadAccount {
  claim fails == is_blank_name(old header.entity)
  claim if fails problem { problem == :blank_entity(old header.id) }
  claim if succeeds {
    result.header == old header and result.participants.is_empty()
  }

  claim if succeeds {
    result.blocked_pairs.is_empty() and result.minimum_transfer == 0
  }

  if header.entity.is_blank() { fail :blank_entity(header.id) }
  Pool { header, participants: Map(), blocked_pairs: Set(), nested: Map(), minimum_transfer: 0 }
}

// Adds a participant under the header, or under a parent that's already in the pool. A second
// balance for one account is refused, since either could be wrong.
pub fn Pool.add(edit self, id: AccountId, participant: Participant, parent: AccountId? = none)
    fails BadAccount {
  spec fault = fault_in(old self, id, participant, parent else old @header.id)

  claim fails == (fault is not none)
  claim if fails problem { fault == problem }
  claim if succeeds { @participants.get(id) == participant } else { identical(self, old self) }
  claim if succeeds { parent_in(self, id) == (parent else @header.id) }
  claim if succeeds { @participants.keys() == (old @participants).keys() + [id] }
  claim every other: AccountId {
    other == id
      or (@participants.get(other) == (old @participants).get(other)
        and @nested.get(other) == (old @nested).get(other))
  }

  claim identical(self, Pool { ..old self, participants: @participants, nested: @nested })

  if id == @header.id or @participants.has(id) { fail :duplicate(id) }
  if not participant.sweep_fits() { fail :sweep_too_large(id) }

  var place: Place? = none
  if parent is some(sub_header) and sub_header != @header.id {
    if not @participants.has(sub_header) { fail :unknown_parent(id) }
    level = (@nested.get(sub_header)?.level else 1) + 1
    if level > deepest_level { fail :too_deep(id) }
    place = Place { parent: sub_header, level }
  }

  if participant.entity.is_blank() { fail :blank_entity(id) }

  if take place is some(nested_place) { @nested[id] = nested_place }
  @participants[id] = participant
}

// The account that a participant sweeps with. It's none for the header, or an id that's unknown.
pub fn Pool.parent_of(self, id: AccountId) -> AccountId? {
  claim if @participants.has(id) { result == parent_in(self, id) } else { result is none }

  if not @participants.has(id) { return none }
  @nested.get(id)?.parent else @header.id
}

pub data BlankInPair { first: Entity, second: Entity }

BlankInPair is Shown {
  fn text(self) -> Text {
    "the pair of \"{@first}\" and \"{@second}\" has a blank name"
  }
}

// Rules out sweeps between two legal entities, in both directions.
pub fn Pool.block(edit self, first: Entity, second: Entity) fails BlankInPair {
  claim fails == (is_blank_name(first) or is_blank_name(second))
  claim if fails problem {
    problem == BlankInPair { first, second } and identical(self, old self)
  }

  claim if succeeds {
    every pair: (Entity, Entity) {
      @blocked_pairs.has(pair) == (pair == (first, second) or (old @blocked_pairs).has(pair))
    }
  }

  claim identical(self, Pool { ..old self, blocked_pairs: @blocked_pairs })

  if first.is_blank() or second.is_blank() { fail BlankInPair { first, second } }
  @blocked_pairs.add((first, second))
}

pub data NegativeMinimum { amount: Int }

NegativeMinimum is Shown {
  fn text(self) -> Text { "the minimum transfer can't be below zero, and {@amount} is" }
}

// Sets the minimum for the accounts that are in the pool, and for any that are added later.
pub fn Pool.set_minimum_transfer(edit self, amount: Int) fails NegativeMinimum {
  claim fails == (amount < 0)
  claim if fails problem { problem.amount == amount }
  claim @minimum_transfer == if succeeds { amount } else { old @minimum_transfer }
  claim identical(self, Pool { ..old self, minimum_transfer: @minimum_transfer })

  if amount < 0 { fail NegativeMinimum { amount } }
  @minimum_transfer = amount
}

// The amount is always above zero, and one end is always the other's parent.
pub data Instruction { from: AccountId, to: AccountId, amount: Int }

// `blocked_above` names the nearest account, above the parent, whose entity is blocked with the
// participant's.
pub type Reason = blocked_pair | target_below_zero | blocked_above(AccountId) | below_minimum

// It's written by its parts and not as its message, so the account that it names reads back.
Reason is Json

Reason is Shown {
  fn text(self) -> Text {
    match self {
      :blocked_pair => "the two entities are a blocked pair"
      :target_below_zero => "the participant's target is below zero"
      :blocked_above(id) => "the participant's entity is blocked with that of account {id} above it"
      :below_minimum => "the amount is below the minimum transfer"
    }
  }
}

// A sweep that a participant's rule called for, and that must not be paid.
pub data HeldBack { instruction: Instruction, reason: Reason }

// Importers save plans, so the names of these fields and of `Reason`'s cases have to stay.
pub data Plan is Json {
  // Payments to a parent come first, deepest level first, and then payments from one. So an account
  // has all its cash before it pays any.
  instructions: List<Instruction>,

  // What the instructions leave in every account, including the header.
  balances: Map<AccountId, Int>,

  // The sweeps that were left out of `instructions`, under each participant's id.
  held_back: Map<AccountId, HeldBack>,
}

// `overdrawn` names each participant that the permitted sweeps would leave negative.
// `header_out_of_range` covers a sub-header too.
pub type Refusal = overdrawn(List<AccountId>) | header_out_of_range

Refusal is Shown {
  fn text(self) -> Text {
    match self {
      :overdrawn(ids) => "no permitted sweep covers these overdrawn accounts: {ids}"
      :header_out_of_range =>
        "the header's final balance, or a sub-header's balance or sweep, doesn't fit in 64 bits"
    }
  }
}

// Which of the two defaults to lift.
pub data OptOut { allow_negative: Bool = false, allow_blocked_pairs: Bool = false }

// Works out the evening's sweeps, with both defaults in force.
pub fn Pool.sweep(self) -> Plan fails Refusal {
  claim if succeeds { conserves_total(self, result) }
  claim if succeeds { leaves_no_participant_negative(self, result) }
  claim if succeeds { never_overdraws(self, result) }
  claim if succeeds { joins_no_blocked_pair(self, result) }
  claim if succeeds { sweeps_nothing_blocked_above(self, result) }
  claim if succeeds { follows_the_rules(self, OptOut {}, result) }
  claim succeeds == can_be_swept(self, OptOut {})
  claim if fails refusal { explains_refusal(self, OptOut {}, refusal) }
  claim if fails :overdrawn(ids) { start_negative_or_have_children(self, ids) }

  @build_plan(OptOut {})
}

// Like `sweep`, but without the defaults that the opt-out lifts.
pub restricted fn Pool.sweep_with_opt_out(self, opt_out: OptOut) -> Plan fails Refusal {
  weakens "A participant may end negative, or money may move between a blocked pair of entities."

  claim if succeeds { conserves_total(self, result) }
  claim if succeeds and not opt_out.allow_negative { leaves_no_participant_negative(self, result) }
  claim if succeeds and not opt_out.allow_negative { never_overdraws(self, result) }
  claim if succeeds and not opt_out.allow_blocked_pairs { joins_no_blocked_pair(self, result) }
  claim if succeeds and not opt_out.allow_blocked_pairs {
    sweeps_nothing_blocked_above(self, result)
  }

  claim if succeeds { follows_the_rules(self, opt_out, result) }
  claim succeeds == can_be_swept(self, opt_out)
  claim if fails refusal { explains_refusal(self, opt_out, refusal) }
  claim if fails :overdrawn(ids) { start_negative_or_have_children(self, ids) }

  @build_plan(opt_out)
}
