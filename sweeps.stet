// Turns a cash pool's end-of-day balances into sweep instructions.

pub module

must be proved
must not panic
must terminate

import json { Json }
import maps

// The code that works out a plan.
part planner/plan, planner/worksheet, planner/bars, planner/names

// The terms that the claims are written in.
part spec/promises, spec/due_plan, spec/due_sweeps, spec/accounts, spec/planner

// An importer's ban only sees its own calls of `sweep_with_opt_out`. So nothing else that it can
// call may lead to the planner, which lifts whatever it's told to, except `sweep`, which is proved
// to lift nothing. test/routes.sh has the claims about what may lead to those two.
claim never uses Pool.build_plan except [Pool.sweep, Pool.sweep_with_opt_out]

// An id is compared exactly as it's spelled.
pub type AccountId = distinct Text

// A legal entity's name, kept as it was given. `==` compares spellings, so it can't tell whether
// two names are the same entity. They are if they have the same `key`.
pub type Entity = distinct Text

// Balances, targets and amounts are all in the minor units of the pool's one currency.
pub type Rule = zero_balance | threshold(Int)

pub data Header { id: AccountId, entity: Entity, balance: Int }
pub data Participant { entity: Entity, balance: Int, rule: Rule }

// The header's children are at level 1.
const deepest_level = 10

// Where an account is in the pool.
pub data Place { parent: AccountId, level: Int }

// One evening's balances, before any sweep.
pub type Pool {
  pub readonly header: Header,
  pub readonly participants: Map<AccountId, Participant>,
  pub readonly blocked_pairs: Set<(Entity, Entity)>,

  // The accounts that are under a sub-header. The header's own children aren't listed.
  pub readonly nested: Map<AccountId, Place>,

  // The smallest sweep that's worth the bank's fee, at every level.
  pub readonly minimum_transfer: Int,
}
  claim @minimum_transfer >= 0
  claim not @participants.has(@header.id)
  claim every _, participant in @participants { participant.sweep_fits() }

  // No list can be checked against a blank name.
  claim not is_blank_name(@header.entity)
  claim every _, participant in @participants { not is_blank_name(participant.entity) }
  claim every pair in @blocked_pairs { not is_blank_name(pair.0) and not is_blank_name(pair.1) }

  // An account comes after its parent, and is one level below it.
  claim every id, place in @nested {
    @participants.position(id) is some(position)
      and @participants.position(place.parent) is some(parent_position)
      and parent_position < position
      and place.level - 1 == (@nested.get(place.parent)?.level else 1)
      and 2 <= place.level <= deepest_level
  }

  // A sweep that's barred stays barred: no method takes back a pair, or gives an account another
  // entity or parent. Each would lift a default without the opt-out.
  claim every method {
    (every pair in old @blocked_pairs { @blocked_pairs.has(pair) })
      and @header.entity == old @header.entity
      and every id, participant in @participants {
        (old @participants).get(id) is none
          or ((old @participants).get(id)?.entity == participant.entity
            and (old @nested).get(id) == @nested.get(id))
      }
  }

// Each case names the account that was being added, or the header that a pool was to start with.
pub type BadAccount =
  | duplicate(AccountId)
  | sweep_too_large(AccountId)
  | unknown_parent(AccountId)
  | too_deep(AccountId)
  | blank_entity(AccountId)

BadAccount is Shown {
  fn text(self) -> Text {
    match self {
      :duplicate(id) => "account {id} is already in the pool"
      :sweep_too_large(id) => "the sweep for account {id} doesn't fit in 64 bits"
      :unknown_parent(id) => "the parent of account {id} isn't in the pool"
      :too_deep(id) => "account {id} would be more than {deepest_level} levels below the header"
      :blank_entity(id) => "the entity of account {id} is blank"
    }
  }
}

pub fn Pool.new(take header: Header) -> Pool fails BadAccount {
  claim fails == is_blank_name(old header.entity)
  claim if fails problem { problem == :blank_entity(old header.id) }
  claim if succeeds {
    result.header == old header and result.participants.is_empty()
  }

  claim if succeeds {
    result.blocked_pairs.is_empty() and result.minimum_transfer == 0
  }

  if header.entity.is_blank() { fail :blank_entity(header.id) }
  Pool { header, participants: Map(), blocked_pairs: Set(), nested: Map(), minimum_transfer: 0 }
}

// Adds a participant under the header, or under a parent that's already in the pool. A second
// balance for one account is refused, since either could be wrong.
pub fn Pool.add(edit self, id: AccountId, participant: Participant, parent: AccountId? = none)
    fails BadAccount {
  spec fault = fault_in(old self, id, participant, parent else old @header.id)

  claim fails == (fault is not none)
  claim if fails problem { fault == problem }
  claim if succeeds { @participants.get(id) == participant } else { identical(self, old self) }
  claim if succeeds { parent_in(self, id) == (parent else @header.id) }
  claim if succeeds { @participants.keys() == (old @participants).keys() + [id] }
  claim every other: AccountId {
    other == id
      or (@participants.get(other) == (old @participants).get(other)
        and @nested.get(other) == (old @nested).get(other))
  }

  claim identical(self, Pool { ..old self, participants: @participants, nested: @nested })

  if id == @header.id or @participants.has(id) { fail :duplicate(id) }
  if not participant.sweep_fits() { fail :sweep_too_large(id) }

  var place: Place? = none
  if parent is some(sub_header) and sub_header != @header.id {
    if not @participants.has(sub_header) { fail :unknown_parent(id) }
    level = (@nested.get(sub_header)?.level else 1) + 1
    if level > deepest_level { fail :too_deep(id) }
    place = Place { parent: sub_header, level }
  }

  if participant.entity.is_blank() { fail :blank_entity(id) }

  if take place is some(nested_place) { @nested[id] = nested_place }
  @participants[id] = participant
}

// The account that a participant sweeps with. It's none for the header, or an id that's unknown.
pub fn Pool.parent_of(self, id: AccountId) -> AccountId? {
  claim if @participants.has(id) { result == parent_in(self, id) } else { result is none }

  if not @participants.has(id) { return none }
  @nested.get(id)?.parent else @header.id
}

pub data BlankInPair { first: Entity, second: Entity }

BlankInPair is Shown {
  fn text(self) -> Text {
    "the pair of \"{@first}\" and \"{@second}\" has a blank name"
  }
}

// Bars sweeps between two legal entities, in both directions.
pub fn Pool.block(edit self, first: Entity, second: Entity) fails BlankInPair {
  claim fails == (is_blank_name(first) or is_blank_name(second))
  claim if fails problem {
    problem == BlankInPair { first, second } and identical(self, old self)
  }

  claim if succeeds {
    every pair: (Entity, Entity) {
      @blocked_pairs.has(pair) == (pair == (first, second) or (old @blocked_pairs).has(pair))
    }
  }

  claim identical(self, Pool { ..old self, blocked_pairs: @blocked_pairs })

  if first.is_blank() or second.is_blank() { fail BlankInPair { first, second } }
  @blocked_pairs.add((first, second))
}

pub data NegativeMinimum { amount: Int }

NegativeMinimum is Shown {
  fn text(self) -> Text { "the minimum transfer can't be below zero, and {@amount} is" }
}

// Sets the minimum for the accounts that are in the pool, and for any that are added later.
pub fn Pool.set_minimum_transfer(edit self, amount: Int) fails NegativeMinimum {
  claim fails == (amount < 0)
  claim if fails problem { problem.amount == amount }
  claim @minimum_transfer == if succeeds { amount } else { old @minimum_transfer }
  claim identical(self, Pool { ..old self, minimum_transfer: @minimum_transfer })

  if amount < 0 { fail NegativeMinimum { amount } }
  @minimum_transfer = amount
}

// The amount is always above zero, and one end is always the other's parent.
pub data Instruction { from: AccountId, to: AccountId, amount: Int }

// `blocked_above` names the nearest account, above the parent, whose entity is blocked with the
// participant's.
pub type Reason = blocked_pair | target_below_zero | blocked_above(AccountId) | below_minimum

// It's written by its parts and not as its message, so the account that it names reads back.
Reason is Json

Reason is Shown {
  fn text(self) -> Text {
    match self {
      :blocked_pair => "the two entities are a blocked pair"
      :target_below_zero => "the participant's target is below zero"
      :blocked_above(id) => "the participant's entity is blocked with that of account {id} above it"
      :below_minimum => "the amount is below the minimum transfer"
    }
  }
}

// A sweep that a participant's rule called for, and that must not be paid.
pub data HeldBack { instruction: Instruction, reason: Reason }

// Importers save plans, so the names of these fields and of `Reason`'s cases have to stay.
pub data Plan is Json {
  // Payments to a parent come first, deepest level first, and then payments from one. So an account
  // has all its cash before it pays any.
  instructions: List<Instruction>,

  // What the instructions leave in every account, including the header.
  balances: Map<AccountId, Int>,

  // The sweeps that were left out of `instructions`, under each participant's id.
  held_back: Map<AccountId, HeldBack>,
}

// `overdrawn` names each participant that the permitted sweeps would leave negative.
// `header_out_of_range` covers a sub-header too.
pub type Refusal = overdrawn(List<AccountId>) | header_out_of_range

Refusal is Shown {
  fn text(self) -> Text {
    match self {
      :overdrawn(ids) => "no permitted sweep covers these overdrawn accounts: {ids}"
      :header_out_of_range =>
        "the header's final balance, or a sub-header's balance or sweep, doesn't fit in 64 bits"
    }
  }
}

// Which of the two defaults to lift.
pub data OptOut { allow_negative: Bool = false, allow_blocked_pairs: Bool = false }

// Works out the evening's sweeps, with both defaults in force.
pub fn Pool.sweep(self) -> Plan fails Refusal {
  claim if succeeds { conserves_total(self, result) }
  claim if succeeds { leaves_no_participant_negative(self, result) }
  claim if succeeds { never_overdraws(self, result) }
  claim if succeeds { joins_no_blocked_pair(self, result) }
  claim if succeeds { sweeps_nothing_blocked_above(self, result) }
  claim if succeeds { follows_the_rules(self, OptOut {}, result) }
  claim succeeds == can_be_swept(self, OptOut {})
  claim if fails refusal { explains_refusal(self, OptOut {}, refusal) }
  claim if fails :overdrawn(ids) { start_negative_or_have_children(self, ids) }

  @build_plan(OptOut {})
}

// Like `sweep`, but without the defaults that the opt-out lifts.
pub restricted fn Pool.sweep_with_opt_out(self, opt_out: OptOut) -> Plan fails Refusal {
  weakens "A participant may end negative, or money may move between a blocked pair of entities."

  claim if succeeds { conserves_total(self, result) }
  claim if succeeds and not opt_out.allow_negative { leaves_no_participant_negative(self, result) }
  claim if succeeds and not opt_out.allow_negative { never_overdraws(self, result) }
  claim if succeeds and not opt_out.allow_blocked_pairs { joins_no_blocked_pair(self, result) }
  claim if succeeds and not opt_out.allow_blocked_pairs {
    sweeps_nothing_blocked_above(self, result)
  }

  claim if succeeds { follows_the_rules(self, opt_out, result) }
  claim succeeds == can_be_swept(self, opt_out)
  claim if fails refusal { explains_refusal(self, opt_out, refusal) }
  claim if fails :overdrawn(ids) { start_negative_or_have_children(self, ids) }

  @build_plan(opt_out)
}

proof fn from_children_if_is_a_sum(pool: Pool, opt_out: OptOut, collects_all: Bool, id: AccountId) {
  claim from_children_if(pool, opt_out, collects_all, id)
    == paid_to_if(pool, opt_out, collects_all, id, pool.participants.keys())
}

proof fn from_children_is_a_sum(pool: Pool, opt_out: OptOut, id: AccountId) {
  claim due_from_children(pool, opt_out, id) == paid_to(pool, opt_out, id, pool.participants.keys())

  // A child collects just as its parent does, unless it's idle, and then it pays nothing either
  // way.
  collects_all = is_collecting(pool, opt_out, id)
  prove every child in pool.participants.keys() {
    if parent_in(pool, child) == id {
      due_payment(pool, opt_out, child) == payment_if(pool, opt_out, collects_all, child)
    }
  }

  from_children_if_is_a_sum(pool, opt_out, collects_all, id)
}

proof fn children_come_later(pool: Pool, opt_out: OptOut, collects_all: Bool, at: Int) {
  require 0 <= at < pool.participants.size

  spec id = account_at(pool, at)
  claim from_children_if(pool, opt_out, collects_all, id)
    == paid_to_if(pool, opt_out, collects_all, id, pool.participants.keys()[at + 1..])

  from_children_if_is_a_sum(pool, opt_out, collects_all, id)
}

proof fn one_more_paid(
  pool: Pool,
  opt_out: OptOut,
  instructions: [Instruction],
  round: Int,
  at: Int,
  next: Instruction,
) {
  require are_paid_up_to(pool, opt_out, instructions, round, at), 0 <= at < pool.participants.size
  require is_sweep_of(
    pool,
    next,
    account_at(pool, at),
    due_payment(pool, opt_out, account_at(pool, at)),
  )
  require due_round(pool, opt_out, account_at(pool, at)) == round

  claim are_paid_up_to(pool, opt_out, instructions + [next], round, at + 1)

  prove swept_by(pool, next) == account_at(pool, at)
  prove every each in instructions { goes_before(pool, each, next) }
}

proof fn none_more_paid(
  pool: Pool,
  opt_out: OptOut,
  instructions: [Instruction],
  round: Int,
  at: Int,
) {
  require are_paid_up_to(pool, opt_out, instructions, round, at), 0 <= at < pool.participants.size
  require due_payment(pool, opt_out, account_at(pool, at)) == 0
    or due_round(pool, opt_out, account_at(pool, at)) != round

  claim are_paid_up_to(pool, opt_out, instructions, round, at + 1)
}

// These lemmas show that the plan that's due does none of the harms that the claims rule out.

proof fn due_plan_keeps_the_total(pool: Pool, opt_out: OptOut, plan: Plan) {
  require is_due_plan(pool, opt_out, plan)

  claim conserves_total(pool, plan)

  ids = pool.participants.keys()
  accounts = ids + [pool.header.id]

  // Whatever an account pays, its parent receives.
  prove every id in accounts {
    due_from_children(pool, opt_out, id) == paid_to(pool, opt_out, id, ids)
  } by {
    from_children_is_a_sum(pool, opt_out, id)
  }

  prove every child in ids {
    due_payment(pool, opt_out, child) == accounts.sum(id => if parent_in(pool, child) == id {
      due_payment(pool, opt_out, child)
    } else {
      0
    })
  } by {
    sum_at_one_id(pool, parent_in(pool, child), due_payment(pool, opt_out, child))
  }

  sum_by_rows_or_columns(
    accounts,
    ids,
    (id, child) => if parent_in(pool, child) == id { due_payment(pool, opt_out, child) } else { 0 },
    id => due_from_children(pool, opt_out, id),
    child => due_payment(pool, opt_out, child),
  )

  prove accounts.sum(id => due_balance(pool, opt_out, id))
    == accounts.sum(id => opening_balance(pool, id))
      + accounts.sum(id => due_from_children(pool, opt_out, id))
      - accounts.sum(id => due_payment(pool, opt_out, id))
  prove accounts.sum(id => due_payment(pool, opt_out, id))
    == ids.sum(id => due_payment(pool, opt_out, id))
  prove plan.balances.entry_list().map(entry => entry.value)
    == accounts.map(id => due_balance(pool, opt_out, id))
  prove maps.sum(plan.balances, balance => balance)
    == accounts.sum(id => due_balance(pool, opt_out, id))
  prove pool.participants.entry_list().map(entry => entry.value.balance)
    == ids.map(id => opening_balance(pool, id))
  prove maps.sum(pool.participants, each => each.balance)
    == ids.sum(id => opening_balance(pool, id))
}

// Each account is in the pool just once.
proof fn sum_at_one_id(pool: Pool, one: AccountId, amount: Int) {
  spec ids = pool.participants.keys()

  claim ids.sum(id => if one == id { amount } else { 0 })
    == if pool.participants.has(one) { amount } else { 0 }
}

proof fn due_plan_follows_the_rules(pool: Pool, opt_out: OptOut, plan: Plan) {
  require is_due_plan(pool, opt_out, plan)

  claim follows_the_rules(pool, opt_out, plan)

  prove every id: AccountId {
    if is_account(pool, id) {
      plan.balances.get(id) == due_balance(pool, opt_out, id)
    } else {
      not plan.balances.has(id)
    }
  }

  prove every id: AccountId {
    net_inflow(plan.instructions, id)
      == due_from_children(pool, opt_out, id) - due_payment(pool, opt_out, id)
  } by {
    inflow_is_due(pool, opt_out, plan.instructions, id)
  }

  prove every id, held in plan.held_back { is_first_reason(pool, opt_out, id, held.reason) } by {
    due_reason_is_true(pool, opt_out, id)
  }

  prove reaches_targets(pool, plan)
  prove instructions_leave_balances(pool, plan)
  prove each_instruction_joins_a_parent(pool, plan)
  prove explains_held_sweeps(pool, opt_out, plan)

  due_plan_makes_just_the_small_payments_that_help(pool, opt_out, plan)
}

proof fn due_plan_makes_just_the_small_payments_that_help(pool: Pool, opt_out: OptOut, plan: Plan) {
  require is_due_plan(pool, opt_out, plan)

  claim pays_small_sweeps_only_against_overdrafts(pool, opt_out, plan)
  claim holds_no_small_payment_that_helps(pool, opt_out, plan)

  prove every each in plan.instructions {
    if each.amount < pool.minimum_transfer and goes_up(pool, each) {
      not opt_out.allow_negative and helps_short_sub_header(pool, opt_out, each.from)
    }
  } by {
    collected_payment_helps(pool, opt_out, each.from)
  }

  // An account that has something to pay with no small payment made isn't idle.
  prove every id, held in plan.held_back {
    if held.reason == :below_minimum and held.instruction.from == id {
      not helps_short_sub_header(pool, opt_out, id)
    }
  } by {
    collected_payment_helps(pool, opt_out, id)
    small_payments_take_nothing_away(pool, opt_out, id, pool.participants.keys())
  }
}

pub proof fn small_payments_take_nothing_away(
  pool: Pool,
  opt_out: OptOut,
  id: AccountId,
  ids: [AccountId],
) {
  decreases (10 - level_of(pool, id), ids.size)

  claim due_from_if(pool, opt_out, true, id, ids) >= due_from_if(pool, opt_out, false, id, ids)

  if ids.last() is some(child) {
    small_payments_take_nothing_away(pool, opt_out, id, ids[..ids.size - 1])
    if pool.participants.has(child) and parent_in(pool, child) == id {
      small_payments_take_nothing_away(pool, opt_out, child, pool.participants.keys())
    }
  }
}

proof fn collected_payment_helps(pool: Pool, opt_out: OptOut, id: AccountId) {
  decreases level_of(pool, id)

  spec parent = parent_in(pool, id)
  claim helps_short_sub_header(pool, opt_out, id)
    == (pool.participants.has(id) and is_collecting(pool, opt_out, parent))

  if pool.participants.has(id) {
    collected_payment_helps(pool, opt_out, parent)
    blocker_is_nearest(pool, id, parent)
  }
}

proof fn inflow_is_due(pool: Pool, opt_out: OptOut, instructions: [Instruction], id: AccountId) {
  require are_due_instructions(pool, opt_out, instructions)

  claim net_inflow(instructions, id)
    == due_from_children(pool, opt_out, id) - due_payment(pool, opt_out, id)

  ids = pool.participants.keys()
  prove every each in instructions {
    inflow(each, id) == ids.sum(child => if swept_by(pool, each) == child {
      due_inflow(pool, opt_out, child, id)
    } else {
      0
    })
  } by {
    sum_at_one_id(pool, swept_by(pool, each), inflow(each, id))
  }

  sum_by_rows_or_columns(
    instructions,
    ids,
    (each, child) => if swept_by(pool, each) == child {
      due_inflow(pool, opt_out, child, id)
    } else {
      0
    },
    each => inflow(each, id),
    child => due_inflow(pool, opt_out, child, id),
  )

  from_children_is_a_sum(pool, opt_out, id)
  sum_at_one_id(pool, id, due_payment(pool, opt_out, id))
}

// What one account's sweep is due to bring into another, or into itself.
spec fn due_inflow(pool: Pool, opt_out: OptOut, swept: AccountId, id: AccountId) -> Int {
  received = if parent_in(pool, swept) == id { due_payment(pool, opt_out, swept) } else { 0 }
  paid = if id == swept { due_payment(pool, opt_out, id) } else { 0 }
  received - paid
}

// Once an account has paid, nothing more comes in. So it never holds less than it ends with.
proof fn due_plan_never_overdraws(pool: Pool, opt_out: OptOut, plan: Plan) {
  require follows_the_rules(pool, opt_out, plan)

  claim if leaves_no_participant_negative(pool, plan) { never_overdraws(pool, plan) }

  instructions = plan.instructions
  prove every at, each in instructions {
    net_inflow(instructions, each.from) <= net_inflow(instructions[..at], each.from) - each.amount
  } by {
    payer_receives_no_more(pool, opt_out, instructions, at)
  }
}

proof fn payer_receives_no_more(pool: Pool, opt_out: OptOut, instructions: [Instruction], at: Int) {
  require are_due_instructions(pool, opt_out, instructions), are_in_paying_order(pool, instructions)
  require 0 <= at < instructions.size

  spec paid = instructions[at]
  claim net_inflow(instructions, paid.from)
    <= net_inflow(instructions[..at], paid.from) - paid.amount

  rest = instructions[at + 1..]
  prove every later in rest { inflow(later, paid.from) <= 0 }
}

proof fn due_plan_crosses_no_block(pool: Pool, opt_out: OptOut, plan: Plan) {
  require is_due_plan(pool, opt_out, plan)

  claim opt_out.allow_blocked_pairs or sweeps_nothing_blocked_above(pool, plan)
  claim opt_out.allow_blocked_pairs or joins_no_blocked_pair(pool, plan)

  if not opt_out.allow_blocked_pairs {
    prove every each in plan.instructions { is_clear_above(pool, swept_by(pool, each), 0) } by {
      due_reason_is_true(pool, opt_out, swept_by(pool, each))
    }
  }
}

proof fn due_reason_is_true(pool: Pool, opt_out: OptOut, id: AccountId) {
  claim match due_reason(pool, opt_out, id) {
    some(reason) => is_first_reason(pool, opt_out, id, reason)
    none => opt_out.allow_blocked_pairs or is_clear_above(pool, id, 0)
  }

  blocker_is_nearest(pool, id, id)
}

proof fn blocker_is_nearest(pool: Pool, id: AccountId, start: AccountId) {
  decreases level_of(pool, start)

  spec blocker = blocker_above(pool, id, start)
  claim if blocker is some(above) { is_above(pool, above, start) }
  claim every other: AccountId {
    if is_above(pool, other, start) { level_of(pool, other) < level_of(pool, start) }
  }

  claim every other: AccountId {
    if is_above(pool, other, start) and are_blocked(pool, id, other) {
      blocker is some(above) and level_of(pool, other) <= level_of(pool, above)
    }
  }

  if pool.participants.has(start) { blocker_is_nearest(pool, id, parent_in(pool, start)) }
}

proof fn childless_overdrafts_start_negative(pool: Pool, opt_out: OptOut, ids: [AccountId]) {
  require not opt_out.allow_negative, every id in ids { would_end_negative(pool, opt_out, id) }

  claim start_negative_or_have_children(pool, ids)
}
