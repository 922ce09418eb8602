// Turns a cash pool's end-of-day balances into sweep instructions.

pub module

must be proved
must not panic
must terminate

import json { Json }
import maps

// The code that works out a plan.
part planner/plan, planner/worksheet, planner/bars, planner/names

// An importer's ban only sees its own calls of `sweep_with_opt_out`. So nothing else that it can
// call may lead to the planner, which lifts whatever it's told to, except `sweep`, which is proved
// to lift nothing. test/routes.sh has the claims about what may lead to those two.
claim never uses Pool.build_plan except [Pool.sweep, Pool.sweep_with_opt_out]

// An id is compared exactly as it's spelled.
pub type AccountId = distinct Text

// A legal entity's name, kept as it was given. `==` compares spellings, so it can't tell whether
// two names are the same entity. They are if they have the same `key`.
pub type Entity = distinct Text

// Balances, targets and amounts are all in the minor units of the pool's one currency.
pub type Rule = zero_balance | threshold(Int)

pub data Header { id: AccountId, entity: Entity, balance: Int }
pub data Participant { entity: Entity, balance: Int, rule: Rule }

// The header's children are at level 1.
const deepest_level = 10

// Where an account is in the pool.
pub data Place { parent: AccountId, level: Int }

// One evening's balances, before any sweep.
pub type Pool {
  pub readonly header: Header,
  pub readonly participants: Map<AccountId, Participant>,
  pub readonly blocked_pairs: Set<(Entity, Entity)>,

  // The accounts that are under a sub-header. The header's own children aren't listed.
  pub readonly nested: Map<AccountId, Place>,

  // The smallest sweep that's worth the bank's fee, at every level.
  pub readonly minimum_transfer: Int,
}
  claim @minimum_transfer >= 0
  claim not @participants.has(@header.id)
  claim every _, participant in @participants { participant.sweep_fits() }

  // No list can be checked against a blank name.
  claim not is_blank_name(@header.entity)
  claim every _, participant in @participants { not is_blank_name(participant.entity) }
  claim every pair in @blocked_pairs { not is_blank_name(pair.0) and not is_blank_name(pair.1) }

  // An account comes after its parent, and is one level below it.
  claim every id, place in @nested {
    @participants.position(id) is some(position)
      and @participants.position(place.parent) is some(parent_position)
      and parent_position < position
      and place.level - 1 == (@nested.get(place.parent)?.level else 1)
      and 2 <= place.level <= deepest_level
  }

  // A sweep that's barred stays barred: no method takes back a pair, or gives an account another
  // entity or parent. Each would lift a default without the opt-out.
  claim every method {
    (every pair in old @blocked_pairs { @blocked_pairs.has(pair) })
      and @header.entity == old @header.entity
      and every id, participant in @participants {
        (old @participants).get(id) is none
          or ((old @participants).get(id)?.entity == participant.entity
            and (old @nested).get(id) == @nested.get(id))
      }
  }

// Each case names the account that was being added, or the header that a pool was to start with.
pub type BadAccount =
  | duplicate(AccountId)
  | sweep_too_large(AccountId)
  | unknown_parent(AccountId)
  | too_deep(AccountId)
  | blank_entity(AccountId)

BadAccount is Shown {
  fn text(self) -> Text {
    match self {
      :duplicate(id) => "account {id} is already in the pool"
      :sweep_too_large(id) => "the sweep for account {id} doesn't fit in 64 bits"
      :unknown_parent(id) => "the parent of account {id} isn't in the pool"
      :too_deep(id) => "account {id} would be more than {deepest_level} levels below the header"
      :blank_entity(id) => "the entity of account {id} is blank"
    }
  }
}

pub fn Pool.new(take header: Header) -> Pool fails BadAccount {
  claim fails == is_blank_name(old header.entity)
  claim if fails problem { problem == :blank_entity(old header.id) }
  claim if succeeds {
    result.header == old header and result.participants.is_empty()
  }

  claim if succeeds {
    result.blocked_pairs.is_empty() and result.minimum_transfer == 0
  }

  if header.entity.is_blank() { fail :blank_entity(header.id) }
  Pool { header, participants: Map(), blocked_pairs: Set(), nested: Map(), minimum_transfer: 0 }
}

// Adds a participant under the header, or under a parent that's already in the pool. A second
// balance for one account is refused, since either could be wrong.
pub fn Pool.add(edit self, id: AccountId, participant: Participant, parent: AccountId? = none)
    fails BadAccount {
  spec fault = fault_in(old self, id, participant, parent else old @header.id)

  claim fails == (fault is not none)
  claim if fails problem { fault == problem }
  claim if succeeds { @participants.get(id) == participant } else { identical(self, old self) }
  claim if succeeds { parent_in(self, id) == (parent else @header.id) }
  claim if succeeds { @participants.keys() == (old @participants).keys() + [id] }
  claim every other: AccountId {
    other == id
      or (@participants.get(other) == (old @participants).get(other)
        and @nested.get(other) == (old @nested).get(other))
  }

  claim identical(self, Pool { ..old self, participants: @participants, nested: @nested })

  if id == @header.id or @participants.has(id) { fail :duplicate(id) }
  if not participant.sweep_fits() { fail :sweep_too_large(id) }

  var place: Place? = none
  if parent is some(sub_header) and sub_header != @header.id {
    if not @participants.has(sub_header) { fail :unknown_parent(id) }
    level = (@nested.get(sub_header)?.level else 1) + 1
    if level > deepest_level { fail :too_deep(id) }
    place = Place { parent: sub_header, level }
  }

  if participant.entity.is_blank() { fail :blank_entity(id) }

  if take place is some(nested_place) { @nested[id] = nested_place }
  @participants[id] = participant
}

// The account that a participant sweeps with. It's none for the header, or an id that's unknown.
pub fn Pool.parent_of(self, id: AccountId) -> AccountId? {
  claim if @participants.has(id) { result == parent_in(self, id) } else { result is none }

  if not @participants.has(id) { return none }
  @nested.get(id)?.parent else @header.id
}

pub data BlankInPair { first: Entity, second: Entity }

BlankInPair is Shown {
  fn text(self) -> Text {
    "the pair of \"{@first}\" and \"{@second}\" has a blank name"
  }
}

// Bars sweeps between two legal entities, in both directions.
pub fn Pool.block(edit self, first: Entity, second: Entity) fails BlankInPair {
  claim fails == (is_blank_name(first) or is_blank_name(second))
  claim if fails problem {
    problem == BlankInPair { first, second } and identical(self, old self)
  }

  claim if succeeds {
    every pair: (Entity, Entity) {
      @blocked_pairs.has(pair) == (pair == (first, second) or (old @blocked_pairs).has(pair))
    }
  }

  claim identical(self, Pool { ..old self, blocked_pairs: @blocked_pairs })

  if first.is_blank() or second.is_blank() { fail BlankInPair { first, second } }
  @blocked_pairs.add((first, second))
}

pub data NegativeMinimum { amount: Int }

NegativeMinimum is Shown {
  fn text(self) -> Text { "the minimum transfer can't be below zero, and {@amount} is" }
}

// Sets the minimum for the accounts that are in the pool, and for any that are added later.
pub fn Pool.set_minimum_transfer(edit self, amount: Int) fails NegativeMinimum {
  claim fails == (amount < 0)
  claim if fails problem { problem.amount == amount }
  claim @minimum_transfer == if succeeds { amount } else { old @minimum_transfer }
  claim identical(self, Pool { ..old self, minimum_transfer: @minimum_transfer })

  if amount < 0 { fail NegativeMinimum { amount } }
  @minimum_transfer = amount
}

// The amount is always above zero, and one end is always the other's parent.
pub data Instruction { from: AccountId, to: AccountId, amount: Int }

// `blocked_above` names the nearest account, above the parent, whose entity is blocked with the
// participant's.
pub type Reason = blocked_pair | target_below_zero | blocked_above(AccountId) | below_minimum

// It's written by its parts and not as its message, so the account that it names reads back.
Reason is Json

Reason is Shown {
  fn text(self) -> Text {
    match self {
      :blocked_pair => "the two entities are a blocked pair"
      :target_below_zero => "the participant's target is below zero"
      :blocked_above(id) => "the participant's entity is blocked with that of account {id} above it"
      :below_minimum => "the amount is below the minimum transfer"
    }
  }
}

// A sweep that a participant's rule called for, and that must not be paid.
pub data HeldBack { instruction: Instruction, reason: Reason }

// Importers save plans, so the names of these fields and of `Reason`'s cases have to stay.
pub data Plan is Json {
  // Payments to a parent come first, deepest level first, and then payments from one. So an account
  // has all its cash before it pays any.
  instructions: List<Instruction>,

  // What the instructions leave in every account, including the header.
  balances: Map<AccountId, Int>,

  // The sweeps that were left out of `instructions`, under each participant's id.
  held_back: Map<AccountId, HeldBack>,
}

// `overdrawn` names each participant that the permitted sweeps would leave negative.
// `header_out_of_range` covers a sub-header too.
pub type Refusal = overdrawn(List<AccountId>) | header_out_of_range

Refusal is Shown {
  fn text(self) -> Text {
    match self {
      :overdrawn(ids) => "no permitted sweep covers these overdrawn accounts: {ids}"
      :header_out_of_range =>
        "the header's final balance, or a sub-header's balance or sweep, doesn't fit in 64 bits"
    }
  }
}

// Which of the two defaults to lift.
pub data OptOut { allow_negative: Bool = false, allow_blocked_pairs: Bool = false }

// Works out the evening's sweeps, with both defaults in force.
pub fn Pool.sweep(self) -> Plan fails Refusal {
  claim if succeeds { conserves_total(self, result) }
  claim if succeeds { leaves_no_participant_negative(self, result) }
  claim if succeeds { never_overdraws(self, result) }
  claim if succeeds { joins_no_blocked_pair(self, result) }
  claim if succeeds { sweeps_nothing_blocked_above(self, result) }
  claim if succeeds { follows_the_rules(self, OptOut {}, result) }
  claim succeeds == can_be_swept(self, OptOut {})
  claim if fails refusal { explains_refusal(self, OptOut {}, refusal) }
  claim if fails :overdrawn(ids) { start_negative_or_have_children(self, ids) }

  @build_plan(OptOut {})
}

// Like `sweep`, but without the defaults that the opt-out lifts.
pub restricted fn Pool.sweep_with_opt_out(self, opt_out: OptOut) -> Plan fails Refusal {
  weakens "A participant may end negative, or money may move between a blocked pair of entities."

  claim if succeeds { conserves_total(self, result) }
  claim if succeeds and not opt_out.allow_negative { leaves_no_participant_negative(self, result) }
  claim if succeeds and not opt_out.allow_negative { never_overdraws(self, result) }
  claim if succeeds and not opt_out.allow_blocked_pairs { joins_no_blocked_pair(self, result) }
  claim if succeeds and not opt_out.allow_blocked_pairs {
    sweeps_nothing_blocked_above(self, result)
  }

  claim if succeeds { follows_the_rules(self, opt_out, result) }
  claim succeeds == can_be_swept(self, opt_out)
  claim if fails refusal { explains_refusal(self, opt_out, refusal) }
  claim if fails :overdrawn(ids) { start_negative_or_have_children(self, ids) }

  @build_plan(opt_out)
}

// The claims above are written in these terms. They restate the rules, and share no code with what
// they check.

pub spec fn conserves_total(pool: Pool, plan: Plan) -> Bool {
  maps.sum(plan.balances, balance => balance)
    == pool.header.balance + maps.sum(pool.participants, participant => participant.balance)
}

// What holds of every plan, whatever is lifted.
pub spec fn follows_the_rules(pool: Pool, opt_out: OptOut, plan: Plan) -> Bool {
  is_due_plan(pool, opt_out, plan)
    and reaches_targets(pool, plan)
    and instructions_leave_balances(pool, plan)
    and each_instruction_joins_a_parent(pool, plan)
    and explains_held_sweeps(pool, opt_out, plan)
    and holds_only_small_sweeps_as_small(pool, plan)
    and pays_small_sweeps_only_against_overdrafts(pool, opt_out, plan)
    and holds_no_small_payment_that_helps(pool, opt_out, plan)
}

// The plan is the one that the rules call for. The other claims about it follow from this.
pub spec fn is_due_plan(pool: Pool, opt_out: OptOut, plan: Plan) -> Bool {
  are_due_balances(pool, opt_out, plan.balances)
    and are_due_holds(pool, opt_out, plan.held_back)
    and are_due_instructions(pool, opt_out, plan.instructions)
    and are_in_paying_order(pool, plan.instructions)
}

pub spec fn are_due_balances(pool: Pool, opt_out: OptOut, balances: Map<AccountId, Int>) -> Bool {
  balances.keys() == pool.participants.keys() + [pool.header.id]
    and every id, balance in balances { balance == due_balance(pool, opt_out, id) }
}

// Just the participants that have a sweep, and a reason against it, are listed.
pub spec fn are_due_holds(
  pool: Pool,
  opt_out: OptOut,
  held_back: Map<AccountId, HeldBack>,
) -> Bool {
  (every id, held in held_back {
    pool.participants.has(id)
      and due_reason(pool, opt_out, id) == held.reason
      and is_sweep_of(pool, held.instruction, id, due_excess(pool, opt_out, id))
  })
    and every id, _ in pool.participants {
      held_back.has(id)
        or due_excess(pool, opt_out, id) == 0
        or due_reason(pool, opt_out, id) is none
    }
}

// A participant that's due to sweep has exactly one instruction, and there are no others. Balances
// alone would allow a payment out and back, or a split sweep.
pub spec fn are_due_instructions(pool: Pool, opt_out: OptOut, instructions: [Instruction]) -> Bool {
  (every each in instructions { is_due_instruction(pool, opt_out, each) })
    and every id, _ in pool.participants {
      times_swept(pool, instructions, id) == if due_payment(pool, opt_out, id) == 0 { 0 } else { 1 }
    }
}

pub spec fn is_due_instruction(pool: Pool, opt_out: OptOut, instruction: Instruction) -> Bool {
  id = swept_by(pool, instruction)
  pool.participants.has(id) and is_sweep_of(pool, instruction, id, due_payment(pool, opt_out, id))
}

// The instruction moves this excess to the account's parent, or covers this shortfall from there.
pub spec fn is_sweep_of(pool: Pool, instruction: Instruction, id: AccountId, excess: Int) -> Bool {
  parent = parent_in(pool, id)
  instruction.amount > 0
    and if excess > 0 {
      instruction.from == id and instruction.to == parent and instruction.amount == excess
    } else {
      instruction.from == parent and instruction.to == id and instruction.amount == -excess
    }
}

pub spec fn are_in_paying_order(pool: Pool, instructions: [Instruction]) -> Bool {
  every later in 0..instructions.size {
    every earlier in 0..later {
      goes_before(pool, instructions[earlier], instructions[later])
    }
  }
}

// Payments to a parent come first, deepest level first, and then payments from one. Otherwise they
// follow the order that the accounts were added.
pub spec fn goes_before(pool: Pool, first: Instruction, second: Instruction) -> Bool {
  if goes_up(pool, first) != goes_up(pool, second) { return goes_up(pool, first) }
  if goes_up(pool, first) and level_of(pool, first.from) != level_of(pool, second.from) {
    return level_of(pool, first.from) > level_of(pool, second.from)
  }

  position_in(pool, swept_by(pool, first)) < position_in(pool, swept_by(pool, second))
}

pub spec fn goes_up(pool: Pool, instruction: Instruction) -> Bool {
  level_of(pool, instruction.from) > level_of(pool, instruction.to)
}

// The account whose own sweep this is, which is the lower of its two ends.
pub spec fn swept_by(pool: Pool, instruction: Instruction) -> AccountId {
  if goes_up(pool, instruction) { instruction.from } else { instruction.to }
}

pub spec fn reaches_targets(pool: Pool, plan: Plan) -> Bool {
  every id, participant in pool.participants {
    plan.held_back.has(id) or plan.balances.get(id) == wanted_balance(participant)
  }
}

// The plan has a balance for just the pool's accounts, and each is what paying the instructions
// would leave there.
pub spec fn instructions_leave_balances(pool: Pool, plan: Plan) -> Bool {
  (every id, _ in plan.balances { id == pool.header.id or pool.participants.has(id) })
    and plan.balances.get(pool.header.id) is some(header_balance)
    and header_balance == pool.header.balance + net_inflow(plan.instructions, pool.header.id)
    and every id, participant in pool.participants {
      plan.balances.get(id) is some(balance)
        and balance == participant.balance + net_inflow(plan.instructions, id)
    }
}

pub spec fn each_instruction_joins_a_parent(pool: Pool, plan: Plan) -> Bool {
  every each in plan.instructions {
    each.amount > 0
      and ((pool.participants.has(each.from) and each.to == parent_in(pool, each.from))
        or (pool.participants.has(each.to) and each.from == parent_in(pool, each.to)))
  }
}

// Paid in order, no instruction takes more from a participant than it holds at that moment.
pub spec fn never_overdraws(pool: Pool, plan: Plan) -> Bool {
  every at, each in plan.instructions {
    if pool.participants.get(each.from) is some(payer) {
      each.amount <= payer.balance + net_inflow(plan.instructions[..at], each.from)
    }
  }
}

pub spec fn joins_no_blocked_pair(pool: Pool, plan: Plan) -> Bool {
  every each in plan.instructions {
    entity_of(pool, each.from) is some(payer)
      and entity_of(pool, each.to) is some(payee)
      and not is_listed(pool, payer, payee)
  }
}

// No account sweeps with its parent while it's blocked with any account above it.
pub spec fn sweeps_nothing_blocked_above(pool: Pool, plan: Plan) -> Bool {
  every each in plan.instructions { is_clear_above(pool, swept_by(pool, each), 0) }
}

// The account is blocked with none of those above it that are at this level or deeper.
pub spec fn is_clear_above(pool: Pool, id: AccountId, level: Int) -> Bool {
  every above: AccountId {
    if is_above(pool, above, id) and level_of(pool, above) >= level {
      not are_blocked(pool, id, above)
    }
  }
}

// Each sweep that's held back would take its account from its final balance to its target. It isn't
// among the instructions, and its reason is true.
pub spec fn explains_held_sweeps(pool: Pool, opt_out: OptOut, plan: Plan) -> Bool {
  every id, held in plan.held_back {
    pool.participants.get(id) is some(participant)
      and plan.balances.get(id) is some(balance)
      and is_sweep_of(pool, held.instruction, id, balance - wanted_balance(participant))
      and times_swept(pool, plan.instructions, id) == 0
      and is_first_reason(pool, opt_out, id, held.reason)
  }
}

// The reason is true and wasn't lifted, and no earlier reason or nearer block applies.
pub spec fn is_first_reason(pool: Pool, opt_out: OptOut, id: AccountId, reason: Reason) -> Bool {
  match reason {
    :blocked_pair => not opt_out.allow_blocked_pairs and are_blocked(pool, id, parent_in(pool, id))
    :blocked_above(above) => not opt_out.allow_blocked_pairs
      and is_above(pool, above, parent_in(pool, id))
      and are_blocked(pool, id, above)
      and is_clear_above(pool, id, level_of(pool, above) + 1)
    :target_below_zero => not opt_out.allow_negative
      and target_of(pool, id) < 0
      and (opt_out.allow_blocked_pairs or is_clear_above(pool, id, 0))
    :below_minimum => 0 < magnitude(due_excess(pool, opt_out, id)) < pool.minimum_transfer
      and (opt_out.allow_negative or target_of(pool, id) >= 0)
      and (opt_out.allow_blocked_pairs or is_clear_above(pool, id, 0))
  }
}

pub spec fn holds_only_small_sweeps_as_small(pool: Pool, plan: Plan) -> Bool {
  every _, held in plan.held_back {
    if held.reason == :below_minimum { held.instruction.amount < pool.minimum_transfer }
  }
}

// A sweep below the minimum is paid only while the no-negative default is in force, and then only
// to an account that would be negative without it, or up to help a sub-header that's short.
pub spec fn pays_small_sweeps_only_against_overdrafts(
  pool: Pool,
  opt_out: OptOut,
  plan: Plan,
) -> Bool {
  every each in plan.instructions {
    if each.amount < pool.minimum_transfer {
      not opt_out.allow_negative
        and if goes_up(pool, each) {
          helps_short_sub_header(pool, opt_out, each.from)
        } else {
          plan.balances.get(each.to) is some(balance) and balance < each.amount
        }
    }
  }
}

pub spec fn holds_no_small_payment_that_helps(pool: Pool, opt_out: OptOut, plan: Plan) -> Bool {
  every id, held in plan.held_back {
    if held.reason == :below_minimum and held.instruction.from == id {
      not helps_short_sub_header(pool, opt_out, id)
    }
  }
}

// There's a short sub-header above this account, and no idle account on the way there.
pub spec fn helps_short_sub_header(pool: Pool, opt_out: OptOut, id: AccountId) -> Bool {
  opaque

  any short: AccountId {
    is_above(pool, short, id)
      and is_short_sub_header(pool, opt_out, short)
      and every between: AccountId {
        if is_above(pool, between, id) and level_of(pool, between) > level_of(pool, short) {
          not is_idle(pool, opt_out, between)
        }
      }
  }
}

// The account has a bar, and would end negative against the default with no small payment made.
pub spec fn is_short_sub_header(pool: Pool, opt_out: OptOut, id: AccountId) -> Bool {
  pool.participants.has(id)
    and due_bar(pool, opt_out, id) is not none
    and not opt_out.allow_negative
    and opening_balance(pool, id) + from_children_if(pool, opt_out, false, id) < 0
}

// The account has no sweep paid in either direction, whether all the small payments under it are
// made or none.
pub spec fn is_idle(pool: Pool, opt_out: OptOut, id: AccountId) -> Bool {
  payment_if(pool, opt_out, true, id) == 0 and payment_if(pool, opt_out, false, id) == 0
}

pub spec fn leaves_no_participant_negative(pool: Pool, plan: Plan) -> Bool {
  every id, _ in pool.participants { plan.balances.get(id) is some(balance) and balance >= 0 }
}

// A pool is only refused if a participant would end negative, or a balance or a sweep wouldn't fit.
pub spec fn can_be_swept(pool: Pool, opt_out: OptOut) -> Bool {
  fits(due_balance(pool, opt_out, pool.header.id)) and every id, _ in pool.participants {
    (opt_out.allow_negative or not would_end_negative(pool, opt_out, id))
      and fits(due_balance(pool, opt_out, id))
      and -Int.max_value() <= due_excess(pool, opt_out, id) <= Int.max_value()
  }
}

pub spec fn fits(amount: Int) -> Bool { Int.min_value() <= amount <= Int.max_value() }

// An overdraft is always reported, even if something wouldn't fit either. The list has each such
// account once, in the order that they were added, and no other.
pub spec fn explains_refusal(pool: Pool, opt_out: OptOut, refusal: Refusal) -> Bool {
  overdrawn = pool.participants.keys().filter(id => would_end_negative(pool, opt_out, id))
  match refusal {
    :overdrawn(ids) => not opt_out.allow_negative and ids == overdrawn and ids.size > 0
    :header_out_of_range => opt_out.allow_negative or overdrawn.size == 0
  }
}

// Only a sub-header can be reported as overdrawn when it isn't, whatever the rules for holding back
// are.
pub spec fn start_negative_or_have_children(pool: Pool, ids: [AccountId]) -> Bool {
  every id in ids {
    pool.participants.get(id) is some(participant)
      and (participant.balance < 0
        or any child in pool.participants.keys() { parent_in(pool, child) == id })
  }
}

pub spec fn would_end_negative(pool: Pool, opt_out: OptOut, id: AccountId) -> Bool {
  pool.participants.has(id) and due_balance(pool, opt_out, id) < 0
}

pub spec fn due_balance(pool: Pool, opt_out: OptOut, id: AccountId) -> Int {
  opening_balance(pool, id) + due_from_children(pool, opt_out, id) - due_payment(pool, opt_out, id)
}

// What an account should pay its parent. It's negative if the parent should pay.
pub spec fn due_payment(pool: Pool, opt_out: OptOut, id: AccountId) -> Int {
  is_swept = pool.participants.has(id) and due_reason(pool, opt_out, id) is none
  if is_swept { due_excess(pool, opt_out, id) } else { 0 }
}

// What an account holds over its target once its children's sweeps are paid.
pub spec fn due_excess(pool: Pool, opt_out: OptOut, id: AccountId) -> Int {
  opening_balance(pool, id) + due_from_children(pool, opt_out, id) - target_of(pool, id)
}

// What an account's children pay it, less what it pays them, leaving out any that are held back.
pub spec fn due_from_children(pool: Pool, opt_out: OptOut, id: AccountId) -> Int {
  opaque

  due_from(pool, opt_out, id, pool.participants.keys())
}

// The same, from just those of its children that are among `ids`.
pub spec fn due_from(pool: Pool, opt_out: OptOut, id: AccountId, ids: [AccountId]) -> Int {
  due_from_if(pool, opt_out, is_collecting(pool, opt_out, id), id, ids)
}

// What those two would be if the small payments under the account were all collected, or weren't.
pub spec fn from_children_if(
  pool: Pool,
  opt_out: OptOut,
  collects_all: Bool,
  id: AccountId,
) -> Int {
  opaque

  due_from_if(pool, opt_out, collects_all, id, pool.participants.keys())
}

pub spec fn due_from_if(
  pool: Pool,
  opt_out: OptOut,
  collects_all: Bool,
  id: AccountId,
  ids: [AccountId],
) -> Int {
  decreases (10 - level_of(pool, id), ids.size)

  child = ids.last() else return 0
  from_others = due_from_if(pool, opt_out, collects_all, id, ids[..ids.size - 1])
  is_child = pool.participants.has(child) and parent_in(pool, child) == id
  if not is_child or due_bar(pool, opt_out, child) is not none { return from_others }

  from_its_children = due_from_if(pool, opt_out, collects_all, child, pool.participants.keys())
  excess = opening_balance(pool, child) + from_its_children - target_of(pool, child)
  from_others + if is_skipped(pool, opt_out, collects_all, child, excess) { 0 } else { excess }
}

// What `due_excess` and `due_payment` would be, in the same two cases.
pub spec fn excess_if(pool: Pool, opt_out: OptOut, collects_all: Bool, id: AccountId) -> Int {
  opening_balance(pool, id)
    + from_children_if(pool, opt_out, collects_all, id)
    - target_of(pool, id)
}

pub spec fn payment_if(pool: Pool, opt_out: OptOut, collects_all: Bool, id: AccountId) -> Int {
  excess = excess_if(pool, opt_out, collects_all, id)
  is_free = pool.participants.has(id) and due_bar(pool, opt_out, id) is none
  if is_free and not is_skipped(pool, opt_out, collects_all, id, excess) { excess } else { 0 }
}

// Why a participant's sweep should be held back, if it has one.
pub spec fn due_reason(pool: Pool, opt_out: OptOut, id: AccountId) -> Reason? {
  opaque

  if due_bar(pool, opt_out, id) is some(reason) { return reason }
  collects_all = is_collecting(pool, opt_out, id)
  if is_skipped(pool, opt_out, collects_all, id, due_excess(pool, opt_out, id)) {
    return :below_minimum
  }

  none
}

// A sweep of this excess is below the minimum, and isn't needed to keep an account from ending
// negative.
pub spec fn is_skipped(
  pool: Pool,
  opt_out: OptOut,
  collects_all: Bool,
  id: AccountId,
  excess: Int,
) -> Bool {
  if excess == 0 or magnitude(excess) >= pool.minimum_transfer { return false }
  if collects_all and excess > 0 { return false }
  opt_out.allow_negative or target_of(pool, id) + excess >= 0
}

// The small payments to this account are made. It's a short sub-header, or it isn't idle and its
// parent collects.
pub spec fn is_collecting(pool: Pool, opt_out: OptOut, id: AccountId) -> Bool {
  decreases level_of(pool, id)
  claim if result {
    any short in pool.participants.keys() { is_short_sub_header(pool, opt_out, short) }
  }

  if not pool.participants.has(id) { return false }
  is_short_sub_header(pool, opt_out, id)
    or (not is_idle(pool, opt_out, id) and is_collecting(pool, opt_out, parent_in(pool, id)))
}

// Why a participant's sweep should be held back, whatever its amount.
pub spec fn due_bar(pool: Pool, opt_out: OptOut, id: AccountId) -> Reason? {
  opaque

  if not opt_out.allow_blocked_pairs and due_block(pool, id) is some(reason) { return reason }
  if not opt_out.allow_negative and target_of(pool, id) < 0 { return :target_below_zero }
  none
}

pub spec fn due_block(pool: Pool, id: AccountId) -> Reason? {
  above = blocker_above(pool, id, id) else return none
  if above == parent_in(pool, id) { :blocked_pair } else { :blocked_above(above) }
}

// The nearest account above `start` that `id` is blocked with.
pub spec fn blocker_above(pool: Pool, id: AccountId, start: AccountId) -> AccountId? {
  decreases level_of(pool, start)
  claim if result is some(above) { are_blocked(pool, id, above) and is_account(pool, above) }

  if not pool.participants.has(start) { return none }
  parent = parent_in(pool, start)
  if are_blocked(pool, id, parent) { parent } else { blocker_above(pool, id, parent) }
}

pub spec fn are_blocked(pool: Pool, first: AccountId, second: AccountId) -> Bool {
  opaque

  entity_of(pool, first) is some(one)
    and entity_of(pool, second) is some(other)
    and is_listed(pool, one, other)
}

// `above` is the account's parent, or its parent's parent, and so on up to the header.
pub spec fn is_above(pool: Pool, above: AccountId, id: AccountId) -> Bool {
  decreases level_of(pool, id)

  pool.participants.has(id)
    and (above == parent_in(pool, id) or is_above(pool, above, parent_in(pool, id)))
}

// Why an account can't be added under this parent: the first of the faults that it has.
pub spec fn fault_in(
  pool: Pool,
  id: AccountId,
  participant: Participant,
  parent: AccountId,
) -> BadAccount? {
  if id == pool.header.id or pool.participants.has(id) { return :duplicate(id) }
  if not participant.sweep_fits() { return :sweep_too_large(id) }
  if parent != pool.header.id and not pool.participants.has(parent) { return :unknown_parent(id) }
  if level_of(pool, parent) >= 10 { return :too_deep(id) }
  if is_blank_name(participant.entity) { return :blank_entity(id) }
  none
}

pub spec fn parent_in(pool: Pool, id: AccountId) -> AccountId {
  pool.nested.get(id)?.parent else pool.header.id
}

pub spec fn level_of(pool: Pool, id: AccountId) -> Int {
  if id == pool.header.id { 0 } else { pool.nested.get(id)?.level else 1 }
}

// The header comes after every participant.
pub spec fn position_in(pool: Pool, id: AccountId) -> Int {
  pool.participants.position(id) else pool.participants.size
}

pub spec fn is_account(pool: Pool, id: AccountId) -> Bool {
  id == pool.header.id or pool.participants.has(id)
}

pub spec fn opening_balance(pool: Pool, id: AccountId) -> Int {
  if id == pool.header.id { pool.header.balance } else { pool.participants.get(id)?.balance else 0 }
}

pub spec fn target_of(pool: Pool, id: AccountId) -> Int {
  if pool.participants.get(id) is some(participant) { wanted_balance(participant) } else { 0 }
}

pub spec fn entity_of(pool: Pool, id: AccountId) -> Entity? {
  if id == pool.header.id { pool.header.entity } else { pool.participants.get(id)?.entity }
}

// Some pair on the list names these two entities, in either order and however it spells them.
pub spec fn is_listed(pool: Pool, first: Entity, second: Entity) -> Bool {
  any pair in pool.blocked_pairs {
    (is_same_entity(pair.0, first) and is_same_entity(pair.1, second))
      or (is_same_entity(pair.0, second) and is_same_entity(pair.1, first))
  }
}

pub spec fn is_same_entity(first: Entity, second: Entity) -> Bool {
  plain_spelling(first) == plain_spelling(second)
}

// A name with every space, tab, carriage return and line feed left out, and A to Z read as a to z.
pub spec fn plain_spelling(entity: Entity) -> [u8] {
  Text(entity).bytes
    .filter(byte => byte != ' ' and byte != '\t' and byte != '\r' and byte != '\n')
    .map(byte => if 'A' <= byte <= 'Z' { u8(byte - 'A' + 'a') } else { byte })
}

// The name is empty, or has only spaces, tabs, carriage returns and line feeds.
pub spec fn is_blank_name(entity: Entity) -> Bool {
  every byte in Text(entity).bytes { byte == ' ' or byte == '\t' or byte == '\r' or byte == '\n' }
}

pub spec fn wanted_balance(participant: Participant) -> Int {
  if participant.rule is :threshold(target) { target } else { 0 }
}

pub spec fn times_swept(pool: Pool, instructions: [Instruction], id: AccountId) -> Int {
  instructions.count(each => swept_by(pool, each) == id)
}

pub spec fn net_inflow(instructions: [Instruction], id: AccountId) -> Int {
  instructions.sum(each => inflow(each, id))
}

pub spec fn inflow(instruction: Instruction, id: AccountId) -> Int {
  received = if instruction.to == id { instruction.amount } else { 0 }
  paid = if instruction.from == id { instruction.amount } else { 0 }
  received - paid
}

// The rest is what only the proofs need. These terms tie the planner's lists to the accounts.

spec fn account_at(pool: Pool, at: Int) -> AccountId {
  pool.participants.keys().get(at) else pool.header.id
}

spec fn are_links(pool: Pool, links: [Link]) -> Bool {
  links.size == pool.participants.size and every at, link in links { is_link(pool, at, link) }
}

spec fn is_link(pool: Pool, at: Int, link: Link) -> Bool {
  id = account_at(pool, at)
  (0 <= link.parent < at or link.parent == pool.participants.size)
    and account_at(pool, link.parent) == parent_in(pool, id)
    and link.level == level_of(pool, id)
    and 1 <= link.level <= 10
}

spec fn are_due_bars(pool: Pool, opt_out: OptOut, bars: [Reason?]) -> Bool {
  bars.size == pool.participants.size
    and every at, bar in bars { bar == due_bar(pool, opt_out, account_at(pool, at)) }
}

spec fn are_due_reasons(pool: Pool, opt_out: OptOut, reasons: [Reason?]) -> Bool {
  reasons.size == pool.participants.size
    and every at, reason in reasons { reason == due_reason(pool, opt_out, account_at(pool, at)) }
}

spec fn are_due_excesses(pool: Pool, opt_out: OptOut, excesses: [i128]) -> Bool {
  excesses.size == pool.participants.size + 1 and every at, excess in excesses {
    excess == due_excess(pool, opt_out, account_at(pool, at))
      and magnitude(excess) <= excess_limit()
  }
}

// What those of these accounts that are its children are due to pay it.
spec fn paid_to(pool: Pool, opt_out: OptOut, id: AccountId, ids: [AccountId]) -> Int {
  ids.sum(child => if parent_in(pool, child) == id { due_payment(pool, opt_out, child) } else { 0 })
}

// These are like `are_due_excesses` and `paid_to`, for one pass of the planner, which treats every
// branch alike.
spec fn are_excesses_if(pool: Pool, opt_out: OptOut, collects_all: Bool, excesses: [i128]) -> Bool {
  excesses.size == pool.participants.size + 1 and every at, excess in excesses {
    excess == excess_if(pool, opt_out, collects_all, account_at(pool, at))
      and magnitude(excess) <= excess_limit()
  }
}

spec fn paid_to_if(
  pool: Pool,
  opt_out: OptOut,
  collects_all: Bool,
  id: AccountId,
  ids: [AccountId],
) -> Int {
  ids.sum(child => if parent_in(pool, child) == id {
    payment_if(pool, opt_out, collects_all, child)
  } else {
    0
  })
}

spec fn is_worked_out(pool: Pool, sheet: Worksheet) -> Bool {
  are_links(pool, sheet.links)
    and are_due_reasons(pool, sheet.opt_out, sheet.reasons)
    and are_due_excesses(pool, sheet.opt_out, sheet.excesses)
}

spec fn every_sweep_fits(sheet: Worksheet) -> Bool {
  every at, excess in sheet.excesses {
    at == sheet.links.size or magnitude(excess) <= Int.max_value()
  }
}

// This is more than all of a pool's excesses can add up to, and well within an i128.
spec fn excess_limit() -> Int { 1 << 120 }

spec fn magnitude(amount: Int) -> Int { max(amount, -amount) }

spec fn key_of(entity: Entity) -> EntityKey { EntityKey { bytes: plain_spelling(entity) } }

proof fn from_children_if_is_a_sum(pool: Pool, opt_out: OptOut, collects_all: Bool, id: AccountId) {
  claim from_children_if(pool, opt_out, collects_all, id)
    == paid_to_if(pool, opt_out, collects_all, id, pool.participants.keys())
}

proof fn from_children_is_a_sum(pool: Pool, opt_out: OptOut, id: AccountId) {
  claim due_from_children(pool, opt_out, id) == paid_to(pool, opt_out, id, pool.participants.keys())

  // A child collects just as its parent does, unless it's idle, and then it pays nothing either
  // way.
  collects_all = is_collecting(pool, opt_out, id)
  prove every child in pool.participants.keys() {
    if parent_in(pool, child) == id {
      due_payment(pool, opt_out, child) == payment_if(pool, opt_out, collects_all, child)
    }
  }

  from_children_if_is_a_sum(pool, opt_out, collects_all, id)
}

proof fn children_come_later(pool: Pool, opt_out: OptOut, collects_all: Bool, at: Int) {
  require 0 <= at < pool.participants.size

  spec id = account_at(pool, at)
  claim from_children_if(pool, opt_out, collects_all, id)
    == paid_to_if(pool, opt_out, collects_all, id, pool.participants.keys()[at + 1..])

  from_children_if_is_a_sum(pool, opt_out, collects_all, id)
}

spec fn due_round(pool: Pool, opt_out: OptOut, id: AccountId) -> Int {
  if due_payment(pool, opt_out, id) > 0 { 10 - level_of(pool, id) } else { 10 }
}

// The account is due to sweep, in an earlier round or from an earlier position in this one.
spec fn is_paid_before(pool: Pool, opt_out: OptOut, id: AccountId, round: Int, at: Int) -> Bool {
  own_round = due_round(pool, opt_out, id)
  due_payment(pool, opt_out, id) != 0
    and (own_round < round or (own_round == round and position_in(pool, id) < at))
}

// The instructions are just those that are due before this round gets to this position, in order.
spec fn are_paid_up_to(
  pool: Pool,
  opt_out: OptOut,
  instructions: [Instruction],
  round: Int,
  at: Int,
) -> Bool {
  opaque

  are_in_paying_order(pool, instructions)
    and (every each in instructions {
      is_due_instruction(pool, opt_out, each)
        and is_paid_before(pool, opt_out, swept_by(pool, each), round, at)
    })
    and every id, _ in pool.participants {
      times_swept(pool, instructions, id)
        == if is_paid_before(pool, opt_out, id, round, at) { 1 } else { 0 }
    }
}

proof fn one_more_paid(
  pool: Pool,
  opt_out: OptOut,
  instructions: [Instruction],
  round: Int,
  at: Int,
  next: Instruction,
) {
  require are_paid_up_to(pool, opt_out, instructions, round, at), 0 <= at < pool.participants.size
  require is_sweep_of(
    pool,
    next,
    account_at(pool, at),
    due_payment(pool, opt_out, account_at(pool, at)),
  )
  require due_round(pool, opt_out, account_at(pool, at)) == round

  claim are_paid_up_to(pool, opt_out, instructions + [next], round, at + 1)

  prove swept_by(pool, next) == account_at(pool, at)
  prove every each in instructions { goes_before(pool, each, next) }
}

proof fn none_more_paid(
  pool: Pool,
  opt_out: OptOut,
  instructions: [Instruction],
  round: Int,
  at: Int,
) {
  require are_paid_up_to(pool, opt_out, instructions, round, at), 0 <= at < pool.participants.size
  require due_payment(pool, opt_out, account_at(pool, at)) == 0
    or due_round(pool, opt_out, account_at(pool, at)) != round

  claim are_paid_up_to(pool, opt_out, instructions, round, at + 1)
}

// These lemmas show that the plan that's due does none of the harms that the claims rule out.

proof fn due_plan_keeps_the_total(pool: Pool, opt_out: OptOut, plan: Plan) {
  require is_due_plan(pool, opt_out, plan)

  claim conserves_total(pool, plan)

  ids = pool.participants.keys()
  accounts = ids + [pool.header.id]

  // Whatever an account pays, its parent receives.
  prove every id in accounts {
    due_from_children(pool, opt_out, id) == paid_to(pool, opt_out, id, ids)
  } by {
    from_children_is_a_sum(pool, opt_out, id)
  }

  prove every child in ids {
    due_payment(pool, opt_out, child) == accounts.sum(id => if parent_in(pool, child) == id {
      due_payment(pool, opt_out, child)
    } else {
      0
    })
  } by {
    sum_at_one_id(pool, parent_in(pool, child), due_payment(pool, opt_out, child))
  }

  sum_by_rows_or_columns(
    accounts,
    ids,
    (id, child) => if parent_in(pool, child) == id { due_payment(pool, opt_out, child) } else { 0 },
    id => due_from_children(pool, opt_out, id),
    child => due_payment(pool, opt_out, child),
  )

  prove accounts.sum(id => due_balance(pool, opt_out, id))
    == accounts.sum(id => opening_balance(pool, id))
      + accounts.sum(id => due_from_children(pool, opt_out, id))
      - accounts.sum(id => due_payment(pool, opt_out, id))
  prove accounts.sum(id => due_payment(pool, opt_out, id))
    == ids.sum(id => due_payment(pool, opt_out, id))
  prove plan.balances.entry_list().map(entry => entry.value)
    == accounts.map(id => due_balance(pool, opt_out, id))
  prove maps.sum(plan.balances, balance => balance)
    == accounts.sum(id => due_balance(pool, opt_out, id))
  prove pool.participants.entry_list().map(entry => entry.value.balance)
    == ids.map(id => opening_balance(pool, id))
  prove maps.sum(pool.participants, each => each.balance)
    == ids.sum(id => opening_balance(pool, id))
}

// Each account is in the pool just once.
proof fn sum_at_one_id(pool: Pool, one: AccountId, amount: Int) {
  spec ids = pool.participants.keys()

  claim ids.sum(id => if one == id { amount } else { 0 })
    == if pool.participants.has(one) { amount } else { 0 }
}

proof fn due_plan_follows_the_rules(pool: Pool, opt_out: OptOut, plan: Plan) {
  require is_due_plan(pool, opt_out, plan)

  claim follows_the_rules(pool, opt_out, plan)

  prove every id: AccountId {
    if is_account(pool, id) {
      plan.balances.get(id) == due_balance(pool, opt_out, id)
    } else {
      not plan.balances.has(id)
    }
  }

  prove every id: AccountId {
    net_inflow(plan.instructions, id)
      == due_from_children(pool, opt_out, id) - due_payment(pool, opt_out, id)
  } by {
    inflow_is_due(pool, opt_out, plan.instructions, id)
  }

  prove every id, held in plan.held_back { is_first_reason(pool, opt_out, id, held.reason) } by {
    due_reason_is_true(pool, opt_out, id)
  }

  prove reaches_targets(pool, plan)
  prove instructions_leave_balances(pool, plan)
  prove each_instruction_joins_a_parent(pool, plan)
  prove explains_held_sweeps(pool, opt_out, plan)

  due_plan_makes_just_the_small_payments_that_help(pool, opt_out, plan)
}

proof fn due_plan_makes_just_the_small_payments_that_help(pool: Pool, opt_out: OptOut, plan: Plan) {
  require is_due_plan(pool, opt_out, plan)

  claim pays_small_sweeps_only_against_overdrafts(pool, opt_out, plan)
  claim holds_no_small_payment_that_helps(pool, opt_out, plan)

  prove every each in plan.instructions {
    if each.amount < pool.minimum_transfer and goes_up(pool, each) {
      not opt_out.allow_negative and helps_short_sub_header(pool, opt_out, each.from)
    }
  } by {
    collected_payment_helps(pool, opt_out, each.from)
  }

  // An account that has something to pay with no small payment made isn't idle.
  prove every id, held in plan.held_back {
    if held.reason == :below_minimum and held.instruction.from == id {
      not helps_short_sub_header(pool, opt_out, id)
    }
  } by {
    collected_payment_helps(pool, opt_out, id)
    small_payments_take_nothing_away(pool, opt_out, id, pool.participants.keys())
  }
}

pub proof fn small_payments_take_nothing_away(
  pool: Pool,
  opt_out: OptOut,
  id: AccountId,
  ids: [AccountId],
) {
  decreases (10 - level_of(pool, id), ids.size)

  claim due_from_if(pool, opt_out, true, id, ids) >= due_from_if(pool, opt_out, false, id, ids)

  if ids.last() is some(child) {
    small_payments_take_nothing_away(pool, opt_out, id, ids[..ids.size - 1])
    if pool.participants.has(child) and parent_in(pool, child) == id {
      small_payments_take_nothing_away(pool, opt_out, child, pool.participants.keys())
    }
  }
}

proof fn collected_payment_helps(pool: Pool, opt_out: OptOut, id: AccountId) {
  decreases level_of(pool, id)

  spec parent = parent_in(pool, id)
  claim helps_short_sub_header(pool, opt_out, id)
    == (pool.participants.has(id) and is_collecting(pool, opt_out, parent))

  if pool.participants.has(id) {
    collected_payment_helps(pool, opt_out, parent)
    blocker_is_nearest(pool, id, parent)
  }
}

proof fn inflow_is_due(pool: Pool, opt_out: OptOut, instructions: [Instruction], id: AccountId) {
  require are_due_instructions(pool, opt_out, instructions)

  claim net_inflow(instructions, id)
    == due_from_children(pool, opt_out, id) - due_payment(pool, opt_out, id)

  ids = pool.participants.keys()
  prove every each in instructions {
    inflow(each, id) == ids.sum(child => if swept_by(pool, each) == child {
      due_inflow(pool, opt_out, child, id)
    } else {
      0
    })
  } by {
    sum_at_one_id(pool, swept_by(pool, each), inflow(each, id))
  }

  sum_by_rows_or_columns(
    instructions,
    ids,
    (each, child) => if swept_by(pool, each) == child {
      due_inflow(pool, opt_out, child, id)
    } else {
      0
    },
    each => inflow(each, id),
    child => due_inflow(pool, opt_out, child, id),
  )

  from_children_is_a_sum(pool, opt_out, id)
  sum_at_one_id(pool, id, due_payment(pool, opt_out, id))
}

// What one account's sweep is due to bring into another, or into itself.
spec fn due_inflow(pool: Pool, opt_out: OptOut, swept: AccountId, id: AccountId) -> Int {
  received = if parent_in(pool, swept) == id { due_payment(pool, opt_out, swept) } else { 0 }
  paid = if id == swept { due_payment(pool, opt_out, id) } else { 0 }
  received - paid
}

// Once an account has paid, nothing more comes in. So it never holds less than it ends with.
proof fn due_plan_never_overdraws(pool: Pool, opt_out: OptOut, plan: Plan) {
  require follows_the_rules(pool, opt_out, plan)

  claim if leaves_no_participant_negative(pool, plan) { never_overdraws(pool, plan) }

  instructions = plan.instructions
  prove every at, each in instructions {
    net_inflow(instructions, each.from) <= net_inflow(instructions[..at], each.from) - each.amount
  } by {
    payer_receives_no_more(pool, opt_out, instructions, at)
  }
}

proof fn payer_receives_no_more(pool: Pool, opt_out: OptOut, instructions: [Instruction], at: Int) {
  require are_due_instructions(pool, opt_out, instructions), are_in_paying_order(pool, instructions)
  require 0 <= at < instructions.size

  spec paid = instructions[at]
  claim net_inflow(instructions, paid.from)
    <= net_inflow(instructions[..at], paid.from) - paid.amount

  rest = instructions[at + 1..]
  prove every later in rest { inflow(later, paid.from) <= 0 }
}

proof fn due_plan_crosses_no_block(pool: Pool, opt_out: OptOut, plan: Plan) {
  require is_due_plan(pool, opt_out, plan)

  claim opt_out.allow_blocked_pairs or sweeps_nothing_blocked_above(pool, plan)
  claim opt_out.allow_blocked_pairs or joins_no_blocked_pair(pool, plan)

  if not opt_out.allow_blocked_pairs {
    prove every each in plan.instructions { is_clear_above(pool, swept_by(pool, each), 0) } by {
      due_reason_is_true(pool, opt_out, swept_by(pool, each))
    }
  }
}

proof fn due_reason_is_true(pool: Pool, opt_out: OptOut, id: AccountId) {
  claim match due_reason(pool, opt_out, id) {
    some(reason) => is_first_reason(pool, opt_out, id, reason)
    none => opt_out.allow_blocked_pairs or is_clear_above(pool, id, 0)
  }

  blocker_is_nearest(pool, id, id)
}

proof fn blocker_is_nearest(pool: Pool, id: AccountId, start: AccountId) {
  decreases level_of(pool, start)

  spec blocker = blocker_above(pool, id, start)
  claim if blocker is some(above) { is_above(pool, above, start) }
  claim every other: AccountId {
    if is_above(pool, other, start) { level_of(pool, other) < level_of(pool, start) }
  }

  claim every other: AccountId {
    if is_above(pool, other, start) and are_blocked(pool, id, other) {
      blocker is some(above) and level_of(pool, other) <= level_of(pool, above)
    }
  }

  if pool.participants.has(start) { blocker_is_nearest(pool, id, parent_in(pool, start)) }
}

proof fn childless_overdrafts_start_negative(pool: Pool, opt_out: OptOut, ids: [AccountId]) {
  require not opt_out.allow_negative, every id in ids { would_end_negative(pool, opt_out, id) }

  claim start_negative_or_have_children(pool, ids)
}
