// Turns a cash pool's end-of-day balances into sweep instructions.

pub module

must be proved
must not panic
must terminate

import maps

// An importer's ban only sees its own calls of `sweep_with_opt_out`. So nothing else that it can
// call may lead to the planner, which lifts whatever it's told to, except `sweep`, which is proved
// to lift nothing. test/routes.sh has the claims about what may lead to those two.
claim never uses Pool.build_plan except [Pool.sweep, Pool.sweep_with_opt_out]

// An id is compared exactly as it's spelled.
pub type AccountId = distinct Text

// A legal entity's name, kept as it was given. `==` compares spellings, so it can't tell whether
// two names are the same entity. They are if they have the same `key`.
pub type Entity = distinct Text

// Balances, targets and amounts are all in the minor units of the pool's one currency.
pub type Rule = zero_balance | threshold(Int)

pub data Header { id: AccountId, entity: Entity, balance: Int }
pub data Participant { entity: Entity, balance: Int, rule: Rule }

// The header's children are at level 1.
const deepest_level = 10

// Where an account is in the pool.
pub data Place { parent: AccountId, level: Int }

// One evening's balances, before any sweep.
pub type Pool {
  pub readonly header: Header,
  pub readonly participants: Map<AccountId, Participant>,
  pub readonly blocked_pairs: Set<(Entity, Entity)>,

  // This leaves out the header's own children, so that a pool with no sub-header pays nothing for
  // it.
  pub readonly nested: Map<AccountId, Place>,
}
  claim not @participants.has(@header.id)
  claim every _, participant in @participants { participant.sweep_fits() }

  // An account comes after its parent, and is one level below it.
  claim every id, place in @nested {
    @participants.position(id) is some(position)
      and @participants.position(place.parent) is some(parent_position)
      and parent_position < position
      and place.level - 1 == (@nested.get(place.parent)?.level else 1)
      and 2 <= place.level <= deepest_level
  }

  // A sweep that's barred stays barred: no method takes back a pair, or gives an account another
  // entity or parent. Each would lift a default without the opt-out.
  claim every method {
    (every pair in old @blocked_pairs { @blocked_pairs.has(pair) })
      and @header.entity == old @header.entity
      and every id, participant in @participants {
        (old @participants).get(id) is none
          or ((old @participants).get(id)?.entity == participant.entity
            and (old @nested).get(id) == @nested.get(id))
      }
  }

// Each case names the account that was being added.
pub type BadAccount =
  | duplicate(AccountId)
  | sweep_too_large(AccountId)
  | unknown_parent(AccountId)
  | too_deep(AccountId)

BadAccount is Shown {
  fn text(self) -> Text {
    match self {
      :duplicate(id) => "account {id} is already in the pool"
      :sweep_too_large(id) => "the sweep for account {id} doesn't fit in 64 bits"
      :unknown_parent(id) => "the parent of account {id} isn't in the pool"
      :too_deep(id) => "account {id} would be more than {deepest_level} levels below the header"
    }
  }
}

pub fn Pool.new(take header: Header) -> Pool {
  claim result.header == old header and result.participants.is_empty()
  claim result.blocked_pairs.is_empty()

  Pool { header, participants: Map(), blocked_pairs: Set(), nested: Map() }
}

// Adds a participant under the header, or under a parent that's already in the pool. A second
// balance for one account is refused, since either could be wrong.
pub fn Pool.add(edit self, id: AccountId, participant: Participant, parent: AccountId? = none)
    fails BadAccount {
  spec fault = fault_in(old self, id, participant, parent else old @header.id)

  claim fails == (fault is not none)
  claim if fails problem { fault == problem }
  claim if succeeds { @participants.get(id) == participant } else { identical(self, old self) }
  claim if succeeds { parent_in(self, id) == (parent else @header.id) }
  claim if succeeds { @participants.keys() == (old @participants).keys() + [id] }
  claim every other: AccountId {
    other == id
      or (@participants.get(other) == (old @participants).get(other)
        and @nested.get(other) == (old @nested).get(other))
  }

  claim identical(self, Pool { ..old self, participants: @participants, nested: @nested })

  if id == @header.id or @participants.has(id) { fail :duplicate(id) }
  if not participant.sweep_fits() { fail :sweep_too_large(id) }
  if parent is some(sub_header) and sub_header != @header.id {
    if not @participants.has(sub_header) { fail :unknown_parent(id) }
    level = (@nested.get(sub_header)?.level else 1) + 1
    if level > deepest_level { fail :too_deep(id) }
    @nested[id] = Place { parent: sub_header, level }
  }

  @participants[id] = participant
}

// The account that a participant sweeps with. It's none for the header, or an id that's unknown.
pub fn Pool.parent_of(self, id: AccountId) -> AccountId? {
  claim if @participants.has(id) { result == parent_in(self, id) } else { result is none }

  if not @participants.has(id) { return none }
  @nested.get(id)?.parent else @header.id
}

// Bars sweeps between two legal entities, in both directions.
pub fn Pool.block(edit self, first: Entity, second: Entity) {
  claim every pair: (Entity, Entity) {
    @blocked_pairs.has(pair) == (pair == (first, second) or (old @blocked_pairs).has(pair))
  }

  claim identical(self, Pool { ..old self, blocked_pairs: @blocked_pairs })

  @blocked_pairs.add((first, second))
}

// The amount is always above zero, and one end is always the header.
pub data Instruction { from: AccountId, to: AccountId, amount: Int }

pub type Reason = blocked_pair | target_below_zero

Reason is Shown {
  fn text(self) -> Text {
    match self {
      :blocked_pair => "the two entities are a blocked pair"
      :target_below_zero => "the participant's target is below zero"
    }
  }
}

// A sweep that a participant's rule called for, and that must not be paid.
pub data HeldBack { instruction: Instruction, reason: Reason }

pub data Plan {
  // Those that pay the header come first, so that it has the cash before it funds anyone.
  instructions: List<Instruction>,

  // What the instructions leave in every account, including the header.
  balances: Map<AccountId, Int>,

  // The sweeps that were left out of `instructions`, under each participant's id.
  held_back: Map<AccountId, HeldBack>,
}

// `overdrawn` names each participant that starts negative and that no permitted sweep would cover.
pub type Refusal = overdrawn(List<AccountId>) | header_out_of_range

Refusal is Shown {
  fn text(self) -> Text {
    match self {
      :overdrawn(ids) => "no permitted sweep covers these overdrawn accounts: {ids}"
      :header_out_of_range => "the header's balance after the sweeps doesn't fit in 64 bits"
    }
  }
}

// Which of the two defaults to lift.
pub data OptOut { allow_negative: Bool = false, allow_blocked_pairs: Bool = false }

// Works out the evening's sweeps, with both defaults in force.
pub fn Pool.sweep(self) -> Plan fails Refusal {
  claim if succeeds { conserves_total(self, result) }
  claim if succeeds { leaves_no_participant_negative(self, result) }
  claim if succeeds { joins_no_blocked_pair(self, result) }
  claim if succeeds { follows_the_rules(self, OptOut {}, result) }
  claim succeeds == can_be_swept(self, OptOut {})
  claim if fails refusal { explains_refusal(self, OptOut {}, refusal) }
  claim if fails :overdrawn(ids) { start_negative(self, ids) }

  @build_plan(OptOut {})
}

// Like `sweep`, but without the defaults that the opt-out lifts.
pub restricted fn Pool.sweep_with_opt_out(self, opt_out: OptOut) -> Plan fails Refusal {
  weakens "A participant may end negative, or money may move between a blocked pair of entities."

  claim if succeeds { conserves_total(self, result) }
  claim if succeeds and not opt_out.allow_negative { leaves_no_participant_negative(self, result) }
  claim if succeeds and not opt_out.allow_blocked_pairs { joins_no_blocked_pair(self, result) }
  claim if succeeds { follows_the_rules(self, opt_out, result) }
  claim succeeds == can_be_swept(self, opt_out)
  claim if fails refusal { explains_refusal(self, opt_out, refusal) }
  claim if fails :overdrawn(ids) { start_negative(self, ids) }

  @build_plan(opt_out)
}

fn Pool.build_plan(self, opt_out: OptOut) -> Plan fails Refusal {
  claim if succeeds { conserves_total(self, result) }
  claim if succeeds and not opt_out.allow_negative { leaves_no_participant_negative(self, result) }
  claim if succeeds and not opt_out.allow_blocked_pairs { joins_no_blocked_pair(self, result) }
  claim if succeeds { reaches_targets(self, result) }
  claim if succeeds { instructions_leave_balances(self, result) }
  claim if succeeds { each_instruction_joins_the_header(self, result) }
  claim if succeeds { explains_held_sweeps(self, opt_out, result) }
  claim if succeeds { sweeps_each_account_once(self, result) }
  claim if succeeds { collects_before_funding(self, opt_out, result) }
  claim succeeds == can_be_swept(self, opt_out)
  claim if fails refusal { explains_refusal(self, opt_out, refusal) }
  claim if fails :overdrawn(ids) { start_negative(self, ids) }

  barred = @keys_blocked_with(@header.entity)
  var collections = List<Instruction>(), fundings = List<Instruction>()
  var balances = Map<AccountId, Int>(), held_back = Map<AccountId, HeldBack>()

  // This is wide, so that the order of the accounts can't decide whether the header's balance fits.
  var header_balance = i128(@header.balance)
  for id, participant in @participants {
    // `balances` has just the participants that are done.
    invariant every key: AccountId {
      balances.has(key) == (@participants.has(key) and not _rest.has(key))
    }

    // It has them in the order that they were added.
    invariant balances.keys() + _rest.entry_list().map(entry => entry.key) == @participants.keys()

    // The total is kept.
    invariant header_balance
        + maps.sum(balances, balance => balance)
        + _rest.entry_list().sum(entry => entry.value.balance)
      == @header.balance + maps.sum(@participants, each => each.balance)

    // The instructions so far account for every change.
    invariant header_balance
      == @header.balance + net_inflow(collections, @header.id) + net_inflow(fundings, @header.id)
    invariant every key, each in @participants {
      (balances.get(key) else each.balance)
        == each.balance + net_inflow(collections, key) + net_inflow(fundings, key)
    }

    // The balances are those that are due, so a refusal is never needless.
    invariant every key, balance in balances {
      @participants.get(key) is some(each) and balance == due_balance(self, opt_out, each)
    }

    invariant header_balance + _rest.entry_list()
        .sum(entry => entry.value.balance - due_balance(self, opt_out, entry.value))
      == @header.balance + @participants.entry_list()
        .sum(entry => entry.value.balance - due_balance(self, opt_out, entry.value))

    // Each participant that's done is either held back and untouched, or at its target.
    invariant every key, held in held_back { is_explained(self, opt_out, key, held) }
    invariant every key, _ in held_back {
      balances.has(key) and balances.get(key) == @participants.get(key)?.balance
    }

    invariant every key, each in @participants {
      _rest.has(key) or held_back.has(key) or balances.get(key) == wanted_balance(each)
    }

    // Each participant that's done has one instruction if it was swept, and the rest have none.
    invariant every key, each in @participants {
      stays_put = _rest.has(key) or held_back.has(key) or each.balance == wanted_balance(each)
      times_named(collections, key) + times_named(fundings, key) == if stays_put { 0 } else { 1 }
    }

    // Both lists follow the order of the participants that are done.
    invariant collections.map(each => (each.from, each.to))
      == collection_routes(self, opt_out, balances.keys())
    invariant fundings.map(each => (each.from, each.to))
      == funding_routes(self, opt_out, balances.keys())

    spec done = balances.keys()
    proof routes_grow(self, opt_out, done, id)
    prove due_change(self, opt_out, id)
      == due_balance(self, opt_out, participant) - participant.balance

    balances[id] = participant.balance
    prove balances.keys() == done + [id]
    excess = Int(participant.excess())
    if excess == 0 { continue }

    instruction = if excess > 0 {
      Instruction { from: id, to: @header.id, amount: excess }
    } else {
      Instruction { from: @header.id, to: id, amount: -excess }
    }

    if reason_to_hold(participant, barred, opt_out) is some(reason) {
      held_back[id] = HeldBack { instruction, reason }
      continue
    }

    if excess > 0 { collections.push(instruction) } else { fundings.push(instruction) }
    balances[id] -= excess
    header_balance += excess
    prove balances.keys() == done + [id]
  }

  if not opt_out.allow_negative {
    overdrawn = negative_accounts(balances)
    proof filter_same(
      @participants.keys(),
      key => (balances.get(key) else 0) < 0,
      key => would_end_negative(self, opt_out, key),
    )
    if not overdrawn.is_empty() { fail :overdrawn(overdrawn) }
  }

  balances[@header.id] = Int.of(header_balance) else fail :header_out_of_range
  Plan { instructions: collections + fundings, balances, held_back }
}

fn negative_accounts(balances: Map<AccountId, Int>) -> List<AccountId> {
  claim result == balances.keys().filter(id => (balances.get(id) else 0) < 0)

  balances.filter_map((id, balance) => if balance < 0 { id } else { none })
}

fn reason_to_hold(participant: Participant, barred: Set<EntityKey>, opt_out: OptOut) -> Reason? {
  if not opt_out.allow_blocked_pairs and barred.has(participant.entity.key()) {
    return :blocked_pair
  }

  if not opt_out.allow_negative and participant.rule.target() < 0 { return :target_below_zero }
  none
}

// The entities that the list pairs with this one, in either order.
fn Pool.keys_blocked_with(self, entity: Entity) -> Set<EntityKey> {
  claim every key: EntityKey, other: Entity {
    if key.bytes == plain_spelling(other) { result.has(key) == is_listed(self, other, entity) }
  }

  key = entity.key()
  var blocked = Set<EntityKey>()
  for (first, second) in @blocked_pairs {
    // `blocked` has the other end of each pair that's done and that names this entity.
    invariant every other: EntityKey {
      blocked.has(other) == any pair in @blocked_pairs {
        ends = (plain_spelling(pair.0), plain_spelling(pair.1))
        not _rest.has(pair)
          and (ends == (key.bytes, other.bytes) or ends == (other.bytes, key.bytes))
      }
    }

    first_key = first.key()
    second_key = second.key()
    if first_key == key { blocked.add(second_key) }
    if second_key == key { blocked.add(first_key) }
  }

  blocked
}

// What every spelling of one entity has in common.
type EntityKey { bytes: List<u8> }

fn Entity.key(self) -> EntityKey {
  claim result.bytes == plain_spelling(self)

  // This isn't `is_space`, which would leave out a form feed too.
  kept = Text(self).bytes.filter(byte => byte is not ' ' | '\t' | '\r' | '\n')
  EntityKey { bytes: kept.lower_ascii() }
}

fn Rule.target(self) -> Int {
  match self {
    :zero_balance => 0
    :threshold(target) => target
  }
}

// What the participant holds over its target. A shortfall is negative.
fn Participant.excess(self) -> i128 { i128(@balance) - @rule.target() }

fn Participant.sweep_fits(self) -> Bool {
  claim result == (-Int.max_value() <= @balance - wanted_balance(self) <= Int.max_value())

  @excess().abs() <= Int.max_value()
}

// The claims above are written in these terms. They restate the rules, and share no code with what
// they check.

pub spec fn conserves_total(pool: Pool, plan: Plan) -> Bool {
  maps.sum(plan.balances, balance => balance)
    == pool.header.balance + maps.sum(pool.participants, participant => participant.balance)
}

// What holds of every plan, whatever is lifted.
pub spec fn follows_the_rules(pool: Pool, opt_out: OptOut, plan: Plan) -> Bool {
  reaches_targets(pool, plan)
    and instructions_leave_balances(pool, plan)
    and each_instruction_joins_the_header(pool, plan)
    and explains_held_sweeps(pool, opt_out, plan)
    and sweeps_each_account_once(pool, plan)
    and collects_before_funding(pool, opt_out, plan)
}

pub spec fn reaches_targets(pool: Pool, plan: Plan) -> Bool {
  every id, participant in pool.participants {
    plan.held_back.has(id) or plan.balances.get(id) == wanted_balance(participant)
  }
}

// The plan has a balance for just the pool's accounts, and each is what paying the instructions
// would leave there.
pub spec fn instructions_leave_balances(pool: Pool, plan: Plan) -> Bool {
  (every id, _ in plan.balances { id == pool.header.id or pool.participants.has(id) })
    and plan.balances.get(pool.header.id) is some(header_balance)
    and header_balance == pool.header.balance + net_inflow(plan.instructions, pool.header.id)
    and every id, participant in pool.participants {
      plan.balances.get(id) is some(balance)
        and balance == participant.balance + net_inflow(plan.instructions, id)
    }
}

pub spec fn each_instruction_joins_the_header(pool: Pool, plan: Plan) -> Bool {
  every each in plan.instructions {
    each.amount > 0
      and ((each.to == pool.header.id and pool.participants.has(each.from))
        or (each.from == pool.header.id and pool.participants.has(each.to)))
  }
}

// No instruction names a participant that's held back or already at its target, and exactly one
// names each of the others. Balances alone would allow a payment out and back, or a split sweep.
pub spec fn sweeps_each_account_once(pool: Pool, plan: Plan) -> Bool {
  every id, participant in pool.participants {
    stays_put = plan.held_back.has(id) or participant.balance == wanted_balance(participant)
    times_named(plan.instructions, id) == if stays_put { 0 } else { 1 }
  }
}

// The instructions that pay the header come first, and then those that it pays, each in the order
// that the accounts were added.
pub spec fn collects_before_funding(pool: Pool, opt_out: OptOut, plan: Plan) -> Bool {
  ids = pool.participants.keys()
  plan.instructions.map(each => (each.from, each.to))
    == collection_routes(pool, opt_out, ids) + funding_routes(pool, opt_out, ids)
}

// The payer and the payee for each of these accounts that's due to pay the header.
pub spec fn collection_routes(
  pool: Pool,
  opt_out: OptOut,
  ids: [AccountId],
) -> [(AccountId, AccountId)] {
  opaque

  ids.filter(id => due_change(pool, opt_out, id) < 0).map(id => (id, pool.header.id))
}

// The same, for each that the header is due to pay.
pub spec fn funding_routes(
  pool: Pool,
  opt_out: OptOut,
  ids: [AccountId],
) -> [(AccountId, AccountId)] {
  opaque

  ids.filter(id => due_change(pool, opt_out, id) > 0).map(id => (pool.header.id, id))
}

// One more account adds at most its own route, at the end.
proof fn routes_grow(pool: Pool, opt_out: OptOut, ids: [AccountId], id: AccountId) {
  spec change = due_change(pool, opt_out, id)

  claim collection_routes(pool, opt_out, ids + [id])
    == collection_routes(pool, opt_out, ids) + if change < 0 { [(id, pool.header.id)] } else { [] }
  claim funding_routes(pool, opt_out, ids + [id])
    == funding_routes(pool, opt_out, ids) + if change > 0 { [(pool.header.id, id)] } else { [] }
}

pub spec fn joins_no_blocked_pair(pool: Pool, plan: Plan) -> Bool {
  every each in plan.instructions {
    entity_of(pool, each.from) is some(payer)
      and entity_of(pool, each.to) is some(payee)
      and not is_listed(pool, payer, payee)
  }
}

// Each sweep that's held back has a true explanation, and leaves the participant's balance as it
// was.
pub spec fn explains_held_sweeps(pool: Pool, opt_out: OptOut, plan: Plan) -> Bool {
  every id, held in plan.held_back {
    is_explained(pool, opt_out, id, held)
      and plan.balances.get(id) == pool.participants.get(id)?.balance
  }
}

// The sweep is the one that the participant's rule called for, and its reason is true. If both
// reasons are, it's listed as blocked.
pub spec fn is_explained(pool: Pool, opt_out: OptOut, id: AccountId, held: HeldBack) -> Bool {
  participant = pool.participants.get(id) else return false
  participant.balance != wanted_balance(participant)
    and held.instruction.amount > 0
    and participant.balance + inflow(held.instruction, id) == wanted_balance(participant)
    and inflow(held.instruction, pool.header.id) == -inflow(held.instruction, id)
    and match held.reason {
      :blocked_pair =>
        not opt_out.allow_blocked_pairs and is_listed(pool, participant.entity, pool.header.entity)
      :target_below_zero => not opt_out.allow_negative
        and wanted_balance(participant) < 0
        and (opt_out.allow_blocked_pairs
          or not is_listed(pool, participant.entity, pool.header.entity))
    }
}

pub spec fn leaves_no_participant_negative(pool: Pool, plan: Plan) -> Bool {
  every id, _ in pool.participants { plan.balances.get(id) is some(balance) and balance >= 0 }
}

// A pool is only refused if a participant would end negative, or the header's balance wouldn't fit.
pub spec fn can_be_swept(pool: Pool, opt_out: OptOut) -> Bool {
  (opt_out.allow_negative
      or every _, participant in pool.participants { due_balance(pool, opt_out, participant) >= 0 })
    and Int.min_value()
      <= pool.header.balance + pool.participants.entry_list()
        .sum(entry => entry.value.balance - due_balance(pool, opt_out, entry.value))
      <= Int.max_value()
}

// An overdraft is always reported, even if the header's balance wouldn't fit either. The list has
// each such account once, in the order that they were added, and no other.
pub spec fn explains_refusal(pool: Pool, opt_out: OptOut, refusal: Refusal) -> Bool {
  overdrawn = pool.participants.keys().filter(id => would_end_negative(pool, opt_out, id))
  match refusal {
    :overdrawn(ids) => not opt_out.allow_negative and ids == overdrawn and ids.size > 0
    :header_out_of_range => opt_out.allow_negative or overdrawn.size == 0
  }
}

// Nobody is reported as overdrawn who isn't, whatever the rules for holding back are.
pub spec fn start_negative(pool: Pool, ids: [AccountId]) -> Bool {
  every id in ids {
    pool.participants.get(id) is some(participant) and participant.balance < 0
  }
}

pub spec fn would_end_negative(pool: Pool, opt_out: OptOut, id: AccountId) -> Bool {
  pool.participants.get(id) is some(participant) and due_balance(pool, opt_out, participant) < 0
}

pub spec fn due_change(pool: Pool, opt_out: OptOut, id: AccountId) -> Int {
  participant = pool.participants.get(id) else return 0
  due_balance(pool, opt_out, participant) - participant.balance
}

// What a participant should end with: its target, unless its sweep has to be held back.
pub spec fn due_balance(pool: Pool, opt_out: OptOut, participant: Participant) -> Int {
  is_barred =
    not opt_out.allow_blocked_pairs and is_listed(pool, participant.entity, pool.header.entity)
  is_too_low = not opt_out.allow_negative and wanted_balance(participant) < 0
  if is_barred or is_too_low { participant.balance } else { wanted_balance(participant) }
}

// Why an account can't be added under this parent: the first of the faults that it has.
pub spec fn fault_in(
  pool: Pool,
  id: AccountId,
  participant: Participant,
  parent: AccountId,
) -> BadAccount? {
  if id == pool.header.id or pool.participants.has(id) { return :duplicate(id) }
  if not participant.sweep_fits() { return :sweep_too_large(id) }
  if parent != pool.header.id and not pool.participants.has(parent) { return :unknown_parent(id) }
  if level_of(pool, parent) >= 10 { return :too_deep(id) }
  none
}

pub spec fn parent_in(pool: Pool, id: AccountId) -> AccountId {
  pool.nested.get(id)?.parent else pool.header.id
}

pub spec fn level_of(pool: Pool, id: AccountId) -> Int {
  if id == pool.header.id { 0 } else { pool.nested.get(id)?.level else 1 }
}

pub spec fn entity_of(pool: Pool, id: AccountId) -> Entity? {
  if id == pool.header.id { pool.header.entity } else { pool.participants.get(id)?.entity }
}

// Some pair on the list names these two entities, in either order and however it spells them.
pub spec fn is_listed(pool: Pool, first: Entity, second: Entity) -> Bool {
  any pair in pool.blocked_pairs {
    (is_same_entity(pair.0, first) and is_same_entity(pair.1, second))
      or (is_same_entity(pair.0, second) and is_same_entity(pair.1, first))
  }
}

pub spec fn is_same_entity(first: Entity, second: Entity) -> Bool {
  plain_spelling(first) == plain_spelling(second)
}

// A name with every space, tab, carriage return and line feed left out, and A to Z read as a to z.
pub spec fn plain_spelling(entity: Entity) -> [u8] {
  Text(entity).bytes
    .filter(byte => byte != ' ' and byte != '\t' and byte != '\r' and byte != '\n')
    .map(byte => if 'A' <= byte <= 'Z' { u8(byte - 'A' + 'a') } else { byte })
}

pub spec fn wanted_balance(participant: Participant) -> Int {
  if participant.rule is :threshold(target) { target } else { 0 }
}

pub spec fn times_named(instructions: [Instruction], id: AccountId) -> Int {
  instructions.count(each => each.from == id or each.to == id)
}

pub spec fn net_inflow(instructions: [Instruction], id: AccountId) -> Int {
  instructions.sum(each => inflow(each, id))
}

pub spec fn inflow(instruction: Instruction, id: AccountId) -> Int {
  received = if instruction.to == id { instruction.amount } else { 0 }
  paid = if instruction.from == id { instruction.amount } else { 0 }
  received - paid
}
