// What a pool says about its accounts and their entities, and which accounts it takes.

part of sweeps

// Why an account can't be added under this parent: the first of the faults that it has.
pub spec fn fault_in(
  pool: Pool,
  id: AccountId,
  participant: Participant,
  parent: AccountId,
) -> BadAccount? {
  if id == pool.header.id or pool.participants.has(id) { return :duplicate(id) }
  if not is_in_reach_of_target(participant) { return :sweep_too_large(id) }
  if parent != pool.header.id and not pool.participants.has(parent) { return :unknown_parent(id) }
  if level_of(pool, parent) >= last_level() { return :too_deep(id) }
  if is_blank_name(participant.entity) { return :blank_entity(id) }
  none
}

// The gap between the participant's own balance and its target fits in an Int, in either direction.
spec fn is_in_reach_of_target(participant: Participant) -> Bool {
  -Int.max_value() <= participant.balance - wanted_balance(participant) <= Int.max_value()
}

// The deepest level that README.md allows. It's apart from the code's `deepest_level`, so that a
// slip in that breaks a proof.
spec fn last_level() -> Int { 10 }

pub spec fn is_account(pool: Pool, id: AccountId) -> Bool {
  id == pool.header.id or pool.participants.has(id)
}

pub spec fn parent_in(pool: Pool, id: AccountId) -> AccountId {
  pool.nested.get(id)?.parent else pool.header.id
}

internal spec fn is_child(pool: Pool, child: AccountId, id: AccountId) -> Bool {
  pool.participants.has(child) and parent_in(pool, child) == id
}

pub spec fn level_of(pool: Pool, id: AccountId) -> Int {
  if id == pool.header.id { 0 } else { pool.nested.get(id)?.level else 1 }
}

// How many levels there's room for under an account.
internal spec fn levels_below(pool: Pool, id: AccountId) -> Int {
  last_level() - level_of(pool, id)
}

// `above` is the account's parent, or its parent's parent, and so on up to the header.
pub spec fn is_above(pool: Pool, above: AccountId, id: AccountId) -> Bool {
  decreases level_of(pool, id)

  pool.participants.has(id)
    and (above == parent_in(pool, id) or is_above(pool, above, parent_in(pool, id)))
}

// The header comes after every participant.
pub spec fn position_in(pool: Pool, id: AccountId) -> Int {
  pool.participants.position(id) else pool.participants.size
}

pub spec fn opening_balance(pool: Pool, id: AccountId) -> Int {
  if id == pool.header.id { pool.header.balance } else { pool.participants.get(id)?.balance else 0 }
}

pub spec fn target_of(pool: Pool, id: AccountId) -> Int {
  if pool.participants.get(id) is some(participant) { wanted_balance(participant) } else { 0 }
}

pub spec fn wanted_balance(participant: Participant) -> Int {
  if participant.rule is :threshold(target) { target } else { 0 }
}

pub spec fn entity_of(pool: Pool, id: AccountId) -> Entity? {
  if id == pool.header.id { pool.header.entity } else { pool.participants.get(id)?.entity }
}

pub spec fn are_blocked(pool: Pool, first: AccountId, second: AccountId) -> Bool {
  opaque

  entity_of(pool, first) is some(one)
    and entity_of(pool, second) is some(other)
    and is_listed(pool, one, other)
}

// Some pair on the list names these two entities, in either order and however it spells them.
pub spec fn is_listed(pool: Pool, first: Entity, second: Entity) -> Bool {
  any pair in pool.blocked_pairs {
    (is_same_entity(pair.0, first) and is_same_entity(pair.1, second))
      or (is_same_entity(pair.0, second) and is_same_entity(pair.1, first))
  }
}

pub spec fn is_same_entity(first: Entity, second: Entity) -> Bool {
  plain_spelling(first) == plain_spelling(second)
}

// A name with every space, tab, carriage return and line feed left out, and A to Z read as a to z.
pub spec fn plain_spelling(entity: Entity) -> [u8] {
  Text(entity).bytes
    .filter(byte => byte != ' ' and byte != '\t' and byte != '\r' and byte != '\n')
    .map(byte => if 'A' <= byte <= 'Z' { u8(byte - 'A' + 'a') } else { byte })
}

// The name is empty, or has only spaces, tabs, carriage returns and line feeds.
pub spec fn is_blank_name(entity: Entity) -> Bool {
  every byte in Text(entity).bytes { byte == ' ' or byte == '\t' or byte == '\r' or byte == '\n' }
}
