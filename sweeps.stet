// Turns a cash pool's end-of-day balances into sweep instructions.

pub module

must be proved
must not panic
must terminate

// Both are compared exactly as they're spelled.
pub type AccountId = distinct Text
pub type Entity = distinct Text

// Balances, targets and amounts are all in the minor units of the pool's one currency.
pub type Rule = zero_balance | threshold(Int)

pub data Header { id: AccountId, entity: Entity, balance: Int }
pub data Participant { entity: Entity, balance: Int, rule: Rule }

// One evening's balances, before any sweep.
pub type Pool {
  pub readonly header: Header,
  pub readonly participants: Map<AccountId, Participant>,
}
  claim not @participants.has(@header.id)
  claim every _, participant in @participants { participant.sweep_fits() }

pub type BadAccount = duplicate(AccountId) | sweep_too_large(AccountId)

BadAccount is Shown {
  fn text(self) -> Text {
    match self {
      :duplicate(id) => "account {id} is already in the pool"
      :sweep_too_large(id) => "the sweep for account {id} doesn't fit in 64 bits"
    }
  }
}

pub fn Pool.new(take header: Header) -> Pool {
  claim result.header == old header and result.participants.is_empty()

  Pool { header, participants: Map() }
}

// Adds a participant. A second balance for one account is refused, since either could be wrong.
pub fn Pool.add(edit self, id: AccountId, participant: Participant) fails BadAccount {
  claim fails == (id == @header.id or (old @participants).has(id) or not participant.sweep_fits())
  claim if succeeds { @participants.get(id) == participant } else { identical(self, old self) }
  claim every other: AccountId {
    other == id or @participants.get(other) == (old @participants).get(other)
  }

  claim identical(self, Pool { ..old self, participants: @participants })

  if id == @header.id or @participants.has(id) { fail :duplicate(id) }
  if not participant.sweep_fits() { fail :sweep_too_large(id) }
  @participants[id] = participant
}

fn Rule.target(self) -> Int {
  match self {
    :zero_balance => 0
    :threshold(target) => target
  }
}

// What the participant holds over its target. A shortfall is negative.
fn Participant.excess(self) -> i128 { i128(@balance) - @rule.target() }

fn Participant.sweep_fits(self) -> Bool { @excess().abs() <= Int.max_value() }
