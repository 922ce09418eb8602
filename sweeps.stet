// Turns a cash pool's end-of-day balances into sweep instructions.

pub module

must be proved
must not panic
must terminate

import maps

// Both are compared exactly as they're spelled.
pub type AccountId = distinct Text
pub type Entity = distinct Text

// Balances, targets and amounts are all in the minor units of the pool's one currency.
pub type Rule = zero_balance | threshold(Int)

pub data Header { id: AccountId, entity: Entity, balance: Int }
pub data Participant { entity: Entity, balance: Int, rule: Rule }

// One evening's balances, before any sweep.
pub type Pool {
  pub readonly header: Header,
  pub readonly participants: Map<AccountId, Participant>,
}
  claim not @participants.has(@header.id)
  claim every _, participant in @participants { participant.sweep_fits() }

pub type BadAccount = duplicate(AccountId) | sweep_too_large(AccountId)

BadAccount is Shown {
  fn text(self) -> Text {
    match self {
      :duplicate(id) => "account {id} is already in the pool"
      :sweep_too_large(id) => "the sweep for account {id} doesn't fit in 64 bits"
    }
  }
}

pub fn Pool.new(take header: Header) -> Pool {
  claim result.header == old header and result.participants.is_empty()

  Pool { header, participants: Map() }
}

// Adds a participant. A second balance for one account is refused, since either could be wrong.
pub fn Pool.add(edit self, id: AccountId, participant: Participant) fails BadAccount {
  claim fails == (id == @header.id or (old @participants).has(id) or not participant.sweep_fits())
  claim if succeeds { @participants.get(id) == participant } else { identical(self, old self) }
  claim every other: AccountId {
    other == id or @participants.get(other) == (old @participants).get(other)
  }

  claim identical(self, Pool { ..old self, participants: @participants })

  if id == @header.id or @participants.has(id) { fail :duplicate(id) }
  if not participant.sweep_fits() { fail :sweep_too_large(id) }
  @participants[id] = participant
}

// The amount is always above zero, and one end is always the header.
pub data Instruction { from: AccountId, to: AccountId, amount: Int }

pub data Plan {
  // Those that pay the header come first, so that it has the cash before it funds anyone.
  instructions: List<Instruction>,

  // What the instructions leave in every account, including the header.
  balances: Map<AccountId, Int>,
}

pub type Refusal = header_out_of_range

Refusal is Shown {
  fn text(self) -> Text {
    match self {
      :header_out_of_range => "the header's balance after the sweeps doesn't fit in 64 bits"
    }
  }
}

// Works out the evening's sweeps.
pub fn Pool.sweep(self) -> Plan fails Refusal {
  claim if succeeds { conserves_total(self, result) }
  claim if succeeds { reaches_targets(self, result) }
  claim if succeeds { instructions_leave_balances(self, result) }

  var collections = List<Instruction>(), fundings = List<Instruction>()
  var balances = Map<AccountId, Int>(), header_balance = i128(@header.balance)
  for id, participant in @participants {
    invariant every key: AccountId {
      balances.has(key) == (@participants.has(key) and not _rest.has(key))
    }

    invariant header_balance
        + maps.sum(balances, balance => balance)
        + _rest.entry_list().sum(entry => entry.value.balance)
      == @header.balance + maps.sum(@participants, each => each.balance)
    invariant header_balance
      == @header.balance + net_inflow(collections, @header.id) + net_inflow(fundings, @header.id)
    invariant every key, each in @participants {
      (balances.get(key) else each.balance)
        == each.balance + net_inflow(collections, key) + net_inflow(fundings, key)
    }

    excess = Int(participant.excess())
    if excess > 0 {
      collections.push(Instruction { from: id, to: @header.id, amount: excess })
    }

    if excess < 0 {
      fundings.push(Instruction { from: @header.id, to: id, amount: -excess })
    }

    balances[id] = participant.balance - excess
    header_balance += excess
  }

  balances[@header.id] = Int.of(header_balance) else fail :header_out_of_range
  Plan { instructions: collections + fundings, balances }
}

fn Rule.target(self) -> Int {
  match self {
    :zero_balance => 0
    :threshold(target) => target
  }
}

// What the participant holds over its target. A shortfall is negative.
fn Participant.excess(self) -> i128 { i128(@balance) - @rule.target() }

fn Participant.sweep_fits(self) -> Bool { @excess().abs() <= Int.max_value() }

// The claims above are written in these terms. They restate the rules, and share no code with what
// they check.

pub spec fn conserves_total(pool: Pool, plan: Plan) -> Bool {
  maps.sum(plan.balances, balance => balance)
    == pool.header.balance + maps.sum(pool.participants, participant => participant.balance)
}

pub spec fn reaches_targets(pool: Pool, plan: Plan) -> Bool {
  every id, participant in pool.participants {
    plan.balances.get(id) == wanted_balance(participant)
  }
}

// The plan has a balance for just the pool's accounts, and each is what paying the instructions
// would leave there.
pub spec fn instructions_leave_balances(pool: Pool, plan: Plan) -> Bool {
  (every id, _ in plan.balances { id == pool.header.id or pool.participants.has(id) })
    and plan.balances.get(pool.header.id) is some(header_balance)
    and header_balance == pool.header.balance + net_inflow(plan.instructions, pool.header.id)
    and every id, participant in pool.participants {
      plan.balances.get(id) is some(balance)
        and balance == participant.balance + net_inflow(plan.instructions, id)
    }
}

pub spec fn wanted_balance(participant: Participant) -> Int {
  if participant.rule is :threshold(target) { target } else { 0 }
}

pub spec fn net_inflow(instructions: [Instruction], id: AccountId) -> Int {
  instructions.sum(
    each => (if each.to == id { each.amount } else { 0 })
      - (if each.from == id { each.amount } else { 0 })
  )
}
