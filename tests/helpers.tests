// What the test files share. An amount always comes first, as in "900 from A to HQ".
import sweeps { AccountId, Entity, Header, HeldBack, Instruction, OptOut, Participant, Pool }
import sweeps { Reason, Rule }

pub const most = Int.max_value()
pub const allow_negative = OptOut { allow_negative: true }
pub const allow_blocked_pairs = OptOut { allow_blocked_pairs: true }

// A pool that has just its header, whose id is HQ.
pub fn headquarters(balance: Int = 1_000, entity: Entity = "HQ") -> Pool {
  Pool(Header { id: "HQ", entity, balance })
}

pub fn zeroed(balance: Int, entity: Entity = "Sub") -> Participant {
  Participant { entity, balance, rule: :zero_balance }
}

pub fn keeping(balance: Int, target: Int, entity: Entity = "Sub") -> Participant {
  Participant { entity, balance, rule: :threshold(target) }
}

// Adds an account whose entity is spelled as its id.
pub fn open(
  edit pool: Pool,
  id: AccountId,
  balance: Int,
  under: AccountId? = none,
  target: Int? = none,
) {
  rule: Rule = if target is some(amount) { :threshold(amount) } else { :zero_balance }
  pool.add(id, Participant { entity: Entity(Text(id)), balance, rule }, parent: under)
}

// The id of the account at this level, in a chain that runs HQ, L1, L2 and so on.
pub fn level(number: Int) -> AccountId {
  if number == 0 { "HQ" } else { AccountId("L{number}") }
}

pub fn pay(amount: Int, from: AccountId, to: AccountId) -> Instruction {
  Instruction { from, to, amount }
}

pub fn held(amount: Int, from: AccountId, to: AccountId, reason: Reason) -> HeldBack {
  HeldBack { instruction: pay(amount, from, to), reason }
}

// Every character below U+10000. That has the form feed, the vertical tab, the byte order mark and
// each of Unicode's other spaces.
pub fn basic_characters() -> List<Char> {
  List.filled_by(0x10000, code => u32(code)).filter_map(code => Char.of(code))
}
