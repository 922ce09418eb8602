// Compares the package with a plain model that's written from SPEC.md, NOTES.md and the tickets. It
// sees only what an importer does.
import sweeps { AccountId, Entity, Header, HeldBack, Instruction, OptOut, Participant, Plan, Pool }
import sweeps { Reason, Refusal }

// With so few entities and amounts, blocked pairs and exact targets come up often.
type Company = parent | east | west
type Small = Int where -3 <= it <= 3

// One mention of a company. The model reads only `company`, so a pool that agrees with it gets the
// same plan or refusal however each name is spelled.
data Name {
  company: Company,
  capitals: Set<Position> = Set(),
  blanks: List<(Position, Blank)> = [],
}

type Position = Int where 0 <= it <= 6

table Blank       | text: Str {
  space           | " "
  tab             | "\t"
  carriage_return | "\r"
  line_feed       | "\n"
}

// An account without a target is swept to zero. Its parent was added `parent_gap` accounts before
// it, and is the header if there's no such account.
data Account { name: Name, balance: Small, target: Small?, parent_gap: Gap? = none }

type Gap = Int where 1 <= it <= 4

data Evening {
  header_name: Name,
  header_balance: Small,
  accounts: List<Account>,
  blocked: List<(Name, Name)>,
  minimum: Minimum = 0,
}

type Minimum = Int where 0 <= it <= 6

type Outcome = plan(Plan) | refused(Refusal)

fn id_at(position: Int) -> AccountId { AccountId("account {position}") }

fn entity_of(name: Name) -> Entity {
  var spelled = ""
  for position, letter in name.company.name.char_list() {
    spelled.add(blanks_at(name, position))
    spelled.add(if name.capitals.has(position) { "{letter}".upper_ascii() } else { "{letter}" })
  }

  Entity(spelled + blanks_at(name, name.company.name.size))
}

fn blanks_at(name: Name, position: Int) -> Text {
  name.blanks.filter(blank => blank.0 == position).map(blank => blank.1.text).join("")
}

// The positions of the accounts above this one, nearest first and without the header. An account
// that would be past level 10 goes under the header instead.
fn line_above(evening: Evening, position: Int) -> List<Int> {
  gap = evening.accounts[position].parent_gap else return []
  if gap > position { return [] }
  rest = line_above(evening, position - gap)
  if rest.size == 9 { [] } else { [position - gap] + rest }
}

fn ids_above(evening: Evening, position: Int) -> List<AccountId> {
  line_above(evening, position).map(above => id_at(above)) + [AccountId("HQ")]
}

// Leaving out an account leaves out those under it too.
fn pool_of(evening: Evening, left_out: [AccountId] = []) -> Pool {
  entity = entity_of(evening.header_name)
  var pool = Pool(Header { id: "HQ", entity, balance: evening.header_balance })
  pool.set_minimum_transfer(evening.minimum)
  for (first, second) in evening.blocked { pool.block(entity_of(first), entity_of(second)) }
  for position, account in evening.accounts {
    above = ids_above(evening, position)
    if left_out.has(id_at(position)) or above.any(id => left_out.has(id)) { continue }
    participant = Participant {
      entity: entity_of(account.name),
      balance: account.balance,
      rule: if account.target is some(target) { :threshold(target) } else { :zero_balance },
    }

    if account.parent_gap is none {
      pool.add(id_at(position), participant)
    } else {
      pool.add(id_at(position), participant, parent: above[0])
    }
  }

  pool
}

fn reason_to_hold(evening: Evening, opt_out: OptOut, position: Int) -> Reason? {
  account = evening.accounts[position]
  blocked = evening.blocked.map(((first, second)) => (first.company, second.company))
  names = line_above(evening, position).map(above => evening.accounts[above].name)
  for step, name in names + [evening.header_name] {
    is_blocked = blocked.has((name.company, account.name.company))
      or blocked.has((account.name.company, name.company))
    if is_blocked and not opt_out.allow_blocked_pairs {
      return if step == 0 {
        :blocked_pair
      } else {
        :blocked_above(ids_above(evening, position)[step])
      }
    }
  }

  if (account.target else 0) < 0 and not opt_out.allow_negative { return :target_below_zero }
  none
}

// It tries making no small payments, and then all those that lead up to an overdraft. The second
// try decides a refusal. Otherwise it leaves out those under an account that swept in neither.
fn model(evening: Evening, opt_out: OptOut) -> Outcome {
  with_none = settle(evening, opt_out, short: [], idle: [])
  short = overdrafts(with_none, opt_out)
  with_all = settle(evening, opt_out, short, idle: [])
  overdrawn = overdrafts(with_all, opt_out)
  if not overdrawn.is_empty() { return :refused(:overdrawn(overdrawn)) }

  paid = with_none.instructions + with_all.instructions
  idle = List.filled_by(evening.accounts.size, position => position).filter(position => {
    ends = [id_at(position), ids_above(evening, position)[0]]
    not paid.any(each => ends.has(each.from) and ends.has(each.to))
  })

  :plan(settle(evening, opt_out, short, idle))
}

fn overdrafts(plan: Plan, opt_out: OptOut) -> List<AccountId> {
  if opt_out.allow_negative { return [] }
  plan.balances.keys().filter(id => id != "HQ" and plan.balances[id] < 0)
}

// It pays each sweep as it finds it, a level at a time from the deepest, and orders them afterward.
fn settle(evening: Evening, opt_out: OptOut, short: [AccountId], idle: [Int]) -> Plan {
  var plan = Plan { instructions: [], balances: Map(), held_back: Map() }
  plan.balances["HQ"] = evening.header_balance
  for position, account in evening.accounts { plan.balances[id_at(position)] = account.balance }

  var fundings = List<(Int, Instruction)>()
  for level in reverse 1..=10 {
    for position, account in evening.accounts {
      above = ids_above(evening, position)
      id = id_at(position)
      excess = plan.balances[id] - (account.target else 0)
      if above.size != level or excess == 0 { continue }

      instruction = if excess > 0 {
        Instruction { from: id, to: above[0], amount: excess }
      } else {
        Instruction { from: above[0], to: id, amount: -excess }
      }

      if reason_to_hold(evening, opt_out, position) is some(reason) {
        plan.held_back[id] = HeldBack { instruction, reason }
        continue
      }

      // A payment gets no further than the nearest account that doesn't sweep.
      stop = line_above(evening, position).first_where(
        other => idle.has(other) or reason_to_hold(evening, opt_out, other) is not none
      )
      is_needed = (plan.balances[id] < 0 and not opt_out.allow_negative)
        or (excess > 0 and stop is some(other) and short.has(id_at(other)))
      if instruction.amount < evening.minimum and not is_needed {
        plan.held_back[id] = HeldBack { instruction, reason: :below_minimum }
        continue
      }

      plan.balances[instruction.from] -= instruction.amount
      plan.balances[instruction.to] += instruction.amount
      if excess > 0 {
        plan.instructions.push(instruction)
      } else {
        fundings.push((position, instruction))
      }
    }
  }

  plan.instructions += fundings.sorted_by(funding => funding.0).map(funding => funding.1)
  plan
}

fn expect_agreement(evening: Evening, opt_out: OptOut) {
  pool = pool_of(evening)
  by_default = Outcome.plan(pool.sweep()) catch refusal { :refused(refusal) }
  expect by_default == model(evening, OptOut { allow_negative: false, allow_blocked_pairs: false })

  opted_out = Outcome.plan(pool.sweep_with_opt_out(opt_out)) catch refusal { :refused(refusal) }
  expect opted_out == model(evening, opt_out)
}

test "any evening agrees with the model" (evening: Evening, opt_out: OptOut) {
  expect_agreement(evening, opt_out)
  expect_agreement(Evening { ..evening, minimum: 0 }, opt_out)
}

// A generated evening is seldom deep, so this one starts with a chain of eight.
test "a deep evening agrees with the model" (
  chain: [Account; 8],
  evening: Evening,
  opt_out: OptOut,
) {
  chained = chain.map(account => Account { ..account, parent_gap: 1 })
  deep = Evening { ..evening, accounts: chained + evening.accounts }
  expect_agreement(deep, opt_out)
  expect_agreement(Evening { ..deep, minimum: 0 }, opt_out)
}

test "paid in order, no participant pays more than it holds" (
  evening: Evening,
  allow_blocked_pairs: Bool,
) {
  pool = pool_of(evening)
  plan = pool.sweep_with_opt_out(OptOut { allow_blocked_pairs }) catch :overdrawn(_) { return }
  var holdings = Map.of(pool.participants.entry_list(), each => (each.key, each.value.balance))
  for instruction in plan.instructions {
    if instruction.to != "HQ" { holdings[instruction.to] += instruction.amount }
    if instruction.from == "HQ" { continue }
    expect holdings[instruction.from] >= instruction.amount
    holdings[instruction.from] -= instruction.amount
  }
}

fn overdrawn_in(evening: Evening, opt_out: OptOut) -> List<AccountId> {
  _ = pool_of(evening).sweep_with_opt_out(opt_out) catch :overdrawn(ids) { return ids }
  []
}

test "the minimum never gets an account refused as overdrawn" (evening: Evening, opt_out: OptOut) {
  without_minimum = overdrawn_in(Evening { ..evening, minimum: 0 }, opt_out)
  expect overdrawn_in(evening, opt_out).all(id => without_minimum.has(id))
}

// A generated sub-header is seldom short by just its small payments.
test "every small branch under a barred sub-header agrees with the model" {
  name = Name { company: :east }
  accounts: List<Account> = [
    Account { name, balance: each(-3, -1, 0), target: -1 },
    Account { name, balance: each(-1, 0, 1), target: each(-1, 0, 2), parent_gap: 1 },
    Account { name, balance: each(-2, 0, 1, 3), target: each(0, 1), parent_gap: each(1, 2) },
  ]
  evening = Evening { header_name: name, header_balance: 0, accounts, blocked: [], minimum: 3 }
  expect_agreement(evening, OptOut { allow_negative: true })
}

// No account under this sub-header is barred, and it's tried with each balance in turn.
test "any deep branch under a barred sub-header agrees with the model" (
  branch: [(Small, Small, Gap); 6],
  minimum: Minimum,
) {
  name = Name { company: :east }
  below = List.filled_by(branch.size, at => {
    (balance, target, gap) = branch[at]
    Account { name, balance, target: target.abs(), parent_gap: min(gap, at + 1) }
  })

  for balance in -3..=3 {
    accounts = [Account { name, balance, target: -1 }] + below
    evening = Evening { header_name: name, header_balance: 0, accounts, blocked: [], minimum }
    expect_agreement(evening, OptOut {})
  }
}

test "every kind of lone participant agrees with the model" {
  target: Small? = each(none, -2, -1, 0, 1)
  name = Name { company: each(Company.all) }
  account = Account { name, balance: each(-2, -1, 0, 1, 2), target }
  blocked: List<(Name, Name)> = [
    (Name { company: each(:parent, :east) }, Name { company: each(:parent, :west) }),
  ]
  opt_out = OptOut { allow_negative: each(false, true), allow_blocked_pairs: each(false, true) }
  header_name = Name { company: :parent }
  expect_agreement(
    Evening { header_name, header_balance: 1, accounts: [account], blocked, minimum: each(0, 2) },
    opt_out,
  )
}

// README.md tells a treasurer to do this.
test "leaving out the overdrawn accounts gets a plan, and each of them has to go" (
  evening: Evening,
) {
  _ = pool_of(evening).sweep() catch :overdrawn(ids) {
    expect pool_of(evening, left_out: ids).sweep() succeeds
    for position in 0..evening.accounts.size {
      if not ids.has(id_at(position)) { continue }

      // Keeping an account means keeping those above it.
      line = ids_above(evening, position) + [id_at(position)]
      others = ids.filter(id => not line.has(id))
      kept = ids.filter(id => line.has(id))
      expect pool_of(evening, left_out: others).sweep() fails :overdrawn(kept)
    }

    return
  }
}
