// Compares the package with a plain model that's written from SPEC.md and NOTES.md. It sees only
// what an importer does.
import sweeps { AccountId, Entity, Header, HeldBack, Instruction, OptOut, Participant, Plan, Pool }
import sweeps { Reason, Refusal }

// With so few entities and amounts, blocked pairs and exact targets come up often.
type Company = parent | east | west
type Small = Int where -3 <= it <= 3

// One mention of a company. The model reads only `company`, so a pool that agrees with it gets the
// same plan or refusal however each name is spelled.
data Name {
  company: Company,
  capitals: Set<Position> = Set(),
  blanks: List<(Position, Blank)> = [],
}

type Position = Int where 0 <= it <= 6

table Blank       | text: Str {
  space           | " "
  tab             | "\t"
  carriage_return | "\r"
  line_feed       | "\n"
}

// An account without a target is swept to zero.
data Account { name: Name, balance: Small, target: Small? }

data Evening {
  header_name: Name,
  header_balance: Small,
  accounts: List<Account>,
  blocked: List<(Name, Name)>,
}

type Outcome = plan(Plan) | refused(Refusal)

fn id_at(position: Int) -> AccountId { AccountId("account {position}") }

fn entity_of(name: Name) -> Entity {
  var spelled = ""
  for position, letter in name.company.name.char_list() {
    spelled.add(blanks_at(name, position))
    spelled.add(if name.capitals.has(position) { "{letter}".upper_ascii() } else { "{letter}" })
  }

  Entity(spelled + blanks_at(name, name.company.name.size))
}

fn blanks_at(name: Name, position: Int) -> Text {
  name.blanks.filter(blank => blank.0 == position).map(blank => blank.1.text).join("")
}

fn pool_of(evening: Evening, left_out: [AccountId] = []) -> Pool {
  entity = entity_of(evening.header_name)
  var pool = Pool(Header { id: "HQ", entity, balance: evening.header_balance })
  for (first, second) in evening.blocked { pool.block(entity_of(first), entity_of(second)) }
  for position, account in evening.accounts {
    if left_out.has(id_at(position)) { continue }
    pool.add(id_at(position), Participant {
      entity: entity_of(account.name),
      balance: account.balance,
      rule: if account.target is some(target) { :threshold(target) } else { :zero_balance },
    })
  }

  pool
}

fn model(evening: Evening, opt_out: OptOut) -> Outcome {
  var plan = Plan { instructions: [], balances: Map(), held_back: Map() }
  plan.balances["HQ"] = evening.header_balance
  blocked = evening.blocked.map(((first, second)) => (first.company, second.company))
  for position, account in evening.accounts {
    id = id_at(position)
    target = account.target else 0
    plan.balances[id] = account.balance
    if account.balance == target { continue }

    instruction = if account.balance > target {
      Instruction { from: id, to: "HQ", amount: account.balance - target }
    } else {
      Instruction { from: "HQ", to: id, amount: target - account.balance }
    }

    is_blocked = blocked.has((evening.header_name.company, account.name.company))
      or blocked.has((account.name.company, evening.header_name.company))
    if is_blocked and not opt_out.allow_blocked_pairs {
      plan.held_back[id] = HeldBack { instruction, reason: :blocked_pair }
    } else if target < 0 and not opt_out.allow_negative {
      plan.held_back[id] = HeldBack { instruction, reason: :target_below_zero }
    } else {
      plan.instructions.push(instruction)
    }
  }

  plan.instructions.sort_by(instruction => instruction.from == "HQ")
  for instruction in plan.instructions {
    plan.balances[instruction.from] -= instruction.amount
    plan.balances[instruction.to] += instruction.amount
  }

  overdrawn = plan.balances.keys().filter(id => id != "HQ" and plan.balances[id] < 0)
  if overdrawn.is_empty() or opt_out.allow_negative {
    :plan(plan)
  } else {
    :refused(:overdrawn(overdrawn))
  }
}

fn expect_agreement(evening: Evening, opt_out: OptOut) {
  pool = pool_of(evening)
  by_default = Outcome.plan(pool.sweep()) catch refusal { :refused(refusal) }
  expect by_default == model(evening, OptOut { allow_negative: false, allow_blocked_pairs: false })

  opted_out = Outcome.plan(pool.sweep_with_opt_out(opt_out)) catch refusal { :refused(refusal) }
  expect opted_out == model(evening, opt_out)
}

test "any evening agrees with the model" (evening: Evening, opt_out: OptOut) {
  expect_agreement(evening, opt_out)
}

test "every kind of lone participant agrees with the model" {
  target: Small? = each(none, -2, -1, 0, 1)
  name = Name { company: each(Company.all) }
  account = Account { name, balance: each(-2, -1, 0, 1, 2), target }
  blocked: List<(Name, Name)> = [
    (Name { company: each(:parent, :east) }, Name { company: each(:parent, :west) }),
  ]
  opt_out = OptOut { allow_negative: each(false, true), allow_blocked_pairs: each(false, true) }
  header_name = Name { company: :parent }
  expect_agreement(
    Evening { header_name, header_balance: 1, accounts: [account], blocked },
    opt_out,
  )
}

// README.md tells a treasurer to do this.
test "leaving out the overdrawn accounts gets a plan, and each of them has to go" (
  evening: Evening,
) {
  _ = pool_of(evening).sweep() catch :overdrawn(ids) {
    expect pool_of(evening, left_out: ids).sweep() succeeds
    for kept in ids {
      others = ids.filter(id => id != kept)
      expect pool_of(evening, left_out: others).sweep() fails :overdrawn([kept])
    }

    return
  }
}
