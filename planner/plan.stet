// Reads a plan, or a refusal, from the worksheet.

part of sweeps

// `sweep` and `sweep_with_opt_out` have the claims about this, and their proofs read its body.
fn Pool.build_plan(self, opt_out: OptOut) -> Plan fails Refusal {
  sheet = @worksheet(opt_out)
  if not opt_out.allow_negative {
    overdrawn = @overdrawn_accounts(sheet)
    proof childless_overdrafts_start_negative(self, opt_out, overdrawn)
    if not overdrawn.is_empty() { fail :overdrawn(overdrawn) }
  }

  if sheet.excesses[..sheet.links.size].any(excess => excess.abs() > Int.max_value()) {
    fail :header_out_of_range
  }

  balances = @balances(sheet) else fail :header_out_of_range
  plan = Plan { instructions: @instructions(sheet), balances, held_back: @held_back(sheet) }
  proof due_plan_keeps_the_total(self, opt_out, plan)
  proof due_plan_follows_the_rules(self, opt_out, plan)
  proof due_plan_never_overdraws(self, opt_out, plan)
  proof due_plan_crosses_no_block(self, opt_out, plan)
  plan
}

fn Pool.overdrawn_accounts(self, sheet: Worksheet) -> List<AccountId> {
  proved require is_worked_out(self, sheet)
  claim result == @participants.keys().filter(id => would_end_negative(self, sheet.opt_out, id))

  var overdrawn = List<AccountId>()
  for at, is_held in sheet.are_held {
    invariant overdrawn
      == @participants.keys()[..at].filter(id => would_end_negative(self, sheet.opt_out, id))

    if final_balance(@participants.value_at(at), is_held, sheet.excesses[at]) < 0 {
      overdrawn.push(@participants.key_at(at))
    }
  }

  overdrawn
}

// A participant whose sweep is held back keeps its excess.
fn final_balance(participant: Participant, is_held: Bool, excess: i128) -> i128 {
  proved require magnitude(excess) <= excess_limit()

  participant.rule.target() + if is_held { excess } else { 0 }
}

// It's none if a balance doesn't fit.
fn Pool.balances(self, sheet: Worksheet) -> Map<AccountId, Int>? {
  proved require is_worked_out(self, sheet)
  claim if result is some(balances) { are_due_balances(self, sheet.opt_out, balances) }
  claim (result is not none)
    == (fits(due_balance(self, sheet.opt_out, @header.id))
      and every id, _ in @participants { fits(due_balance(self, sheet.opt_out, id)) })

  var balances = Map<AccountId, Int>()
  balances.reserve(sheet.excesses.size)
  for at, is_held in sheet.are_held {
    invariant balances.keys() == @participants.keys()[..at]
    invariant every id, balance in balances { balance == due_balance(self, sheet.opt_out, id) }
    invariant every i in 0..at { fits(due_balance(self, sheet.opt_out, account_at(self, i))) }

    balance = final_balance(@participants.value_at(at), is_held, sheet.excesses[at])
    balances[@participants.key_at(at)] = try Int.of(balance)
  }

  balances[@header.id] = try Int.of(sheet.excesses[sheet.links.size])
  balances
}

fn Pool.held_back(self, sheet: Worksheet) -> Map<AccountId, HeldBack> {
  proved require is_worked_out(self, sheet), every_sweep_fits(sheet)
  claim are_due_holds(self, sheet.opt_out, result)

  var held_back = Map<AccountId, HeldBack>()
  for at, link in sheet.links {
    invariant every id, held in held_back {
      @participants.has(id)
        and due_reason(self, sheet.opt_out, id) == held.reason
        and is_sweep_of(self, held.instruction, id, due_excess(self, sheet.opt_out, id))
    }

    invariant every i in 0..at {
      held_back.has(account_at(self, i)) or sheet.excesses[i] == 0 or not sheet.are_held[i]
    }

    if sheet.excesses[at] != 0 and sheet.are_held[at] {
      reason = sheet.bars[at] else :below_minimum
      instruction = @instruction(at, link, Int(sheet.excesses[at]))
      held_back[@participants.key_at(at)] = HeldBack { instruction, reason }
    }
  }

  held_back
}

// Each level pays its parents in a round of its own, from the deepest in round 0. Then this last
// round funds every level.
const funding_round = deepest_level

fn Pool.instructions(self, sheet: Worksheet) -> List<Instruction> {
  proved require is_worked_out(self, sheet), every_sweep_fits(sheet)
  claim are_due_instructions(self, sheet.opt_out, result)
  claim are_in_paying_order(self, result)

  rounds = List.filled_by(
    sheet.links.size,
    at => round_of(sheet.links[at], sheet.are_held[at], sheet.excesses[at]),
  )
  prove every at, own_round in rounds {
    if due_payment(self, sheet.opt_out, account_at(self, at)) == 0 {
      own_round is none
    } else {
      own_round is some(number)
        and number == due_round(self, sheet.opt_out, account_at(self, at))
        and number <= last_round()
    }
  }

  var instructions = List<Instruction>()
  for round in 0..funding_round + 1 {
    // Each round starts with all the earlier ones paid.
    invariant are_paid_up_to(self, sheet.opt_out, instructions, round, 0)

    for at, own_round in rounds {
      invariant are_paid_up_to(self, sheet.opt_out, instructions, round, at)

      spec before = instructions
      if own_round == u8(round) {
        instruction = @instruction(at, sheet.links[at], Int(sheet.excesses[at]))
        proof one_more_paid(self, sheet.opt_out, before, round, at, instruction)
        instructions.push(instruction)
      } else {
        proof none_more_paid(self, sheet.opt_out, before, round, at)
      }
    }
  }

  instructions
}

// When a sweep is paid, if it is.
fn round_of(link: Link, is_held: Bool, excess: i128) -> u8? {
  proved require 1 <= link.level <= deepest_level

  if excess == 0 or is_held { return none }
  u8(if excess > 0 { deepest_level - link.level } else { funding_round })
}

fn Pool.instruction(self, at: Int, link: Link, excess: Int) -> Instruction {
  proved require 0 <= at < @participants.size, is_link(self, at, link)
  proved require excess != 0, excess != Int.min_value()
  claim is_sweep_of(self, result, account_at(self, at), excess)

  if excess > 0 {
    Instruction { from: @id_at(at), to: @id_at(link.parent), amount: excess }
  } else {
    Instruction { from: @id_at(link.parent), to: @id_at(at), amount: -excess }
  }
}
