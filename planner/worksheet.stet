// Works out each account's sweep, and any reason to hold it back.

part of sweeps

// What each part of the plan is read from. The lists go by position, and only `excesses` has an
// item for the header.
type Worksheet {
  links: List<Link>,
  reasons: List<Reason?>,
  excesses: List<i128>,
  opt_out: ProofOnly<OptOut>,
}

fn Pool.worksheet(self, opt_out: OptOut) -> Worksheet {
  claim is_worked_out(self, result) and result.opt_out == opt_out

  links = @links()
  bars = @bars(links, opt_out)
  var excesses = @excesses(links, bars, opt_out, collects_all: false)

  // A sub-header that's short is worked out again, with the small payments that help it.
  var are_collecting = @short_sub_headers(bars, excesses, opt_out)
  if are_collecting.has(true) {
    collected = @excesses(links, bars, opt_out, collects_all: true)

    // Parents come first, so each account knows whether its parent collects.
    for at, link in links {
      invariant are_collecting.size == links.size and excesses.size == links.size + 1
      invariant every i in 0..at {
        are_collecting[i] == is_collecting(self, opt_out, account_at(self, i))
      }

      // The accounts that aren't done yet still say just whether they're short.
      invariant every i in at..links.size {
        are_collecting[i] == is_short_sub_header(self, opt_out, account_at(self, i))
      }

      invariant every i, excess in excesses {
        excess == excess_if(self, opt_out, i < at and are_collecting[i], account_at(self, i))
          and magnitude(excess) <= excess_limit()
      }

      // An account that has no sweep paid either way would only keep what it collected.
      if bars[at] is none and link.parent < links.size and are_collecting[link.parent] {
        are_collecting[at] = @is_paid(at, collected[at], opt_out, collects_all: true)
          or @is_paid(at, excesses[at], opt_out, collects_all: false)
      }

      if are_collecting[at] { excesses[at] = collected[at] }
    }
  }

  prove every i in 0..links.size {
    are_collecting[i] == is_collecting(self, opt_out, account_at(self, i))
  }

  prove are_due_excesses(self, opt_out, excesses)

  var reasons = bars
  for at in 0..links.size {
    // The accounts that are done have their final reason, and the rest still have just their bar.
    invariant every i in 0..at { reasons[i] == due_reason(self, opt_out, account_at(self, i)) }
    invariant every i in at..links.size {
      reasons[i] == due_bar(self, opt_out, account_at(self, i))
    }

    if reasons[at] is none and @is_too_small(at, excesses[at], opt_out, are_collecting[at]) {
      reasons[at] = :below_minimum
    }
  }

  Worksheet { links, reasons, excesses, opt_out: proof_only(opt_out) }
}

// The planner knows each participant by its position in the order that they were added. The header
// takes the position after the last.
fn Pool.id_at(self, at: Int) -> read AccountId {
  proved require 0 <= at <= @participants.size

  if at == @participants.size { @header.id } else { @participants.key_at(at) }
}

// A participant's `Place`, with its parent's position for the id.
type Link { parent: Int, level: Int }

fn Pool.links(self) -> List<Link> {
  claim are_links(self, result)

  var links = List.filled(@participants.size, Link { parent: @participants.size, level: 1 })
  for id, place in @nested {
    invariant links.size == @participants.size
    invariant every i, link in links {
      key = account_at(self, i)
      if @nested.has(key) and not _rest.has(key) {
        is_link(self, i, link)
      } else {
        link == Link { parent: @participants.size, level: 1 }
      }
    }

    at = @participants.position(id) else never
    parent = @participants.position(place.parent) else never
    links[at] = Link { parent, level: place.level }
  }

  links
}

// What each account holds over its target once its children's sweeps are paid. A shortfall is
// negative. The header has no target, so the last of these is its final balance.
//
// They're wide, so that the order of the accounts can't decide whether one fits.
fn Pool.excesses(
  self,
  links: [Link],
  bars: [Reason?],
  opt_out: OptOut,
  collects_all: Bool,
) -> List<i128> {
  proved require are_links(self, links), are_due_bars(self, opt_out, bars)
  claim are_excesses_if(self, opt_out, collects_all, result)

  var excesses = @participants.map((_, participant) => participant.excess())
  excesses.push(@header.balance)
  proof sum_bounds(excesses[..links.size], excess => magnitude(excess), 0, 1 << 63)

  // Children come after their parent, so each account is settled by the time that it's reached.
  for at in reverse 0..links.size {
    invariant excesses.size == links.size + 1
    invariant every i, excess in excesses {
      id = account_at(self, i)
      excess
        == opening_balance(self, id)
          - target_of(self, id)
          + paid_to_if(self, opt_out, collects_all, id, @participants.keys()[at..])
    }

    // Settling an account only moves its excess, so none can grow past what they all started with.
    invariant excesses[..at].sum(excess => magnitude(excess)) + magnitude(excesses[links.size])
      <= excess_limit()
    invariant every excess in excesses { magnitude(excess) <= excess_limit() }

    proof children_come_later(self, opt_out, collects_all, at)
    prove excesses[at] == excess_if(self, opt_out, collects_all, account_at(self, at))
    prove @participants.keys()[at..] == [account_at(self, at)] + @participants.keys()[at + 1..]
    prove every i in 0..at {
      magnitude(excesses[i]) <= excesses[..at].sum(excess => magnitude(excess))
    }

    if bars[at] is none and not @is_too_small(at, excesses[at], opt_out, collects_all) {
      excesses[links[at].parent] += excesses[at]
    }
  }

  prove every i in 0..links.size + 1 {
    paid_to_if(self, opt_out, collects_all, account_at(self, i), @participants.keys())
      == from_children_if(self, opt_out, collects_all, account_at(self, i))
  } by {
    from_children_if_is_a_sum(self, opt_out, collects_all, account_at(self, i))
  }

  excesses
}

// Whether a participant that has no bar gets an instruction for this excess.
fn Pool.is_paid(self, at: Int, excess: i128, opt_out: OptOut, collects_all: Bool) -> Bool {
  proved require 0 <= at < @participants.size, magnitude(excess) <= excess_limit()

  excess != 0 and not @is_too_small(at, excess, opt_out, collects_all)
}

// Whether the minimum holds back a participant's sweep of this excess. It's only there to save
// fees, so it gives way where the account would end negative against the default. With
// `collects_all`, it gives way for every payment to a parent too.
fn Pool.is_too_small(self, at: Int, excess: i128, opt_out: OptOut, collects_all: Bool) -> Bool {
  proved require 0 <= at < @participants.size, magnitude(excess) <= excess_limit()
  claim result == is_skipped(self, opt_out, collects_all, account_at(self, at), excess)

  0 < excess.abs() < @minimum_transfer
    and not @is_left_overdrawn(at, excess, opt_out)
    and not (collects_all and excess > 0)
}

// Whether keeping this excess would leave a participant negative, against the default.
fn Pool.is_left_overdrawn(self, at: Int, excess: i128, opt_out: OptOut) -> Bool {
  proved require 0 <= at < @participants.size, magnitude(excess) <= excess_limit()

  not opt_out.allow_negative and @participants.value_at(at).rule.target() + excess < 0
}

// Whether each participant is short of cash. Nothing can fund one with a bar from above, so it's
// short if these excesses leave it overdrawn.
fn Pool.short_sub_headers(self, bars: [Reason?], excesses: [i128], opt_out: OptOut) -> List<Bool> {
  proved require are_due_bars(self, opt_out, bars), are_excesses_if(self, opt_out, false, excesses)
  claim result.size == bars.size
  claim every at, is_short in result {
    is_short == is_short_sub_header(self, opt_out, account_at(self, at))
  }

  List.filled_by(
    bars.size,
    at => bars[at] is not none and @is_left_overdrawn(at, excesses[at], opt_out),
  )
}

fn Rule.target(self) -> Int {
  match self {
    :zero_balance => 0
    :threshold(target) => target
  }
}

// What the participant holds over its target. A shortfall is negative.
fn Participant.excess(self) -> i128 { i128(@balance) - @rule.target() }

fn Participant.sweep_fits(self) -> Bool {
  claim result == is_in_reach_of_target(self)

  @excess().abs() <= Int.max_value()
}
