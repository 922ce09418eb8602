// Works out each account's sweep, and any reason to hold it back. Read this file first, since the
// rest of the planner, spec/ and proofs/ all use these words:
//
// - An account's *excess* is what it holds over its target once its children's sweeps are paid. A
//   shortfall is a negative excess.
// - A *bar* is a reason to hold back a sweep whatever its amount. It's a blocked pair or a target
//   below zero, unless the opt-out lifts that.
// - A *small payment* is an account's sweep up to its parent, if it has no bar but is below the
//   minimum.
// - A *pass* works out every account's excess, either with all the small payments made or with
//   none.
// - A participant is *short* if it has a bar, so that nothing can fund it from above, and it would
//   end negative against the default with no small payment made. It needn't have children.
// - A participant is *idle* if it has no sweep paid in either pass, so it would only keep any small
//   payment that it got.
// - A participant *collects* if the small payments to it are made. It does if it's short, or if its
//   parent collects and it isn't idle. It then takes its excess from the pass that makes them all.

part of sweeps

// What each part of the plan is read from. The lists go by position, and only `excesses` has an
// item for the header.
type Worksheet {
  links: List<Link>,
  bars: List<Reason?>,

  // Whether each sweep is held back. One that has no bar is held back for being below the minimum.
  are_held: List<Bool>,

  excesses: List<i128>,
  opt_out: ProofOnly<OptOut>,
}

fn Pool.worksheet(self, opt_out: OptOut) -> Worksheet {
  claim is_worked_out(self, result) and result.opt_out == opt_out

  links = @links()
  bars = @bars(links, opt_out)
  figures = @run_passes(links, bars, opt_out)
  are_held = @held_sweeps(bars, figures, opt_out)
  Worksheet { links, bars, are_held, excesses: figures.excesses, opt_out: proof_only(opt_out) }
}

fn Pool.held_sweeps(self, bars: [Reason?], figures: Figures, opt_out: OptOut) -> List<Bool> {
  proved require are_due_bars(self, opt_out, bars)
  proved require are_excesses(self, figures.excesses, id => due_excess(self, opt_out, id))
  proved require are_due_passes(self, opt_out, figures.passes)
  claim are_held_sweeps(self, opt_out, result)

  List.filled_by(bars.size, at => {
    bars[at] is not none or @is_too_small(at, figures.excesses[at], opt_out, figures.passes[at])
  })
}

// The planner knows each participant by its position in the order that they were added. The header
// takes the position after the last.
fn Pool.id_at(self, at: Int) -> read AccountId {
  proved require 0 <= at <= @participants.size

  if at == @participants.size { @header.id } else { @participants.key_at(at) }
}

// A participant's `Place`, with its parent's position for the id.
type Link { parent: Int, level: Int }

fn Pool.links(self) -> List<Link> {
  claim are_links(self, result)

  var links = List.filled(@participants.size, Link { parent: @participants.size, level: 1 })
  for id, place in @nested {
    invariant links.size == @participants.size
    invariant every i, link in links {
      key = account_at(self, i)
      if @nested.has(key) and not _rest.has(key) {
        is_link(self, i, link)
      } else {
        link == Link { parent: @participants.size, level: 1 }
      }
    }

    at = @participants.position(id) else never
    parent = @participants.position(place.parent) else never
    links[at] = Link { parent, level: place.level }
  }

  links
}

// Runs one pass, and returns each account's excess in it. The header has no target, so the last of
// these is its final balance.
//
// They're wide, so that the order of the accounts can't decide whether one fits.
fn Pool.excesses(self, links: [Link], bars: [Reason?], opt_out: OptOut, pass: Pass) -> List<i128> {
  proved require are_links(self, links), are_due_bars(self, opt_out, bars)
  claim are_excesses(self, result, id => excess_in(self, opt_out, pass, id))

  var excesses = @participants.map((_, participant) => participant.excess())
  excesses.push(@header.balance)
  proof sum_bounds(excesses[..links.size], excess => magnitude(excess), 0, 1 << 63)

  // Children come after their parent, so each account is settled by the time that it's reached.
  for at in reverse 0..links.size {
    invariant excesses.size == links.size + 1
    invariant every i, excess in excesses {
      id = account_at(self, i)
      excess
        == opening_balance(self, id)
          - target_of(self, id)
          + paid_to(self, opt_out, pass, id, @participants.keys()[at..])
    }

    // Settling an account only moves its excess, so none can grow past what they all started with.
    invariant excesses[..at].sum(excess => magnitude(excess)) + magnitude(excesses[links.size])
      <= excess_limit()
    invariant every excess in excesses { magnitude(excess) <= excess_limit() }

    proof children_come_later(self, opt_out, pass, at)
    prove excesses[at] == excess_in(self, opt_out, pass, account_at(self, at))
    prove every id: AccountId {
      paid_to(self, opt_out, pass, id, @participants.keys()[at..])
        == paid_to(self, opt_out, pass, id, @participants.keys()[at + 1..])
          + if id == account_at(self, links[at].parent) {
            payment_in(self, opt_out, pass, account_at(self, at))
          } else {
            0
          }
    } by {
      one_more_settled(self, opt_out, pass, at, id)
    }

    prove every i in 0..at {
      magnitude(excesses[i]) <= excesses[..at].sum(excess => magnitude(excess))
    }

    if bars[at] is none and not @is_too_small(at, excesses[at], opt_out, pass) {
      excesses[links[at].parent] += excesses[at]
    }
  }

  excesses
}

fn Rule.target(self) -> Int {
  match self {
    :zero_balance => 0
    :threshold(target) => target
  }
}

// What the participant holds over its target. A shortfall is negative.
fn Participant.excess(self) -> i128 { i128(@balance) - @rule.target() }

fn Participant.sweep_fits(self) -> Bool {
  claim result == is_in_reach_of_target(self)

  @excess().abs() <= Int.max_value()
}
