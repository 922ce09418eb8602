// Decides which sweeps the minimum transfer holds back. planner/worksheet.stet explains the words.

part of sweeps

// Whether a pass makes every small payment, or none. Each pass treats the whole pool alike.
internal type Pass = collect_none | collect_all

// Every account's final excess, and the pass that each participant's was taken from.
type Figures { excesses: List<i128>, passes: List<Pass> }

// Runs the passes that the pool needs, and takes each account's excess from the one that it
// follows.
fn Pool.run_passes(self, links: [Link], bars: [Reason?], opt_out: OptOut) -> Figures {
  proved require are_links(self, links), are_due_bars(self, opt_out, bars)
  claim are_excesses(self, result.excesses, id => due_excess(self, opt_out, id))
  claim are_due_passes(self, opt_out, result.passes)

  uncollected = @excesses(links, bars, opt_out, :collect_none)
  are_short = @short_accounts(bars, uncollected, opt_out)

  // Only a short account starts any collecting, so most pools need just the one pass.
  if not are_short.has(true) {
    return Figures { excesses: uncollected, passes: List.filled(links.size, Pass.collect_none) }
  }

  collected = @excesses(links, bars, opt_out, :collect_all)
  passes = @choose_passes(links, bars, are_short, uncollected, collected, opt_out)
  excesses = List.filled_by(uncollected.size, at => if passes.get(at) == :collect_all {
    collected[at]
  } else {
    uncollected[at]
  })

  Figures { excesses, passes }
}

// Whether each participant is short.
fn Pool.short_accounts(self, bars: [Reason?], uncollected: [i128], opt_out: OptOut) -> List<Bool> {
  proved require are_due_bars(self, opt_out, bars)
  proved require are_excesses(self, uncollected, id => excess_in(self, opt_out, :collect_none, id))
  claim are_short_accounts(self, opt_out, result)

  List.filled_by(
    bars.size,
    at => bars[at] is not none and @is_left_overdrawn(at, uncollected[at], opt_out),
  )
}

// The pass that each participant follows, which is `collect_all` for just those that collect.
fn Pool.choose_passes(
  self,
  links: [Link],
  bars: [Reason?],
  are_short: [Bool],
  uncollected: [i128],
  collected: [i128],
  opt_out: OptOut,
) -> List<Pass> {
  proved require are_links(self, links), are_due_bars(self, opt_out, bars)
  proved require are_short_accounts(self, opt_out, are_short)
  proved require are_excesses(self, uncollected, id => excess_in(self, opt_out, :collect_none, id))
  proved require are_excesses(self, collected, id => excess_in(self, opt_out, :collect_all, id))
  claim are_due_passes(self, opt_out, result)

  var passes = List.filled(links.size, Pass.collect_none)
  for at, link in links {
    invariant every i in 0..at { passes[i] == due_pass(self, opt_out, account_at(self, i)) }

    // A parent comes before its children. The header comes last, and never collects.
    parent_collects = link.parent < at and passes[link.parent] == :collect_all
    collects = are_short[at]
      or (parent_collects and not @is_idle(at, bars[at], uncollected[at], collected[at], opt_out))
    passes[at] = if collects { :collect_all } else { :collect_none }
  }

  passes
}

fn Pool.is_idle(
  self,
  at: Int,
  bar: Reason?,
  uncollected: i128,
  collected: i128,
  opt_out: OptOut,
) -> Bool {
  proved require 0 <= at < @participants.size
  proved require magnitude(uncollected) <= excess_limit(), magnitude(collected) <= excess_limit()

  bar is not none
    or not (@is_paid(at, collected, opt_out, :collect_all)
      or @is_paid(at, uncollected, opt_out, :collect_none))
}

// Whether a participant that has no bar gets an instruction for this excess.
fn Pool.is_paid(self, at: Int, excess: i128, opt_out: OptOut, pass: Pass) -> Bool {
  proved require 0 <= at < @participants.size, magnitude(excess) <= excess_limit()

  excess != 0 and not @is_too_small(at, excess, opt_out, pass)
}

// Whether the minimum holds back a participant's sweep of this excess, in this pass. It's only
// there to save fees, so it gives way where the account would end negative against the default.
fn Pool.is_too_small(self, at: Int, excess: i128, opt_out: OptOut, pass: Pass) -> Bool {
  proved require 0 <= at < @participants.size, magnitude(excess) <= excess_limit()
  claim result == is_skipped(self, opt_out, pass, account_at(self, at), excess)

  if pass == :collect_all and excess > 0 { return false }
  0 < excess.abs() < @minimum_transfer and not @is_left_overdrawn(at, excess, opt_out)
}

// Whether keeping this excess would leave a participant negative, against the default.
fn Pool.is_left_overdrawn(self, at: Int, excess: i128, opt_out: OptOut) -> Bool {
  proved require 0 <= at < @participants.size, magnitude(excess) <= excess_limit()

  not opt_out.allow_negative and @participants.value_at(at).rule.target() + excess < 0
}
