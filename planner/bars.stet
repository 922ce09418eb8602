// Finds the bars, which are the blocked pairs and targets below zero that hold a sweep back
// whatever its amount.

part of sweeps

// Each participant's bar, if it has one. A block comes before a target below zero.
fn Pool.bars(self, links: [Link], opt_out: OptOut) -> List<Reason?> {
  proved require are_links(self, links)
  claim are_due_bars(self, opt_out, result)

  var bars: List<Reason?> = if opt_out.allow_blocked_pairs {
    List.filled(links.size, none)
  } else {
    @blocks(links)
  }

  for at in 0..links.size {
    invariant bars.size == links.size
    invariant every i in 0..at { bars[i] == due_bar(self, opt_out, account_at(self, i)) }
    invariant every i in at..links.size {
      bars[i]
        == if opt_out.allow_blocked_pairs { none } else { due_block(self, account_at(self, i)) }
    }

    is_too_low = not opt_out.allow_negative and @participants.value_at(at).rule.target() < 0
    if is_too_low and bars[at] is none { bars[at] = :target_below_zero }
  }

  bars
}

// How the list blocks each participant, if it does.
fn Pool.blocks(self, links: [Link]) -> List<Reason?> {
  proved require are_links(self, links)
  claim result.size == links.size
  claim every at, reason in result { reason == due_block(self, account_at(self, at)) }

  // No two positions have the same account, so comparing positions compares accounts.
  prove every i in 0..links.size + 1 { position_in(self, account_at(self, i)) == i }

  blocklist = Blocklist(self)
  var numbers = @participants.map((_, participant) => blocklist.number_of(participant.entity))
  numbers.push(blocklist.number_of(@header.entity))
  List.filled_by(links.size, at => {
    above = try @nearest_block(at, links, numbers, blocklist)
    if above == links[at].parent { Reason.blocked_pair } else { :blocked_above(@id_at(above)) }
  })
}

// The position of the nearest account above this one whose entity is blocked with its own.
fn Pool.nearest_block(self, at: Int, links: [Link], numbers: [Int?], blocklist: Blocklist) -> Int? {
  proved require are_links(self, links), 0 <= at < links.size, numbers.size == links.size + 1
  proved require every i, number in numbers {
    blocklist.has(numbers[at], number)
      == are_blocked(self, account_at(self, at), account_at(self, i))
  }

  spec id = account_at(self, at)
  claim match result {
    some(above) =>
      0 <= above <= links.size and blocker_above(self, id, id) == account_at(self, above)
    none => blocker_above(self, id, id) is none
  }

  // Any account that it's blocked with has a position, so the list must name its own entity.
  prove if blocker_above(self, id, id) is some(blocker) {
    account_at(self, position_in(self, blocker)) == blocker
      and blocklist.has(numbers[at], numbers[position_in(self, blocker)])
  }

  if numbers[at] is none { return none }

  // An importer's release can see that a counted loop ends, without this package's claims.
  var above = at
  for step in 0..links[at].level {
    invariant level_of(self, account_at(self, above)) == links[at].level - step
    invariant blocker_above(self, id, id) == blocker_above(self, id, account_at(self, above))

    above = links[above].parent
    if blocklist.has(numbers[at], numbers[above]) { return above }
  }

  none
}

// The blocked pairs, with a number for each entity that they name. An account's entity is then read
// once, however many others it's tested against.
type Blocklist { numbers: Map<EntityKey, Int>, pairs: Set<(Int, Int)> }

fn Blocklist.new(pool: Pool) -> Blocklist {
  claim every first: Entity, second: Entity {
    result.has(result.numbers.get(key_of(first)), result.numbers.get(key_of(second)))
      == is_listed(pool, first, second)
  }

  var numbers = Map<EntityKey, Int>(), pairs = Set<(Int, Int)>()
  for (first, second) in pool.blocked_pairs {
    invariant every _, number in numbers { 0 <= number < numbers.size }
    invariant every one, number in numbers {
      every other, other_number in numbers { (one == other) == (number == other_number) }
    }

    invariant every pair in pairs { pair.0 < numbers.size and pair.1 < numbers.size }
    invariant every one: EntityKey, other: EntityKey {
      (numbers.get(one) is some(a)
          and numbers.get(other) is some(b)
          and pairs.has((min(a, b), max(a, b))))
        == any pair in pool.blocked_pairs {
          ends = (key_of(pair.0), key_of(pair.1))
          not _rest.has(pair) and (ends == (one, other) or ends == (other, one))
        }
    }

    first_number = numbers.get_or_insert(first.key(), numbers.size)
    second_number = numbers.get_or_insert(second.key(), numbers.size)
    pairs.add((min(first_number, second_number), max(first_number, second_number)))
  }

  Blocklist { numbers, pairs }
}

// It's none for an entity that no pair names.
fn Blocklist.number_of(self, entity: Entity) -> Int? { @numbers.get(entity.key()) }

fn Blocklist.has(self, first: Int?, second: Int?) -> Bool {
  first is some(one) and second is some(other) and @pairs.has((min(one, other), max(one, other)))
}
