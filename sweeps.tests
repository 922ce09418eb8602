fn empty_pool(balance: Int = 0) -> Pool { Pool(Header { id: "HQ", entity: "Parent", balance }) }

fn zeroed(balance: Int, entity: Entity = "Sub") -> Participant {
  Participant { entity, balance, rule: :zero_balance }
}

fn keeping(target: Int, balance: Int, entity: Entity = "Sub") -> Participant {
  Participant { entity, balance, rule: :threshold(target) }
}

test "an account can't be in the pool twice" {
  var pool = empty_pool()
  pool.add("A", zeroed(100))
  expect pool.add("A", zeroed(200)) fails :duplicate("A")
  expect pool.add("HQ", zeroed(200)) fails :duplicate("HQ")
  expect pool.participants.size == 1 and pool.participants["A"].balance == 100
}

test "a sweep has to fit in 64 bits" {
  var pool = empty_pool()
  pool.add("A", zeroed(Int.max_value()))
  pool.add("B", zeroed(-Int.max_value()))
  expect pool.add("C", zeroed(Int.min_value())) fails :sweep_too_large("C")
  expect pool.add("C", keeping(-1, balance: Int.max_value())) fails :sweep_too_large("C")
  expect pool.add("C", keeping(Int.max_value(), balance: -1)) fails :sweep_too_large("C")
}
