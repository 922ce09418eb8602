// Pools that have a minimum transfer, as an importer sees them.
import sweeps { Header, NegativeMinimum, Pool }

fn headquarters(balance: Int = 1_000, minimum: Int = 50) -> Pool {
  var pool = Pool(Header { id: "HQ", entity: "HQ", balance })
  pool.set_minimum_transfer(minimum)
  pool
}

test "the minimum starts at 0, and reads back as it was last set" {
  var pool = Pool(Header { id: "HQ", entity: "HQ", balance: 1_000 })
  expect pool.minimum_transfer == 0
  for amount in [50, Int.max_value(), 1, 0] {
    pool.set_minimum_transfer(amount)
    expect pool.minimum_transfer == amount
  }
}

test "a minimum below zero is refused, and leaves the pool unchanged" {
  var pool = headquarters()
  amount = each(-1, Int.min_value())
  expect pool.set_minimum_transfer(amount) fails NegativeMinimum { amount }
  expect pool == headquarters()
}
