#!/bin/sh
# Adds the package to a new program, as an importer would, and checks that the opt-out can be banned.
set -e
. test/support/importer.sh

start_importer

# Builds a program that makes the given call on a pool, and prints the two balances that it leaves.
# By default, A is held back for its target and B for its entity.
build_with() {
  cat > src/main.stet <<END
import treasury/sweeps

fn main() {
  var pool = sweeps.Pool(sweeps.Header { id: "HQ", entity: "Parent", balance: 0 })
  pool.add("A", sweeps.Participant { entity: "Sub", balance: 10, rule: :threshold(-5) })
  pool.add("B", sweeps.Participant { entity: "Fenced", balance: 20, rule: :zero_balance })
  pool.block("Parent", "Fenced")
  plan = pool.$1
  Console.print("{plan.balances["A"]} {plan.balances["B"]}")
}
END
  build
}

negative='sweeps.OptOut { allow_negative: true }'
blocked='sweeps.OptOut { allow_blocked_pairs: true }'

build_with "sweep_with_opt_out($negative)"
test "$(./program)" = '-5 20'
build_with "sweep_with_opt_out($blocked)"
test "$(./program)" = '10 0'

by_name=treasury/sweeps.Pool.sweep_with_opt_out
by_kind='other opt-outs'

# Expects these bans to stop each opt-out, and to allow `sweep`.
try_bans() {
  ban "$@"
  for opt_out in "$negative" "$blocked"; do
    expect_refusal 'src/main.stet.*over-limits.*sweep_with_opt_out' \
      build_with "sweep_with_opt_out($opt_out)"
    expect_refusal 'src/main.stet.*not-public.*build_plan' build_with "build_plan($opt_out)"
  done

  build_with 'sweep()'
  test "$(./program)" = '10 20'
}

try_bans "$by_name"
try_bans "$by_kind"
try_bans "$by_name" "$by_kind"
