#!/bin/sh
# However a program holds the package, it can make every call and save a plan, and it can ban the
# opt-out.
set -e
. test/support/importer.sh

# Each of these starts a program that holds the package in one way. They set `path`, which is what
# it imports, and `name`, which is what its limits call the module.
as_package() {
  start_importer
  if [ "$1" = trusted ]; then trust treasury/sweeps; fi
  path=treasury/sweeps name=treasury/sweeps
}

as_module() {
  start_project
  mkdir src
  copy_source sweeps
  path=/sweeps/sweeps name=sweeps/sweeps
}

as_folder() {
  as_module
  printf '\nfolder sweeps %s\n' "$1" >> package.stet
  path=sweeps
  if [ "$1" = restricted ]; then name=sweeps; fi
}

for way in as_package 'as_package trusted' 'as_folder restricted' 'as_folder trusted' as_module; do
  echo "== $way"
  $way
  cat > src/main.stet <<END
import json { Json }
import $path

data Waiting is Json { plan: sweeps.Plan }

fn main() {
  var pool = sweeps.Pool(sweeps.Header { id: "HQ", entity: "Parent", balance: 0 })
  pool.add("A", sweeps.Participant { entity: "Sub", balance: 10, rule: :threshold(-5) })
  pool.add("B", sweeps.Participant { entity: "Fenced", balance: 20, rule: :zero_balance })
  pool.add("C", sweeps.Participant { entity: "Fenced", balance: 7, rule: :zero_balance }, parent: "A")
  if pool.parent_of("C") != "A" { panic("C should be under A") }
  pool.block("Parent", "Fenced")
  pool.set_minimum_transfer(7)
  if pool.minimum_transfer != 7 { panic("the minimum should be 7") }
  waiting = Waiting { plan: pool.sweep() }
  if json.decode<Waiting>(json.encode(waiting)) != waiting { panic("the plan should read back") }
  opt_out = sweeps.OptOut { allow_negative: true, allow_blocked_pairs: true }
  Console.print("{pool.sweep().balances["HQ"]} {pool.sweep_with_opt_out(opt_out).balances["HQ"]}")
}
END
  build
  test "$(./program)" = '0 42'

  ban "$name.Pool.sweep_with_opt_out"
  expect_refusal 'src/main.stet.*over-limits.*sweep_with_opt_out' build
done
