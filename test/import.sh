#!/bin/sh
# However a program holds the package, it can make every call and save a plan, and it can ban the
# opt-out.
set -e

package=$PWD
importers=$(mktemp -d)
trap 'rm -rf "$importers"' EXIT

# Each of these starts a program that holds the package in one way. They set `path`, which is what
# it imports, and `name`, which is what its limits call the module.
start() {
  cd "$(mktemp -d "$importers/XXXXXX")"
  mkdir src
  head -n 1 "$package/package.stet" > package.stet
}

as_package() {
  start
  stet add "$package" treasury/sweeps
  sed "s/^package .*/&${1:+ $1}/" package.stet > edited
  mv edited package.stet
  path=treasury/sweeps name=treasury/sweeps
}

as_module() {
  start
  mkdir sweeps
  cp "$package"/*.stet sweeps
  rm sweeps/package.stet
  path=/sweeps/sweeps name=sweeps/sweeps
}

as_folder() {
  as_module
  printf '\nfolder sweeps %s\n' "$1" >> package.stet
  path=sweeps
  if [ "$1" = restricted ]; then name=sweeps; fi
}

for way in as_package 'as_package trusted' 'as_folder restricted' 'as_folder trusted' as_module; do
  echo "== $way"
  $way
  cat > src/main.stet <<END
import json { Json }
import $path

data Waiting is Json { plan: sweeps.Plan }

fn main() {
  var pool = sweeps.Pool(sweeps.Header { id: "HQ", entity: "Parent", balance: 0 })
  pool.add("A", sweeps.Participant { entity: "Sub", balance: 10, rule: :threshold(-5) })
  pool.add("B", sweeps.Participant { entity: "Fenced", balance: 20, rule: :zero_balance })
  pool.add("C", sweeps.Participant { entity: "Fenced", balance: 7, rule: :zero_balance }, parent: "A")
  if pool.parent_of("C") != "A" { panic("C should be under A") }
  pool.block("Parent", "Fenced")
  pool.set_minimum_transfer(7)
  if pool.minimum_transfer != 7 { panic("the minimum should be 7") }
  waiting = Waiting { plan: pool.sweep() }
  if json.decode<Waiting>(json.encode(waiting)) != waiting { panic("the plan should read back") }
  opt_out = sweeps.OptOut { allow_negative: true, allow_blocked_pairs: true }
  Console.print("{pool.sweep().balances["HQ"]} {pool.sweep_with_opt_out(opt_out).balances["HQ"]}")
}
END
  stet build src/main.stet --dev -o program
  test "$(./program)" = '0 42'

  printf '\nlimits\n  nobody may use %s.Pool.sweep_with_opt_out\n' "$name" >> package.stet
  if stet build src/main.stet --dev -o program > refusal 2>&1; then
    echo 'The opt-out was built in spite of the ban.'
    exit 1
  fi
  cat refusal
  grep -q 'src/main.stet.*over-limits.*sweep_with_opt_out' refusal
done
