#!/bin/sh
# A trusted package sweeps across a blocked pair for a program. README.md's bans have to stop that.
#
# Run it from the project's top. It takes a few minutes, since `stet add` proves each copy.
set -e
. test/support/importer.sh

# Starts a program that has treasury/sweeps, and calls a trusted helper. The helper sweeps with the
# copy of this package that has the given name, which may be one of its own modules.
start_program() {
  start_project
  helper=$PWD
  case $1 in
    acme/helper/*) path=./${1##*/}; copy_source .; stet rename sweeps.stet "$path.stet" ;;
    *) path=$1; stet add "$package" "$1" ;;
  esac

  cat > helper.stet <<END
pub module

import $path as sweeps

pub fn evening() -> Int? fails sweeps.BadAccount | sweeps.BlankInPair | sweeps.Refusal
    uses sweeps.Pool.sweep_with_opt_out {
  var pool = sweeps.Pool(sweeps.Header { id: "HQ", entity: "HQ", balance: 0 })
  pool.add("B", sweeps.Participant { entity: "B", balance: 20, rule: :zero_balance })
  pool.block("B", "HQ")
  pool.sweep_with_opt_out(sweeps.OptOut { allow_blocked_pairs: true }).balances.get("HQ")
}
END

  start_importer

  # `stet add` installs a library that's built on this one, but exits with 3.
  stet add "$helper" acme/helper > added 2>&1 || test $? = 3
  trust acme/helper

  cat > src/main.stet <<END
import acme/helper

fn main() { Console.print("{helper.evening() else 0}") }
END
}

# Expects README.md to give a ban for the copy with this name, and that ban to stop the program.
expect_stopped() {
  opt_out=$1.Pool.sweep_with_opt_out
  if ! grep -qF "nobody may use $opt_out" "$package/README.md"; then
    echo "README.md gives no ban for $1."
    exit 1
  fi

  ban treasury/sweeps.Pool.sweep_with_opt_out "$opt_out"
  expect_refusal "src/main.stet.*over-limits.*uses $opt_out" build
}

for copy in treasury/sweeps bank/sweeps acme/helper/cash; do
  echo "== $copy"
  start_program "$copy"

  # These are the two limits that README.md gives. If one goes away, so can its warning.
  ban 'other opt-outs'
  build
  test "$(./program)" = 20
  if [ "$copy" != treasury/sweeps ]; then
    ban 'other opt-outs' treasury/sweeps.Pool.sweep_with_opt_out
    build
    test "$(./program)" = 20
  fi

  # README.md says to find a copy this way.
  stet needs -v | grep "^op | $copy.*sweep_with_opt_out | opt-out"
  expect_stopped "$copy"
done
