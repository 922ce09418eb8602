#!/bin/sh
# Adds the package to a new program, as an importer would, and checks that the opt-out can be banned.
set -e

package=$PWD
importer=$(mktemp -d)
trap 'rm -rf "$importer"' EXIT
cd "$importer"
mkdir src
head -n 1 "$package/package.stet" > package.stet
stet add "$package" treasury/sweeps

# Builds a program that makes the given call on a pool, and prints the two balances that it leaves.
# By default, A is held back for its target and B for its entity.
build_with() {
  cat > src/main.stet <<END
import treasury/sweeps

fn main() {
  var pool = sweeps.Pool(sweeps.Header { id: "HQ", entity: "Parent", balance: 0 })
  pool.add("A", sweeps.Participant { entity: "Sub", balance: 10, rule: :threshold(-5) })
  pool.add("B", sweeps.Participant { entity: "Fenced", balance: 20, rule: :zero_balance })
  pool.block("Parent", "Fenced")
  plan = pool.$1
  Console.print("{plan.balances["A"]} {plan.balances["B"]}")
}
END
  stet build src/main.stet --dev -o program
}

# Expects the build to refuse the given call, with an error that matches the pattern.
expect_refusal() {
  if build_with "$1" > refusal 2>&1; then
    echo "$1 was built, with this package.stet:"
    cat package.stet
    exit 1
  fi
  cat refusal
  grep -q "src/main.stet.*$2" refusal
}

negative='sweeps.OptOut { allow_negative: true }'
blocked='sweeps.OptOut { allow_blocked_pairs: true }'

build_with "sweep_with_opt_out($negative)"
test "$(./program)" = '-5 20'
build_with "sweep_with_opt_out($blocked)"
test "$(./program)" = '10 0'

by_name='  nobody may use treasury/sweeps.Pool.sweep_with_opt_out'
by_kind='  nobody may use other opt-outs'

cp package.stet unlimited
for bans in "$by_name" "$by_kind" "$by_name\n$by_kind"; do
  { cat unlimited; printf '\nlimits\n%b\n' "$bans"; } > package.stet

  for opt_out in "$negative" "$blocked"; do
    expect_refusal "sweep_with_opt_out($opt_out)" 'over-limits.*sweep_with_opt_out'
    expect_refusal "build_plan($opt_out)" 'not-public.*build_plan'
  done

  build_with 'sweep()'
  test "$(./program)" = '10 20'
done
