#!/bin/sh
# Adds the package to a new program, as an importer would, and checks that the opt-out can be banned.
set -e

package=$PWD
importer=$(mktemp -d)
trap 'rm -rf "$importer"' EXIT
cd "$importer"
mkdir src
head -n 1 "$package/package.stet" > package.stet
stet add "$package" treasury/sweeps

# Builds a program that makes the given call on a pool.
build_with() {
  cat > src/main.stet <<END
import treasury/sweeps

fn main() {
  var pool = sweeps.Pool(sweeps.Header { id: "HQ", entity: "Parent", balance: 0 })
  pool.add("A", sweeps.Participant { entity: "Sub", balance: 10, rule: :threshold(-5) })
  Console.print("{pool.$1.balances["A"]}")
}
END
  stet build src/main.stet --dev -o program
}

opt_out='sweep_with_opt_out(sweeps.OptOut { allow_negative: true })'
build_with "$opt_out"
test "$(./program)" = -5

cp package.stet unlimited
for banned in treasury/sweeps.Pool.sweep_with_opt_out 'other opt-outs'; do
  { cat unlimited; printf '\nlimits\n  nobody may use %s\n' "$banned"; } > package.stet

  if build_with "$opt_out" > refusal 2>&1; then
    echo "the opt-out was built although $banned is banned"
    exit 1
  fi
  grep 'src/main.stet.*over-limits.*sweep_with_opt_out' refusal

  build_with 'sweep()'
  test "$(./program)" = 10
done
