#!/bin/sh
# Checks that a program that keeps the package among its own source can opt out.
set -e

package=$PWD
importer=$(mktemp -d)
trap 'rm -rf "$importer"' EXIT
cd "$importer"
mkdir src sweeps
head -n 1 "$package/package.stet" > package.stet
cp "$package/sweeps.stet" sweeps

cat > src/main.stet <<END
import /sweeps/sweeps

fn main() {
  var pool = sweeps.Pool(sweeps.Header { id: "HQ", entity: "Parent", balance: 0 })
  pool.add("A", sweeps.Participant { entity: "Sub", balance: 10, rule: :threshold(-5) })
  plan = pool.sweep_with_opt_out(sweeps.OptOut { allow_negative: true })
  Console.print("{plan.balances["A"]}")
}
END
stet build src/main.stet --dev -o program
test "$(./program)" = '-5'
