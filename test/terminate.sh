#!/bin/sh
# A program that says `must terminate` can be released with this package.
set -e
. test/support/importer.sh

start_importer

# Releases the program that's on standard input, with that requirement.
release() {
  { printf 'must terminate\n\n'; cat; } > src/main.stet
  stet release
}

# This is README.md's first example, and the indented lines that it's said to print.
awk '/^```$/ { exit } is_code; /^```stet$/ { is_code = 1 }' "$package/README.md" | release
sed -n '/and it prints:$/,/^##/s/^    //p' "$package/README.md" > expected
out/main > printed
diff expected printed

# A release only looks at the code that its program reaches, so this one makes every call.
release <<'END'
import treasury/sweeps { Header, OptOut, Participant, Pool }

fn main() {
  var pool = Pool(Header { id: "HQ", entity: "Parent", balance: 0 })
  participant = Participant { entity: "Sub", balance: 10, rule: :zero_balance }
  pool.add("A", participant)
  pool.add("B", participant, parent: "A") catch problem { Console.print("{problem}") }
  pool.block("Parent", "Sub") catch problem { Console.print("{problem}") }
  pool.set_minimum_transfer(5) catch problem { Console.print("{problem}") }
  plan = pool.sweep() catch refusal { return Console.print("{refusal}") }
  for id, held in plan.held_back { Console.print("{pool.parent_of(id) else id}: {held.reason}") }
  Console.print("{pool.sweep_with_opt_out(OptOut { allow_blocked_pairs: true }).balances["HQ"]}")
}
END
out/main > printed
diff - printed <<'END'
HQ: the two entities are a blocked pair
A: the participant's entity is blocked with that of account HQ above it
20
END
