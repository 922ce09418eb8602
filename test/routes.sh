#!/bin/sh
# Has the compiler check that no call in the package is a way round an importer's ban.
#
# A top-level claim also binds each program that holds the package as its own source, so what's
# claimed here would stop those programs' own calls. That's why it's only added to a copy.
set -e
. test/support/importer.sh

start_importer

# This is what an importer gets, so it has none of the project's programs.
cp -R deps/treasury.sweeps claimed
cd claimed
cat >> sweeps.stet <<END

// A ban doesn't see the package's own calls of the opt-out.
claim never uses Pool.sweep_with_opt_out except [Pool.sweep_with_opt_out]

// What's proved of a sweep is about the pool that it's given, so no call may give it another.
claim never uses Pool.sweep except [Pool.sweep]
END
stet check

# Adds a module with the given function, and expects the claim about the given call to refuse it.
expect_no_route() {
  printf 'pub module\n\nimport ./sweeps { Plan, Pool, Refusal }\n\n%s\n' "$2" > planted.stet
  expect_refusal "planted.stet.*other-route.*never uses Pool.$1\`" stet check
}

expect_no_route sweep_with_opt_out \
  'pub fn lift(pool: Pool) -> Plan fails Refusal uses Pool.sweep_with_opt_out {
  pool.sweep_with_opt_out(sweeps.OptOut { allow_blocked_pairs: true })
}'

expect_no_route sweep \
  'pub fn sweep_without_pairs(pool: Pool) -> Plan fails Refusal | sweeps.BadAccount {
  var unblocked = Pool(pool.header)
  for id, participant in pool.participants { unblocked.add(id, participant) }
  unblocked.sweep()
}'
