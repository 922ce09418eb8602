# What the shell scripts share. Each reads this with `.`, from the project's top.

package=$PWD
scratch=$(mktemp -d)
trap 'rm -rf "$scratch"' EXIT

# Moves into a new, empty project.
start_project() {
  cd "$(mktemp -d "$scratch/XXXXXX")"
  head -n 1 "$package/package.stet" > package.stet
}

# Moves into a new program that has added this package, as README.md says to.
start_importer() {
  start_project
  mkdir src
  stet add "$package" treasury/sweeps
}

# Copies the package's source into the given folder, to be a module there.
copy_source() {
  mkdir -p "$1"
  for name in sweeps.stet planner spec proofs; do cp -R "$package/$name" "$1"; done
}

# Marks the package with this name as trusted.
trust() {
  sed "s|^package $1 .*|& trusted|" package.stet > edited
  mv edited package.stet
}

# Bans each argument, in place of any earlier bans.
ban() {
  { sed '/^limits$/,$d' package.stet; echo limits; printf '  nobody may use %s\n' "$@"; } > edited
  mv edited package.stet
}

# Builds src/main.stet as ./program.
build() {
  stet build src/main.stet --dev -o program
}

# Expects the command that follows the pattern to fail, with an error that matches it.
expect_refusal() {
  pattern=$1
  shift
  if "$@" > refusal 2>&1; then
    echo "\`$*\` should have been refused with '$pattern', given this package.stet:"
    cat package.stet
    exit 1
  fi
  cat refusal
  grep -q "$pattern" refusal
}
