#!/bin/sh
# A program that says `must terminate` can be released with this package.
set -e

package=$PWD
importer=$(mktemp -d)
trap 'rm -rf "$importer"' EXIT
cd "$importer"
mkdir src
head -n 1 "$package/package.stet" > package.stet
stet add "$package" treasury/sweeps

# Releases the program that's on standard input, with that requirement.
release() {
  { printf 'must terminate\n\n'; cat; } > src/main.stet
  stet release
}

# This is README.md's first example, and the indented lines that it's said to print.
awk '/^```$/ { exit } is_code; /^```stet$/ { is_code = 1 }' "$package/README.md" | release
sed -n '/and it prints:$/,/^|/s/^    //p' "$package/README.md" > expected
out/main > printed
diff expected printed
