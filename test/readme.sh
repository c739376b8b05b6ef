#!/bin/sh
# Builds each of README.md's examples as it stands, in a project that's set up as README.md says.
# Each has to print just what's in the block of text after it.
set -eu

package=$PWD
project=$(mktemp -d)
trap 'rm -rf "$project"' EXIT
cd "$project"

grep '^stet ' "$package/package.stet" > package.stet
stet add "$package" me/promised
echo '  may use tasks' >> package.stet

awk '
  /^```stet$/ { count += 1; file = "example" count ".stet"; next }
  /^```text$/ { file = "example" count ".expected"; next }
  /^```$/ { file = "" }
  file { print > file }
' "$package/README.md"

for example in example*.stet; do
  stet build "$example" -o tmp/example
  tmp/example > printed
  diff -u "${example%.stet}.expected" printed
done
