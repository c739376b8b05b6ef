#!/bin/sh
# Runs README.md's example of sharing a heap, and compares what it prints with what README.md says.
set -eu

mkdir -p tmp
program=tmp/readme.stet
trap 'rm -f $program' EXIT

# Prints the section's block in the given language.
block() {
  sed -n '/^### Sharing a heap/,/^### The calls/p' README.md | sed -n "/^\`\`\`$1/,/^\`\`\`\$/p" | sed '1d;$d'
}

# Inside the package, its modules have shorter names.
block stet | sed 's|me/promised/||; s|me/promised|promised|' > $program
printed=$(stet run $program)
if [ "$printed" != "$(block text)" ]; then
  printf 'the example printed:\n%s\n' "$printed"
  exit 1
fi
