#!/bin/sh
# Runs README.md's example just as it's shown, in a copy of the package, and compares its output.
set -eu

copy=$(mktemp -d)
trap 'rm -rf "$copy"' EXIT
cp -R README.md package.stet stencil.stet src proofs hosts "$copy"
cd "$copy"

# Prints the code block that's in the given language.
block() { sed -n "/^\`\`\`$1\$/,/^\`\`\`\$/p" README.md | sed '1d;$d'; }

block c > example.c
block sh | sed '$d' | sh -eu
block sh | tail -n 1 | sh -eu > printed.html
test -s printed.html
block html | diff - printed.html
