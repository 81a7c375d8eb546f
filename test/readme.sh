#!/bin/sh
# Runs each of the README's examples in a new program, which has to print what its comments say.
set -e
package=$PWD
program=$(mktemp -d)
trap 'rm -rf "$program"' EXIT
cd "$program"
stet new . tool empty
rm -f src/*.tests
stet add "$package" gfx/destair

awk '/^```/ { file = $0 == "```stet" ? "example" ++count ".txt" : ""; next } file { print > file }' \
  "$package/README.md"

for example in example*.txt; do
  cp "$example" src/main.stet
  sed -n 's|.*// Prints ||p' "$example" > expected.txt
  test -s expected.txt
  stet run > printed.txt
  diff expected.txt printed.txt
done
