#!/bin/sh
# The other tests compare the package with the plain version, but they run its vector code a lane
# at a time, as a development build does. So this checks that the real instructions give the same
# pixels as that, both with and without AVX-512.
set -e
out=$(mktemp -d)
trap 'rm -rf "$out"' EXIT

checksums() {
  stet build tests/programs/checksums.stet -o "$out/checksums" "$@" >&2
  "$out/checksums"
}

checksums --dev > "$out/lanes"
checksums > "$out/widest"
checksums --no-avx512 > "$out/narrower"
test -s "$out/lanes"
diff "$out/lanes" "$out/widest"
diff "$out/lanes" "$out/narrower"
