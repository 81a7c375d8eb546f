#!/bin/sh
# Adds the package to a new program, which has to be able to rely on it not to panic. That proves the
# package's claims again as an importer's, where the prover infers less than it does here.
set -e
package=$PWD
program=$(mktemp -d)
trap 'rm -rf "$program"' EXIT
cd "$program"
stet new . tool empty
rm -f src/*.tests
stet add "$package" gfx/destair

cat > src/main.stet <<'END'
import gfx/destair { Mask, Smoother }

fn show(edit smoother: Smoother, edit frame: [u32], text: Mask) {
  claim never panics

  smoother.smooth(edit frame, text)
}

fn main() {
  var frame: List<u32> = [
    0,   0,   0,   0,   0,   0,   0,   0,
    200, 200, 200, 200, 0,   0,   0,   0,
    200, 200, 200, 200, 200, 200, 200, 200,
  ]

  var smoother = Smoother(8, 3), text = Mask(8, 3), other = copy frame
  text.protect_rectangle(5, 0, 3, 2)
  show(edit smoother, edit frame, text)
  Console.print("{frame[8..16]}")

  // The package's own `never panics` mustn't rule out a closure that could.
  smoother.smooth_in_bands(edit other, 2, (top, pixels) => Console.print("{top}: {pixels[3]}"))
}
END

stet prove --thorough
test "$(stet run)" = "[200, 200, 175, 125, 75, 0, 0, 0]
0: 0
2: 200"
