#!/bin/sh
# Adds the package to a new program, which has to be able to rely on it not to panic. That proves the
# package's claims again as an importer's, where the prover infers less than it does here.
set -e
package=$PWD
program=$(mktemp -d)
trap 'rm -rf "$program"' EXIT
cd "$program"
stet new . tool empty
rm -f src/*.tests
stet add "$package" gfx/destair

cat > src/main.stet <<'END'
import gfx/destair { Mask, Record, Rectangle, Smoother }

fn show(edit smoother: Smoother, edit frame: [u32], text: Mask) {
  claim never panics

  smoother.smooth(edit frame, text)
}

fn show_again(edit smoother: Smoother, frame: [u32], edit output: [u32], edit record: Record) {
  claim never allocates
  claim never panics

  record.mark(Rectangle(4, 1, 1, 1))
  smoother.refresh(frame, edit output, edit record)
}

fn follow_light(edit smoother: Smoother, threshold: u8) -> u8 {
  claim never allocates
  claim never panics
  claim succeeds and result == threshold

  smoother.set_threshold(threshold)
  smoother.threshold()
}

fn main() {
  var record = Record(8, 3)
  var frame: List<u32> = [
    0,   0,   0,   0,   0,   0,   0,   0,
    200, 200, 200, 200, 0,   0,   0,   0,
    200, 200, 200, 200, 200, 200, 200, 200,
  ]

  var smoother = Smoother(8, 3), text = Mask(8, 3), other = copy frame
  text.protect_rectangle(5, 0, 3, 2)
  show(edit smoother, edit frame, text)
  Console.print("{frame[8..16]}")

  show_again(edit smoother, other, edit frame, edit record)
  other[12] = 200
  show_again(edit smoother, other, edit frame, edit record)
  Console.print("{record.changes()[0].width}")
  other[12] = 0

  // The package's own `never panics` mustn't rule out a closure that could.
  smoother.smooth_in_bands(edit other, 2, (top, pixels) => Console.print("{top}: {pixels[3]}"))

  Console.print("{follow_light(edit smoother, 8)}")
}
END

stet prove --thorough
test "$(stet run)" = "[200, 200, 175, 125, 75, 0, 0, 0]
5
0: 0
2: 200
8"
