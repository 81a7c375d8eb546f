#!/bin/sh
# Checks that windows and marks take no longer in wide frames. Times only mean much in an optimized
# build, which a .stet script doesn't get.
set -e
out=$(mktemp -d)
trap 'rm -rf "$out"' EXIT

stet build tests/programs/wide_frames.stet -o "$out/wide_frames" >&2
"$out/wide_frames"
