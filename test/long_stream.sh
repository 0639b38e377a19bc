#!/bin/sh
# Runs the README's largest stream through the built benchmark. Only one edge in a thousand is kept,
# so nearly all of the estimate comes from scaling.
#
# The benchmark's seed is fixed, and is 0.4% off. About half of all seeds are over 2% off, so a change
# in how the random numbers are used could fail this without being wrong.
set -eu

folder=$(mktemp -d)
trap 'rm -rf "$folder"' EXIT
stet build bench/main.stet -o "$folder/bench"

"$folder/bench" ring 100000000 100000 | awk '
  { print }
  / edges in / { edges = $1 }
  / triangles estimated/ { ratio = $1 / 950000000 }
  END { exit !(edges == 100000000 && 0.98 < ratio && ratio < 1.02) }
'
