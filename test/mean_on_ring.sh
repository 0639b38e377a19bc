#!/bin/sh
# Checks the mean clustering on the README's ring of a million nodes, where the truth is 0.667 and
# the nodes' own ratios average 0.52. The seeds are fixed. Three runs are typically 0.01 off.
set -eu

folder=$(mktemp -d)
trap 'rm -rf "$folder"' EXIT
stet build bench/clustering.stet -o "$folder/bench"

"$folder/bench" 25 3 | awk '
  { print }
  / from the mean/ { mean = $1 }
  END { exit !(0.63 < mean && mean < 0.70) }
'
