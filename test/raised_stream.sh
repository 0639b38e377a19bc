#!/bin/sh
# Doubles a budget in 1,000 raises during a long stream, each after edges have been lost. The seed is
# fixed, and is 0.1% off. The typical error is about 0.6%.
set -eu

folder=$(mktemp -d)
trap 'rm -rf "$folder"' EXIT
stet build bench/raise.stet -o "$folder/bench"

"$folder/bench" 20000000 100000 200000 1000 1 | awk '
  { print }
  / typical error/ { is_close = $1 < 2 }
  END { exit !is_close }
'
