#!/bin/sh
# Puts a million edges between a watched node's two and the one that closes their triangle. The demo
# has new random numbers each time, and without an allowance would find it once in a hundred runs.
set -eu

folder=$(mktemp -d)
trap 'rm -rf "$folder"' EXIT
stet build demo/main.stet -o "$folder/demo"

awk 'BEGIN {
  print "ann bo\nann cy"
  for (edge = 0; edge < 1000000; edge++) print "a" edge, "b" edge
  print "bo cy"
}' > "$folder/edges.txt"

for run in 1 2 3; do
  "$folder/demo" ann < "$folder/edges.txt" > "$folder/printed.txt"
  printf '%s\n' 'edges 1000003, triangles 1, clustering 1.000 (estimated)' \
    'ann: degree 2, triangles 1, clustering 1.000' | diff - "$folder/printed.txt"
done
