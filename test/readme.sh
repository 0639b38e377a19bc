#!/bin/sh
# Adds the package to a new project, as the README says to, and runs the README's examples there.
set -eu

package=$PWD
folder=$(mktemp -d)
trap 'rm -rf "$folder"' EXIT
stet new "$folder/importer" tool empty
cd "$folder/importer"
stet add "$package" graphs/triangles

# Releases the README's nth example, and runs it.
run_example() {
  awk -v n="$1" '/^```/ { inside = $0 == "```stet" && ++seen == n; next } inside' \
    "$package/README.md" > src/main.stet
  stet release
  out/main > printed.txt
}

run_example 1
printf 'triangles: 1\nclustering: 0.6\ntriangles at 3: 1\n' | diff - printed.txt
run_example 2
printf 'held at 1: 2\ntriangles at 1: 1\n' | diff - printed.txt
run_example 3
printf '%s\n' 'sampled: 103 of 200' 'triangles: 1.0' "refused: the budget can't be lowered" |
  diff - printed.txt
