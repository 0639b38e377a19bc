#!/bin/sh
# Adds the package to a new project, as the README says to, and releases that project. An importer's
# release checks the generic code again, so it can fail though every check here has passed.
set -eu

package=$PWD
folder=$(mktemp -d)
trap 'rm -rf "$folder"' EXIT
stet new "$folder/importer" tool empty
cd "$folder/importer"
stet add "$package" graphs/triangles

# The README's example.
sed -n '/^```stet$/,/^```$/p' "$package/README.md" | grep -v '^```' > src/main.stet
stet release
out/main > printed.txt
printf 'triangles: 1\nclustering: 0.6\ntriangles at 3: 1\n' | diff - printed.txt
