#!/bin/sh
# Adds the package to a new project, as the README says to, and releases that project. An importer's
# release checks the generic code again, so it can fail though every check here has passed.
#
# It takes over a minute with nothing cached, so the gate leaves it out. Run it from the top folder.
set -eu

package=$PWD
folder=$(mktemp -d)
trap 'rm -rf "$folder"' EXIT
stet new "$folder/importer" tool empty
cd "$folder/importer"
stet add "$package" graphs/triangles

# Every method, with proved.stet's types of node and with one that only the importer knows.
sed 's|^import \./triangles|import graphs/triangles|' "$package/proved.stet" > src/main.stet
cat >> src/main.stet <<'END'

data Account { site: Text, id: u32 }
type Party = person(Account) | page(List<u8>) | nobody

fn main() {
  with_int_nodes(3, 1, 1, 2, 0.5)
  with_text_nodes(3, 1, "a", "b", 0.5)
  with_tuple_nodes(3, 1, (1, "a"), (2, "b"), 0.5)
  use_every_method<Party>(3, 1, :person(Account { site: "a", id: 1 }), :nobody, 0.5)
}
END
stet release
out/main
