// Generic code is only proved for the types that it's used with. This file uses all of an Estimator
// with Int and Text nodes, so that those proofs don't depend on what the demo and benchmark call.

import ./triangles { Budget, Estimator }

pub fn with_int_nodes(budget: Budget, allowance: Int, a: Int, b: Int, random: F64) {
  use_every_method<Int>(budget, allowance, a, b, random)
}

pub fn with_text_nodes(budget: Budget, allowance: Int, a: Text, b: Text, random: F64) {
  use_every_method<Text>(budget, allowance, a, b, random)
}

// An importer repeats some of these proofs for its own type of node. They take longer for a key
// that has several parts, so this shows if one has come too near the prover's limit.
pub fn with_tuple_nodes(
  budget: Budget,
  allowance: Int,
  a: (Int, Text),
  b: (Int, Text),
  random: F64,
) {
  use_every_method<(Int, Text)>(budget, allowance, a, b, random)
}

// slow/importer.sh also calls this from another project, so add each new method here.
fn use_every_method<Node: Key + Copy + Owned>(
  budget: Budget,
  allowance: Int,
  a: Node,
  b: Node,
  random: F64,
) {
  _ = Estimator<Node>.new(budget)
  var estimator = Estimator<Node>.with_allowance(budget, [a], allowance)
  estimator.add(a, b, random)
  estimator.raise_budget(budget)
  _ = estimator.clustering()
  _ = estimator.mean_watched_clustering()
  _ = estimator.is_exact()
  _ = estimator.edges_held()
  _ = estimator.held_degree(a)
  _ = estimator.sampled_edges()
}
