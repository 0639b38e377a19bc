// Ways to feed an estimator and to read it, for all of the package's tests.

import random
import triangles { Budget, Estimator }

// Once a sample of under 100 edges is full, the first of these evicts its first ordinary edge, and
// the second drops an ordinary edge that's arriving.
pub const evict_first = 0.0
pub const drop_new = 0.99

// A new estimator that has been sent some edges.
pub fn after(
  edges: [(Int, Int)],
  budget: Budget,
  watch_list: [Int] = [],
  allowance: Int? = none,
) -> Estimator<Int> {
  var estimator = match allowance {
    some(given) => Estimator<Int>.with_allowance(budget, watch_list, given)
    none => Estimator<Int>.new(budget, watch_list)
  }

  send(edit estimator, edges)
  estimator
}

pub fn send(edit estimator: Estimator<Int>, edges: [(Int, Int)]) {
  for (a, b) in edges { estimator.add(a, b, drop_new) }
}

pub fn send_at_random(edit estimator: Estimator<Int>, edges: [(Int, Int)], edit rng: random.Rng) {
  for (a, b) in edges { estimator.add(a, b, rng.float()) }
}

pub fn sampled(estimator: Estimator<Int>) -> Set<(Int, Int)> {
  Set.of(estimator.sampled_edges().map(edge => (edge.a, edge.b)))
}

// Whether two numbers differ only by rounding.
pub fn is_close(a: F64, b: F64) -> Bool { (a - b).abs() <= 1e-10 * max(a, b) }
