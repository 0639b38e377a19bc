// Times a long stream whose true count is known. Its arguments are a shape, a number of edges and a
// budget, as in `ring 100000000 1000000`.

import io
import random
import triangles { Budget, Estimator }
import ./ring { Ring }

// In a ring, each node is linked to the next few. With hubs, one star arrives after another, each
// a tenth the size of all before it, so that each fills much of the sample and then fades from it.
type Shape = ring | hubs

const reach = 20

// Each of these streams about `edges` edges, and returns the true number of triangles.
fn stream_ring(edit estimator: Estimator<Int>, edges: Int) -> Int {
  var rng = random.new(1)
  network = Ring { nodes: max(edges / reach, 3 * reach + 1), reach }
  network.stream((a, b) => estimator.add(a, b, rng.float()))
  network.triangle_count()
}

fn stream_hubs(edit estimator: Estimator<Int>, edges: Int) -> Int {
  var rng = random.new(1), first_leaf = 1
  for leaf in 1..=edges {
    if leaf > first_leaf + first_leaf / 10 { first_leaf = leaf }
    estimator.add(-first_leaf, leaf, rng.float())
  }

  0
}

fn usage() -> u8 { io.report(2, "usage: bench ring|hubs EDGES BUDGET") }

fn main() -> u8 {
  [shape_name, edges_text, budget_text] = Env.args() else return usage()
  shape = Shape.from_name("{shape_name}") else return usage()
  edges = edges_text.to_int() else return usage()
  budget = Budget.of(budget_text.to_int() else return usage()) else return usage()

  var estimator = Estimator<Int>.new(budget, List.filled_by(100, node => node))
  start = Clock.monotonic()
  truth = match shape {
    :ring => stream_ring(edit estimator, edges)
    :hubs => stream_hubs(edit estimator, edges)
  }

  Console.print("{estimator.edges_seen} edges in {Clock.monotonic() - start}")
  Console.print("{estimator.triangles.estimate().to_fixed(0)} triangles estimated, of {truth}")
  0
}
