// Checks estimates against true counts, without using the formulas that scale them.

import random
import triangles { Estimator }
import ./network { Network, is_close }

// All the ways that a stream can be sampled, which are equally likely. If the nth edge doesn't fit,
// it's tried with n evenly spaced random numbers.
fn every_outcome(network: Network, budget: Int) -> List<Estimator<Int>> {
  var outcomes: List<Estimator<Int>> = [Estimator<Int>.new(budget, network.all_nodes())]
  for seen, (a, b) in network.edges {
    draws = if seen < budget { 1 } else { seen + 1 }
    outcomes = outcomes.flat_map(before => List.filled_by(draws, draw => {
      var after = copy before
      after.add(a, b, (F64(draw) + 0.5) / F64(draws))
      after
    }))
  }

  outcomes
}

fn mean(outcomes: [Estimator<Int>], measure: fn(Estimator<Int>) -> F64) -> F64 {
  outcomes.sum(measure) / F64(outcomes.size)
}

test "over all the possible samples, each estimate averages to the true count" {
  // Four nodes are all linked, and a fifth is linked to two of them.
  var network = Network {
    nodes: 5,
    edges: [(0, 1), (0, 2), (0, 3), (1, 2), (1, 3), (2, 3), (4, 0), (4, 1)],
  }

  var rng = random.new(each(0..4))
  rng.shuffle(edit network.edges)

  outcomes = every_outcome(network, budget: each(2..=6))
  expect is_close(mean(outcomes, one => one.triangles.estimate()), 5.0)
  expect is_close(mean(outcomes, one => one.wedges.estimate()), 19.0)
  for node in network.all_nodes() {
    estimate = mean(outcomes, one => one.watched[node].triangles.estimate())
    expect is_close(estimate, F64(network.triangles_at(node)))
  }
}

test "a tenth of a large network gives estimates within a few percent" {
  // Each node on a ring is linked to the next 20, and makes a triangle with any two of those.
  nodes = 5000
  var edges = List<(Int, Int)>(), rng = random.new(each(0..3))
  for node in 0..nodes {
    for step in 1..=20 { edges.push((node, (node + step) % nodes)) }
  }

  if each(false, true) { rng.shuffle(edit edges) }
  var estimator = Estimator<Int>.new(edges.size / 10)
  for (a, b) in edges { estimator.add(a, b, rng.float()) }
  expect (estimator.triangles.estimate() / F64(nodes * 190) - 1.0).abs() < 0.05
  expect (estimator.wedges.estimate() / F64(nodes * 780) - 1.0).abs() < 0.02
}
