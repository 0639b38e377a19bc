// Checks that programs written before there was an allowance still compile, and get the answers
// that they got then, to the last bit.

import random
import triangles { Estimator, NodeStats, Refusal }
import ./helpers { send_at_random }
import ./network { clique }

// A caller may list its failures, match every refusal and name every field of a node's counts.
fn degree_after(a: Int, b: Int) -> Int fails Refusal {
  var estimator = Estimator<Int>.new(2, [a])
  estimator.add(a, b, 0.5)
  NodeStats { degree, triangles: _ } = estimator.watched[a]
  degree
}

test "an older caller still compiles" {
  degree = degree_after(1, 2) catch refusal {
    match refusal {
      :self_loop | :bad_random | :repeated_edge => 0
    }
  }

  expect degree == 1
}

test "without an allowance, the same random numbers give the answers that they always have" {
  var estimator = Estimator<Int>.new(300, [0, 59]), rng = random.new(7)
  send_at_random(edit estimator, clique(60).edges, edit rng)
  expect estimator.triangles.estimate() == 33267.207157190656
  expect estimator.wedges.estimate() == 102576.84000000001
  expect estimator.watched[0].triangles.estimate() == 1284.7513266443702
  expect estimator.watched[59].triangles.estimate() == 2582.5047045707925

  first_edges = estimator.sampled_edges()[..4].map(edge => (edge.a, edge.b))
  expect first_edges == [(19, 48), (24, 29), (5, 27), (28, 42)]
}
