// Worked examples of an allowance, whose answers were found by hand.

import random
import ./helpers { after, drop_new, is_close, sampled, send_at_random }

const two_held_sides = [(1, 2), (1, 3), (4, 5), (6, 7), (8, 9), (10, 11), (2, 3)]

test "a triangle with two held sides is certain, whatever the random numbers" (seed: Int) {
  var estimator = after([], budget: 4, watch_list: [1], allowance: 2), rng = random.new(seed)
  send_at_random(edit estimator, two_held_sides, edit rng)
  expect sampled(estimator).has((1, 2)) and sampled(estimator).has((1, 3))
  expect estimator.triangles.estimate() == 1.0 and estimator.watched[1].triangles.estimate() == 1.0
  expect estimator.watched[1].clustering() == 1.0
  expect estimator.allowance == 2 and estimator.edges_held() == 2
}

test "an allowance of 0 holds nothing" {
  estimator = after(two_held_sides, budget: 4, watch_list: [1], allowance: 0)
  expect is_close(estimator.triangles.estimate(), 2.5)
  expect is_close(estimator.watched[1].triangles.estimate(), 2.5)
  expect estimator.edges_held() == 0 and estimator.held_degree(1) == 0
}

test "a triangle with one held side is scaled for the other, and a held edge evicts any ordinary one" {
  var outcomes = List<Set<(Int, Int)>>()
  for sixth in 0..6 {
    edges = [(1, 2), (2, 3), (4, 5), (6, 7), (8, 9), (10, 11)]
    var estimator = after(edges, budget: 4, watch_list: [1], allowance: 2)
    expect sampled(estimator) == Set.of(edges[..4])

    estimator.add(1, 3, (F64(sixth) + 0.5) / 6.0)
    expect estimator.triangles.found == 1 and is_close(estimator.triangles.estimate(), 5.0 / 3.0)
    expect estimator.watched[1].triangles == estimator.triangles
    expect estimator.wedges.found == 3 and is_close(estimator.wedges.estimate(), 11.0 / 3.0)
    outcomes.push(sampled(estimator))
  }

  for left in [[(2, 3), (4, 5)], [(2, 3), (6, 7)], [(4, 5), (6, 7)]] {
    expect outcomes.count(sample => sample == Set.of([(1, 2), (1, 3), left[0], left[1]])) == 2
  }
}

test "a triangle with no held side is scaled by the ordinary edges alone" {
  edges = [(1, 9), (2, 3), (3, 4), (5, 6), (7, 8), (10, 11)]
  var estimator = after(edges, budget: 4, watch_list: [1], allowance: 1)
  (draw, is_kept) = each((0.49, true), (0.5, false), (drop_new, false))
  estimator.add(2, 4, draw)
  expect sampled(estimator).has((2, 4)) == is_kept
  expect estimator.triangles.found == 1 and is_close(estimator.triangles.estimate(), 10.0 / 3.0)
  expect estimator.wedges.found == 3 and is_close(estimator.wedges.estimate(), 13.0 / 3.0)
  expect estimator.watched[1].degree == 1 and estimator.held_degree(1) == 1
  expect estimator.watched[1].triangles.estimate() == 0.0
}

test "an edge between watched nodes is held once, if either has allowance left" (seed: Int) {
  edges = [(1, 3), (1, 4), (1, 5), (1, 2), (2, 6), (2, 7)]
  var estimator = after(edges, budget: 6, watch_list: [1, 2, 1], allowance: 2)
  expect estimator.edges_held() == 4
  expect estimator.watched[1].degree == 4 and estimator.held_degree(1) == 3
  expect estimator.watched[2].degree == 3 and estimator.held_degree(2) == 2

  var rng = random.new(seed)
  for node in 100..1100 { estimator.add(node, -node, rng.float()) }
  expect sampled(estimator).size == 6
  expect sampled(estimator).has_all(Set.of([(1, 3), (1, 4), (1, 2), (2, 6)]))
  expect estimator.add(2, 1, drop_new) fails :repeated_edge
}

test "counts are exact while the edges fit, whether or not the allowance is used" {
  (node, held) = each((9, 0), (1, 3))
  edges = [(1, 2), (1, 3), (1, 4), (2, 3), (2, 4), (3, 4)]
  estimator = after(edges, budget: 5, watch_list: [node], allowance: 3)
  expect estimator.triangles.estimate() == 4.0 and estimator.wedges.estimate() == 12.0
  expect estimator.is_exact() and estimator.edges_held() == held
  expect estimator.watched[node].triangles.estimate() == if node == 1 { 3.0 } else { 0.0 }
}

test "an allowance has to leave two places, however large the numbers are" {
  most = Int.max_value()
  expect after([], 5, [1, 2], allowance: 1) succeeds
  expect after([], 5, [1, 2], allowance: 2) fails :too_large
  expect after([], 5, [1, 2], allowance: -1) fails :negative
  expect after([], 100, [1, 2, 3, 4], allowance: 1 << 62) fails :too_large
  expect after([], 2, [], allowance: each(1000, most)) succeeds
  expect after([], 2, [], allowance: Int.min_value()) fails :negative
  expect after([(1, 2)], most, [1, 1], allowance: most - 2).edges_held() == 1
  expect after([], most, [1], allowance: most - 1) fails :too_large
  expect after([], most, [1, 2], allowance: most) fails :too_large
}

test "a refused edge uses up no allowance" {
  var estimator = after([], budget: 3, watch_list: [1], allowance: 1)
  expect estimator.add(1, 1, drop_new) fails :self_loop
  expect estimator.add(1, 2, 1.0) fails :bad_random
  estimator.add(1, 3, drop_new)
  expect estimator.edges_held() == 1 and estimator.held_degree(3) == 1
}
