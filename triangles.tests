import ./tests/helpers { after, drop_new, evict_first, sampled }
import ./tests/network { clique }

test "a clique that fits is counted exactly" {
  estimator = after(clique(10).edges, budget: each(44, 45, Int.max_value()))
  expect estimator.is_exact() and estimator.edges_seen == 45
  expect estimator.triangles.found == 120 and estimator.triangles.estimate() == 120.0
}

test "the sample stops at its budget" {
  budget = each(2, 7, 43)
  estimator = after(clique(10).edges, budget)
  expect estimator.sampled_edges().size == budget and not estimator.is_exact()
}

test "a triangle counts even if its last edge is dropped, or evicts one of its sides" {
  var estimator = after([(1, 2), (2, 3)], budget: 2)
  estimator.add(3, 1, each(drop_new, evict_first))
  expect estimator.triangles.estimate() == 1.0
}

test "a triangle is scaled by the chance that both of its earlier sides were kept" {
  // There are six ways to keep two of the first four edges.
  estimator = after([(1, 2), (2, 3), (4, 5), (6, 7), (1, 3)], budget: 2)
  expect estimator.triangles.found == 1 and estimator.triangles.estimate() == 6.0
}

test "what's found after millions of edges is scaled by all of them" {
  var estimator = after([(1, 2), (2, 3)], budget: 2, watch_list: [1, 2, 3])
  for leaf in 2..2_000_000 { estimator.add(0, -leaf, drop_new) }
  estimator.add(1, 3, drop_new)

  // There are this many ways to keep two of two million edges.
  samples = 1_999_999_000_000.0
  expect estimator.triangles.found == 1 and estimator.triangles.estimate() == samples
  expect estimator.watched.all((_, stats) => stats.triangles.estimate() == samples)

  // The first wedge was certain, and each of the other two had one chance in a million.
  expect estimator.wedges.found == 3 and estimator.wedges.estimate() == 2_000_001.0
}

test "an evicted edge closes no more triangles" {
  var estimator = after([(1, 2), (2, 3)], budget: 2)
  estimator.add(4, 5, evict_first)
  estimator.add(1, 3, drop_new)
  expect estimator.triangles.estimate() == 0.0
}

test "a refused edge changes nothing" {
  before = after([(1, 2), (2, 3)], budget: each(2, 9), watch_list: [1, 2])
  var estimator = copy before
  expect estimator.add(2, 2, 0.5) fails :self_loop
  expect estimator.add(1, 2, 0.5) fails :repeated_edge
  expect estimator.add(2, 1, 0.5) fails :repeated_edge
  for random in [-0.001, 1.0, F64.infinity(), 0.0 / 0.0] {
    expect estimator.add(1, 3, random) fails :bad_random
  }

  expect estimator.budget == before.budget and estimator.edges_seen == before.edges_seen
  expect estimator.triangles == before.triangles and estimator.wedges == before.wedges
  expect estimator.watched == before.watched and estimator.sampler == before.sampler
}

test "a refusal names a self-loop before a bad random number, and that before a repeat" {
  var estimator = after([(1, 2), (2, 3)], budget: each(2, 9))
  bad_random = each(-0.001, 1.0, 0.0 / 0.0)
  expect estimator.add(2, 2, bad_random) fails :self_loop
  expect estimator.add(1, 2, bad_random) fails :bad_random
}

test "each refusal says what's wrong" {
  expect "{Refusal.self_loop}" == "an edge can't join a node to itself"
  expect "{Refusal.bad_random}" == "the random number has to be at least 0 and less than 1"
  expect "{Refusal.repeated_edge}" == "the edge has already been added"
  expect "{BadAllowance.negative}" == "the allowance can't be negative"
  expect "{BadAllowance.too_large}"
    == "the allowances of all the watched nodes can't add up to more than the budget less 2"
  expect "{BadBudget.lower}" == "the budget can't be lowered"
  expect "{BadBudget.ahead_of_stream}"
    == "an edge has been lost, so the new budget can't be more than the edges so far less 2"
}

test "a repeat of an edge that wasn't kept can't be noticed" {
  expect after([(1, 2), (2, 3), (4, 5), (4, 5)], budget: 2).edges_seen == 4
}

test "a repeat that isn't noticed finds its triangle again" {
  estimator = after([(1, 2), (2, 3), (3, 1), (1, 3)], budget: 2)
  expect estimator.triangles.found == 2 and not estimator.is_exact()
}

test "negative zero evicts the first edge, which can then come back" {
  var estimator = after([(1, 2), (3, 4)], budget: 2, watch_list: [1])
  estimator.add(5, 6, -0.0)
  expect sampled(estimator) == Set.of([(5, 6), (3, 4)])

  estimator.add(2, 1, drop_new)
  expect estimator.edges_seen == 4 and estimator.watched[1].degree == 2
  expect sampled(estimator) == Set.of([(5, 6), (3, 4)])
}

test "nodes can be names" {
  var estimator = Estimator<Text>.new(10)
  for (a, b) in [("ann", "bo"), ("bo", "cy"), ("cy", "ann")] { estimator.add(a, b, 0.5) }
  expect estimator.triangles.estimate() == 1.0
}

test "nodes can have two parts" {
  var estimator = Estimator<(Int, Text)>.new(10, [(2, "a")])
  estimator.add((1, "a"), (1, "b"), drop_new)
  estimator.add((1, "b"), (2, "a"), drop_new)
  estimator.add((2, "a"), (1, "a"), drop_new)
  estimator.add((2, "a"), (2, "b"), drop_new)
  expect estimator.triangles.estimate() == 1.0 and estimator.clustering() == 0.6
  expect estimator.watched[(2, "a")].degree == 3
}

test "clustering is the share of wedges that are closed" {
  expect after(clique(5).edges, budget: 10).clustering() == 1.0
  expect after([(0, 1), (0, 2), (0, 3)], budget: 10).clustering() == 0.0

  with_tail = after([(1, 2), (2, 3), (3, 1), (3, 4)], budget: 10)
  expect with_tail.wedges.estimate() == 5.0 and with_tail.clustering() == 0.6
}

test "there's no clustering without a wedge" {
  expect after([], budget: 2).clustering() is none
  expect after([(1, 2), (3, 4)], budget: 2).clustering() is none
}

test "a lucky triangle doesn't take clustering past 1" {
  estimator = after([(1, 2), (2, 3), (4, 5), (6, 7), (1, 3)], budget: 2)
  expect estimator.triangles.estimate() == 6.0 and estimator.wedges.estimate() == 5.0
  expect estimator.clustering() == 1.0
}

test "a watched node has its own degree, triangles and clustering" {
  edges = [(1, 2), (2, 3), (3, 1), (3, 4), (3, 5), (4, 5), (5, 6)]
  watched = after(edges, budget: 10, watch_list: [2, 3, 6]).watched
  rows = watched.map((_, stats) => (stats.degree, stats.triangles.found, stats.clustering()))
  expect rows == [(2, 1, some(1.0)), (4, 2, some(1.0 / 3.0)), (1, 0, none)]
}

test "the watch list may repeat a node, or name one that never comes" {
  watched = after(clique(3).edges, budget: 10, watch_list: [9, 0, 9, 0]).watched
  expect watched.keys() == [9, 0]
  expect watched[9] == NodeStats {} and watched[0].triangles.found == 1
}

test "a node that's listed twice keeps its first place" {
  expect after([], budget: 2, watch_list: [9, 0, 5, 9]).watched.keys() == [9, 0, 5]
}

test "all three corners get a triangle's scale, and their degrees stay exact" {
  corner = each(1..=3)
  edges = [(1, 2), (2, 3), (corner, 5), (6, 7), (1, 3)]
  stats = after(edges, budget: 2, watch_list: [corner]).watched[corner]
  expect stats.degree == 3 and stats.triangles.estimate() == 6.0 and stats.clustering() == 1.0
}
