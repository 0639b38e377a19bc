// Checks estimates against true counts, without using the formulas that scale them.

import random
import triangles { Estimator }
import ./helpers { is_close, send_at_random }
import ./network { Network, clique, ring }

// All the ways that a stream can be sampled, which are equally likely. An edge that doesn't fit is
// tried with evenly spaced random numbers, one for each choice that it has.
// Each raise is a number of edges, and the budget to ask for after that many.
fn every_outcome(
  network: Network,
  start: Estimator<Int>,
  raises: [(Int, Int)] = [],
) -> List<Estimator<Int>> {
  var outcomes: List<Estimator<Int>> = [start]
  for sent, (a, b) in network.edges {
    for (_, budget) in raises.filter(raise => raise.0 == sent) {
      for edit outcome in outcomes { outcome.raise_budget(budget) }
    }

    draws = choices(outcomes[0], a, b)
    outcomes = outcomes.flat_map(before => List.filled_by(draws, draw => {
      var after = copy before
      after.add(a, b, (F64(draw) + 0.5) / F64(draws))
      after
    }))
  }

  outcomes
}

// A held edge chooses among the ordinary ones in the sample, and the nth ordinary one among n
// places.
fn choices(before: Estimator<Int>, a: Int, b: Int) -> Int {
  if before.sampled_edges().size < before.budget { return 1 }
  is_held =
    [a, b].any(end => before.watched.get(end) is some(stats) and stats.degree < before.allowance)
  (if is_held { before.budget } else { before.edges_seen + 1 }) - before.edges_held()
}

fn mean(outcomes: [Estimator<Int>], measure: fn(Estimator<Int>) -> F64) -> F64 {
  outcomes.sum(measure) / F64(outcomes.size)
}

fn expect_right_on_average(outcomes: [Estimator<Int>], network: Network) {
  expect is_close(mean(outcomes, one => one.triangles.estimate()), F64(network.triangles()))
  expect is_close(mean(outcomes, one => one.wedges.estimate()), F64(network.wedges()))
  for node in outcomes[0].watched.keys() {
    estimate = mean(outcomes, one => one.watched[node].triangles.estimate())
    expect is_close(estimate, F64(network.triangles_at(node)))
  }
}

// Four nodes are all linked, and a fifth is linked to two of them.
fn four_and_one() -> Network {
  Network { nodes: 5, edges: [(0, 1), (0, 2), (0, 3), (1, 2), (1, 3), (2, 3), (4, 0), (4, 1)] }
}

expect four_and_one().triangles() == 5 and four_and_one().wedges() == 19

test "over all the possible samples, each estimate averages to the true count" {
  var rng = random.new(each(0..4))
  network = four_and_one().shuffled(edit rng)
  outcomes = every_outcome(network, Estimator<Int>.new(each(2..=6), network.all_nodes()))
  expect_right_on_average(outcomes, network)
}

test "estimates are right on average with an allowance, whenever the held edges come" {
  var rng = random.new(each(0..8))
  network = four_and_one().shuffled(edit rng)
  (watch_list, allowance): (List<Int>, Int) =
    each(([0], 1), ([0], 3), ([4], 2), ([0, 1], 2), ([2, 3, 4], 1))
  budget = each(watch_list.size * allowance + 2..=6)
  outcomes = every_outcome(network, Estimator<Int>.with_allowance(budget, watch_list, allowance))
  expect_right_on_average(outcomes, network)
}

test "a watched node that comes late to a clique is right on average" {
  edges = [(2, 3), (2, 4), (3, 4), (2, 5), (3, 5), (1, 2), (4, 5), (1, 3), (1, 4), (1, 5)]
  network = Network { nodes: 6, edges }
  expect network.triangles() == 10 and network.wedges() == 30 and network.triangles_at(1) == 6

  start = Estimator<Int>.with_allowance(budget: 4, watch_list: [1], allowance: 2)
  expect_right_on_average(every_outcome(network, start), network)
}

test "estimates are right on average after edges are lost and the budget is raised" {
  var rng = random.new(each(0..3))
  network = clique(5).shuffled(edit rng)
  (budget, raises): (Int, List<(Int, Int)>) = each(
    (2, [(5, 3)]),
    (3, [(7, 5)]),
    (2, [(5, 3), (6, 4)]),  // Just as the sample is full again.
    (2, [(5, 3), (7, 4)]),  // After it has been full for a while.
    (2, [(6, 4), (7, 5)]),  // While it still has room.
    (2, [(6, 3), (6, 4)]),
    (2, [(2, 3), (6, 4)]),
    (2, [(5, 3), (6, 4), (8, 5), (9, 6)]),
  )

  start = Estimator<Int>.new(budget, network.all_nodes())
  expect_right_on_average(every_outcome(network, start, raises), network)
}

test "estimates are right on average whether edges are held before a late raise or after it" {
  edges = [(2, 3), (2, 4), (3, 4), (2, 5), (3, 5), (4, 5), (0, 2), (0, 3), (0, 4)]
  var network = Network { nodes: 6, edges }
  network.edges.insert(each(0, 7, 8), (1, 2))
  network.edges.extend([(1, 3), (1, 4)])
  start = Estimator<Int>.with_allowance(budget: 4, watch_list: [1], allowance: each(1, 2))
  expect_right_on_average(every_outcome(network, start, [(7, 5), (9, 6)]), network)
}

// Eleven of the possible edges among eight nodes, in a random order.
fn sparse_network(edit rng: random.Rng) -> Network {
  var network = clique(8).shuffled(edit rng)
  network.edges.truncate(11)
  network
}

test "the mean clustering is right on average, unless it can reach its own cap" (seed: Int) {
  var rng = random.new(seed)
  network = sparse_network(edit rng)
  allowance = rng.below(2)
  watch_list = network.all_nodes().first_items(if allowance == 0 { 8 } else { 5 })
  raises: List<(Int, Int)> = if rng.below(2) == 0 { [] } else { [(10, 8)] }
  truth = network.mean_clustering(watch_list) else return

  start = Estimator<Int>.with_allowance(budget: 7, watch_list, allowance)
  means = every_outcome(network, start, raises)
    .map(one => one.mean_watched_clustering() else panic("degrees don't depend on the sample"))
  average = means.sum() / F64(means.size)
  expect is_close(average, truth) or (means.has(1.0) and average < truth)
}

test "a tenth of a large network gives estimates within a few percent" {
  // Each node on a ring is linked to the next 20, and makes a triangle with any two of those.
  nodes = 5000
  var network = ring(nodes, reach: 20), rng = random.new(each(0..3))
  if each(false, true) { network = network.shuffled(edit rng) }
  var estimator = Estimator<Int>.new(network.edges.size / 10)
  send_at_random(edit estimator, network.edges, edit rng)
  expect (estimator.triangles.estimate() / F64(nodes * 190) - 1.0).abs() < 0.05
  expect (estimator.wedges.estimate() / F64(nodes * 780) - 1.0).abs() < 0.02
}
