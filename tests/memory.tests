// Checks that memory depends on the budget, and not on the stream. Each test fails if its work asks
// for more heap than the limit.

import random
import tasks
import triangles { Estimator }

const budget = 2000

// A sample of that size needs less than half of this.
const limits = tasks.Limits { memory: 3 << 20 }

// Adds an edge with a random number that puts it in the given place, if the sample is full.
fn add_at(edit estimator: Estimator<Int>, place: Int, a: Int, b: Int) {
  estimator.add(a, b, (F64(place) + 0.5) / F64(estimator.edges_seen + 1))
}

// If each hub kept the room that it once needed, this would take over 16 MB.
test "a hub that fades from the sample gives its memory back" {
  hubs = 300
  hubs_left = tasks.isolated(limits, () => {
    var estimator = Estimator<Int>.new(budget)
    for leaf in 1..=budget { estimator.add(0, -leaf, 0.0) }

    // Each hub takes over the whole sample, but for one edge of each hub before it.
    for hub in 1..hubs {
      for place in hub..budget { add_at(edit estimator, place, hub, -place) }
    }

    Set.of(estimator.sampled_edges().map(edge => edge.a)).size
  })

  expect hubs_left == hubs
}

test "a node that leaves the sample gives its memory back" {
  edges = 200_000
  oldest_left = tasks.isolated(limits, () => {
    var estimator = Estimator<Int>.new(budget)
    for node in 0..edges { add_at(edit estimator, node % budget, node, -1 - node) }
    estimator.sampled_edges().map(edge => edge.a).min()
  })

  expect oldest_left == edges - budget
}

test "a long stream of new names takes no more memory than its sample" {
  edges = 200_000
  edges_seen = tasks.isolated(limits, () => {
    var estimator = Estimator<Text>.new(budget, ["hub"]), rng = random.new(1)
    for leaf in 0..edges { estimator.add("hub", "leaf {leaf}", rng.float()) }
    estimator.edges_seen
  })

  expect edges_seen == edges
}

test "memory stays bounded when a watched node outgrows its allowance" {
  edges_held = tasks.isolated(limits, () => {
    var estimator = Estimator<Text>.with_allowance(budget, ["hub"], budget - 2), rng = random.new(1)
    for leaf in 0..200_000 { estimator.add("hub", "leaf {leaf}", rng.float()) }
    estimator.edges_held()
  })

  expect edges_held == budget - 2
}

test "memory stays bounded through a thousand late raises" {
  sample_size = tasks.isolated(limits, () => {
    var estimator = Estimator<Int>.new(budget / 2)
    for node in 0..200_000 {
      if node >= 10_000 and node % 100 == 0 {
        estimator.raise_budget(min(node / 100 + 901, budget))
      }

      add_at(edit estimator, node % estimator.budget, node, -1 - node)
    }

    estimator.sampled_edges().size
  })

  expect sample_size == budget
}

test "room that a raise adds takes no memory until it's used" {
  (edges, raised) = each((2, Int.max_value()), (500_002, 500_000))
  sample_size = tasks.isolated(limits, () => {
    var estimator = Estimator<Int>.new(2)
    for leaf in 1..=edges { estimator.add(0, leaf, 0.5) }
    estimator.raise_budget(raised)
    estimator.add(1, 2, 0.5)
    estimator.sampled_edges().size
  })

  expect sample_size == 3
}
