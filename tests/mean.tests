// Cases for the watched nodes' mean clustering.

import random
import triangles { Estimator }
import ./helpers { after, is_close, send_at_random }
import ./network { ring }

const triangle_with_tail = [(1, 2), (2, 3), (3, 1), (3, 4)]

test "there's no mean until a watched node has two neighbors" {
  expect after(triangle_with_tail[..2], 10, [1, 3, 4, 9]).mean_watched_clustering() is none
  expect after(triangle_with_tail, 10, []).mean_watched_clustering() is none
}

test "the mean leaves out nodes with fewer than two neighbors, and counts the others once" {
  watch_list: List<Int> = each([1, 3, 4, 9], [1, 3, 1, 1])
  estimator = after(triangle_with_tail, 10, watch_list)
  expect estimator.mean_watched_clustering() is some(mean) and is_close(mean, 2.0 / 3.0)
}

test "the mean is capped once, and each node's own ratio is still capped" {
  edges = [(1, 2), (1, 3), (4, 5), (4, 6), (8, 9), (8, 10), (2, 3)]
  estimator = after(edges, 4, [1, 4, 8])
  rows = estimator.watched.map((_, stats) => (stats.triangles.estimate(), stats.clustering()))
  expect rows == [(2.5, some(1.0)), (0.0, some(0.0)), (0.0, some(0.0))]
  expect estimator.mean_watched_clustering() == 5.0 / 6.0
  expect after(edges, 4, [1, 4]).mean_watched_clustering() == 1.0
}

test "the mean is near the truth on a ring where most nodes have no triangle found" {
  // Each node is linked to the 5 on either side, so 30 of its 45 pairs of neighbors are linked.
  var rng = random.new(each(0..3))
  network = ring(nodes: 20_000, reach: 5).shuffled(edit rng)
  var estimator = Estimator<Int>.new(network.edges.size / 20, network.all_nodes())
  send_at_random(edit estimator, network.edges, edit rng)
  mean = estimator.mean_watched_clustering() else panic("every node has ten neighbors")
  expect (mean - 2.0 / 3.0).abs() < 0.1
}
