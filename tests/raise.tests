// Worked examples of raising the budget, whose answers were found by hand.

import triangles { Estimator }
import ./helpers { after, drop_new, evict_first, is_close, sampled, send }

// Everything that a user can read, apart from the budget.
fn expect_same_contents(now: Estimator<Int>, before: Estimator<Int>) {
  expect now.sampled_edges() == before.sampled_edges() and now.edges_seen == before.edges_seen
  expect now.triangles == before.triangles and now.wedges == before.wedges
  expect now.watched == before.watched and now.is_exact() == before.is_exact()
  expect now.allowance == before.allowance and now.edges_held() == before.edges_held()
}

test "a raise makes room for more edges, and keeps those that are there" {
  var estimator = after([(1, 2), (1, 3), (1, 4)], budget: 3, watch_list: [1])
  var not_raised = copy estimator
  estimator.raise_budget(5)
  expect estimator.budget == 5 and sampled(estimator) == Set.of([(1, 2), (1, 3), (1, 4)])
  expect_same_contents(estimator, not_raised)

  send(edit estimator, [(2, 3), (2, 4), (3, 4)])
  expect estimator.triangles.estimate() == 4.0 and estimator.wedges.estimate() == 12.0
  expect estimator.watched[1].triangles.estimate() == 3.0 and estimator.is_exact()
  expect sampled(estimator) == Set.of([(1, 2), (1, 3), (1, 4), (2, 3), (2, 4)])

  send(edit not_raised, [(2, 3), (2, 4), (3, 4)])
  expect is_close(not_raised.triangles.estimate(), 19.0 / 3.0)
}

test "a raise before the first edge is like starting with that budget" {
  var estimator = Estimator<Int>.new(budget: 2, watch_list: [1])
  estimator.raise_budget(4)
  send(edit estimator, [(1, 2), (1, 3), (4, 5), (6, 7), (8, 9), (10, 11), (2, 3)])
  expect is_close(estimator.triangles.estimate(), 2.5)
  expect is_close(estimator.watched[1].triangles.estimate(), 2.5)
  expect is_close(estimator.wedges.estimate(), 4.0)
}

test "after two raises, edges are kept and evicted under the last budget" {
  var estimator = after([(1, 2), (3, 4)], budget: 2)
  estimator.raise_budget(3)
  send(edit estimator, [(5, 6)])
  estimator.raise_budget(4)
  send(edit estimator, [(7, 8)])
  expect sampled(estimator) == Set.of([(1, 2), (3, 4), (5, 6), (7, 8)])

  (draw, last) = each((0.79, (9, 10)), (0.8, (7, 8)))
  estimator.add(9, 10, draw)
  expect sampled(estimator) == Set.of([(1, 2), (3, 4), (5, 6), last])
}

test "a raise leaves the allowance and the held edges as they were" {
  var estimator = after([(1, 9), (2, 3), (3, 4)], budget: 3, watch_list: [1], allowance: 1)
  estimator.raise_budget(4)
  send(edit estimator, [(5, 6), (7, 8), (10, 11), (2, 4)])
  expect is_close(estimator.triangles.estimate(), 10.0 / 3.0)
  expect is_close(estimator.wedges.estimate(), 13.0 / 3.0)

  send(edit estimator, [(1, 12)])
  expect estimator.allowance == 1 and estimator.watched[1].degree == 2
  expect estimator.edges_held() == 1 and estimator.held_degree(9) == 1
  expect sampled(estimator).has((1, 9))
}

test "a lower budget is refused, and neither it nor the same one changes anything" {
  var estimator = after([(1, 2), (2, 3)], budget: 5)
  before = copy estimator
  expect before.sampled_edges().size == 2 and before.wedges.estimate() == 1.0

  expect estimator.raise_budget(each(4, 1, 0, Int.min_value())) fails :lower
  expect estimator.budget == 5
  expect_same_contents(estimator, before)

  estimator.raise_budget(5)
  expect estimator.budget == 5
  expect_same_contents(estimator, before)

  estimator.raise_budget(8)
  expect estimator.raise_budget(7) fails :lower
  expect estimator.budget == 8
}

test "the budget can be raised to the largest number" {
  var estimator = after([(1, 2), (2, 3)], budget: 2)
  estimator.raise_budget(Int.max_value())
  expect estimator.add(2, 1, drop_new) fails :repeated_edge

  send(edit estimator, [(3, 1), (3, 4)])
  expect estimator.triangles.estimate() == 1.0 and estimator.wedges.estimate() == 5.0
  expect estimator.clustering() == 0.6 and estimator.is_exact()
}

// Two of these six edges are kept, so each had one chance in 3, and the pair had one in 15.
fn after_losses() -> Estimator<Int> {
  after([(1, 2), (1, 3), (10, 11), (12, 13), (14, 15), (16, 17)], budget: 2, watch_list: [1])
}

test "after edges are lost, a raise keeps the next ones until the sample is full" {
  var estimator = after_losses()
  estimator.raise_budget(4)
  expect estimator.budget == 4 and not estimator.is_exact()
  expect_same_contents(estimator, after_losses())

  send(edit estimator, [(4, 5), (6, 7)])
  expect sampled(estimator) == Set.of([(1, 2), (1, 3), (4, 5), (6, 7)])

  // The ninth edge has four chances in nine.
  (draw, last) = each((0.44, (8, 9)), (0.45, (6, 7)))
  estimator.add(8, 9, draw)
  expect sampled(estimator) == Set.of([(1, 2), (1, 3), (4, 5), last])
}

test "a side is scaled by the chance that it had, whether it came before the raise or after" {
  (edges, scale): (List<(Int, Int)>, F64) = each(
    ([(2, 3)], 15.0),
    ([(1, 4), (2, 4)], 3.0),
    ([(1, 4), (5, 1), (4, 5)], 1.0),
    ([(1, 4), (5, 1), (8, 9), (4, 5)], 9.0 / 7.0),  // 8-9 had two chances in nine to evict a side.
  )

  var estimator = after_losses()
  estimator.raise_budget(4)
  send(edit estimator, edges)
  expect estimator.triangles.found == 1 and is_close(estimator.triangles.estimate(), scale)
  expect is_close(estimator.watched[1].triangles.estimate(), scale)
}

test "held edges use the room from a late raise" {
  edges = [(2, 3), (4, 5), (6, 7), (8, 9), (10, 11), (12, 13), (14, 15), (16, 17)]
  var estimator = after(edges, budget: 4, watch_list: [1], allowance: 2)
  estimator.raise_budget(6)
  send(edit estimator, [(1, 2), (1, 3)])
  expect sampled(estimator) == Set.of([(2, 3), (4, 5), (6, 7), (8, 9), (1, 2), (1, 3)])
  expect estimator.edges_held() == 2
  expect estimator.triangles.found == 1 and estimator.triangles.estimate() == 2.0
  expect estimator.wedges.found == 3 and estimator.wedges.estimate() == 5.0
}

test "the clustering ratios follow the estimates after a late raise" {
  edges = [(1, 2), (1, 3), (10, 11), (10, 12), (1, 5)]
  var estimator = after(edges, budget: 2, watch_list: [1, 10])
  estimator.raise_budget(3)
  send(edit estimator, [(1, 4), (2, 4)])
  expect is_close(estimator.triangles.estimate(), 2.5)
  expect is_close(estimator.wedges.estimate(), 13.5)
  expect estimator.clustering() is some(overall) and is_close(overall, 5.0 / 9.0)
  expect estimator.watched[1].clustering() is some(ratio) and is_close(ratio, 5.0 / 12.0)
  expect estimator.watched[10].clustering() == 0.0
  expect estimator.mean_watched_clustering() is some(mean) and is_close(mean, 5.0 / 24.0)
}

test "once an edge is lost, a budget that would promise exact counts is refused" {
  var estimator = after_losses()
  expect estimator.raise_budget(each(5, 6, 7, Int.max_value())) fails :ahead_of_stream
  expect estimator.budget == 2
  expect_same_contents(estimator, after_losses())
}

test "a raise is refused from the first lost edge until the stream has passed the new budget" {
  var estimator = after([(1, 2), (3, 4)], budget: 2)
  for node in 5..7 {
    estimator.add(node, -node, each(evict_first, drop_new))
    expect estimator.raise_budget(3) fails :ahead_of_stream
    expect estimator.raise_budget(2) succeeds
  }

  send(edit estimator, [(7, 8)])
  expect estimator.raise_budget(3) succeeds
}
