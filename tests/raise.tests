// Worked examples of raising the budget, whose answers were found by hand.

import triangles { BadBudget, Estimator }
import ./network { is_close }

// Once a small sample is full, this drops an ordinary edge.
const drop_new = 0.99

fn send(edit estimator: Estimator<Int>, edges: [(Int, Int)]) {
  for (a, b) in edges { estimator.add(a, b, drop_new) }
}

fn sampled(estimator: Estimator<Int>) -> Set<(Int, Int)> {
  Set.of(estimator.sampled_edges().map(edge => (edge.a, edge.b)))
}

// Everything that a user can read, apart from the budget.
fn expect_same_contents(after: Estimator<Int>, before: Estimator<Int>) {
  expect after.sampled_edges() == before.sampled_edges() and after.edges_seen == before.edges_seen
  expect after.triangles == before.triangles and after.wedges == before.wedges
  expect after.watched == before.watched and after.is_exact() == before.is_exact()
  expect after.allowance == before.allowance and after.edges_held() == before.edges_held()
}

test "a raise makes room for more edges, and keeps those that are there" {
  var estimator = Estimator<Int>.new(budget: 3, watch_list: [1])
  send(edit estimator, [(1, 2), (1, 3), (1, 4)])
  var not_raised = copy estimator
  estimator.raise_budget(5)
  expect estimator.budget == 5 and sampled(estimator) == Set.of([(1, 2), (1, 3), (1, 4)])
  expect_same_contents(estimator, not_raised)

  send(edit estimator, [(2, 3), (2, 4), (3, 4)])
  expect estimator.triangles.estimate() == 4.0 and estimator.wedges.estimate() == 12.0
  expect estimator.watched[1].triangles.estimate() == 3.0 and estimator.is_exact()
  expect sampled(estimator) == Set.of([(1, 2), (1, 3), (1, 4), (2, 3), (2, 4)])

  send(edit not_raised, [(2, 3), (2, 4), (3, 4)])
  expect is_close(not_raised.triangles.estimate(), 19.0 / 3.0)
}

test "a raise before the first edge is like starting with that budget" {
  var estimator = Estimator<Int>.new(budget: 2, watch_list: [1])
  estimator.raise_budget(4)
  send(edit estimator, [(1, 2), (1, 3), (4, 5), (6, 7), (8, 9), (10, 11), (2, 3)])
  expect is_close(estimator.triangles.estimate(), 2.5)
  expect is_close(estimator.watched[1].triangles.estimate(), 2.5)
  expect is_close(estimator.wedges.estimate(), 4.0)
}

test "after two raises, edges are kept and evicted under the last budget" {
  var estimator = Estimator<Int>.new(budget: 2)
  send(edit estimator, [(1, 2), (3, 4)])
  estimator.raise_budget(3)
  send(edit estimator, [(5, 6)])
  estimator.raise_budget(4)
  send(edit estimator, [(7, 8)])
  expect sampled(estimator) == Set.of([(1, 2), (3, 4), (5, 6), (7, 8)])

  (draw, last) = each((0.79, (9, 10)), (0.8, (7, 8)))
  estimator.add(9, 10, draw)
  expect sampled(estimator) == Set.of([(1, 2), (3, 4), (5, 6), last])
}

test "a raise leaves the allowance and the held edges as they were" {
  var estimator = Estimator<Int>.with_allowance(budget: 3, watch_list: [1], allowance: 1)
  send(edit estimator, [(1, 9), (2, 3), (3, 4)])
  estimator.raise_budget(4)
  send(edit estimator, [(5, 6), (7, 8), (10, 11), (2, 4)])
  expect is_close(estimator.triangles.estimate(), 10.0 / 3.0)
  expect is_close(estimator.wedges.estimate(), 13.0 / 3.0)

  send(edit estimator, [(1, 12)])
  expect estimator.allowance == 1 and estimator.watched[1].degree == 2
  expect estimator.edges_held() == 1 and estimator.held_degree(9) == 1
  expect sampled(estimator).has((1, 9))
}

test "a lower budget is refused, and neither it nor the same one changes anything" {
  var estimator = Estimator<Int>.new(budget: 5)
  send(edit estimator, [(1, 2), (2, 3)])
  before = copy estimator
  expect before.sampled_edges().size == 2 and before.wedges.estimate() == 1.0

  expect estimator.raise_budget(each(4, 1, 0, Int.min_value())) fails :lower
  expect estimator.budget == 5
  expect_same_contents(estimator, before)

  estimator.raise_budget(5)
  expect estimator.budget == 5
  expect_same_contents(estimator, before)

  estimator.raise_budget(8)
  expect estimator.raise_budget(7) fails :lower
  expect estimator.budget == 8
}

expect "{BadBudget.lower}" == "the budget can't be lowered"

test "the budget can be raised to the largest number" {
  var estimator = Estimator<Int>.new(budget: 2)
  send(edit estimator, [(1, 2), (2, 3)])
  estimator.raise_budget(Int.max_value())
  expect estimator.add(2, 1, drop_new) fails :repeated_edge

  send(edit estimator, [(3, 1), (3, 4)])
  expect estimator.triangles.estimate() == 1.0 and estimator.wedges.estimate() == 5.0
  expect estimator.clustering() == 0.6 and estimator.is_exact()
}
