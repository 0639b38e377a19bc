// Nodes 1 and 2 have four common neighbors. Both edges to 3 are held, one each to 4 and 5, and
// neither to 6.
fn partly_held() -> Sampler<Int> {
  var sampler = Sampler<Int>.new(budget: 9)
  for (a, b) in [(1, 3), (3, 2), (4, 1), (2, 5)] { sampler.offer(a, b, must_hold: true, draw: 0.0) }
  for (a, b) in [(2, 4), (1, 5), (1, 6), (2, 6), (1, 7)] {
    sampler.offer(a, b, must_hold: false, draw: 0.0)
  }

  sampler
}

test "triangles are grouped by how many of their sides are ordinary" {
  sampler = partly_held()
  expect triangles_closed(sampler, 1, 2, sampler.sample.common_neighbors(1, 2)).finds
    == Finds { certain: 1, one_ordinary: 2, two_ordinary: 1 }
  expect triangle_through(sampler, 1, 2, 3).finds == Finds { certain: 1 }
  expect triangle_through(sampler, 1, 2, each(4, 5)).finds == Finds { one_ordinary: 1 }
  expect triangle_through(sampler, 1, 2, 6).finds == Finds { two_ordinary: 1 }
}

test "a wedge is certain if its earlier side is held" {
  expect wedges_made(partly_held(), 1, 2).finds == Finds { certain: 4, one_ordinary: 5 }
}
