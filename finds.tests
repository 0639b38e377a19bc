import ./graph { Edge }

// Nodes 1 and 2 have four common neighbors. Both edges to 3 are held, one each to 4 and 5, and
// neither to 6.
fn partly_held() -> Sample<Int> {
  var sample = Sample<Int>.new()
  for (a, b) in [(1, 3), (3, 2), (4, 1), (2, 5)] { _ = sample.put_held(0, Edge { a, b }) }
  for place, (a, b) in [(2, 4), (1, 5), (1, 6), (2, 6), (1, 7)] {
    _ = sample.put_ordinary(place, Edge { a, b })
  }

  sample
}

test "triangles are grouped by how many of their sides are ordinary" {
  sample = partly_held()
  expect triangles_closed(sample, 1, 2, sample.common_neighbors(1, 2))
    == Finds { certain: 1, one_ordinary: 2, two_ordinary: 1 }
  expect triangle_through(sample, 1, 2, 3) == Finds { certain: 1 }
  expect triangle_through(sample, 1, 2, each(4, 5)) == Finds { one_ordinary: 1 }
  expect triangle_through(sample, 1, 2, 6) == Finds { two_ordinary: 1 }
}

test "a wedge is certain if its earlier side is held" {
  expect wedges_made(partly_held(), 1, 2) == Finds { certain: 4, one_ordinary: 5 }
}
