fn sample_of(pairs: [(Int, Int)]) -> Sample<Int> {
  require pairs.all(((a, b)) => a != b)
  require Set.of(pairs.map(((a, b)) => (min(a, b), max(a, b)))).size == pairs.size

  var sample = Sample<Int>.new()
  for (a, b) in pairs { sample.push(Edge { a, b }) }
  sample
}

test "an edge is found from either end" {
  sample = sample_of([(1, 2), (2, 3)])
  expect sample.has(1, 2) and sample.has(2, 1)
  expect not sample.has(1, 3) and not sample.has(7, 1)
}

test "an evicted edge is gone, and so is a node that has no other" {
  var sample = sample_of([(1, 2), (2, 3)])
  sample.replace(0, Edge { a: 3, b: 4 })
  expect sample.has(4, 3) and sample.has(2, 3)
  expect not sample.has(1, 2) and not sample.has(2, 1)
  expect sample.neighbors.keys().sorted() == [2, 3, 4]
}

test "common neighbors are the same from either end" {
  sample = sample_of([(1, 3), (4, 1), (1, 5), (3, 2), (2, 4)])
  expect sample.common_neighbors(1, 2).sorted() == [3, 4]
  expect sample.common_neighbors(2, 1).sorted() == [3, 4]
  expect sample.common_neighbors(1, 9).is_empty()
}
