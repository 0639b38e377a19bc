fn sample_of(pairs: [(Int, Int)]) -> Sample<Int> {
  require pairs.all(((a, b)) => a != b)
  require Set.of(pairs.map(((a, b)) => (min(a, b), max(a, b)))).size == pairs.size

  var sample = Sample<Int>.new()
  for (a, b) in pairs { sample.push(Edge { a, b }) }
  sample
}

test "an edge is found from either end" {
  sample = sample_of([(1, 2), (2, 3)])
  expect sample.has(1, 2) and sample.has(2, 1)
  expect not sample.has(1, 3) and not sample.has(7, 1)
}

test "an evicted edge is gone, and so is a node that has no other" {
  var sample = sample_of([(1, 2), (2, 3)])
  expect sample.replace(0, Edge { a: 3, b: 4 }) == Edge { a: 1, b: 2 }
  expect sample.has(4, 3) and sample.has(2, 3)
  expect not sample.has(1, 2) and not sample.has(2, 1)
  expect sample.neighbors.keys().sorted() == [2, 3, 4]
}

test "common neighbors are the same from either end" {
  sample = sample_of([(1, 3), (4, 1), (1, 5), (3, 2), (2, 4)])
  expect sample.common_neighbors(1, 2).sorted() == [3, 4]
  expect sample.common_neighbors(2, 1).sorted() == [3, 4]
  expect sample.common_neighbors(1, 9).is_empty()
}

test "a held edge moves ahead of the ordinary ones, and is still in the sample" {
  var sample = sample_of([(1, 2), (2, 3), (3, 4), (4, 5)])
  sample.hold(2)
  sample.hold(3)
  expect sample.edges.map(edge => edge.a) == [3, 4, 1, 2] and sample.held_count == 2
  expect sample.holds(3, 4) and sample.holds(4, 3) and sample.has(3, 4)
  expect not sample.holds(2, 3) and not sample.holds(7, 3)
  expect [2, 3, 4].map(node => sample.held_degree(node)) == [0, 1, 2]
  expect sample.degree(3) == 2
}

test "places don't count held edges, and a put returns the edge that it evicts" {
  var sample = sample_of([(1, 2)])
  expect sample.put_held(1, Edge { a: 3, b: 4 }) is none
  expect sample.put_ordinary(1, Edge { a: 5, b: 6 }) is none
  expect sample.put_ordinary(0, Edge { a: 7, b: 8 }) == Edge { a: 1, b: 2 }
  expect sample.put_held(1, Edge { a: 9, b: 10 }) == Edge { a: 5, b: 6 }
}
