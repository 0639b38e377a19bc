import ../tests/network { Network }

test "a ring streams the edges that it lists, and has the counts that it says" {
  reach = each(1..=3)
  ring = Ring { nodes: 3 * reach + each(1, 4), reach }
  var streamed = Network { nodes: ring.nodes }
  ring.stream((a, b) => streamed.edges.push((a, b)))
  expect streamed.edges.sorted() == ring.edges().sorted()
  expect streamed.edges.size == ring.edge_count() and streamed.triangles() == ring.triangle_count()
}
