// Edges, and the definitions that claims use to talk about a list of them. The definitions are
// slow and plain, and the running code shares none of them.

// An undirected edge. Its ends are in no particular order.
pub data Edge<Node: Key + Copy + Owned> { a: Node, b: Node }

pub spec fn Edge.joins(self, a: Node, b: Node) -> Bool {
  (@a == a and @b == b) or (@a == b and @b == a)
}

pub spec fn Edge.touches(self, node: Node) -> Bool { @a == node or @b == node }

pub spec fn Edge.other_end(self, node: Node) -> Node {
  if @a == node { @b } else { @a }
}

pub spec fn links<Node: Key + Copy + Owned>(edges: [Edge<Node>], a: Node, b: Node) -> Bool {
  any edge in edges { edge.joins(a, b) }
}

// There are no self-loops, and no two edges join the same nodes.
pub spec fn is_simple<Node: Key + Copy + Owned>(edges: [Edge<Node>]) -> Bool {
  (every edge in edges { edge.a != edge.b }) and every i in 0..edges.size {
    every j in 0..i { not edges[j].joins(edges[i].a, edges[i].b) }
  }
}

pub spec fn is_part_of<Node: Key + Copy + Owned>(kept: [Edge<Node>], all: [Edge<Node>]) -> Bool {
  every edge in kept { all.has(edge) }
}

pub spec fn degree_of<Node: Key + Copy + Owned>(edges: [Edge<Node>], node: Node) -> Int {
  edges.count(edge => edge.touches(node))
}

// Each of a node's first `number` edges is among those that are kept.
pub spec fn has_first_edges<Node: Key + Copy + Owned>(
  kept: [Edge<Node>],
  all: [Edge<Node>],
  node: Node,
  number: Int,
) -> Bool {
  opaque
  every at, edge in all {
    if edge.touches(node) and degree_of(all[..at], node) < number { kept.has(edge) }
  }
}

// A node uses one of its allowance for each of its edges, until there's none left.
pub spec fn allowance_used<Node: Key + Copy + Owned>(
  edges: [Edge<Node>],
  nodes: [Node],
  allowance: Int,
) -> Int {
  claim result <= allowance * nodes.size

  nodes.sum(node => min(degree_of(edges, node), allowance))
}

// How many of a's edges lead to a neighbor of b.
pub spec fn two_step_paths<Node: Key + Copy + Owned>(edges: [Edge<Node>], a: Node, b: Node) -> Int {
  edges.count(edge => edge.touches(a) and links(edges, b, edge.other_end(a)))
}

// Each triangle is counted once, at the last of its three edges.
pub spec fn triangles_in<Node: Key + Copy + Owned>(edges: [Edge<Node>]) -> Int {
  last = edges.last() else return 0
  earlier = edges[..edges.size - 1]
  triangles_in(earlier) + two_step_paths(earlier, last.a, last.b)
}

// The triangles that have a node as a corner.
pub spec fn triangles_at<Node: Key + Copy + Owned>(edges: [Edge<Node>], node: Node) -> Int {
  last = edges.last() else return 0
  earlier = edges[..edges.size - 1]
  triangles_at(earlier, node) + closed_at(earlier, last.a, last.b, node)
}

// Of the triangles that a new edge between a and b would close, how many have a node as a corner.
pub spec fn closed_at<Node: Key + Copy + Owned>(
  edges: [Edge<Node>],
  a: Node,
  b: Node,
  node: Node,
) -> Int {
  if node == a or node == b { return two_step_paths(edges, a, b) }
  Int(links(edges, a, node) and links(edges, b, node))
}

// Each wedge is counted once, at the later of its two edges.
pub spec fn wedges_in<Node: Key + Copy + Owned>(edges: [Edge<Node>]) -> Int {
  last = edges.last() else return 0
  earlier = edges[..edges.size - 1]
  wedges_in(earlier) + degree_of(earlier, last.a) + degree_of(earlier, last.b)
}

// Counting some of a node's neighbors is the same as counting the edges that lead to them.
pub proof fn one_edge_per_neighbor<Node: Key + Copy + Owned>(
  edges: [Edge<Node>],
  node: Node,
  others: [Node],
) {
  require is_simple(edges), others.all_distinct(other => other)
  require every other in others { links(edges, node, other) }
  claim others.size == edges.count(edge => edge.touches(node) and others.has(edge.other_end(node)))

  spec chosen = edges.filter(edge => edge.touches(node) and others.has(edge.other_end(node)))
  spec ends = chosen.map(edge => edge.other_end(node))
  pigeonhole(chosen, edge => edge.other_end(node), others)
  pigeonhole(others, other => other, ends)
}

// An evicted edge's link is really gone, since no other edge repeats it.
pub proof fn links_after_replacing<Node: Key + Copy + Owned>(
  edges: [Edge<Node>],
  at: Int,
  edge: Edge<Node>,
) {
  require is_simple(edges), 0 <= at < edges.size
  claim every a: Node {
    every b: Node {
      links(edges.with_item_at(at, edge), a, b)
        == (edge.joins(a, b) or (links(edges, a, b) and not edges[at].joins(a, b)))
    }
  }
}

// Each common neighbor of a and b is the middle of just one path between them.
pub proof fn one_path_per_corner<Node: Key + Copy + Owned>(
  edges: [Edge<Node>],
  a: Node,
  b: Node,
  corners: [Node],
) {
  require is_simple(edges), corners.all_distinct(node => node)
  require every node: Node {
    corners.has(node) == (links(edges, a, node) and links(edges, b, node))
  }

  claim corners.size == two_step_paths(edges, a, b)

  one_edge_per_neighbor(edges, a, corners)
}

// A new edge makes no more wedges or triangles with some of the edges than with all of them.
pub proof fn part_has_no_more<Node: Key + Copy + Owned>(
  kept: [Edge<Node>],
  all: [Edge<Node>],
  a: Node,
  b: Node,
) {
  require is_simple(kept), is_part_of(kept, all)

  claim degree_of(kept, a) <= degree_of(all, a) and degree_of(kept, b) <= degree_of(all, b)
  claim two_step_paths(kept, a, b) <= two_step_paths(all, a, b)
  claim every node: Node { closed_at(kept, a, b, node) <= closed_at(all, a, b, node) }

  pigeonhole(
    kept.filter(edge => edge.touches(a)),
    edge => edge,
    all.filter(edge => edge.touches(a)),
  )
  pigeonhole(
    kept.filter(edge => edge.touches(b)),
    edge => edge,
    all.filter(edge => edge.touches(b)),
  )
  pigeonhole(
    kept.filter(edge => edge.touches(a) and links(kept, b, edge.other_end(a))),
    edge => edge,
    all.filter(edge => edge.touches(a) and links(all, b, edge.other_end(a))),
  )
}

// A node's first edges are still kept after one more arrives, if it's kept or isn't one of them.
pub proof fn first_edges_after<Node: Key + Copy + Owned>(
  before: [Edge<Node>],
  after: [Edge<Node>],
  all: [Edge<Node>],
  edge: Edge<Node>,
  number: Int,
) {
  require is_part_of(before, after)
  claim every node: Node {
    is_first = edge.touches(node) and degree_of(all, node) < number
    if has_first_edges(before, all, node, number) and (after.has(edge) or not is_first) {
      has_first_edges(after, all + [edge], node, number)
    }
  }
}

// A new edge gives no allowance back, and uses some if one of its ends has any left.
pub proof fn allowance_used_after<Node: Key + Copy + Owned>(
  edges: [Edge<Node>],
  edge: Edge<Node>,
  nodes: [Node],
  allowance: Int,
) {
  spec uses_some = any node in nodes { edge.touches(node) and degree_of(edges, node) < allowance }
  claim allowance_used(edges + [edge], nodes, allowance)
    >= allowance_used(edges, nodes, allowance) + Int(uses_some)

  if nodes.size > 0 {
    allowance_used_after(edges, edge, nodes[..nodes.size - 1], allowance)
  }
}

// A sample that has some of the edges, or all of them, still does after one more arrives.
pub proof fn kept_after<Node: Key + Copy + Owned>(
  before: [Edge<Node>],
  after: [Edge<Node>],
  all: [Edge<Node>],
  edge: Edge<Node>,
) {
  require is_part_of(before, all), is_part_of(after, before + [edge])
  claim is_part_of(after, all + [edge])
  claim if is_permutation(before, all) and is_permutation(after, before + [edge]) {
    is_permutation(after, all + [edge])
  }
}

// A new edge makes the same wedges and triangles with some edges, whatever order they're in.
pub proof fn order_is_ignored<Node: Key + Copy + Owned>(
  kept: [Edge<Node>],
  all: [Edge<Node>],
  a: Node,
  b: Node,
) {
  claim if is_permutation(kept, all) {
    degree_of(kept, a) == degree_of(all, a)
      and degree_of(kept, b) == degree_of(all, b)
      and two_step_paths(kept, a, b) == two_step_paths(all, a, b)
      and every node: Node { closed_at(kept, a, b, node) == closed_at(all, a, b, node) }
  }

  if is_permutation(kept, all) {
    prove every x: Node {
      every y: Node { links(kept, x, y) == links(all, x, y) }
    }
  }
}
