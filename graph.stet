// Edges, and the definitions that claims use to talk about a list of them. The definitions are
// slow and plain, and the running code shares none of them.

// An undirected edge. Its ends are in no particular order.
pub data Edge<Node: Key + Copy + Owned> { a: Node, b: Node }

pub spec fn Edge.joins(self, a: Node, b: Node) -> Bool {
  (@a == a and @b == b) or (@a == b and @b == a)
}

pub spec fn links<Node: Key + Copy + Owned>(edges: [Edge<Node>], a: Node, b: Node) -> Bool {
  any edge in edges { edge.joins(a, b) }
}

// There are no self-loops, and no two edges join the same nodes.
pub spec fn is_simple<Node: Key + Copy + Owned>(edges: [Edge<Node>]) -> Bool {
  (every edge in edges { edge.a != edge.b }) and every i in 0..edges.size {
    every j in 0..i { not edges[j].joins(edges[i].a, edges[i].b) }
  }
}

pub proof fn links_after_replacing<Node: Key + Copy + Owned>(
  edges: [Edge<Node>],
  slot: Int,
  edge: Edge<Node>,
) {
  require is_simple(edges), 0 <= slot < edges.size
  claim every a: Node {
    every b: Node {
      links(edges.with_item_at(slot, edge), a, b)
        == (edge.joins(a, b) or (links(edges, a, b) and not edges[slot].joins(a, b)))
    }
  }
}
