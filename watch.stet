// The counts that are kept for each node on the watch list.

import ./count { Count, ScaledFinds, capped_ratio, has_gained, is_capped_ratio, with_finds }
import ./reservoir { pairs }

pub data NodeStats {
  // How many edges touch the node. This is always exact, since it doesn't depend on the sample.
  degree: Int = 0,

  // The triangles that have the node as a corner.
  triangles: Count = Count.zero(),
}

// How often two of the node's neighbors are linked themselves. It's none until the node has two.
pub fn NodeStats.clustering(self) -> F64? {
  claim (result is none) == (@degree < 2)
  claim if result is some(ratio) { 0.0 <= ratio <= 1.0 }
  claim if result is some(ratio) {
    is_capped_ratio(ratio, @triangles.estimate(), pairs(@degree))
  }

  if @degree < 2 { return none }
  capped_ratio(@triangles.estimate(), @neighbor_pairs())
}

fn NodeStats.neighbor_pairs(self) -> F64 {
  require @degree >= 2

  claim result == pairs(@degree)
  claim result >= 1.0 and result.is_finite()

  F64(@degree) * F64(@degree - 1) / 2.0
}

// The mean clustering of those nodes that have two neighbors, or none if none has.
pub fn mean_clustering(nodes: [NodeStats]) -> F64? {
  claim (result is none) == (counted_in_mean(nodes) == 0)
  claim if result is some(mean) { 0.0 <= mean <= 1.0 }
  claim if result is some(mean) {
    is_capped_ratio(mean, uncapped_total(nodes), F64(counted_in_mean(nodes)))
  }

  var total = 0.0, counted = 0
  for at, stats in nodes {
    invariant total >= 0.0 and total == uncapped_total(nodes[..at])
    invariant counted == counted_in_mean(nodes[..at])

    if stats.degree < 2 { continue }

    // This mustn't be capped, since the few that are far over 1 make up for the many that are 0.
    total += stats.triangles.estimate() / stats.neighbor_pairs()
    counted += 1
  }

  capped_ratio(total, F64(counted))
}

pub spec fn counted_in_mean(nodes: [NodeStats]) -> Int { nodes.count(stats => stats.degree >= 2) }

// The sum of each node's estimate of triangles over its pairs of neighbors, if it has any.
pub spec fn uncapped_total(nodes: [NodeStats]) -> F64 {
  last = nodes.last() else return 0.0
  earlier = uncapped_total(nodes[..nodes.size - 1])
  if last.degree < 2 { earlier } else { earlier + last.triangles.estimate() / pairs(last.degree) }
}

// Whether a node is watched, and its next edge is among the first `allowance`.
pub fn is_under_allowance<Node: Key + Copy + Owned>(
  watched: Map<Node, NodeStats>,
  node: Node,
  allowance: Int,
) -> Bool {
  // The first test only saves a lookup.
  allowance > 0 and watched.get(node) is some(stats) and stats.degree < allowance
}

// Records an edge at one of its ends, which is a corner of every triangle that the edge closed.
pub fn record_end<Node: Key + Copy + Owned>(
  edit watched: Map<Node, NodeStats>,
  end: Node,
  closed: ScaledFinds,
) {
  proved require closed.finds.none_is_negative()
  claim every node: Node { watched.has(node) == (old watched).has(node) }
  claim watched.keys() == (old watched).keys()
  claim every node: Node {
    node == end or identical(watched.get(node), (old watched).get(node))
  }

  claim if (old watched).get(end) is some(before) {
    watched[end].degree == before.degree + 1
      and has_gained(watched[end].triangles, before.triangles, closed.finds, closed.scales)
  }

  edit stats = watched.get(end) else return
  stats.degree += 1
  stats.triangles = with_finds(stats.triangles, closed)
}

// Each node once, at the place where it's first listed.
pub spec fn without_repeats<Node: Key + Copy + Owned>(nodes: [Node]) -> [Node] {
  last = nodes.last() else return []
  earlier = without_repeats(nodes[..nodes.size - 1])
  if earlier.has(last) { earlier } else { earlier + [last] }
}
