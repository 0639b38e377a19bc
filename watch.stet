// The counts that are kept for each node on the watch list.

import ./count { Count, closed_share, increased, is_capped_ratio }
import ./reservoir { Scale, pairs }

pub data NodeStats {
  // How many edges touch the node. This is always exact, since it doesn't depend on the sample.
  degree: Int = 0,

  // The triangles that have the node as a corner.
  triangles: Count = Count.zero(),
}

// How often two of the node's neighbors are linked themselves. It's none until the node has two.
pub fn NodeStats.clustering(self) -> F64? {
  claim (result is none) == (@degree < 2)
  claim if result is some(ratio) { 0.0 <= ratio <= 1.0 }
  claim if result is some(ratio) {
    is_capped_ratio(ratio, @triangles.estimate(), pairs(@degree))
  }

  if @degree < 2 { return none }
  closed_share(@triangles.estimate(), F64(@degree) * F64(@degree - 1) / 2.0)
}

// Records an edge at one of its ends, which is a corner of every triangle that the edge closed.
pub fn record_end<Node: Key + Copy + Owned>(
  edit watched: Map<Node, NodeStats>,
  end: Node,
  closed: Size,
  scale: Scale,
) {
  claim every node: Node { watched.has(node) == (old watched).has(node) }
  claim every node: Node {
    node == end or identical(watched.get(node), (old watched).get(node))
  }

  claim if (old watched).get(end) is some(before) {
    watched[end].degree == before.degree + 1
      and watched[end].triangles.grew_from(before.triangles, closed, scale)
  }

  edit stats = watched.get(end) else return
  stats.degree += 1
  stats.triangles = increased(stats.triangles, closed, scale)
}

// Records each of the triangles that an edge closed at its third corner.
pub fn record_corners<Node: Key + Copy + Owned>(
  edit watched: Map<Node, NodeStats>,
  corners: [Node],
  scale: Scale,
) {
  proved require corners.all_distinct(corner => corner)
  claim has_recorded(watched, old watched, corners, scale)

  for at, corner in corners {
    invariant has_recorded(watched, old watched, corners[..at], scale)

    if edit watched.get(corner) is some(stats) {
      stats.triangles = increased(stats.triangles, 1, scale)
    }
  }
}

// Each watched corner has gained one triangle, and nothing else has changed.
pub spec fn has_recorded<Node: Key + Copy + Owned>(
  watched: Map<Node, NodeStats>,
  earlier: Map<Node, NodeStats>,
  corners: [Node],
  scale: F64,
) -> Bool {
  every node: Node {
    if earlier.get(node) is some(before) and corners.has(node) {
      watched.get(node) is some(after)
        and after.degree == before.degree
        and after.triangles.grew_from(before.triangles, 1, scale)
    } else {
      identical(watched.get(node), earlier.get(node))
    }
  }
}
