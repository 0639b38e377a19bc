// The counts that are kept for each node on the watch list.

import ./count { Count, closed_share, increased }
import ./reservoir { Scale }

pub data NodeStats {
  // How many edges touch the node. This is always exact, since it doesn't depend on the sample.
  degree: Int = 0,

  // The triangles that have the node as a corner.
  triangles: Count = Count.zero(),
}

// How often two of the node's neighbors are linked themselves. It's none until the node has two.
pub fn NodeStats.clustering(self) -> F64? {
  claim (result is none) == (@degree < 2)
  claim if result is some(ratio) { 0.0 <= ratio <= 1.0 }

  if @degree < 2 { return none }
  closed_share(@triangles.estimate(), F64(@degree) * F64(@degree - 1) / 2.0)
}

// Records an edge at one of its ends, which is a corner of every triangle that the edge closed.
pub fn record_end<Node: Key + Copy + Owned>(
  edit watched: Map<Node, NodeStats>,
  end: Node,
  closed: Size,
  scale: Scale,
) {
  edit stats = watched.get(end) else return
  stats.degree += 1
  stats.triangles = increased(stats.triangles, closed, scale)
}

// Records each of the triangles that an edge closed at its third corner.
pub fn record_corners<Node: Key + Copy + Owned>(
  edit watched: Map<Node, NodeStats>,
  corners: [Node],
  scale: Scale,
) {
  for corner in corners {
    if edit watched.get(corner) is some(stats) {
      stats.triangles = increased(stats.triangles, 1, scale)
    }
  }
}
