// Gives each triangle that an edge closes to its third corner, if that node is watched.

import ./count { has_gained, with_finds }
import ./finds { closed_in, triangle_through }
import ./graph { links }
import ./sampler { Sampler }
import ./watch { NodeStats }

pub inline fn record_corners<Node: Key + Copy + Owned>(
  edit watched: Map<Node, NodeStats>,
  sampler: Sampler<Node>,
  a: Node,
  b: Node,
  corners: [Node],
) {
  proved require corners.all_distinct(corner => corner)
  proved require every corner in corners {
    links(sampler.sample.edges, a, corner) and links(sampler.sample.edges, b, corner)
  }

  claim has_recorded(watched, old watched, sampler, a, b, corners)
  claim watched.keys() == (old watched).keys()

  proof count.no_finds_need_no_scales()
  for at, corner in corners {
    invariant has_recorded(watched, old watched, sampler, a, b, corners[..at])
    invariant watched.keys() == (old watched).keys()

    if edit watched.get(corner) is some(stats) {
      stats.triangles = with_finds(stats.triangles, triangle_through(sampler, a, b, corner))
    }
  }
}

// Each watched corner has gained its triangle, and nothing else has changed.
pub spec fn has_recorded<Node: Key + Copy + Owned>(
  watched: Map<Node, NodeStats>,
  earlier: Map<Node, NodeStats>,
  sampler: Sampler<Node>,
  a: Node,
  b: Node,
  corners: [Node],
) -> Bool {
  scales = sampler.uniform_scales()
  every node: Node {
    if earlier.get(node) is some(before) and corners.has(node) {
      closed = closed_in(sampler.sample, a, b, node)
      watched.get(node) is some(after)
        and after.degree == before.degree
        and has_gained(after.triangles, before.triangles, closed, scales)
    } else {
      identical(watched.get(node), earlier.get(node))
    }
  }
}
