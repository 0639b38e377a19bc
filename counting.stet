// Adds what an arriving edge finds in the sample to the counts.

import ./count { Count, has_gained, with_finds }
import ./finds { closed_in, made_in, triangle_through, triangles_closed, wedges_made }
import ./graph { degree_of, links }
import ./sampler { Sampler }
import ./watch { NodeStats, record_end }

// Counts the triangles that an edge between a and b closes, overall and at each watched corner. It
// also adds the edge to its ends' degrees.
pub inline fn count_triangles<Node: Key + Copy + Owned>(
  edit overall: Count,
  edit watched: Map<Node, NodeStats>,
  sampler: Sampler<Node>,
  a: Node,
  b: Node,
) {
  proved require a != b
  spec scales = sampler.uniform_scales()
  claim has_gained(overall, old overall, closed_in(sampler.sample, a, b, a), scales)
  claim watched.keys() == (old watched).keys()
  claim every node: Node { watched.has(node) == (old watched).has(node) }
  claim every node: Node {
    if (old watched).get(node) is some(before) {
      at_node = closed_in(sampler.sample, a, b, node)
      watched[node].degree == before.degree + Int(node == a or node == b)
        and has_gained(watched[node].triangles, before.triangles, at_node, scales)
    }
  }

  proof count.no_finds_need_no_scales()
  corners = sampler.sample.common_neighbors(a, b)
  closed = triangles_closed(sampler, a, b, corners)
  overall = with_finds(overall, closed)
  record_end(edit watched, a, closed)
  record_end(edit watched, b, closed)
  record_corners(edit watched, sampler, a, b, corners)
}

pub inline fn count_wedges<Node: Key + Copy + Owned>(
  edit wedges: Count,
  sampler: Sampler<Node>,
  a: Node,
  b: Node,
) {
  spec kept = sampler.sample.edges
  claim wedges.found == old wedges.found + degree_of(kept, a) + degree_of(kept, b)
  claim has_gained(wedges, old wedges, made_in(sampler.sample, a, b), sampler.uniform_scales())

  proof count.no_finds_need_no_scales()
  wedges = with_finds(wedges, wedges_made(sampler, a, b))
}

// Gives each triangle to its third corner, if that node is watched.
inline fn record_corners<Node: Key + Copy + Owned>(
  edit watched: Map<Node, NodeStats>,
  sampler: Sampler<Node>,
  a: Node,
  b: Node,
  corners: [Node],
) {
  proved require corners.all_distinct(corner => corner)
  proved require every corner in corners {
    links(sampler.sample.edges, a, corner) and links(sampler.sample.edges, b, corner)
  }

  claim has_recorded(watched, old watched, sampler, a, b, corners)
  claim watched.keys() == (old watched).keys()

  proof count.no_finds_need_no_scales()
  for at, corner in corners {
    invariant has_recorded(watched, old watched, sampler, a, b, corners[..at])
    invariant watched.keys() == (old watched).keys()

    if edit watched.get(corner) is some(stats) {
      stats.triangles = with_finds(stats.triangles, triangle_through(sampler, a, b, corner))
    }
  }
}

// Each watched corner has gained its triangle, and nothing else has changed.
spec fn has_recorded<Node: Key + Copy + Owned>(
  watched: Map<Node, NodeStats>,
  earlier: Map<Node, NodeStats>,
  sampler: Sampler<Node>,
  a: Node,
  b: Node,
  corners: [Node],
) -> Bool {
  scales = sampler.uniform_scales()
  every node: Node {
    if earlier.get(node) is some(before) and corners.has(node) {
      closed = closed_in(sampler.sample, a, b, node)
      watched.get(node) is some(after)
        and after.degree == before.degree
        and has_gained(after.triangles, before.triangles, closed, scales)
    } else {
      identical(watched.get(node), earlier.get(node))
    }
  }
}
