// The triangles and wedges that an arriving edge makes with the sample. A held side is certain to
// be there and an ordinary one isn't, so they're grouped by how many earlier sides are ordinary.

import ./count { Finds }
import ./graph { closed_at, degree_of, links }
import ./sample { Sample }

// The triangles that an edge between a and b closes, given all of their third corners.
pub inline fn triangles_closed<Node: Key + Copy + Owned>(
  sample: Sample<Node>,
  a: Node,
  b: Node,
  corners: [Node],
) -> Finds {
  proved require corners.all_distinct(corner => corner)
  proved require every node: Node {
    corners.has(node) == (links(sample.edges, a, node) and links(sample.edges, b, node))
  }

  claim result == closed_in(sample, a, b, a) and result.none_is_negative()

  proof graph.one_path_per_corner(sample.edges, a, b, corners)
  prove if sample.held_count == 0 { sample.ordinary() == sample.edges }
  if sample.held_count == 0 { return Finds { two_ordinary: corners.size } }

  spec held =
    corners.filter(node => links(sample.held(), a, node) and links(sample.held(), b, node))
  spec ordinary =
    corners.filter(node => not (links(sample.held(), a, node) or links(sample.held(), b, node)))
  proof graph.one_path_per_corner(sample.held(), a, b, held)
  proof graph.one_path_per_corner(sample.ordinary(), a, b, ordinary)
  Finds {
    certain: corners.count(corner => sample.holds(a, corner) and sample.holds(b, corner)),
    one_ordinary: corners.count(corner => sample.holds(a, corner) != sample.holds(b, corner)),
    two_ordinary: corners.count(corner => not (sample.holds(a, corner) or sample.holds(b, corner))),
  }
}

// The one triangle that an edge between a and b closes at a third corner.
pub fn triangle_through<Node: Key + Copy + Owned>(
  sample: Sample<Node>,
  a: Node,
  b: Node,
  corner: Node,
) -> Finds {
  proved require links(sample.edges, a, corner) and links(sample.edges, b, corner)
  claim result == closed_in(sample, a, b, corner)

  match (sample.holds(a, corner), sample.holds(b, corner)) {
    (true, true) => Finds { certain: 1 }
    (true, false) | (false, true) => Finds { one_ordinary: 1 }
    (false, false) => Finds { two_ordinary: 1 }
  }
}

// An edge makes a wedge with each sampled edge at either of its ends.
pub fn wedges_made<Node: Key + Copy + Owned>(sample: Sample<Node>, a: Node, b: Node) -> Finds {
  claim result.certain == degree_of(sample.held(), a) + degree_of(sample.held(), b)
  claim result.one_ordinary == degree_of(sample.ordinary(), a) + degree_of(sample.ordinary(), b)
  claim result.two_ordinary == 0 and result.none_is_negative()
  claim result.certain + result.one_ordinary
    == degree_of(sample.edges, a) + degree_of(sample.edges, b)

  certain = sample.held_degree(a) + sample.held_degree(b)
  Finds { certain, one_ordinary: sample.degree(a) + sample.degree(b) - certain }
}

// The triangles that an edge between a and b would close in the sample, with a node as a corner.
pub spec fn closed_in<Node: Key + Copy + Owned>(
  sample: Sample<Node>,
  a: Node,
  b: Node,
  node: Node,
) -> Finds {
  certain = closed_at(sample.held(), a, b, node)
  two_ordinary = closed_at(sample.ordinary(), a, b, node)
  one_ordinary = closed_at(sample.edges, a, b, node) - certain - two_ordinary
  Finds { certain, one_ordinary, two_ordinary }
}
