// The triangles and wedges that an arriving edge makes with the sample. A held side is certain to
// be there and an ordinary one isn't, so they're grouped by how many earlier sides are ordinary.

import ./count { Finds, ScaledFinds }
import ./graph { closed_at, degree_of, links }
import ./periods { Tally }
import ./reservoir { Scales }
import ./sample { Sample }
import ./sampler { Sampler }

// Most edges of a long stream find nothing, and then the scales aren't worth working out.
const nothing = ScaledFinds { finds: Finds {}, scales: Scales { one_edge: 1.0, two_edges: 1.0 } }

// The triangles that an edge between a and b closes, given all of their third corners.
pub inline fn triangles_closed<Node: Key + Copy + Owned>(
  sampler: Sampler<Node>,
  a: Node,
  b: Node,
  corners: [Node],
) -> ScaledFinds {
  spec sample = sampler.sample
  proved require corners.all_distinct(corner => corner)
  proved require every node: Node {
    corners.has(node) == (links(sample.edges, a, node) and links(sample.edges, b, node))
  }

  claim result.finds == closed_in(sample, a, b, a) and result.finds.none_is_negative()
  claim is_usual_until_late_raise(result, sampler)

  proof {
    held = corners.filter(corner => held_sides(sample, a, b, corner) == 2)
    ordinary = corners.filter(corner => held_sides(sample, a, b, corner) == 0)
    graph.one_path_per_corner(sample.edges, a, b, corners)
    graph.one_path_per_corner(sample.held(), a, b, held)
    graph.one_path_per_corner(sample.ordinary(), a, b, ordinary)
  }

  sort_triangles(sampler, a, b, corners)
}

// The one triangle that an edge between a and b closes at a third corner.
pub inline fn triangle_through<Node: Key + Copy + Owned>(
  sampler: Sampler<Node>,
  a: Node,
  b: Node,
  corner: Node,
) -> ScaledFinds {
  proved require links(sampler.sample.edges, a, corner) and links(sampler.sample.edges, b, corner)
  claim result.finds == closed_in(sampler.sample, a, b, corner)
  claim is_usual_until_late_raise(result, sampler)

  sort_triangles(sampler, a, b, [corner])
}

// Sorts the triangles at some third corners by which of their sides are held, and scales them.
inline fn sort_triangles<Node: Key + Copy + Owned>(
  sampler: Sampler<Node>,
  a: Node,
  b: Node,
  corners: [Node],
) -> ScaledFinds {
  claim result.finds.certain == with_held_sides(2, sampler.sample, a, b, corners)
  claim result.finds.one_ordinary == with_held_sides(1, sampler.sample, a, b, corners)
  claim result.finds.two_ordinary == with_held_sides(0, sampler.sample, a, b, corners)
  claim is_usual_until_late_raise(result, sampler)

  if corners.is_empty() { return nothing }
  sample = sampler.sample
  periods = sampler.periods
  usual = sampler.usual_scales()

  // This only saves visiting the corners.
  if sample.held_count == 0 and not periods.has_late_raise() {
    return ScaledFinds { finds: Finds { two_ordinary: corners.size }, scales: usual }
  }

  var certain = 0, by_one = Tally {}, by_two = Tally {}
  for at, corner in corners {
    invariant certain == with_held_sides(2, sample, a, b, corners[..at])
    invariant by_one.count == with_held_sides(1, sample, a, b, corners[..at])
    invariant by_two.count == with_held_sides(0, sample, a, b, corners[..at])

    match (sample.holds(a, corner), sample.holds(b, corner)) {
      (true, true) => certain += 1
      (true, false) => by_one.add(1, periods.likelihood(b, corner))
      (false, true) => by_one.add(1, periods.likelihood(a, corner))
      (false, false) => by_two.add(1, periods.likelihood_of_both(a, b, corner))
    }
  }

  ScaledFinds {
    finds: Finds { certain, one_ordinary: by_one.count, two_ordinary: by_two.count },
    scales: periods.triangle_scales(by_one, by_two, usual),
  }
}

// An edge makes a wedge with each sampled edge at either of its ends. Wedges come from the sample,
// as triangles do, since an exact count would need every node's degree.
pub inline fn wedges_made<Node: Key + Copy + Owned>(
  sampler: Sampler<Node>,
  a: Node,
  b: Node,
) -> ScaledFinds {
  claim result.finds == made_in(sampler.sample, a, b) and result.finds.none_is_negative()
  claim result.finds.certain + result.finds.one_ordinary
    == degree_of(sampler.sample.edges, a) + degree_of(sampler.sample.edges, b)
  claim is_usual_until_late_raise(result, sampler)

  sample = sampler.sample
  all = sample.degree(a) + sample.degree(b)
  if all == 0 { return nothing }

  certain = sample.held_degree(a) + sample.held_degree(b)
  one_ordinary = all - certain
  ScaledFinds {
    finds: Finds { certain, one_ordinary },
    scales: sampler.periods.wedge_scales(a, b, one_ordinary, sampler.usual_scales()),
  }
}

// Until a late raise, whatever is found has the reservoir's scales.
pub spec fn is_usual_until_late_raise<Node: Key + Copy + Owned>(
  found: ScaledFinds,
  sampler: Sampler<Node>,
) -> Bool {
  if sampler.uniform_scales() is some(usual) {
    found.finds == Finds {} or identical(found.scales, usual)
  } else {
    true
  }
}

spec fn held_sides<Node: Key + Copy + Owned>(
  sample: Sample<Node>,
  a: Node,
  b: Node,
  corner: Node,
) -> Int {
  Int(links(sample.held(), a, corner)) + Int(links(sample.held(), b, corner))
}

// How many of the corners have that number of held edges to a and b.
spec fn with_held_sides<Node: Key + Copy + Owned>(
  number: Int,
  sample: Sample<Node>,
  a: Node,
  b: Node,
  corners: [Node],
) -> Int {
  corners.count(corner => held_sides(sample, a, b, corner) == number)
}

// The triangles that an edge between a and b would close in the sample, with a node as a corner.
pub spec fn closed_in<Node: Key + Copy + Owned>(
  sample: Sample<Node>,
  a: Node,
  b: Node,
  node: Node,
) -> Finds {
  certain = closed_at(sample.held(), a, b, node)
  two_ordinary = closed_at(sample.ordinary(), a, b, node)
  one_ordinary = closed_at(sample.edges, a, b, node) - certain - two_ordinary
  Finds { certain, one_ordinary, two_ordinary }
}

// The wedges that an edge between a and b would make in the sample.
pub spec fn made_in<Node: Key + Copy + Owned>(sample: Sample<Node>, a: Node, b: Node) -> Finds {
  Finds {
    certain: degree_of(sample.held(), a) + degree_of(sample.held(), b),
    one_ordinary: degree_of(sample.ordinary(), a) + degree_of(sample.ordinary(), b),
  }
}
