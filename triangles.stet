// Estimates triangle counts and clustering in a network that's too large to store, from one pass
// over its edges and a sample of a fixed size.
//
// The method is TRIÈST-IMPR, by De Stefani, Epasto, Riondato and Upfal (KDD 2016).

pub module

// A panic would lose a stream that can only be read once. An importer's release checks this again
// in generic code, without our claims, so a guard there has to follow from types and `require`s.
must only panic explicitly

import ./count { Finds, has_gained, is_capped_ratio, transitivity, with_finds }
import ./finds { closed_in, triangles_closed, wedges_made }
import ./graph {
  closed_at, degree_of, is_part_of, links, triangles_at, triangles_in, two_step_paths, wedges_in,
}
import ./reservoir { Draw, choose_slot, scales_after }
import ./sample { Sample }
import ./watch { record_corners, record_end }

// The most edges that the sample may hold. It's at least 2, since it takes two to find a triangle.
// To check a number from outside, call `Budget.of(number)`.
pub type Budget = reservoir.Budget

pub type Count = count.Count
pub type NodeStats = watch.NodeStats
pub type Edge<Node: Key + Copy + Owned> = graph.Edge<Node>

// Why an edge wasn't added.
pub type Refusal = self_loop | bad_random | repeated_edge

pub Refusal is Shown {
  fn text(self) -> LogLine {
    match self {
      :self_loop => "an edge can't join a node to itself"
      :bad_random => "the random number has to be at least 0 and less than 1"
      :repeated_edge => "the edge has already been added"
    }
  }
}

// The estimates for one stream. A Node is whatever identifies a node, such as an Int or a Text.
pub type Estimator<Node: Key + Copy + Owned> {
  pub readonly budget: Budget,

  // How many edges have been accepted, whether or not they were kept.
  pub readonly edges_seen: Size = 0,

  pub readonly triangles: Count = Count.zero(),

  // A wedge is a pair of edges that share a node, or in other words two neighbors of one node.
  pub readonly wedges: Count = Count.zero(),

  // Each node on the watch list, in the list's order.
  pub readonly watched: Map<Node, NodeStats>,

  sample: Sample<Node>,

  // Every edge that has been accepted. It's only for the claims, and takes no memory.
  stream: ProofOnly<List<Edge<Node>>>,
}
  // The sample fills its budget, and never exceeds it.
  claim @sample.edges.size == min(@edges_seen, @budget)

  // While every edge fits, every edge is kept, and all the counts are exact.
  claim if @edges_seen <= @budget { @sample.edges == @stream }
  claim if @edges_seen <= @budget + 1 { @triangles.is_exactly(triangles_in(@stream)) }
  claim if @edges_seen <= @budget + 1 { @wedges.is_exactly(wedges_in(@stream)) }
  claim if @edges_seen <= @budget + 1 {
    every node: Node {
      if @watched.get(node) is some(stats) {
        stats.triangles.is_exactly(triangles_at(@stream, node))
      }
    }
  }

  // A watched node's degree stays exact after that too.
  claim every node: Node {
    if @watched.get(node) is some(stats) { stats.degree == degree_of(@stream, node) }
  }

  // Nothing is ever found that isn't there, and a network without triangles isn't said to have any.
  claim is_part_of(@sample.edges, @stream)
  claim @triangles.found <= triangles_in(@stream)
  claim @wedges.found <= wedges_in(@stream)
  claim every node: Node {
    if @watched.get(node) is some(stats) { stats.triangles.found <= triangles_at(@stream, node) }
  }

  claim if triangles_in(@stream) == 0 { @triangles.is_exactly(0) }

// The watch list can't be added to later, since a node's earlier edges would be gone by then.
pub fn Estimator.new(budget: Budget, watch_list: [Node] = []) -> Estimator<Node> {
  claim result.budget == budget and result.edges_seen == 0
  claim every node: Node { result.watched.has(node) == watch_list.has(node) }

  var watched = Map<Node, NodeStats>()
  for node in watch_list { watched[node] = NodeStats {} }
  Estimator { budget, watched, sample: Sample.new(), stream: proof_only([]) }
}

// Counts what the undirected edge between a and b adds to the network, and then decides whether to
// keep it. Each edge should be added once, with a fresh random number that's uniform in
// 0 <= random < 1. A repeat is only noticed while its first copy is in the sample.
pub fn Estimator.add(edit self, a: Node, b: Node, random: F64) fails Refusal {
  claim fails == (a == b or not (0.0 <= random < 1.0) or links(old @sample.edges, a, b))
  claim if fails { identical(self, old self) } else { @edges_seen == old @edges_seen + 1 }
  claim if succeeds { @stream == old @stream + [Edge { a, b }] }
  claim @budget == old @budget
  claim every node: Node { @watched.has(node) == (old @watched).has(node) }

  // A refusal names the first of the edge's faults.
  claim if a == b {
    fails :self_loop
  } else if not (0.0 <= random < 1.0) {
    fails :bad_random
  } else {
    succeeds or fails :repeated_edge
  }

  // Whatever the random number is, the edge counts every triangle that it closes in the sample as
  // that was when it arrived.
  claim if succeeds {
    @triangles.found == old @triangles.found + two_step_paths(old @sample.edges, a, b)
  }

  claim every node: Node {
    if succeeds and (old @watched).get(node) is some(before) {
      @watched[node].triangles.found
        == before.triangles.found + closed_at(old @sample.edges, a, b, node)
    }
  }

  // Each of those stands for as many as it takes to make up for the chance that its ordinary sides
  // were kept.
  spec fair_scales = scales_after(old @edges_seen, old @budget)
  claim if succeeds {
    has_gained(@triangles, old @triangles, closed_in(old @sample, a, b, a), fair_scales)
  }

  claim every node: Node {
    if succeeds and (old @watched).get(node) is some(before) {
      at_node = closed_in(old @sample, a, b, node)
      has_gained(@watched[node].triangles, before.triangles, at_node, fair_scales)
    }
  }

  // The edge makes a wedge with each sampled edge at either end, and only that one had to be kept.
  claim if succeeds {
    made = Finds {
      certain: degree_of((old @sample).held(), a) + degree_of((old @sample).held(), b),
      one_ordinary: degree_of((old @sample).ordinary(), a) + degree_of((old @sample).ordinary(), b),
    }

    has_gained(@wedges, old @wedges, made, fair_scales)
  }

  // The edge takes the slot that its random number chooses, if any, and no other slot changes.
  claim if succeeds {
    before = old @sample.edges
    @sample.edges == match choose_slot(old @edges_seen, @budget, random) {
      some(slot) if slot < before.size => before.with_item_at(slot, Edge { a, b })
      some(_) => before + [Edge { a, b }]
      none => before
    }
  }

  // No estimate ever goes down.
  claim @triangles.estimate() >= (old @triangles).estimate()
  claim @wedges.estimate() >= (old @wedges).estimate()
  claim every node: Node {
    if (old @watched).get(node) is some(before) {
      @watched[node].triangles.estimate() >= before.triangles.estimate()
    }
  }

  if a == b { fail :self_loop }
  draw = Draw.of(random) else fail :bad_random
  if @sample.has(a, b) { fail :repeated_edge }

  proof graph.part_has_no_more(@sample.edges, @stream, a, b)
  corners = @sample.common_neighbors(a, b)
  closed = triangles_closed(@sample, a, b, corners)
  scales = scales_after(@edges_seen, @budget)
  @triangles = with_finds(@triangles, closed, scales)
  record_end(edit @watched, a, closed, scales)
  record_end(edit @watched, b, closed, scales)
  record_corners(edit @watched, @sample, a, b, corners, scales)

  // Leaving the other nodes alone is the same as adding no triangles to them.
  prove every same: Count { has_gained(same, same, Finds {}, scales) }

  // Wedges come from the sample too, since an exact count would need every node's degree.
  @wedges = with_finds(@wedges, wedges_made(@sample, a, b), scales)

  // This comes after the counting, since it may evict a side of one of those triangles.
  if choose_slot(@edges_seen, @budget, draw) is some(slot) {
    edge = Edge { a, b }
    if slot < @sample.edges.size { @sample.replace(slot, edge) } else { @sample.push(edge) }
  }

  @edges_seen += 1
  @stream = proof_only(@stream + [Edge { a, b }])
}

// How often two neighbors of a node are linked themselves, over the whole network. This is also
// called transitivity. It's none until a wedge has been found.
pub fn Estimator.clustering(self) -> F64? {
  claim (result is none) == (@wedges.found == 0)
  claim if result is some(ratio) { 0.0 <= ratio <= 1.0 }
  claim if result is some(ratio) {
    is_capped_ratio(ratio, 3.0 * @triangles.estimate(), @wedges.estimate())
  }

  transitivity(@triangles, @wedges)
}

// Whether every count is sure to be exact. That lasts for one edge more than the budget, since an
// edge is counted before anything is dropped for it.
pub fn Estimator.is_exact(self) -> Bool {
  claim result == (@edges_seen <= @budget + 1)

  @edges_seen - 1 <= @budget
}

// The edges that are in the sample now, in no particular order.
pub fn Estimator.sampled_edges(self) -> [Edge<Node>] {
  claim result == @sample.edges and result.size == min(@edges_seen, @budget)

  @sample.edges
}
