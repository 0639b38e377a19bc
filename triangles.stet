// Estimates triangle counts and clustering in a network that's too large to store, from one pass
// over its edges and a sample of a fixed size.
//
// The method is TRIÈST-IMPR, by De Stefani, Epasto, Riondato and Upfal (KDD 2016).

pub module

part promises

// A panic would lose a stream that can only be read once. An importer's release checks this again
// in generic code, without our claims, so a guard there has to follow from types and `require`s.
must only panic explicitly

import ./count { has_gained, is_capped_ratio, transitivity }
import ./counting { count_triangles, count_wedges }
import ./finds { closed_in, made_in }
import ./graph {
  allowance_used, closed_at, degree_of, has_first_edges, is_part_of, links, triangles_at,
  triangles_in, two_step_paths, wedges_in,
}
import ./reservoir { Draw }
import ./sampler { Sampler }
import ./watch {
  counted_in_mean, is_under_allowance, mean_clustering, uncapped_total, without_repeats,
}

// The most edges that the sample may hold. It's at least 2, since it takes two to find a triangle.
// To check a number from outside, call `Budget.of(number)`.
pub type Budget = reservoir.Budget

pub type Count = count.Count
pub type NodeStats = watch.NodeStats
pub type Edge<Node: Key + Copy + Owned> = graph.Edge<Node>

// Why an edge wasn't added.
pub type Refusal = self_loop | bad_random | repeated_edge

pub Refusal is Shown {
  fn text(self) -> LogLine {
    match self {
      :self_loop => "an edge can't join a node to itself"
      :bad_random => "the random number has to be at least 0 and less than 1"
      :repeated_edge => "the edge has already been added"
    }
  }
}

// Why an estimator wasn't made. It's too large if the watched nodes could use more than the budget
// less 2, since it takes two ordinary edges to find a triangle that has no held side.
pub type BadAllowance = negative | too_large

pub BadAllowance is Shown {
  fn text(self) -> LogLine {
    match self {
      :negative => "the allowance can't be negative"
      :too_large =>
        "the allowances of all the watched nodes can't add up to more than the budget less 2"
    }
  }
}

// Why a budget wasn't raised. Counts are promised to be exact for the first budget + 1 edges, so
// once an edge has been dropped or evicted, the stream has to be longer than that already.
pub type BadBudget = lower | ahead_of_stream

pub BadBudget is Shown {
  fn text(self) -> LogLine {
    match self {
      :lower => "the budget can't be lowered"
      :ahead_of_stream =>
        "an edge has been lost, so the new budget can't be more than the edges so far less 2"
    }
  }
}

// The estimates for one stream. A Node is whatever identifies a node, such as an Int or a Text.
pub type Estimator<Node: Key + Copy + Owned> {
  pub readonly budget: Budget,

  // How many of each watched node's first edges are held, so that they never leave the sample.
  pub readonly allowance: Int = 0,

  // How many edges have been accepted, whether or not they were kept.
  pub readonly edges_seen: Size = 0,

  pub readonly triangles: Count = Count.zero(),

  // A wedge is a pair of edges that share a node, or in other words two neighbors of one node.
  pub readonly wedges: Count = Count.zero(),

  // Each node on the watch list, in the list's order.
  pub readonly watched: Map<Node, NodeStats>,

  sampler: Sampler<Node>,

  // Every edge that has been accepted. It's only for the claims, and takes no memory.
  stream: ProofOnly<List<Edge<Node>>>,
}
  // Callers read these two as fields, so they're repeated from the sampler.
  claim @budget == @sampler.budget and @edges_seen == @sampler.edges_seen
  claim if @sampler.periods.has_late_raise() { @edges_seen > @budget + 1 }

  // A watched node's first edges, up to the allowance, are held however long the stream is.
  claim every node: Node {
    if @watched.has(node) {
      has_first_edges(@sampler.sample.held(), @stream, node, @allowance)
    }
  }

  // No more are held than the allowances that have been used, so two places are always left.
  claim @sampler.sample.held_count <= allowance_used(@stream, @watched.keys(), @allowance)
  claim @allowance >= 0 and @allowance * @watched.size <= @budget - 2

  // While every edge fits, every edge is kept, and all the counts are exact.
  claim if @edges_seen <= @budget { is_permutation(@sampler.sample.edges, @stream) }
  claim if @edges_seen <= @budget + 1 { @triangles.is_exactly(triangles_in(@stream)) }
  claim if @edges_seen <= @budget + 1 { @wedges.is_exactly(wedges_in(@stream)) }
  claim if @edges_seen <= @budget + 1 {
    every node: Node {
      if @watched.get(node) is some(stats) {
        stats.triangles.is_exactly(triangles_at(@stream, node))
      }
    }
  }

  // A watched node's degree stays exact after that too.
  claim every node: Node {
    if @watched.get(node) is some(stats) { stats.degree == degree_of(@stream, node) }
  }

  // Nothing is ever found that isn't there, and a network without triangles isn't said to have any.
  claim is_part_of(@sampler.sample.edges, @stream)
  claim @triangles.found <= triangles_in(@stream)
  claim @wedges.found <= wedges_in(@stream)
  claim every node: Node {
    if @watched.get(node) is some(stats) { stats.triangles.found <= triangles_at(@stream, node) }
  }

  claim if triangles_in(@stream) == 0 { @triangles.is_exactly(0) }

// The watch list can't be added to later, since a node's earlier edges would be gone by then.
pub fn Estimator.new(budget: Budget, watch_list: [Node] = []) -> Estimator<Node> {
  claim result.budget == budget and result.allowance == 0 and result.edges_seen == 0
  claim every node: Node { result.watched.has(node) == watch_list.has(node) }
  claim result.watched.keys() == without_repeats(watch_list)

  var watched = Map<Node, NodeStats>()
  for at, node in watch_list {
    invariant watched.keys() == without_repeats(watch_list[..at])

    watched[node] = NodeStats {}
  }

  Estimator { budget, watched, sampler: Sampler.new(budget), stream: proof_only([]) }
}

// Makes an estimator that spends part of its budget on holding each watched node's first edges.
pub fn Estimator.with_allowance(
  budget: Budget,
  watch_list: [Node],
  allowance: Int,
) -> Estimator<Node> fails BadAllowance {
  claim if allowance < 0 {
    fails :negative
  } else if allowance * without_repeats(watch_list).size > budget - 2 {
    fails :too_large
  } else {
    succeeds
      and result.budget == budget
      and result.allowance == allowance
      and result.edges_seen == 0
  }

  claim if succeeds { result.watched.keys() == without_repeats(watch_list) }

  if allowance < 0 { fail :negative }
  var estimator = Estimator<Node>.new(budget, watch_list)
  most_held = allowance.checked_mul(estimator.watched.size) else fail :too_large
  if most_held > budget - 2 { fail :too_large }
  estimator.allowance = allowance
  estimator
}

// Counts what the undirected edge between a and b adds to the network, and then decides whether to
// keep it. Each edge should be added once, with a fresh random number that's uniform in
// 0 <= random < 1. A repeat is only noticed while its first copy is in the sample.
pub fn Estimator.add(edit self, a: Node, b: Node, random: F64) fails Refusal {
  // A refusal names the first of the edge's faults, and changes nothing.
  claim if a == b {
    fails :self_loop
  } else if not (0.0 <= random < 1.0) {
    fails :bad_random
  } else if links(old @sampler.sample.edges, a, b) {
    fails :repeated_edge
  } else {
    succeeds
  }

  claim if fails { identical(self, old self) } else { @has_accepted(old self, a, b) }
  claim if succeeds { @has_counted(old self, a, b) }
  claim @has_no_lower_estimate(old self)

  // After a late raise, the scales also depend on when each side arrived, which is only tested.
  claim if succeeds and not @sampler.periods.has_late_raise() { @has_scaled(old self, a, b) }

  spec is_held = (old self).has_allowance_left(a) or (old self).has_allowance_left(b)
  claim if succeeds {
    @sampler.has_sampled(old @sampler, Edge { a, b }, is_held, random)
  }

  if a == b { fail :self_loop }
  draw = Draw.of(random) else fail :bad_random
  if @sampler.sample.has(a, b) { fail :repeated_edge }

  // The order matters. Counting adds to the degrees, and sampling may evict a triangle's side.
  must_hold = @must_hold(a, b)
  count_triangles(edit @triangles, edit @watched, @sampler, a, b)
  count_wedges(edit @wedges, @sampler, a, b)
  @sampler.offer(a, b, must_hold, draw)
  @edges_seen = @sampler.edges_seen
  @stream = proof_only(@stream + [Edge { a, b }])

  proof {
    before = old @sampler.sample
    after = @sampler.sample
    edge = Edge { a, b }
    graph.part_has_no_more(before.edges, old @stream, a, b)
    graph.order_is_ignored(before.edges, old @stream, a, b)
    graph.kept_after(before.edges, after.edges, old @stream, edge)
    graph.first_edges_after(before.held(), after.held(), old @stream, edge, @allowance)
  }
}

// An arriving edge is held if one of its ends is watched and has allowance left.
inline fn Estimator.must_hold(self, a: Node, b: Node) -> Bool {
  claim result == (@has_allowance_left(a) or @has_allowance_left(b))

  spec held_after = @sampler.sample.held_count + Int(result)
  claim held_after <= allowance_used(@stream + [Edge { a, b }], @watched.keys(), @allowance)
  claim held_after <= @budget - 2

  proof graph.allowance_used_after(@stream, Edge { a, b }, @watched.keys(), @allowance)
  is_under_allowance(@watched, a, @allowance) or is_under_allowance(@watched, b, @allowance)
}

// Lets the sample grow to a new budget. The room takes no memory until it's used.
pub fn Estimator.raise_budget(edit self, budget: Int) fails BadBudget {
  spec is_late = budget > old @budget and old @sampler.sample.edges.size < old @edges_seen
  claim if budget < old @budget {
    fails :lower
  } else if is_late and old @edges_seen <= budget + 1 {
    fails :ahead_of_stream
  } else {
    succeeds and @budget == budget
  }

  claim if fails or budget == old @budget { identical(self, old self) }

  // No count, degree or edge changes, and nor does the watch list or the allowance.
  claim identical(self, Estimator { ..old self, budget: @budget, sampler: @sampler })
  claim identical(@sampler.sample, old @sampler.sample)
  claim if not is_late { identical(@sampler.periods, old @sampler.periods) }

  if budget < @budget { fail :lower }
  if budget == @budget { return }
  if @sampler.has_lost_an_edge() and @edges_seen - 1 <= budget { fail :ahead_of_stream }

  @sampler.raise_budget(budget)
  @budget = budget
}

// How often two neighbors of a node are linked themselves, over the whole network. This is also
// called transitivity. It's none until a wedge has been found.
pub fn Estimator.clustering(self) -> F64? {
  claim (result is none) == (@wedges.found == 0)
  claim if result is some(ratio) { 0.0 <= ratio <= 1.0 }
  claim if result is some(ratio) {
    is_capped_ratio(ratio, 3.0 * @triangles.estimate(), @wedges.estimate())
  }

  transitivity(@triangles, @wedges)
}

// The mean clustering of the watched nodes that have at least two neighbors, or none if none has.
// Only the mean is capped at 1. An average of the nodes' own ratios can be far too low, since each
// of those is capped.
pub fn Estimator.mean_watched_clustering(self) -> F64? {
  spec nodes = @watched.values()
  claim (result is none) == every stats in nodes { stats.degree < 2 }
  claim if result is some(mean) { 0.0 <= mean <= 1.0 }
  claim if result is some(mean) {
    is_capped_ratio(mean, uncapped_total(nodes), F64(counted_in_mean(nodes)))
  }

  mean_clustering(@watched.values())
}

// Whether every count is sure to be exact. That lasts for one edge more than the budget, since an
// edge is counted before anything is dropped for it.
pub fn Estimator.is_exact(self) -> Bool {
  claim result == (@edges_seen <= @budget + 1)

  @edges_seen - 1 <= @budget
}

// How many of the sampled edges are held. One between two watched nodes counts once.
pub fn Estimator.edges_held(self) -> Size {
  claim result == @sampler.sample.held().size

  @sampler.sample.held_count
}

// How many of a node's edges are held. That includes any that were held for their other end, so it
// can be more than the allowance.
pub fn Estimator.held_degree(self, node: Node) -> Size {
  claim result == degree_of(@sampler.sample.held(), node)

  @sampler.sample.held_degree(node)
}

// The edges that are in the sample now, held or not, in no particular order.
pub fn Estimator.sampled_edges(self) -> [Edge<Node>] {
  claim result == @sampler.sample.edges and result.size <= @budget
  claim if not @sampler.periods.has_late_raise() { result.size == min(@edges_seen, @budget) }

  @sampler.sample.edges
}
