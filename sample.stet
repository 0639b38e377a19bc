// The edges that have been kept, with an index from each node to its neighbors.
//
// The held edges come first in the list, and never leave. The ordinary ones follow, in the order of
// their places. Only this module turns a place into a position in the whole list, which is `at`.

import ./graph { Edge, degree_of, is_part_of, is_simple, links, two_step_paths }

type Neighbors<Node: Key + Copy + Owned> = Map<Node, Set<Node>>

pub type Sample<Node: Key + Copy + Owned> {
  pub readonly edges: List<Edge<Node>>,
  pub readonly held_count: Size = 0,
  neighbors: Neighbors<Node>,
  held_neighbors: Neighbors<Node>,
  evictions_since_trim: Size = 0,
}
  claim is_simple(@edges)
  claim @held_count <= @edges.size
  claim is_index_of(@neighbors, @edges)
  claim is_index_of(@held_neighbors, @edges[..@held_count])

  // A node is forgotten with its last edge, or memory would grow with the stream.
  claim none_is_empty(@neighbors)

pub spec fn Sample.held(self) -> [Edge<Node>] { @edges[..@held_count] }

pub spec fn Sample.ordinary(self) -> [Edge<Node>] { @edges[@held_count..] }

pub fn Sample.new() -> Sample<Node> {
  claim result.edges.size == 0

  Sample { edges: [], neighbors: Map(), held_neighbors: Map() }
}

pub fn Sample.has(self, a: Node, b: Node) -> Bool {
  claim result == links(@edges, a, b)

  @neighbors.get(a) is some(others) and others.has(b)
}

pub fn Sample.holds(self, a: Node, b: Node) -> Bool {
  claim result == links(@held(), a, b)

  @held_neighbors.get(a) is some(others) and others.has(b)
}

// How many of the sampled edges touch a node.
pub fn Sample.degree(self, node: Node) -> Size {
  claim result == degree_of(@edges, node)

  count_neighbors(@neighbors, node, proof_only(@edges))
}

// How many of the held edges touch a node.
pub fn Sample.held_degree(self, node: Node) -> Size {
  claim result == degree_of(@held(), node)

  if @held_count == 0 { return 0 }
  count_neighbors(@held_neighbors, node, proof_only(@held()))
}

// The nodes that are linked to both a and b. Each is the third corner of a triangle that an edge
// between a and b would close.
pub fn Sample.common_neighbors(self, a: Node, b: Node) -> List<Node> {
  claim result.all_distinct(node => node)
  claim every node: Node {
    result.has(node) == (links(@edges, a, node) and links(@edges, b, node))
  }

  claim result.size == two_step_paths(@edges, a, b) by {
    graph.one_path_per_corner(@edges, a, b, result)
  }

  of_a = @neighbors.get(a) else return []
  of_b = @neighbors.get(b) else return []

  // Going through the smaller set keeps a hub's edges cheap.
  if of_a.size <= of_b.size { in_both(of_a, of_b) } else { in_both(of_b, of_a) }
}

// Puts an edge in a place, and returns the one that it evicts, unless the place was free.
pub fn Sample.put_ordinary(edit self, place: Size, take edge: Edge<Node>) -> Edge<Node>? {
  proved require place <= @ordinary().size
  proved require edge.a != edge.b and not links(@edges, edge.a, edge.b)
  claim @held() == (old self).held() and @held_count == old @held_count

  spec before = (old self).ordinary()
  claim result == before.get(place)
  claim @ordinary()
    == if place < before.size { before.with_item_at(place, old edge) } else { before + [old edge] }
  claim if place == before.size { @edges == old @edges + [old edge] }
  claim is_part_of(@edges, old @edges + [old edge])

  at = @held_count + place
  if at < @edges.size { return @replace(at, edge) }
  @push(edge)
  none
}

// The same, and then holds it.
pub fn Sample.put_held(edit self, place: Size, take edge: Edge<Node>) -> Edge<Node>? {
  proved require place <= @ordinary().size
  proved require edge.a != edge.b and not links(@edges, edge.a, edge.b)
  claim @held() == (old self).held() + [old edge]

  spec before = (old self).ordinary()
  claim result == before.get(place)
  spec survivors = if place < before.size { before.without(place) } else { before }
  claim is_permutation(@ordinary(), survivors)
  claim if place == before.size { is_permutation(@edges, old @edges + [old edge]) }
  claim is_part_of(@edges, old @edges + [old edge])

  evicted = @put_ordinary(place, edge)

  at = @held_count + place
  prove at < @edges.size  // So this never panics, which an importer's release can't see.
  if at >= @edges.size { panic("the edge has just been put in that place") }
  @hold(at)
  evicted
}

// Puts an edge after all the others.
fn Sample.push(edit self, take edge: Edge<Node>) {
  proved require edge.a != edge.b and not links(@edges, edge.a, edge.b)
  claim @edges == old @edges + [old edge] and @held_count == old @held_count

  list(edit @neighbors, edge.a, edge.b)
  list(edit @neighbors, edge.b, edge.a)
  @edges.push(edge)
}

// Evicts and returns an ordinary edge, and puts another where it was.
fn Sample.replace(edit self, at: Size, take edge: Edge<Node>) -> Edge<Node> {
  require at < @edges.size
  proved require at >= @held_count
  proved require edge.a != edge.b and not links(@edges, edge.a, edge.b)
  claim @edges == (old @edges).with_item_at(at, old edge) and @held_count == old @held_count
  claim result == (old @edges)[at]

  // Trims are a sample's worth of evictions apart. Fewer would hold on to memory, and more would
  // slow every eviction down.
  claim if old @evictions_since_trim < @edges.size {
    trim never called and @evictions_since_trim == old @evictions_since_trim + 1
  } else {
    trim called and @evictions_since_trim == 0
  }

  // It's safe to unlist the evicted edge, since no other edge joins the same nodes.
  proof graph.links_after_replacing(@edges, at, edge)
  unlist(edit @neighbors, @edges[at].a, @edges[at].b)
  unlist(edit @neighbors, @edges[at].b, @edges[at].a)
  list(edit @neighbors, edge.a, edge.b)
  list(edit @neighbors, edge.b, edge.a)
  evicted = replace(edit @edges[at], edge)

  // A trim visits the whole sample, so at this rate it adds a constant cost to each eviction.
  if @evictions_since_trim < @edges.size {
    @evictions_since_trim += 1
  } else {
    trim(edit @neighbors)
    @evictions_since_trim = 0
  }

  evicted
}

// Holds an ordinary edge, by swapping it with the first ordinary one.
fn Sample.hold(edit self, at: Size) {
  require @held_count <= at < @edges.size
  claim @edges == (old @edges).swapped(old @held_count, at)
  claim @held() == (old self).held() + [(old @edges)[at]]
  claim is_permutation(@ordinary(), (old self).ordinary().without(at - old @held_count))

  edge = @edges[at]
  list(edit @held_neighbors, edge.a, edge.b)
  list(edit @held_neighbors, edge.b, edge.a)
  @edges.swap(@held_count, at)
  @held_count += 1
}

fn count_neighbors<Node: Key + Copy + Owned>(
  neighbors: Neighbors<Node>,
  node: Node,
  edges: ProofOnly<List<Edge<Node>>>,
) -> Size {
  proved require is_simple(edges) and is_index_of(neighbors, edges)
  claim result == degree_of(edges, node)

  prove every edge in edges {
    if edge.touches(node) { is_listed(neighbors, node, edge.other_end(node)) }
  }

  others = neighbors.get(node) else return 0
  prove every other in others.keys() { is_listed(neighbors, node, other) }
  proof graph.one_edge_per_neighbor(edges, node, others.keys())
  others.size
}

fn in_both<Node: Key + Copy + Owned>(few: Set<Node>, many: Set<Node>) -> List<Node> {
  proved require few.size <= many.size
  claim result.all_distinct(node => node)
  claim every node: Node { result.has(node) == (few.has(node) and many.has(node)) }

  var both = List<Node>()
  for node in few {
    if many.has(node) { both.push(node) }
  }

  both
}

fn list<Node: Key + Copy + Owned>(edit neighbors: Neighbors<Node>, node: Node, other: Node) {
  claim every a: Node {
    every b: Node {
      is_listed(neighbors, a, b) == (is_listed(old neighbors, a, b) or (a == node and b == other))
    }
  }

  claim if none_is_empty(old neighbors) { none_is_empty(neighbors) }

  neighbors.get_or_insert(node, Set()).add(other)
}

fn unlist<Node: Key + Copy + Owned>(edit neighbors: Neighbors<Node>, node: Node, other: Node) {
  proved require is_listed(neighbors, node, other)
  claim every a: Node {
    every b: Node {
      is_listed(neighbors, a, b)
        == (is_listed(old neighbors, a, b) and not (a == node and b == other))
    }
  }

  claim if none_is_empty(old neighbors) { none_is_empty(neighbors) }
  claim never panics

  edit others = neighbors.get(node) else panic("a sampled edge's ends are in the index")
  others.swap_remove(other)
  if others.is_empty() { neighbors.swap_remove(node) }
}

// Frees the sets' spare room. Without this, every hub that had once filled the sample would keep
// that much memory until its last edge was evicted.
fn trim<Node: Key + Copy + Owned>(edit neighbors: Neighbors<Node>) {
  proved require none_is_empty(neighbors)
  claim every a: Node {
    every b: Node { is_listed(neighbors, a, b) == is_listed(old neighbors, a, b) }
  }

  claim none_is_empty(neighbors)

  for _, edit others in neighbors { others.shrink_to_fit() }
}

spec fn is_listed<Node: Key + Copy + Owned>(
  neighbors: Neighbors<Node>,
  node: Node,
  other: Node,
) -> Bool {
  neighbors.get(node) is some(others) and others.has(other)
}

spec fn is_index_of<Node: Key + Copy + Owned>(
  neighbors: Neighbors<Node>,
  edges: [Edge<Node>],
) -> Bool {
  every a: Node {
    every b: Node { is_listed(neighbors, a, b) == links(edges, a, b) }
  }
}

spec fn none_is_empty<Node: Key + Copy + Owned>(neighbors: Neighbors<Node>) -> Bool {
  every _, others in neighbors { others.size > 0 }
}
