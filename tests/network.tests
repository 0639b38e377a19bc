// A whole network, stored as a list, with counts that try every choice of nodes.

import random

// Its nodes are the numbers from 0 up to `nodes`.
pub data Network { nodes: Int, edges: List<(Int, Int)> = [] }

// Every node is linked to every other.
pub fn clique(nodes: Int) -> Network {
  var network = Network { nodes }
  for b in 0..nodes {
    for a in 0..b { network.edges.push((a, b)) }
  }

  network
}

// The nodes are in a circle, and each is linked to the next `reach` of them.
pub fn ring(nodes: Int, reach: Int) -> Network {
  var network = Network { nodes }
  for node in 0..nodes {
    for step in 1..=reach { network.edges.push((node, (node + step) % nodes)) }
  }

  network
}

pub fn Network.shuffled(take self, edit rng: random.Rng) -> Network {
  rng.shuffle(edit @edges)
  self
}

pub fn Network.has(self, a: Int, b: Int) -> Bool { @edges.has((a, b)) or @edges.has((b, a)) }

pub fn Network.all_nodes(self) -> List<Int> { List.filled_by(@nodes, node => node) }

pub fn Network.degree(self, node: Int) -> Int { @all_nodes().count(other => @has(node, other)) }

pub fn Network.wedges_at(self, node: Int) -> Int { @degree(node) * (@degree(node) - 1) / 2 }

pub fn Network.triangles_at(self, node: Int) -> Int {
  var triangles = 0
  for a in 0..@nodes {
    for b in 0..a {
      if @has(node, a) and @has(node, b) and @has(a, b) { triangles += 1 }
    }
  }

  triangles
}

pub fn Network.wedges(self) -> Int { @all_nodes().sum(node => @wedges_at(node)) }

pub fn Network.triangles(self) -> Int { @all_nodes().sum(node => @triangles_at(node)) / 3 }

// The true mean clustering of those of the chosen nodes that have any pairs of neighbors.
pub fn Network.mean_clustering(self, chosen: [Int]) -> F64? {
  centers = chosen.filter(node => @wedges_at(node) > 0)
  if centers.is_empty() { return none }
  centers.sum(node => F64(@triangles_at(node)) / F64(@wedges_at(node))) / F64(centers.size)
}
