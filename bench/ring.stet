// A network of any size whose true counts are known.

// The nodes are in a circle, and each is linked to the next `reach` of them.
pub data Ring { nodes: Int, reach: Int }

pub fn Ring.edge_count(self) -> Int { @nodes * @reach }

// A node makes a triangle with any two that it reaches. There are no others, so long as three
// edges can't go all the way round.
pub fn Ring.triangle_count(self) -> Int { @nodes * @reach * (@reach - 1) / 2 }

// Visits the edges without storing them, going round once for each length of step.
pub fn Ring.stream<E>(self, visit: fn(Int, Int) fails E) fails E {
  for step in 1..=@reach {
    for node in 0..@nodes { visit(node, @ahead(node, step)) }
  }
}

// Lists the edges, one node's after another's.
pub fn Ring.edges(self) -> List<(Int, Int)> {
  var edges = List<(Int, Int)>()
  for node in 0..@nodes {
    for step in 1..=@reach { edges.push((node, @ahead(node, step))) }
  }

  edges
}

fn Ring.ahead(self, node: Int, step: Int) -> Int { (node + step) % @nodes }
