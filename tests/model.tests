// Compares the package with a slow model after every edge of a stream.

import random
import triangles { Estimator }
import ./network { Network, is_close }

const nodes = 7
const watch_list: List<Int> = [0, 2, 3, 6]

// The same nodes as Text, with names that are easily confused.
const names: List<Text> = ["", "a", "A", "a ", "á", "a".repeat(99) + "1", "a".repeat(99) + "2"]

type Node = Int where 0 <= it < nodes
type SmallBudget = Int where 2 <= it <= 22
data Arrival { a: Node, b: Node, random_byte: u8 }

type Model {
  budget: Int,
  allowance: Int,
  whole: Network = Network { nodes },
  held: List<(Int, Int)> = [],
  ordinary: List<(Int, Int)> = [],
  ordinary_seen: Int = 0,
  has_repeat: Bool = false,
  triangles: F64 = 0.0,
  wedges: F64 = 0.0,
  triangles_at: [F64; nodes] = [0.0; nodes],
}

fn Model.kept(self) -> Network { Network { nodes, edges: @held + @ordinary } }

fn touching(edges: [(Int, Int)], node: Int) -> Int {
  edges.count(((a, b)) => a == node or b == node)
}

// One over the chance that these edges were all kept.
fn Model.scale(self, sides: [(Int, Int)]) -> F64 {
  held = Network { nodes, edges: @held }
  n = F64(@ordinary_seen)
  s = F64(@ordinary.size)
  match sides.count(((a, b)) => not held.has(a, b)) {
    0 => 1.0
    1 => n / s
    else => n * (n - 1.0) / (s * (s - 1.0))
  }
}

fn Model.count(edit self, a: Int, b: Int) {
  kept = @kept()
  for c in 0..nodes {
    if kept.has(a, c) { @wedges += @scale([(a, c)]) }
    if kept.has(b, c) { @wedges += @scale([(b, c)]) }
    if kept.has(a, c) and kept.has(b, c) {
      scale = @scale([(a, c), (b, c)])
      @triangles += scale
      for corner in [a, b, c] { @triangles_at[corner] += scale }
    }
  }
}

fn Model.add(edit self, a: Int, b: Int, random_byte: u8) {
  @count(a, b)

  is_full = @kept().edges.size == @budget
  if [a, b].any(end => watch_list.has(end) and touching(@whole.edges, end) < @allowance) {
    @held.push((a, b))

    // The package moves the first ordinary edge to the evicted one's place, or else to the end.
    if is_full {
      @ordinary.swap(0, Int(random_byte) * @ordinary.size / 256)
      @ordinary.remove(0)
    } else if not @ordinary.is_empty() {
      @ordinary = @ordinary[1..] + @ordinary[..1]
    }
  } else {
    @ordinary_seen += 1
    place = Int(random_byte) * @ordinary_seen / 256
    if not is_full {
      @ordinary.push((a, b))
    } else if place < @ordinary.size {
      @ordinary[place] = (a, b)
    }
  }

  if @whole.has(a, b) { @has_repeat = true }
  @whole.edges.push((a, b))
}

// Tries every allowance that the budget permits.
fn compare(budget: SmallBudget, arrivals: [Arrival]) {
  for allowance in 0..=(budget - 2) / watch_list.size { compare_with(allowance, budget, arrivals) }
}

fn compare_with(allowance: Int, budget: SmallBudget, arrivals: [Arrival]) {
  var estimator = Estimator<Int>.with_allowance(budget, watch_list, allowance)
  var named = Estimator<Text>.with_allowance(budget, watch_list.map(node => names[node]), allowance)
  var model = Model { budget, allowance }
  for Arrival { a, b, random_byte } in arrivals {
    draw = F64(random_byte) / 256.0
    if a == b {
      expect estimator.add(a, b, draw) fails :self_loop
      expect named.add(names[a], names[b], draw) fails :self_loop
    } else if model.kept().has(a, b) {
      expect estimator.add(a, b, draw) fails :repeated_edge
      expect named.add(names[a], names[b], draw) fails :repeated_edge
    } else {
      estimator.add(a, b, draw)
      named.add(names[a], names[b], draw)
      model.add(a, b, random_byte)
    }

    expect_same(estimator, model)
    expect_same_by_name(named, estimator)
    if not model.has_repeat { expect_no_more_found(estimator, model.whole) }
    expect estimator.is_exact() == (model.whole.edges.size <= budget + 1)
    if estimator.is_exact() { expect_exact(estimator, model.whole) }
  }
}

fn expect_same(estimator: Estimator<Int>, model: Model) {
  expect estimator.edges_seen == model.whole.edges.size
  expect estimator.sampled_edges().map(edge => (edge.a, edge.b)) == model.kept().edges
  expect estimator.edges_held() == model.held.size
  for node in 0..nodes {
    expect estimator.held_degree(node) == touching(model.held, node)
  }

  expect is_close(estimator.triangles.estimate(), model.triangles)
  expect is_close(estimator.wedges.estimate(), model.wedges)
  expect_share(estimator.clustering(), 3.0 * model.triangles, model.wedges)
  expect estimator.watched.keys() == watch_list
  for node, stats in estimator.watched {
    expect stats.degree == touching(model.whole.edges, node)
    expect is_close(stats.triangles.estimate(), model.triangles_at[node])
    pairs = stats.degree * (stats.degree - 1) / 2
    expect_share(stats.clustering(), model.triangles_at[node], F64(pairs))
  }
}

fn expect_share(share: F64?, part: F64, whole: F64) {
  expect (share is none) == (whole == 0.0)
  if share is some(given) { expect is_close(given, min(part / whole, 1.0)) }
}

fn expect_same_by_name(named: Estimator<Text>, numbered: Estimator<Int>) {
  expect named.sampled_edges().map(edge => (edge.a, edge.b))
    == numbered.sampled_edges().map(edge => (names[edge.a], names[edge.b]))
  expect named.triangles == numbered.triangles and named.wedges == numbered.wedges
  expect named.watched.keys() == watch_list.map(node => names[node])
  expect named.watched.values() == numbered.watched.values()
  for node, name in names { expect named.held_degree(name) == numbered.held_degree(node) }
}

fn expect_no_more_found(estimator: Estimator<Int>, whole: Network) {
  expect estimator.triangles.found <= whole.triangles() and estimator.wedges.found <= whole.wedges()
  for node, stats in estimator.watched { expect stats.triangles.found <= whole.triangles_at(node) }
}

fn expect_exact(estimator: Estimator<Int>, whole: Network) {
  expect estimator.triangles.estimate() == F64(whole.triangles())
  expect estimator.wedges.estimate() == F64(whole.wedges())
  expect estimator.clustering() == ratio(3 * whole.triangles(), whole.wedges())
  for node, stats in estimator.watched {
    expect stats.triangles.estimate() == F64(whole.triangles_at(node))
    expect stats.clustering() == ratio(whole.triangles_at(node), whole.wedges_at(node))
  }
}

fn ratio(part: Int, whole: Int) -> F64? {
  if whole == 0 { none } else { F64(part) / F64(whole) }
}

test "it agrees with the model" (budget: SmallBudget, arrivals: List<Arrival>) {
  compare(budget, arrivals)
}

// Generated lists are seldom long enough to fill in a network.
test "it agrees with the model on dense networks" {
  budget = each(2..=22)
  var rng = random.new(budget)
  arrivals = List.filled_by(80, _ => Arrival {
    a: rng.below(nodes),
    b: rng.below(nodes),
    random_byte: u8(rng.below(256)),
  })

  compare(budget, arrivals)
}
