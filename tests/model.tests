// Compares the package with a slow model after every edge of a stream.

import random
import triangles { BadBudget, Estimator }
import ./helpers { is_close }
import ./network { Network }

const nodes = 7
const watch_list: List<Int> = [0, 2, 3, 6]

// The same nodes as Text, with names that are easily confused.
const names: List<Text> = ["", "a", "A", "a ", "á", "a".repeat(99) + "1", "a".repeat(99) + "2"]

type Node = Int where 0 <= it < nodes
type SmallBudget = Int where 2 <= it <= 22
data Arrival { a: Node, b: Node, random_byte: u8 }

// How much to add to the budget, just before each arrival.
type Raise = Int where -1 <= it <= 4

type Model {
  budget: Int,
  allowance: Int,
  whole: Network = Network { nodes },
  held: List<(Int, Int)> = [],
  ordinary: List<(Int, Int)> = [],
  ordinary_seen: Int = 0,
  has_repeat: Bool = false,
  has_late_raise: Bool = false,

  // For each two ordinary edges in the sample, the chance that both would be. That of one edge
  // alone is under the edge paired with itself.
  chances: Map<((Int, Int), (Int, Int)), F64> = Map(),
  triangles: F64 = 0.0,
  wedges: F64 = 0.0,
  triangles_at: [F64; nodes] = [0.0; nodes],
}

fn Model.kept(self) -> Network { Network { nodes, edges: @held + @ordinary } }

fn touching(edges: [(Int, Int)], node: Int) -> Int {
  edges.count(((a, b)) => a == node or b == node)
}

// One over the chance that these edges were all kept.
fn Model.scale(self, sides: [(Int, Int)]) -> F64 {
  ordinary = @ordinary.filter(((a, b)) => sides.has((a, b)) or sides.has((b, a)))
  if ordinary.is_empty() { return 1.0 }
  if @has_late_raise {
    return 1.0 / @chances[(ordinary[0], ordinary[ordinary.size - 1])]
  }

  n = F64(@ordinary_seen)
  s = F64(@ordinary.size)
  if ordinary.size == 1 { n / s } else { n * (n - 1.0) / (s * (s - 1.0)) }
}

// An arrival has that chance of evicting each ordinary edge, and never evicts two.
fn Model.risk_eviction(edit self, risk: F64) {
  for (x, y), edit chance in @chances {
    chance *= 1.0 - if x == y { risk } else { 2.0 * risk }
  }
}

// An ordinary edge has a chance of being kept, which includes the risk that it evicts any given
// one.
fn Model.note_chances(edit self, edge: (Int, Int), of_keeping: F64, risk: F64) {
  with_others = @ordinary.map(other => (other, @chances[(other, other)] * (of_keeping - risk)))
  @risk_eviction(risk)
  @chances[(edge, edge)] = of_keeping
  for (other, chance) in with_others {
    @chances[(edge, other)] = chance
    @chances[(other, edge)] = chance
  }
}

fn Model.count(edit self, a: Int, b: Int) {
  kept = @kept()
  for c in 0..nodes {
    if kept.has(a, c) { @wedges += @scale([(a, c)]) }
    if kept.has(b, c) { @wedges += @scale([(b, c)]) }
    if kept.has(a, c) and kept.has(b, c) {
      scale = @scale([(a, c), (b, c)])
      @triangles += scale
      for corner in [a, b, c] { @triangles_at[corner] += scale }
    }
  }
}

fn Model.add(edit self, a: Int, b: Int, random_byte: u8) {
  @count(a, b)

  is_full = @kept().edges.size == @budget
  if [a, b].any(end => watch_list.has(end) and touching(@whole.edges, end) < @allowance) {
    @held.push((a, b))

    // The package moves the first ordinary edge to the evicted one's place, or else to the end.
    if is_full {
      @risk_eviction(1.0 / F64(@ordinary.size))
      @ordinary.swap(0, Int(random_byte) * @ordinary.size / 256)
      @ordinary.remove(0)
    } else if not @ordinary.is_empty() {
      @ordinary = @ordinary[1..] + @ordinary[..1]
    }
  } else {
    @ordinary_seen += 1
    place = Int(random_byte) * @ordinary_seen / 256
    if not is_full {
      @note_chances((a, b), of_keeping: 1.0, risk: 0.0)
      @ordinary.push((a, b))
    } else {
      risk = 1.0 / F64(@ordinary_seen)
      @note_chances((a, b), of_keeping: F64(@ordinary.size) * risk, risk)
      if place < @ordinary.size { @ordinary[place] = (a, b) }
    }
  }

  if @whole.has(a, b) { @has_repeat = true }
  @whole.edges.push((a, b))
}

fn Model.raise_budget(edit self, budget: Int) -> BadBudget? {
  is_late = budget > @budget and @kept().edges.size < @whole.edges.size
  if budget < @budget { return :lower }
  if is_late and @whole.edges.size <= budget + 1 { return :ahead_of_stream }
  if is_late { @has_late_raise = true }
  @budget = budget
  none
}

fn try_raise<Name: Key + Copy + Owned>(edit estimator: Estimator<Name>, budget: Int) -> BadBudget? {
  estimator.raise_budget(budget) catch refusal { return refusal }
  none
}

// Tries every allowance that the budget permits.
fn compare(budget: SmallBudget, arrivals: [Arrival], raises: [Raise] = []) {
  for allowance in 0..=(budget - 2) / watch_list.size {
    compare_with(allowance, budget, arrivals, raises)
  }
}

fn compare_with(allowance: Int, budget: SmallBudget, arrivals: [Arrival], raises: [Raise]) {
  var estimator = Estimator<Int>.with_allowance(budget, watch_list, allowance)
  var named = Estimator<Text>.with_allowance(budget, watch_list.map(node => names[node]), allowance)
  var model = Model { budget, allowance }
  for at, Arrival { a, b, random_byte } in arrivals {
    if raises.get(at) is some(more) {
      asked = model.budget + more
      refusal = model.raise_budget(asked)
      expect try_raise(edit estimator, asked) == refusal and try_raise(edit named, asked) == refusal
      expect_same(estimator, model)
    }

    draw = F64(random_byte) / 256.0
    if a == b {
      expect estimator.add(a, b, draw) fails :self_loop
      expect named.add(names[a], names[b], draw) fails :self_loop
    } else if model.kept().has(a, b) {
      expect estimator.add(a, b, draw) fails :repeated_edge
      expect named.add(names[a], names[b], draw) fails :repeated_edge
    } else {
      estimator.add(a, b, draw)
      named.add(names[a], names[b], draw)
      model.add(a, b, random_byte)
    }

    expect_same(estimator, model)
    expect_same_by_name(named, estimator)
    if not model.has_repeat { expect_no_more_found(estimator, model.whole) }
    expect estimator.is_exact() == (model.whole.edges.size <= model.budget + 1)
    if estimator.is_exact() { expect_exact(estimator, model.whole) }
  }
}

fn expect_same(estimator: Estimator<Int>, model: Model) {
  expect estimator.budget == model.budget and estimator.allowance == model.allowance
  expect estimator.edges_seen == model.whole.edges.size
  expect estimator.sampled_edges().map(edge => (edge.a, edge.b)) == model.kept().edges
  expect estimator.edges_held() == model.held.size
  for node in 0..nodes {
    expect estimator.held_degree(node) == touching(model.held, node)
  }

  expect is_close(estimator.triangles.estimate(), model.triangles)
  expect is_close(estimator.wedges.estimate(), model.wedges)
  expect_share(estimator.clustering(), 3.0 * model.triangles, model.wedges)
  expect estimator.watched.keys() == watch_list
  var uncapped = List<F64>()
  for node, stats in estimator.watched {
    expect stats.degree == touching(model.whole.edges, node)
    expect is_close(stats.triangles.estimate(), model.triangles_at[node])
    pairs = stats.degree * (stats.degree - 1) / 2
    expect_share(stats.clustering(), model.triangles_at[node], F64(pairs))
    if pairs > 0 { uncapped.push(model.triangles_at[node] / F64(pairs)) }
  }

  expect_share(estimator.mean_watched_clustering(), uncapped.sum(), F64(uncapped.size))
}

fn expect_share(share: F64?, part: F64, whole: F64) {
  expect (share is none) == (whole == 0.0)
  if share is some(given) { expect is_close(given, min(part / whole, 1.0)) }
}

fn expect_same_by_name(named: Estimator<Text>, numbered: Estimator<Int>) {
  expect named.sampled_edges().map(edge => (edge.a, edge.b))
    == numbered.sampled_edges().map(edge => (names[edge.a], names[edge.b]))
  expect named.triangles == numbered.triangles and named.wedges == numbered.wedges
  expect named.watched.keys() == watch_list.map(node => names[node])
  expect named.watched.values() == numbered.watched.values()
  for node, name in names { expect named.held_degree(name) == numbered.held_degree(node) }
}

fn expect_no_more_found(estimator: Estimator<Int>, whole: Network) {
  expect estimator.triangles.found <= whole.triangles() and estimator.wedges.found <= whole.wedges()
  for node, stats in estimator.watched { expect stats.triangles.found <= whole.triangles_at(node) }
}

fn expect_exact(estimator: Estimator<Int>, whole: Network) {
  expect estimator.triangles.estimate() == F64(whole.triangles())
  expect estimator.wedges.estimate() == F64(whole.wedges())
  expect estimator.clustering() == ratio(3 * whole.triangles(), whole.wedges())
  for node, stats in estimator.watched {
    expect stats.triangles.estimate() == F64(whole.triangles_at(node))
    expect stats.clustering() == ratio(whole.triangles_at(node), whole.wedges_at(node))
  }

  match whole.mean_clustering(watch_list) {
    some(truth) =>
      expect estimator.mean_watched_clustering() is some(mean) and is_close(mean, truth)
    none => expect estimator.mean_watched_clustering() is none
  }
}

fn ratio(part: Int, whole: Int) -> F64? {
  if whole == 0 { none } else { F64(part) / F64(whole) }
}

test "an estimator agrees with the model" (budget: SmallBudget, arrivals: List<Arrival>) {
  compare(budget, arrivals)
}

test "an estimator agrees with the model when the budget is raised" (
  budget: SmallBudget,
  steps: List<(Raise, Arrival)>,
) {
  compare(budget, steps.map(step => step.1), steps.map(step => step.0))
}

// Generated lists are seldom long enough to fill in a network.
fn dense_arrivals(edit rng: random.Rng) -> List<Arrival> {
  List.filled_by(80, _ => Arrival {
    a: rng.below(nodes),
    b: rng.below(nodes),
    random_byte: u8(rng.below(256)),
  })
}

test "an estimator agrees with the model on dense networks" {
  budget = each(2..=22)
  var rng = random.new(budget)
  compare(budget, dense_arrivals(edit rng))
}

test "an estimator agrees with the model on dense networks with late raises" {
  budget = each(2..=12)
  var rng = random.new(each(0..6))
  var raises = List.filled(80, Raise(0))
  for _ in 0..8 { raises[budget + rng.below(50)] = 1 + rng.below(3) }

  // An allowance may only be used up after a raise, if the watched nodes come late.
  var arrivals = dense_arrivals(edit rng)
  if each(false, true) {
    arrivals.sort_by(arrival => arrival.a == 0 or arrival.b == 0)
  }

  compare(budget, arrivals, raises)
}
