// Compares the watched nodes' mean clustering with the average of their own ratios, on a ring in a
// random order, where every node's clustering is 2/3. Its arguments are an allowance and a number
// of runs, as in `25 100`.

import io
import random
import triangles { Estimator }

const nodes = 1_000_000
const reach = 5
const budget = 100_000
const watched_nodes = 1000

fn ring() -> List<(Int, Int)> {
  var edges = List<(Int, Int)>()
  for node in 0..nodes {
    for step in 1..=reach { edges.push((node, (node + step) % nodes)) }
  }

  edges
}

fn average(numbers: [F64]) -> F64 { numbers.sum() / F64(numbers.size) }

fn usage() -> u8 { io.report(2, "usage: clustering ALLOWANCE RUNS") }

fn main() -> u8 {
  [allowance_text, runs_text] = Env.args() else return usage()
  allowance = allowance_text.to_int() else return usage()
  runs = runs_text.to_int() else return usage()
  if runs < 1 { return usage() }

  watch_list = List.filled_by(watched_nodes, at => at * (nodes / watched_nodes))
  var edges = ring(), own_ratios = List<F64>(), means = List<F64>()
  for seed in 1..=runs {
    var estimator = Estimator<Int>.with_allowance(budget, watch_list, allowance)
    var rng = random.new(seed)
    rng.shuffle(edit edges)
    for (a, b) in edges { estimator.add(a, b, rng.float()) }
    own_ratios.extend(estimator.watched.filter_map((_, stats) => stats.clustering()))
    means.push(estimator.mean_watched_clustering() else panic("every node has ten neighbors"))
  }

  error = average(means.map(mean => (mean - 2.0 / 3.0).powi(2))).sqrt()
  Console.print("{average(own_ratios).to_fixed(3)} from the nodes' own ratios")
  Console.print("{average(means).to_fixed(3)} from the mean")
  Console.print("{error.to_fixed(3)} typical error of one run's mean")
  0
}
