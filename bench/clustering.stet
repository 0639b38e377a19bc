// Compares the watched nodes' mean clustering with the average of their own ratios, on a ring in a
// random order, where every node's clustering is 2/3. Its arguments are an allowance and a number
// of runs, as in `25 100`.

import io
import random
import triangles { Estimator }
import ./averages { average, root_mean_square }
import ./ring { Ring }

const nodes = 1_000_000
const reach = 5
const budget = 100_000
const watched_nodes = 1000

fn usage() -> u8 { io.report(2, "usage: clustering ALLOWANCE RUNS") }

fn main() -> u8 {
  [allowance_text, runs_text] = Env.args() else return usage()
  allowance = allowance_text.to_int() else return usage()
  runs = runs_text.to_int() else return usage()
  if runs < 1 { return usage() }

  watch_list = List.filled_by(watched_nodes, at => at * (nodes / watched_nodes))
  var edges = Ring { nodes, reach }.edges(), own_ratios = List<F64>(), means = List<F64>()
  for seed in 1..=runs {
    var estimator = Estimator<Int>.with_allowance(budget, watch_list, allowance)
    var rng = random.new(seed)
    rng.shuffle(edit edges)
    for (a, b) in edges { estimator.add(a, b, rng.float()) }
    own_ratios.extend(estimator.watched.filter_map((_, stats) => stats.clustering()))
    means.push(estimator.mean_watched_clustering() else panic("every node has ten neighbors"))
  }

  error = root_mean_square(means.map(mean => mean - 2.0 / 3.0))
  Console.print("{average(own_ratios).to_fixed(3)} from the nodes' own ratios")
  Console.print("{average(means).to_fixed(3)} from the mean")
  Console.print("{error.to_fixed(3)} typical error of one run's mean")
  0
}
