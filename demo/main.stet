// Reads edges from standard input, as two names on each line, and prints the estimates. Its
// arguments are the nodes to watch.

import io
import random
import triangles { Estimator }
import ./lines { parse_line }

const budget = 100_000

fn main() -> u8 {
  watch_list: List<Text> = Env.args().map(name => "{name}")
  var estimator = Estimator<Text>.with_allowance(
    budget,
    watch_list,
    allowance_for(watch_list),
  ) catch _ {
    panic("a quarter of the budget leaves room for the other edges")
  }

  var rng = random.new(Random.below(Int.max_value()))
  var input = io.stdin(), line_number = 0
  while input.read_line() is some(line) {
    line_number += 1
    edge = parse_line(line) catch fault { return io.report(1, "line {line_number}: {fault}") }
    (a, b) = edge else continue

    // A refused edge changes nothing, so it's safe to carry on.
    estimator.add(a, b, rng.float()) catch refusal {
      Log.line("skipped line {line_number}: {refusal}")
    }
  }

  print_estimates(estimator)
  0
}

// The watched nodes share a quarter of the budget.
fn allowance_for(watch_list: [Text]) -> Int {
  if watch_list.is_empty() { 0 } else { budget / 4 / Set.of(watch_list).size }
}

fn print_estimates(estimator: Estimator<Text>) {
  quality = if estimator.is_exact() { "exact" } else { "estimated" }
  Console.print(
    "edges {estimator.edges_seen}, {summary(estimator.triangles, estimator.clustering())} ({quality})"
  )
  for node, stats in estimator.watched {
    Console.print("{node}: degree {stats.degree}, {summary(stats.triangles, stats.clustering())}")
  }
}

fn summary(count: triangles.Count, clustering: F64?) -> Text {
  ratio = clustering.map(share => share.to_fixed(3)) else "undefined"
  "triangles {count.estimate().to_fixed(0)}, clustering {ratio}"
}
