// Measures what an allowance does to the errors, on a made-up social network in a random order. Its
// arguments are which nodes to watch, a number of runs and the allowances, as in
// `typical 200 0 20`.

import io
import random
import triangles { Estimator }
import ./averages { root_mean_square }

const people = 30_000
const links_each = 10
const budget = 30_000
const watched_nodes = 100

// Typical nodes are picked at random from those that have at least three triangles.
type Watching = typical | hubs

// Each newcomer links to people in proportion to their degrees, and usually goes on to a friend of
// the last one. That's Holme and Kim's model.
fn social_network(edit rng: random.Rng) -> List<(Int, Int)> {
  var edges = List<(Int, Int)>(), friends = List.filled(people, List<Int>())
  for newcomer in 1..people {
    var last = 0
    while friends[newcomer].size < min(newcomer, links_each) {
      if not friends[newcomer].is_empty() and rng.float() < 0.8 {
        last = friends[last][rng.below(friends[last].size)]
      } else if rng.choice(edges) is some((a, b)) {
        last = if rng.below(2) == 0 { a } else { b }
      }

      if last == newcomer or friends[newcomer].has(last) { continue }
      friends[newcomer].push(last)
      friends[last].push(newcomer)
      edges.push((newcomer, last))
    }
  }

  rng.shuffle(edit edges)
  edges
}

fn stream(edit estimator: Estimator<Int>, edges: [(Int, Int)], edit rng: random.Rng) {
  for (a, b) in edges { estimator.add(a, b, rng.float()) }
}

fn choose(watching: Watching, exact: Estimator<Int>, edit rng: random.Rng) -> List<Int> {
  var nodes = exact.watched.keys().filter(node => exact.watched[node].triangles.found >= 3)
  match watching {
    :typical => rng.shuffle(edit nodes)
    :hubs => nodes.sort_by(node => -exact.watched[node].degree)
  }

  nodes.first_items(watched_nodes)
}

fn relative_error(count: triangles.Count, exact: triangles.Count) -> F64 {
  count.estimate() / exact.estimate() - 1.0
}

fn percent(share: F64) -> Text { "{(100.0 * share).to_fixed(1)}%" }

fn print_errors(start: Estimator<Int>, edges: [(Int, Int)], exact: Estimator<Int>, runs: Int) {
  var overall = List<F64>(), at_nodes = List<F64>(), held = 0
  for seed in 1..=runs {
    var estimator = copy start, rng = random.new(seed)
    stream(edit estimator, edges, edit rng)
    held = estimator.edges_held()  // This doesn't depend on the seed.
    overall.push(relative_error(estimator.triangles, exact.triangles))
    for node, stats in estimator.watched {
      at_nodes.push(relative_error(stats.triangles, exact.watched[node].triangles))
    }
  }

  read_zero = F64(at_nodes.count(error => error == -1.0)) / F64(at_nodes.size)
  Console.print(
    "allowance {start.allowance}: {held} held, error {percent(root_mean_square(overall))} overall"
      + " and {percent(root_mean_square(at_nodes))} at watched nodes, {percent(read_zero)} read 0"
  )
}

fn usage() -> u8 {
  io.report(2, "usage: allowance typical|hubs RUNS ALLOWANCE...")
}

fn main() -> u8 {
  arguments = Env.args()
  [watching_name, runs_text, _, ..] = arguments else return usage()
  watching = Watching.from_name("{watching_name}") else return usage()
  runs = runs_text.to_int() else return usage()
  if runs < 1 { return usage() }

  var rng = random.new(0)
  edges = social_network(edit rng)
  var exact = Estimator<Int>.new(people * links_each, List.filled_by(people, node => node))
  stream(edit exact, edges, edit rng)

  watch_list = choose(watching, exact, edit rng)
  degrees = watch_list.map(node => exact.watched[node].degree).sorted()
  Console.print("{edges.size} edges and {exact.triangles.found} triangles")
  Console.print(
    "watched degrees {degrees[0]} to {degrees[degrees.size - 1]}, median {degrees[degrees.size / 2]}"
  )
  for text in arguments[2..] {
    allowance = text.to_int() else return usage()
    print_errors(Estimator<Int>.with_allowance(budget, watch_list, allowance), edges, exact, runs)
  }

  0
}
