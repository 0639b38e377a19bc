// Measures the time and error when a budget is raised, on bench/main.stet's ring. Its arguments are
// a number of edges, the first and last budgets, and numbers of raises and of runs, as in
// `10000000 100000 200000 1 20`. The raises are the same size, and split the stream evenly.

import io
import random
import triangles { Budget, Estimator }
import ./averages { average, root_mean_square }
import ./ring { Ring }

const reach = 20

data Plan { network: Ring, first_budget: Budget, last_budget: Budget, raises: Int }

fn relative_error(plan: Plan, seed: Int) -> F64 {
  var estimator = Estimator<Int>.new(plan.first_budget), rng = random.new(seed), raised = 0
  gap = plan.network.edge_count() / (plan.raises + 1)
  plan.network.stream((a, b) => {
    if raised < plan.raises and estimator.edges_seen == (raised + 1) * gap {
      raised += 1
      more = (plan.last_budget - plan.first_budget) * raised / plan.raises
      estimator.raise_budget(plan.first_budget + more)
    }

    estimator.add(a, b, rng.float())
  })

  estimator.triangles.estimate() / F64(plan.network.triangle_count()) - 1.0
}

fn usage() -> u8 {
  io.report(2, "usage: raise EDGES FIRST_BUDGET LAST_BUDGET RAISES RUNS")
}

fn main() -> u8 {
  [edges, first, last, raises, runs] =
    Env.args().map(text => text.to_int() else -1) else return usage()

  first_budget = Budget.of(first) else return usage()
  last_budget = Budget.of(last) else return usage()
  if edges <= 3 * reach * reach or raises < 0 or runs < 1 { return usage() }

  plan = Plan { network: Ring { nodes: edges / reach, reach }, first_budget, last_budget, raises }
  start = Clock.monotonic()
  errors = List.filled_by(runs, run => 100.0 * relative_error(plan, run + 1))
  Console.print("{(Clock.monotonic() - start) / runs} for each run")
  Console.print("{root_mean_square(errors).to_fixed(2)} percent typical error")
  Console.print("{average(errors).to_fixed(2)} percent mean error")
  0
}
