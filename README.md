# triangles
This Stet package estimates how tightly knit a network is, when the network is too large to store.

A network has *nodes*, such as people, and *edges* that each link two of them, such as friendships. A *triangle* is three nodes that are all linked to each other. *Clustering* is how often two neighbors of a node are linked themselves, from 0 for never to 1 for always. You get both for the whole network, and for any nodes that you choose to *watch*.

You send each edge once, with a random number. The package keeps a random *sample* of the edges, up to a *budget* that you set. While every edge fits, its counts are exact. After that, it counts the triangles that each new edge completes in the sample, and scales them up to allow for the edges that it didn't keep. The method is known as TRIÈST-IMPR.

## Getting started
Make a project and add the package to it, where DIR is the path of this folder.

    $ stet new friends tool empty
    $ cd friends
    $ stet add DIR graphs/triangles

Put this in src/main.stet. It sends a triangle and one more edge, and watches node 3.

```stet
import graphs/triangles { Estimator }
import random

fn main() {
  var rng = random.new(42)
  var network = Estimator<Int>.new(budget: 100_000, watch_list: [3])
  for (a, b) in [(1, 2), (2, 3), (3, 1), (3, 4)] { network.add(a, b, rng.float()) }

  Console.print("triangles: {network.triangles.estimate()}")
  if network.clustering() is some(ratio) { Console.print("clustering: {ratio}") }
  for node, stats in network.watched {
    Console.print("triangles at {node}: {stats.triangles.estimate()}")
  }
}
```

Then `stet run` prints this. The network has five pairs of neighbors, and three of them are linked.

    triangles: 1
    clustering: 0.6
    triangles at 3: 1

## Using an estimator
A node can be an Int, a Text or another key of a Map. Edges have no direction.

| On an Estimator | What it is |
|-|-|
| `new(budget, watch_list)` | An estimator that keeps at most `budget` edges. That has to be at least 2, which `Budget.of(n)` checks. The watch list is optional. |
| `with_allowance(budget, watch_list, allowance)` | The same, but it [holds](#choosing-an-allowance) each watched node's first `allowance` edges. It fails with `:negative`, or with `:too_large` if the allowance times the number of distinct watched nodes is more than `budget - 2`. |
| `add(a, b, random)` | Takes an edge, and a fresh uniform number with `0 <= random < 1`. It fails with `:self_loop`, `:bad_random` or `:repeated_edge`, and then nothing has changed. |
| `raise_budget(budget)` | Lets the sample grow to a new budget. It fails with `:lower`, or with `:ahead_of_stream` as [described below](#raising-the-budget), and then nothing has changed. |
| `triangles`, `wedges` | Counts for the whole network. A wedge is a pair of neighbors of one node. |
| `clustering()` | The share of wedges whose two neighbors are linked, or none if no wedge has been found. |
| `watched` | A Map from each watched node to its `degree`, `triangles` and `clustering()`. That ratio is none for a degree under 2. |
| `mean_watched_clustering()` | The mean clustering of the watched nodes whose degree is at least 2, or none if there are none. It averages each one's estimate of triangles over its pairs of neighbors, and caps only that average at 1. |
| `is_exact()` | Whether the counts are sure to be exact, as they are for the first `budget + 1` edges. |
| `budget`, `edges_seen`, `sampled_edges()` | The limit, how many edges were accepted, and those that are kept, held or not. |
| `allowance`, `edges_held()`, `held_degree(node)` | The allowance, how many edges are held, and how many of one node's edges are. |

A count's `estimate()` is the number that were `found` in the sample, plus an estimate of those that were `missed`. Counts are right on average, but one run can be far off. If few were found, you need a larger budget. Finding many isn't enough if most of the triangles share a few edges, since the estimate then turns on whether those were kept. The overall ratio can be biased when little was found, since it's capped at 1 and divides by an estimate.

**Send each edge once.** A repeat, in either direction, is only noticed while its first copy is in the sample. Otherwise it inflates the counts. If your data lists both directions, send just those with `a < b`.

**Use fine random numbers, such as those from `rng.float()`.** Coarse ones give wrong answers with no warning. With two decimal places and a budget of 100,000, a ring of 40 million edges gave 49 million triangles, where the truth is 380 million.

## Averaging the watched nodes' clustering
**A node's own ratio runs low on average, so don't average those. Use `mean_watched_clustering()` instead.** In a small sample, many nodes have no triangle found, and a few have more estimated triangles than pairs of neighbors. Those few would make up for the rest, but each node's ratio is capped at 1. More nodes or more runs don't help.

Take a ring of 1,000,000 nodes, each linked to the 5 on either side, so that every node's clustering is 0.667. These are averages of 100 runs in a random order, with a budget of 100,000 and 1,000 evenly spaced watched nodes. To repeat them, build bench/clustering.stet and give it `0 100` or `25 100`.

| Allowance | The nodes' own ratios | `mean_watched_clustering()` | Its error in one run (root mean square) |
|-:|-:|-:|-:|
| none | 0.03 | 0.66 | 0.17 |
| 25 | 0.52 | 0.67 | 0.02 |

The mean is still an estimate. With few watched nodes it can reach its own cap, and then it runs low too. With just one, it's that node's ratio.

## Choosing an allowance
A node with few edges soon has none left in the sample, so its count is little better than a guess. An allowance spends part of the budget on the nodes that you watch. An edge is *held* if it arrives while either end is a watched node whose degree is under the allowance. A held edge takes one place in the sample and never leaves, and the *ordinary* edges share the other places. Allowance that isn't used takes no room.

```stet
import graphs/triangles { Estimator }
import random

fn main() -> u8 {
  var rng = random.new(42)
  var network = Estimator<Int>.with_allowance(budget: 100, watch_list: [1], allowance: 20) catch e {
    Log.line("{e}")
    return 1
  }

  for friend in [2, 3] { network.add(1, friend, rng.float()) }
  for other in 4..100_000 { network.add(other, -other, rng.float()) }
  network.add(2, 3, rng.float())

  Console.print("held at 1: {network.held_degree(1)}")  // 2
  Console.print("triangles at 1: {network.watched[1].triangles.estimate()}")  // 1
  0
}
```

**Aim for a little over the degree that you expect a watched node to have,** so long as that comes to no more than about a quarter of the budget for all of them. If you don't know their degrees, divide a quarter of the budget among them, as the demo does.

These errors are for a made-up social network of 300,000 edges in a random order, with a budget of 30,000 and 100 watched nodes. Each is the root mean square of the relative error in the triangles, over 200 runs. To repeat them, build bench/allowance.stet and give it `typical 200 0 5 10 20 299` or `hubs 200 0 75 150 299`.

| Watching | Allowance | Edges held | Error at watched nodes | Of those, reading 0 | Error overall |
|-|-:|-:|-:|-:|-:|
| Typical nodes, with a median degree of 14 and at least 3 triangles | none | 0 | 225% | 62% | 1.6% |
| | 5 | 500 | 155% | 6.8% | 1.6% |
| | 10 | 999 | 89% | 0.5% | 1.5% |
| | 20 | 1,480 | 61% | 0.4% | 1.7% |
| | 299 | 1,998 | 58% | 0.4% | 1.6% |
| The largest hubs, with a median degree of 270 | none | 0 | 40.2% | 0% | 1.6% |
| | 75 | 7,338 | 37.7% | 0% | 2.0% |
| | 150 | 14,719 | 31.5% | 0% | 2.7% |
| | 299 | 25,220 | 28.1% | 0% | 6.0% |

**An allowance can cost the overall estimate.** It stays right on average, but each held edge leaves one place fewer for the rest of the network. Above, holding a quarter of the budget raised the overall error by a quarter, and holding most of it nearly quadrupled it. The largest allowance can leave just two places, and the overall estimate is then of little use.

**A watched node's count is still an estimate, even when all its edges are held.** A triangle's third side joins two of the node's neighbors, and is usually ordinary. Unless it comes last, the triangle is only found if that side was kept. That's the 58% that remains above, where every edge of the typical nodes is held. A larger budget lowers it.

## Raising the budget
You can raise a budget as often as you like, say to give one stream the share of another that has ended. The raise changes no count, degree or sampled edge, and leaves the watch list and the allowance alone. The next edges are all kept until the sample is full again, and room that isn't used yet takes no memory. Asking for the present budget does nothing.

```stet
import graphs/triangles { Estimator }
import random

fn main() {
  var rng = random.new(42)
  var network = Estimator<Int>.new(budget: 100)
  for node in 1..=1000 { network.add(node, -node, rng.float()) }

  network.raise_budget(200) catch refusal { Console.print("refused: {refusal}") }
  for (a, b) in [(1, 2), (2, 3), (3, 1)] { network.add(a, b, rng.float()) }

  Console.print("sampled: {network.sampled_edges().size} of {network.budget}")  // 103 of 200
  Console.print("triangles: {network.triangles.estimate().to_fixed(1)}")  // 1.0

  // This prints "refused: the budget can't be lowered".
  network.raise_budget(150) catch refusal { Console.print("refused: {refusal}") }
}
```

Until an edge has been dropped or evicted, a raise is just like having started with the new budget. After that it's a *late* raise. The counts stay right on average, since each find is scaled by the chances that its own sides had, but the lost edges don't come back.

**A late raise can be at most `edges_seen - 2`.** A larger one fails with `:ahead_of_stream`, since counts are promised to be exact for the first `budget + 1` edges, and they no longer can be. So a budget of 100,000 can be doubled up to edge 100,000, or from edge 200,002 on. In between, ask for less or try again later.

**Raise as early as you can.** These errors are for a ring of 2 million edges, as the root mean square of 200 runs. To repeat the second row, build bench/raise.stet and give it `2000000 20000 40000 1 200`.

| Budget | Error in the triangles |
|-|-:|
| 20,000 throughout | 1.6% |
| 20,000, and 40,000 from halfway | 1.3% |
| 20,000, and 200,000 from halfway | 0.9% |
| 40,000 throughout | 0.8% |

## How edges are kept and scaled
Every edge is kept while the sample has room. Once it's full, it stays full until the budget is raised. Say that it then has s ordinary edges, in *places* numbered from 0. There are always at least two.
- The stream's nth ordinary edge evicts the one at place floor(random × n), or is dropped if there's no such place.
- A held edge evicts the one at place floor(random × s).

Each triangle or wedge that's found stands for some number of them in the whole stream, which is called its *scale*. It adds 1 to `found`, and the rest to `missed`. The scale is one over the chance that its earlier sides were all kept, so it's 1 until an edge has been lost. After that, say that n ordinary edges came earlier.

| Ordinary edges among its earlier sides | Scale |
|-|-|
| none | 1 |
| one | n / s |
| two | n(n − 1) / (s(s − 1)) |

After a late raise, the last two rows no longer apply, since the chance depends on when each side arrived.

## The demo
demo/main.stet reads an edge list, and watches the nodes that you name. They share a quarter of its budget of 100,000 as their allowance.

    $ stet build demo/main.stet -o tmp/demo
    $ printf 'ann bo\nbo cy\ncy ann\ncy di\n' | tmp/demo cy
    edges 4, triangles 1, clustering 0.600 (exact)
    cy: degree 3, triangles 1, clustering 0.333

Each edge is a line with two names in UTF-8, separated by spaces or tabs. Blank lines are skipped, and so is a comment, which is a line whose first word starts with #. Byte order marks at the very start of any line are ignored, so files that have them can be joined.

At any of these, the demo prints no estimates, logs the line's number and what to change, and exits with 1.
- A line that should be an edge, but isn't two names in UTF-8.
- A name that begins or ends with a comma, as in `1, 2`. `Smith,J` is fine.
- A name that has a control character, Unicode white space such as a no-break space, U+200B or U+FEFF.
- A second name that starts with #. Take the # off names such as hashtags, in both places, since a line that begins with one is a comment.
- A CR with something besides ASCII white space both before and after it on its line, even in a comment. Lines should end in LF or CR LF.

**It can still misread two things, and say "exact".**
- It can't tell a heading such as `4 3` or `from to` from an edge. Remove the heading, or put a # before it.
- Other names that only look alike remain different nodes, such as `é` as one character and as `e` with a combining accent, or a Latin `a` and a Cyrillic one.

## Cost
Memory depends on the budget and the watch list, and not on the stream's length. On average, an edge takes time in proportion to the smaller of its ends' degrees in the sample. These are for bench/main.stet's ring of 100 million edges and 950 million triangles. The error depends on the random numbers, so it's given as the root mean square and the worst of several runs. Other networks can have much larger errors.

| Budget | Time | Memory | Typical error | Worst error |
|-:|-:|-:|-:|-:|
| 100,000 | 8 s | 31 MB | 2.6% | 6.2% in 40 runs |
| 1,000,000 | 22 s | 275 MB | 0.3% | 0.4% in 20 runs |

Those have no allowance. A held edge is indexed twice, so it takes up to twice the memory. With half of the larger budget held, the ring took 356 MB and about a tenth longer.

**An allowance can slow a dense network much more,** since each triangle's sides have to be looked up. A clique of 1,500 nodes, with a budget of 500,000 and one watched node, takes 10 s. With an allowance of 1,500 it takes 18 s, and an earlier version took 26 s.

**A late raise costs memory, however small it is,** since the estimator then has to know when each new edge in the sample came. With a budget of 500,000 that was doubled in 1, 50 or 100 raises, the ring took 345 to 368 MB, and no more time. That's up to a third more memory than starting with 1,000,000, but a third is no ceiling. bench/raise.stet takes 252 MB for `20000000 100000 1000000 1 1`, against 175 MB when it starts at 1,000,000.

## What's proved
The proofs show that the counts are exact while the edges fit, and that the package follows its rules after that. **They don't show that an estimate is near the truth, or right on average.** That's [only tested](#whats-only-tested-or-checked).

They cover Int, Text and `(Int, Text)` nodes, with any edges, random numbers, allowance and raises, however long the stream. Other types of node run the same code, but the proofs don't cover them.

**The counts**
- Every count is exact for the first `budget + 1` edges, and a watched node's degree is always exact.
- If no edge is repeated, `found` is never more than the true number. A network without triangles is never said to have any.
- An edge finds just the triangles and wedges that it makes with the sample as it arrives, whatever is then dropped or evicted.
- An estimate is `found` plus `missed`, and it never goes down.
- Until the first late raise, each find has the scale [given above](#how-edges-are-kept-and-scaled), to one part in 10^14.

**The ratios**
- The overall clustering is three times the estimate of triangles, over the estimate of wedges.
- A node's clustering is its estimate of triangles, over its pairs of neighbors.
- The mean clustering averages the uncapped ratios of the watched nodes that have at least two neighbors.
- All three are capped at 1 and are never negative. Each is none exactly when it would divide by 0.

**The sample**
- The sample never has more edges than the budget.
- Edges are kept, evicted and dropped just as [described above](#how-edges-are-kept-and-scaled).
- A watched node's first edges, up to the allowance, are held and never leave. No other edge is held, and `edges_held()` and `held_degree()` count just those.
- A raise sets the budget, and leaves the counts, the sample, the watch list and the allowance as they were. Asking for the present budget changes nothing.

**What's accepted**
- An edge is refused exactly when it's a self-loop, has a bad random number or is already in the sample. The refusal names the first of those that applies.
- A raise is refused exactly when it would lower the budget, or is a late raise to more than `edges_seen - 2`.
- A refused edge or raise changes nothing.
- An allowance is refused exactly when it's negative, or when the watched nodes' allowances add up to more than `budget - 2`.
- `watched` has each node of the watch list once, in the list's order.

## What's only tested or checked
- **Estimates are right on average.** Tests average them over every possible sample of small networks, and compare each step with a slow model, with and without an allowance. Without one, they check the error on up to 100 million edges. Nothing checks that your random numbers are fair.
- **The scales are right after a late raise.** That's tested in the same two ways, and on 20 million edges with 1,000 raises.
- **The mean clustering is right on average, unless it can reach its cap.** Tests average it over every possible sample of small networks, and check it on the ring of a million nodes.
- **Rounding stays small** as floats are added to `missed`, or are added up for the mean. The same tests check that, but no proof limits it.
- **Memory doesn't grow with the stream, or with room that isn't used.** Tests run hubs that fade, long streams of new nodes and many raises under a limit on the heap.
- **A program that imports the package passes `stet release`.** test/readme.sh tries the examples above, and slow/importer.sh tries every method with four types of node. A release repeats some proofs for your type of node, and one of those reaches the prover's limit for `[u8; 4]`.
- **Older programs get the same answers.** A test checks to the last bit that an estimator gives what it did before there were allowances or raises.
- **The demo works as described.** Its tests cover each kind of line.

The times, sizes and errors on this page were measured by hand.

An estimator would panic after 2^56 edges, or if a count reached 2^63. Both are checked at run time, and no count can get there while the number of edges times the budget is less than 2^63. It's also checked that each scale after a late raise is finite, and that no tally of sampled edges overflows. Only a bug could fail those.

## Working on the package
To check a change, run `stet prove --thorough` and `stet test --thorough --scripts`, and then `sh slow/importer.sh`.

| File | What it has |
|-|-|
| triangles.stet | The estimator that importers use, and its claims. |
| promises.stet, graph.stet | The definitions that those claims are written in. |
| finds.stet, counting.stet | What an arriving edge finds in the sample, and how that's added to the counts. |
| count.stet, watch.stet | A running count, and a watched node's counts and ratios. |
| sampler.stet | The decision to keep or drop an edge. It owns the sample and the periods. |
| sample.stet, reservoir.stet, periods.stet | The kept edges, the formulas for places and scales, and the corrections after a late raise. |
| tests/ | Tests of the whole package, their shared helpers and the slow model. |
| bench/ | The programs behind the tables above. |
