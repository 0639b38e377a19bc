# triangles
A Stet package that estimates triangle counts and clustering in a network that's too large to store. You give it each undirected edge once, with a random number. It counts the triangles that the edge closes in a fixed-size sample, scales them for the chance of having kept their other sides, and then decides whether to keep the edge. The method is known as TRIÈST-IMPR.

Add it to your project with `stet add DIR graphs/triangles`, where DIR is this folder. It uses no ports, so the same edges and random numbers always give the same answers.

```stet
import graphs/triangles { Estimator }
import random

fn main() {
  var rng = random.new(42)
  var network = Estimator<Int>.new(budget: 100_000, watch_list: [3])
  for (a, b) in [(1, 2), (2, 3), (3, 1), (3, 4)] { network.add(a, b, rng.float()) }

  Console.print("triangles: {network.triangles.estimate()}")  // 1
  if network.clustering() is some(ratio) { Console.print("clustering: {ratio}") }  // 0.6
  for node, stats in network.watched {
    Console.print("triangles at {node}: {stats.triangles.estimate()}")  // 1
  }
}
```

A node can be an Int, a Text or another key of a Map.

| On an Estimator | What it is |
|-|-|
| `new(budget, watch_list)` | An estimator that keeps at most `budget` edges. That has to be at least 2, which `Budget.of(n)` checks. The watch list is optional. |
| `with_allowance(budget, watch_list, allowance)` | The same, but it holds each watched node's first `allowance` edges. It fails with `:negative`, or with `:too_large` if the allowance times the number of distinct watched nodes is more than `budget - 2`. |
| `add(a, b, random)` | Takes an edge, and a fresh uniform number with `0 <= random < 1`. It fails with `:self_loop`, `:bad_random` or `:repeated_edge`, and then nothing has changed. |
| `raise_budget(budget)` | Lets the sample grow to a new budget. It fails with `:lower`, or with `:ahead_of_stream` as [described below](#raising-the-budget), and then nothing has changed. |
| `triangles`, `wedges` | Counts for the whole network. A wedge is a pair of neighbors of one node. |
| `clustering()` | The share of wedges whose two neighbors are linked, or none if no wedge has been found. |
| `watched` | A Map from each watched node to its `degree`, `triangles` and `clustering()`. That ratio is none for a degree under 2. |
| `mean_watched_clustering()` | The mean clustering of the watched nodes whose degree is at least 2, or none if there are none. It averages each one's estimate of triangles over its pairs of neighbors, and caps only that average at 1. |
| `is_exact()` | Whether the counts are sure to be exact, as they are for the first `budget + 1` edges. |
| `budget`, `edges_seen`, `sampled_edges()` | The limit, how many edges were accepted, and those that are kept, held or not. |
| `allowance`, `edges_held()`, `held_degree(node)` | The allowance, how many edges are held, and how many of one node's edges are. |

A count's `estimate()` is the number that were `found` in the sample, plus an estimate of those that were `missed`. Counts are right on average, but one run can be far off. If few were found, you need a larger budget. Finding many isn't enough if most of the triangles share a few edges, since the estimate then turns on whether those were kept. The overall ratio can be biased when little was found, since it's capped at 1 and divides by an estimate.

**Send each edge once.** A repeat, in either direction, is only noticed while its first copy is in the sample. Otherwise it inflates the counts. If your data lists both directions, send just those with `a < b`.

**Use fine random numbers, such as those from `rng.float()`.** Coarse ones give wrong answers with no warning. With two decimal places and a budget of 100,000, a ring of 40 million edges gave 49 million triangles, where the truth is 380 million.

## Averaging the watched nodes' clustering
**A node's own ratio runs low on average, so don't average those. Use `mean_watched_clustering()` instead.** In a small sample, many nodes have no triangle found, and a few have more estimated triangles than pairs of neighbors. Those few would make up for the rest, but each node's ratio is capped at 1. More nodes or more runs don't help.

Take a ring of 1,000,000 nodes, each linked to the 5 on either side, so that every node's clustering is 0.667. These are averages of 100 runs in a random order, with a budget of 100,000 and 1,000 evenly spaced watched nodes. To repeat them, build bench/clustering.stet and give it `0 100` or `25 100`.

| Allowance | The nodes' own ratios | `mean_watched_clustering()` | Its error in one run (root mean square) |
|-:|-:|-:|-:|
| none | 0.03 | 0.66 | 0.17 |
| 25 | 0.52 | 0.67 | 0.02 |

The mean is still an estimate. With few watched nodes it can reach its own cap, and then it runs low too. With just one, it's that node's ratio.

## Choosing an allowance
A node with few edges soon has none left in the sample, so its count is little better than a guess. An allowance spends part of the budget on the nodes that you watch. An edge is *held* if it arrives while either end is a watched node whose degree is under the allowance. A held edge takes one place in the sample and never leaves, and the *ordinary* edges share the other places. Allowance that isn't used takes no room.

```stet
import graphs/triangles { Estimator }
import random

fn main() -> u8 {
  var rng = random.new(42)
  var network = Estimator<Int>.with_allowance(budget: 100, watch_list: [1], allowance: 20) catch e {
    Log.line("{e}")
    return 1
  }

  for friend in [2, 3] { network.add(1, friend, rng.float()) }
  for other in 4..100_000 { network.add(other, -other, rng.float()) }
  network.add(2, 3, rng.float())

  Console.print("held at 1: {network.held_degree(1)}")  // 2
  Console.print("triangles at 1: {network.watched[1].triangles.estimate()}")  // 1
  0
}
```

**Aim for a little over the degree that you expect a watched node to have,** so long as that comes to no more than about a quarter of the budget for all of them. If you don't know their degrees, divide a quarter of the budget among them, as the demo does.

These errors are for a made-up social network of 300,000 edges in a random order, with a budget of 30,000 and 100 watched nodes. Each is the root mean square of the relative error in the triangles, over 200 runs. To repeat them, build bench/allowance.stet and give it `typical 200 0 5 10 20 299` or `hubs 200 0 75 150 299`.

| Watching | Allowance | Edges held | Error at watched nodes | Of those, reading 0 | Error overall |
|-|-:|-:|-:|-:|-:|
| Typical nodes, with a median degree of 14 and at least 3 triangles | none | 0 | 225% | 62% | 1.6% |
| | 5 | 500 | 155% | 6.8% | 1.6% |
| | 10 | 999 | 89% | 0.5% | 1.5% |
| | 20 | 1,480 | 61% | 0.4% | 1.7% |
| | 299 | 1,998 | 58% | 0.4% | 1.6% |
| The largest hubs, with a median degree of 270 | none | 0 | 40.2% | 0% | 1.6% |
| | 75 | 7,338 | 37.7% | 0% | 2.0% |
| | 150 | 14,719 | 31.5% | 0% | 2.7% |
| | 299 | 25,220 | 28.1% | 0% | 6.0% |

**An allowance can cost the overall estimate.** It stays right on average, but each held edge leaves one place fewer for the rest of the network. Above, holding a quarter of the budget raised the overall error by a quarter, and holding most of it nearly quadrupled it. The largest allowance can leave just two places, and the overall estimate is then of little use.

**A watched node's count is still an estimate, even when all its edges are held.** A triangle's third side joins two of the node's neighbors, and is usually ordinary. Unless it comes last, the triangle is only found if that side was kept. That's the 58% that remains above, where every edge of the typical nodes is held. A larger budget lowers it.

## Raising the budget
You can raise a budget as often as you like, say to give one stream the share of another that has ended. The raise changes no count, degree or sampled edge, and leaves the watch list and the allowance alone. The next edges are all kept until the sample is full again, and room that isn't used yet takes no memory. Asking for the present budget does nothing.

```stet
import graphs/triangles { Estimator }
import random

fn main() {
  var rng = random.new(42)
  var network = Estimator<Int>.new(budget: 100)
  for node in 1..=1000 { network.add(node, -node, rng.float()) }

  network.raise_budget(200) catch refusal { Console.print("refused: {refusal}") }
  for (a, b) in [(1, 2), (2, 3), (3, 1)] { network.add(a, b, rng.float()) }

  Console.print("sampled: {network.sampled_edges().size} of {network.budget}")  // 103 of 200
  Console.print("triangles: {network.triangles.estimate().to_fixed(1)}")  // 1.0

  // This prints "refused: the budget can't be lowered".
  network.raise_budget(150) catch refusal { Console.print("refused: {refusal}") }
}
```

Until an edge has been dropped or evicted, a raise is just like having started with the new budget. After that it's a *late* raise. The counts stay right on average, since each find is scaled by the chances that its own sides had, but the lost edges don't come back.

**A late raise can be at most `edges_seen - 2`.** A larger one fails with `:ahead_of_stream`, since counts are promised to be exact for the first `budget + 1` edges, and they no longer can be. So a budget of 100,000 can be doubled up to edge 100,000, or from edge 200,002 on. In between, ask for less or try again later.

**Raise as early as you can.** These errors are for a ring of 2 million edges, as the root mean square of 200 runs. To repeat the second row, build bench/raise.stet and give it `2000000 20000 40000 1 200`.

| Budget | Error in the triangles |
|-|-:|
| 20,000 throughout | 1.6% |
| 20,000, and 40,000 from halfway | 1.3% |
| 20,000, and 200,000 from halfway | 0.9% |
| 40,000 throughout | 0.8% |

## The demo
demo/main.stet reads an edge list, and watches the nodes that you name. They share a quarter of its budget of 100,000 as their allowance.

    $ stet build demo/main.stet -o tmp/demo
    $ printf 'ann bo\nbo cy\ncy ann\ncy di\n' | tmp/demo cy
    edges 4, triangles 1, clustering 0.600 (exact)
    cy: degree 3, triangles 1, clustering 0.333

Each edge is a line with two names in UTF-8, separated by spaces or tabs. Blank lines are skipped, and so is a comment, which is a line whose first word starts with #. Byte order marks at the very start of any line are ignored, so files that have them can be joined.

At any of these, the demo prints no estimates, logs the line's number and what to change, and exits with 1.
- A line that should be an edge, but isn't two names in UTF-8.
- A name that begins or ends with a comma, as in `1, 2`. `Smith,J` is fine.
- A name that has a control character, Unicode white space such as a no-break space, U+200B or U+FEFF.
- A second name that starts with #. Take the # off names such as hashtags, in both places, since a line that begins with one is a comment.
- A CR with something besides ASCII white space both before and after it on its line, even in a comment. Lines should end in LF or CR LF.

**It can still misread two things, and say "exact".**
- It can't tell a heading such as `4 3` or `from to` from an edge. Remove the heading, or put a # before it.
- Other names that only look alike remain different nodes, such as `é` as one character and as `e` with a combining accent, or a Latin `a` and a Cyrillic one.

## Cost
Memory depends on the budget and the watch list, and not on the stream's length. On average, an edge takes time in proportion to the smaller of its ends' degrees in the sample. These are for bench/main.stet's ring of 100 million edges and 950 million triangles. The error depends on the random numbers, so it's given as the root mean square and the worst of several runs. Other networks can have much larger errors.

| Budget | Time | Memory | Typical error | Worst error |
|-:|-:|-:|-:|-:|
| 100,000 | 8 s | 31 MB | 2.6% | 6.2% in 40 runs |
| 1,000,000 | 22 s | 275 MB | 0.3% | 0.4% in 20 runs |

Those have no allowance. A held edge is indexed twice, so it takes up to twice the memory. With half of the larger budget held, the ring took 356 MB and about a tenth longer.

**An allowance can slow a dense network much more,** since each triangle's sides have to be looked up. A clique of 1,500 nodes, with a budget of 500,000 and one watched node, takes 10 s. With an allowance of 1,500 it takes 18 s, and an earlier version took 26 s.

**A late raise costs memory, however small it is,** since the estimator then has to know when each new edge in the sample came. With a budget of 500,000 that was doubled in 1, 50 or 100 raises, the ring took 345 to 368 MB, and no more time. That's up to a third more memory than starting with 1,000,000, but a third is no ceiling. bench/raise.stet takes 252 MB for `20000000 100000 1000000 1 1`, against 175 MB when it starts at 1,000,000.

## What's proved
These are proved for Int, Text and `(Int, Text)` nodes, with any edges, any random numbers, any allowance and any raises, however long the stream. Once `is_exact()` is false, no proof says that an estimate is near the truth, or right on average. That's [only tested](#whats-only-tested-or-checked).

**Counts**
- For the first `budget + 1` edges, while `is_exact()`, the counts of triangles and wedges are exact, and so are each watched node's triangles: `found` is the true number, and `missed` is 0.
- After that, `found` is never more than the true number, so long as no edge is repeated. If nothing was found, the estimate is 0, so a network without triangles is never said to have any.
- A watched node's degree is always the number of accepted edges that touch it.
- Each edge adds to `found` just the triangles and wedges that it makes with the sample as it was on arrival, whatever is then dropped or evicted. The same goes for a watched node's triangles.
- A count's estimate is `found` plus `missed`, and never goes down, even by rounding.
- The overall clustering ratio is three times the estimate of triangles over that of wedges, and a node's is its estimate of triangles over its pairs of neighbors. Each is capped at 1, is never negative, and is none exactly when it would divide by 0.
- The watched nodes' mean clustering is the average of their uncapped ratios, for those whose degree is at least 2, and only that average is capped. It's between 0 and 1, and is none exactly when there's no such node. So while `is_exact()`, it's worked out from the true counts.

**The sample**
- The sample never has more edges than the budget that was last set. It keeps every accepted edge that arrives while it has room.
- A watched node's first edges, up to the allowance, are always in the sample. An edge is held exactly when it arrives while one of its ends is watched and has a degree under the allowance. It then never leaves. `edges_held()` and `held_degree()` count just those edges.
- A full sample has at least two ordinary edges. Say that it has s, in places numbered from 0. The stream's nth ordinary edge evicts the one at place floor(random × n), or is dropped if there's no such place. A held edge evicts the one at place floor(random × s). No other edge leaves.
- A raise that's accepted sets the budget, and changes no count, degree, sampled or held edge, watched node or allowance. Asking for the present budget changes nothing.

**Scales**

Each triangle or wedge that's found stands for some number of them in the whole stream, called its *scale*. It adds 1 to `found`, and the rest to `missed`. These scales are proved, to one part in 10^14, but only until the first [late raise](#raising-the-budget).
- The scale is 1 until an edge has been lost, and whenever the find uses only held edges of the sample.
- Otherwise, say that n ordinary edges came earlier, and s of them are in the sample. The scale is n / s if the find uses one of those, and n(n − 1) / (s(s − 1)) if it uses two.

**What's accepted**
- An edge is refused exactly when it's a self-loop, has a bad random number or is already in the sample. The refusal names the first of those that applies.
- A raise is refused in just two cases. One is a lower budget. The other, once an edge has been lost, is a higher budget that's more than `edges_seen - 2`.
- A refused edge or raise changes nothing.
- An allowance is refused exactly when it's negative, or when it times the number of distinct watched nodes is more than the budget less 2.
- `watched` has each node of the watch list once, in the list's order.

Other types of node run the same code, but the proofs don't cover them. Nor do they limit the rounding that builds up as floats are added to `missed`, or are added up for the mean.

## What's only tested or checked
- That those places and scales make the estimates right on average. With and without an allowance, tests compare each step with a slow model, for Int and Text nodes, and average the estimates over every possible sample of a small network. Without one, they check the error on streams of up to 100 million edges. Nothing checks that your random numbers are fair.
- The scales after a late raise. Tests compare them with a model that follows the chance of each pair of edges, average the estimates over every possible sample of small networks, with and without an allowance, and check the error on 20 million edges with 1,000 raises.
- That the mean clustering is right on average unless it can reach its cap, and that its rounding is small. Tests average it over every possible sample of small networks, compare it with the true mean while the counts are exact, and check it on the ring of a million nodes.
 with the stream, or with room that isn't used. Tests run hubs that fade, long streams of new nodes and many raises under a limit on the heap. How often spare room is trimmed is proved, but that this frees it is only tested.
- That a program which imports the package passes `stet release`. test/readme.sh tries the examples above. slow/importer.sh, which has to be run by hand, tries every method with four types of node.
- That an estimator without an allowance gives the same answers, to the last bit, as it did before there were allowances or raises.
- The demo.
- The times, sizes and errors in the tables were measured by hand.
- It would panic after 2^56 edges, or if a count reached 2^63. Both are checked at run time, and no count can get there while the number of edges times the budget is less than 2^63. After a late raise, it's also checked at run time that each scale is finite, and that no node's count of sampled edges overflows. Only a bug could fail those.
