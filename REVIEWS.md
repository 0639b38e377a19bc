# Reviews

## 2027-01-08, at a304ff7
**No bug found.**

### What was tried
- About 4,000 random networks of 9 to 13 edges, with budgets from 2 to 5, allowances, and raises that were early, late, back to back or refused. Each was followed through every possible sample. After every edge, the mean of each estimate was within 10^-10 of the true count. Refusals, sample sizes and held edges were as NOTES.md says, and no estimate fell.
- Streams of 4.5 million edges with known answers: a clique, a star, a star whose ids are multiples of 2^32, separate pairs, and triangles that all share one edge. Each ran with no raise, one raise and 42,000 raises. Also 2 million raises in one stream, and a budget of 2 raised to 2,000 halfway through 100 million edges. Nothing panicked, and the slowest run took 20 s.
- Random numbers of NaN, infinity, 1, just under 0, -0 and just under 1, and the largest and smallest Ints as nodes and raises. The largest budget and allowance.
- The demo, with CR LF, tabs, byte order marks, no last newline, no input, a folder, a name of 50 MB and odd watched names.
- test/readme.sh and slow/importer.sh pass, and the README's 1.3% for a raise halfway repeats.

### For the owner to decide
README.md or NOTES.md names each of the first five, but they could still hurt a user.
1. **A stream that has just outgrown its budget can't be given more.** With a budget of 3, send 1–2, 1–3, 1–4 and 1–5. Raising to 4, to 5 or to 2^63 − 1 then fails with `:ahead_of_stream`. The ticket only asks to refuse a lower budget. Edges go on being lost while the caller waits to try again. This is the open question in NOTES.md.
2. **A late raise costs memory and time, however small it is.** Over 20 million separate pairs, a budget of 1,000,000 took 317 MB, and 414 MB when it was raised by 1 four times. On the clique, raising 100,000 by 1 eleven times took it from 3.2 s to 5.6 s. The README's "up to a third more" memory is for doubling, and isn't a limit: bench/raise.stet took 251 MB for `20000000 100000 1000000 1 1`, and 175 MB when it started at 1,000,000.
3. **A repeat is counted again, with no warning, unless its first copy is in the sample.** Give the demo a ring of 50,000 nodes, each linked to the 10 on either side, listed node by node in both directions. It logged 232,919 repeats and accepted the other 267,081. It printed 9.2 million triangles and a clustering of 1.000, where the truth is 2.25 million and 0.711.
4. **An estimate can be far off though many triangles were found.** Send 0–1, and then link 2.25 million other nodes to both ends, with a budget of 100,000. One run found 92,403 triangles and estimated 161,489, of 2.25 million. With an allowance for 0 and 1, it was within 0.3%.
5. **The demo drops an edge whose first name starts with #,** but accepts such a name in second place. `ann #x`, `#x bo`, `bo ann` gives "edges 2, triangles 0", marked as exact.
6. **The demo takes an invisible character as part of a name.** It drops a byte order mark at the start of its input, but not the second one when two files are joined. So `printf '\xef\xbb\xbfann bo\nbo cy\n\xef\xbb\xbfcy ann\n'` gives 0 triangles, marked as exact. A no-break space after a name does the same, and a vertical tab before `# a` makes that line an edge.

## 2027-01-08, at f066c56
**No bug found.** This review looked where the one above didn't.

### What was tried
- Importers with 14 types of node, such as u8, i128, optionals, lists, arrays, records and ranged types. Each was released, and gave the same answers to the last digit, with an allowance and late raises. So did a wrapper that was called from Python and from JavaScript. An importer can prove its own claims about a raise, and pass `must only panic explicitly`, but not `must not panic`.
- Raises whose timing depends on the sample, on the finds or on the last random number. In eight such setups, of 100,000 runs each, every mean estimate was within about two standard errors of the truth.
- Copies of an estimator, made after a late raise and finished in four tasks at once. They agreed, and left the original's estimate alone.
- Watching all 250,000 nodes of a network. Their triangles added up to three times the overall estimate, also with an allowance and a late raise. Reading the results and making refused calls after every edge didn't slow it down.
- Keys that might hash badly, after a late raise: (i, i), (i, −i), multiples of 2^64, and long names that differ only in the middle. None did.
- bench/main.stet, built before and after the ticket for raises. The answers are the same, and any difference in time is within this machine's noise. The README's table of allowances repeats exactly.
- The demo, with other formats of edge list, its own output, input that stalls inside a character, closed input, output that can't be written, 2 million refused lines, names that look like options, and 25,001 watched nodes.

### For the owner to decide
README.md or NOTES.md touches on each of these, but they could still hurt a user.
1. **A watched node's clustering is far too low on average, even where its triangles are right.** Take a ring of 1,000,000 nodes, each linked to the 5 on either side, in a random order. Every node has 30 triangles and a clustering of 0.667. With a budget of 100,000 and 1,000 watched nodes, their mean clustering over 10 runs was 0.033, though they averaged 34 triangles and the overall ratio was 0.666. With an allowance of 25, which holds all their edges, it was 0.53, and the demo gave 0.52. The README says that ratios "can be biased", but not which way or how far. Averaging more nodes or runs doesn't help.
2. **Handing an ended stream's budget to another needs more memory than it frees.** This is the ticket's own use. Four estimators with budgets of 250,000, each given 2 million separate pairs, took 249 MB. Three were then dropped in turn, and each time the first was raised by 250,000 and those left got 5 million more pairs. The budgets never added up to more than 1,000,000, but the peak was 434 MB.
3. **Coarse random numbers give a wrong answer with no warning.** On bench/main.stet's ring, with 40 million edges and a budget of 100,000, draw each number evenly from 0.00, 0.01, … 0.99. The estimate was 49 million, of 380 million, with 9,990 found. Three decimal places, 15 bits or 24 bits were enough there.
4. **A small allowance can more than double the time on a dense network.** For each a under 1,500, send a–b for every b under a, with a budget of 500,000, watching 0. It took 11 s with no allowance, 16 s with an allowance of 1, and 27 s with 1,500, which holds 0.3% of the budget. One late raise, by 1, made that last run 54 s. The README's only figure for an allowance is "a tenth longer", on a ring.
5. **The demo misreads some common edge lists, and still says "exact".** `1, 2`, `2, 3`, `3, 1` gives 0 triangles, since each comma becomes part of a name. A first line with the numbers of nodes and edges is taken as an edge, so `4 3`, `1 2`, `2 3`, `2 4` gives 1 triangle for a star. A file whose lines end in a lone CR, and which begins with a comment, gives 0 edges.
