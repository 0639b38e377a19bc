# Reviews

## 2027-01-08, at a304ff7
**No bug found.**

### What was tried
- About 4,000 random networks of 9 to 13 edges, with budgets from 2 to 5, allowances, and raises that were early, late, back to back or refused. Each was followed through every possible sample. After every edge, the mean of each estimate was within 10^-10 of the true count. Refusals, sample sizes and held edges were as NOTES.md says, and no estimate fell.
- Streams of 4.5 million edges with known answers: a clique, a star, a star whose ids are multiples of 2^32, separate pairs, and triangles that all share one edge. Each ran with no raise, one raise and 42,000 raises. Also 2 million raises in one stream, and a budget of 2 raised to 2,000 halfway through 100 million edges. Nothing panicked, and the slowest run took 20 s.
- Random numbers of NaN, infinity, 1, just under 0, -0 and just under 1, and the largest and smallest Ints as nodes and raises. The largest budget and allowance.
- The demo, with CR LF, tabs, byte order marks, no last newline, no input, a folder, a name of 50 MB and odd watched names.
- test/readme.sh and slow/importer.sh pass, and the README's 1.3% for a raise halfway repeats.

### For the owner to decide
README.md or NOTES.md names each of the first five, but they could still hurt a user.
1. **A stream that has just outgrown its budget can't be given more.** With a budget of 3, send 1–2, 1–3, 1–4 and 1–5. Raising to 4, to 5 or to 2^63 − 1 then fails with `:ahead_of_stream`. The ticket only asks to refuse a lower budget. Edges go on being lost while the caller waits to try again. This is the open question in NOTES.md.
2. **A late raise costs memory and time, however small it is.** Over 20 million separate pairs, a budget of 1,000,000 took 317 MB, and 414 MB when it was raised by 1 four times. On the clique, raising 100,000 by 1 eleven times took it from 3.2 s to 5.6 s. The README's "up to a third more" memory is for doubling, and isn't a limit: bench/raise.stet took 251 MB for `20000000 100000 1000000 1 1`, and 175 MB when it started at 1,000,000.
3. **A repeat is counted again, with no warning, unless its first copy is in the sample.** Give the demo a ring of 50,000 nodes, each linked to the 10 on either side, listed node by node in both directions. It logged 232,919 repeats and accepted the other 267,081. It printed 9.2 million triangles and a clustering of 1.000, where the truth is 2.25 million and 0.711.
4. **An estimate can be far off though many triangles were found.** Send 0–1, and then link 2.25 million other nodes to both ends, with a budget of 100,000. One run found 92,403 triangles and estimated 161,489, of 2.25 million. With an allowance for 0 and 1, it was within 0.3%.
5. **The demo drops an edge whose first name starts with #,** but accepts such a name in second place. `ann #x`, `#x bo`, `bo ann` gives "edges 2, triangles 0", marked as exact.
6. **The demo takes an invisible character as part of a name.** It drops a byte order mark at the start of its input, but not the second one when two files are joined. So `printf '\xef\xbb\xbfann bo\nbo cy\n\xef\xbb\xbfcy ann\n'` gives 0 triangles, marked as exact. A no-break space after a name does the same, and a vertical tab before `# a` makes that line an edge.
