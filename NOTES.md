# Notes

## Open questions about the spec
- **What if an edge arrives twice?** The spec says that none does, and a bounded sample can't always tell. A repeat of an edge that's in the sample is refused. Any other repeat counts as a new edge, and inflates the results. A list that gave each edge in both directions, at ten times the budget, came out 4.6 times too high. Noticing every repeat would need memory for every edge.
- **What form has the random number?** We take a float with 0 <= r < 1, and refuse any other, even while the sample has room and doesn't need it.
- **Which overall clustering ratio is meant?** We give transitivity: the share of all pairs of neighbors that are linked. The mean of every node's ratio would need memory for every node.
- **Should an estimate say how far off it may be?** We give no margin of error, and `found` is a poor guide to one. Where 500,000 triangles shared one edge, and a tenth of the edges were kept, all 200 runs found over 50,000, yet they ranged from 90% too low to five times too high. A margin would need more counts to be kept.
- **May a name in the demo start with #?** A line that starts with one is skipped as a comment, without a word, so `#tag ann` is lost though `ann #tag` is counted. The alternative is that only a # followed by a space starts a comment, and then `#ann bo` would be an edge.

## Rules that must always hold
1. While every edge still fits in the sample, all my counts are exact.
2. A self-loop is refused, and a refused edge changes nothing.
3. The sample never holds more edges than my budget.
4. An edge's triangles are counted before it's considered for the sample, so it can't lose one by being dropped, or by evicting one of its sides.
5. A triangle estimate never goes down, overall or for a node that I watch.
6. Estimated counts are neither high nor low on average, if my random numbers are fair.
7. A clustering ratio is between 0 and 1.
8. If I send each edge once, no more triangles or wedges are `found` than there really are.
9. Memory depends on my budget and my watch list, and not on how long the stream is.

## Other rules
- If an edge has several faults, the refusal names the first of: a self-loop, a bad random number, a repeat.
- Once the sample is full, the nth accepted edge takes slot floor(random × n) if that's under the budget, and is dropped otherwise.
- The watch list is fixed at the start and keeps its order. A node that's listed twice is watched once, and one that never appears has counts of 0.
- The demo skips blank lines and those whose first word starts with #, whatever bytes follow. It logs and skips a refused edge, and exits with 1 at any other line that isn't two names in UTF-8.
