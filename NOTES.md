# Notes

## Rules that must always hold
1. With any allowance, all my counts are exact for the first budget + 1 edges.
2. A self-loop is refused, and a refused edge changes nothing, so it uses up no allowance.
3. With any allowance, the sample never holds more edges than the budget that I last set.
4. An edge's triangles are counted before it's considered for the sample, so it can't lose one by being dropped, or by evicting one of its sides.
5. With any allowance, an estimated count never goes down, overall or for a node that I watch.
6. With any allowance, estimated counts are neither high nor low on average, if my random numbers are fair.
7. A clustering ratio is between 0 and 1.
8. If I send each edge once, no more triangles or wedges are `found` than there really are.
9. Memory depends on my budget and my watch list, and not on how long the stream is.
10. A watched node's first edges, up to my allowance, are always in the sample, however long the stream is.
11. A raise of the budget loses nothing that has been counted or sampled.
12. A refused raise changes nothing.
13. My watched nodes' mean clustering is between 0 and 1, and is the true mean, up to rounding, while the counts are exact.

## Other rules
- A repeat is noticed, and refused, only while its first copy is in the sample. Any other counts as a new edge.
- The random number is at least 0 and under 1. Any other is refused, even when the edge doesn't need it.
- If an edge has several faults, the refusal names the first of: a self-loop, a bad random number, a repeat.
- Overall clustering is transitivity: the share of all pairs of neighbors that are linked.
- No margin of error is given.
- The watch list is fixed at the start and keeps its order. A node that's listed twice is watched once, and one that never appears has counts of 0.
- An allowance is refused if it's negative, or if it times the number of distinct watched nodes is more than the budget less 2.
- An accepted edge is held if, on arrival, either end is a watched node whose degree is under the allowance. Any other is ordinary. A held edge enters the sample, takes one place and never leaves.
- A held edge counts as held at both of its ends, so a node can have more held edges than the allowance.
- Allowance that isn't used yet takes no room. Nothing is dropped until the sample is full, and it then stays full until the budget is raised.
- Once the sample is full, with s ordinary edges in it, a held edge evicts the one at place floor(random × s). The nth ordinary edge evicts the one at place floor(random × n) if that's under s, and is dropped otherwise.
- A triangle or wedge that's found is scaled by one over the chance that its earlier sides were all kept. With n earlier ordinary edges, of which s are in the sample, that's 1 if no earlier side is ordinary, n / s if one is, and n(n − 1) / (s(s − 1)) if two are. After a raise that follows a loss, those last two would break rule 6, so the chance depends on when each side arrived.
- The budget can be raised any number of times, with no random number. Asking for the present budget succeeds and changes nothing, and any lower number is refused.
- Once an edge has been lost, a raise is refused unless the new budget + 1 is less than the number of edges so far, since it would break rule 1.
- A raise changes only the budget, and room that isn't used yet takes no memory. Every edge is then kept until the sample is full again. After that the usual places apply, with n counted from the start of the stream.
- The demo's allowance is a quarter of its budget, divided among its distinct watched nodes and rounded down.
- The demo skips blank lines, and a line whose first word starts with # is a comment, which needn't be UTF-8. It logs and skips a refused edge, and stops at any other line that isn't two names in UTF-8.
- Only ASCII white space separates the demo's names: a space, a tab or a form feed, and not a vertical tab.
- A line that has only Unicode white space, U+200B to U+200D, U+2060 or U+FEFF has no name, so the demo skips it as blank, unless it has a CR in the middle.
