# Notes

## Rules that must always hold
These hold with any allowance, and after any raises.

1. All counts are exact for the first budget + 1 edges. So is the watched nodes' mean clustering, up to rounding.
2. A self-loop is refused.
3. A refused edge or raise changes nothing, so it uses up no allowance.
4. The sample never holds more edges than the budget that was last set.
5. An edge's triangles are counted before it's considered for the sample, so it can't lose one by being dropped, or by evicting one of its sides.
6. An estimated count never goes down, overall or for a watched node.
7. Estimated counts are neither high nor low on average, if the random numbers are fair.
8. Every clustering ratio is between 0 and 1, including the watched nodes' mean.
9. If each edge is sent once, no more triangles or wedges are `found` than there really are.
10. Memory depends on the budget and the watch list, and not on how long the stream is.
11. A watched node's first edges, up to the allowance, are always in the sample, however long the stream is.
12. A raise of the budget loses nothing that has been counted or sampled.

## Other rules
- A bad random number is refused even when the edge doesn't need one. Negative zero counts as 0.
- No margin of error is given.
- The watch list is fixed at the start. A watched node that never appears has counts of 0.
- A held edge counts as held at both of its ends, so a node can have more held edges than the allowance.
- Only ASCII white space separates the demo's names. That includes a form feed, but not a vertical tab.
- A comment in the demo's input needn't be UTF-8.
- The demo logs and skips a refused edge.
- A line that has only Unicode white space, U+200B to U+200D, U+2060 or U+FEFF has no name, so the demo skips it as blank, unless it has a CR in the middle.
