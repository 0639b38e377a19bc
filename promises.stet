// The words that `Estimator.add` uses in its claims. Most compare an estimator with what it was
// `before` it accepted an edge between a and b. None of this runs.

part of triangles

// The edge has joined the stream, and the budget, the allowance and the watch list are unchanged.
spec fn Estimator.has_accepted(self, before: Estimator<Node>, a: Node, b: Node) -> Bool {
  @edges_seen == before.edges_seen + 1
    and @stream == before.stream + [Edge { a, b }]
    and @budget == before.budget
    and @sampler.periods.has_late_raise() == before.sampler.periods.has_late_raise()
    and @allowance == before.allowance
    and @watched.keys() == before.watched.keys()
    and every node: Node { @watched.has(node) == before.watched.has(node) }
}

// The edge has found just the triangles and wedges that it makes with the sample as that was when
// it arrived, whatever was then dropped or evicted.
spec fn Estimator.has_counted(self, before: Estimator<Node>, a: Node, b: Node) -> Bool {
  kept = before.sampler.sample.edges
  @triangles.found == before.triangles.found + two_step_paths(kept, a, b)
    and @wedges.found == before.wedges.found + degree_of(kept, a) + degree_of(kept, b)
    and every node: Node {
      if before.watched.get(node) is some(earlier) {
        @watched.get(node) is some(now)
          and now.triangles.found == earlier.triangles.found + closed_at(kept, a, b, node)
      }
    }
}

// Each find stands for as many as it takes to make up for the chance that its ordinary sides were
// kept, supposing that all ordinary edges had the same chance.
spec fn Estimator.has_scaled(self, before: Estimator<Node>, a: Node, b: Node) -> Bool {
  sample = before.sampler.sample
  usual = before.sampler.uniform_scales()
  has_gained(@triangles, before.triangles, closed_in(sample, a, b, a), usual)
    and has_gained(@wedges, before.wedges, made_in(sample, a, b), usual)
    and every node: Node {
      if before.watched.get(node) is some(earlier) {
        @watched.get(node) is some(now)
          and has_gained(now.triangles, earlier.triangles, closed_in(sample, a, b, node), usual)
      }
    }
}

spec fn Estimator.has_no_lower_estimate(self, before: Estimator<Node>) -> Bool {
  @triangles.estimate() >= before.triangles.estimate()
    and @wedges.estimate() >= before.wedges.estimate()
    and every node: Node {
      if before.watched.get(node) is some(earlier) {
        @watched.get(node) is some(now) and now.triangles.estimate() >= earlier.triangles.estimate()
      }
    }
}

spec fn Estimator.has_allowance_left(self, node: Node) -> Bool {
  @watched.has(node) and degree_of(@stream, node) < @allowance
}
