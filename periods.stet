// Corrects the scales after a late raise, which is one that comes after an edge has been lost.
//
// The usual scales take every ordinary edge to be as likely to be in the sample as any other. A
// late raise ends that, since the next edges are all kept and the lost ones can't come back. So the
// stream is split into periods, with a new one at each late raise and each time that the sample is
// full again. Any sampled edge is as likely to be evicted as any other, so the edges of two periods
// keep the ratio between their chances for good. It's enough to know when each one arrived.

import ./graph { Edge }
import ./reservoir { Scale, Scales }

// An edge that arrives in a period is `one_edge` times as likely to be in the sample as an edge of
// the first period is, and two of them are `two_edges` times as likely to be there together.
data Period { start: Size, one_edge: F64, two_edges: F64 }

const first_period = Period { start: 0, one_edge: 1.0, two_edges: 1.0 }

// Some edges, or pairs of them. One that's k times as likely to be in the sample as if it were of
// the first period has a weight of 1 / k.
pub data Tally { count: Int = 0, weight: F64 = 0.0 }

// This only lists the sample's ordinary edges that arrived after the first period, so it's empty
// unless there has been a late raise.
pub type Periods<Node: Key + Copy + Owned> {
  now: Period,
  arrivals: Map<Edge<Node>, Period>,

  // Each node's share of those, so that a hub's wedges are scaled without visiting its edges.
  tallies: Map<Node, Tally>,
}

pub fn Periods.new() -> Periods<Node> {
  Periods { now: first_period, arrivals: Map(), tallies: Map() }
}

pub fn Periods.has_late_raise(self) -> Bool { @now.start > 0 }

// Starts a period in which every edge is kept. The usual scales fall from these to 1, though no
// sampled edge's chance changes.
pub fn Periods.note_late_raise(edit self, edges_seen: Size, usual: Scales) {
  @now = Period {
    start: edges_seen,
    one_edge: @now.one_edge * usual.one_edge,
    two_edges: @now.two_edges * usual.two_edges,
  }
}

// Ends any such period, since edges have to compete again. The usual scales jump from 1 to these.
pub fn Periods.note_full(edit self, edges_seen: Size, usual: Scales) {
  if not @has_late_raise() { return }
  @now = Period {
    start: edges_seen,
    one_edge: @now.one_edge / usual.one_edge,
    two_edges: @now.two_edges / usual.two_edges,
  }
}

// Notes that an ordinary edge has entered the sample.
pub fn Periods.record(edit self, a: Node, b: Node) {
  claim @has_late_raise() == (old self).has_late_raise()

  if not @has_late_raise() { return }
  @arrivals[Edge { a, b }] = @now
  change_tally(edit @tallies, a, 1, @now)
  change_tally(edit @tallies, b, 1, @now)
}

// Notes that an ordinary edge has left the sample.
pub fn Periods.forget(edit self, evicted: Edge<Node>) {
  claim @has_late_raise() == (old self).has_late_raise()

  if not @has_late_raise() { return }
  period = @arrivals.swap_remove(evicted) else return
  change_tally(edit @tallies, evicted.a, -1, period)
  change_tally(edit @tallies, evicted.b, -1, period)
}

// How many times as likely an ordinary edge is to be in the sample as one of the first period.
pub inline fn Periods.likelihood(self, a: Node, b: Node) -> F64 {
  if @has_late_raise() { @period_of(a, b).one_edge } else { 1.0 }
}

// How many times as likely the ordinary edges from a and b to a corner are to be in the sample
// together as two of the first period.
pub inline fn Periods.likelihood_of_both(self, a: Node, b: Node, corner: Node) -> F64 {
  if @has_late_raise() { together(@period_of(a, corner), @period_of(b, corner)) } else { 1.0 }
}

// The mean scales of some triangles that were found by one ordinary edge, and by two.
pub inline fn Periods.triangle_scales(self, by_one: Tally, by_two: Tally, usual: Scales) -> Scales {
  if not @has_late_raise() { return usual }

  Scales {
    one_edge: by_one.mean_scale(usual.one_edge, @now.one_edge),
    two_edges: by_two.mean_scale(usual.two_edges, @now.two_edges),
  }
}

// The mean scales of the wedges that an edge between a and b makes with some ordinary edges, which
// are all of those at its ends.
pub inline fn Periods.wedge_scales(self, a: Node, b: Node, ordinary: Int, usual: Scales) -> Scales {
  if not @has_late_raise() { return usual }

  at_a = @tallies.get(a) else Tally {}
  at_b = @tallies.get(b) else Tally {}
  of_first_period = F64(ordinary) - F64(at_a.count) - F64(at_b.count)
  all = Tally { count: ordinary, weight: of_first_period + at_a.weight + at_b.weight }
  Scales { ..usual, one_edge: all.mean_scale(usual.one_edge, @now.one_edge) }
}

// When a sampled, ordinary edge arrived.
fn Periods.period_of(self, a: Node, b: Node) -> Period {
  @arrivals.get(Edge { a, b }) else @arrivals.get(Edge { a: b, b: a }) else first_period
}

// Once the later of two edges has come, they differ from two of its period only in the earlier
// one's chance.
fn together(x: Period, y: Period) -> F64 {
  (earlier, later) = if x.start <= y.start { (x, y) } else { (y, x) }
  later.two_edges * (earlier.one_edge / later.one_edge)
}

pub fn Tally.add(edit self, more: Int, likelihood: F64) {
  @count = @count.checked_add(more) else panic("a tally is no larger than the sample")
  @weight += F64(more) / likelihood
}

// The usual scale is right for the present period, so it's corrected by how the two compare.
fn Tally.mean_scale(self, usual: Scale, likelihood_now: F64) -> Scale {
  if @count == 0 { return usual }
  mean = usual * likelihood_now * @weight / F64(@count)

  // No chance is over 1, but rounding can leave a certain find's scale just under it.
  if mean < 1.0 { return 1.0 }
  Scale.of(mean) else panic("a raise makes no edge less likely to be kept, so its scale is finite")
}

// A node is forgotten with its last edge, or memory would grow with the stream.
fn change_tally<Node: Key + Copy + Owned>(
  edit tallies: Map<Node, Tally>,
  node: Node,
  more: Int,
  period: Period,
) {
  edit tally = tallies.get_or_insert(node, Tally {})
  tally.add(more, period.one_edge)
  if tally.count == 0 { tallies.swap_remove(node) }
}
