// Decides which edges are in the sample. Nothing else can change the sample or its periods, so the
// periods always describe the edges that are there.

import ./graph { Edge, is_part_of, links }
import ./periods { Periods }
import ./reservoir { Budget, Draw, Scales, choose_held_place, choose_place, scales_after }
import ./sample { Sample }

pub type Sampler<Node: Key + Copy + Owned> {
  pub readonly budget: Budget,
  pub readonly edges_seen: Size = 0,
  pub readonly sample: Sample<Node>,

  // What the scales need after a late raise, which is one that comes after an edge has been lost.
  pub readonly periods: Periods<Node>,
}
  // The sample never exceeds its budget. It fills it, though that takes longer after a late raise.
  claim @sample.edges.size <= min(@edges_seen, @budget)
  claim @periods.has_late_raise() or @sample.edges.size == min(@edges_seen, @budget)

  claim @sample.held_count <= @budget - 2

// How many ordinary edges have competed for a place, and how many places the held edges leave.
pub data Contest { seen: Size, places: Budget }

pub fn Sampler.new(budget: Budget) -> Sampler<Node> {
  Sampler { budget, sample: Sample.new(), periods: Periods.new() }
}

// While there's room, any edges that were lost before a raise are left out, so new ones are kept.
pub inline fn Sampler.contest(self) -> Contest {
  spec has_room = @sample.edges.size < @budget
  claim result.seen
    == if has_room { @sample.ordinary().size } else { @edges_seen - @sample.held_count }
  claim if not @periods.has_late_raise() { result.seen == @edges_seen - @sample.held_count }
  claim result.places == @budget - @sample.held_count
  claim min(result.seen, result.places) == @sample.edges.size - @sample.held_count
  claim never panics

  edges = if @sample.edges.size < @budget { @sample.edges.size } else { @edges_seen }
  Contest {
    seen: Size.of(edges - @sample.held_count) else panic("a held edge has been accepted"),
    places: Budget.of(@budget - @sample.held_count) else panic("the allowance leaves two places"),
  }
}

// The scales of a find whose ordinary sides arrived in the present period.
pub inline fn Sampler.usual_scales(self) -> Scales {
  Contest { seen, places } = @contest()
  scales_after(seen, places)
}

pub fn Sampler.has_lost_an_edge(self) -> Bool { @sample.edges.size < @edges_seen }

// Keeps or drops the stream's next edge.
pub inline fn Sampler.offer(edit self, a: Node, b: Node, must_hold: Bool, draw: Draw) {
  proved require a != b and not links(@sample.edges, a, b)
  proved require if must_hold { @sample.held_count < @budget - 2 }
  claim @budget == old @budget and @edges_seen == old @edges_seen + 1
  claim @periods.has_late_raise() == (old @periods).has_late_raise()
  claim @has_sampled(old self, Edge { a, b }, must_hold, draw)

  spec offered = old @sample.edges + [Edge { a, b }]
  claim is_part_of(@sample.edges, offered)
  claim if old @sample.edges.size < @budget { is_permutation(@sample.edges, offered) }

  Contest { seen, places } = @contest()
  @edges_seen += 1
  evicted = if must_hold {
    @sample.put_held(choose_held_place(seen, places, draw), Edge { a, b })
  } else {
    place = choose_place(seen, places, draw) else return
    @sample.put_ordinary(place, Edge { a, b })
  }

  if evicted is some(edge) { @periods.forget(edge) }
  if not must_hold { @periods.record(a, b) }
  if evicted is none and @sample.edges.size == @budget {
    @periods.note_full(@edges_seen, @usual_scales())
  }
}

pub fn Sampler.raise_budget(edit self, budget: Budget) {
  proved require budget > @budget
  claim identical(self, Sampler { ..old self, budget, periods: @periods })
  claim if old @sample.edges.size == old @edges_seen { identical(@periods, old @periods) }

  if @has_lost_an_edge() { @periods.note_late_raise(@edges_seen, @usual_scales()) }
  @budget = budget
}

// The scales that every find has, or none once a late raise has made them differ.
pub spec fn Sampler.uniform_scales(self) -> Scales? {
  claim if not @periods.has_late_raise() and @edges_seen <= @budget {
    result is some(scales) and scales.one_edge == 1.0 and scales.two_edges == 1.0
  }

  Contest { seen, places } = @contest()
  if @periods.has_late_raise() { none } else { scales_after(seen, places) }
}

// The edge has taken the place that its random number chooses, if any, and only the ordinary edge
// that was there has left.
pub spec fn Sampler.has_sampled(
  self,
  before: Sampler<Node>,
  edge: Edge<Node>,
  must_hold: Bool,
  draw: Draw,
) -> Bool {
  Contest { seen, places } = before.contest()
  earlier = before.sample.ordinary()
  has_taken_its_place = if must_hold {
    place = choose_held_place(seen, places, draw)
    survivors = if place < earlier.size { earlier.without(place) } else { earlier }
    is_permutation(@sample.ordinary(), survivors)
  } else {
    @sample.ordinary() == match choose_place(seen, places, draw) {
      some(place) if place < earlier.size => earlier.with_item_at(place, edge)
      some(_) => earlier + [edge]
      none => earlier
    }
  }

  has_taken_its_place
    and @sample.held() == before.sample.held() + (if must_hold { [edge] } else { [] })
    and @sample.edges.size == min(before.sample.edges.size + 1, before.budget)
}
