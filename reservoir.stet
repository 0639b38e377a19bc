// Reservoir sampling: which edges are kept, and how to make up for those that weren't.
//
// Once `seen` edges have arrived, every choice of `budget` of them is equally likely to be the
// sample. In each function here, `seen` leaves out the edge that's arriving.
//
// Held edges take no part in this, so `seen`, `budget` and the slots are those of the ordinary
// edges. A held edge takes one slot away for good, and what's left is still a fair choice of them.

must not panic

// The most edges that the sample may hold. A triangle is found by two sampled edges, so a smaller
// sample would say that every network has none.
pub type Budget = Int where it >= 2

// One of the caller's random numbers.
pub type Draw = F64 where 0.0 <= it < 1.0

// How many things in the whole stream are stood for by one that's found in the sample.
pub type Scale = F64 where it >= 1.0 and it.is_finite()

// The scales for something that's found by one ordinary edge, and by two.
pub data Scales { one_edge: Scale, two_edges: Scale }

// Returns the slot for the arriving edge, or none if it's to be dropped. While there's room, that's
// the first free slot.
pub fn choose_slot(seen: Int, budget: Budget, draw: Draw) -> Int? {
  require seen >= 0

  claim if seen < budget { result == seen }
  claim if result is some(slot) { 0 <= slot < budget }

  // After that, each slot is chosen by an equal share of the draws, and the rest drop the edge.
  claim if seen >= budget {
    place = (draw * (F64(seen) + 1.0)).to_int()
    if place is some(slot) and slot < budget { result == slot } else { result is none }
  }

  if seen < budget { return seen }

  // The edge takes one of seen + 1 equally likely places, and the first few are the sample.
  (draw * (F64(seen) + 1.0)).to_int(low: 0, high: budget - 1)
}

// Returns the slot that an arriving held edge takes away: the first free one, or else any of them.
pub fn choose_held_slot(seen: Size, budget: Budget, draw: Draw) -> Size {
  // That many are in the sample, and no list is longer.
  proved require min(seen, budget) <= 1 << 48
  claim if seen < budget { result == seen } else { result == (draw * F64(budget)).to_int() }
  claim result < budget

  if seen < budget { return seen }

  // Even the largest draw can't round up to the end of the slots.
  prove draw * F64(budget) < F64(budget)
  (draw * F64(budget)).to_int(low: 0, high: budget - 1) else panic("a draw is less than 1")
}

pub inline fn scales_after(seen: Int, budget: Budget) -> Scales {
  claim if seen <= budget {
    result.one_edge == 1.0 and result.two_edges == 1.0
  } else {
    is_about(result.one_edge, F64(seen) / F64(budget))
      and is_about(result.two_edges, pairs(seen) / pairs(budget))
  }

  Scales {
    one_edge: scale_for_one_edge(seen, budget),
    two_edges: scale_for_two_edges(seen, budget),
  }
}

// One over the chance that a given earlier edge is in the sample.
pub fn scale_for_one_edge(seen: Int, budget: Budget) -> Scale {
  claim if seen <= budget { result == 1.0 } else { is_about(result, F64(seen) / F64(budget)) }

  if seen <= budget { 1.0 } else { inverse_chance(budget, seen) }
}

// One over the chance that two given earlier edges are both in the sample.
pub fn scale_for_two_edges(seen: Int, budget: Budget) -> Scale {
  claim if seen <= budget { result == 1.0 } else { is_about(result, pairs(seen) / pairs(budget)) }

  if seen <= budget { return 1.0 }
  inverse_chance(budget, seen) * inverse_chance(budget - 1, seen - 1)
}

// This is all / kept, in a form that plainly can't round to less than 1.
fn inverse_chance(kept: Int, all: Int) -> F64 {
  require 1 <= kept < all

  claim 1.0 <= result <= 1e19  // No Int is that large.
  claim (result - F64(all) / F64(kept)).abs() <= 2e-15 * result

  1.0 + F64(all - kept) / F64(kept)
}

// How many pairs can be chosen from some things.
pub spec fn pairs(things: Int) -> F64 { F64(things) * F64(things - 1) / 2.0 }

// They differ by no more than a few roundings can explain.
spec fn is_about(actual: F64, ideal: F64) -> Bool { (actual - ideal).abs() <= 1e-14 * ideal }
