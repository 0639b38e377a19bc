// Reservoir sampling: which ordinary edges are kept, and how to make up for those that weren't.
//
// A place is a position among the sample's ordinary edges, numbered from 0. In each function here,
// `seen` ordinary edges have competed for `places` of them, not counting the edge that's arriving.
// A held edge doesn't compete, but takes one place away for good.
//
// Until a late raise, every choice of that many edges is equally likely to be the sample, and the
// scales here rely on that. After one, periods.stet corrects them.

must not panic

// The most edges that the sample may hold. A triangle is found by two sampled edges, so a smaller
// sample would say that every network has none.
pub type Budget = Int where it >= 2

// One of the caller's random numbers.
pub type Draw = F64 where 0.0 <= it < 1.0

// How many things in the whole stream are stood for by one that's found in the sample.
pub type Scale = F64 where it >= 1.0 and it.is_finite()

// The scales for something that's found by one ordinary edge, and by two.
pub data Scales { one_edge: Scale, two_edges: Scale }

// Returns the place for the arriving edge, or none if it's to be dropped. While there's room,
// that's the first free place.
pub fn choose_place(seen: Int, places: Budget, draw: Draw) -> Int? {
  require seen >= 0

  claim if seen < places { result == seen }
  claim if result is some(place) { 0 <= place < places }

  // After that, each place is chosen by an equal share of the draws, and the rest drop the edge.
  claim if seen >= places {
    drawn = (draw * (F64(seen) + 1.0)).to_int()
    if drawn is some(place) and place < places { result == place } else { result is none }
  }

  if seen < places { return seen }

  // The edge takes one of seen + 1 equally likely places, and the first few are the sample.
  (draw * (F64(seen) + 1.0)).to_int(low: 0, high: places - 1)
}

// Returns the place that an arriving held edge takes away: the first free one, or else any of them.
pub fn choose_held_place(seen: Size, places: Budget, draw: Draw) -> Size {
  // That many are in the sample, and no list is longer.
  proved require min(seen, places) <= 1 << 48
  claim if seen < places { result == seen } else { result == (draw * F64(places)).to_int() }
  claim result < places

  if seen < places { return seen }

  // Even the largest draw can't round up to the end of the places.
  prove draw * F64(places) < F64(places)
  (draw * F64(places)).to_int(low: 0, high: places - 1) else panic("a draw is less than 1")
}

pub inline fn scales_after(seen: Int, places: Budget) -> Scales {
  claim if seen <= places {
    result.one_edge == 1.0 and result.two_edges == 1.0
  } else {
    is_about(result.one_edge, F64(seen) / F64(places))
      and is_about(result.two_edges, pairs(seen) / pairs(places))
  }

  Scales {
    one_edge: scale_for_one_edge(seen, places),
    two_edges: scale_for_two_edges(seen, places),
  }
}

// One over the chance that a given earlier edge is in the sample.
pub fn scale_for_one_edge(seen: Int, places: Budget) -> Scale {
  claim if seen <= places { result == 1.0 } else { is_about(result, F64(seen) / F64(places)) }

  if seen <= places { 1.0 } else { inverse_chance(places, seen) }
}

// One over the chance that two given earlier edges are both in the sample.
pub fn scale_for_two_edges(seen: Int, places: Budget) -> Scale {
  claim if seen <= places { result == 1.0 } else { is_about(result, pairs(seen) / pairs(places)) }

  if seen <= places { return 1.0 }
  inverse_chance(places, seen) * inverse_chance(places - 1, seen - 1)
}

// This is all / kept, in a form that plainly can't round to less than 1.
fn inverse_chance(kept: Int, all: Int) -> F64 {
  require 1 <= kept < all

  claim 1.0 <= result <= 1e19  // No Int is that large.
  claim (result - F64(all) / F64(kept)).abs() <= 2e-15 * result

  1.0 + F64(all - kept) / F64(kept)
}

// How many pairs can be chosen from some things.
pub spec fn pairs(things: Int) -> F64 { F64(things) * F64(things - 1) / 2.0 }

// They differ by no more than a few roundings can explain.
spec fn is_about(actual: F64, ideal: F64) -> Bool { (actual - ideal).abs() <= 1e-14 * ideal }
