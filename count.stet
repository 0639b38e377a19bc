// A running count of things that only show up when the sample happens to have their edges.

import ./reservoir { Scale, Scales }

// The part that's certain is kept as an integer, so that an exact count is never rounded.
pub type Count {
  // How many were found in the sample. The true number is at least this, if no edge was repeated.
  pub readonly found: Int,

  // An estimate of how many more there were.
  pub readonly missed: F64,
}
  claim @found >= 0 and @missed >= 0.0
  claim if @found == 0 { @missed == 0.0 }

// Some triangles or wedges that were found, by how many of their earlier sides are ordinary edges.
pub data Finds { certain: Int = 0, one_ordinary: Int = 0, two_ordinary: Int = 0 }

// Some finds, with how many of the whole stream's each stands for.
pub data ScaledFinds { finds: Finds, scales: Scales }

pub fn Count.zero() -> Count { Count { found: 0, missed: 0.0 } }

// An estimate of how many there are in the whole stream.
pub fn Count.estimate(self) -> F64 {
  claim identical(result, F64(@found) + @missed)
  claim result >= F64(@found)
  claim if @missed == 0.0 { result == F64(@found) }

  F64(@found) + @missed
}

// Returns the count after some more are found, each scaled for the chance that its sides were kept.
pub inline fn with_finds(count: Count, more: ScaledFinds) -> Count {
  proved require more.finds.none_is_negative()
  claim has_gained(result, count, more.finds, more.scales)

  ScaledFinds { finds, scales } = more
  if finds == Finds {} { return count }  // Most edges of a long stream find nothing.
  with_certain = increased(count, finds.certain, 1.0)
  with_one_ordinary = increased(with_certain, finds.one_ordinary, scales.one_edge)
  if finds.two_ordinary == 0 { return with_one_ordinary }  // Wedges never need the second scale.
  increased(with_one_ordinary, finds.two_ordinary, scales.two_edges)
}

// Returns the count after `more` are found, each of which stands for `scale` in the whole stream.
fn increased(count: Count, more: Int, scale: Scale) -> Count {
  proved require more >= 0
  claim result.found == count.found + more
  claim result.missed == count.missed + F64(more) * (scale - 1.0)
  claim result.estimate() >= count.estimate()
  claim if scale == 1.0 { result.missed == count.missed }

  found = count.found.checked_add(more) else panic("a count has reached 2^63")
  missed = count.missed + F64(more) * (scale - 1.0)

  // Neither part falls, and rounding can't make their sum fall.
  prove missed >= count.missed
  prove F64(found) >= F64(count.found) >= 0.0
  prove F64(found) + missed >= F64(found) + count.missed
  prove F64(found) + count.missed >= F64(count.found) + count.missed
  Count { found, missed }
}

// Returns part / whole, or none if the whole is 0. An estimate of a part may be more than the
// whole, but the true ratio can't be over 1, so 1 is then nearer.
pub fn capped_ratio(part: F64, whole: F64) -> F64? {
  require part >= 0.0, whole >= 0.0

  claim (result is none) == (whole == 0.0)
  claim if result is some(ratio) { 0.0 <= ratio <= 1.0 }
  claim if result is some(ratio) { is_capped_ratio(ratio, part, whole) }

  if whole == 0.0 { none } else if part >= whole { 1.0 } else { part / whole }
}

// The share of a network's wedges that are closed. A triangle closes one at each of its corners.
pub fn transitivity(triangles: Count, wedges: Count) -> F64? {
  capped_ratio(3.0 * triangles.estimate(), wedges.estimate())
}

pub spec fn Count.is_exactly(self, number: Int) -> Bool { @found == number and @missed == 0.0 }

// Exactly `more` have been found since `before`, and the estimate hasn't fallen. If their scales
// are given, each that wasn't certain also stands for its scale less 1 that were missed.
pub spec fn has_gained(after: Count, before: Count, more: Finds, scales: Scales?) -> Bool {
  is_counted = after.found == before.found + more.certain + more.one_ordinary + more.two_ordinary
    and after.estimate() >= before.estimate()
  given = scales else return is_counted

  missed_by_one = F64(more.one_ordinary) * (given.one_edge - 1.0)
  missed_by_two = F64(more.two_ordinary) * (given.two_edges - 1.0)
  is_counted
    and after.missed == before.missed + missed_by_one + missed_by_two
    and (given.one_edge != 1.0 or given.two_edges != 1.0 or after.missed == before.missed)
}

pub spec fn Finds.none_is_negative(self) -> Bool {
  @certain >= 0 and @one_ordinary >= 0 and @two_ordinary >= 0
}

// The ratio is part / whole, or 1 if that's less.
pub spec fn is_capped_ratio(ratio: F64, part: F64, whole: F64) -> Bool {
  if part < whole { ratio == part / whole } else { ratio == 1.0 }
}

// With nothing found, the scales make no difference, and a count may just be left alone.
pub proof fn no_finds_need_no_scales() {
  claim every scales: Scales {
    every before: Count {
      every after: Count {
        has_gained(after, before, Finds {}, scales)
          == (after.found == before.found and after.missed == before.missed)
      }
    }
  }
}
