test "an edge takes the next free place while there's room" (draw: Draw) {
  expect choose_place(0, 3, draw) == 0
  expect choose_place(2, 3, draw) == 2
}

test "the eighth edge has one chance in eight of each place" {
  chosen = List.filled_by(8, eighth => choose_place(7, 3, F64(eighth) / 8.0))
  expect chosen == [0, 1, 2, none, none, none, none, none]
  expect choose_place(7, 3, 0.37499) == 2
}

test "the trillionth edge has one chance in a trillion of each place" {
  chosen = List.filled_by(5, place => choose_place(999_999_999_999, 3, (F64(place) + 0.5) / 1e12))
  expect chosen == [0, 1, 2, none, none]
}

test "the largest draw drops an edge, however long the stream" {
  expect choose_place(each(2, 3, 1 << 53, Int.max_value()), 2, 1.0 - F64.epsilon() / 2.0) is none
}

test "a held edge takes the next free place while there's room" (draw: Draw) {
  expect choose_held_place(2, 3, draw) == 2
}

test "a held edge has an equal chance of each place in a full sample, however long the stream" {
  seen = each(4, 5, 1 << 56)
  chosen = List.filled_by(8, eighth => choose_held_place(seen, 4, F64(eighth) / 8.0))
  expect chosen == [0, 0, 1, 1, 2, 2, 3, 3]
}

test "the largest draw gives a held edge the last place" {
  places = each(2, 3, 5, 100_000, (1 << 48) - 1)
  expect choose_held_place(places, places, 1.0 - F64.epsilon() / 2.0) == places - 1
}

test "nothing is scaled while every earlier edge is in the sample" {
  seen = each(0..=4)
  expect scale_for_one_edge(seen, 4) == 1.0 and scale_for_two_edges(seen, 4) == 1.0
}

test "a scale is all the possible samples, over those that have the edges" {
  seen = each(3..=9)
  places = each(2..seen)

  // A sample is a number with a bit for each edge.
  samples = List.filled_by(1 << seen, bits => u64(bits)).filter(bits => bits.count_ones() == places)
  with_one = samples.count(bits => bits & 1 == 1)
  with_two = samples.count(bits => bits & 3 == 3)
  expect (scale_for_one_edge(seen, places) - F64(samples.size) / F64(with_one)).abs() < 1e-12
  expect (scale_for_two_edges(seen, places) - F64(samples.size) / F64(with_two)).abs() < 1e-12
}

test "a scale keeps growing with the stream, however long that is" {
  (seen, places, for_one, for_two) = each(
    (10_000_000, 2, 5e6, 49_999_995e6),
    (100_000_000, 100_000, 1000.0, 1_000_009.990_099_901),
    (1_000_000_000_000, 1_000_000_000, 1000.0, 1_000_000.000_999),
    (Int.max_value(), 2, F64(2).powi(62), F64(2).powi(125)),
  )

  expect (scale_for_one_edge(seen, places) / for_one - 1.0).abs() < 1e-14
  expect (scale_for_two_edges(seen, places) / for_two - 1.0).abs() < 1e-14
}

expect scale_for_two_edges(Int.max_value(), 2).is_finite()
