test "each find adds its own scale to the estimate" {
  count = increased(increased(Count.zero(), 3, 1.0), 2, 2.5)
  expect count.found == 5 and count.missed == 3.0 and count.estimate() == 8.0
}

test "what's found stays exact where a float would round it" {
  count = increased(increased(Count.zero(), 1 << 53, 1.0), 1, 1.0)
  expect count.found == (1 << 53) + 1 and count.missed == 0.0
}

test "a find is scaled by how many of its sides are ordinary" {
  finds = Finds { certain: 100, one_ordinary: 10, two_ordinary: 1 }
  scales = Scales { one_edge: 2.0, two_edges: 6.0 }
  count = with_finds(Count.zero(), ScaledFinds { finds, scales })
  expect count.found == 111 and count.estimate() == 126.0
}
