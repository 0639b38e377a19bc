import system { FakeEnv, FakeLog, FakeStdin, FakeStdout }

with Console = FakeStdout.new(), Log = FakeLog.new(), Env = FakeEnv { arguments: ["cy", "di"] }

test "it skips a self-loop, and reports on the watched nodes"
    with Stdin = FakeStdin.new("# friends\nann bo\nbo cy\nbo bo\n\ncy\tann\ncy di\n") {
  expect main() == 0
  expect Console.out.utf8_lossy().lines() == [
    "edges 4, triangles 1, clustering 0.600 (exact)",
    "cy: degree 3, triangles 1, clustering 0.333",
    "di: degree 1, triangles 0, clustering undefined",
  ]
}

test "a line that isn't an edge stops it" with Stdin = FakeStdin.new("ann bo\ncy\n") {
  expect main() == 1
  expect Console.out.is_empty()
}
