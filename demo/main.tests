import system { FakeEnv, FakeLog, FakeStdin, FakeStdout }

// A run's exit code, and all that it printed and logged.
data Outcome { code: u8, output: Text, log: List<Text> }

fn run(input: [u8], watching: List<Text> = []) -> Outcome {
  with Stdin = FakeStdin.new(input),
      Console = FakeStdout.new(),
      Log = FakeLog.new(),
      Env = FakeEnv { arguments: watching } {
    code = main()
    Outcome { code, output: Console.out.utf8_lossy(), log: Log.lines }
  }
}

fn printed(lines: [Text], log: List<Text> = []) -> Outcome {
  Outcome { code: 0, output: lines.join("\n") + "\n", log }
}

fn stopped(reason: Text) -> Outcome { Outcome { code: 1, output: "", log: [reason] } }

fn Outcome.is_stop_at(self, line_number: Int) -> Bool {
  @log is [reason] and self == stopped(reason) and reason.starts_with("line {line_number}: ")
}

const one_edge = printed(["edges 1, triangles 0, clustering undefined (exact)"])
const one_triangle = printed(["edges 3, triangles 1, clustering 1.000 (exact)"])

test "the demo skips a self-loop, and reports on the watched nodes" {
  input = "# friends\nann bo\nbo cy\nbo bo\n\ncy\tann\ncy di\n"
  expect run(input, watching: ["cy", "di"])
    == printed(
      [
        "edges 4, triangles 1, clustering 0.600 (exact)",
        "cy: degree 3, triangles 1, clustering 0.333",
        "di: degree 1, triangles 0, clustering undefined",
      ],
      log: ["skipped line 4: an edge can't join a node to itself"],
    )
}

test "an indented comment isn't an edge" {
  expect run("ann bo\n  #cy ann\nbo cy\n")
    == printed(["edges 2, triangles 0, clustering 0.000 (exact)"])
}

test "a comment needn't be UTF-8" {
  expect run(concat(["# caf", [0xe9], "\nann bo"])) == one_edge
}

type Space = space | tab

// A line that begins with these spaces and a #, and then has these words, which may be any bytes.
fn comment_line(indent: [Space], words: [List<u8>]) -> List<u8> {
  spaces = indent.map(space => if space is :tab { "\t" } else { " " }).join("")
  concat([spaces, "#", words.join(" ").filter(byte => byte != '\n'), "\n"])
}

test "no comment changes the answer, unless it may hide a line" (
  indent: List<Space>,
  words: List<List<u8>>,
) {
  comment = comment_line(indent, words)
  if comment.split('\r').filter(part => not part.trim().is_empty()).size > 1 {
    expect run(comment).is_stop_at(1)
    return
  }

  input = concat([comment, "ann bo\n", comment, "bo cy\ncy ann\n", comment])
  expect run(input, watching: ["cy", "di"]) == printed([
    "edges 3, triangles 1, clustering 1.000 (exact)",
    "cy: degree 2, triangles 1, clustering 1.000",
    "di: degree 0, triangles 0, clustering undefined",
  ])
}

test "a line with one name or three stops the demo" {
  line = each("cy", "ann bo cy")
  expect run("ann bo\n{line}\n", watching: ["cy", "di"]) == stopped("line 2: expected two names")
}

test "a refused edge is logged with its line" {
  log: List<Text> = [
    "skipped line 3: an edge can't join a node to itself",
    "skipped line 4: the edge has already been added",
  ]

  expect run("a b\n\nb b\nb a\n") == Outcome { ..one_edge, log }
}

test "a line that isn't UTF-8 stops the demo" {
  expect run(['a', ' ', 0xff], watching: ["cy", "di"]) == stopped("line 1: it isn't UTF-8")
}

// A triangle, and then more edges at one of its corners.
fn triangle_with_leaves(edges: Int) -> Text {
  "ann bo\nbo cy\ncy ann\n" + List.filled_by(edges - 3, leaf => "cy {leaf}\n").join("")
}

test "past its budget, the demo says that the counts are estimated" {
  expect run(triangle_with_leaves(budget + 2), watching: ["cy", "di"]) == printed([
    "edges 100002, triangles 1, clustering 0.000 (estimated)",
    "cy: degree 100001, triangles 1, clustering 0.000",
    "di: degree 0, triangles 0, clustering undefined",
  ])
}

test "the distinct watched nodes share a quarter of the budget, rounded down" {
  expect allowance_for([]) == 0
  expect allowance_for(["ann"]) == 25_000
  expect allowance_for(["ann", "bo", "ann", "cy"]) == 8333
  expect allowance_for(List.filled_by(25_000, node => "{node}")) == 1
  expect allowance_for(List.filled_by(25_001, node => "{node}")) == 0
}

test "the demo needn't watch anyone" { expect run("ann bo\n") == one_edge }

test "with no input, the demo reports each watched node once" {
  expect run("", watching: ["bo", "ann", "bo"]) == printed([
    "edges 0, triangles 0, clustering undefined (exact)",
    "bo: degree 0, triangles 0, clustering undefined",
    "ann: degree 0, triangles 0, clustering undefined",
  ])
}

test "a form feed separates names" { expect run("1\u{c}2\n2 3\n3 1\n") == one_triangle }

test "names aren't read as numbers" {
  expect run("1 2\n2 3\n3 01\n") == printed(["edges 3, triangles 0, clustering 0.000 (exact)"])
}

test "a note after an edge stops the demo" {
  expect run("1 2\n2 3 # note\n") == stopped("line 2: expected two names")
}

test "a comma at either end of a name stops the demo, and one inside a name doesn't" {
  reason = "a name can't begin or end with a comma, so separate the names with just a space"
  expect run("1, 2\n2, 3\n3, 1\n") == stopped("line 1: {reason}")
  expect run("1 2\n2 ,3\n") == stopped("line 2: {reason}")
  expect run("Smith,J Lee,K\n") == one_edge
}

table Separator | written: Str {
  space         | " "
  tab           | "\t"
  comma         | ","
}

type Gap = List<Separator> where it.size <= 3

fn gap_text(gap: Gap) -> Text { gap.map(part => part.written).join("") }

test "names that are set apart by spaces are read, and by any commas are refused" (gaps: [Gap; 3]) {
  (before, between, after) = (gap_text(gaps[0]), gap_text(gaps[1]), gap_text(gaps[2]))
  lines = [(1, 2), (2, 3), (3, 1)].map(((a, b)) => "{before}{a}{between}{b}{after}\n")
  outcome = run(lines.join(""))
  if between.is_empty() or lines[0].has(',') {
    expect outcome.is_stop_at(1)
  } else {
    expect outcome == one_triangle
  }
}

test "files that each begin with a byte order mark can be joined" {
  expect run("\u{feff}ann bo\nbo cy\n\u{feff}cy ann\n") == one_triangle
  expect run("\u{feff}ann bo\nbo cy\n\u{feff}\u{feff}# two\n\u{feff}\ncy ann\n") == one_triangle
}

test "an unseen character in a name stops the demo, and the reason says which" {
  (input, code) = each(
    ("ann bo\nbo cy\u{a0}\ncy ann\n", "00A0"),
    ("ann bo\nbo cy\u{200b}\ncy ann\n", "200B"),
    ("ann bo\nbo cy\u{3000}\ncy ann\n", "3000"),
    ("ann bo\nbo cy\u{feff}\ncy ann\n", "FEFF"),
    ("ann bo\n\u{b}# a\n", "000B"),
    ("ann bo\n \u{feff}bo cy\n", "FEFF"),
    ("ann bo\nbo\u{a0}cy\n", "00A0"),
  )

  reason = "a name has the unseen character U+{code}, so remove it or use a plain space"
  expect run(input) == stopped("line 2: {reason}")
}

test "a line that only looks blank has no name, and is skipped" {
  blank = each("\u{a0}", "\u{b}", " \u{feff}", "\u{200b} \u{3000}", "\u{200c}")
  expect run("ann bo\n{blank}\nbo cy\ncy ann\n") == one_triangle
}

test "a name can be in any script, and have a non-joiner" {
  expect run("zoë 李\n李 a\u{200c}b\na\u{200c}b zoë\n") == one_triangle
}

type Marks = Int where 0 <= it <= 3

test "no byte order marks at the start of any kind of line change the answer" (marks: [Marks; 6]) {
  lines = ["ann bo\n", "# two\n", " bo cy\r\n", "\n", "\t#cy di\n", "cy ann"]
  marked = List.filled_by(lines.size, at => "\u{feff}".repeat(marks[at]) + lines[at])
  expect run(marked.join("")) == one_triangle
}

test "a second name that starts with # stops the demo, and a # later in a name doesn't" {
  expect run("ann #x\n#x bo\nbo ann\n")
    == stopped("line 1: a name can't start with #, which marks a comment, so take the # off")
  expect run("C# F#\n#x bo\nF# Go\nGo C#\n") == one_triangle
}

test "a CR inside a line stops the demo, even in a comment, and one at either end doesn't" {
  reason = "it has a CR in the middle, so end each line with LF or CR LF"
  expect run("# list\r1 2\r2 3\r3 1\r") == stopped("line 1: {reason}")
  expect run("1 2\n2\r3\n") == stopped("line 2: {reason}")
  expect run("# list\r\n1 2\r\n\r\n2 3\r\r\n3 1\r") == one_triangle
  expect run("1 2\n\u{feff}\r2 3\n \r3 1\r\u{c}") == one_triangle
}

table LineEnd | written: Str {
  lf          | "\n"
  cr_lf       | "\r\n"
  cr_cr_lf    | "\r\r\n"
  lf_cr       | "\n\r"
  cr          | "\r"
  padded_cr   | " \r\t"
}

test "no line is lost, however the lines end" (ends: [LineEnd; 4], comment_at: u8) {
  var lines: List<Text> = ["1 2", "2 3", "3 1"]
  lines.insert(comment_at % 4, "# list")
  outcome = run(List.filled_by(lines.size, at => lines[at] + ends[at].written).join(""))
  match ends[..3].find_where(end => not end.written.has('\n')) {
    some(at) => expect outcome.is_stop_at(at + 1)
    none => expect outcome == one_triangle
  }
}
