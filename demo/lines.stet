// Reads one line of an edge list. A line that's likely to mean something else to its author is
// refused, since a misread list gives wrong counts that are still marked as exact.

pub type BadLine = not_utf8 | not_two_names | stray_comma

pub BadLine is Shown {
  fn text(self) -> LogLine {
    match self {
      :not_utf8 => "it isn't UTF-8"
      :not_two_names => "expected two names"
      :stray_comma =>
        "a name can't begin or end with a comma, so separate the names with just a space"
    }
  }
}

// Returns the line's two names, or none if it's blank or a comment.
pub fn parse_line(line: [u8]) -> (Str, Str)? fails BadLine {
  if line.trim_start().starts_with("#") { return none }
  text = line.utf8() else fail :not_utf8
  if text.is_blank() { return none }

  names = text.words().list()
  for name in names { check_name(name) }
  [a, b] = names else fail :not_two_names
  (a, b)
}

fn check_name(name: Str) fails BadLine {
  if name.starts_with(",") or name.ends_with(",") { fail :stray_comma }
}
