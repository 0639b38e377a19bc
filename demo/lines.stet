// Reads one line of an edge list.

pub type BadLine = not_utf8 | not_two_names

pub BadLine is Shown {
  fn text(self) -> LogLine {
    match self {
      :not_utf8 => "it isn't UTF-8"
      :not_two_names => "expected two names"
    }
  }
}

// Returns the line's two names, or none if it's blank or a comment.
pub fn parse_line(line: [u8]) -> (Str, Str)? fails BadLine {
  if line.trim_start().starts_with("#") { return none }
  text = line.utf8() else fail :not_utf8
  if text.is_blank() { return none }
  [a, b] = text.words().list() else fail :not_two_names
  (a, b)
}
