// Reads one line of an edge list. A line that's likely to mean something else to its author is
// refused, since a misread list gives wrong counts that are still marked as exact.

const byte_order_mark = "\u{feff}"

pub type BadLine = not_utf8 | not_two_names | stray_comma | unseen(Char) | comment_mark | inner_cr

pub BadLine is Shown {
  fn text(self) -> LogLine {
    match self {
      :not_utf8 => "it isn't UTF-8"
      :not_two_names => "expected two names"
      :stray_comma =>
        "a name can't begin or end with a comma, so separate the names with just a space"
      :unseen(c) => {
        code = Int(c).hex(4).upper_ascii()
        "a name has the unseen character U+{code}, so remove it or use a plain space"
      }
      :comment_mark => "a name can't start with #, which marks a comment, so take the # off"
      :inner_cr => "it has a CR in the middle, so end each line with LF or CR LF"
    }
  }
}

// Returns the line's two names, or none if it's blank or a comment.
pub fn parse_line(line: [u8]) -> (Str, Str)? fails BadLine {
  content = without_marks(line).trim()

  // This comes first, since a comment that ends in a lone CR would hide the lines after it.
  if content.has('\r') { fail :inner_cr }
  if content.starts_with("#") { return none }
  text = content.utf8() else fail :not_utf8
  if text.is_blank() { return none }

  var words = text.words()
  a = checked_name(words.next())
  b = checked_name(words.next())
  if words.next() is not none { fail :not_two_names }

  // The edges that list this node first would be skipped as comments.
  if b.starts_with("#") { fail :comment_mark }
  (a, b)
}

// Where files have been joined, any line may be a file's first, and an empty file leaves its mark.
fn without_marks(line: [u8]) -> [u8] {
  var rest = line
  while rest.strip_prefix(byte_order_mark) is some(after) { rest = after }
  rest
}

fn checked_name(word: Str?) -> Str fails BadLine {
  name = word else fail :not_two_names
  if name.starts_with(",") or name.ends_with(",") { fail :stray_comma }
  if name.bytes.all(byte => byte is '!'..='~') { return name }  // This only saves decoding it.
  for c in name.chars {
    if is_unseen(c) { fail :unseen(c) }
  }

  name
}

// Joiners and non-joiners aren't included, since some languages spell names with them.
fn is_unseen(c: Char) -> Bool {
  is_control = c is '\u{0}'..='\u{1f}' | '\u{7f}'..='\u{9f}'
  is_control or c.is_space() or c is '\u{200b}' | '\u{feff}'
}
