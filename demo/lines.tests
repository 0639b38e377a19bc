import unicode

type Reading = skipped | edge(Text, Text) | refused

fn reading(line: [u8]) -> Reading {
  names = parse_line(line) catch _ { return :refused }
  if names is some((a, b)) { :edge(a, b) } else { :skipped }
}

// The code points that no name may have, from Unicode's own tables.
fn unseen_codes() -> Set<Int> {
  var codes = Set.of([0x200b, 0xfeff])
  for property in ["Control", "White_Space"] {
    ranges = unicode.property_ranges(property) else panic("Unicode has that property")
    for range in ranges.chunks(2) {
      for code in range[0]..=range[1] { codes.add(code) }
    }
  }

  codes
}

test "every character in a name is kept or refused, wherever it is" {
  unseen = unseen_codes()
  for code in 0..=0x10ffff {
    c = Char.of(u32(code)) else continue
    if c is ' ' | '\t' | '\n' | '\r' | '\u{c}' | ',' | '#' { continue }
    places = [
      ("a", "b{c}"),
      ("a", "{c}b"),
      ("a", "b{c}b"),
      ("a{c}", "b"),
      ("{c}a", "b"),
      ("a{c}a", "b"),
    ]

    // One place will do for the rarer planes, which have nothing unseen.
    for (a, b) in places.first_items(if code <= 0xffff { places.size } else { 1 }) {
      expect reading(" {a} {b}") == if unseen.has(code) { :refused } else { :edge(a, b) }
    }
  }
}

// Something from each class of text that the rules tell apart, other than what separates names.
const name_parts: List<Text> = [
  "a",
  "李",
  ",",
  "#",
  "\u{b}",
  "\u{1}",
  "\u{a0}",
  "\u{200b}",
  "\u{200c}",
  "\u{feff}",
]

test "an edge that's accepted is read the same with its names the other way around" {
  names = name_parts + name_parts.flat_map(first => name_parts.map(second => first + second))
  for first in names {
    for second in names {
      if reading("{first} {second}") is :edge(a, b) { expect reading("{b} {a}") == :edge(b, a) }
    }
  }
}
