// Verbatim regions run from a `wsfix:off` to the next `wsfix:on`, or else to the end of the text.
// The markers have no whitespace in them, so no fix can make or break one.
import ./lines { Line }

const marker_prefix: Str = "wsfix:"

// Returns the offsets at which regions begin and end, in turn.
pub fn find_boundaries(text: [u8]) -> List<Int> {
  var boundaries = List<Int>(), at = 0
  while text[at..].find_bytes(marker_prefix) is some(distance) {
    at += distance + marker_prefix.size
    word: Str = if boundaries.size % 2 == 0 { "off" } else { "on" }
    if text[at..].strip_prefix(word) is some(rest) and not (rest.first()?.is_letter() else false) {
      boundaries.push(at)
    }
  }

  boundaries
}

// Which sides of a line are outside every region. Only a line with a marker can differ in them.
pub data Editable { indent: Bool, end: Bool }

// Passes each line to `visit`, in order, with the sides of it that may be changed.
pub inline fn each_line(text: [u8], boundaries: [Int], visit: fn(Line, Editable)) {
  var passed = 0, next = boundaries.first() else text.size
  lines.each_line(text, line => {
    indent = passed % 2 == 0
    while next < line.end {
      passed += 1
      next = boundaries.get(passed) else text.size
    }

    visit(line, Editable { indent, end: passed % 2 == 0 })
  })
}

expect find_boundaries("wsfix:on wsfix:offset wsfix:") == []
expect find_boundaries("wsfix:off wsfix:off wsfix:only wsfix:on*/wsfix:off") == [6, 37, 47]
