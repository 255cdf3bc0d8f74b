// Makes the copy of a text that the outline reads. There, a string that spans lines is one byte of
// the line where it opens, and a here-document is blank. Spaces make up for what's left out, so
// each line of code starts at the same offset as in the text.
import ./endings { end_of_line }
import ./literals as strings { Literal }

// It's ink that means nothing to the outline.
const stand_in: u8 = 'x'

const blanks = ascii_set(" \t")

// A line whose string goes on in the next piece is cut off, and is read twice. At first it's only
// its indent, its first byte of ink and backslashes, which is enough for its own role and leaves
// open all that was open above it. Once it's finished, it's read again in whole for the lines
// below.
pub data Folding {
  text: List<u8>? = none,           // none if there's nothing to fold
  finished_line: List<u8>? = none,  // one that an earlier piece cut off
  cut_at: Size? = none,             // the start of one that begins in this piece
}

// `cut_line` is the code so far of the latest line that was cut off.
pub fn fold(text: [u8], literals: [Literal], edit cut_line: List<u8>) -> Folding {
  if literals.is_empty() { return Folding {} }

  var folded = List<u8>(), finished_line: List<u8>? = none, cut_at: Size? = none, next = 0
  folded.reserve(text.size)
  while literals.get(next) is some(first) {
    start = if first.kind == :string { start_of_line(text, first.from) } else { first.from }
    folded.extend(text[folded.size..start])
    if first.kind == :document {
      folded.grow_to(first.to, ' ')
      next += 1
      continue
    }

    end = add_code(edit folded, text, literals, edit next)
    is_cut_off = literals[next - 1].is_open
    if first.kind == :rest_of_string {
      cut_line.extend(folded[start..])
      if not is_cut_off { finished_line = replace(edit cut_line, []) }
      folded.truncate(start)
    } else if is_cut_off {
      (cut_line, cut_at) = (folded[start..].list(), start)
      folded.truncate(folded.skip(start, blanks) + 1)
      folded.grow_to(end, '\\')
    }

    folded.grow_to(end, ' ')
  }

  folded.extend(text[folded.size..])
  Folding { text: folded, finished_line, cut_at }
}

fn start_of_line(text: [u8], at: Size) -> Size {
  (text[..at].find_last_where(byte => byte is '\r' | '\n') else -1) + 1
}

// Adds the line that has the string `next`, and any more that open where that closes. Returns where
// it ends in the text.
fn add_code(edit folded: List<u8>, text: [u8], literals: [Literal], edit next: Int) -> Size {
  var done = folded.size
  loop {
    string = literals[next]

    // No comment can have begun before a string, whatever a `#` there looks like.
    for byte in text[done..string.from] {
      folded.push(if byte == '#' { stand_in } else { byte })
    }

    if string.kind == :string { folded.push(stand_in) }

    (done, next) = (string.to, next + 1)
    end = end_of_line(text, done)
    if next == literals.size or literals[next].from >= end {
      folded.extend(text[done..end])
      return end
    }
  }
}

test "what's left of each line stays where it was" {
  text = "\ta#='\n'b\"\n\" <<C # d\n c\nC\n e"
  var lexer = strings.Lexer(), cut_line = List<u8>()
  expect fold(text, lexer.read(text, :shell, 1), edit cut_line).text
    == "\tax=xbx <<C # d    \n    \n e".bytes.list()
}
