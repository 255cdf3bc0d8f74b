// Makes the copy of a text that the outline reads. There, a string that spans lines is one byte of
// the line where it opens, and a here-document is blank. Spaces make up for what's left out, so
// each line of code starts at the same offset as in the text.
part proofs/folds

import ./endings { end_of_line }
import ./literals { Lexer, Literal, are_literals_of, is_inside }
import ./specs/plain_bytes { byte_at, has_breaks_of, is_blank, is_break, is_ink }
import ./whitespace { blank_bytes }

// A line starts at `start`, and has its first ink at `ink`.
pub spec fn is_indent(text: [u8], start: Int, ink: Int) -> Bool {
  0 <= start <= ink < text.size
    and (start == 0 or is_break(text[start - 1]))
    and is_ink(text[ink])
    and every at in start..ink { is_blank(text[at]) }
}

// The same indent is in the text, and is in none of its literals.
pub spec fn is_real_indent(
  folded: [u8],
  text: [u8],
  literals: [Literal],
  start: Int,
  ink: Int,
) -> Bool {
  is_indent(text, start, ink) and every at in start..ink {
    byte_at(folded, at) == text[at] and not is_inside(literals, at)
  }
}

// What the edits rely on.
pub spec fn is_folded(folded: [u8], text: [u8], literals: [Literal]) -> Bool {
  folded.size == text.size
    and has_breaks_of(folded, text)
    and has_real_indents(folded, text, literals)
}

pub spec fn has_real_indents(folded: [u8], text: [u8], literals: [Literal]) -> Bool {
  opaque

  every ink in 0..folded.size {
    every start in 0..=ink {
      not is_indent(folded, start, ink) or is_real_indent(folded, text, literals, start, ink)
    }
  }
}

// It's ink that means nothing to the outline.
const stand_in: u8 = 'x'

// A line whose string goes on in the next piece is cut off, and is read twice. At first it's only
// its indent, its first byte of ink and backslashes, which is enough for its own role and leaves
// open all that was open above it. Once it's finished, it's read again in whole for the lines
// below.
pub data Folding {
  text: List<u8>? = none,           // none if there's nothing to fold
  finished_line: List<u8>? = none,  // one that an earlier piece cut off
  cut_at: Size? = none,             // the start of one that begins in this piece
}

// `cut_line` is the code so far of the latest line that was cut off.
pub fn fold(text: [u8], literals: [Literal], edit cut_line: List<u8>) -> Folding {
  proved require are_literals_of(literals, text, text.size)
  claim never panics
  claim terminates
  claim is_folded(result.text else text, text, literals)
  claim (result.text is none) == literals.is_empty()
  claim result.finished_line is none or literals.any(literal => literal.kind == :rest_of_string)

  proof a_text_is_its_own_folding(text)
  if literals.is_empty() { return Folding {} }

  var folded = List<u8>(), finished_line: List<u8>? = none, cut_at: Size? = none, next = 0
  folded.reserve(text.size)
  while literals.get(next) is some(first) {
    invariant is_folded_so_far(folded, text, literals) and is_between(literals, next, folded.size)
    invariant folded.is_empty() or is_line_end(text, folded.size)
    invariant finished_line is none or literals.any(literal => literal.kind == :rest_of_string)
    decreases literals.size - next

    spec earlier = folded
    prove first.is_in(text)
    start = if first.kind == :string { start_of_line(text, first.from) } else { first.from }
    folded.extend(text[folded.size..start])
    proof code_is_copied(earlier, folded, text, literals, next)
    spec above = folded
    if first.kind == :document {
      folded.grow_to(first.to, ' ')
      proof a_line_is_added(above, folded, text, literals, none)
      next += 1
      continue
    }

    spec first_ink = text.skip(start, blank_bytes)
    prove first.kind != :string or (first_ink <= first.from and is_indent(text, start, first_ink))
    prove every at in start..first.from { not is_inside(literals, at) }
    end = add_code(edit folded, text, literals, edit next)
    prove first.kind != :string or is_indent(folded, start, first_ink)
    is_cut_off = literals[next - 1].is_open
    if first.kind == :rest_of_string {
      cut_line.extend(folded[start..])
      if not is_cut_off { finished_line = replace(edit cut_line, []) }
      folded.truncate(start)
    } else if is_cut_off {
      (cut_line, cut_at) = (folded[start..].list(), start)
      prove folded.skip(start, blank_bytes) == first_ink
      folded.truncate(folded.skip(start, blank_bytes) + 1)
      folded.grow_to(end, '\\')
    }

    folded.grow_to(end, ' ')
    proof a_line_is_added(
      above,
      folded,
      text,
      literals,
      if first.kind == :string { first_ink } else { none },
    )
  }

  spec earlier = folded
  folded.extend(text[folded.size..])
  proof code_is_copied(earlier, folded, text, literals, next)
  Folding { text: folded, finished_line, cut_at }
}

fn start_of_line(text: [u8], at: Size) -> Size {
  proved require at <= text.size
  claim result <= at
    and has_no_break(text, result, at)
    and (result == 0 or is_break(text[result - 1]))

  (text[..at].find_last_where(byte => byte is '\r' | '\n') else -1) + 1
}

// Adds the line that has the string `next`, and any more that open where that closes. Returns where
// it ends in the text.
fn add_code(edit folded: List<u8>, text: [u8], literals: [Literal], edit next: Int) -> Size {
  spec start = old folded.size
  spec first = literals[old next]
  proved require are_literals_of(literals, text, text.size), 0 <= next < literals.size
  proved require is_between(literals, next, folded.size),
    has_no_break(text, folded.size, literals[next].from)
  claim (old folded).is_prefix_of(folded) and has_no_break(folded, start, folded.size)
  claim folded.size <= result <= text.size and is_line_end(text, result)
  claim old next < next and is_between(literals, next, result)
  claim if first.kind == :string {
    first.from < folded.size and has_same_blanks(folded, text, start, first.from + 1)
  }

  spec above = folded
  spec first_at = next
  var done = folded.size
  loop {
    invariant has_no_break(text, done, literals[next].from) and folded.size <= done
    invariant above.is_prefix_of(folded) and has_no_break(folded, start, folded.size)
    invariant if next == first_at {
      folded.size == start == done
    } else {
      first.kind != :string
        or (first.from < folded.size and has_same_blanks(folded, text, start, first.from + 1))
    }

    decreases literals.size - next

    string = literals[next]
    spec earlier = folded

    // No comment can have begun before a string, whatever a `#` there looks like.
    for at, byte in text[done..string.from] {
      invariant earlier.is_prefix_of(folded) and folded.size == earlier.size + at
      invariant next != first_at or has_same_blanks(folded, text, start, folded.size)

      folded.push(if byte == '#' { stand_in } else { byte })
    }

    if string.kind == :string { folded.push(stand_in) }

    (done, next) = (string.to, next + 1)
    end = end_of_line(text, done)
    if next == literals.size or literals[next].from >= end {
      folded.extend(text[done..end])
      return end
    }
  }
}

test "what's left of each line stays where it was" {
  text = "\ta#='\n'b\"\n\" <<C # d\n c\nC\n e"
  var lexer = Lexer(), cut_line = List<u8>()
  expect fold(text, lexer.read(text, :shell, 1), edit cut_line).text
    == "\tax=xbx <<C # d    \n    \n e".bytes.list()
}
