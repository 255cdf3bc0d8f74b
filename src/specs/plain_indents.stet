// Says what a text's indents are, for the claims that a fix leaves them alone.
import ./plain_bytes { ends_line, is_blank, is_break, is_ink }

// The indent of each line that has ink, in order.
pub spec fn indents_of(text: [u8]) -> List<List<u8>> {
  last = text.last() else return []
  earlier = text[..text.size - 1]
  if is_ink(last) and blank_last_line(earlier) is some(indent) {
    indents_of(earlier) + [indent]
  } else {
    indents_of(earlier)
  }
}

// What follows the last break, if that's only blanks.
spec fn blank_last_line(text: [u8]) -> List<u8>? {
  last = text.last() else return []
  if is_break(last) { return [] }
  if is_blank(last) { (try blank_last_line(text[..text.size - 1])) + [last] } else { none }
}

pub proof fn indents_of_join(left: [u8], right: [u8]) {
  require ends_line(left)
  claim indents_of(left + right) == indents_of(left) + indents_of(right)
  claim blank_last_line(left + right) == blank_last_line(right)

  if right.size > 0 { indents_of_join(left, right[..right.size - 1]) }
}

proof fn whitespace_adds_no_indent(text: [u8], whitespace: [u8]) {
  require every byte in whitespace { not is_ink(byte) }
  claim indents_of(text + whitespace) == indents_of(text)

  if whitespace.size > 0 {
    shorter = whitespace[..whitespace.size - 1]
    whitespace_adds_no_indent(text, shorter)
  }
}

// `output` stands for `text[..done]`, and the edit replaces `text[from..to]`.
pub proof fn an_edit_of_an_end_keeps_indents(
  text: [u8],
  done: Int,
  output: [u8],
  from: Int,
  to: Int,
  replacement: [u8],
) {
  require 0 <= done <= from <= to <= text.size
  require every byte in text[from..to] { not is_ink(byte) }
  require every byte in replacement { not is_ink(byte) }
  require indents_of(output) == indents_of(text[..done]), ends_line(output), ends_line(text[..done])
  claim indents_of(output + text[done..from] + replacement) == indents_of(text[..to])

  indents_of_join(output, text[done..from])
  indents_of_join(text[..done], text[done..from])
  whitespace_adds_no_indent(text[..from], text[from..to])
}
