// Why folding a line at a time leaves only indents that are the text's own.
part of folding

// It's a sound folding of the text's first bytes.
spec fn is_folded_so_far(folded: [u8], text: [u8], literals: [Literal]) -> Bool {
  folded.size <= text.size
    and has_breaks_of(folded, text)
    and has_real_indents(folded, text, literals)
}

spec fn is_line_end(text: [u8], at: Int) -> Bool { at == text.size or is_break(byte_at(text, at)) }

// The literals before `next` end by `at`, and the others begin there or later.
spec fn is_between(literals: [Literal], next: Int, at: Int) -> Bool {
  0 <= next <= literals.size and every i, literal in literals {
    if i < next { literal.to <= at } else { at <= literal.from }
  }
}

// What has been added for the bytes `from..to` has their blanks, and ink for their ink.
spec fn has_same_blanks(folded: [u8], text: [u8], from: Int, to: Int) -> Bool {
  every at in from..to {
    byte_at(folded, at) == byte_at(text, at)
      or (is_ink(byte_at(folded, at)) and is_ink(byte_at(text, at)))
  }
}

spec fn has_no_break(text: [u8], from: Int, to: Int) -> Bool {
  every at in from..to { not is_break(byte_at(text, at)) }
}

pub proof fn an_indent_is_real(
  folded: [u8],
  text: [u8],
  literals: [Literal],
  start: Int,
  ink: Int,
) {
  require has_real_indents(folded, text, literals), is_indent(folded, start, ink)
  claim is_real_indent(folded, text, literals, start, ink)
}

proof fn code_is_copied(earlier: [u8], folded: [u8], text: [u8], literals: [Literal], next: Int) {
  require is_folded_so_far(earlier, text, literals),
    earlier.is_empty() or is_line_end(text, earlier.size)
  require earlier.size <= folded.size <= text.size,
    folded == earlier + text[earlier.size..folded.size]
  require is_between(literals, next, earlier.size), is_between(literals, next, folded.size)
  claim is_folded_so_far(folded, text, literals)
}

// The new line is blank, or else has its first ink at `first_ink`.
proof fn a_line_is_added(
  earlier: [u8],
  folded: [u8],
  text: [u8],
  literals: [Literal],
  first_ink: Int?,
) {
  require is_folded_so_far(earlier, text, literals), earlier.is_prefix_of(folded)
  require folded.size <= text.size, has_no_break(folded, earlier.size, folded.size)
  require match first_ink {
    some(at) => is_indent(folded, earlier.size, at)
      and is_real_indent(folded, text, literals, earlier.size, at)
    none => every at in earlier.size..folded.size { is_blank(folded[at]) }
  }

  claim is_folded_so_far(folded, text, literals)
}

proof fn a_text_is_its_own_folding(text: [u8]) { claim is_folded(text, text, []) }
