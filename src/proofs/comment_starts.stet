// Why the search for a comment can skip bytes, and doesn't depend on the comment's last one.
part of comments

proof fn plain_bytes_are_passed(ink: [u8], from: Int, to: Int) {
  require 0 <= from <= to <= ink.size, every at in from..to { not token_starts.has(ink[at]) }
  claim comment_from(ink, from) == comment_from(ink, to)
  decreases to - from

  if from < to {
    prove not token_starts.has(ink[from]) and token_end(ink, from) == from + 1
    plain_bytes_are_passed(ink, from + 1, to)
  }
}

pub proof fn pairs_in_a_part(text: [u8], from: Int, to: Int, one: u8, other: u8) {
  require 0 <= from <= to <= text.size

  spec ink = text[from..to]
  claim (any at in from..to - 1 { text[at] == one and text[at + 1] == other })
    == any at in 0..ink.size - 1 { ink[at] == one and ink[at + 1] == other }

  prove every at in from..to - 1 {
    text[at] == ink[at - from] and text[at + 1] == ink[at - from + 1]
  }

  prove every at in 0..ink.size - 1 {
    ink[at] == text[from + at] and ink[at + 1] == text[from + at + 1]
  }
}

pub proof fn words_in_a_part(text: [u8], from: Int, to: Int) {
  require 0 <= from < to <= text.size

  spec ink = text[from..to]
  claim has_doubtful_words(text, from + 1, to) == has_doubtful_words(ink, 1, ink.size)

  prove every at in from + 1..to - 2 {
    has_triple_quote(text, at) == has_triple_quote(ink, at - from)
  }

  prove every at in 1..ink.size - 2 {
    has_triple_quote(ink, at) == has_triple_quote(text, from + at)
  }
}
