// Why the search for a comment can skip bytes, and doesn't depend on the comment's last one.
part of comments

proof fn plain_bytes_are_passed(ink: [u8], from: Int, to: Int) {
  require 0 <= from <= to <= ink.size, every at in from..to { not token_starts.has(ink[at]) }
  claim comment_from(ink, from) == comment_from(ink, to)
  decreases to - from

  if from < to { plain_bytes_are_passed(ink, from + 1, to) }
}

pub proof fn pairs_in_a_part(text: [u8], from: Int, to: Int, one: u8, other: u8) {
  require 0 <= from <= to <= text.size

  spec ink = text[from..to]
  claim (any at in from..to - 1 { text[at] == one and text[at + 1] == other })
    == any at in 0..ink.size - 1 { ink[at] == one and ink[at + 1] == other }
}

proof fn no_quote_ends_no_string(ink: [u8], at: Int, quote: u8, count: Int) {
  require 0 <= at, is_quote(quote), count is 1 | 3, every i in at..ink.size { not is_quote(ink[i]) }
  claim string_end(ink, at, quote, count) is none
  decreases max(ink.size - at, 0)

  if at < ink.size {
    no_quote_ends_no_string(ink, at + if ink[at] == '\\' { 2 } else { 1 }, quote, count)
  }
}

proof fn strings_end_alike(one: [u8], other: [u8], size: Int, at: Int, quote: u8, count: Int) {
  require differ_in_end(one, other, size), 0 <= at, is_quote(quote), count is 1 | 3
  claim string_end(one, at, quote, count) == string_end(other, at, quote, count)
  decreases max(size - at, 0)

  if at < size {
    strings_end_alike(one, other, size, at + if one[at] == '\\' { 2 } else { 1 }, quote, count)
  } else {
    no_quote_ends_no_string(one, at, quote, count)
  }
}

pub proof fn comments_begin_alike(one: [u8], other: [u8], size: Int, at: Int, start: Int) {
  require differ_in_end(one, other, size),
    0 <= at,
    comment_from(one, at) == start,
    start + 2 <= size
  claim comment_from(other, at) == start
  decreases max(size - at, 0)

  if not is_comment_start(one, at) {
    if is_quote(one[at]) {
      strings_end_alike(one, other, size, at + 1, one[at], 1)
      strings_end_alike(one, other, size, at + 3, one[at], 3)
    }

    comments_begin_alike(one, other, size, token_end(one, at), start)
  }
}

pub proof fn comments_are_doubted_alike(one: [u8], other: [u8], size: Int, start: Int) {
  require differ_in_end(one, other, size), 0 <= start, start + 2 <= size
  claim has_doubtful_words(one, start + 1, one.size)
    == has_doubtful_words(other, start + 1, other.size)
}

pub proof fn a_comment_is_after_any_c_comment(ink: [u8]) {
  require comment_from(ink, 0) is not none, ink.starts_with("/*")
  claim any at in 0..ink.size - 1 { ink[at] == '*' and ink[at + 1] == '/' }
}
