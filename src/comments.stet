// Tells a line's code from its comments, without knowing the language. README.md gives the rules.
part proofs/comment_starts

import masks
import ./blocks { block_at, has_any, has_pair }
import ./specs/plain_bytes { byte_at, is_blank }
import ./whitespace { blank_bytes }

// After any other byte, a `/*` may be part of a path.
const before_c_comment = ascii_set(" \t;,(\{")
const name_bytes = ascii_set_where(byte => byte.is_letter() or byte.is_digit() or byte == '_')

// The plain version of `find`, which goes a token at a time from `at` on.
pub spec fn comment_from(ink: [u8], at: Int) -> Int? {
  require 0 <= at
  claim if result is some(start) { at <= start < ink.size and ink[start] == '#' }
  decreases max(ink.size - at, 0)

  if at >= ink.size { return none }
  if is_comment_start(ink, at) { at } else { comment_from(ink, token_end(ink, at)) }
}

spec fn is_comment_start(ink: [u8], at: Int) -> Bool {
  before = byte_at(ink, at - 1)
  byte_at(ink, at) == '#'
    and before != '$'
    and (at == 0 or before == ':' or is_blank(before) or is_blank(byte_at(ink, at + 1)))
}

spec fn token_end(ink: [u8], at: Int) -> Int {
  require 0 <= at < ink.size
  claim at < result <= ink.size

  byte = ink[at]
  if byte == '\\' { return min(at + 2, ink.size) }
  if has_triple_quote(ink, at) { return string_end(ink, at + 3, byte, 3) else at + 3 }
  if is_quote(byte) { return string_end(ink, at + 1, byte, 1) else at + 1 }
  if is_c_comment_start(ink, at) { return c_comment_end(ink, at) else ink.size }
  at + 1
}

spec fn is_c_comment_start(ink: [u8], at: Int) -> Bool {
  byte_at(ink, at) == '/'
    and byte_at(ink, at + 1) == '*'
    and (at == 0 or before_c_comment.has(byte_at(ink, at - 1)))
}

// The plain version of `leaves_c_comment_open`, which goes a token at a time from `at` on.
pub spec fn opens_c_comment_from(ink: [u8], at: Int) -> Bool {
  require 0 <= at
  claim if result {
    (any i in at..ink.size - 1 { ink[i] == '/' and ink[i + 1] == '*' })
      and (ink[ink.size - 2] != '*' or ink[ink.size - 1] != '/')
  }

  decreases max(ink.size - at, 0)

  if at >= ink.size or (ink[at] == '/' and byte_at(ink, at + 1) == '/') { return false }
  (is_c_comment_start(ink, at) and c_comment_end(ink, at) is none)
    or opens_c_comment_from(ink, token_end(ink, at))
}

pub spec fn is_quote(byte: u8) -> Bool { byte is '"' | '\'' | '`' }

spec fn has_triple_quote(ink: [u8], at: Int) -> Bool {
  byte_at(ink, at) is '"' | '\''
    and byte_at(ink, at) == byte_at(ink, at + 1) == byte_at(ink, at + 2)
}

// The end of the next `count` quotes in a row that aren't escaped, where that's 1 or 3.
spec fn string_end(ink: [u8], at: Int, quote: u8, count: Int) -> Int? {
  require 0 <= at, is_quote(quote), count is 1 | 3
  claim if result is some(end) { at < end <= ink.size }
  decreases max(ink.size - at, 0)

  if at >= ink.size { return none }
  if ink[at] == quote and (count == 1 or quote == byte_at(ink, at + 1) == byte_at(ink, at + 2)) {
    return at + count
  }

  string_end(ink, at + if ink[at] == '\\' { 2 } else { 1 }, quote, count)
}

pub spec fn c_comment_end(ink: [u8], at: Int) -> Int? {
  require 0 <= at
  claim match result {
    some(end) => at + 2 <= end <= ink.size
      and ink[end - 2] == '*'
      and ink[end - 1] == '/'
      and every i in at..end - 2 { ink[i] != '*' or ink[i + 1] != '/' }
    none => every i in at..ink.size - 1 { ink[i] != '*' or ink[i + 1] != '/' }
  }

  decreases max(ink.size - at, 0)

  if at + 2 > ink.size { return none }
  if ink[at] == '*' and ink[at + 1] == '/' { at + 2 } else { c_comment_end(ink, at + 1) }
}

// The plain version of `is_doubtful`, for a comment whose words are `text[from..to]`.
pub spec fn has_doubtful_words(text: [u8], from: Int, to: Int) -> Bool {
  (from < to and name_bytes.has(byte_at(text, from)))
    or any at in from..to - 2 { has_triple_quote(text, at) }
}

// The plain version of `is_directive`.
pub spec fn is_directive_line(ink: [u8]) -> Bool {
  ink.size > 0
    and (ink[ink.size - 1] == '\\'
      or any at in 0..ink.size - 1 { ink[at] == '/' and ink[at + 1] == '*' })
    and (ink.starts_with("#define ") or names_directive(ink))
}

// The two inks are the same for `size` bytes, and neither has a quote after those.
pub spec fn differ_in_end(one: [u8], other: [u8], size: Int) -> Bool {
  0 <= size <= min(one.size, other.size)
    and (every at in 0..size { one[at] == other[at] })
    and (every at in size..one.size { not is_quote(one[at]) })
    and every at in size..other.size { not is_quote(other[at]) }
}

// Returns where the line's comment begins.
pub fn find(ink: [u8]) -> Size? {
  claim never panics
  claim terminates
  claim result == comment_from(ink, 0)

  var at = 0
  loop {
    invariant 0 <= at <= ink.size and comment_from(ink, at) == comment_from(ink, 0)
    decreases ink.size - at

    distance = ink[at..].find_in(token_starts)
    proof plain_bytes_are_passed(ink, at, at + (distance else ink.size - at))
    at += try distance
    if begins_comment(ink, at) { return at }
    at = skip_token(ink, at)
  }
}

// Any other byte is a token by itself.
const token_starts = ascii_set("#\\\"'`/")

// A comment is doubtful if it could as well be code, as in `#ifdef`, `color: #fff` or `1, #list`,
// or the end of a string that began on an earlier line. Its words are `text[from..to]`.
pub inline fn is_doubtful(text: [u8], from: Size, to: Size) -> Bool {
  proved require to <= text.size
  claim result == has_doubtful_words(text, from, to)

  (from < to and name_bytes.has(text[from]))
    or has_any(
      from,
      to - 2,
      at => {
        (first, second, third) =
          (block_at(text, at, 0), block_at(text, at + 1, 0), block_at(text, at + 2, 0))
        masks.bitmask_x64(
          k => ((first[k] == '"') | (first[k] == '\''))
            & (second[k] == first[k])
            & (third[k] == first[k])
        )
      },
      at => text.get(at) is some('"' | '\'')
        and text.get(at + 1) == text.get(at)
        and text.get(at + 2) == text.get(at),
    )
}

inline fn begins_comment(ink: [u8], at: Size) -> Bool {
  if ink[at] != '#' { return false }
  match ink.get(at - 1) {
    none | some(' ' | '\t' | ':') => true
    some('$') => false
    else => ink.get(at + 1) is some(' ' | '\t')
  }
}

// Returns the end of the string, the `/* */`, the escape or else the single byte at `from`.
inline fn skip_token(ink: [u8], from: Size) -> Size {
  proved require from < ink.size
  claim result == token_end(ink, from)

  rest = ink[from..]
  match rest {
    ['\\', _, ..] => from + 2
    ['"', '"', '"', ..] | ['\'', '\'', '\'', ..] => skip_string(ink, from + 3, rest[..3])
    ['"' | '\'' | '`', ..] => skip_string(ink, from + 1, rest[..1])
    ['/', ..] if begins_c_comment(ink, from) => skip_c_comment(ink, from) else ink.size
    else => from + 1
  }
}

inline fn begins_c_comment(ink: [u8], at: Size) -> Bool {
  proved require at < ink.size
  claim result == is_c_comment_start(ink, at)

  ink[at..] is ['/', '*', ..] and (at == 0 or before_c_comment.has(ink[at - 1]))
}

fn skip_c_comment(ink: [u8], from: Size) -> Size? {
  proved require from <= ink.size
  claim result == c_comment_end(ink, from)

  prove if c_comment_end(ink, from) is some(end) { appears_at(ink[from..], "*/", end - 2 - from) }
  ink[from..].find_bytes("*/").map(at => from + at + 2)
}

// Returns whether the ink `text[from..to]` has a `/*` that it doesn't close, before any `//`.
pub inline fn leaves_c_comment_open(text: [u8], from: Size, to: Size) -> Bool {
  proved require from < to <= text.size
  claim result == opens_c_comment_from(text[from..to], 0)

  ink = text[from..to]
  if not has_pair(text, from, to, '/', '*') or ink.ends_with("*/") { return false }

  var at = 0
  while at < ink.size and ink[at..] is not ['/', '/', ..] {
    invariant 0 <= at and opens_c_comment_from(ink, at) == opens_c_comment_from(ink, 0)
    decreases ink.size - at

    if begins_c_comment(ink, at) and skip_c_comment(ink, at) is none { return true }
    at = skip_token(ink, at)
  }

  false
}

// A quote that the line doesn't close begins no string, since it may be an apostrophe or an end.
fn skip_string(ink: [u8], from: Size, quote: [u8]) -> Size {
  proved require quote.size is 1 | 3, is_quote(quote[0]), every byte in quote { byte == quote[0] }
  claim result == (string_end(ink, from, quote[0], quote.size) else from)

  var at = from
  while at < ink.size {
    if ink[at..].starts_with(quote) { return at + quote.size }
    at += if ink[at] == '\\' { 2 } else { 1 }
  }

  from
}

pub fn leaves_bracket_open(code: [u8]) -> Bool {
  claim never panics
  claim terminates

  var depth = 0, at = 0
  while at < code.size {
    invariant 0 <= depth <= at

    if code[at] is '(' | '[' | '{' { depth += 1 }
    if code[at] is ')' | ']' | '}' and depth > 0 { depth -= 1 }
    at = skip_token(code, at)
  }

  depth > 0
}

// Returns whether the ink `text[from..to]`, which begins with a `#`, is a C directive that the next
// line could continue.
pub inline fn is_directive(text: [u8], from: Size, to: Size) -> Bool {
  proved require from < to <= text.size
  claim result == is_directive_line(text[from..to])

  ink = text[from..to]
  (ink.ends_with("\\") or has_pair(text, from, to, '/', '*'))
    and (ink.starts_with("#define ") or names_directive(ink))
}

fn names_directive(ink: [u8]) -> Bool {
  require ink.size > 0
  claim never panics
  claim terminates

  name_start = ink.skip(1, blank_bytes)
  match ink[name_start..ink.skip(name_start, name_bytes)] {
    "define" => true
    // After a blank, these are as likely to begin a sentence or a script's disabled code.
    "if" | "elif" | "pragma" | "error" | "warning" =>
      name_start == 1 or ["defined", "&&", "||"].any(sign => ink.contains(sign))
    else => false
  }
}
