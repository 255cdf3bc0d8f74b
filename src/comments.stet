// Tells a line's code from its `#` comment, without knowing the language. README.md gives the rule.
import masks
import ./blocks { block_at, has_any, has_pair }

const blank = ascii_set(" \t")
const name_bytes = ascii_set_where(byte => byte.is_letter() or byte.is_digit() or byte == '_')

// Returns where the line's comment begins.
pub fn find(ink: [u8]) -> Size? {
  var at = 0
  loop {
    at += try ink[at..].find_in(token_starts)
    if begins_comment(ink, at) { return at }
    at = skip_token(ink, at)
  }
}

// Any other byte is a token by itself.
const token_starts = ascii_set("#\\\"'`/")

// A comment is doubtful if it could as well be code, as in `#ifdef`, `color: #fff` or `1, #list`,
// or the end of a string that began on an earlier line. Its words are `text[from..to]`.
pub inline fn is_doubtful(text: [u8], from: Size, to: Size) -> Bool {
  (from < to and name_bytes.has(text[from])) or has_any(from, to - 2, at => {
    (first, second, third) =
      (block_at(text, at, 0), block_at(text, at + 1, 0), block_at(text, at + 2, 0))
    masks.bitmask_x64(
      k => ((first[k] == '"') | (first[k] == '\''))
        & (second[k] == first[k])
        & (third[k] == first[k])
    )
  })
}

inline fn begins_comment(ink: [u8], at: Size) -> Bool {
  if ink[at] != '#' { return false }
  match ink.get(at - 1) {
    none | some(' ' | '\t' | ':') => true
    some('$') => false
    else => ink.get(at + 1) is some(' ' | '\t')
  }
}

// Returns the end of the string, the `/* */`, the escape or else the single byte at `from`.
inline fn skip_token(ink: [u8], from: Size) -> Size {
  rest = ink[from..]
  match rest {
    ['\\', _, ..] => from + 2
    ['"', '"', '"', ..] | ['\'', '\'', '\'', ..] => skip_string(ink, from + 3, rest[..3])
    ['"' | '\'' | '`', ..] => skip_string(ink, from + 1, rest[..1])
    // The blank tells it from a shell's `folder/*`.
    ['/', '*', ..] if from == 0 or blank.has(ink[from - 1]) =>
      rest.find_bytes("*/").map(at => from + at + 2) else ink.size
    else => from + 1
  }
}

// A quote that the line doesn't close begins no string, since it may be an apostrophe or an end.
fn skip_string(ink: [u8], from: Size, quote: [u8]) -> Size {
  var at = from
  while at < ink.size {
    if ink[at..].starts_with(quote) { return at + quote.size }
    at += if ink[at] == '\\' { 2 } else { 1 }
  }

  from
}

pub fn leaves_bracket_open(code: [u8]) -> Bool {
  var depth = 0, at = 0
  while at < code.size {
    if code[at] is '(' | '[' | '{' { depth += 1 }
    if code[at] is ')' | ']' | '}' and depth > 0 { depth -= 1 }
    at = skip_token(code, at)
  }

  depth > 0
}

// Returns whether the ink `text[from..to]`, which begins with a `#`, is a C directive that the next
// line could continue.
pub inline fn is_directive(text: [u8], from: Size, to: Size) -> Bool {
  ink = text[from..to]
  (ink.ends_with("\\") or has_pair(text, from, to, '/', '*'))
    and (ink.starts_with("#define ") or names_directive(ink))
}

fn names_directive(ink: [u8]) -> Bool {
  name_start = ink.skip(1, blank)
  match ink[name_start..ink.skip(name_start, name_bytes)] {
    "define" => true
    // After a blank, these are as likely to begin a sentence or a script's disabled code.
    "if" | "elif" | "pragma" | "error" | "warning" =>
      name_start == 1 or ["defined", "&&", "||"].any(sign => ink.contains(sign))
    else => false
  }
}
