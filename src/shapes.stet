// Boils a line down to what the outline needs to know of it.
import ./blocks
import ./comments { comment_from, has_doubtful_words, is_directive_line, opens_c_comment_from }
import ./specs/plain_lines { indent_size, is_jumbled_line, spaces_of, tabs_of }

// What the last byte of a line's code says about the next line, in most languages.
pub type Tail = opens_block | opens_list | runs_on | ends_statement | silent

pub table tail_of(last_byte: u8) -> Tail {
  '{' or ':'                => :opens_block
  '(' or '['                => :opens_list
  ',' or '\\' or '&' or '+' => :runs_on
  ';' or '}'                => :ends_statement
  else                      => :silent
}

// What an indent is made of. A mixed one has spaces after tabs, and a jumbled one a space before a
// tab.
pub type Blanks = no_tabs | only_tabs | mixed | jumbled

// How the ink ends, if it's all code.
pub type Close = other | opens_block | runs_on | backslash

// A line opens a C comment if it leaves a `/*` open, and otherwise ends one if it has a `*/`. It
// takes a hint to know that it begins a script's statement.
pub type Boundary = neither | opens_comment | ends_comment | begins_statement

// What a `#` does to a line that doesn't begin inside a C comment or directive. A comment is
// doubtful if it could as well be code.
pub type Hash =
  | nothing
  | begins_directive
  | lone_comment
  | doubtful_lone_comment
  | after_other
  | after_opens_block
  | after_runs_on
  | after_runs_on_or_ended  // It's doubtful, and the code before it leaves no bracket open.

pub data Shape {
  close: Close,
  blanks: Blanks = :no_tabs,
  hash: Hash = :nothing,
  boundary: Boundary = :neither,
}

// Shapes are numbered, with `close` as the lowest digit and `boundary` as the highest.
pub const close_count = 4
pub const shapes_per_boundary = close_count * 4 * 8
pub const shape_count = shapes_per_boundary * 4

pub inline fn Shape.number(self) -> Int {
  claim 0 <= result < shape_count and Shape.numbered(result) == self

  ((Int(@boundary) * 8 + Int(@hash)) * 4 + Int(@blanks)) * close_count + Int(@close)
}

pub fn Shape.numbered(number: Size) -> Shape {
  require number < shape_count

  rest = number / close_count
  Shape {
    close: Close.all[number % close_count],
    blanks: Blanks.all[rest % 4],
    hash: Hash.all[rest / 4 % 8],
    boundary: Boundary.all[number / shapes_per_boundary],
  }
}

// The number of a line's `Close`. It has no branches or tables, so that it can be worked out for
// many lines at once.
pub inline fn close_number(last_byte: u8) -> u8 {
  claim result == Int(close_of_byte(last_byte))

  opens_block = (last_byte == '{') | (last_byte == ':')
  runs_on = (last_byte == ',') | (last_byte == '&') | (last_byte == '+')
  u8(opens_block) | (u8(runs_on) * 2) | (u8(last_byte == '\\') * 3)
}

// The plain version, for a line that has ink and no trailing blanks.
pub spec fn plain_shape(line: [u8]) -> Shape {
  shape_of_ink(line[indent_size(line)..], blanks_of(line))
}

pub spec fn blanks_of(line: [u8]) -> Blanks {
  if is_jumbled_line(line) { return :jumbled }
  if tabs_of(line) == 0 { :no_tabs } else if spaces_of(line) == 0 { :only_tabs } else { :mixed }
}

pub spec fn shape_of_ink(ink: [u8], blanks: Blanks) -> Shape {
  Shape {
    close: close_of_byte(ink.last() else 'x'),
    blanks,
    boundary: if opens_c_comment_from(ink, 0) {
      :opens_comment
    } else if any at in 0..ink.size - 1 { ink[at] == '*' and ink[at + 1] == '/' } {
      :ends_comment
    } else {
      :neither
    },
    hash: plain_hash(ink),
  }
}

pub spec fn close_of_byte(byte: u8) -> Close {
  match tail_of(byte) {
    :opens_block => :opens_block
    :runs_on => if byte == '\\' { :backslash } else { :runs_on }
    :opens_list | :ends_statement | :silent => :other
  }
}

pub spec fn plain_hash(ink: [u8]) -> Hash {
  claim result is :nothing or comment_from(ink, 0) is not none

  start = comment_from(ink, 0) else return :nothing
  if start == 0 and is_directive_line(ink) { return :begins_directive }
  hash_of(ink[..start].trim_end(), has_doubtful_words(ink, start + 1, ink.size))
}

// What a comment does after this code.
pub spec fn hash_of(code: [u8], is_doubtful: Bool) -> Hash {
  last_byte = code.last()
    else return if is_doubtful { :doubtful_lone_comment } else { :lone_comment }
  match tail_of(last_byte) {
    :opens_block => :after_opens_block
    :opens_list | :ends_statement | :silent => :after_other
    :runs_on => if is_doubtful and not comments.leaves_bracket_open(code) {
      :after_runs_on_or_ended
    } else {
      :after_runs_on
    }
  }
}

// Returns the shape of the line whose ink is `text[from..to]`.
pub inline fn Shape.of(text: [u8], from: Size, to: Size, blanks: Blanks) -> Shape {
  proved require from < to <= text.size
  claim never panics
  claim terminates
  claim result == shape_of_ink(text[from..to], blanks)

  ink = text[from..to]
  Shape {
    close: Close.all[Int(close_number(ink[ink.size - 1]))],
    blanks,
    boundary: if comments.leaves_c_comment_open(text, from, to) {
      :opens_comment
    } else if blocks.has_pair(text, from, to, '*', '/') {
      :ends_comment
    } else {
      :neither
    },
    hash: if ink[0] == '#' {
      if comments.is_directive(text, from, to) {
        :begins_directive
      } else if comments.is_doubtful(text, from + 1, to) {
        :doubtful_lone_comment
      } else {
        :lone_comment
      }
    } else if blocks.has_byte(text, from, to, '#') {
      hash_after_code(ink)
    } else {
      :nothing
    },
  }
}

// The comment's words only say whether it's doubtful, so nothing depends on how they end.
fn hash_after_code(ink: [u8]) -> Hash {
  proved require ink.first() != '#'
  claim result == plain_hash(ink)

  start = comments.find(ink) else return :nothing
  code = ink[..start].trim_end()
  last_byte = code.last()
    else return if comments.is_doubtful(ink, start + 1, ink.size) {
      :doubtful_lone_comment
    } else {
      :lone_comment
    }

  match tail_of(last_byte) {
    :opens_block => :after_opens_block
    :opens_list | :ends_statement | :silent => :after_other
    :runs_on => {
      may_have_ended =
        comments.is_doubtful(ink, start + 1, ink.size) and not comments.leaves_bracket_open(code)
      if may_have_ended { :after_runs_on_or_ended } else { :after_runs_on }
    }
  }
}

// Returns the code of a line that has a comment, and how that ended if that's sure.
pub fn code_before_comment(ink: [u8]) -> ([u8], Tail) {
  proved require comment_from(ink, 0) is not none
  claim never panics
  claim terminates
  claim comment_from(ink, 0) is some(start)
    and result.0 == ink[..start].trim_end()
    and result.1
      == if result.0.last() is some(byte) and not has_doubtful_words(ink, start + 1, ink.size) {
        tail_of(byte)
      } else {
        :silent
      }

  start = comments.find(ink) else panic("it has one")
  code = ink[..start].trim_end()
  is_sure = not code.is_empty() and not comments.is_doubtful(ink, start + 1, ink.size)
  (code, if is_sure { tail_of(code[code.size - 1]) } else { :silent })
}

test "a shape has its own number" {
  number = each(0..shape_count)
  expect Shape.numbered(number).number() == number
}

test "a line's close agrees with its tail" {
  byte = u8(each(0..256))
  expect Close.all[Int(close_number(byte))] == match tail_of(byte) {
    :opens_block => Close.opens_block
    :runs_on => if byte == '\\' { :backslash } else { :runs_on }
    :opens_list | :ends_statement | :silent => :other
  }
}
