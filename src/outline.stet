// Tells the indents that set a level from those that only line a line up with the one above.
import ./comments
import ./lines { Indent, Line }

// The width of an indent step or of a tab, in columns.
pub type Width = Int where 1 <= it <= 255

// What the last byte of a line's code says about the next line, in most languages.
pub type Tail = opens_block | opens_list | runs_on | ends_statement | silent

table tail_of(last_byte: u8) -> Tail {
  '{' or ':'                => :opens_block
  '(' or '['                => :opens_list
  ',' or '\\' or '&' or '+' => :runs_on
  ';' or '}'                => :ends_statement
  else                      => :silent
}

const tails: List<Tail> = List.filled_by(256, byte => tail_of(u8(byte)))

// A line with ink, and its place in the outline. The defaults stand for the top of the text.
pub data Row {
  start: Size = 0,
  code_end: Size = 0,  // where its ink ends, or its code if a # comment follows
  indent: Indent = Indent {},
  level_spaces: Size = 0,  // These two are of its own indent, or that of what it continues.
  level_has_tabs: Bool = false,
  is_jumbled: Bool = false,
  is_continuation: Bool = false,
  tail: Tail = :silent,  // how its code ended, if that's sure
}

pub inline fn Row.ink_start(self) -> Size { @start + @indent.tabs + @indent.spaces }

// Returns the column at which the row's ink begins, counting from 0.
pub fn Row.column(self, text: [u8], tab_width: Width) -> Size {
  if not @is_jumbled { return @indent.tabs * tab_width + @indent.spaces }

  var column = 0
  for byte in text[@start..@ink_start()] {
    column += if byte == '\t' { tab_width - column % tab_width } else { 1 }
  }

  column
}

// Follows a text's lines that have ink. Each is a level line, or continues the latest code.
pub type Outline {
  code_level: Indent = Indent {},  // These two pass over a line that's only a # comment.
  code_tail: Tail = :silent,
  is_in_comment: Bool = false,    // whether the level line's /* is still open
  is_in_directive: Bool = false,  // whether a C directive goes on in the next line
}

pub fn Outline.new() -> Outline { Outline {} }

// Adds a row for each line of the text that has ink, from the line boundary `first` on. `has_tabs`
// is false only if the text has none.
pub simd fn Outline.follow(
  edit self,
  text: [u8],
  first: Size,
  has_tabs: Bool,
  edit rows: List<Row>,
) {
  // With a constant for `has_tabs`, most of the tests of an indent fall away.
  self = if has_tabs or @code_level.tabs > 0 {
    followed(self, text, first, true, edit rows)
  } else {
    followed(self, text, first, false, edit rows)
  }
}

const comment_opener = u16('/') | (u16('*') << 8)

inline fn followed(
  before: Outline,
  text: [u8],
  first: Size,
  has_tabs: Bool,
  edit rows: List<Row>,
) -> Outline {
  var outline = before, next_hash = first + text[first..].find_or_end('#')
  lines.each_line(text, first, has_tabs, line => {
    if not has_tabs { outline.code_level.tabs = 0 }
    is_continuation = outline.is_continued_by(line)
    level = Indent {
      tabs: if is_continuation { outline.code_level.tabs } else { line.indent.tabs },
      spaces: if is_continuation { outline.code_level.spaces } else { line.indent.spaces },
    }

    var code_end = line.ink_end, tail = tails[Int(text[line.ink_end - 1])]
    var level_spaces = level.spaces
    is_plain = not (outline.is_in_comment | outline.is_in_directive | line.is_jumbled)
      and next_hash >= line.ink_end
      and text.le16(line.ink_start) != comment_opener
    if is_plain {
      (outline.code_level, outline.code_tail) = (level, tail)
    } else {
      if line.is_jumbled { level_spaces = 0 }
      ink = text[line.ink_start..line.ink_end]
      has_hash = next_hash < line.ink_end
      if has_hash {
        next_hash = line.ink_end + text[line.ink_end..].find_or_end('#')
      }

      (code_size, sure_tail) =
        outline.pass(ink, Indent { ..level, spaces: level_spaces }, is_continuation, has_hash)
      (code_end, tail) = (line.ink_start + code_size, sure_tail)
    }

    rows.push(Row {
      start: line.start,
      code_end,
      indent: line.indent,
      level_spaces,
      level_has_tabs: level.tabs > 0,
      is_jumbled: line.is_jumbled,
      is_continuation,
      tail,
    })
  })

  outline
}

inline fn Outline.is_continued_by(self, line: Line) -> Bool {
  (indent, level) = (line.indent, @code_level)
  is_deeper =
    (indent.tabs > level.tabs) | ((indent.tabs == level.tabs) & (indent.spaces > level.spaces))
  hangs = is_deeper & ((@code_tail == :runs_on) | @is_in_comment)

  // Spaces after tabs are for alignment, unless they're what a block is indented with.
  aligns = indent.is_mixed() & (@code_tail != :opens_block) & (not level.is_mixed())
  (hangs | aligns) & (not line.is_jumbled)
}

// Goes past any line, even one with a comment or a directive. Returns the size of its code, and how
// that ended.
inline fn Outline.pass(
  edit self,
  ink: [u8],
  level: Indent,
  is_continuation: Bool,
  has_hash: Bool,
) -> (Size, Tail) {
  begins_in_c = @is_in_directive | (is_continuation & @is_in_comment)
  @is_in_comment = if is_continuation {
    @is_in_comment and not ink.ends_with("*/")
  } else {
    ink.starts_with("/*") and not ink.ends_with("*/") and not ink.contains("*/")
  }

  if has_hash and not begins_in_c {
    if comments.is_directive(ink) {
      @is_in_directive = true
    } else if comments.find(ink) is some(start) {
      return @end_with_comment(ink[..start].trim_end(), ink[start + 1..], level, is_continuation)
    }
  }

  if @is_in_directive { @is_in_directive = ink.ends_with("\\") }
  @end_with_code(ink, level)
  (ink.size, @code_tail)
}

inline fn Outline.end_with_code(edit self, code: [u8], level: Indent) {
  @code_tail = tails[Int(code[code.size - 1])]
  @code_level = level
}

// The comment's words only say whether it's doubtful, so nothing depends on how they end.
inline fn Outline.end_with_comment(
  edit self,
  code: [u8],
  words: [u8],
  level: Indent,
  is_continuation: Bool,
) -> (Size, Tail) {
  if not code.is_empty() { @end_with_code(code, level) }
  tail: Tail = if code.is_empty() or @code_tail == :silent or comments.is_doubtful(words) {
    :silent
  } else {
    @code_tail
  }

  // If it's really code, it may have finished the statement, as in `for i = 1, #list do`.
  if @code_tail == :runs_on
      and not is_continuation
      and comments.is_doubtful(words)
      and not comments.leaves_bracket_open(code) {
    @code_tail = :silent
  }

  (code.size, tail)
}

// Returns whether the row sets a level of spaces that isn't a whole number of steps.
// Prose and wrapped expressions are indented freely, so a line that goes well deeper than the last
// level counts only if it begins a statement. Of several in a row, only the first counts.
pub inline fn Row.is_off_step(self, above: Row, step: Width) -> Bool {
  if @is_continuation or @level_has_tabs or @level_spaces % step == 0 { return false }

  above.level_spaces % step == 0
    and (above.tail is :opens_block | :ends_statement or @level_spaces <= above.level_spaces + 1)
}
