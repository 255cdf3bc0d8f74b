// Tells the indents that set a level from those that only line a line up with the one above.
import ./comments
import ./lines { Line }

// The width of an indent step or of a tab, in columns.
pub type Width = Int where 1 <= it <= 255

pub data Indent { tabs: Size = 0, spaces: Size = 0 }

pub inline fn indent_of(line: Line) -> Indent {
  Indent { tabs: line.tabs, spaces: line.ink_start - line.start - line.tabs }
}

// Returns the column at which the line's ink begins, counting from 0.
pub fn column_of(text: [u8], line: Line, tab_width: Width) -> Size {
  if not line.is_jumbled { return line.tabs * tab_width + indent_of(line).spaces }

  var column = 0
  for byte in text[line.start..line.ink_start] {
    column += if byte == '\t' { tab_width - column % tab_width } else { 1 }
  }

  column
}

// What the last byte of a line's code says about the next line, in most languages.
pub type Tail = opens_block | opens_list | runs_on | ends_statement | silent

table tail_of(last_byte: u8) -> Tail {
  '{' or ':'                => :opens_block
  '(' or '['                => :opens_list
  ',' or '\\' or '&' or '+' => :runs_on
  ';' or '}'                => :ends_statement
  else                      => :silent
}

const tails: List<Tail> = List.filled_by(256, byte => tail_of(u8(byte)))

// Follows a text's lines that have ink. Each is a level line, or continues the latest code.
pub type Outline {
  pub readonly level: Indent = Indent {},  // the latest line's indent, or that of what it continues
  pub readonly is_continuation: Bool = false,  // whether the latest line continued another
  pub readonly tail: Tail = :silent,  // how the latest line's code ended, if that's sure
  pub readonly code_size: Size = 0,  // These three pass over a line that's only a # comment.
  code_level: Indent = Indent {},
  code_tail: Tail = :silent,
  is_in_comment: Bool = false,    // whether the level line's /* is still open
  is_in_directive: Bool = false,  // whether a C directive goes on in the next line
  next_hash: Int = -1,            // where the next # is, so that most lines need no search
}

pub fn Outline.new() -> Outline { Outline {} }

pub inline fn Outline.advance(edit self, text: [u8], line: Line) {
  require line.has_ink()

  indent = indent_of(line)
  ink = text[line.ink_start..line.ink_end]
  @is_continuation = not line.is_jumbled and @is_continued_by(indent)
  begins_in_c = @is_in_directive | (@is_continuation & @is_in_comment)
  if @is_continuation {
    @level = @code_level
    @is_in_comment = @is_in_comment and not ink.ends_with("*/")
  } else {
    @level = if line.is_jumbled { Indent { tabs: indent.tabs } } else { indent }
    @is_in_comment = ink.starts_with("/*") and not ink.contains("*/")
  }

  if @has_hash(text, line) and not begins_in_c {
    if comments.is_directive(ink) {
      @is_in_directive = true
    } else if comments.find(ink) is some(comment) {
      @end_with_comment(ink[..comment.start].trim_end(), comment.is_doubtful)
      return
    }
  }

  if @is_in_directive { @is_in_directive = ink.ends_with("\\") }
  @end_with_code(ink)
}

inline fn Outline.has_hash(edit self, text: [u8], line: Line) -> Bool {
  if @next_hash >= line.ink_end { return false }
  if @next_hash >= line.ink_start { return true }
  @next_hash = line.ink_start + text[line.ink_start..].find_or_end('#')
  @next_hash < line.ink_end
}

inline fn Outline.end_with_code(edit self, code: [u8]) {
  @tail = tails[Int(code[code.size - 1])]
  @code_size = code.size
  @code_tail = @tail
  @code_level = @level
}

// The comment's words aren't passed in, so nothing below it can depend on how they end.
inline fn Outline.end_with_comment(edit self, code: [u8], is_doubtful: Bool) {
  if not code.is_empty() { @end_with_code(code) }
  if code.is_empty() or is_doubtful { @tail = :silent }

  // If it's really code, it may have finished the statement, as in `for i = 1, #list do`.
  if is_doubtful
      and @code_tail == :runs_on
      and not @is_continuation
      and not comments.leaves_bracket_open(code) {
    @code_tail = :silent
  }
}

inline fn Outline.is_continued_by(self, indent: Indent) -> Bool {
  level = @code_level
  is_deeper =
    (indent.tabs > level.tabs) | ((indent.tabs == level.tabs) & (indent.spaces > level.spaces))
  if is_deeper & ((@code_tail == :runs_on) | @is_in_comment) { return true }

  // Spaces after tabs are for alignment, unless they're what a block is indented with.
  indent.is_mixed() & (@code_tail != :opens_block) & (not level.is_mixed())
}

// Returns whether the latest line sets a level of spaces that isn't a whole number of steps.
// Prose and wrapped expressions are indented freely, so a line that goes well deeper than the last
// level counts only if it begins a statement. Of several in a row, only the first counts.
pub inline fn Outline.is_off_step(self, before: Outline, step: Width) -> Bool {
  if @is_continuation or @level.tabs > 0 or @level.spaces % step == 0 { return false }

  before.level.spaces % step == 0
    and (before.tail is :opens_block | :ends_statement or @level.spaces <= before.level.spaces + 1)
}

pub inline fn Indent.is_mixed(self) -> Bool { (@tabs > 0) & (@spaces > 0) }
