// A row is a line that has ink, with its place in the outline. The survey and the edits read these.
import ./comments { comment_from }
import ./dictated { Width }
import ./hints { Hints }
import ./line_columns { Line, Lines, measure }
import ./outline { Outline }
import ./roles { continues, flag, has_comment, is_jumbled, is_tabbed, level_has_tabs }
import ./shapes { Tail, tail_of }
import ./specs/plain_bytes { is_ink }
import ./specs/plain_lines { indent_size, is_jumbled_line, spaces_of, tabs_of }
import ./specs/plain_outline { Course, is_outlined }
import ./whitespace { blank_bytes }

pub data Indent { tabs: Size = 0, spaces: Size = 0 }

// The defaults stand for the top of the text.
pub data Row {
  start: Size = 0,
  ink_end: Size = 0,
  indent: Indent = Indent {},
  level_spaces: Size = 0,
  role: u16 = 0,
}

// Returns the row of a line at the top of a text, as far as its indent goes.
pub fn Row.of_level_line(line: [u8]) -> Row {
  proved require line.size > 0, is_ink(line[line.size - 1])
  claim result.is_in(line) and result.start == 0 and result.ink_end == line.size

  (tabs, spaces) = measure(line)
  Row {
    ink_end: line.size,
    indent: Indent { tabs, spaces },
    level_spaces: spaces,
    role: flag(is_tabbed | level_has_tabs, tabs > 0)
      | flag(is_jumbled, line.skip(0, blank_bytes) > tabs + spaces),
  }
}

pub inline fn Row.has(self, role_flag: u16) -> Bool { @role & role_flag != 0 }

pub inline fn Row.ink_start(self, text: [u8]) -> Size {
  proved require @is_in(text)
  claim result == @start + indent_size(text[@start..@ink_end])

  if @has(is_jumbled) {
    text.skip(@start, blank_bytes)
  } else {
    @start + @indent.tabs + @indent.spaces
  }
}

// Returns the row's ink up to any # comment, and how that ended if that's sure.
pub fn Row.code(self, text: [u8]) -> ([u8], Tail) {
  proved require @is_in(text)
  claim never panics
  claim terminates

  ink = text[@ink_start(text)..@ink_end]
  if @has(has_comment) { return shapes.code_before_comment(ink) }
  (ink, if ink.last() is some(byte) { tail_of(byte) } else { :silent })
}

// Returns the column at which the row's ink begins, counting from 0.
pub inline fn Row.column(self, text: [u8], tab_width: Width) -> Size {
  proved require @is_in(text)
  claim indent_size(text[@start..@ink_end]) <= result <= 255 * text.size

  if not @has(is_jumbled) { return @indent.tabs * tab_width + @indent.spaces }

  var column = 0
  for at, byte in text[@start..@ink_start(text)] {
    invariant at <= column <= 255 * at

    column += if byte == '\t' { tab_width - column % tab_width } else { 1 }
  }

  column
}

// Returns whether the row sets a level of spaces that isn't a whole number of steps.
// Prose and wrapped expressions are indented freely, so a line that goes well deeper than the last
// level counts only if it begins a statement. Of several in a row, only the first counts.
pub inline fn Row.is_off_step(self, above: Row, text_above: [u8], step: Width) -> Bool {
  proved require above.is_in(text_above)

  if @has(continues | level_has_tabs) or @level_spaces % step == 0 { return false }

  above.level_spaces % step == 0
    and (@level_spaces <= above.level_spaces + 1
      or above.code(text_above).1 is :opens_block | :ends_statement)
}

// Many rows, with a list for each field. A level here is only its spaces.
pub data Rows {
  lines: Lines,
  roles: List<u16>,
  levels: List<Int>,
  hints: Hints,
  approaches: ProofOnly<List<Course>>,  // the outline before each
  courses: ProofOnly<List<Course>>,     // and after it
}

pub fn Rows.of(first: Row, outline: Outline, take hints: Hints) -> Rows {
  claim result.roles == [first.role] and result.levels == [first.level_spaces]
  claim result.lines.is_even()
    and result.lines.starts.size == 1
    and result.lines.at(0) == first.line()
  claim result.courses == [outline.course()] and result.approaches.size == 1
  claim result.hints == old hints

  Rows {
    lines: Lines {
      starts: [first.start],
      ink_ends: [first.ink_end],
      tabs: [first.indent.tabs],
      spaces: [first.indent.spaces],
      last_bytes: [0],
    },
    roles: [first.role],
    levels: [first.level_spaces],
    hints,
    approaches: proof_only([outline.course()]),
    courses: proof_only([outline.course()]),
  }
}

pub inline fn Rows.at(self, position: Size) -> Row {
  claim result.line() == Line { ..@lines.at(position), last_byte: 0 }
  claim result.role == @roles[position] and result.level_spaces == @levels[position]

  Row {
    start: @lines.starts[position],
    ink_end: @lines.ink_ends[position],
    indent: Indent { tabs: @lines.tabs[position], spaces: @lines.spaces[position] },
    level_spaces: @levels[position],
    role: @roles[position],
  }
}

// The row at `position` is safe to read, with its offsets in `text`.
pub spec fn Rows.has_row(self, position: Int, text: [u8]) -> Bool {
  0 <= position < @roles.size == @levels.size
    and is_row(text, @lines.at(position), @roles[position], @levels[position])
}

pub spec fn Row.is_in(self, text: [u8]) -> Bool { is_row(text, @line(), @role, @level_spaces) }

pub spec fn Row.line(self) -> Line {
  Line {
    start: @start,
    ink_end: @ink_end,
    tabs: @indent.tabs,
    spaces: @indent.spaces,
    last_byte: 0,
  }
}

spec fn is_row(text: [u8], line: Line, role: u16, level: Int) -> Bool {
  0 <= line.start <= line.ink_end <= text.size
    and 0 <= level <= 1 << 48
    and 0 <= line.tabs
    and 0 <= line.spaces
    and line.start + line.tabs + line.spaces <= line.ink_end
    and describes(text[line.start..line.ink_end], line.tabs, line.spaces, role)
}

pub spec fn describes(line: [u8], tabs: Int, spaces: Int, role: u16) -> Bool {
  tabs == tabs_of(line)
    and spaces == spaces_of(line)
    and (line.is_empty() or is_ink(line[line.size - 1]))
    and (role & is_jumbled != 0) == is_jumbled_line(line)
    and (role & is_tabbed != 0) == (tabs > 0)
    and (role & has_comment == 0 or comment_from(line[indent_size(line)..], 0) is not none)
}

// Each row after the first has the role and the level that the plain version gives its line.
pub spec fn Rows.are_outlined(self, text: [u8]) -> Bool {
  @lines.is_even()
    and @roles.size > 0
    and @lines.starts.size == @roles.size == @levels.size == @courses.size == @approaches.size
    and every at in 1..@roles.size {
      is_outlined(
        text,
        @hints,
        @lines.at(at),
        @approaches[at],
        @courses[at],
        @roles[at],
        @levels[at],
      )
        and @approaches[at].follows(
          @courses[at - 1],
          text,
          @hints,
          @lines.end_before(at, 1, 0),
          @lines.at(at).start,
        )
    }
}

// The harm would be a statement that stays behind when its block moves.
pub proof fn a_statement_sets_its_own_level(rows: Rows, text: [u8], at: Int) {
  require rows.are_outlined(text), 1 <= at < rows.roles.size
  require rows.hints.statements.get(rows.lines.starts[at]) == true
  claim rows.roles[at] & continues == 0 and rows.levels[at] == rows.lines.spaces[at]
}

// The outline is the last row's, carried on as far as `to`.
pub spec fn Rows.lead_to(self, outline: Outline, text: [u8], to: Int) -> Bool {
  end = @lines.end_before(@lines.starts.size, 1, 0)
  end <= to
    and @courses.last() is some(last)
    and outline.course().follows(last, text, @hints, end, to)
}
