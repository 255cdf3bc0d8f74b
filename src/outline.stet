// Tells the indents that set a level from those that only line a line up with the one above.
//
// Each line with ink is a level line, or continues the latest code. `State.pass` has the rule, and
// the loop over the lines looks up its answers in a table.
import masks
import ./blocks { block_size }
import ./lines { Lines, unusual }
import ./marks { count_in }
import ./shapes { Blanks, Shape, Tail, close_count, close_number, shape_count, tail_of }
import ./verbatim { Span }

// The width of an indent step or of a tab, in columns.
pub type Width = Int where 1 <= it <= 255

pub data Indent { tabs: Size = 0, spaces: Size = 0 }

// How the latest code ended, as far as that matters here.
type Lead = other | opens_block | runs_on

// The first two pass over a line that's only a # comment.
data State {
  lead: Lead = :other,
  level: Blanks = :no_tabs,       // what the latest code's level is made of
  is_in_comment: Bool = false,    // whether the level line's /* is still open
  is_in_directive: Bool = false,  // whether a C directive goes on in the next line
}

const state_count = 3 * 3 * 2 * 2

fn State.number(self) -> Int {
  ((Int(@lead) * 3 + Int(@level)) * 2 + Int(@is_in_comment)) * 2 + Int(@is_in_directive)
}

fn State.numbered(number: Size) -> State {
  State {
    lead: Lead.all[number / 12],
    level: Blanks.all[number / 4 % 3],
    is_in_comment: number / 2 % 2 == 1,
    is_in_directive: number % 2 == 1,
  }
}

// A line's role is twice the number of the state after it, and these flags.
const state_bits = u16(127)
const keeps_level = u16(1) << 7  // The latest code's level stays as it was.
const has_comment = u16(1) << 8  // a # comment
pub const continues = u16(1) << 9
pub const is_tabbed = u16(1) << 10
pub const is_jumbled = u16(1) << 11

// Its level is its own indent, or that of what it continues.
pub const level_has_tabs = u16(1) << 12
pub const level_is_mixed = u16(1) << 13
pub const may_run_on = u16(1) << 14

// Returns the role of the next line. `is_deeper` compares its indent with the latest code's level.
fn State.pass(self, shape: Shape, is_deeper: Bool) -> u16 {
  // Spaces after tabs are for alignment, unless they're what a block is indented with.
  hangs = is_deeper and (@lead == :runs_on or @is_in_comment)
  aligns = shape.blanks == :mixed and @lead != :opens_block and @level != :mixed
  is_continuation = shape.blanks != :jumbled and (hangs or aligns)
  level: Blanks = if is_continuation {
    @level
  } else if shape.blanks == :jumbled {
    :only_tabs
  } else {
    shape.blanks
  }

  begins_in_c = @is_in_directive or (is_continuation and @is_in_comment)
  hash: shapes.Hash = if begins_in_c { :nothing } else { shape.hash }
  is_lone_comment = hash is :lone_comment | :doubtful_lone_comment

  // If a comment is really code, it may have finished the statement, as in `for i = 1, #list do`.
  doubted: Lead = if is_continuation { :runs_on } else { :other }
  after = State {
    lead: match hash {
      :nothing | :begins_directive => match shape.close {
        :other | :ends_comment => :other
        :opens_block => :opens_block
        :runs_on | :backslash => :runs_on
      }
      :lone_comment => @lead
      :doubtful_lone_comment => if @lead == :runs_on { doubted } else { @lead }
      :after_other => :other
      :after_opens_block => :opens_block
      :after_runs_on => :runs_on
      :after_runs_on_or_ended => doubted
    },
    level: if is_lone_comment { @level } else { level },
    is_in_comment: if is_continuation {
      @is_in_comment and shape.close != :ends_comment
    } else {
      shape.opens_comment
    },
    is_in_directive: (@is_in_directive or hash == :begins_directive) and shape.close == :backslash,
  }

  u16(2 * after.number())
    | flag(keeps_level, is_continuation or is_lone_comment)
    | flag(has_comment, hash is not :nothing | :begins_directive)
    | flag(continues, is_continuation)
    | flag(is_tabbed, shape.blanks != :no_tabs)
    | flag(is_jumbled, shape.blanks == :jumbled)
    | flag(level_has_tabs, level != :no_tabs)
    | flag(level_is_mixed, level == :mixed)
    | flag(may_run_on, after.lead == :runs_on)
}

fn flag(bit: u16, is_set: Bool) -> u16 {
  if is_set { bit } else { 0 }
}

// For each shape, there's an entry for each state with a line that's deeper, and one that isn't.
const entries_per_shape = 2 * state_count

const role_table: List<u16> = List.filled_by(
  shape_count * entries_per_shape,
  at => State.numbered(at % entries_per_shape / 2)
    .pass(Shape.numbered(at / entries_per_shape), at % 2 == 1),
)

// What one part of a text passes on to the next.
pub type Outline { state: u16 = 0, code_level: Indent = Indent {} }

pub fn Outline.new() -> Outline { Outline {} }

// Lines with ink, each with its place in the outline.
// A level here is only its spaces.
pub data Rows { lines: Lines, roles: List<u16>, levels: List<Int> }

// The defaults stand for the top of the text.
pub data Row {
  start: Size = 0,
  ink_end: Size = 0,
  indent: Indent = Indent {},
  level_spaces: Size = 0,
  role: u16 = 0,
}

pub fn Rows.of(first: Row) -> Rows {
  Rows {
    lines: Lines {
      starts: [first.start],
      ink_ends: [first.ink_end],
      tabs: [first.indent.tabs],
      spaces: [first.indent.spaces],
      last_bytes: [0],
    },
    roles: [first.role],
    levels: [first.level_spaces],
  }
}

pub inline fn Rows.at(self, position: Size) -> Row {
  Row {
    start: @lines.starts[position],
    ink_end: @lines.ink_ends[position],
    indent: Indent { tabs: @lines.tabs[position], spaces: @lines.spaces[position] },
    level_spaces: @levels[position],
    role: @roles[position],
  }
}

// Adds a row for each line with ink in a span that's cut at breaks, where there are at most
// `most_breaks` CRs and LFs. `has_tabs` is false only if the text has none.
pub fn Outline.follow(
  edit self,
  text: [u8],
  span: Span,
  most_breaks: Size,
  has_tabs: Bool,
  edit rows: Rows,
) {
  proved require rows.lines.is_even(), span.is_whole_lines(text), has_tabs or not text.has('\t')
  proved require count_in(text[span.from..span.to], :cr_or_lf) <= most_breaks <= span.to - span.from
  spec first = old rows.lines.starts.size
  claim rows.lines.is_even()
    and rows.lines.starts.size >= first
    and rows.lines.begins_with(old rows.lines, first)
  claim rows.lines.cover(first, rows.lines.starts.size, text, span.from, span.to)

  from = rows.lines.count()
  rows.lines.add(text, span, most_breaks, has_tabs)
  rows.roles.grow_to(rows.lines.count(), 0)
  rows.levels.grow_to(rows.lines.count(), 0)
  (tabs, spaces) = (rows.lines.tabs[from..], rows.lines.spaces[from..])
  find_usual_shapes(rows.lines.last_bytes[from..], tabs, spaces, has_tabs, edit rows.roles[from..])
  find_unusual_shapes(text, rows.lines, from, edit rows.roles)
  @assign_roles(tabs, spaces, has_tabs, edit rows.roles[from..], edit rows.levels[from..])
}

// These two set each entry to where its line's shape begins in the table.
simd fn find_usual_shapes(
  last_bytes: [u8],
  tabs: [Int],
  spaces: [Int],
  has_tabs: Bool,
  edit entries: [u16],
) {
  require last_bytes.size == entries.size, tabs.size == entries.size, spaces.size == entries.size

  for at in 0..entries.size {
    entries[at] = u16(close_number(last_bytes[at])) * entries_per_shape
  }

  if not has_tabs { return }

  for at in 0..entries.size {
    blanks = if tabs[at] == 0 { 0 } else if spaces[at] == 0 { 1 } else { 2 }
    entries[at] +%= u16(blanks) * (close_count * entries_per_shape)
  }
}

simd fn find_unusual_shapes(text: [u8], lines: Lines, from: Size, edit entries: [u16]) {
  for base in from..entries.size by block_size {
    last_bytes = blocks.block_at(lines.last_bytes, base, 0)
    var mask = masks.bitmask_x64(k => last_bytes[k] >= unusual)
    while mask != 0 {
      at = base + masks.first_set_bit(mask)
      mask = masks.clear_first_set_bit(mask)
      (tabs, spaces) = (lines.tabs[at], lines.spaces[at])
      var ink_start = lines.starts[at] + tabs + spaces
      var blanks = Blanks.all[Int(tabs > 0) + Int((tabs > 0) & (spaces > 0))]
      while text[ink_start] is ' ' | '\t' { (ink_start, blanks) = (ink_start + 1, :jumbled) }
      entries[at] =
        u16(Shape.of(text, ink_start, lines.ink_ends[at], blanks).number() * entries_per_shape)
    }
  }
}

// Replaces each of those entries with its line's role.
simd fn Outline.assign_roles(
  edit self,
  tabs: [Int],
  spaces: [Int],
  has_tabs: Bool,
  edit roles: [u16],
  edit levels: [Int],
) {
  // With a constant for `has_tabs`, half of the loop falls away.
  if has_tabs or @code_level.tabs > 0 {
    @assign_roles_with(tabs, spaces, true, edit roles, edit levels)
  } else {
    @assign_roles_with(tabs, spaces, false, edit roles, edit levels)
  }
}

inline fn Outline.assign_roles_with(
  edit self,
  tabs: [Int],
  spaces: [Int],
  has_tabs: Bool,
  edit roles: [u16],
  edit levels: [Int],
) {
  require tabs.size == roles.size, spaces.size == roles.size, levels.size == roles.size

  var state = Int(@state), code_tabs: Int = @code_level.tabs, code_spaces: Int = @code_level.spaces
  for at in 0..roles.size {
    has_more_spaces = spaces[at] > code_spaces
    is_deeper = if has_tabs {
      tabs[at] +% Int(has_more_spaces) > code_tabs
    } else {
      has_more_spaces
    }

    role = role_table[Int(roles[at]) + state + Int(is_deeper)]
    roles[at] = role
    state = Int(role & state_bits)
    (own_tabs, own_spaces) = (tabs[at], spaces[at])
    levels[at] = if role & continues != 0 { code_spaces } else { own_spaces }
    code_spaces = if role & keeps_level != 0 { code_spaces } else { own_spaces }
    if has_tabs {
      code_tabs = if role & keeps_level != 0 { code_tabs } else { own_tabs }
    }
  }

  @state = u16(state)
  @code_level = Indent { tabs: code_tabs, spaces: code_spaces }
}

pub inline fn Row.has(self, role_flag: u16) -> Bool { @role & role_flag != 0 }

pub inline fn Row.ink_start(self, text: [u8]) -> Size {
  if @has(is_jumbled) { text.skip(@start, blank) } else { @start + @indent.tabs + @indent.spaces }
}

const blank = ascii_set(" \t")

// Returns the row's ink up to any # comment, and how that ended if that's sure.
pub fn Row.code(self, text: [u8]) -> ([u8], Tail) {
  ink = text[@ink_start(text)..@ink_end]
  if @has(has_comment) { return shapes.code_before_comment(ink) }
  (ink, if ink.last() is some(byte) { tail_of(byte) } else { :silent })
}

// Returns the column at which the row's ink begins, counting from 0.
pub inline fn Row.column(self, text: [u8], tab_width: Width) -> Size {
  if not @has(is_jumbled) { return @indent.tabs * tab_width + @indent.spaces }

  var column = 0
  for byte in text[@start..@ink_start(text)] {
    column += if byte == '\t' { tab_width - column % tab_width } else { 1 }
  }

  column
}

// Returns whether the row sets a level of spaces that isn't a whole number of steps.
// Prose and wrapped expressions are indented freely, so a line that goes well deeper than the last
// level counts only if it begins a statement. Of several in a row, only the first counts.
pub inline fn Row.is_off_step(self, above: Row, text_above: [u8], step: Width) -> Bool {
  if @has(continues | level_has_tabs) or @level_spaces % step == 0 { return false }

  above.level_spaces % step == 0
    and (@level_spaces <= above.level_spaces + 1
      or above.code(text_above).1 is :opens_block | :ends_statement)
}
