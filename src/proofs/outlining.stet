// Why the table gives each line the role that the plain version does.
part of outline

// It's where the shape begins in the table.
spec fn is_entry(entry: u16, shape: Shape) -> Bool {
  entry % entries_per_shape == 0
    and entry / entries_per_shape < shape_count
    and Shape.numbered(entry / entries_per_shape) == shape
}

spec fn usual_entry(last_byte: u8, tabs: Int, spaces: Int) -> Int {
  blanks = if tabs == 0 { 0 } else if spaces == 0 { 1 } else { 2 }
  (blanks * close_count + Int(shapes.close_of_byte(last_byte))) * entries_per_shape
}

spec fn shape_at(entry: u16) -> Shape {
  Shape.numbered(min(entry / entries_per_shape, shape_count - 1))
}

spec fn is_ready(tabs: Int, spaces: Int, has_tabs: Bool, entry: u16) -> Bool {
  0 <= tabs <= 1 << 48
    and 0 <= spaces <= 1 << 48
    and (has_tabs or tabs == 0)
    and is_entry(entry, shape_at(entry))
}

spec fn are_ready(
  tabs: [Int],
  spaces: [Int],
  has_tabs: Bool,
  entries: [u16],
  levels: [Int],
) -> Bool {
  entries.size == tabs.size == spaces.size == levels.size
    and every at in 0..entries.size { is_ready(tabs[at], spaces[at], has_tabs, entries[at]) }
}

spec fn are_assigned(
  courses: [Course],
  count: Int,
  tabs: [Int],
  spaces: [Int],
  roles: [u16],
  levels: [Int],
  entries: [u16],
) -> Bool {
  courses.size == count + 1
    and 0 <= count <= roles.size
    and roles.size == tabs.size == spaces.size == levels.size == entries.size
    and every at in 0..count {
      courses[at].leads_to(
        courses[at + 1],
        shape_at(entries[at]),
        tabs[at],
        spaces[at],
        roles[at],
        levels[at],
      )
    }
}

pub proof fn an_indent_adds_up(bytes: [u8]) {
  claim if is_jumbled_line(bytes) {
    0 < tabs_of(bytes) < indent_size(bytes) and spaces_of(bytes) == 0
  } else {
    tabs_of(bytes) + spaces_of(bytes) == indent_size(bytes)
  }
}

// A row that has its plain role is safe to read.
pub proof fn an_outlined_row(rows: Rows, at: Int, text: [u8]) {
  require rows.are_outlined(text), 1 <= at < rows.roles.size
  claim rows.has_row(at, text) and rows.lines.at(at).is_in(text)
  claim rows.lines.starts[at] + indent_size(text[rows.lines.starts[at]..rows.lines.ink_ends[at]])
    < rows.lines.ink_ends[at]
}

spec fn are_measured(lines: Lines, from: Int, text: [u8], has_tabs: Bool) -> Bool {
  lines.is_even()
    and 0 <= from <= lines.starts.size
    and (has_tabs or not text.has('\t'))
    and every at in from..lines.starts.size { lines.at(at).is_in(text) }
}

// If no line that sets a level has spaces, then no line that continues one has such a level.
pub proof fn levels_without_spaces(rows: Rows, text: [u8], to: Int) {
  require rows.are_outlined(text), rows.courses[0].spaces == 0, 1 <= to <= rows.roles.size
  require every at in 1..to {
    rows.roles[at] & level_is_mixed == 0
      and (rows.roles[at] & (is_tabbed | continues) != 0 or rows.levels[at] == 0)
  }

  claim rows.courses[to - 1].spaces == 0 and every at in 1..to { rows.levels[at] == 0 }

  if to > 1 {
    at = to - 1
    levels_without_spaces(rows, text, at)
  }
}

// The state changes only where a line's ink ends.
proof fn no_line_is_passed(
  course: Course,
  text: [u8],
  hints: Hints,
  first: Int,
  from: Int,
  to: Int,
) {
  require first <= from <= to
  require every at in from..to {
    not is_ink(byte_at(text, at)) or not is_line(text, line_start(text, at), at + 1)
  }

  claim course.state_past(text, hints, first, to) == course.state_past(text, hints, first, from)
  decreases to - from

  if from < to { no_line_is_passed(course, text, hints, first, from, to - 1) }
}

proof fn whitespace_is_passed(
  course: Course,
  text: [u8],
  hints: Hints,
  first: Int,
  from: Int,
  to: Int,
) {
  require first <= from, has_no_ink(text, from, to)
  claim course.state_past(text, hints, first, to) == course.state_past(text, hints, first, from)
}

// `text[start..to]` has one line, if it has ink before `ink_end`, and else only whitespace.
proof fn a_line_is_passed(
  course: Course,
  text: [u8],
  hints: Hints,
  first: Int,
  start: Int,
  ink_end: Int,
  to: Int,
) {
  require 0 <= first <= start, has_no_ink(text, max(start, ink_end), to)
  require ink_end <= start or is_line(text, start, ink_end)

  spec above = Course { ..course, state: course.state_past(text, hints, first, start) }
  claim course.state_past(text, hints, first, to)
    == if ink_end > start {
      above.state_below(
        text[start..ink_end],
        hints.shape(start, ink_end, plain_shape(text[start..ink_end])),
      )
    } else {
      above.state
    }

  whitespace_is_passed(course, text, hints, first, max(start, ink_end), to)
  if ink_end > start {
    no_line_is_passed(course, text, hints, first, start, ink_end - 1)
    prove line_start(text, ink_end - 1) == start
  }
}

// Verbatim lines may be gone through in two parts.
proof fn states_add_up(course: Course, text: [u8], hints: Hints, first: Int, from: Int, to: Int) {
  require first <= from <= to

  spec halfway = Course { ..course, state: course.state_past(text, hints, first, from) }
  claim course.state_past(text, hints, first, to) == halfway.state_past(text, hints, from, to)

  decreases to - from

  if from < to { states_add_up(course, text, hints, first, from, to - 1) }
}

pub proof fn rows_lead_on(
  rows: Rows,
  outline: Outline,
  later: Outline,
  text: [u8],
  from: Int,
  to: Int,
) {
  require rows.lead_to(outline, text, from),
    from <= to,
    later.course().follows(outline.course(), text, rows.hints, from, to)
  claim rows.lead_to(later, text, to)

  if rows.courses.last() is some(last) {
    states_add_up(
      last,
      text,
      rows.hints,
      rows.lines.end_before(rows.lines.starts.size, 1, 0),
      from,
      to,
    )
  }
}
