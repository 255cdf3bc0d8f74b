// Why the table gives each line the role that the plain version does.
part of outline

// It's where the shape begins in the table.
spec fn is_entry(entry: u16, shape: Shape) -> Bool {
  entry % entries_per_shape == 0
    and entry / entries_per_shape < shape_count
    and Shape.numbered(entry / entries_per_shape) == shape
}

spec fn usual_entry(last_byte: u8, tabs: Int, spaces: Int) -> Int {
  blanks = if tabs == 0 { 0 } else if spaces == 0 { 1 } else { 2 }
  (blanks * close_count + Int(shapes.close_of_byte(last_byte))) * entries_per_shape
}

spec fn shape_at(entry: u16) -> Shape {
  Shape.numbered(min(entry / entries_per_shape, shape_count - 1))
}

spec fn is_ready(tabs: Int, spaces: Int, has_tabs: Bool, entry: u16) -> Bool {
  0 <= tabs <= 1 << 48
    and 0 <= spaces <= 1 << 48
    and (has_tabs or tabs == 0)
    and is_entry(entry, shape_at(entry))
}

spec fn are_ready(
  tabs: [Int],
  spaces: [Int],
  has_tabs: Bool,
  entries: [u16],
  levels: [Int],
) -> Bool {
  entries.size == tabs.size == spaces.size == levels.size
    and every at in 0..entries.size { is_ready(tabs[at], spaces[at], has_tabs, entries[at]) }
}

spec fn are_assigned(
  courses: [Course],
  count: Int,
  tabs: [Int],
  spaces: [Int],
  roles: [u16],
  levels: [Int],
  entries: [u16],
) -> Bool {
  courses.size == count + 1
    and 0 <= count <= roles.size
    and roles.size == tabs.size == spaces.size == levels.size == entries.size
    and every at in 0..count {
      courses[at].leads_to(
        courses[at + 1],
        shape_at(entries[at]),
        tabs[at],
        spaces[at],
        roles[at],
        levels[at],
      )
    }
}

proof fn tabs_are_counted(bytes: [u8], to: Int) {
  claim if line.tabs_before(bytes, to) > 0 { bytes.has('\t') }

  if to > 0 { tabs_are_counted(bytes, to - 1) }
}

proof fn measures_fit(found: Line, text: [u8]) {
  require found.is_in(text)
  claim 0 <= found.tabs <= text.size
    and 0 <= found.spaces <= text.size
    and (text.has('\t') or found.tabs == 0)

  line_columns.a_line_is_inside(found, text)
  tabs_are_counted(text[found.start..found.ink_end], indent_size(text[found.start..found.ink_end]))
}

pub proof fn an_indent_adds_up(bytes: [u8]) {
  claim if is_jumbled_line(bytes) {
    0 < tabs_of(bytes) < indent_size(bytes) and spaces_of(bytes) == 0
  } else {
    tabs_of(bytes) + spaces_of(bytes) == indent_size(bytes)
  }

  line.a_space_is_no_tab(bytes, indent_size(bytes))
}

proof fn a_usual_shape(found: Line, text: [u8], entry: u16) {
  require found.is_in(text), entry == usual_entry(found.last_byte, found.tabs, found.spaces)
  claim found.last_byte >= unusual or is_entry(entry, shape_of(found, text))

  line_columns.a_line_is_inside(found, text)
  if found.last_byte < unusual {
    unfold found.is_in(text)
    bytes = text[found.start..found.ink_end]
    ink = bytes[indent_size(bytes)..]
    prove is_usual(bytes) and ink.last() == found.last_byte
    prove every at in 0..ink.size { ink[at] != '#' and ink[at] == bytes[indent_size(bytes) + at] }
    prove not ink.ends_with("*/") by {
      prove ink.size < 2 or bytes[bytes.size - 2] != '*' or bytes[bytes.size - 1] != '/'
    }

    prove not ink.starts_with("/*") by {
      prove ink.size < 2 or bytes[indent_size(bytes)] != '/' or bytes[indent_size(bytes) + 1] != '*'
    }

    prove shape_of(found, text)
      == Shape { close: shapes.close_of_byte(found.last_byte), blanks: shapes.blanks_of(bytes) }
    prove entry == shape_of(found, text).number() * entries_per_shape
  }
}

// A row that has its plain role is safe to read.
pub proof fn an_outlined_row(rows: Rows, at: Int, text: [u8]) {
  require rows.are_outlined(text), 1 <= at < rows.roles.size
  claim rows.has_row(at, text) and rows.lines.at(at).is_in(text)
  claim rows.lines.starts[at] + indent_size(text[rows.lines.starts[at]..rows.lines.ink_ends[at]])
    < rows.lines.ink_ends[at]

  found = rows.lines.at(at)
  unfold is_outlined(
    text,
    found,
    rows.courses[at - 1],
    rows.courses[at],
    rows.roles[at],
    rows.levels[at],
  )
  line_columns.a_line_is_inside(found, text)
  an_indent_adds_up(text[found.start..found.ink_end])
}

spec fn are_measured(lines: Lines, from: Int, text: [u8], has_tabs: Bool) -> Bool {
  lines.is_even()
    and 0 <= from <= lines.starts.size
    and (has_tabs or not text.has('\t'))
    and every at in from..lines.starts.size { lines.at(at).is_in(text) }
}

proof fn more_rows_are_outlined(before: Rows, after: Rows, courses: [Course], text: [u8]) {
  spec from = before.roles.size

  require before.are_outlined(text),
    after.lines.is_even(),
    after.lines.begins_with(before.lines, from)
  require from <= after.roles.size, after.roles.size == after.levels.size == after.lines.starts.size
  require courses.size == after.roles.size - from + 1, before.courses.last() == courses[0]
  require after.courses == before.courses + courses[1..]
  require every at in 0..from {
    after.roles[at] == before.roles[at] and after.levels[at] == before.levels[at]
  }

  require every at in from..after.roles.size {
    is_outlined(
      text,
      after.lines.at(at),
      courses[at - from],
      courses[at - from + 1],
      after.roles[at],
      after.levels[at],
    )
  }

  claim after.are_outlined(text) and after.courses.last() == courses.last()

  prove every at in from - 1..after.roles.size { after.courses[at] == courses[at - from + 1] }
}

// If no line that sets a level has spaces, then no line that continues one has such a level.
pub proof fn levels_without_spaces(rows: Rows, text: [u8], to: Int) {
  require rows.are_outlined(text), rows.courses[0].spaces == 0, 1 <= to <= rows.roles.size
  require every at in 1..to {
    rows.roles[at] & level_is_mixed == 0
      and (rows.roles[at] & (is_tabbed | continues) != 0 or rows.levels[at] == 0)
  }

  claim rows.courses[to - 1].spaces == 0 and every at in 1..to { rows.levels[at] == 0 }

  if to > 1 {
    at = to - 1
    levels_without_spaces(rows, text, at)
    unfold is_outlined(
      text,
      rows.lines.at(at),
      rows.courses[at - 1],
      rows.courses[at],
      rows.roles[at],
      rows.levels[at],
    )
    line_columns.a_line_is_inside(rows.lines.at(at), text)
    prove rows.levels[at] == 0 and rows.courses[at].spaces == 0
  }
}
