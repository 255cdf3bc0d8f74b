// Tells the indents that set a level from those that only line a line up with the one above. These
// loops take the rule in roles.stet through a text, and give each line with ink a row.
part proofs/outlining

import masks
import ./blocks { block_size }
import ./endings { blanks_before, end_of_line }
import ./hints { Hints }
import ./interior { Interior }
import ./line_columns { Lines, unusual }
import ./roles {
  State, continues, entries_per_boundary, entries_per_shape, is_tabbed, keeps_level, level_is_mixed,
  look_up, state_bits,
}
import ./rows { Indent, Rows }
import ./shapes { Blanks, Boundary, Shape, close_count, close_number, plain_shape, shape_count }
import ./specs/plain_bytes { byte_at, count_in, is_blank, is_break, is_ink }
import ./specs/plain_lines {
  has_no_ink, indent_size, is_jumbled_line, is_line, line_start, spaces_of, tabs_of,
}
import ./specs/plain_outline { Course, is_outlined, shape_of }
import ./verbatim { Span }
import ./whitespace { blank_bytes }

// What one part of a text passes on to the next.
pub type Outline { packed_state: u16 = 0, pub readonly code_level: Indent = Indent {} }
  claim @course().is_valid()

pub fn Outline.new() -> Outline { Outline {} }

pub fn Outline.state(self) -> State { State.unpacked(@packed_state) }

pub spec fn Outline.course(self) -> Course {
  Course { state: @packed_state, tabs: @code_level.tabs, spaces: @code_level.spaces }
}

// Adds a row for each line with ink in a span that's cut at breaks, where there are at most
// `most_breaks` CRs and LFs. `has_tabs` is false only if the text has none.
pub fn Outline.follow(
  edit self,
  text: [u8],
  span: Span,
  most_breaks: Size,
  has_tabs: Bool,
  edit rows: Rows,
) {
  proved require rows.are_outlined(text), rows.lead_to(self, text, span.from)
  proved require span.is_whole_lines(text), has_tabs or not text.has('\t')
  proved require count_in(text[span.from..span.to], :cr_or_lf) <= most_breaks <= span.to - span.from
  claim never panics
  claim terminates
  spec first = old rows.lines.starts.size
  claim rows.lines.is_even()
    and rows.lines.starts.size >= first
    and rows.lines.begins_with(old rows.lines, first)
  claim rows.lines.cover(first, rows.lines.starts.size, text, span.from, span.to)
  claim rows.are_outlined(text) and rows.lead_to(self, text, span.to)
  claim rows.roles[0] == (old rows.roles)[0]
    and rows.levels[0] == (old rows.levels)[0]
    and rows.courses[0] == (old rows.courses)[0]
    and rows.hints == old rows.hints

  from = rows.lines.count()
  rows.lines.add(text, span, most_breaks, has_tabs)
  rows.roles.grow_to(rows.lines.count(), 0)
  rows.levels.grow_to(rows.lines.count(), 0)
  find_shapes(text, rows.lines, from, has_tabs, edit rows.roles)
  apply_hints(rows.hints, text, rows.lines, from, edit rows.roles)
  courses =
    @find_roles(text, rows.hints, rows.lines, from, has_tabs, edit rows.roles, edit rows.levels)
  rows.approaches = proof_only(rows.approaches + courses[..courses.size - 1])
  rows.courses = proof_only(rows.courses + courses[1..])
  prove every at in from..=rows.roles.size {
    (courses[at - from]).follows(
      rows.courses[at - 1],
      text,
      rows.hints,
      rows.lines.end_before(at, 1, 0),
      if at < rows.roles.size { rows.lines.at(at).start } else { span.to },
    )
  } by {
    end = rows.lines.end_before(at, 1, 0)
    whitespace_is_passed(
      rows.courses[at - 1],
      text,
      rows.hints,
      end,
      if at == from { span.from } else { end },
      if at < rows.roles.size { rows.lines.at(at).start } else { span.to },
    )
  }
}

// Goes through one line, and returns its role.
pub inline fn Outline.follow_line(edit self, shape: Shape, indent: Indent) -> u16 {
  proved require indent.tabs <= 1 << 48, indent.spaces <= 1 << 48

  role = @role_of(shape, indent)
  @packed_state = role & state_bits
  if role & keeps_level == 0 { @code_level = indent }
  role
}

inline fn Outline.role_of(self, shape: Shape, indent: Indent) -> u16 {
  is_deeper = (indent.tabs, indent.spaces) > (@code_level.tabs, @code_level.spaces)
  look_up(u16(shape.number() * entries_per_shape), @packed_state, is_deeper)
}

// Goes through a span of verbatim lines. They get no rows and set no level, but they may end the
// statement or the comment that was open above them.
pub fn Outline.pass_over(edit self, text: [u8], hints: Hints, span: Span, edit interior: Interior) {
  proved require span.is_whole_lines(text) or span.from == span.to <= text.size
  claim never panics
  claim terminates
  claim @course().follows((old self).course(), text, hints, span.from, span.to)

  spec first = @course()
  var start = span.from
  while start < span.to {
    invariant span.from <= start
      and @course().follows(first, text, hints, span.from, min(start, span.to))
    invariant start > span.to
      or start == 0
      or is_break(byte_at(text, start - 1))
      or start == span.from
    decreases span.to - start

    end = end_of_line(text[..span.to], start)
    ink_end = blanks_before(text, end)
    if ink_end > start {
      @pass_over_line(text[start..ink_end], start, hints, edit interior)
    }

    proof a_line_is_passed(first, text, hints, span.from, start, ink_end, min(end + 1, span.to))
    start = end + 1
  }
}

fn Outline.pass_over_line(
  edit self,
  line: [u8],
  start: Size,
  hints: Hints,
  edit interior: Interior,
) {
  proved require line.size > 0, not is_blank(line[line.size - 1])
  claim @code_level == old @code_level
    and @packed_state == (old self).course()
      .state_below(line, hints.shape(start, start + line.size, plain_shape(line)))

  (tabs, spaces) = line_columns.measure(line)
  ink_start = line.skip(0, blank_bytes)
  blanks: Blanks = if ink_start > tabs + spaces { :jumbled } else { orderly_blanks(tabs, spaces) }
  shape = hints.shape(start, start + line.size, Shape.of(line, ink_start, line.size, blanks))
  indent = Indent { tabs, spaces }
  interior.add(shape, indent)
  role = @role_of(shape, indent)

  // If it begins a statement, there's no level that the next line could be lined up with.
  afresh = State {
    lead: :opens_block,
    level: @state().level,
    is_in_comment: State.after(role).is_in_comment,
  }

  @packed_state = if role & keeps_level != 0 { role & state_bits } else { afresh.packed() }
}

inline fn orderly_blanks(tabs: Int, spaces: Int) -> Blanks {
  Blanks.all[Int(tabs > 0) + Int((tabs > 0) & (spaces > 0))]
}

inline fn find_shapes(text: [u8], lines: Lines, from: Size, has_tabs: Bool, edit entries: [u16]) {
  proved require are_measured(lines, from, text, has_tabs), entries.size == lines.starts.size
  claim every at in 0..from { entries[at] == (old entries)[at] }
  claim every at in from..entries.size { is_entry(entries[at], shape_of(lines.at(at), text)) }

  (last_bytes, tabs, spaces) = (lines.last_bytes[from..], lines.tabs[from..], lines.spaces[from..])
  find_usual_shapes(last_bytes, tabs, spaces, has_tabs, edit entries[from..])

  find_unusual_shapes(text, lines, from, edit entries)
}

inline fn apply_hints(hints: Hints, _text: [u8], lines: Lines, from: Size, edit entries: [u16]) {
  proved require lines.is_even(), from <= entries.size == lines.starts.size
  proved require every at in from..entries.size {
    is_entry(entries[at], shape_of(lines.at(at), _text))
  }

  claim every at in 0..from { entries[at] == (old entries)[at] }
  claim every at in from..entries.size {
    is_entry(
      entries[at],
      hints.shape(lines.starts[at], lines.ink_ends[at], shape_of(lines.at(at), _text)),
    )
  }

  if hints.statements.is_empty() and hints.strays == :unknown { return }

  for at in from..entries.size {
    boundary = hints.boundary(
      lines.starts[at],
      lines.ink_ends[at],
      Boundary.all[entries[at] / entries_per_boundary],
    )
    entries[at] = u16(Int(boundary) * entries_per_boundary) + entries[at] % entries_per_boundary
  }
}

inline fn Outline.find_roles(
  edit self,
  _text: [u8],
  _hints: Hints,
  lines: Lines,
  from: Size,
  has_tabs: Bool,
  edit roles: [u16],
  edit levels: [Int],
) -> ProofOnly<List<Course>> {
  proved require are_measured(lines, from, _text, has_tabs),
    roles.size == levels.size == lines.starts.size
  proved require every at in from..roles.size {
    is_entry(
      roles[at],
      _hints.shape(lines.starts[at], lines.ink_ends[at], shape_of(lines.at(at), _text)),
    )
  }

  claim result.size == roles.size - from + 1
    and result[0] == (old self).course()
    and result.last() == @course()
  claim every at in 0..from {
    roles[at] == (old roles)[at] and levels[at] == (old levels)[at]
  }

  claim every at in from..roles.size {
    is_outlined(
      _text,
      _hints,
      lines.at(at),
      result[at - from],
      result[at - from + 1],
      roles[at],
      levels[at],
    )
  }

  (tabs, spaces) = (lines.tabs[from..], lines.spaces[from..])

  courses = @assign_roles(tabs, spaces, has_tabs, edit roles[from..], edit levels[from..])

  courses
}

// These two set each entry to where its line's shape begins in the table.
simd fn find_usual_shapes(
  last_bytes: [u8],
  tabs: [Int],
  spaces: [Int],
  has_tabs: Bool,
  edit entries: [u16],
) {
  require last_bytes.size == entries.size, tabs.size == entries.size, spaces.size == entries.size
  claim every at in 0..entries.size {
    entries[at] == usual_entry(last_bytes[at], if has_tabs { tabs[at] } else { 0 }, spaces[at])
  }

  for at in 0..entries.size {
    entries[at] = u16(close_number(last_bytes[at])) * entries_per_shape
  }

  if not has_tabs { return }

  for at in 0..entries.size {
    blanks = if tabs[at] == 0 { 0 } else if spaces[at] == 0 { 1 } else { 2 }
    entries[at] +%= u16(blanks) * (close_count * entries_per_shape)
  }
}

simd fn find_unusual_shapes(text: [u8], lines: Lines, from: Size, edit entries: [u16]) {
  proved require lines.is_even(), from <= entries.size == lines.starts.size
  proved require every at in from..entries.size {
    lines.at(at).is_in(text)
      and (lines.last_bytes[at] >= unusual or is_entry(entries[at], shape_of(lines.at(at), text)))
  }

  claim every at in 0..from { entries[at] == (old entries)[at] }
  claim every at in from..entries.size { is_entry(entries[at], shape_of(lines.at(at), text)) }

  var base = from
  while base < entries.size {
    last_bytes = blocks.block_at(lines.last_bytes, base, 0)
    var mask = masks.bitmask_x64(k => last_bytes[k] >= unusual)
    while mask != 0 {
      invariant every k in 0..block_size { base + k < entries.size or not has_bit(mask, k) }
      invariant every at in from..entries.size {
        has_bit(mask, at - base)
          or (at >= base + block_size and lines.last_bytes[at] >= unusual)
          or is_entry(entries[at], shape_of(lines.at(at), text))
      }

      decreases mask

      at = base + masks.first_set_bit(mask)
      mask = masks.clear_first_set_bit(mask)
      entries[at] = unusual_entry(text, lines, at)
    }

    base += block_size
  }
}

inline fn unusual_entry(text: [u8], lines: Lines, at: Size) -> u16 {
  proved require lines.is_even(), at < lines.starts.size, lines.at(at).is_in(text)
  claim is_entry(result, shape_of(lines.at(at), text))

  (start, ink_end, tabs, spaces) =
    (lines.starts[at], lines.ink_ends[at], lines.tabs[at], lines.spaces[at])
  spec bytes = text[start..ink_end]
  proof an_indent_adds_up(bytes)
  var ink_start = start + tabs + spaces
  var blanks = orderly_blanks(tabs, spaces)
  while text[ink_start] is ' ' | '\t' {
    invariant start + tabs + spaces <= ink_start <= start + indent_size(bytes) < ink_end
    invariant blanks
      == if ink_start > start + tabs + spaces {
        :jumbled
      } else if tabs == 0 {
        :no_tabs
      } else if spaces == 0 {
        :only_tabs
      } else {
        :mixed
      }

    (ink_start, blanks) = (ink_start + 1, :jumbled)
  }

  u16(Shape.of(text, ink_start, ink_end, blanks).number() * entries_per_shape)
}

// Replaces each of those entries with its line's role. A proof gets the outline before each line,
// and after the last.
simd fn Outline.assign_roles(
  edit self,
  tabs: [Int],
  spaces: [Int],
  has_tabs: Bool,
  edit roles: [u16],
  edit levels: [Int],
) -> ProofOnly<List<Course>> {
  proved require are_ready(tabs, spaces, has_tabs, roles, levels)
  claim are_assigned(result, roles.size, tabs, spaces, roles, levels, old roles)
  claim result[0] == (old self).course() and result[roles.size] == @course()

  // With a constant for `has_tabs`, half of the loop falls away.
  if has_tabs or @code_level.tabs > 0 {
    @assign_roles_with(tabs, spaces, true, edit roles, edit levels)
  } else {
    @assign_roles_with(tabs, spaces, false, edit roles, edit levels)
  }
}

inline fn Outline.assign_roles_with(
  edit self,
  tabs: [Int],
  spaces: [Int],
  has_tabs: Bool,
  edit roles: [u16],
  edit levels: [Int],
) -> ProofOnly<List<Course>> {
  require tabs.size == roles.size, spaces.size == roles.size, levels.size == roles.size
  proved require are_ready(tabs, spaces, has_tabs, roles, levels), has_tabs or @code_level.tabs == 0
  claim are_assigned(result, roles.size, tabs, spaces, roles, levels, old roles)
  claim result[0] == (old self).course() and result[roles.size] == @course()

  spec first = @course()
  spec entries = roles
  spec var courses: List<Course> = [first]
  var state = Int(@packed_state)
  var code_tabs: Int = @code_level.tabs
  var code_spaces: Int = @code_level.spaces
  for at in 0..roles.size {
    invariant courses[at] == Course { state, tabs: code_tabs, spaces: code_spaces }
      and courses[at].is_valid()
    invariant (has_tabs or code_tabs == 0) and every i in at..roles.size { roles[i] == entries[i] }

    has_more_spaces = spaces[at] > code_spaces
    is_deeper = if has_tabs {
      tabs[at] +% Int(has_more_spaces) > code_tabs
    } else {
      has_more_spaces
    }

    role = look_up(roles[at], state, is_deeper)
    roles[at] = role
    state = Int(role & state_bits)
    (own_tabs, own_spaces) = (tabs[at], spaces[at])
    levels[at] = if role & continues != 0 { code_spaces } else { own_spaces }
    code_spaces = if role & keeps_level != 0 { code_spaces } else { own_spaces }
    if has_tabs {
      code_tabs = if role & keeps_level != 0 { code_tabs } else { own_tabs }
    }

    spec next = Course { state, tabs: code_tabs, spaces: code_spaces }

    // Each turn of the loop is one step of the plain version.
    prove courses[at].leads_to(next, shape_at(entries[at]), own_tabs, own_spaces, role, levels[at])
    spec courses = courses + [next]
  }

  @packed_state = u16(state)
  @code_level = Indent { tabs: code_tabs, spaces: code_spaces }
  proof_only(courses)
}
