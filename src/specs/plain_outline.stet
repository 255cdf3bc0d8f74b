// Says a line at a time what the outline's loops are meant to find.
import ../hints { Hints }
import ../line_columns { Line }
import ../roles { State, continues, is_packed_state, keeps_level, state_bits }
import ../shapes { Shape, plain_shape }
import ./plain_lines { is_line, line_start, spaces_of, tabs_of }

// What the lines so far pass on to the next: a packed state, and the latest code's level.
pub spec data Course { state: Int, tabs: Int, spaces: Int }

pub spec fn Course.is_valid(self) -> Bool {
  is_packed_state(@state) and 0 <= @tabs <= 1 << 48 and 0 <= @spaces <= 1 << 48
}

// The plain version's step: a line with this shape and indent gets `role` and `level`.
pub spec fn Course.leads_to(
  self,
  next: Course,
  shape: Shape,
  tabs: Int,
  spaces: Int,
  role: u16,
  level: Int,
) -> Bool {
  is_deeper = tabs > @tabs or (tabs == @tabs and spaces > @spaces)
  @is_valid()
    and next.is_valid()
    and role == State.unpacked(@state).pass(shape, is_deeper)
    and level == (if role & continues != 0 { @spaces } else { spaces })
    and next.state == role & state_bits
    and next.tabs == (if role & keeps_level != 0 { @tabs } else { tabs })
    and next.spaces == if role & keeps_level != 0 { @spaces } else { spaces }
}

// The plain version's step for a verbatim line, which sets no level. Wrapping goes on through it
// only if it's lined up too, or has no code.
pub spec fn Course.state_below(self, line: [u8], shape: Shape) -> Int {
  if not @is_valid() { return @state }

  (tabs, spaces) = (tabs_of(line), spaces_of(line))
  above = State.unpacked(@state)
  role = above.pass(shape, tabs > @tabs or (tabs == @tabs and spaces > @spaces))
  if role & keeps_level != 0 { return Int(role & state_bits) }
  is_in_comment = State.after(role).is_in_comment
  State { lead: :opens_block, level: above.level, is_in_comment }.packed()
}

// The state after each line whose last ink is in `from..to`, all of which are verbatim.
pub spec fn Course.state_past(self, text: [u8], hints: Hints, from: Int, to: Int) -> Int {
  decreases max(to - from, 0)

  if to <= from { return @state }
  above = Course { ..self, state: @state_past(text, hints, from, to - 1) }
  start = line_start(text, to - 1)
  if not is_line(text, start, to) { return above.state }
  above.state_below(text[start..to], hints.shape(start, to, plain_shape(text[start..to])))
}

// Between two rows, only verbatim lines change the outline, and they leave its level alone.
pub spec fn Course.follows(
  self,
  earlier: Course,
  text: [u8],
  hints: Hints,
  from: Int,
  to: Int,
) -> Bool {
  self == Course { ..earlier, state: earlier.state_past(text, hints, from, to) }
}

pub spec fn is_outlined(
  text: [u8],
  hints: Hints,
  line: Line,
  before: Course,
  after: Course,
  role: u16,
  level: Int,
) -> Bool {
  opaque

  line.is_in(text)
    and before.leads_to(
      after,
      hints.shape(line.start, line.ink_end, shape_of(line, text)),
      line.tabs,
      line.spaces,
      role,
      level,
    )
}

pub spec fn shape_of(line: Line, text: [u8]) -> Shape {
  if 0 <= line.start <= line.ink_end <= text.size {
    plain_shape(text[line.start..line.ink_end])
  } else {
    Shape { close: :other }
  }
}
