// Finds the lines that have ink, and measures their indents with a mask for many bytes at once.
part proofs/measures

import masks
import ./blocks { block_size }
import ./break_offsets { Breaks, follows_sign, is_line_from, is_sign }
import ./endings { blanks_before }
import ./specs/plain_bytes { byte_at, count_in, is_blank, is_break }
import ./specs/plain_lines {
  has_no_ink, indent_size, is_line, is_usual, spaces_of, tabs_before, tabs_of,
}
import ./verbatim { Span }

// Each list has an item for each line, so that a loop over the lines can use vectors. A jumbled
// indent, which has a space before a tab, counts as having no spaces.
pub data Lines {
  starts: List<Int> = [],
  ink_ends: List<Int> = [],
  tabs: List<Int> = [],
  spaces: List<Int> = [],
  last_bytes: List<u8> = [],  // of the ink, unless it's `unusual` or more
}

// Any line that's jumbled or has a `#`, `/*` or `*/` is unusual, and so are a few others.
pub const unusual = u8(128)

pub fn Lines.count(self) -> Size { @starts.size }

pub spec fn Lines.is_even(self) -> Bool {
  @starts.size == @ink_ends.size == @tabs.size == @spaces.size == @last_bytes.size
}

// One item of each list.
pub spec data Line { start: Int, ink_end: Int, tabs: Int, spaces: Int, last_byte: u8 }

pub spec fn Lines.at(self, position: Int) -> Line {
  Line {
    start: @starts.get(position) else 0,
    ink_end: @ink_ends.get(position) else 0,
    tabs: @tabs.get(position) else 0,
    spaces: @spaces.get(position) else 0,
    last_byte: @last_bytes.get(position) else 0,
  }
}

// It's a line of the text, measured as the plain version would.
pub spec fn Line.is_in(self, text: [u8]) -> Bool {
  opaque

  if not is_line(text, @start, @ink_end) { return false }
  line = text[@start..@ink_end]
  @tabs == tabs_of(line)
    and @spaces == spaces_of(line)
    and (@last_byte >= unusual or (@last_byte == text[@ink_end - 1] and is_usual(line)))
}

// The lines `first..last` are all of those with ink in `text[from..to]`, in order.
pub spec fn Lines.cover(self, first: Int, last: Int, text: [u8], from: Int, to: Int) -> Bool {
  (every at in first..last {
    @at(at).is_in(text) and has_no_ink(text, @end_before(at, first, from), @at(at).start)
  }) and has_no_ink(text, @end_before(last, first, from), to)
}

pub spec fn Lines.end_before(self, position: Int, first: Int, from: Int) -> Int {
  if position <= first { from } else { @at(position - 1).ink_end }
}

pub spec fn Lines.begins_with(self, other: Lines, count: Int) -> Bool {
  every at in 0..count { @at(at) == other.at(at) }
}

fn Lines.resize(edit self, count: Size) {
  proved require @is_even()
  claim @is_even() and @starts.size == count
  claim every at in 0..count { @at(at) == (old self).at(at) }

  resize(edit @starts, count, 0)
  resize(edit @ink_ends, count, 0)
  resize(edit @tabs, count, 0)
  resize(edit @spaces, count, 0)
  resize(edit @last_bytes, count, 0)
}

inline fn resize<T: Plain>(edit items: List<T>, count: Size, filler: T) {
  if count < items.size { items.truncate(count) } else { items.grow_to(count, filler) }
}

// Adds the lines with ink in a span that's cut at breaks, where there are at most `most_breaks` CRs
// and LFs. `has_tabs` is false only if the text has none.
pub fn Lines.add(edit self, text: [u8], span: Span, most_breaks: Size, has_tabs: Bool) {
  proved require @is_even(), span.is_whole_lines(text), has_tabs or not text.has('\t')
  proved require count_in(text[span.from..span.to], :cr_or_lf) <= most_breaks <= span.to - span.from
  claim never panics
  claim terminates
  claim @is_even() and @starts.size >= old @starts.size and @begins_with(old self, old @starts.size)
  claim @cover(old @starts.size, @starts.size, text, span.from, span.to)

  first = @count()
  @add_all(text[span.from..span.to], most_breaks, has_tabs)
  spec found = self
  proof lines_are_inside(
    found,
    first,
    found.starts.size,
    text[span.from..span.to],
    span.to - span.from,
  )
  if span.from > 0 {
    for at in first..@starts.size {
      @starts[at] += span.from
      @ink_ends[at] += span.from
    }
  }
}

// How far `Lines.add_all` has got.
data Cursor { next_break: Size, start: Size, count: Size }

// The lines from `first` on are right as far as the cursor, and there's room for the rest.
spec fn Lines.has_reached(self, cursor: Cursor, first: Int, text: [u8], breaks: Breaks) -> Bool {
  @is_even()
    and @starts.size == first + breaks.offsets.size
    and 0 <= first <= cursor.count <= first + cursor.next_break
    and cursor.next_break < breaks.offsets.size
    and cursor.start == breaks.start_of(cursor.next_break)
    and @cover(first, cursor.count, text, 0, cursor.start)
}

inline fn Lines.add_all(edit self, text: [u8], most_breaks: Size, has_tabs: Bool) {
  proved require @is_even(), has_tabs or not text.has('\t')
  proved require count_in(text, :cr_or_lf) <= most_breaks <= text.size
  claim @is_even() and @starts.size >= old @starts.size and @begins_with(old self, old @starts.size)
  claim @cover(old @starts.size, @starts.size, text, 0, text.size)

  first = @count()
  breaks = break_offsets.find(text, most_breaks)
  var cursor = Cursor { next_break: 0, start: 0, count: first }
  @resize(first + breaks.offsets.size)
  loop {
    invariant has_tabs or @has_no_tabs_from(cursor.count)
    decreases breaks.offsets.size - cursor.next_break

    end = breaks.offsets[cursor.next_break]
    count = @add_any(text, cursor.start, end, cursor.count, first)
    if cursor.next_break + 1 == breaks.offsets.size {
      @resize(count)
      return
    }

    next = Cursor { next_break: cursor.next_break + 1, start: end + 1, count }
    cursor = @add_usual(text, breaks, next, has_tabs, first)
  }
}

spec fn Lines.has_no_tabs_from(self, position: Int) -> Bool {
  every at in position..@tabs.size { @at(at).tabs == 0 }
}

// Puts the line `start..end` at `position` if it has ink, and returns the next position.
inline fn Lines.add_any(
  edit self,
  text: [u8],
  start: Size,
  end: Size,
  position: Size,
  _first: Size,
) -> Size {
  proved require @is_even(),
    _first <= position < @starts.size,
    @cover(_first, position, text, 0, start)
  proved require is_line_from(text, start, end), start == 0 or is_break(byte_at(text, start - 1))
  claim @is_even() and @starts.size == old @starts.size and position <= result <= position + 1
  claim @cover(_first, result, text, 0, min(end + 1, text.size))
  claim every at in 0..@starts.size { position <= at < result or @at(at) == (old self).at(at) }

  ink_end = blanks_before(text, end)
  if ink_end <= start { return position }

  (@tabs[position], @spaces[position]) = measure(text[start..ink_end])
  (@starts[position], @ink_ends[position], @last_bytes[position]) = (start, ink_end, unusual)
  position + 1
}

// Returns the tabs and the spaces in the indent that `line` begins with.
pub fn measure(line: [u8]) -> (Int, Int) {
  proved require line.size > 0, not is_blank(line[line.size - 1])
  claim result.0 == tabs_of(line) and result.1 == spaces_of(line)

  var size = 0, tabs = 0
  while line[size] is ' ' | '\t' {
    invariant 0 <= size <= indent_size(line) < line.size and tabs == tabs_before(line, size)

    tabs += Int(line[size] == '\t')
    size += 1
  }

  (tabs, if tabs > 0 and line[..tabs].has(' ') { 0 } else { size - tabs })
}

// Goes as far as a line that's near the end of the text, has trailing blanks, or has an indent
// that's jumbled or very long. With no calls or other branches, the loop takes a few cycles for
// each line.
simd fn Lines.add_usual(
  edit self,
  text: [u8],
  breaks: Breaks,
  from: Cursor,
  has_tabs: Bool,
  first: Size,
) -> Cursor {
  proved require breaks.are_of(text), @has_reached(from, first, text, breaks), from.next_break > 0
  proved require has_tabs or (not text.has('\t') and @has_no_tabs_from(from.count))
  claim @has_reached(result, first, text, breaks) and @begins_with(old self, first)
  claim result.next_break >= from.next_break and (has_tabs or @has_no_tabs_from(result.count))

  if has_tabs {
    @add_usual_with(text, breaks, from, true, first)
  } else {
    @add_usual_with(text, breaks, from, false, first)
  }
}

inline fn Lines.add_usual_with(
  edit self,
  text: [u8],
  breaks: Breaks,
  from: Cursor,
  has_tabs: Bool,
  _first: Size,
) -> Cursor {
  proved require breaks.are_of(text), @has_reached(from, _first, text, breaks), from.next_break > 0
  proved require has_tabs or (not text.has('\t') and @has_no_tabs_from(from.count))
  claim @has_reached(result, _first, text, breaks) and @begins_with(old self, _first)
  claim result.next_break >= from.next_break and (has_tabs or @has_no_tabs_from(result.count))

  spec before = self
  room = @starts.size
  edit starts = @starts[..room]
  edit ink_ends = @ink_ends[..room]
  edit all_tabs = @tabs[..room]
  edit all_spaces = @spaces[..room]
  edit last_bytes = @last_bytes[..room]
  offsets = breaks.offsets[..breaks.offsets.size - 1]
  marks = breaks.marks[..text.size / block_size + 1]
  var next_break = from.next_break, start = from.start, count = from.count
  while next_break < offsets.size and start <= text.size - 2 * block_size {
    invariant @has_reached(Cursor { next_break, start, count }, _first, text, breaks)
    invariant @begins_with(before, _first) and (has_tabs or @has_no_tabs_from(count))

    end = offsets[next_break]
    prove is_line_from(text, start, end) and end < text.size
    prove is_line_from(text, breaks.start_of(next_break - 1), start - 1)
    last_byte = text[end -% 1]
    window = text[start..start + 2 * block_size]
    (tabs, spaces) = measure_window(window, has_tabs)
    if last_byte == ' ' or tabs + spaces >= block_size { break }
    if has_tabs and (last_byte == '\t' or window[tabs + spaces] == '\t') { break }

    marked = with_mark(last_byte, marks[end >> 6], end)
    (starts[count], ink_ends[count], last_bytes[count]) = (start, end, marked)
    if has_tabs { all_tabs[count] = tabs }
    all_spaces[count] = spaces
    prove @at(count) == Line { start, ink_end: end, tabs, spaces, last_byte: marked }
    proof if start < end {
      prove has_bit(marks[end / 64], end % 64) == follows_sign(text, end)
      a_usual_line(text, @at(count), window)
    }

    count += Int(start < end)
    start = end + 1
    next_break += 1
  }

  Cursor { next_break, start, count }
}

// Returns how many tabs a window begins with, and how many spaces follow, if those fit in a block.
inline fn measure_window(window: [u8], has_tabs: Bool) -> (Int, Int) {
  proved require window.size == 2 * block_size, has_tabs or not window.has('\t')
  claim 0 <= result.0 <= block_size and 0 <= result.1 <= block_size and (has_tabs or result.0 == 0)
  claim result.0 + result.1 >= block_size or begins_with_indent(window, result.0, result.1)

  not_tabs = if has_tabs { masks.bitmask_x64(k => window[k] != '\t') } else { 1 }
  tabs = masks.first_set_bit(not_tabs)
  not_spaces = masks.bitmask_x64(k => window[k] != ' ')
  proof shifted_bits(not_spaces, tabs & 63)
  spaces = masks.first_set_bit(not_spaces >> (tabs & 63))

  (tabs, spaces)
}

// Makes the byte `unusual` if the bit of `marks` for the offset `end` is set.
inline fn with_mark(last_byte: u8, marks: u64, end: Int) -> u8 {
  proved require end >= 0
  claim result >= unusual or (result == last_byte and not has_bit(marks, end % 64))

  last_byte | (u8.wrap(marks >> (end & 63)) <<% 7)
}
