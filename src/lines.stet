// Finds the lines that have ink, and measures their indents with a mask for many bytes at once.
import masks
import ./blocks { block_size, each_block }
import ./endings { blanks_before }

// Each list has an item for each line, so that a loop over the lines can use vectors. A jumbled
// indent, which has a space before a tab, counts as having no spaces.
pub data Lines {
  starts: List<Int> = [],
  ink_ends: List<Int> = [],
  tabs: List<Int> = [],
  spaces: List<Int> = [],
  last_bytes: List<u8> = [],  // of the ink, unless it's `unusual` or more
}

// Any line that's jumbled or has a `#`, `/*` or `*/` is unusual, and so are a few others.
pub const unusual = u8(128)

pub fn Lines.count(self) -> Size { @starts.size }

fn Lines.resize(edit self, count: Size) {
  resize(edit @starts, count, 0)
  resize(edit @ink_ends, count, 0)
  resize(edit @tabs, count, 0)
  resize(edit @spaces, count, 0)
  resize(edit @last_bytes, count, 0)
}

inline fn resize<T: Plain>(edit items: List<T>, count: Size, filler: T) {
  if count < items.size { items.truncate(count) } else { items.grow_to(count, filler) }
}

// Where each CR and LF of a text is, and then its end. So a line ends at each, though it may be
// empty. `marks` has a bit for each byte. That of a line's end is set if it has a `#`, `/*` or
// `*/`.
type Breaks { offsets: List<Int>, marks: List<u64> }

// The text has at most `most` breaks.
simd fn find_breaks(text: [u8], most: Size) -> Breaks {
  var all_offsets = List.filled(most + 8, 0)
  var all_marks = List.filled(text.size / block_size + 1, u64(0))
  edit offsets = all_offsets[..]
  edit marks = all_marks[..]
  var count: Size = 0, carry = u64(0)
  each_block(text, 'x', (at, bytes) => {
    var mask = masks.bitmask_x64(k => (bytes[k] == '\n') | (bytes[k] == '\r'))

    // This finds `/*` and `*/`, and does no harm by finding `+.` and `.+` too.
    marked = masks.bitmask_x64(
      k => (bytes[k] == '#')
        | (((bytes[k] & bytes[k + 1]) == '*') & ((bytes[k] | bytes[k + 1]) == '/'))
    )

    // Adding a bit to a line's run of ones carries it to the zero at the line's end.
    inside = ~mask
    sum = inside +% marked +% carry
    carry = ((inside & ~sum) | marked) >> 63
    marks[at / block_size] = sum

    // Four are stored whether or not there are that many, so this loop is easy to predict.
    var slot = count
    count += mask.count_ones()
    loop {
      edit slots = offsets[slot..slot + 4]
      for k in 0..4 {
        slots[k] = at + masks.first_set_bit(mask)
        mask = masks.clear_first_set_bit(mask)
      }

      if mask == 0 { break }
      slot += 4
    }
  })

  all_offsets[count] = text.size
  all_offsets.truncate(count + 1)
  Breaks { offsets: all_offsets, marks: all_marks }
}

// Adds the lines with ink from the line boundary `first` on, where there are at most `most_breaks`
// CRs and LFs. `has_tabs` is false only if the text has none.
pub fn Lines.add(edit self, whole_text: [u8], first: Size, most_breaks: Size, has_tabs: Bool) {
  (text, from) = (whole_text[first..], @count())
  breaks = find_breaks(text, most_breaks)
  var cursor = Cursor { next_break: 0, start: 0, count: from }
  @resize(from + breaks.offsets.size)
  while breaks.offsets.get(cursor.next_break) is some(end) {
    ink_end = blanks_before(text, end)
    if ink_end > cursor.start {
      at = cursor.count
      (@tabs[at], @spaces[at]) = measure(text[cursor.start..])
      (@starts[at], @ink_ends[at], @last_bytes[at]) = (cursor.start, ink_end, unusual)
      cursor.count += 1
    }

    cursor.next_break += 1
    if cursor.next_break == breaks.offsets.size { break }
    cursor.start = end + 1
    cursor = @add_usual(text, breaks, cursor, has_tabs)
  }

  @resize(cursor.count)
  if first == 0 { return }
  for edit start in @starts[from..] { start += first }
  for edit ink_end in @ink_ends[from..] { ink_end += first }
}

// Returns the tabs and the spaces in the indent that `line` begins with.
fn measure(line: [u8]) -> (Int, Int) {
  var size = 0, tabs = 0
  while line[size] is ' ' | '\t' {
    tabs += Int(line[size] == '\t')
    size += 1
  }

  (tabs, if tabs > 0 and line[..tabs].has(' ') { 0 } else { size - tabs })
}

// How far `Lines.add` has got.
data Cursor { next_break: Size, start: Size, count: Size }

// Goes as far as a line that's near the end of the text, has trailing blanks, or has an indent
// that's jumbled or very long. With no calls or other branches, the loop takes a few cycles for
// each line.
simd fn Lines.add_usual(
  edit self,
  text: [u8],
  breaks: Breaks,
  from: Cursor,
  has_tabs: Bool,
) -> Cursor {
  if has_tabs {
    @add_usual_with(text, breaks, from, true)
  } else {
    @add_usual_with(text, breaks, from, false)
  }
}

inline fn Lines.add_usual_with(
  edit self,
  text: [u8],
  breaks: Breaks,
  from: Cursor,
  has_tabs: Bool,
) -> Cursor {
  room = @starts.size
  edit starts = @starts[..room]
  edit ink_ends = @ink_ends[..room]
  edit all_tabs = @tabs[..room]
  edit all_spaces = @spaces[..room]
  edit last_bytes = @last_bytes[..room]
  offsets = breaks.offsets[..breaks.offsets.size - 1]
  marks = breaks.marks[..text.size / block_size + 1]
  var next_break = from.next_break, start = from.start, count = from.count
  while next_break < offsets.size and start <= text.size - 2 * block_size {
    end = offsets[next_break]
    last_byte = text[end -% 1]
    window = text[start..start + 2 * block_size]
    tabs = if has_tabs {
      masks.first_set_bit(masks.bitmask_x64(k => window[k] != '\t'))
    } else {
      0
    }

    spaces = masks.first_set_bit(masks.bitmask_x64(k => window[k] != ' ') >> (tabs & 63))
    if last_byte == ' ' or tabs + spaces >= block_size { break }
    if has_tabs and (last_byte == '\t' or window[tabs + spaces] == '\t') { break }

    mark = u8.wrap(marks[end >> 6] >> (end & 63)) <<% 7
    (starts[count], ink_ends[count], last_bytes[count]) = (start, end, last_byte | mark)
    if has_tabs { all_tabs[count] = tabs }
    all_spaces[count] = spaces
    count += Int(start < end)
    start = end + 1
    next_break += 1
  }

  Cursor { next_break, start, count }
}
