// Finds a text's line ends, and the blank runs on either side of them, with a mask for many bytes
// at once.
//
// A "blank" is a space or a tab, and "ink" is any byte that's neither a blank nor a line end.
import masks

pub table Ending | bytes: Str | label: Str {
  lf             | "\n"       | "LF"
  crlf           | "\r\n"     | "CRLF"
  cr             | "\r"       | "CR"
}

// The indent is `start..ink_start`, and the trailing blanks are `ink_end..end`. In a line with no
// ink, all the blanks are trailing ones.
pub data Line {
  start: Size,
  ink_start: Size,
  ink_end: Size,
  end: Size,
  tabs: Size,        // how many tabs the indent has
  is_jumbled: Bool,  // whether the indent has a space before a tab
  ending: Ending?,   // Only the last line can lack one.
}

pub inline fn Line.has_ink(self) -> Bool { @ink_start < @ink_end }

const block_size = 64

// Small enough that a batch's bytes and lines are still in the cache when the caller reads them.
const batch_size = 64 * block_size

// The blank runs are measured this many bytes at a time, which is enough for nearly any in one go.
const window_size = 32

// Bit k of each mask is about byte k of a block or a window.
type Breaks { lf: u64, cr: u64 }
type Blanks { spaces: u32, tabs: u32 }

// Returns the bytes of `text` from `at` on, with zeros for those that are outside it.
fn padded(text: [u8], at: Int) -> [u8; block_size] {
  var bytes = [u8(0); block_size]
  (from, to) = (max(at, 0), min(at + block_size, text.size))
  bytes[from - at..to - at].copy_from(text[from..to])
  bytes
}

inline fn breaks_of(block: [u8]) -> Breaks {
  require block.size == block_size

  Breaks {
    lf: masks.bitmask_x64(k => block[k] == '\n'),
    cr: masks.bitmask_x64(k => block[k] == '\r'),
  }
}

inline fn blanks_of(window: [u8]) -> Blanks {
  require window.size == window_size

  Blanks {
    spaces: masks.bitmask_x32(k => window[k] == ' '),
    tabs: masks.bitmask_x32(k => window[k] == '\t'),
  }
}

inline fn breaks_at(text: [u8], at: Size) -> Breaks {
  if at <= text.size - block_size { return breaks_of(text[at..at + block_size]) }
  breaks_of(padded(text, at))
}

inline fn blanks_at(text: [u8], at: Int) -> Blanks {
  if 0 <= at <= text.size - window_size { return blanks_of(text[at..at + window_size]) }
  blanks_of(padded(text, at)[..window_size])
}

// Where a batch's line endings begin, as offsets into it. The extra room is for `find_ends`.
type Ends = [u16; batch_size + 4]

// Returns how many line endings begin in the batch at `from`.
simd fn find_ends(text: [u8], from: Size, edit ends: Ends) -> Size {
  var count = 0, follows_cr = u64(from > 0 and text[from - 1] == '\r')
  for offset in 0..min(batch_size, text.size - from) by block_size {
    breaks = breaks_at(text, from + offset)
    text.prefetch(from + offset + batch_size)  // The next batch arrives while this one is visited.

    // An LF after a CR belongs to the CR's ending.
    var mask = breaks.cr | (breaks.lf & ~((breaks.cr <<% 1) | follows_cr))
    follows_cr = breaks.cr >> 63

    // Four are stored whether or not there are that many, so this loop is easy to predict.
    var at = count
    count += mask.count_ones()
    loop {
      edit slots = ends[at..at + 4]
      for k in 0..4 {
        slots[k] = u16(offset + masks.first_set_bit(mask))
        mask = masks.clear_first_set_bit(mask)
      }

      if mask == 0 { break }
      at += 4
    }
  }

  count
}

// Returns where the run of blanks before `end` begins. The previous line's ending stops it.
inline fn blanks_before(text: [u8], end: Size) -> Size {
  var at = end
  loop {
    blanks = blanks_at(text, at - window_size)
    run = (~(blanks.spaces | blanks.tabs)).leading_zeros()
    at -= run
    if run < window_size { return at }
  }
}

inline fn measure(text: [u8], start: Size, end: Size, ending: Ending?) -> Line {
  ink_end = blanks_before(text, end)
  var at: Int = start, tabs = 0, late_tabs = u32(0), follows_space = u32(0)
  loop {
    blanks = blanks_at(text, at)
    run = min((~(blanks.spaces | blanks.tabs)).trailing_zeros(), ink_end - at)
    own_tabs = blanks.tabs & u32.wrap((u64(1) << run) - 1)
    tabs += own_tabs.count_ones()
    late_tabs |= own_tabs & ((blanks.spaces <<% 1) | follows_space)
    at += run
    if run < window_size { break }
    follows_space = blanks.spaces >> 31
  }

  Line { start, ink_start: at, ink_end, end, tabs, is_jumbled: late_tabs != 0, ending }
}

// Adds the lines that have these ends, the first of which begins at `start`. Returns where the next
// line begins.
simd fn measure_all(
  text: [u8],
  start: Size,
  from: Size,
  ends: [u16],
  edit lines: List<Line>,
) -> Size {
  var next = start
  for offset in ends {
    end = from + offset
    ending: Ending = if text[end] == '\n' {
      :lf
    } else if text.get(end + 1) == '\n' {
      :crlf
    } else {
      :cr
    }

    lines.push(measure(text, next, end, ending))
    next = end + 1 + Int(ending == :crlf)
  }

  next
}

simd fn measure_unended(text: [u8], start: Size) -> Line { measure(text, start, text.size, none) }

// Passes each line to `visit`, in order. It holds only one batch of them at a time.
pub inline fn each_line(text: [u8], visit: fn(Line)) {
  var ends: Ends = [0; batch_size + 4], lines = List<Line>(), start: Size = 0
  for from in 0..text.size by batch_size {
    count = find_ends(text, from, edit ends)
    lines.clear()
    start = measure_all(text, start, from, ends[..count], edit lines)
    if text.size - from <= batch_size and start < text.size {
      lines.push(measure_unended(text, start))
    }

    for line in lines { visit(line) }
  }
}

// No text has the control codes below Tab. UTF-16 counts as binary, since it has NULs.
pub simd fn is_binary(bytes: [u8]) -> Bool {
  for batch in bytes.chunks(batch_size) {
    var lowest = u8(255)
    for byte in batch { lowest = min(lowest, byte) }
    if lowest < '\t' { return true }
  }

  false
}
