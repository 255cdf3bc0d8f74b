// Finds a text's line ends, and the blank runs on either side of them, 64 bytes at a time.
//
// A "blank" is a space or a tab, and "ink" is any byte that's neither a blank nor a line end.
import masks

pub table Ending | bytes: Str | label: Str {
  lf             | "\n"       | "LF"
  crlf           | "\r\n"     | "CRLF"
  cr             | "\r"       | "CR"
}

// The indent is `start..ink_start`, and the trailing blanks are `ink_end..end`. In a line with no
// ink, all the blanks are trailing ones.
pub data Line {
  start: Size,
  ink_start: Size,
  ink_end: Size,
  end: Size,
  tabs: Size,        // how many tabs the indent has
  is_jumbled: Bool,  // whether the indent has a space before a tab
  ending: Ending?,   // Only the last line can lack one.
}

pub inline fn Line.has_ink(self) -> Bool { @ink_start < @ink_end }

const block_size = 64

// Small enough that a batch's bytes and lines are still in the cache when the caller reads them.
const batch_size = 64 * block_size

// Bit k of each mask is about byte k of a block.
type Block { lf: u64, cr: u64, spaces: u64, tabs: u64 }

inline fn classify(bytes: [u8], at: Size) -> Block {
  require at + block_size <= bytes.size

  Block {
    lf: masks.bitmask_x64(k => bytes[at + k] == '\n'),
    cr: masks.bitmask_x64(k => bytes[at + k] == '\r'),
    spaces: masks.bitmask_x64(k => bytes[at + k] == ' '),
    tabs: masks.bitmask_x64(k => bytes[at + k] == '\t'),
  }
}

// What's known so far of the line that the scan has reached, which may span many blocks.
type OpenLine {
  start: Size,
  ink_start: Size = 0,
  ink_end: Size = 0,  // This is 0 until the line has ink.
  tabs: Size = 0,
  is_jumbled: Bool = false,
}

// Adds the part of the line that's in the block at `base`. `late_tabs` are those after a space.
inline fn OpenLine.extend(edit self, base: Size, ink: u64, tabs: u64, late_tabs: u64) {
  is_in_indent = @ink_end == 0
  indent: u64 = if is_in_indent { (ink -% 1) & ~ink } else { 0 }
  @tabs += (tabs & indent).count_ones()
  @is_jumbled |= (late_tabs & indent) != 0
  @ink_start = if is_in_indent { base + ink.trailing_zeros() } else { @ink_start }
  @ink_end = if ink != 0 { base + ink.bit_width() } else { @ink_end }
}

inline fn OpenLine.close(self, end: Size, ending: Ending?) -> Line {
  has_ink = @ink_end != 0
  Line {
    start: @start,
    ink_start: if has_ink { @ink_start } else { @start },
    ink_end: if has_ink { @ink_end } else { @start },
    end,
    tabs: if has_ink { @tabs } else { 0 },
    is_jumbled: has_ink & @is_jumbled,
    ending,
  }
}

// Adds the lines that end in the block at `base`.
inline fn scan_block(
  text: [u8],
  base: Size,
  block: Block,
  edit open: OpenLine,
  edit lines: List<Line>,
) {
  // A CRLF, or a space and a tab, may straddle two blocks.
  before: u8 = if base > 0 { text[base - 1] } else { 0 }
  is_lf_next = text.get(base + block_size) == '\n'
  crlf_ends = block.lf & ((block.cr <<% 1) | u64(before == '\r'))
  lone_crs = block.cr & ~((block.lf >> 1) | (u64(is_lf_next) << 63))
  late_tabs = block.tabs & ((block.spaces <<% 1) | u64(before == ' '))

  var ends = block.lf | lone_crs
  var ink = ~(block.lf | block.cr | block.spaces | block.tabs), tabs = block.tabs
  while ends != 0 {
    own = ends ^ (ends -% 1)  // the bits up to the first line end
    open.extend(base, ink & own, tabs & own, late_tabs & tabs & own)

    at = base + masks.first_set_bit(ends)
    is_crlf = (crlf_ends & ends & own) != 0
    ending: Ending = if is_crlf { :crlf } else if (lone_crs & ends & own) != 0 { :cr } else { :lf }
    lines.push(open.close(at - Int(is_crlf), ending))

    open = OpenLine { start: at + 1 }
    ink &= ~own
    tabs &= ~own
    ends = masks.clear_first_set_bit(ends)
  }

  open.extend(base, ink, tabs, late_tabs & tabs)
}

// Adds the lines that end in the batch at `from`.
simd fn scan_batch(text: [u8], from: Size, edit carried: OpenLine, edit lines: List<Line>) {
  var open = carried, base = from
  end = min(from + batch_size, text.size)
  while base + block_size <= end {
    scan_block(text, base, classify(text, base), edit open, edit lines)
    base += block_size
  }

  if base < end {
    // Spaces add no ink, tab or line end, so they can fill out the last block.
    var padded = [u8(' '); block_size]
    padded[..end - base].copy_from(text[base..end])
    scan_block(text, base, classify(padded, 0), edit open, edit lines)
  }

  if end == text.size and open.start < end { lines.push(open.close(end, none)) }
  carried = open
}

// Passes each line to `visit`, in order. It holds only one batch of them at a time.
pub inline fn each_line(text: [u8], visit: fn(Line)) {
  var open = OpenLine { start: 0 }, lines = List<Line>()
  for from in 0..text.size by batch_size {
    lines.clear()
    scan_batch(text, from, edit open, edit lines)
    for line in lines { visit(line) }
  }
}

// No text has the control codes below Tab. UTF-16 counts as binary, since it has NULs.
pub simd fn is_binary(bytes: [u8]) -> Bool {
  for batch in bytes.chunks(batch_size) {
    var lowest = u8(255)
    for byte in batch { lowest = min(lowest, byte) }
    if lowest < '\t' { return true }
  }

  false
}
