// Finds the lines that have ink, and measures their indents with a mask for many bytes at once.
import hint
import masks
import ./blocks { block_at, block_size, delayed, mask_of }
import ./endings { blanks_before, end_of_line }

pub data Indent { tabs: Size = 0, spaces: Size = 0 }

pub inline fn Indent.is_mixed(self) -> Bool { (@tabs > 0) & (@spaces > 0) }

// The indent is `start..ink_start`.
pub data Line {
  start: Size,
  ink_start: Size,
  ink_end: Size,
  indent: Indent,
  is_jumbled: Bool,  // whether the indent has a space before a tab
}

// Small enough that a batch's bytes are still in the cache when its lines are visited.
const batch_size = 32 * block_size

// An indent is measured this many bytes at a time, which is enough for nearly any in one go.
const window_size = 32

// Where each line that isn't empty starts and ends, in turn, as offsets into a batch. The extra
// room is for `find_edges`.
type Edges = [u16; batch_size + 8]

// Returns how many edges there are in the batch at `from`, which isn't inside a line.
inline fn find_edges(text: [u8], from: Size, edit edges: Edges) -> Size {
  var count = 0, last_breaks = u64(1) << 63
  for offset in 0..min(batch_size, text.size - from + 1) by block_size {
    block = block_at(text, from + offset, '\n')
    breaks = mask_of(block, '\n') | mask_of(block, '\r')
    var mask = breaks ^ delayed(breaks, last_breaks)
    last_breaks = breaks

    // Eight are stored whether or not there are that many, so this loop is easy to predict.
    var at = count
    count += mask.count_ones()
    loop {
      edit slots = edges[at..at + 8]
      for k in 0..8 {
        slots[k] = u16(offset + masks.first_set_bit(mask))
        mask = masks.clear_first_set_bit(mask)
      }

      if mask == 0 { break }
      at += 8
    }
  }

  count
}

// Returns the indent that `line` begins with, and whether it's jumbled.
fn measure_slowly(line: [u8]) -> (Indent, Bool) {
  hint.no_inline()
  blanks = line[..line.skip(0, blank)]
  tabs = blanks.count(byte => byte == '\t')
  (Indent { tabs, spaces: blanks.size - tabs }, blanks[..tabs].has(' '))
}

const blank = ascii_set(" \t")

inline fn measure(text: [u8], start: Size, has_tabs: Bool) -> (Indent, Bool) {
  if start <= text.size - window_size {
    window = text[start..start + window_size]
    spaces = masks.bitmask_x32(k => window[k] == ' ')
    tabs = if has_tabs { masks.bitmask_x32(k => window[k] == '\t') } else { 0 }
    size = (~(spaces | tabs)).trailing_zeros()
    if not has_tabs {
      if size < window_size { return (Indent { spaces: size }, false) }
    } else {
      leading_tabs = (~tabs).trailing_zeros()
      if size < window_size and (tabs & (tabs +% 1)).trailing_zeros() > size {
        return (Indent { tabs: leading_tabs, spaces: size - leading_tabs }, false)
      }
    }
  }

  hint.cold_path()
  measure_slowly(text[start..])
}

// Passes each line with ink to `visit`, in order, from the line boundary `first` on. `has_tabs` is
// false only if the text has none.
pub inline fn each_line(text: [u8], first: Size, has_tabs: Bool, visit: fn(Line)) {
  var edges: Edges = [0; batch_size + 8], from = first
  while from < text.size {
    var count = find_edges(text, from, edit edges)

    // A line that's cut off is left for the next batch, unless it's the only one.
    var next = from + batch_size, ends_from = from
    if count == 1 {
      next = end_of_line(text, from + edges[0])
      (count, edges[1], ends_from) = (2, 0, next)
    } else if count % 2 == 1 {
      next = from + edges[count - 1]
    }

    for k in 0..count / 2 {
      start = from + edges[2 * k]
      var ink_end = ends_from + edges[2 * k + 1]
      if text[ink_end - 1] <= ' ' {
        hint.cold_path()
        ink_end = blanks_before(text, ink_end)
        if ink_end == start { continue }
      }

      (indent, is_jumbled) = measure(text, start, has_tabs)
      visit(Line {
        start,
        ink_start: start + indent.tabs + indent.spaces,
        ink_end,
        indent,
        is_jumbled,
      })
    }

    from = next
  }
}
