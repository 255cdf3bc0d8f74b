// Gathers the evidence of a text's habits. Verbatim regions give none.
import hint
import masks
import ./endings { Ending, Ends }
import ./outline { Row, Width }

// The steps and tab widths that can be inferred. A single space is far more often alignment.
pub const min_width = 2
pub const max_width = 8

// A count for each width that can be inferred, with the width as its index.
pub type Tally = [Int; max_width + 1]

pub data Survey {
  ends: Ends = Ends {},
  has_verbatim: Bool = false,
  has_tabs: Bool = false,  // whether any indent has a tab
  tab_lines: Int = 0,  // level lines with a tab in the indent
  space_lines: Int = 0,  // level lines that are indented by `min_width` spaces or more, and no tab
  narrowest: Size = 0,  // the fewest spaces in one of those, or 0
  level_divisor: Size = 0,  // the greatest common divisor of all levels with no tab
  has_mixed_levels: Bool = false,  // whether a level line has both tabs and spaces
  steps: Tally = [0; max_width + 1],  // how often such a line went deeper by each width
  misfits: Tally = [0; max_width + 1],  // how often each tab width would misplace a line
}

// Counts each row but the first, which is the one above them and is in `text_above`. `has_tabs` is
// false only if the text has none.
pub simd fn Survey.add_rows(edit self, text: [u8], text_above: [u8], rows: [Row], has_tabs: Bool) {
  if has_tabs or rows[0].level_has_tabs or rows[0].indent.tabs > 0 {
    @count_rows(text, text_above, rows, true)
  } else {
    @count_rows(text, text_above, rows, false)
  }
}

inline fn Survey.count_rows(edit self, text: [u8], text_above: [u8], rows: [Row], has_tabs: Bool) {
  // There's a bit in `levels` for each level under 64, so that each is divided only once. The
  // counts in `steps` below `min_width` are for the rows that take no step.
  var levels = u64(0), steps = [u64(0); 16], tab_lines = 0, space_lines = 0
  var has_tabbed = false, has_mixed = false
  for at in 1..rows.size {
    (above, row) = (rows[at - 1], rows[at])
    (is_tabbed, spaces) = (has_tabs & (row.indent.tabs > 0), row.indent.spaces)
    sets_spaces = not (is_tabbed | row.is_continuation)
    if spaces < 64 {
      levels |= u64(sets_spaces) << spaces
    } else if sets_spaces {
      @add_level(spaces)
    }

    space_lines += Int(sets_spaces & (spaces >= min_width))

    step = min(u64.wrap(spaces - above.level_spaces), max_width + 1)
    steps[Int(step & 15)] +%= u64(sets_spaces & (not (has_tabs & above.level_has_tabs)))
    if not has_tabs { continue }

    has_tabbed |= is_tabbed
    tab_lines += Int(is_tabbed & (not row.is_continuation))
    has_mixed |= row.is_jumbled | (row.level_has_tabs & (row.level_spaces > 0))
    if shows_tab_width(above, row) {
      @try_tab_widths(if at == 1 { text_above } else { text }, above, text, row)
    }
  }

  while levels != 0 {
    @add_level(masks.first_set_bit(levels))
    levels = masks.clear_first_set_bit(levels)
  }

  for width in min_width..=max_width { @steps[width] += Int(steps[width]) }
  @tab_lines += tab_lines
  @space_lines += space_lines
  @has_tabs |= has_tabbed
  @has_mixed_levels |= has_mixed
}

fn Survey.add_level(edit self, spaces: Size) {
  @level_divisor = @level_divisor.gcd(spaces)
  if spaces >= min_width and (@narrowest == 0 or spaces < @narrowest) { @narrowest = spaces }
}

// Where a line of spaces meets a line with tabs, their punctuation shows how wide a tab was.
inline fn shows_tab_width(above: Row, row: Row) -> Bool {
  (was_tabbed, is_tabbed) = (above.indent.tabs > 0, row.indent.tabs > 0)
  from_spaces = is_tabbed & ((above.indent.spaces >= min_width) | (above.tail == :runs_on))
  to_spaces = was_tabbed & (row.indent.spaces >= min_width)
  (was_tabbed != is_tabbed) & (from_spaces | to_spaces) & (not above.is_continuation)
}

// A block goes deeper, the next statement doesn't, and a wrapped line lines up with the one
// above or after its `(`.
fn Survey.try_tab_widths(edit self, text_above: [u8], above: Row, text: [u8], row: Row) {
  hint.no_inline()
  if above.tail == :silent { return }

  closes = text[row.ink_start()] is '}' | ']' | ')'
  for width in min_width..=max_width {
    shift = row.column(text, width) - above.column(text_above, width)
    fits = match above.tail {
      :opens_block | :opens_list => if closes { shift == 0 } else { shift > 0 }
      :ends_statement => if closes { shift < 0 } else { shift <= 0 }
      :runs_on => row.indent.tabs == 0
        or shift == 0
        or text_above[above.ink_start()..above.code_end].get(shift - 1) == '('
      :silent => true
    }

    @misfits[width] += Int(not fits)
  }
}

pub fn Survey.lines_ending_in(self, ending: Ending) -> Int { @ends.counts[Int(ending)] }
