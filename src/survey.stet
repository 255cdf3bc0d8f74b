// Gathers the evidence of a text's habits, in one pass. Verbatim regions give none.
import ./lines { Ending, Line }
import ./outline { Outline, Width, column_of, indent_of }
import ./verbatim

// The steps and tab widths that can be inferred. A single space is far more often alignment.
pub const min_width = 2
pub const max_width = 8

// A count for each width that can be inferred, with the width as its index.
pub type Tally = [Int; max_width + 1]

pub data Survey {
  endings: [Int; 3] = [0; 3],  // how many lines have each Ending
  has_verbatim: Bool = false,
  has_trailing_blanks: Bool = false,
  has_tabs: Bool = false,  // whether any indent has a tab
  tab_lines: Int = 0,  // level lines with a tab in the indent
  space_lines: Int = 0,  // level lines that are indented by `min_width` spaces or more, and no tab
  narrowest: Size = 0,  // the fewest spaces in one of those, or 0
  level_divisor: Size = 0,  // the greatest common divisor of all levels with no tab
  seen_levels: u64 = 0,  // a bit for each of those under 64, so that each is divided only once
  has_mixed_levels: Bool = false,  // whether a level line has both tabs and spaces
  steps: Tally = [0; max_width + 1],  // how often such a line went deeper by each width
  misfits: Tally = [0; max_width + 1],  // how often each tab width would misplace a line
}

pub fn Survey.of(text: [u8], boundaries: [Int]) -> Survey {
  var survey = Survey { has_verbatim: not boundaries.is_empty() }, outline = Outline()
  var above = Line {
    start: 0,
    ink_start: 0,
    ink_end: 0,
    end: 0,
    tabs: 0,
    is_jumbled: false,
    ending: none,
  }

  verbatim.each_line(text, boundaries, (line, editable) => {
    if editable.end {
      if line.ending is some(ending) { survey.endings[Int(ending)] += 1 }
      survey.has_trailing_blanks |= line.ink_end < line.end
    }

    if editable.indent and line.has_ink() {
      before = outline
      outline.advance(text, line)
      survey.count_indent(line, before, outline)
      if (line.tabs > 0) != (above.tabs > 0) and not before.is_continuation {
        survey.try_tab_widths(text, above, before, line)
      }

      above = line
    }
  })

  survey
}

inline fn Survey.count_indent(edit self, line: Line, before: Outline, after: Outline) {
  if line.tabs > 0 {
    @has_tabs = true
    @tab_lines += Int(not after.is_continuation)
    @has_mixed_levels |= line.is_jumbled | after.level.is_mixed()
    return
  }

  if after.is_continuation { return }

  spaces = after.level.spaces
  if spaces >= 64 or (@seen_levels >> spaces) & 1 == 0 { @add_level(spaces) }
  @space_lines += Int(spaces >= min_width)
  step = spaces - before.level.spaces
  if before.level.tabs == 0 and min_width <= step <= max_width { @steps[step] += 1 }
}

fn Survey.add_level(edit self, spaces: Size) {
  if spaces < 64 { @seen_levels |= u64(1) << spaces }
  @level_divisor = @level_divisor.gcd(spaces)
  if spaces >= min_width and (@narrowest == 0 or spaces < @narrowest) { @narrowest = spaces }
}

// Where a line of spaces meets a line with tabs, their punctuation shows how wide a tab was.
// A block goes deeper, the next statement doesn't, and a wrapped line lines up with the one
// above or after its `(`.
fn Survey.try_tab_widths(edit self, text: [u8], above: Line, before: Outline, line: Line) {
  is_wrapped = before.tail == :runs_on and line.tabs > 0
  spaces = indent_of(if line.tabs == 0 { line } else { above }).spaces
  if spaces < min_width and not is_wrapped { return }

  closes = text[line.ink_start] is '}' | ']' | ')'
  for width in min_width..=max_width {
    shift = column_of(text, line, width) - column_of(text, above, width)
    fits = match before.tail {
      :opens_block | :opens_list => if closes { shift == 0 } else { shift > 0 }
      :ends_statement => if closes { shift < 0 } else { shift <= 0 }
      :runs_on => not is_wrapped
        or shift == 0
        or text[above.ink_start..][..before.code_size].get(shift - 1) == '('
      :silent => true
    }

    @misfits[width] += Int(not fits)
  }
}

pub fn Survey.lines_ending_in(self, ending: Ending) -> Int { @endings[Int(ending)] }
