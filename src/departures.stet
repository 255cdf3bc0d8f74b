// Finds the places where a text departs from its convention, and what would mend them.
import ./blocks
import ./convention { Convention, restepped_indent, wanted_indent }
import ./dictated { Kind, Width }
import ./editable_ends { plain_odd_ends }
import ./endings { Ending }
import ./indentation { Verdict }
import ./outline
import ./roles { is_jumbled, is_tabbed }
import ./rows { Indent }
import ./scan { Scan }
import ./survey { Survey }

pub type Departure =
  | indent(expected: Kind)
  | step(found: Width, expected: Width)
  | off_step(spaces: Size, step: Width)
  | trailing_blanks
  | blanks_after_backslash
  | ending(found: Ending, expected: Ending)
  | no_final_newline

// A line has at most one departure in each of these.
pub type LinePart = indent | trailing_blanks | ending

pub fn Departure.line_part(self) -> LinePart {
  match self {
    :indent(_) | :step(_, _) | :off_step(_, _) => :indent
    :trailing_blanks | :blanks_after_backslash => :trailing_blanks
    :ending(_, _) | :no_final_newline => :ending
  }
}

// These may be so on purpose, and no fix would clear them.
pub fn Departure.is_note(self) -> Bool { self is :off_step(_, _) | :blanks_after_backslash }

// The plain version: the indent that a row should get in place of its own, if any.
pub spec fn new_indent(text: [u8], scan: Scan, verdict: Verdict, at: Int) -> Indent? {
  if not scan.rows.lines.is_even()
      or at >= scan.rows.lines.starts.size
      or not scan.rows.has_row(at, scan.code(text)) {
    return none
  }

  match verdict {
    :unjudged | :undecided(_) => none
    :restepped(from, to) => restepped_indent(from, to, scan.rows.at(at))
    :decided(style) => wanted_indent(style, scan.code(text), scan.rows.at(at))
  }
}

// The plain version: the ends of the lines that depart there.
pub spec fn odd_ends_of(text: [u8], scan: Scan, convention: Convention) -> List<Int> {
  plain_odd_ends(text, scan.starts_verbatim, convention.ending, convention.trims, text.size + 1)
}

// Returns how a row's indent departs, if it does, and the indent that would mend it, if any.
pub inline fn judge_row(
  text: [u8],
  scan: Scan,
  verdict: Verdict,
  at: Size,
) -> (Departure, Indent?)? {
  proved require scan.is_of(text), 1 <= at < scan.rows.roles.size
  claim if not verdict.allows_edits() { result is none }
  claim match result {
    some((departure, indent)) =>
      indent == new_indent(text, scan, verdict, at) and (indent is none) == departure.is_note()
    none => new_indent(text, scan, verdict, at) is none
  }

  code = scan.code(text)
  proof outline.an_outlined_row(scan.rows, at, code)
  row = scan.rows.at(at)
  match verdict {
    :unjudged | :undecided(_) => none
    :restepped(from, to) => (:step(from, to), some(try restepped_indent(from, to, row)))
    :decided(style) => {
      if wanted_indent(style, code, row) is some(indent) { return (:indent(style.kind), indent) }

      step = try style.step
      proof if at > 1 { outline.an_outlined_row(scan.rows, at - 1, code) }
      text_above = if at == 1 { scan.text_above[..] } else { code }
      if row.is_off_step(scan.rows.at(at - 1), text_above, step) {
        (:off_step(row.level_spaces, step), none)
      } else {
        none
      }
    }
  }
}

// Returns whether any row would get a new indent.
pub fn moves_a_row(text: [u8], scan: Scan, verdict: Verdict) -> Bool {
  proved require scan.is_of(text)
  claim never panics
  claim terminates
  claim result == not keeps_rows(text, scan, verdict, 1, scan.rows.roles.size)

  for at in 1..scan.rows.roles.size {
    if judge_row(text, scan, verdict, at) is some((_, some(_))) { return true }
  }

  false
}

// No row can be given a new indent or a note unless this is true of it.
spec fn is_suspect(verdict: Verdict, roles: [u16], levels: [Int], at: Int) -> Bool {
  require 1 <= at < roles.size, roles.size == levels.size

  :decided(style) = verdict else return true
  (style.step is some(step) and levels[at] % step != 0 and levels[at - 1] % step == 0)
    or match style.kind {
      :spaces => roles[at] & is_tabbed != 0
      :tabs => roles[at] & is_jumbled != 0 or levels[at] >= style.tab_width
    }
}

pub spec fn is_ascending(positions: [Int]) -> Bool {
  every j in 0..positions.size {
    every i in 0..j { positions[i] < positions[j] }
  }
}

// Returns the positions of the rows whose indents could depart.
simd fn suspects(verdict: Verdict, roles: [u16], levels: [Int]) -> List<Int> {
  require roles.size == levels.size, roles.size > 0
  claim is_ascending(result) and every at in result { 1 <= at < roles.size }
  claim every at in 1..roles.size {
    levels[at] < 0 or not is_suspect(verdict, roles, levels, at) or result.has(at)
  }

  :decided(style) = verdict else {
    all = List.filled_by(roles.size - 1, at => at + 1)
    return all
  }

  off_levels = levels_off(style.step else 1)
  (bad_roles, fewest_spaces) = if style.kind == :spaces {
    (is_tabbed, Int.max_value())
  } else {
    (is_jumbled, Int(style.tab_width))
  }

  blocks.positions_where(1, roles.size, at => {
    level = levels[at]
    is_off = (off_levels >> Int(min(u64.wrap(level), 63))) & 1 != 0
    (is_off & (level != levels[at - 1])) | (roles[at] & bad_roles != 0) | (level >= fewest_spaces)
  })
}

// Returns a bit for each level that's off the step. The last stands for all the deeper ones.
inline fn levels_off(step: Width) -> u64 {
  claim every level in 0..64 { has_bit(result, level) or (level < 63 and level % step == 0) }

  var off = u64.max_value()
  for level in 0..63 by step {
    prove level % step == 0
    off &= ~(u64(1) << level)
  }

  off
}

// A row whose indent could depart, by its position, or the offset of a line's end that does.
pub type Stop = row(Size) | end(Size)

// Goes through those in the order of the text.
pub type Walk { ends: List<Size>, rows: List<Int>, next_end: Size = 0, next_row: Size = 0 }
  claim @next_end <= @ends.size and @next_row <= @rows.size

// The position of the next row, which is the number of rows if there's none.
pub spec fn Walk.row_ahead(self, scan: Scan) -> Int {
  @rows.get(@next_row) else scan.rows.roles.size
}

pub spec fn Walk.ends_ahead(self) -> [Int] { @ends[@next_end..] }

pub spec fn Walk.is_of(self, text: [u8], scan: Scan, convention: Convention) -> Bool {
  opaque

  @ends == odd_ends_of(text, scan, convention)
    and is_ascending(@rows)
    and (every at in @rows { 1 <= at < scan.rows.roles.size })
    and (@rows.is_empty() or every at in 1..scan.rows.roles.size {
      new_indent(text, scan, convention.indentation, at) is none or @rows.has(at)
    })
}

pub spec fn keeps_rows(text: [u8], scan: Scan, verdict: Verdict, from: Int, to: Int) -> Bool {
  every at in from..to { new_indent(text, scan, verdict, at) is none }
}

// The indents are passed over unless `may_depart`.
pub inline fn Walk.new(text: [u8], scan: Scan, convention: Convention, may_depart: Bool) -> Walk {
  proved require scan.is_of(text)
  claim result.is_of(text, scan, convention)
    and result.ends_ahead() == odd_ends_of(text, scan, convention)
  claim 1 <= result.row_ahead(scan) <= scan.rows.roles.size
  claim if may_depart {
    keeps_rows(text, scan, convention.indentation, 1, result.row_ahead(scan))
  } else {
    result.row_ahead(scan) == scan.rows.roles.size
  }

  ends = editable_ends.find_odd(
    text, scan.spans, scan.ends, convention.ending, convention.trims, scan.starts_verbatim,
  )
  rows: List<Int> = if may_depart {
    suspects(convention.indentation, scan.rows.roles, scan.rows.levels)
  } else {
    []
  }

  walk = Walk { ends, rows }
  walk
}

pub inline fn Walk.next(edit self, _text: [u8], scan: Scan, _convention: Convention) -> Stop? {
  proved require @is_of(_text, scan, _convention),
    scan.rows.lines.starts.size == scan.rows.roles.size
  spec row = (old self).row_ahead(scan)
  spec ends = (old self).ends_ahead()
  spec starts = scan.rows.lines.starts
  claim @is_of(_text, scan, _convention)
  claim match result {
    none => row == starts.size and ends.is_empty()
    some(:row(at)) => 1 <= at
      and at == row
      and row < @row_ahead(scan) <= starts.size
      and keeps_rows(_text, scan, _convention.indentation, row + 1, @row_ahead(scan))
      and @ends_ahead() == ends
      and (ends.is_empty() or starts[row] < ends[0])
    some(:end(end)) => ends == [end] + @ends_ahead()
      and @row_ahead(scan) == row
      and (row == starts.size or (1 <= row < starts.size and end <= starts[row]))
      and editable_ends.departs_at(
        _text, scan.starts_verbatim, _convention.ending, _convention.trims, end,
      )
      and end <= _text.size
      and (ends.size == 1
        or (end < ends[1]
          and editable_ends.departs_at(
            _text,
            scan.starts_verbatim,
            _convention.ending,
            _convention.trims,
            ends[1],
          )))
  }

  end = @ends.get(@next_end)
  if @rows.get(@next_row) is some(at)
      and (end is not some(offset) or scan.rows.lines.starts[at] < offset) {
    @next_row += 1
    return :row(at)
  }

  found = try end
  @next_end += 1
  :end(found)
}

// It's safe to pass over the indents when the survey of a whole text says so.
pub proof fn kept_indents_need_no_edit(
  text: [u8],
  scan: Scan,
  survey: Survey,
  convention: Convention,
) {
  require scan.is_of(text),
    scan.is_at_top(),
    survey.has_seen_all(scan.rows),
    convention.keeps_indents(survey)
  claim keeps_rows(text, scan, convention.indentation, 1, scan.rows.roles.size)

  rows = scan.rows
  prove every at in 1..rows.roles.size { survey.has_seen(rows.roles[at], rows.levels[at]) }
  if convention.indentation is :decided(style) and style.kind == :tabs {
    outline.levels_without_spaces(rows, scan.code(text), rows.roles.size)
  }
}
