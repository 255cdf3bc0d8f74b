// Finds the places where a text departs from its convention, and the edits that mend them.
import ./blocks
import ./convention { Convention, restepped_indent, wanted_indent }
import ./dictated { Kind }
import ./endings { Ending, blanks_before, ending_at }
import ./indentation { Style, Verdict }
import ./line_ends
import ./outline { Indent, Row, Rows, Width, is_jumbled, is_tabbed }
import ./scan { Scan }

pub type Departure =
  | indent(expected: Kind)
  | step(found: Width, expected: Width)
  | off_step(spaces: Size, step: Width)
  | trailing_blanks
  | ending(found: Ending, expected: Ending)

// Putting `replacement` in place of the bytes `from..to` mends a departure.
pub data Edit { from: Size, to: Size, replacement: [u8] }

// Returns how the row's indent departs, if it does, and the indent that would mend it, if any.
inline fn judge_indent(
  verdict: Verdict,
  text_above: [u8],
  above: Row,
  text: [u8],
  row: Row,
) -> (Departure, Indent?)? {
  proved require above.is_in(text_above), row.is_in(text)
  claim if not verdict.allows_edits() { result is none }

  match verdict {
    :unjudged | :undecided(_) => none
    :restepped(from, to) => (:step(from, to), some(try restepped_indent(from, to, row)))
    :decided(style) => {
      if wanted_indent(style, text, row) is some(indent) { return (:indent(style.kind), indent) }

      step = try style.step
      if row.is_off_step(above, text_above, step) {
        (:off_step(row.level_spaces, step), none)
      } else {
        none
      }
    }
  }
}

// Returns the positions of the rows whose indents could depart.
simd fn suspects(verdict: Verdict, roles: [u16], levels: [Int]) -> List<Int> {
  require roles.size == levels.size, roles.size > 0
  claim every at in result { 1 <= at < roles.size }

  :decided(style) = verdict else return List.filled_by(roles.size - 1, at => at + 1)

  // A bit for each level that's off the step. The last stands for all the deeper ones.
  var off_levels = u64.max_value()
  for level in 0..63 by (style.step else 1) { off_levels ^= u64(1) << level }

  (bad_roles, fewest_spaces) = if style.kind == :spaces {
    (is_tabbed, Int.max_value())
  } else {
    (is_jumbled, Int(style.tab_width))
  }

  blocks.positions_where(1, roles.size, at => {
    level = levels[at]
    is_off = (off_levels >> Int(min(u64.wrap(level), 63))) & 1 != 0
    (is_off & (level != levels[at - 1])) | (roles[at] & bad_roles != 0) | (level >= fewest_spaces)
  })
}

// Calls `visit` with each departure's offset and its edit, if it has one, in the order of the text.
// The indents are passed over unless `may_depart`.
pub inline fn each_departure(
  text: [u8],
  scan: Scan,
  convention: Convention,
  may_depart: Bool,
  visit: fn(Size, Departure, Edit?),
) {
  proved require scan.is_of(text)

  ends = line_ends.find_odd(
    text, scan.spans, scan.ends, convention.ending, convention.trims, scan.starts_verbatim,
  )
  positions: List<Int> = if may_depart {
    suspects(convention.indentation, scan.rows.roles, scan.rows.levels)
  } else {
    []
  }

  var blanks = List<u8>(), next_end = 0, next_row = 0
  while next_end < ends.size or next_row < positions.size {
    end = ends.get(next_end) else text.size
    if positions.get(next_row) is some(at) and scan.rows.lines.starts[at] < end {
      next_row += 1
      proof outline.an_outlined_row(scan.rows, at, text)
      proof if at > 1 { outline.an_outlined_row(scan.rows, at - 1, text) }
      row = scan.rows.at(at)
      text_above = if at == 1 { scan.text_above[..] } else { text }
      (departure, wanted) = judge_indent(
        convention.indentation,
        text_above,
        scan.rows.at(at - 1),
        text,
        row,
      ) else continue
      if wanted is some(indent) {
        blanks.clear()
        blanks.grow_by(indent.tabs, '\t')
        blanks.grow_by(indent.spaces, ' ')
        visit(row.start, departure, Edit {
          from: row.start,
          to: row.ink_start(text),
          replacement: blanks,
        })
      } else {
        visit(row.start, departure, none)
      }

      continue
    }

    next_end += 1
    ink_end = if convention.trims { blanks_before(text, end) } else { end }
    ending = ending_at(text, end)

    // One edit mends both the blanks and the ending.
    mend = Edit {
      from: ink_end,
      to: end + (ending?.bytes else "").size,
      replacement: if ending is none { "" } else { convention.ending.bytes },
    }

    if ink_end < end { visit(end, :trailing_blanks, mend) }
    if ending is some(found) and found != convention.ending {
      visit(end, :ending(found, convention.ending), if ink_end < end { none } else { mend })
    }
  }
}
