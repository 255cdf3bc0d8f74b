// Makes the edits that mend a scanned text's departures.
import ./convention { Convention, is_change }
import ./departures { Walk, judge_row, keeps_rows, new_indent, odd_ends_of }
import ./editable_ends { departs_at }
import ./endings { ending_at, ending_begun, trimmed_end }
import ./literals { is_inside }
import ./outline
import ./patch { Patch, is_faithful }
import ./rows { Indent }
import ./scan { Scan, a_row_is_editable, rows_are_in_order }
import ./specs/plain_bytes { byte_at, ends_line, is_blank, is_break, is_ink }
import ./specs/plain_indents { indents_of }
import ./specs/plain_lines { indent_size, line_end }
import ./verbatim

// The plain version's output from `done` on. It looks at each row from `row` on, and at each of the
// odd `ends`, in the order of the text.
pub spec fn plain_mend(
  text: [u8],
  scan: Scan,
  convention: Convention,
  row: Int,
  ends: [Int],
  done: Int,
) -> List<u8> {
  decreases max(scan.rows.lines.starts.size - row, 0) + ends.size

  line = scan.rows.lines.at(row)
  if row < scan.rows.lines.starts.size and (ends.is_empty() or line.start < ends[0]) {
    indent = new_indent(text, scan, convention.indentation, row)
      else return plain_mend(text, scan, convention, row + 1, ends, done)
    ink_start = line.start + indent_size(between(scan.code(text), line.start, line.ink_end))
    return between(text, done, line.start)
      + blanks_of(indent)
      + plain_mend(text, scan, convention, row + 1, ends, ink_start)
  }

  end = ends.first()
    else return between(text, done, text.size) + final_newline(text, scan, convention)
  if not needs_edit(text, scan, convention, end) {
    return plain_mend(text, scan, convention, row, ends[1..], done)
  }

  between(text, done, kept_end(text, scan, convention, end))
    + new_ending(text, convention, end)
    + plain_mend(text, scan, convention, row, ends[1..], next_start(text, end))
}

spec fn between(text: [u8], from: Int, to: Int) -> [u8] {
  if 0 <= from <= to <= text.size { text[from..to] } else { [] }
}

spec fn blanks_of(indent: Indent) -> [u8] {
  repeated_byte('\t', indent.tabs) + repeated_byte(' ', indent.spaces)
}

spec fn blanks_start(text: [u8], end: Int) -> Int {
  claim result <= end
    and (result >= 0 or result == end)
    and every at in result..end { is_blank(byte_at(text, at)) }
  claim not is_blank(byte_at(text, result - 1))
  decreases max(end, 0)

  if is_blank(byte_at(text, end - 1)) { blanks_start(text, end - 1) } else { end }
}

spec fn kept_end(text: [u8], scan: Scan, convention: Convention, end: Int) -> Int {
  start = blanks_start(text, end)
  is_kept = byte_at(text, start - 1) == '\\' or is_inside(scan.literals, end - 1)
  if convention.trims and not is_kept { start } else { end }
}

// An odd end needs no edit if it's odd only for blanks that are kept.
pub spec fn needs_edit(text: [u8], scan: Scan, convention: Convention, end: Int) -> Bool {
  kept_end(text, scan, convention, end) < end
    or (ending_begun(text, end) else convention.ending) != convention.ending
}

pub spec fn any_needs_edit(text: [u8], scan: Scan, convention: Convention, ends: [Int]) -> Bool {
  end = ends.first() else return false
  needs_edit(text, scan, convention, end) or any_needs_edit(text, scan, convention, ends[1..])
}

spec fn new_ending(text: [u8], convention: Convention, end: Int) -> [u8] {
  if end == text.size { [] } else { convention.ending.bytes.bytes }
}

spec fn next_start(text: [u8], end: Int) -> Int {
  end + (ending_begun(text, end)?.bytes else "").size
}

pub const byte_order_mark: Str = "\u{feff}"

// The last line has no ending, and something is left of it once it's trimmed. After a backslash, a
// newline would be escaped.
pub spec fn needs_final_newline(text: [u8], scan: Scan, convention: Convention) -> Bool {
  kept = between(text, 0, kept_end(text, scan, convention, text.size))
  convention.wants_final_newline
    and not verbatim.ends_in_region(text, scan.starts_verbatim)
    and text.last() != '\\'
    and not ends_line(kept)
    and not (scan.starts_file and kept == byte_order_mark.bytes)
}

spec fn final_newline(text: [u8], scan: Scan, convention: Convention) -> [u8] {
  if needs_final_newline(text, scan, convention) { convention.ending.bytes.bytes } else { [] }
}

// The plain version has an edit, unless the indents are passed over and it's to one of those.
pub spec fn has_edits(text: [u8], scan: Scan, convention: Convention, may_depart: Bool) -> Bool {
  any_needs_edit(text, scan, convention, odd_ends_of(text, scan, convention))
    or needs_final_newline(text, scan, convention)
    or (may_depart and not keeps_rows(text, scan, convention.indentation, 1, scan.rows.roles.size))
}

// Of a long text's pieces, only the last can lack one.
pub fn lacks_final_newline(text: [u8], scan: Scan, convention: Convention) -> Bool {
  proved require scan.is_of(text)
  claim result == needs_final_newline(text, scan, convention)

  if not convention.wants_final_newline or scan.ends_verbatim or text.last() == '\\' {
    return false
  }

  is_trimmed = convention.trims and scan.has_loose_blank(text, text.size)
  end = if is_trimmed { trimmed_end(text, text.size) } else { text.size }
  end > 0
    and text[end - 1] is not '\r' | '\n'
    and not (scan.starts_file and text[..end] == byte_order_mark.bytes)
}

// Returns a scanned text with its departures mended, or none if there's nothing to change. The
// indents are passed over unless `may_depart`.
pub fn mend(text: [u8], scan: Scan, convention: Convention, may_depart: Bool) -> List<u8>? {
  spec row_count = scan.rows.roles.size
  spec first_row = if may_depart { 1 } else { row_count }
  spec plain = plain_mend(text, scan, convention, first_row, odd_ends_of(text, scan, convention), 0)
  proved require scan.is_of(text)
  claim never panics
  claim terminates
  claim (result else text) == plain
  claim (result is not none) == has_edits(text, scan, convention, may_depart)
  claim if result is some(fixed) { is_faithful(text, fixed, scan.starts_verbatim) }
  claim if result is some(fixed) and convention.doubt() is not none {
    indents_of(fixed) == indents_of(text)
  }

  var patch = Patch(
    text,
    scan.starts_verbatim,
    proof_only(scan.literals),
    proof_only(convention.doubt() is not none),
  )
  var walk = Walk(text, scan, convention, may_depart), blanks = List<u8>()
  spec all_ends = walk.ends_ahead()
  proof rows_are_passed(text, scan, convention, first_row, walk.row_ahead(scan), all_ends, 0)
  while walk.next(text, scan, convention) is some(stop) {
    invariant walk.is_of(text, scan, convention) and first_row <= walk.row_ahead(scan) <= row_count
    invariant is_before(text, scan, patch.done, walk.row_ahead(scan), walk.ends_ahead().first())
    invariant plain
      == patch.output
        + plain_mend(text, scan, convention, walk.row_ahead(scan), walk.ends_ahead(), patch.done)
    invariant if patch.done == 0 {
      patch.output.is_empty()
        and any_needs_edit(text, scan, convention, walk.ends_ahead())
          == any_needs_edit(text, scan, convention, all_ends)
        and keeps_rows(text, scan, convention.indentation, first_row, walk.row_ahead(scan))
    } else {
      has_edits(text, scan, convention, may_depart)
    }

    decreases row_count - walk.row_ahead(scan) + walk.ends_ahead().size

    match stop {
      :row(at) => {
        mend_row(edit patch, text, scan, convention, at, edit blanks, proof_only(walk.ends_ahead()))
        proof rows_are_passed(
          text,
          scan,
          convention,
          at + 1,
          walk.row_ahead(scan),
          walk.ends_ahead(),
          patch.done,
        )
        proof if walk.row_ahead(scan) < row_count {
          rows_are_in_order(scan, text, at, walk.row_ahead(scan))
        }
      }
      :end(end) => mend_end(
        edit patch,
        text,
        scan,
        convention,
        end,
        proof_only(walk.row_ahead(scan)),
        proof_only(walk.ends_ahead()),
      )
    }
  }

  if lacks_final_newline(text, scan, convention) { return patch.finish_with(convention.ending) }
  if patch.done == 0 { none } else { patch.finish() }
}

spec fn is_for(patch: Patch, text: [u8], scan: Scan, convention: Convention) -> Bool {
  patch.source == text
    and patch.starts_verbatim == scan.starts_verbatim
    and patch.literals == scan.literals
    and patch.keeps_indents == (convention.doubt() is not none)
}

// No edit of this row or at this end can reach back past `done`.
spec fn is_before(text: [u8], scan: Scan, done: Int, row: Int, end: Int?) -> Bool {
  (row >= scan.rows.roles.size or done <= scan.rows.lines.at(row).start)
    and if end is some(offset) {
      done <= offset <= text.size
        and (offset == text.size or is_break(byte_at(text, offset)))
        and (not is_blank(byte_at(text, done - 1))
          or (done < offset and is_ink(byte_at(text, done))))
    }
}

inline fn mend_row(
  edit patch: Patch,
  text: [u8],
  scan: Scan,
  convention: Convention,
  at: Size,
  edit blanks: List<u8>,
  _ends: ProofOnly<List<Int>>,
) {
  proved require scan.is_of(text),
    is_for(patch, text, scan, convention),
    1 <= at < scan.rows.roles.size
  proved require is_before(text, scan, patch.done, at, _ends.first())
  proved require _ends.is_empty() or scan.rows.lines.at(at).start < _ends[0]
  claim is_for(patch, text, scan, convention)
  claim is_before(text, scan, patch.done, scan.rows.roles.size, _ends.first())
    and patch.done <= scan.rows.lines.at(at).ink_end
  claim old patch.output + plain_mend(text, scan, convention, at, _ends, old patch.done)
    == patch.output + plain_mend(text, scan, convention, at + 1, _ends, patch.done)
  claim if new_indent(text, scan, convention.indentation, at) is none {
    patch.done == old patch.done and patch.output == old patch.output
  } else {
    patch.done > 0
  }

  proof outline.an_outlined_row(scan.rows, at, scan.code(text))
  proof a_row_is_editable(scan, text, at)
  some((_, some(indent))) = judge_row(text, scan, convention.indentation, at) else return
  blanks.clear()
  blanks.grow_by(indent.tabs, '\t')
  blanks.grow_by(indent.spaces, ' ')
  row = scan.rows.at(at)
  prove is_change(row, indent) and blanks == blanks_of(indent)
  proof outline.an_indent_adds_up(scan.code(text)[row.start..row.ink_end])
  ink_start = row.ink_start(scan.code(text))
  prove row.start < ink_start < line_end(text, row.start) and is_ink(text[ink_start])
  patch.replace(row.start, ink_start, blanks)
}

// One edit mends both a line's trailing blanks and its ending.
inline fn mend_end(
  edit patch: Patch,
  text: [u8],
  scan: Scan,
  convention: Convention,
  end: Size,
  _row: ProofOnly<Int>,
  _later: ProofOnly<List<Int>>,
) {
  proved require scan.is_of(text),
    is_for(patch, text, scan, convention),
    1 <= _row <= scan.rows.roles.size
  proved require is_before(text, scan, patch.done, _row, end)
  proved require _row == scan.rows.roles.size or end <= scan.rows.lines.at(_row).start
  proved require departs_at(text, scan.starts_verbatim, convention.ending, convention.trims, end)
  proved require _later.is_empty()
    or (end < _later[0]
      and departs_at(text, scan.starts_verbatim, convention.ending, convention.trims, _later[0]))
  claim is_for(patch, text, scan, convention)
  claim if needs_edit(text, scan, convention, end) {
    patch.done > 0
  } else {
    patch.done == old patch.done and patch.output == old patch.output
  }

  claim is_before(text, scan, patch.done, _row, _later.first())
  claim old patch.output + plain_mend(text, scan, convention, _row, [end] + _later, old patch.done)
    == patch.output + plain_mend(text, scan, convention, _row, _later, patch.done)

  from = if convention.trims and scan.has_loose_blank(text, end) {
    trimmed_end(text, end)
  } else {
    end
  }

  found = ending_at(text, end)
  to = end + (found?.bytes else "").size
  prove from == kept_end(text, scan, convention, end) and to == next_start(text, end)
  prove ([end] + _later)[1..] == _later
  if from == end and (found else convention.ending) == convention.ending { return }

  prove every at in from..end { not is_inside(scan.literals, at) }
  proof verbatim.whitespace_is_in_one_region(text, scan.starts_verbatim, from, end)
  proof if _row < scan.rows.roles.size { a_row_is_editable(scan, text, _row) }
  patch.replace(from, to, if end == text.size { "" } else { convention.ending.bytes })
}

pub proof fn rows_are_passed(
  text: [u8],
  scan: Scan,
  convention: Convention,
  from: Int,
  to: Int,
  ends: [Int],
  done: Int,
) {
  require scan.is_of(text), 1 <= from <= to <= scan.rows.roles.size
  require keeps_rows(text, scan, convention.indentation, from, to)
  claim plain_mend(text, scan, convention, from, ends, done)
    == plain_mend(text, scan, convention, to, ends, done)
  decreases to - from + ends.size

  if from < to {
    if ends.is_empty() or scan.rows.lines.at(from).start < ends[0] {
      rows_are_passed(text, scan, convention, from + 1, to, ends, done)
    } else {
      if to < scan.rows.roles.size { rows_are_in_order(scan, text, from, to) }
      next = if needs_edit(text, scan, convention, ends[0]) {
        next_start(text, ends[0])
      } else {
        done
      }

      rows_are_passed(text, scan, convention, from, to, ends[1..], next)
    }
  }
}

// A last line that needs no final newline because it's to be trimmed away has an edit for that.
pub proof fn an_unended_line_has_an_edit(text: [u8], scan: Scan, convention: Convention) {
  require convention.wants_final_newline, not ends_line(text), text.last() != '\\'
  require text != byte_order_mark.bytes
  require not verbatim.ends_in_region(text, scan.starts_verbatim)
  claim has_edits(text, scan, convention, false)

  if not needs_final_newline(text, scan, convention) {
    the_last_end_counts(text, scan, convention, odd_ends_of(text, scan, convention))
  }
}

proof fn the_last_end_counts(text: [u8], scan: Scan, convention: Convention, ends: [Int]) {
  require ends.last() is some(end) and needs_edit(text, scan, convention, end)
  claim any_needs_edit(text, scan, convention, ends)

  if ends.size > 1 { the_last_end_counts(text, scan, convention, ends[1..]) }
}
