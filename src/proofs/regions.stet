// Why regions can be found a marker at a time, and kept a piece at a time.
part of verbatim

pub proof fn no_marker_between(text: [u8], starts_in: Bool, from: Int, to: Int) {
  require 0 <= from <= to, every at in from..to { not appears_at(text, "wsfix:", at) }
  claim every at in from..=to {
    is_in_region(text, starts_in, at) == is_in_region(text, starts_in, from)
  }

  if from < to { no_marker_between(text, starts_in, from, to - 1) }
}

pub proof fn whitespace_is_no_marker(text: [u8], starts_in: Bool, at: Int) {
  claim is_ink(byte_at(text, at))
    or is_in_region(text, starts_in, at + 1) == is_in_region(text, starts_in, at)
}

proof fn past_a_prefix(text: [u8], starts_in: Bool, at: Int) {
  require appears_at(text, "wsfix:", at)
  claim is_in_region(text, starts_in, at + 6) == is_in_region(text, starts_in, at + 1)
  claim every i in at..at + 6 { is_ink(text[i]) }
  claim not (has_marker(text, at, "wsfix:on") and has_marker(text, at, "wsfix:off"))
}

// No marker can lie across the place where these two meet.
pub spec fn is_seam(left: [u8], right: [u8]) -> Bool {
  left.is_empty() or right.is_empty() or not is_ink(left[left.size - 1]) or not is_ink(right[0])
}

proof fn regions_of_left(left: [u8], right: [u8], starts_in: Bool, to: Int) {
  require is_seam(left, right), to <= left.size
  claim is_in_region(left + right, starts_in, to) == is_in_region(left, starts_in, to)
  claim protected(left + right, starts_in, to) == protected(left, starts_in, to)

  if to > 0 { regions_of_left(left, right, starts_in, to - 1) }
}

proof fn regions_of_join(left: [u8], right: [u8], starts_in: Bool, to: Int) {
  require is_seam(left, right), 0 <= to <= right.size

  spec between = ends_in_region(left, starts_in)
  claim is_in_region(left + right, starts_in, left.size + to) == is_in_region(right, between, to)
  claim protected(left + right, starts_in, left.size + to)
    == protected(left, starts_in, left.size) + protected(right, between, to)

  if to == 0 {
    regions_of_left(left, right, starts_in, left.size)
  } else {
    regions_of_join(left, right, starts_in, to - 1)
  }
}

// If two parts of a text each keep their regions, so does the whole.
pub proof fn parts_keep_regions(
  left: [u8],
  new_left: [u8],
  right: [u8],
  new_right: [u8],
  starts_in: Bool,
) {
  require is_seam(left, right), is_seam(new_left, new_right)
  require has_same_regions(left, new_left, starts_in)
  require has_same_regions(right, new_right, ends_in_region(left, starts_in))
  claim has_same_regions(left + right, new_left + new_right, starts_in)
  claim ends_in_region(left + right, starts_in)
    == ends_in_region(right, ends_in_region(left, starts_in))

  regions_of_join(left, right, starts_in, right.size)
  regions_of_join(new_left, new_right, starts_in, new_right.size)
}

proof fn whitespace_is_not_protected(text: [u8], to: Int) {
  require to <= text.size, every byte in text { not is_ink(byte) }
  claim not is_in_region(text, false, to) and protected(text, false, to).is_empty()

  if to > 0 { whitespace_is_not_protected(text, to - 1) }
}

// An edit of whitespace that's outside the regions keeps them. `output` stands for `text[..done]`.
pub proof fn an_edit_keeps_regions(
  text: [u8],
  starts_in: Bool,
  done: Int,
  output: [u8],
  from: Int,
  to: Int,
  replacement: [u8],
) {
  require 0 <= done <= from < to <= text.size, not is_in_region(text, starts_in, from)
  require every byte in text[from..to] { not is_ink(byte) }
  require every byte in replacement { not is_ink(byte) }
  require has_same_regions(text[..done], output, starts_in)
  require is_seam(text[..done], text[done..from]), is_seam(output, text[done..from])
  claim has_same_regions(text[..to], output + text[done..from] + replacement, starts_in)

  parts_keep_regions(text[..done], output, text[done..from], text[done..from], starts_in)
  regions_of_left(text[..from], text[from..], starts_in, from)
  whitespace_is_not_protected(text[from..to], to - from)
  whitespace_is_not_protected(replacement, replacement.size)
  parts_keep_regions(
    text[..from],
    output + text[done..from],
    text[from..to],
    replacement,
    starts_in,
  )
}

proof fn lines_follow_their_breaks(
  code: [u8],
  text: [u8],
  starts_in: Bool,
  from: Int,
  to: Int,
  is_editable: Bool,
) {
  require 0 <= from <= to
  require from == to or is_break(byte_at(code, from)) or (from == 0 and starts_in != is_editable)
  require every at in from..to {
    not is_break(byte_at(code, at)) or is_in_region(text, starts_in, at) != is_editable
  }

  claim is_ink_editable(code, text, starts_in, from, to, is_editable)
  claim from == to or is_on_editable_line(code, text, starts_in, to) == is_editable

  if from < to {
    lines_follow_their_breaks(code, text, starts_in, from, to - 1, is_editable)
  }
}

pub proof fn a_line_goes_by_its_start(
  code: [u8],
  text: [u8],
  starts_in: Bool,
  start: Int,
  at: Int,
) {
  require 0 <= start <= at, start == 0 or is_break(byte_at(code, start - 1))
  require every i in start..at { not is_break(byte_at(code, i)) }
  require code.size == text.size, has_breaks_of(code, text)
  claim is_on_editable_line(code, text, starts_in, at) == not is_in_region(text, starts_in, start)

  if start < at {
    a_line_goes_by_its_start(code, text, starts_in, start, at - 1)
  }
}

pub proof fn whitespace_is_in_one_region(text: [u8], starts_in: Bool, from: Int, to: Int) {
  require from <= to, every at in from..to { not is_ink(byte_at(text, at)) }
  claim is_in_region(text, starts_in, from) == is_in_region(text, starts_in, to)
  decreases to - from

  if from < to { whitespace_is_in_one_region(text, starts_in, from, to - 1) }
}
