// Why the lines that are found add up to all of a text's.
part of lines

spec fn begins_with_indent(window: [u8], tabs: Int, spaces: Int) -> Bool {
  0 <= tabs
    and 0 <= spaces
    and tabs + spaces < window.size
    and window[tabs + spaces] != ' '
    and every at in 0..tabs + spaces {
      window[at] == if at < tabs { '\t' } else { ' ' }
    }
}

proof fn shifted_bits(mask: u64, count: Int) {
  require 0 <= count < 64
  claim every k in 0..64 { has_bit(mask >> count, k) == has_bit(mask, k + count) }
}

proof fn a_line_without_signs(text: [u8], start: Int, end: Int) {
  require 0 <= start <= end, every at in start..end { not is_break(byte_at(text, at)) }
  claim follows_sign(text, end) or every at in start..end { not is_sign(text, at) }

  if start < end { a_line_without_signs(text, start, end - 1) }
}

proof fn a_usual_line(text: [u8], line: Line, window: [u8]) {
  require is_line_from(text, line.start, line.ink_end), 0 < line.start < line.ink_end < text.size
  require is_break(text[line.start - 1]), not is_blank(text[line.ink_end - 1])
  require line.start + 128 <= text.size, window == text[line.start..line.start + 128]
  require begins_with_indent(window, line.tabs, line.spaces),
    window[line.tabs + line.spaces] != '\t'
  require line.last_byte >= unusual
    or (line.last_byte == text[line.ink_end - 1] and not follows_sign(text, line.ink_end))
  claim line.is_in(text)

  bytes = text[line.start..line.ink_end]
  prove line_end(text, line.start) == line.ink_end
  prove line.tabs + line.spaces < bytes.size by {
    prove bytes.size > 128 or window[bytes.size - 1] == text[line.ink_end - 1]
  }

  prove every at in 0..=line.tabs + line.spaces { bytes[at] == window[at] }
  plain.an_orderly_indent(bytes, line.tabs, line.spaces)
  a_line_without_signs(text, line.start, line.ink_end)
  prove line.last_byte >= unusual or is_usual(bytes) by {
    prove every at in 0..bytes.size {
      line.last_byte >= unusual or not is_sign(text, line.start + at)
    }
  }

  unfold line.is_in(text)
}

proof fn same_lines_cover(one: Lines, other: Lines, first: Int, last: Int, text: [u8], to: Int) {
  require 0 <= first, one.cover(first, last, text, 0, to), other.begins_with(one, last)
  claim other.cover(first, last, text, 0, to)
}

proof fn one_more_line(before: Lines, after: Lines, first: Int, last: Int, text: [u8], to: Int) {
  require 0 <= first <= last, before.cover(first, last, text, 0, after.at(last).start)
  require after.begins_with(before, last), after.at(last).is_in(text)
  require has_no_ink(text, after.at(last).ink_end, to)
  claim after.cover(first, last + 1, text, 0, to)

  same_lines_cover(before, after, first, last, text, after.at(last).start)
}

pub proof fn a_line_is_inside(line: Line, text: [u8]) {
  require line.is_in(text)
  claim is_line(text, line.start, line.ink_end) and 0 <= line.start < line.ink_end <= text.size
  claim line.tabs == tabs_of(text[line.start..line.ink_end])
    and line.spaces == spaces_of(text[line.start..line.ink_end])
  claim 0 <= line.tabs and 0 <= line.spaces and line.start + line.tabs + line.spaces < line.ink_end

  unfold line.is_in(text)
}

proof fn lines_are_inside(lines: Lines, first: Int, last: Int, text: [u8], to: Int) {
  require lines.cover(first, last, text, 0, to)
  claim every at in first..last { 0 <= lines.at(at).start < lines.at(at).ink_end <= text.size } by {
    a_line_is_inside(lines.at(at), text)
  }
}

spec fn Line.moved(self, distance: Int) -> Line {
  Line { ..self, start: @start + distance, ink_end: @ink_end + distance }
}

proof fn a_moved_line(line: Line, text: [u8], span: Span) {
  require span.is_whole_lines(text), line.is_in(text[span.from..span.to])
  claim line.moved(span.from).is_in(text)

  unfold line.is_in(text[span.from..span.to])
  plain.a_line_in_a_part(text, span.from, span.to, line.start, line.ink_end)
  unfold line.moved(span.from).is_in(text)
}

proof fn a_moved_gap(text: [u8], span: Span, from: Int, to: Int) {
  require span.from <= span.to <= text.size, has_no_ink(text[span.from..span.to], from, to)
  claim has_no_ink(text, span.from + from, span.from + to)

  prove every at in span.from + from..span.from + to { not is_ink(byte_at(text, at)) } by {
    prove not is_ink(byte_at(text[span.from..span.to], at - span.from))
  }
}

proof fn lines_of_a_part(found: Lines, moved: Lines, first: Int, text: [u8], span: Span) {
  spec last = found.starts.size

  require span.is_whole_lines(text), first <= last
  require found.cover(first, last, text[span.from..span.to], 0, span.to - span.from)
  require every at in first..last { moved.at(at) == found.at(at).moved(span.from) }

  claim moved.cover(first, last, text, span.from, span.to)

  prove every at in first..last {
    moved.at(at).is_in(text)
      and has_no_ink(text, moved.end_before(at, first, span.from), moved.at(at).start)
  } by {
    a_moved_line(found.at(at), text, span)
    a_moved_gap(text, span, found.end_before(at, first, 0), found.at(at).start)
  }

  a_moved_gap(text, span, found.end_before(last, first, 0), span.to - span.from)
}
