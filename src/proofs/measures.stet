// Why the lines that are found add up to all of a text's.
part of line_columns

spec fn begins_with_indent(window: [u8], tabs: Int, spaces: Int) -> Bool {
  0 <= tabs
    and 0 <= spaces
    and tabs + spaces < window.size
    and window[tabs + spaces] != ' '
    and every at in 0..tabs + spaces {
      window[at] == if at < tabs { '\t' } else { ' ' }
    }
}

proof fn shifted_bits(mask: u64, count: Int) {
  require 0 <= count < 64
  claim every k in 0..64 { has_bit(mask >> count, k) == has_bit(mask, k + count) }
}

proof fn a_line_without_signs(text: [u8], start: Int, end: Int) {
  require 0 <= start <= end, every at in start..end { not is_break(byte_at(text, at)) }
  claim follows_sign(text, end) or every at in start..end { not is_sign(text, at) }

  if start < end { a_line_without_signs(text, start, end - 1) }
}

proof fn a_usual_line(text: [u8], line: Line, window: [u8]) {
  require is_line_from(text, line.start, line.ink_end), 0 < line.start < line.ink_end < text.size
  require is_break(text[line.start - 1]), not is_blank(text[line.ink_end - 1])
  require line.start + 128 <= text.size, window == text[line.start..line.start + 128]
  require begins_with_indent(window, line.tabs, line.spaces),
    window[line.tabs + line.spaces] != '\t'
  require line.last_byte >= unusual
    or (line.last_byte == text[line.ink_end - 1] and not follows_sign(text, line.ink_end))
  claim line.is_in(text)

  bytes = text[line.start..line.ink_end]
  prove line.tabs + line.spaces < bytes.size by {
    prove bytes.size > 128 or window[bytes.size - 1] == text[line.ink_end - 1]
  }

  plain_lines.an_orderly_indent(bytes, line.tabs, line.spaces)
  a_line_without_signs(text, line.start, line.ink_end)
  prove line.last_byte >= unusual or is_usual(bytes)
}

pub proof fn a_line_is_inside(line: Line, text: [u8]) {
  require line.is_in(text)
  claim is_line(text, line.start, line.ink_end) and 0 <= line.start < line.ink_end <= text.size
  claim line.tabs == tabs_of(text[line.start..line.ink_end])
    and line.spaces == spaces_of(text[line.start..line.ink_end])
  claim 0 <= line.tabs and 0 <= line.spaces and line.start + line.tabs + line.spaces < line.ink_end
}

proof fn lines_are_inside(lines: Lines, first: Int, last: Int, text: [u8], to: Int) {
  require lines.cover(first, last, text, 0, to)
  claim every at in first..last { 0 <= lines.at(at).start < lines.at(at).ink_end <= text.size }
}
