// Says what a line is, and how the plain version measures it. Only claims use this.
import ./plain_bytes { byte_at, is_blank, is_break, is_ink }

// Where the line that `at` is in ends.
pub spec fn line_end(text: [u8], at: Int) -> Int {
  require 0 <= at <= text.size
  claim at <= result <= text.size and (result == text.size or is_break(text[result]))
  claim every i in at..result { not is_break(text[i]) }
  decreases text.size - at

  if at == text.size or is_break(text[at]) { at } else { line_end(text, at + 1) }
}

// Where the line that `at` is in starts.
pub spec fn line_start(text: [u8], at: Int) -> Int {
  claim 0 <= result <= max(at, 0) and (result == 0 or is_break(byte_at(text, result - 1)))
  claim every i in result..at { not is_break(byte_at(text, i)) }

  if at <= 0 { return 0 }
  if is_break(byte_at(text, at - 1)) { at } else { line_start(text, at - 1) }
}

// `text[start..ink_end]` is a line that has ink, without its trailing blanks.
pub spec fn is_line(text: [u8], start: Int, ink_end: Int) -> Bool {
  0 <= start < ink_end <= line_end(text, start.clamp(0, text.size))
    and start < text.size
    and (start == 0 or is_break(text[start - 1]))
    and is_ink(text[ink_end - 1])
    and every at in ink_end..line_end(text, start) { is_blank(text[at]) }
}

pub spec fn has_no_ink(text: [u8], from: Int, to: Int) -> Bool {
  from <= to and every at in from..to { not is_ink(byte_at(text, at)) }
}

pub spec fn indent_size(line: [u8]) -> Int {
  claim 0 <= result <= line.size and not is_blank(byte_at(line, result))
  claim every at in 0..result { is_blank(line[at]) }

  line.find_where(byte => not is_blank(byte)) else line.size
}

pub spec fn tabs_before(line: [u8], to: Int) -> Int {
  claim 0 <= result <= max(to, 0)

  if to <= 0 {
    0
  } else {
    tabs_before(line, to - 1) + Int(byte_at(line, to - 1) == '\t')
  }
}

pub spec fn tabs_of(line: [u8]) -> Int { tabs_before(line, indent_size(line)) }

// Its indent has a space before a tab.
pub spec fn is_jumbled_line(line: [u8]) -> Bool {
  any at in 0..tabs_of(line) { line[at] == ' ' }
}

pub spec fn spaces_of(line: [u8]) -> Int {
  if is_jumbled_line(line) { 0 } else { indent_size(line) - tabs_of(line) }
}

// It has no `#`, `/*` or `*/`, and its indent isn't jumbled.
pub spec fn is_usual(line: [u8]) -> Bool {
  not is_jumbled_line(line) and every at in 0..line.size {
    (line[at], byte_at(line, at + 1)) is not ('#', _) | ('/', '*') | ('*', '/')
  }
}

proof fn tabs_come_first(line: [u8], tabs: Int, to: Int) {
  require 0 <= tabs, 0 <= to, every at in 0..to { (byte_at(line, at) == '\t') == (at < tabs) }
  claim tabs_before(line, to) == min(tabs, to)

  if to > 0 { tabs_come_first(line, tabs, to - 1) }
}

// A line that begins with some tabs, some spaces and then ink has just that indent.
pub proof fn an_orderly_indent(line: [u8], tabs: Int, spaces: Int) {
  require 0 <= tabs, 0 <= spaces, tabs + spaces < line.size, not is_blank(line[tabs + spaces])
  require every at in 0..tabs + spaces {
    line[at] == if at < tabs { '\t' } else { ' ' }
  }

  claim tabs_of(line) == tabs and spaces_of(line) == spaces and not is_jumbled_line(line)

  tabs_come_first(line, tabs, tabs + spaces)
}

pub proof fn a_space_is_no_tab(line: [u8], to: Int) {
  require to <= line.size, every at in 0..to { is_blank(line[at]) }
  claim if to >= 0 and tabs_before(line, to) == to {
    every at in 0..to { line[at] == '\t' }
  }

  if to > 0 { a_space_is_no_tab(line, to - 1) }
}
