// Says a byte at a time what the masks are meant to find. Only claims use this.

pub spec fn is_blank(byte: u8) -> Bool { byte is ' ' | '\t' }
pub spec fn is_break(byte: u8) -> Bool { byte is '\r' | '\n' }
pub spec fn is_ink(byte: u8) -> Bool { not is_blank(byte) and not is_break(byte) }

pub spec fn is_binary(text: [u8]) -> Bool { text.any(byte => byte < '\t') }

// It's binary too, though it may be too short to have such a byte, as a key often is.
pub spec fn is_raw(text: [u8]) -> Bool { text.size <= 512 and not is_utf8(text) }

// What follows this text begins a line.
pub spec fn ends_line(text: [u8]) -> Bool { text.is_empty() or is_break(text[text.size - 1]) }

// A text is taken to have ink on both sides.
pub spec fn byte_at(text: [u8], at: Int) -> u8 {
  if 0 <= at < text.size { text[at] } else { 'x' }
}

// Each of its breaks is at the same place in the text.
pub spec fn has_breaks_of(folded: [u8], text: [u8]) -> Bool {
  every at in 0..folded.size { not is_break(folded[at]) or folded[at] == byte_at(text, at) }
}

// `bytes` are those of the text from `at` on.
pub spec fn is_window(bytes: [u8], text: [u8], at: Int) -> Bool {
  every k in 0..bytes.size { bytes[k] == byte_at(text, at + k) }
}

// What a byte may be, or begin. An `lf` or a `cr` may be half of a `crlf`.
pub spec type Mark = lf | cr | crlf | cr_or_lf | ending

pub spec fn is_at(text: [u8], mark: Mark, at: Int) -> Bool {
  byte = byte_at(text, at)
  match mark {
    :lf => byte == '\n'
    :cr => byte == '\r'
    :crlf => byte == '\r' and byte_at(text, at + 1) == '\n'
    :cr_or_lf => is_break(byte)
    :ending => byte == '\r' or (byte == '\n' and byte_at(text, at - 1) != '\r')
  }
}

// How many there are before `to`.
pub spec fn count_before(text: [u8], mark: Mark, to: Int) -> Int {
  claim 0 <= result <= max(to, 0) and result <= text.size

  if to <= 0 {
    0
  } else {
    count_before(text, mark, to - 1) + Int(is_at(text, mark, to - 1))
  }
}

pub spec fn count_in(text: [u8], mark: Mark) -> Int { count_before(text, mark, text.size) }

pub proof fn counts_grow(text: [u8], mark: Mark, from: Int, to: Int) {
  require from <= to
  claim count_before(text, mark, from) <= count_before(text, mark, to)
  claim if from >= text.size {
    count_before(text, mark, from) == count_before(text, mark, to)
  }

  decreases to - from

  if from < to { counts_grow(text, mark, from, to - 1) }
}

pub proof fn counts_agree(text: [u8], to: Int) {
  claim count_before(text, :cr_or_lf, to)
    == count_before(text, :lf, to) + count_before(text, :cr, to)
  claim count_before(text, :crlf, to) <= count_before(text, :cr, to)
  claim count_before(text, :crlf, to)
    <= count_before(text, :lf, to) + Int(is_at(text, :crlf, to - 1))

  if to > 0 { counts_agree(text, to - 1) }
}

pub proof fn counts_none(text: [u8], mark: Mark, to: Int) {
  claim (count_before(text, mark, to) == 0) == every at in 0..to { not is_at(text, mark, at) }

  if to > 0 { counts_none(text, mark, to - 1) }
}

spec fn lowest(mask: u64, count: Int) -> u64 {
  require 0 <= count <= 64

  if count == 0 { 0 } else { mask <<% (64 - count) }
}

proof fn one_more_bit(mask: u64, count: Int) {
  require 0 <= count < 64
  claim lowest(mask, count + 1).count_ones()
      == lowest(mask, count).count_ones() + Int(has_bit(mask, count)) by {
    word = lowest(mask, count + 1)
    top_bit_counts(word)
  }
}

proof fn top_bit_counts(word: u64) {
  claim word.count_ones() == (word <<% 1).count_ones() + Int(word >> 63 == 1) by bits
}

// The ones among a mask's lowest `count` bits count the marks that those stand for.
pub proof fn mask_counts(mask: u64, text: [u8], mark: Mark, at: Int, count: Int) {
  require 0 <= at, 0 <= count <= 64
  require every k in 0..count { has_bit(mask, k) == is_at(text, mark, at + k) }
  claim if count > 0 {
    count_before(text, mark, at + count)
      == count_before(text, mark, at) + (mask <<% (64 - count)).count_ones()
  }

  if count > 0 {
    mask_counts(mask, text, mark, at, count - 1)
    one_more_bit(mask, count - 1)
  }
}

pub proof fn a_part_has_no_more_breaks(text: [u8], from: Int, to: Int, size: Int) {
  require 0 <= from <= to <= text.size, 0 <= size <= to - from
  claim count_before(text[from..to], :cr_or_lf, size) <= count_before(text, :cr_or_lf, from + size)

  if size > 0 { a_part_has_no_more_breaks(text, from, to, size - 1) }
}
