// Counts a text's line endings and finds the odd ones, by masks alone.
import masks
import ./blocks { Block, advanced, block_at, each_block, block_size, delayed, mask_of, reach }
import ./specs/plain_bytes { byte_at, count_before, count_in, is_at, is_blank, is_break, is_window }
import ./whitespace { break_bytes }

pub table Ending | bytes: Str | label: Str {
  lf             | "\n"       | "LF"
  crlf           | "\r\n"     | "CRLF"
  cr             | "\r"       | "CR"
}

pub data Ends {
  counts: [Int; 3] = [0; 3],  // how many lines have each Ending
  has_trailing_blanks: Bool = false,
}

pub fn Ends.add(edit self, other: Ends) {
  for kind in 0..3 { @counts[kind] += other.counts[kind] }
  @has_trailing_blanks |= other.has_trailing_blanks
}

pub fn Ends.are_all(self, wanted: Ending, trims: Bool) -> Bool {
  @counts[Int(wanted)] == @counts.sum() and not (trims and @has_trailing_blanks)
}

// What a quick pass can tell of a text. Where one of the Bools is false, a slower one is saved.
pub data Census {
  ends: Ends,
  may_have_marker: Bool,  // whether it has the first and last bytes of `wsfix:`
  may_indent_with_spaces: Bool,
  has_tabs: Bool,
}

// The census looks each byte up in a table, and the byte after it in another. A bit that's in both
// answers says that it has found one of these.
const found_cr = u8(1)
const found_tab = u8(2)
const found_trailing_blank = u8(4)
const found_indenting_space = u8(8)

// Each table has a place for the bytes up to CR, one for a space and one for all the others.
const space_place = u8(14)

inline fn place_of(byte: u8) -> Int {
  Int((if byte == ' ' { space_place } else if byte > '\r' { 15 } else { byte }) & 15)
}

fn table_of(fill: u8, entries: [(u8, u8)]) -> [u8; 16] {
  var places = [fill; 16]
  for (byte, bits) in entries { places[place_of(byte)] |= bits }
  places
}

const as_first: [u8; 16] = table_of(0, [
  ('\t', found_tab | found_trailing_blank | found_indenting_space),
  ('\n', found_indenting_space),
  ('\r', found_cr | found_indenting_space),
  (' ', found_trailing_blank),
])

const as_second: [u8; 16] = table_of(found_cr | found_tab, [
  ('\n', found_trailing_blank),
  ('\r', found_trailing_blank),
  (' ', found_indenting_space),
])

inline fn found_in(byte: u8, next: u8) -> u8 {
  claim if byte == '\r' { result & found_cr != 0 }
  claim if byte == '\t' { result & found_tab != 0 }
  claim if is_blank(byte) and is_break(next) { result & found_trailing_blank != 0 }
  claim if (byte == '\t' or is_break(byte)) and next == ' ' { result & found_indenting_space != 0 }

  as_first[place_of(byte)] & as_second[place_of(next)]
}

// The census says no of a text only where the answer is no, and its counts are exact.
pub spec fn Census.is_of(self, text: [u8]) -> Bool {
  @ends.counts[Int(Ending.lf)] == count_in(text, :lf) - count_in(text, :crlf) >= 0
    and @ends.counts[Int(Ending.crlf)] == count_in(text, :crlf)
    and @ends.counts[Int(Ending.cr)] == count_in(text, :cr) - count_in(text, :crlf) >= 0
    and (@has_tabs or every byte in text { byte != '\t' })
    and (@may_have_marker
      or every at in 0..text.size - 5 { text[at] != 'w' or text[at + 5] != ':' })
    and (@ends.has_trailing_blanks or every end in 0..=text.size { not has_blank_end(text, end) })
    and (@may_indent_with_spaces or every at in 0..text.size { not may_indent(text, at) })
}

// A line ends here, after a blank.
pub spec fn has_blank_end(text: [u8], end: Int) -> Bool {
  is_blank(byte_at(text, end - 1)) and (end == text.size or is_break(byte_at(text, end)))
}

// A space that could be in an indent, and doesn't follow another.
pub spec fn may_indent(text: [u8], at: Int) -> Bool {
  byte_at(text, at) == ' ' and (at == 0 or byte_at(text, at - 1) is '\t' | '\r' | '\n')
}

// What the census has seen so far, in a lane for each byte of a block.
data Sightings { found: Block = [0; block_size], marker_misses: Block = [255; block_size] }

spec fn Sightings.has(self, text: [u8], at: Int, lane: Int) -> Bool {
  require 0 <= lane < block_size

  found = found_in(byte_at(text, at), byte_at(text, at + 1))
  @found[lane] & found == found
    and (byte_at(text, at) != 'w' or byte_at(text, at + 5) != ':' or @marker_misses[lane] == 0)
}

spec fn Sightings.has_all(self, text: [u8], to: Int) -> Bool {
  every at in 0..to { @has(text, at, at % block_size) }
}

inline fn Sightings.add(edit self, bytes: [u8], _text: [u8], at: Size) {
  proved require bytes.size == block_size + reach, is_window(bytes, _text, at), at % block_size == 0
  proved require @has_all(_text, at)
  claim @has_all(_text, at + block_size)

  for k in 0..block_size {
    @found[k] |= found_in(bytes[k], bytes[k + 1])
    @marker_misses[k] = min(@marker_misses[k], (bytes[k] ^ 'w') | (bytes[k + 5] ^ ':'))
  }
}

pub simd fn take_census(text: [u8]) -> Census {
  claim never panics
  claim terminates
  claim result.is_of(text)

  var lfs = u64(0), seen = Sightings {}
  spec var done = 0
  each_block(text, 'x', (at, bytes) => {
    invariant done == at and at % block_size == 0

    lf = masks.bitmask_x64(k => bytes[k] == '\n')
    proof plain_bytes.mask_counts(lf, text, :lf, at, block_size)
    lfs +%= u64(lf.count_ones())
    seen.add(bytes, text, at)
    spec done += block_size
  })

  prove done >= text.size and lfs == count_before(text, :lf, done) and seen.has_all(text, done)
  proof plain_bytes.counts_grow(text, :lf, text.size, done)
  proof plain_bytes.counts_agree(text, text.size)
  proof plain_bytes.counts_none(text, :cr, text.size)
  has_cr = seen.may_have(found_cr, text)
  (crs, crlfs) = if has_cr { count_crs(text) } else { (0, 0) }
  Census {
    ends: Ends {
      counts: [Int(lfs) - crlfs, crlfs, crs - crlfs],
      has_trailing_blanks: seen.may_have(found_trailing_blank, text)
        or text.last() is some(' ' | '\t'),
    },
    may_have_marker: seen.may_have_marker(text),
    may_indent_with_spaces: seen.may_have(found_indenting_space, text) or text.first() == ' ',
    has_tabs: seen.may_have(found_tab, text),
  }
}

inline fn Sightings.may_have(self, bit: u8, _text: [u8]) -> Bool {
  proved require @has_all(_text, _text.size)
  claim result
    or every at in 0.._text.size { found_in(_text[at], byte_at(_text, at + 1)) & bit == 0 }

  mask = masks.bitmask_x64(k => @found[k] & bit != 0)

  mask != 0
}

inline fn Sightings.may_have_marker(self, _text: [u8]) -> Bool {
  proved require @has_all(_text, _text.size)
  claim result or every at in 0.._text.size - 5 { _text[at] != 'w' or _text[at + 5] != ':' }

  mask = mask_of(@marker_misses, 0)

  mask != 0
}

// Returns how many CRs there are, and how many of those an LF follows.
inline fn count_crs(text: [u8]) -> (Int, Int) {
  claim result.0 == count_in(text, :cr) and result.1 == count_in(text, :crlf)

  var crs = 0, crlfs = 0
  spec var done = 0
  each_block(text, 'x', (at, bytes) => {
    invariant done == at
    invariant crs == count_before(text, :cr, done) and crlfs == count_before(text, :crlf, done)

    prove is_window(bytes, text, at)
    cr = masks.bitmask_x64(k => bytes[k] == '\r')
    crlf = cr & masks.bitmask_x64(k => bytes[k + 1] == '\n')
    proof plain_bytes.mask_counts(cr, text, :cr, at, block_size)
    proof plain_bytes.mask_counts(crlf, text, :crlf, at, block_size)
    crs += cr.count_ones()
    crlfs += crlf.count_ones()
    spec done += block_size
  })

  proof plain_bytes.counts_grow(text, :cr, text.size, done)
  proof plain_bytes.counts_grow(text, :crlf, text.size, done)
  (crs, crlfs)
}

// Returns how many endings begin in `from..to`, which doesn't start inside one.
pub simd fn count_endings(text: [u8], from: Size, to: Size) -> Int {
  require from <= to <= text.size
  claim never panics
  claim terminates
  claim 0 <= result <= to - from
  claim if not is_at(text, :crlf, from - 1) {
    result == count_before(text, :ending, to) - count_before(text, :ending, from)
  }

  var count = 0, last_cr = u64(0), at = from
  while at < to {
    invariant from <= at and 0 <= count <= min(at, to) - from
    invariant if at < to { has_bit(last_cr, 63) == (at > from and text[at - 1] == '\r') }

    block = block_at(text, at, 'x')
    cr = mask_of(block, '\r')
    begun = cr | (mask_of(block, '\n') & ~delayed(cr, last_cr))
    beyond = max(at + block_size - to, 0)
    proof if not is_at(text, :crlf, from - 1) {
      plain_bytes.mask_counts(begun, text, :ending, at, block_size - beyond)
    }

    count += (begun <<% beyond).count_ones()
    last_cr = cr
    at += block_size
  }

  count
}

// The ending that begins at this byte, if any does.
pub spec fn ending_begun(text: [u8], at: Int) -> Ending? {
  if not is_at(text, :ending, at) { return none }
  if is_at(text, :crlf, at) { :crlf } else if is_at(text, :cr, at) { :cr } else { :lf }
}

// Returns the ending that begins at `end`, which is none at the end of the text.
pub inline fn ending_at(text: [u8], end: Size) -> Ending? {
  claim if end == text.size or is_at(text, :ending, end) { result == ending_begun(text, end) }

  match text[end..] {
    [] => none
    ['\r', '\n', ..] => :crlf
    ['\r', ..] => :cr
    else => :lf
  }
}

// A line ends here with another ending than `wanted`, or with blanks to trim.
pub spec fn is_odd_end(text: [u8], end: Int, wanted: Ending, trims: Bool) -> Bool {
  (trims and has_blank_end(text, end)) or (ending_begun(text, end) else wanted) != wanted
}

// Those before `to`, in a text that begins at `offset`.
pub spec fn odd_ends(text: [u8], offset: Int, wanted: Ending, trims: Bool, to: Int) -> List<Int> {
  claim every end in result {
    offset <= end < offset + to and is_odd_end(text, end - offset, wanted, trims)
  }

  claim every j in 0..result.size {
    every i in 0..j { result[i] < result[j] }
  }

  if to <= 0 { return [] }
  earlier = odd_ends(text, offset, wanted, trims, to - 1)
  if is_odd_end(text, to - 1, wanted, trims) { earlier + [offset + to - 1] } else { earlier }
}

proof fn no_odd_ends(text: [u8], offset: Int, wanted: Ending, trims: Bool, from: Int, to: Int) {
  require 0 <= from <= to, every end in from..to { not is_odd_end(text, end, wanted, trims) }
  claim odd_ends(text, offset, wanted, trims, from) == odd_ends(text, offset, wanted, trims, to)

  if from < to { no_odd_ends(text, offset, wanted, trims, from, to - 1) }
}

// Returns the masks of a block's odd ends, CRs and blanks, given the last two for the block before.
inline fn odd_ends_at(
  text: [u8],
  at: Size,
  wanted: Ending,
  trims: Bool,
  last_cr: u64,
  last_blank: u64,
) -> (u64, u64, u64) {
  proved require at < text.size
  proved require has_bit(last_cr, 63) == is_at(text, :cr, at - 1)
  proved require has_bit(last_blank, 63) == is_blank(byte_at(text, at - 1))
  claim every k in 0..64 {
    has_bit(result.0, k) == (at + k < text.size and is_odd_end(text, at + k, wanted, trims))
  }

  claim has_bit(result.1, 63) == is_at(text, :cr, at + 63)
  claim has_bit(result.2, 63) == is_blank(byte_at(text, at + 63))

  block = block_at(text, at, 'x')
  (lf, cr) = (mask_of(block, '\n'), mask_of(block, '\r'))
  blank = mask_of(block, ' ') | mask_of(block, '\t')
  prove every k in 0..64 {
    has_bit(lf, k) == is_at(text, :lf, at + k) and has_bit(cr, k) == is_at(text, :cr, at + k)
  }

  prove every k in 0..64 { has_bit(blank, k) == is_blank(byte_at(text, at + k)) }
  lone_lf = lf & ~delayed(cr, last_cr)

  crlf = cr & advanced(lf, text.get(at + block_size) == '\n')
  prove every k in 0..64 { has_bit(crlf, k) == is_at(text, :crlf, at + k) }
  blank_ends = (lf | cr) & delayed(blank, last_blank)

  odd = match wanted {
    :lf => cr
    :crlf => lone_lf | (cr & ~crlf)
    :cr => lone_lf | crlf
  }

  (if trims { odd | blank_ends } else { odd }, cr, blank)
}

// Adds to `ends` the end of each line that has another ending than `wanted`, or blanks to trim. The
// text begins at `offset`.
pub simd fn find_odd_ends(
  text: [u8],
  offset: Size,
  wanted: Ending,
  trims: Bool,
  edit ends: List<Size>,
) {
  require offset <= 1 << 48
  claim never panics
  claim terminates
  claim ends == old ends + odd_ends(text, offset, wanted, trims, text.size + 1)

  spec first = ends
  var last_cr = u64(0), last_blank = u64(0), at = 0
  while at < text.size {
    invariant ends == first + odd_ends(text, offset, wanted, trims, min(at, text.size))

    (all_odd, cr, blank) = odd_ends_at(text, at, wanted, trims, last_cr, last_blank)
    var odd = all_odd
    spec var from = 0
    while odd != 0 {
      invariant every k in 0..64 { has_bit(odd, k) == (k >= from and has_bit(all_odd, k)) }
      invariant ends == first + odd_ends(text, offset, wanted, trims, at + from)
      decreases block_size - from

      lane = masks.first_set_bit(odd)

      proof no_odd_ends(text, offset, wanted, trims, at + from, at + lane)
      ends.push(offset + at + lane)
      odd = masks.clear_first_set_bit(odd)
      spec from = lane + 1
    }

    proof no_odd_ends(text, offset, wanted, trims, at + from, min(at + block_size, text.size))
    (last_cr, last_blank, at) = (cr, blank, at + block_size)
  }

  if trims and text.last() is some(' ' | '\t') { ends.push(offset + text.size) }
}

// Returns where the run of blanks before `end` begins.
pub inline fn blanks_before(text: [u8], end: Size) -> Size {
  claim result <= end and not is_blank(byte_at(text, result - 1))
  claim every at in result..end { is_blank(byte_at(text, at)) }

  var at = end
  while at > 0 and text[at - 1] is ' ' | '\t' { at -= 1 }
  at
}

// Returns where a line ends once it's trimmed. Blanks after a backslash are kept.
pub inline fn trimmed_end(text: [u8], end: Size) -> Size {
  from = blanks_before(text, end)
  if text.get(from - 1) == '\\' { end } else { from }
}

// Returns the end of the line that `at` is in.
pub fn end_of_line(text: [u8], at: Size) -> Size {
  require at <= text.size
  claim at <= result <= text.size and (result == text.size or is_break(text[result]))
  claim every i in at..result { not is_break(text[i]) }

  at + text[at..].find_in_or_end(break_bytes)
}

// Returns the end of the character at `at`, where a CRLF counts as one.
pub inline fn past(text: [u8], at: Size) -> Size {
  match text[at..] {
    [] => at
    ['\r', '\n', ..] => at + 2
    else => at + 1
  }
}
