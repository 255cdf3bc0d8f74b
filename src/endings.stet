// Counts a text's line endings and finds the odd ones, by masks alone.
//
// A "blank" is a space or a tab, and "ink" is any byte that's neither a blank nor a line end.
import masks
import ./blocks { Block, block_at, each_block, block_size, delayed, mask_of }

pub table Ending | bytes: Str | label: Str {
  lf             | "\n"       | "LF"
  crlf           | "\r\n"     | "CRLF"
  cr             | "\r"       | "CR"
}

pub data Ends {
  counts: [Int; 3] = [0; 3],  // how many lines have each Ending
  has_trailing_blanks: Bool = false,
}

pub fn Ends.add(edit self, other: Ends) {
  for kind in 0..3 { @counts[kind] += other.counts[kind] }
  @has_trailing_blanks |= other.has_trailing_blanks
}

pub fn Ends.are_all(self, wanted: Ending, trims: Bool) -> Bool {
  @counts[Int(wanted)] == @counts.sum() and not (trims and @has_trailing_blanks)
}

// What a quick pass can tell of a text. Where one of the Bools is false, a slower one is saved.
pub data Census {
  ends: Ends,
  may_have_marker: Bool,  // whether it has the first and last bytes of `wsfix:`
  may_indent_with_spaces: Bool,
  has_tabs: Bool,
}

// The census looks each byte up in a table, and the byte after it in another. A bit that's in both
// answers says that it has found one of these.
const found_cr = u8(1)
const found_tab = u8(2)
const found_trailing_blank = u8(4)
const found_indenting_space = u8(8)

// Each table has a place for the bytes up to CR, one for a space and one for all the others.
const space_place = u8(14)

inline fn place_of(byte: u8) -> Int {
  Int((if byte == ' ' { space_place } else if byte > '\r' { 15 } else { byte }) & 15)
}

fn table_of(fill: u8, entries: [(u8, u8)]) -> [u8; 16] {
  var places = [fill; 16]
  for (byte, bits) in entries { places[place_of(byte)] |= bits }
  places
}

const as_first: [u8; 16] = table_of(0, [
  ('\t', found_tab | found_trailing_blank | found_indenting_space),
  ('\n', found_indenting_space),
  ('\r', found_cr | found_indenting_space),
  (' ', found_trailing_blank),
])

const as_second: [u8; 16] = table_of(found_cr | found_tab, [
  ('\n', found_trailing_blank),
  ('\r', found_trailing_blank),
  (' ', found_indenting_space),
])

pub simd fn take_census(text: [u8]) -> Census {
  var lfs = u64(0), found: Block = [0; block_size], marker_misses: Block = [255; block_size]
  each_block(text, 'x', (_, bytes) => {
    lfs +%= u64(masks.bitmask_x64(k => bytes[k] == '\n').count_ones())
    for k in 0..block_size {
      found[k] |= as_first[place_of(bytes[k])] & as_second[place_of(bytes[k + 1])]
      marker_misses[k] = min(marker_misses[k], (bytes[k] ^ 'w') | (bytes[k + 5] ^ ':'))
    }
  })

  var crs = 0, crlfs = 0
  if has_found(found, found_cr) {
    each_block(text, 'x', (_, bytes) => {
      cr = masks.bitmask_x64(k => bytes[k] == '\r')
      crs += cr.count_ones()
      crlfs += (cr & masks.bitmask_x64(k => bytes[k + 1] == '\n')).count_ones()
    })
  }

  Census {
    ends: Ends {
      counts: [Int(lfs) - crlfs, crlfs, crs - crlfs],
      has_trailing_blanks: has_found(found, found_trailing_blank)
        or text.last() is some(' ' | '\t'),
    },
    may_have_marker: mask_of(marker_misses, 0) != 0,
    may_indent_with_spaces: has_found(found, found_indenting_space) or text.first() == ' ',
    has_tabs: has_found(found, found_tab),
  }
}

inline fn has_found(found: Block, bit: u8) -> Bool {
  masks.bitmask_x64(k => found[k] & bit != 0) != 0
}

// Returns how many endings begin in the text.
pub simd fn count_endings(text: [u8], from: Size, to: Size) -> Int {
  var count = 0, last_cr = u64(0)
  for at in from..to by block_size {
    block = block_at(text, at, 'x')
    cr = mask_of(block, '\r')
    begun = cr | (mask_of(block, '\n') & ~delayed(cr, last_cr))
    count += (begun <<% max(at + block_size - to, 0)).count_ones()
    last_cr = cr
  }

  count
}

// Returns the ending that begins at `end`, which is none at the end of the text.
pub inline fn ending_at(text: [u8], end: Size) -> Ending? {
  match text[end..] {
    [] => none
    ['\r', '\n', ..] => :crlf
    ['\r', ..] => :cr
    else => :lf
  }
}

// Adds to `ends` the end of each line that has another ending than `wanted`, or blanks to trim. The
// text begins at `offset`.
pub simd fn find_odd_ends(
  text: [u8],
  offset: Size,
  wanted: Ending,
  trims: Bool,
  edit ends: List<Size>,
) {
  var last_cr = u64(0), last_blank = u64(0)
  for at in 0..text.size by block_size {
    block = block_at(text, at, 'x')
    (lf, cr) = (mask_of(block, '\n'), mask_of(block, '\r'))
    blank = mask_of(block, ' ') | mask_of(block, '\t')
    lone_lf = lf & ~delayed(cr, last_cr)
    crlf = cr & ((lf >> 1) | (u64(text.get(at + block_size) == '\n') << 63))
    var odd = match wanted {
      :lf => cr
      :crlf => lone_lf | (cr & ~crlf)
      :cr => lone_lf | crlf
    }

    if trims { odd |= (lf | cr) & delayed(blank, last_blank) }
    while odd != 0 {
      ends.push(offset + at + masks.first_set_bit(odd))
      odd = masks.clear_first_set_bit(odd)
    }

    (last_cr, last_blank) = (cr, blank)
  }

  if trims and text.last() is some(' ' | '\t') { ends.push(offset + text.size) }
}

// Returns where the run of blanks before `end` begins.
pub inline fn blanks_before(text: [u8], end: Size) -> Size {
  var at = end
  while at > 0 and text[at - 1] is ' ' | '\t' { at -= 1 }
  at
}

const breaks = ascii_set("\r\n")

// Returns the end of the line that `at` is in.
pub fn end_of_line(text: [u8], at: Size) -> Size { at + text[at..].find_in_or_end(breaks) }
