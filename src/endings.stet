// Counts a text's line endings and finds the odd ones, by masks alone.
//
// A "blank" is a space or a tab, and "ink" is any byte that's neither a blank nor a line end.
import masks
import ./blocks { block_at, block_size, delayed, mask_of }

pub table Ending | bytes: Str | label: Str {
  lf             | "\n"       | "LF"
  crlf           | "\r\n"     | "CRLF"
  cr             | "\r"       | "CR"
}

pub data Ends {
  counts: [Int; 3] = [0; 3],  // how many lines have each Ending
  has_trailing_blanks: Bool = false,
}

pub fn Ends.add(edit self, other: Ends) {
  for kind in 0..3 { @counts[kind] += other.counts[kind] }
  @has_trailing_blanks |= other.has_trailing_blanks
}

pub fn Ends.are_all(self, wanted: Ending, trims: Bool) -> Bool {
  @counts[Int(wanted)] == @counts.sum() and not (trims and @has_trailing_blanks)
}

// What a quick pass can tell of a text. Where one of the Bools is false, a slower one is saved.
pub data Census {
  ends: Ends,
  may_have_marker: Bool,  // whether it has the first and last bytes of `wsfix:`
  may_indent_with_spaces: Bool,
  has_tabs: Bool,
}

pub simd fn take_census(text: [u8]) -> Census {
  var lfs = u64(0), crs = u64(0), crlfs = u64(0)
  var trailing = u64(0), markers = u64(0), indenting = u64(0), all_tabs = u64(0)
  var last_cr = u64(0), last_blank = u64(0), last_w = u64(0), last_opener = u64(1) << 63
  for at in 0..text.size by block_size {
    block = block_at(text, at, 'x')
    (lf, cr, w) = (mask_of(block, '\n'), mask_of(block, '\r'), mask_of(block, 'w'))
    (space, tab) = (mask_of(block, ' '), mask_of(block, '\t'))
    lfs +%= u64(lf.count_ones())
    if cr | last_cr != 0 {
      crs +%= u64(cr.count_ones())
      crlfs +%= u64((lf & delayed(cr, last_cr)).count_ones())
    }

    (blank, opener) = (space | tab, lf | cr | tab)
    trailing |= (lf | cr) & delayed(blank, last_blank)
    indenting |= space & delayed(opener, last_opener)
    markers |= mask_of(block, ':') & delayed(w, last_w, 5)
    all_tabs |= tab
    (last_cr, last_blank, last_w, last_opener) = (cr, blank, w, opener)
  }

  Census {
    ends: Ends {
      counts: [Int(lfs - crlfs), Int(crlfs), Int(crs - crlfs)],
      has_trailing_blanks: trailing != 0 or text.last() is some(' ' | '\t'),
    },
    may_have_marker: markers != 0,
    may_indent_with_spaces: indenting != 0,
    has_tabs: all_tabs != 0,
  }
}

// Returns how many endings begin in the text.
pub simd fn count_endings(text: [u8], from: Size, to: Size) -> Int {
  var count = 0, last_cr = u64(0)
  for at in from..to by block_size {
    block = block_at(text, at, 'x')
    cr = mask_of(block, '\r')
    begun = cr | (mask_of(block, '\n') & ~delayed(cr, last_cr))
    count += (begun <<% max(at + block_size - to, 0)).count_ones()
    last_cr = cr
  }

  count
}

// Returns the ending that begins at `end`, which is none at the end of the text.
pub inline fn ending_at(text: [u8], end: Size) -> Ending? {
  match text[end..] {
    [] => none
    ['\r', '\n', ..] => :crlf
    ['\r', ..] => :cr
    else => :lf
  }
}

// Adds to `ends` the end of each line that has another ending than `wanted`, or blanks to trim. The
// text begins at `offset`.
pub simd fn find_odd_ends(
  text: [u8],
  offset: Size,
  wanted: Ending,
  trims: Bool,
  edit ends: List<Size>,
) {
  var last_cr = u64(0), last_blank = u64(0)
  for at in 0..text.size by block_size {
    block = block_at(text, at, 'x')
    (lf, cr) = (mask_of(block, '\n'), mask_of(block, '\r'))
    blank = mask_of(block, ' ') | mask_of(block, '\t')
    lone_lf = lf & ~delayed(cr, last_cr)
    crlf = cr & ((lf >> 1) | (u64(text.get(at + block_size) == '\n') << 63))
    var odd = match wanted {
      :lf => cr
      :crlf => lone_lf | (cr & ~crlf)
      :cr => lone_lf | crlf
    }

    if trims { odd |= (lf | cr) & delayed(blank, last_blank) }
    while odd != 0 {
      ends.push(offset + at + masks.first_set_bit(odd))
      odd = masks.clear_first_set_bit(odd)
    }

    (last_cr, last_blank) = (cr, blank)
  }

  if trims and text.last() is some(' ' | '\t') { ends.push(offset + text.size) }
}

// Returns where the run of blanks before `end` begins.
pub inline fn blanks_before(text: [u8], end: Size) -> Size {
  var at = end
  while at > 0 and text[at - 1] is ' ' | '\t' { at -= 1 }
  at
}

const breaks = ascii_set("\r\n")

// Returns the end of the line that `at` is in.
pub fn end_of_line(text: [u8], at: Size) -> Size { at + text[at..].find_in_or_end(breaks) }
