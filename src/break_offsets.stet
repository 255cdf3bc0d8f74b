// Finds each CR and LF of a text, and notes the lines that may have a comment or a directive.
part proofs/masked_breaks

import masks
import ./blocks { block_size, each_block, reach }
import ./specs/plain_bytes { byte_at, count_before, count_in, is_at, is_break, is_window }

// Where each CR and LF of a text is, and then its end. So a line ends at each, though it may be
// empty. `marks` has a bit for each byte. That of a line's end is set if it has a `#`, `/*` or
// `*/`.
pub data Breaks { offsets: List<Int>, marks: List<u64> }

pub spec fn Breaks.are_of(self, text: [u8]) -> Bool {
  @offsets.size > 0
    and @offsets[@offsets.size - 1] == text.size
    and (every n in 0..@offsets.size { is_line_from(text, @start_of(n), @offsets[n]) })
    and (every n in 0..@offsets.size - 1 { @offsets[n] < text.size })
    and @marks.size == text.size / block_size + 1
    and are_marks(@marks, text, text.size)
}

pub spec fn Breaks.start_of(self, n: Int) -> Int { (@offsets.get(n - 1) else -1) + 1 }

// The first break from `start` on is at `end`, unless that's the end of the text.
pub spec fn is_line_from(text: [u8], start: Int, end: Int) -> Bool {
  0 <= start <= end <= text.size
    and (end == text.size or is_break(text[end]))
    and every at in start..end { not is_break(text[at]) }
}

// A `#`, `/*` or `*/` begins here. It does no harm that `+.` and `.+` count too.
pub spec fn is_sign(text: [u8], at: Int) -> Bool {
  (byte, next) = (byte_at(text, at), byte_at(text, at + 1))
  byte == '#' or (byte & next == '*' and byte | next == '/')
}

// The line has a sign before `at`.
pub spec fn follows_sign(text: [u8], at: Int) -> Bool {
  at > 0
    and not is_break(byte_at(text, at - 1))
    and (is_sign(text, at - 1) or follows_sign(text, at - 1))
}

spec fn are_marks(marks: [u64], text: [u8], to: Int) -> Bool {
  every at in 0..min(to, text.size) {
    not is_break(text[at])
      or has_bit(marks.get(at / block_size) else 0, at % block_size) == follows_sign(text, at)
  }
}

// The text has at most `most` breaks.
pub simd fn find(text: [u8], most: Size) -> Breaks {
  proved require count_in(text, :cr_or_lf) <= most <= text.size
  claim never panics
  claim terminates
  claim result.are_of(text)

  var all_offsets = List.filled(most + 8, 0)
  var all_marks = List.filled(text.size / block_size + 1, u64(0))
  edit offsets = all_offsets[..]
  edit marks = all_marks[..]
  var count: Size = 0, carry = u64(0)
  spec var done = 0
  each_block(text, 'x', (at, bytes) => {
    invariant done == at and at % block_size == 0
    invariant count == count_before(text, :cr_or_lf, done)
      and are_first_breaks(offsets, text, count)
    invariant carry == Int(follows_sign(text, done)) and are_marks(marks, text, done)

    mask = masks.bitmask_x64(k => (bytes[k] == '\n') | (bytes[k] == '\r'))
    (sum, next_carry) = carry_signs(bytes, mask, carry, text, at)
    spec earlier = marks
    marks[at / block_size] = sum
    proof one_more_block_is_marked(earlier, marks, text, at, sum)
    carry = next_carry

    proof plain_bytes.mask_counts(mask, text, :cr_or_lf, at, block_size)
    proof counts_are_bounded(text, at + block_size)
    store(mask, at, count, edit offsets, text)
    count += mask.count_ones()
    spec done += block_size
  })

  proof plain_bytes.counts_grow(text, :cr_or_lf, text.size, done)
  all_offsets[count] = text.size
  all_offsets.truncate(count + 1)
  found = Breaks { offsets: all_offsets, marks: all_marks }
  prove are_first_breaks(found.offsets, text, count)
  prove every n in 0..count + 1 { is_line_from(text, found.start_of(n), found.offsets[n]) } by {
    breaks_are_neighbors(text, found.start_of(n), found.offsets[n])
  }

  found
}

// Returns a block's marks, and whether its last line has a sign. `carry` is that of the one before.
inline fn carry_signs(bytes: [u8], breaks: u64, carry: u64, _text: [u8], _at: Int) -> (u64, u64) {
  proved require bytes.size == block_size + reach, is_window(bytes, _text, _at), _at >= 0
  proved require every k in 0..64 { has_bit(breaks, k) == is_break(byte_at(_text, _at + k)) }
  proved require carry == Int(follows_sign(_text, _at))
  claim every k in 0..64 {
    not is_break(byte_at(_text, _at + k)) or has_bit(result.0, k) == follows_sign(_text, _at + k)
  }

  claim result.1 == Int(follows_sign(_text, _at + block_size))

  signs = masks.bitmask_x64(
    k => (bytes[k] == '#')
      | (((bytes[k] & bytes[k + 1]) == '*') & ((bytes[k] | bytes[k + 1]) == '/'))
  )

  // Adding a bit to a line's run of ones carries it to the zero at the line's end.
  inside = ~breaks
  sum = inside +% signs +% carry
  proof signs_are_carried(_text, _at, inside, signs, carry)
  (sum, ((inside & ~sum) | signs) >> 63)
}

// Stores the offsets of a block's breaks from `first` on. Four are stored whether or not there are
// that many, so this loop is easy to predict.
inline fn store(breaks: u64, at: Size, first: Size, edit offsets: [Int], _text: [u8]) {
  spec count = count_before(_text, :cr_or_lf, at + block_size)
  proved require every k in 0..64 { has_bit(breaks, k) == is_at(_text, :cr_or_lf, at + k) }
  proved require first == count_before(_text, :cr_or_lf, at), first <= count <= offsets.size - 4
  proved require are_first_breaks(offsets, _text, first), at < _text.size
  claim are_first_breaks(offsets, _text, count)

  var mask = breaks, slot = first
  loop {
    invariant first <= slot <= count and are_left(mask, _text, at, slot)
    invariant are_first_breaks(offsets, _text, slot)
    decreases count - slot

    edit slots = offsets[slot..slot + 4]
    for k in 0..4 {
      invariant are_left(mask, _text, at, slot + k)
      invariant every j in 0..k { slot + j >= count or is_nth_break(_text, slot + j, slots[j]) }

      proof the_first_bit_is_next(mask, _text, at, slot + k)
      slots[k] = at + masks.first_set_bit(mask)
      mask = masks.clear_first_set_bit(mask)
    }

    proof the_first_bit_is_next(mask, _text, at, slot + 4)
    if mask == 0 { break }
    slot += 4
  }
}
