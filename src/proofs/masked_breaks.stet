// Why a block's masks give its breaks in order, and its lines' signs.
part of break_offsets

spec fn is_nth_break(text: [u8], n: Int, at: Int) -> Bool {
  is_at(text, :cr_or_lf, at) and count_before(text, :cr_or_lf, at) == n
}

spec fn are_first_breaks(offsets: [Int], text: [u8], count: Int) -> Bool {
  count <= offsets.size and every n in 0..count { is_nth_break(text, n, offsets[n]) }
}

// The mask has the block's breaks, from the text's nth on.
spec fn are_left(mask: u64, text: [u8], at: Int, n: Int) -> Bool {
  every k in 0..64 {
    has_bit(mask, k)
      == (is_at(text, :cr_or_lf, at + k) and count_before(text, :cr_or_lf, at + k) >= n)
  }
}

proof fn counts_are_bounded(text: [u8], to: Int) {
  claim count_before(text, :cr_or_lf, to) <= count_in(text, :cr_or_lf)
  claim count_before(text, :cr_or_lf, to - block_size) <= count_before(text, :cr_or_lf, to)
}

spec fn nth_break(text: [u8], n: Int, from: Int, to: Int) -> Int {
  require from <= to, count_before(text, :cr_or_lf, from) <= n < count_before(text, :cr_or_lf, to)
  claim from <= result < to and is_nth_break(text, n, result)
  decreases to - from

  if count_before(text, :cr_or_lf, to - 1) <= n { to - 1 } else { nth_break(text, n, from, to - 1) }
}

proof fn later_breaks_count_more(text: [u8], one: Int, other: Int) {
  claim if one < other and is_at(text, :cr_or_lf, one) {
    count_before(text, :cr_or_lf, one) < count_before(text, :cr_or_lf, other)
  }
}

proof fn the_first_bit_is_next(mask: u64, text: [u8], at: Int, n: Int) {
  require 0 <= at, are_left(mask, text, at, n), count_before(text, :cr_or_lf, at) <= n
  claim (mask == 0) == (n >= count_before(text, :cr_or_lf, at + 64))
  claim mask == 0 or is_nth_break(text, n, at + masks.first_set_bit(mask))
  claim are_left(masks.clear_first_set_bit(mask), text, at, n + 1)

  lane = masks.first_set_bit(mask)
  later_breaks_count_more(text, at + lane, at + 64)
  if n < count_before(text, :cr_or_lf, at + 64) {
    next = nth_break(text, n, at, at + 64)
    prove has_bit(mask, next - at)
    later_breaks_count_more(text, at + lane, next)
    prove at + lane == next
    prove every k in 0..64 {
      not has_bit(mask, k) or k == lane or count_before(text, :cr_or_lf, at + k) > n
    } by {
      later_breaks_count_more(text, next, at + k)
    }
  } else {
    prove mask == 0
  }
}

proof fn breaks_are_neighbors(text: [u8], start: Int, end: Int) {
  require 0 <= start <= text.size,
    0 <= end <= text.size,
    start == 0 or is_at(text, :cr_or_lf, start - 1)
  require count_before(text, :cr_or_lf, start) == count_before(text, :cr_or_lf, end)
  claim start <= end and every at in start..end { not is_break(text[at]) }

  if end < start { plain_bytes.counts_grow(text, :cr_or_lf, end, start - 1) }
}

proof fn adding_carries(inside: u64, signs: u64, carry: u64) {
  require carry <= 1, every k in 0..64 { has_bit(inside, k) or not has_bit(signs, k) }

  spec sum = inside +% signs +% carry
  spec carries = sum ^ inside ^ signs
  claim has_bit(carries, 0) == (carry == 1) by bits
  claim every k in 0..63 {
    has_bit(carries, k + 1) == (has_bit(inside, k) and (has_bit(signs, k) or has_bit(carries, k)))
  } by bits

  claim every k in 0..64 { has_bit(inside, k) or has_bit(sum, k) == has_bit(carries, k) } by bits
  claim ((inside & ~sum) | signs) >> 63
    == Int(has_bit(inside, 63) and (has_bit(signs, 63) or has_bit(carries, 63))) by bits
}

proof fn signs_are_carried(text: [u8], at: Int, inside: u64, signs: u64, carry: u64) {
  require 0 <= at, carry == Int(follows_sign(text, at))
  require every k in 0..64 { has_bit(signs, k) == is_sign(text, at + k) }
  require every k in 0..64 { has_bit(inside, k) == not is_break(byte_at(text, at + k)) }

  spec sum = inside +% signs +% carry
  claim every k in 0..64 {
    has_bit(inside, k) or has_bit(sum, k) == follows_sign(text, at + k)
  }

  claim ((inside & ~sum) | signs) >> 63 == Int(follows_sign(text, at + 64))

  adding_carries(inside, signs, carry)
  carries_follow_signs(text, at, inside, signs, sum ^ inside ^ signs, 63)
}

proof fn carries_follow_signs(
  text: [u8],
  at: Int,
  inside: u64,
  signs: u64,
  carries: u64,
  last: Int,
) {
  require 0 <= at, 0 <= last < 64, has_bit(carries, 0) == follows_sign(text, at)
  require every k in 0..64 { has_bit(signs, k) == is_sign(text, at + k) }
  require every k in 0..64 { has_bit(inside, k) == not is_break(byte_at(text, at + k)) }
  require every k in 0..63 {
    has_bit(carries, k + 1) == (has_bit(inside, k) and (has_bit(signs, k) or has_bit(carries, k)))
  }

  claim every k in 0..=last { has_bit(carries, k) == follows_sign(text, at + k) }

  if last > 0 {
    carries_follow_signs(text, at, inside, signs, carries, last - 1)
  }
}

proof fn one_more_block_is_marked(earlier: [u64], marks: [u64], text: [u8], at: Int, sum: u64) {
  require 0 <= at, at % 64 == 0, at / 64 < earlier.size, are_marks(earlier, text, at)
  require marks == earlier.with_item_at(at / 64, sum)
  require every k in 0..64 {
    not is_break(byte_at(text, at + k)) or has_bit(sum, k) == follows_sign(text, at + k)
  }

  claim are_marks(marks, text, at + 64)
}
