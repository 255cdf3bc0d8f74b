// Reads a text in blocks, each of which gives a mask with a bit for each of its bytes.
import masks

pub const block_size = 64

pub type Block = [u8; block_size]

// Whatever lies past the end of the text is `filler`.
pub inline fn block_at(text: [u8], at: Size, filler: u8) -> Block {
  claim every k in 0..block_size {
    result[k] == if at + k < text.size { text[at + k] } else { filler }
  }

  var block: Block = [filler; block_size]
  if at <= text.size - block_size {
    for k in 0..block_size { block[k] = text[at + k] }
  } else {
    block = padded(text[at..], filler)
  }

  block
}

fn padded(rest: [u8], filler: u8) -> Block {
  var block: Block = [filler; block_size]
  block[..rest.size].copy_from(rest)
  block
}

// Passes `visit` the offset of each block of the text, and the bytes from there on. They're `reach`
// more than a block, and those past the end of the text are `filler`.
pub inline fn each_block(text: [u8], filler: u8, visit: fn(Int, [u8])) {
  var at: Size = 0
  while at <= text.size - block_size - reach {
    visit(at, text[at..at + block_size + reach])
    at += block_size
  }

  var rest = [filler; 3 * block_size]
  rest[..text.size - at].copy_from(text[at..])
  if at < text.size { visit(at, rest[..block_size + reach]) }
  if at + block_size < text.size {
    visit(at + block_size, rest[block_size..][..block_size + reach])
  }
}

pub const reach = 8

pub inline fn mask_of(block: Block, byte: u8) -> u64 {
  claim every k in 0..block_size { has_bit(result, k) == (block[k] == byte) }

  masks.bitmask_x64(k => block[k] == byte)
}

// Moves each bit one byte on. `earlier` is the same mask for the block before.
pub inline fn delayed(mask: u64, earlier: u64) -> u64 {
  claim every k in 0..64 {
    has_bit(result, k) == if k == 0 { has_bit(earlier, 63) } else { has_bit(mask, k - 1) }
  }

  (mask <<% 1) | (earlier >> 63)
}

// Moves each bit one byte back. `next` is the first bit of the same mask for the block after.
pub inline fn advanced(mask: u64, next: Bool) -> u64 {
  claim every k in 0..64 {
    has_bit(result, k) == if k == 63 { next } else { has_bit(mask, k + 1) }
  }

  (mask >> 1) | (u64(next) << 63)
}

// Returns whether `test` gives a bit for any of the bytes `from..to`. It's passed the offset of
// each block, and may look past `to`. For a line, this is far quicker than a search that stops
// there. `_plain_test` says the same of one byte, for the proof.
pub inline fn has_any(
  from: Int,
  to: Int,
  test: fn(Size) -> u64,
  _plain_test: fn(Int) -> Bool,
) -> Bool {
  var at = from
  while to - at > block_size {
    invariant from <= at and every i in from..at { not _plain_test(i) }

    mask = test(at)
    prove every i in at..at + block_size { has_bit(mask, i - at) == _plain_test(i) }
    if mask != 0 {
      prove _plain_test(at + masks.first_set_bit(mask))
      return true
    }

    at += block_size
  }

  if at >= to { return false }
  mask = test(at)
  prove every i in at..to { has_bit(mask, i - at) == _plain_test(i) }
  first = masks.first_set_bit(mask)
  prove first >= to - at or _plain_test(at + first)
  first < to - at
}

pub inline fn has_byte(text: [u8], from: Size, to: Size, byte: u8) -> Bool {
  proved require to <= text.size
  claim result == any at in from..to { text[at] == byte }

  has_any(from, to, at => mask_of(block_at(text, at, 0), byte), at => (text.get(at) else 0) == byte)
}

pub inline fn has_pair(text: [u8], from: Size, to: Size, one: u8, other: u8) -> Bool {
  proved require to <= text.size
  claim result == any at in from..to - 1 { text[at] == one and text[at + 1] == other }

  has_any(
    from,
    to - 1,
    at => mask_of(block_at(text, at, 0), one) & mask_of(block_at(text, at + 1, 0), other),
    at => (text.get(at) else 0) == one and (text.get(at + 1) else 0) == other,
  )
}

// Returns the positions in `from..to` that pass a test, which is made for many at once.
pub inline fn positions_where(from: Size, to: Size, test: fn(Size) -> Bool) -> List<Int> {
  claim are_positions(result, from, to, test)

  var positions = List<Int>(), at = from
  while at + 16 <= to {
    invariant from <= at <= max(from, to) and are_positions(positions, from, at, test)

    var mask = u64(masks.bitmask_x16(k => test(at + k)))
    spec var lane = 0
    while mask != 0 {
      invariant 0 <= lane <= 16 and are_positions(positions, from, at + lane, test)
      invariant every k in 0..64 { has_bit(mask, k) == (lane <= k < 16 and test(at + k)) }
      decreases 16 - lane

      prove every i in at + lane..at + masks.first_set_bit(mask) { not test(i) } by {
        prove not has_bit(mask, i - at)
      }

      spec lane = masks.first_set_bit(mask) + 1
      positions.push(at + masks.first_set_bit(mask))
      mask = masks.clear_first_set_bit(mask)
    }

    prove every i in at + lane..at + 16 { not test(i) } by { prove not has_bit(mask, i - at) }
    at += 16
  }

  for rest in at..to {
    invariant are_positions(positions, from, rest, test)

    if test(rest) { positions.push(rest) }
  }

  positions
}

spec fn are_positions(positions: [Int], from: Size, to: Int, test: fn(Size) -> Bool) -> Bool {
  to <= 1 << 56
    and (every at in positions { from <= at < to })
    and (every j in 0..positions.size {
      every i in 0..j { positions[i] < positions[j] }
    })
    and every at in from..to { not test(at) or positions.has(at) }
}

// No text has the control codes below Tab. UTF-16 counts as binary, since it has NULs.
pub simd fn is_binary(bytes: [u8]) -> Bool {
  claim never panics
  claim result == bytes.any(byte => byte < '\t')

  if bytes.size < block_size { return bytes.any(byte => byte < '\t') }

  // The last block may overlap the others.
  var lowest = block_at(bytes, bytes.size - block_size, ' ')
  for at in 0..bytes.size - block_size by block_size {
    invariant every k in 0..block_size { lowest[k] >= '\t' or bytes.any(byte => byte < '\t') }
    invariant if every k in 0..block_size { lowest[k] >= '\t' } {
      every i in 0..bytes.size { bytes[i] >= '\t' or at <= i < bytes.size - block_size }
    }

    for k in 0..block_size { lowest[k] = min(lowest[k], bytes[at + k]) }
  }

  masks.bitmask_x64(k => lowest[k] < '\t') != 0
}
