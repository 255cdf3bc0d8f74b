// Reads a text in blocks, each of which gives a mask with a bit for each of its bytes.
import hint
import masks

pub const block_size = 64

pub type Block = [u8; block_size]

// Whatever lies past the end of the text is `filler`.
pub inline fn block_at(text: [u8], at: Size, filler: u8) -> Block {
  var block: Block = [filler; block_size]
  if at <= text.size - block_size {
    for k in 0..block_size { block[k] = text[at + k] }
  } else {
    hint.cold_path()
    block = padded(text[at..], filler)
  }

  block
}

fn padded(rest: [u8], filler: u8) -> Block {
  hint.no_inline()
  var block: Block = [filler; block_size]
  block[..rest.size].copy_from(rest)
  block
}

pub inline fn mask_of(block: Block, byte: u8) -> u64 { masks.bitmask_x64(k => block[k] == byte) }

// Moves each bit `count` bytes on. `earlier` is the same mask for the block before.
pub inline fn delayed(mask: u64, earlier: u64, count: Int = 1) -> u64 {
  require 0 < count < 64

  (mask <<% count) | (earlier >> (64 - count))
}

// No text has the control codes below Tab. UTF-16 counts as binary, since it has NULs.
pub simd fn is_binary(bytes: [u8]) -> Bool {
  if bytes.size < block_size { return bytes.any(byte => byte < '\t') }

  // The last block may overlap the others.
  var lowest = block_at(bytes, bytes.size - block_size, ' ')
  for at in 0..bytes.size - block_size by block_size {
    for k in 0..block_size { lowest[k] = min(lowest[k], bytes[at + k]) }
  }

  masks.bitmask_x64(k => lowest[k] < '\t') != 0
}
