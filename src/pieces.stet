// Reads a file a piece at a time, into one buffer that stays in the processor's cache.
import system { FileId, FsError }
import tasks
import ./blocks
import ./specs/plain_bytes { byte_at, is_binary }

pub type PieceSize = Int where 1 <= it <= 1 << 30

// A file has to be no larger than this to be handled in one go.
pub const usual_piece_size = 128 * 1024

// The failure of reading a file that isn't text.
pub data Binary {}

// An open file. If it's a draft, a proof knows what was written to it.
pub data Source { id: FileId, written: ProofOnly<List<u8>?> = proof_only(none) }

pub spec fn Source.contents(self, original: [u8]) -> [u8] {
  if @written is some(bytes) { bytes } else { original }
}

// Every read so far of the file that's being examined agreed with `original`, and every read of a
// draft with what was written to it.
pub spec fn reads_agree(original: [u8]) -> Bool {
  every read_at(source, at, into) returned count {
    is_read(source.contents(original), at, into, count)
  }
}

spec fn is_read(contents: [u8], at: Int, into: [u8], count: Int) -> Bool {
  count == (contents.size - at).clamp(0, into.size)
    and every k in 0..count { into[k] == byte_at(contents, at + k) }
}

// Returns how many bytes it read, which is fewer than fit only at the end of the file.
fn read_at(source: Source, at: Size, edit into: [u8]) -> Size {
  claim if succeeds { result <= into.size }

  // A large file's work notices a signal only here.
  if not tasks.yield_now() { fail FsError.canceled }
  match system.Disk.read_at(source.id, at, edit into) {
    :ok(count) => count
    :failed(reason) => fail reason
  }
}

// Returns a file's first `size` bytes, or all of them if it has fewer.
pub fn read_start(source: Source, size: Size) -> List<u8> {
  claim every original: List<u8> {
    if succeeds and reads_agree(original) { result == source.contents(original).first_items(size) }
  }

  var bytes = List.filled(size, u8(0))
  count = read_at(source, 0, edit bytes)
  bytes.truncate(count)
  bytes
}

// Returns where the last whole line of a chunk ends. A CR that comes last may be half of an ending.
fn last_cut(chunk: [u8]) -> Size? {
  claim if result is some(cut) { 0 < cut <= chunk.size and chunk[cut - 1] is '\n' | '\r' }

  (try (chunk.find_last('\n') else chunk[..chunk.size - 1].find_last('\r'))) + 1
}

// The pieces that a text is read in, which depend on nothing else.
pub spec fn pieces_of(text: [u8], piece_size: PieceSize) -> List<List<u8>> {
  pieces_from(text, piece_size, 0, 0)
}

// Those from `start` on, if the text has been read as far as `at`.
spec fn pieces_from(text: [u8], piece_size: PieceSize, start: Int, at: Int) -> List<List<u8>> {
  require 0 <= start <= at <= text.size
  decreases text.size - at

  end = at + piece_size
  if end >= text.size { return [text[start..]] }
  match last_cut(text[at..end]) {
    some(cut) => [text[start..at + cut]] + pieces_from(text, piece_size, at + cut, end)
    none => pieces_from(text, piece_size, start, end)
  }
}

// The buffer has the latest piece up to `cut`, and then the start of the next up to `filled`.
pub type Reader {
  pub readonly piece_size: PieceSize,
  buffer: List<u8> = [],
  cut: Size = 0,
  filled: Size = 0,
  at: Size = 0,  // how much of the file has been read
  pub readonly is_done: Bool = false,
}
  claim @cut <= @filled <= @buffer.size and @filled <= @at
  claim every method { @piece_size == old @piece_size }

pub fn Reader.new(piece_size: PieceSize = usual_piece_size) -> Reader { Reader { piece_size } }

// How much of the file has been passed on.
pub spec fn Reader.position(self) -> Int { @at - (@filled - @cut) }

pub spec fn Reader.is_reading(self, text: [u8]) -> Bool {
  @at <= text.size
    and @buffer[@cut..@filled] == text[@position()..@at]
    and (not @is_done or @position() == text.size)
}

pub spec fn Reader.pieces_left(self, text: [u8]) -> List<List<u8>> {
  if @is_done or @at > text.size { [] } else { pieces_from(text, @piece_size, @position(), @at) }
}

// Goes back to the start, for this file or another.
pub fn Reader.rewind(edit self) {
  claim not @is_done and @position() == 0
  claim every text: List<u8> { @is_reading(text) }

  (@cut, @filled, @at, @is_done) = (0, 0, 0, false)
}

pub inline fn Reader.piece(self) -> [u8] { @buffer[..@cut] }

// Reads the next piece of a file's first `size` bytes, which is some whole lines. Returns false if
// there are no more.
pub fn Reader.advance(edit self, source: Source, size: Size) -> Bool {
  claim if succeeds { result == not old @is_done }
  claim never uses files except [files.read]
  claim if succeeds and result and not @is_done { @piece().last() is some('\n' | '\r') }

  claim every original: List<u8> {
    if fails Binary(_) and reads_agree(original) { is_binary(source.contents(original)) }
  }

  // No byte is dropped or repeated.
  claim every original: List<u8> {
    text = source.contents(original).first_items(size)
    if succeeds
        and result
        and reads_agree(original)
        and text.size == size
        and (old self).is_reading(text) {
      @is_reading(text)
        and text[..(old self).position()] + @piece() == text[..@position()]
        and (old self).pieces_left(text) == [@piece()] + @pieces_left(text)
    }
  }

  if @is_done {
    (@cut, @filled) = (0, 0)

    // Only a very long line makes the buffer this large.
    if @buffer.size > 4 * @piece_size { @buffer = [] }
    return false
  }

  spec before = self
  @buffer.copy_items(@cut, 0, @filled - @cut)
  (@cut, @filled) = (0, @filled - @cut)
  loop {
    invariant @cut == 0 and not @is_done and @filled <= @buffer.size and @filled <= @at
    invariant @position() == before.position() and @piece_size == before.piece_size
    invariant every original: List<u8> {
      text = source.contents(original).first_items(size)
      if reads_agree(original) and text.size == size and before.is_reading(text) {
        @is_reading(text) and @pieces_left(text) == before.pieces_left(text)
      }
    }

    (kept, wanted) = (@filled, min(@piece_size, size - @at))
    if @buffer.size < kept + wanted { @buffer.grow_to(kept + wanted, 0) }
    count = read_at(source, @at, edit @buffer[kept..kept + wanted])
    (@filled, @at) = (kept + count, @at + count)
    fresh = @buffer[kept..@filled]
    if blocks.is_binary(fresh) { fail Binary {} }

    if @at == size or count < wanted {
      (@cut, @is_done) = (@filled, true)
      return true
    }

    if last_cut(fresh) is some(cut) {
      @cut = kept + cut
      return true
    }
  }
}

// Passes on a file's first `size` bytes in chunks, whatever they are.
pub fn Reader.each_chunk(edit self, file: FileId, size: Size, visit: fn([u8])) {
  for at in 0..size by @piece_size {
    wanted = min(@piece_size, size - at)
    if @buffer.size < wanted { @buffer.grow_to(wanted, 0) }
    count = read_at(Source { id: file }, at, edit @buffer[..wanted])
    visit(@buffer[..count])
  }
}
