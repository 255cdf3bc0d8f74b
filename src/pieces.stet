// Reads a file a piece at a time, into one buffer that stays in the processor's cache.
import system { FileId, FsError }
import ./blocks

// A file has to be no larger than this to be handled in one go.
pub const usual_piece_size = 128 * 1024

// The failure of reading a file that isn't text.
pub data Binary {}

pub type Reader { pub readonly piece_size: Size, buffer: List<u8> = [] } where piece_size > 0

pub fn Reader.new(piece_size: Size = usual_piece_size) -> Reader {
  require piece_size > 0

  Reader { piece_size }
}

// Reads `size` bytes from `at` on, after the first `kept` of the buffer. Returns how many it got,
// which is fewer only at the end of the file.
fn Reader.fill(edit self, file: FileId, at: Size, kept: Size, size: Size) -> Size {
  if @buffer.size < kept + size { @buffer.grow_to(kept + size, 0) }
  match system.Disk.read_at(file, at, edit @buffer[kept..kept + size]) {
    :ok(count) => count
    :failed(reason) => fail reason
  }
}

// Passes on a file's first `size` bytes in pieces, each of which is some whole lines.
pub fn Reader.each_piece<E>(edit self, file: FileId, size: Size, visit: fn([u8]) fails E) {
  var at: Size = 0, kept: Size = 0
  loop {
    wanted = min(@piece_size, size - at)
    filled = kept + @fill(file, at, kept, wanted)
    fresh = @buffer[kept..filled]
    if blocks.is_binary(fresh) { fail Binary {} }

    at += fresh.size
    if at == size or fresh.size < wanted {
      visit(@buffer[..filled])
      break
    }

    // A CR that comes last may be half of an ending.
    if (fresh.find_last('\n') else fresh[..fresh.size - 1].find_last('\r')) is some(last) {
      cut = kept + last + 1
      visit(@buffer[..cut])
      @buffer.copy_items(cut, 0, filled - cut)
      kept = filled - cut
    } else {
      kept = filled
    }
  }

  // Only a very long line makes the buffer this large.
  if @buffer.size > 4 * @piece_size { @buffer = [] }
}

// Passes on a file's first `size` bytes in chunks, whatever they are.
pub fn Reader.each_chunk(edit self, file: FileId, size: Size, visit: fn([u8])) {
  for at in 0..size by @piece_size {
    count = @fill(file, at, 0, min(@piece_size, size - at))
    visit(@buffer[..count])
  }
}
