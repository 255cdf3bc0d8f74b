import io
import system { Disk, FakeDisk, Fs }
import unix { FileControl, FileInfo }

with Fs, Disk, FileInfo, FileControl = FakeDisk.new()

fn read_pieces(text: [u8], piece_size: PieceSize) -> List<List<u8>> {
  Fs.files["a"] = text.list()
  file = io.open("a")
  var reader = Reader(piece_size), pieces = List<List<u8>>()
  source = Source { id: file.handle.id() }
  while reader.advance(source, text.size) { pieces.push(reader.piece().list()) }
  pieces
}

table Symbol | text: Str {
  ink        | "x"
  lf         | "\n"
  cr         | "\r"
}

test "pieces are whole lines, and make up the file" (symbols: List<Symbol>, size: u8) {
  text = symbols.map(symbol => symbol.text).join("")
  pieces = read_pieces(text, size % 8 + 1)
  expect pieces.flatten() == text.bytes
  for at in 1..pieces.size {
    last = pieces[at - 1].last()
    expect last == '\n' or (last == '\r' and pieces[at].first() != '\n')
  }
}

test "a file is binary wherever its low byte is" {
  var text = "ab\n".bytes.repeat(5)
  text[each(0..15)] = 0
  expect read_pieces(text, 4) fails Binary {}
}
