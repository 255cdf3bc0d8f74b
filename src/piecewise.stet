// Checks an open file of any size, by passing its pieces to a Checker as often as that asks. What
// it finds depends only on the file's bytes and settings.
import ./dictated { Settings }
import ./fixer { Checked, Checker }
import ./pieces { Binary, PieceSize, Reader, Source, pieces_of, reads_agree }
import ./specs/plain_bytes { is_binary }

// What any run finds in a file that holds `text`. To a proof, it's none if that would panic.
pub spec fn checked(text: [u8], settings: Settings, piece_size: PieceSize) -> Checked? {
  if text.size <= piece_size { return fixer.checked_whole(text, settings) }

  first = try new_checker(settings)
  finished(try after_readings(first, text, text.size, piece_size, fixer.most_readings))
}

// The next reading is of the text's first `wanted` bytes.
spec fn after_readings(
  checker: Checker,
  text: [u8],
  wanted: Size,
  piece_size: PieceSize,
  readings_left: Int,
) -> Checker? {
  if wanted == 0 or readings_left <= 0 { return checker }
  all = pieces_of(text.first_items(wanted), piece_size)
  (next, again) = try rewound(try after_pieces(checker, all))
  after_readings(next, text, min(again, text.size), piece_size, readings_left - 1)
}

spec fn after_pieces(checker: Checker, pieces: [List<u8>]) -> Checker? {
  piece = pieces.first() else return checker
  if piece.size > 1 << 48 { return none }
  after_pieces(try after_piece(checker, piece), pieces[1..])
}

// These let a proof name the steps of a check.
fn new_checker(settings: Settings) -> Checker? { Checker(settings) }
fn finished(checker: Checker) -> Checked? { (copy checker).finish() }

fn rewound(checker: Checker) -> (Checker, Size)? {
  var next = copy checker
  wanted = next.rewind()
  (next, wanted)
}

fn after_piece(checker: Checker, piece: [u8]) -> Checker? {
  var next = copy checker
  next.add(piece)
  next
}

// Checks the file's first `size` bytes.
pub fn check(source: Source, size: Size, settings: Settings, edit reader: Reader) -> Checked {
  claim never uses files except [files.read]
  claim reader.piece_size == old reader.piece_size
  claim every original: List<u8> {
    if fails Binary(_) and reads_agree(original) { is_binary(source.contents(original)) }
  }

  claim every original: List<u8> {
    text = source.contents(original)
    if succeeds and reads_agree(original) and text.size == size {
      checked(text, settings, reader.piece_size) == result
    }
  }

  // A small file is checked in one way, however it's read.
  if size <= reader.piece_size {
    reader.rewind()
    _ = reader.advance(source, size)
    return fixer.check_whole(reader.piece(), settings)
  }

  var checker = Checker(settings), wanted = size
  spec first = checker
  spec piece_size = reader.piece_size
  for reading in 0..fixer.most_readings {
    invariant wanted <= size and reader.piece_size == piece_size
    invariant every original: List<u8> {
      text = source.contents(original)
      if reads_agree(original) and text.size == size {
        identical(
          after_readings(checker, text, wanted, piece_size, fixer.most_readings - reading),
          after_readings(first, text, size, piece_size, fixer.most_readings),
        )
      }
    }

    if wanted == 0 { break }
    add_pieces(edit checker, source, wanted, edit reader)
    wanted = min(checker.rewind(), size)
  }

  checker.finish()
}

fn add_pieces(edit checker: Checker, source: Source, size: Size, edit reader: Reader) {
  claim reader.piece_size == old reader.piece_size
  claim every original: List<u8> {
    if fails Binary(_) and reads_agree(original) { is_binary(source.contents(original)) }
  }

  claim every original: List<u8> {
    text = source.contents(original).first_items(size)
    if succeeds and reads_agree(original) and text.size == size {
      identical(after_pieces(old checker, pieces_of(text, reader.piece_size)), some(checker))
    }
  }

  spec first = checker
  spec piece_size = reader.piece_size
  reader.rewind()
  while reader.advance(source, size) {
    invariant every original: List<u8> {
      text = source.contents(original).first_items(size)
      if reads_agree(original) and text.size == size {
        reader.is_reading(text)
          and identical(
            after_pieces(checker, reader.pieces_left(text)),
            after_pieces(first, pieces_of(text, piece_size)),
          )
      }
    }

    checker.add(reader.piece())
  }
}
