// Checks an open file of any size. What that finds depends only on the file's bytes and settings.
import ./dictated { Settings }
import ./fixer { Checked, Checker }
import ./marks { is_binary }
import ./pieces { Binary, PieceSize, Reader, Source, pieces_of, reads_agree }
import ./strays { Strays }

// What any run finds in a file that holds `text`. To a proof, it's none if that would panic.
pub spec fn checked(text: [u8], settings: Settings, piece_size: PieceSize) -> Checked? {
  if text.size <= piece_size { return fixer.checked_whole(text, settings) }

  all = pieces_of(text, piece_size)
  hopeful = try after_pieces(try new_checker(settings, :unknown), all)
  first = if hopeful.found_strays() is some(strays) {
    try after_pieces(try new_checker(settings, strays), all)
  } else {
    hopeful
  }

  if first.misjudged == 0 { return finished(first) }
  again = pieces_of(text.first_items(first.misjudged), piece_size)
  finished(try after_pieces(try rewound(first), again))
}

spec fn after_pieces(checker: Checker, pieces: [List<u8>]) -> Checker? {
  piece = pieces.first() else return checker
  if piece.size > 1 << 48 { return none }
  after_pieces(try after_piece(checker, piece), pieces[1..])
}

// These let a proof name the steps of a check.
fn new_checker(settings: Settings, strays: Strays) -> Checker? { Checker(settings, strays) }

fn rewound(checker: Checker) -> Checker? { checker.rewound() }
fn finished(checker: Checker) -> Checked? { (copy checker).finish() }

fn after_piece(checker: Checker, piece: [u8]) -> Checker? {
  var next = copy checker
  next.add(piece)
  next
}

// Checks the file's first `size` bytes.
pub fn check(source: Source, size: Size, settings: Settings, edit reader: Reader) -> Checked {
  claim never uses files except [files.read]
  claim reader.piece_size == old reader.piece_size
  claim every original: List<u8> {
    if fails Binary(_) and reads_agree(original) { is_binary(source.contents(original)) }
  }

  claim every original: List<u8> {
    text = source.contents(original)
    if succeeds and reads_agree(original) and text.size == size {
      checked(text, settings, reader.piece_size) == result
    }
  }

  // A small file is checked in one way, however it's read.
  if size <= reader.piece_size {
    reader.rewind()
    _ = reader.advance(source, size)
    return fixer.check_whole(reader.piece(), settings)
  }

  var checker = Checker(settings)
  add_pieces(edit checker, source, size, edit reader)
  if checker.found_strays() is some(strays) {
    checker = Checker(settings, strays)
    add_pieces(edit checker, source, size, edit reader)
  }

  misjudged = min(checker.misjudged, size)
  if misjudged > 0 {
    checker = checker.rewound()
    add_pieces(edit checker, source, misjudged, edit reader)
  }

  checker.finish()
}

fn add_pieces(edit checker: Checker, source: Source, size: Size, edit reader: Reader) {
  claim reader.piece_size == old reader.piece_size
  claim every original: List<u8> {
    if fails Binary(_) and reads_agree(original) { is_binary(source.contents(original)) }
  }

  claim every original: List<u8> {
    text = source.contents(original).first_items(size)
    if succeeds and reads_agree(original) and text.size == size {
      identical(after_pieces(old checker, pieces_of(text, reader.piece_size)), some(checker))
    }
  }

  spec first = checker
  spec piece_size = reader.piece_size
  reader.rewind()
  while reader.advance(source, size) {
    invariant every original: List<u8> {
      text = source.contents(original).first_items(size)
      if reads_agree(original) and text.size == size {
        reader.is_reading(text)
          and identical(
            after_pieces(checker, reader.pieces_left(text)),
            after_pieces(first, pieces_of(text, piece_size)),
          )
      }
    }

    checker.add(reader.piece())
  }
}
