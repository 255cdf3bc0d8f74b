// Examines one file. A small one is read whole, and a large one in pieces.
import io
import system { FsError, Stat }
import ./blocks
import ./dictated { Settings }
import ./drafts { Draft, Place }
import ./fixer { Findings, Fixed, Judgment }
import ./pieces { Binary, Reader, Source, reads_agree }
import ./scan { Scanner }
import ./targets { Target }

// Whatever was found out about the file agreed with its holding `text`, and each draft gave back
// what was written to it.
pub spec fn file_holds(text: [u8]) -> Bool {
  reads_agree(text)
    and (every io.read(_, _) returned got { got == text })
    and (every stat_of(_) returned stat { stat.size == text.size })
}

// Returns none if the file is large.
fn read_if_small(path: Path, target: Target, reader: Reader) -> List<u8>? {
  if target.size > reader.piece_size { return none }
  io.read(path, reader.piece_size) catch e {
    if e.reason == :too_large { return none }
    fail e.reason
  }
}

fn open(path: Path) -> io.File {
  io.open(path) catch e { fail e.reason }
}

fn source_of(file: io.File) -> Source { Source { id: file.handle.id() } }

fn stat_of(file: io.File) -> Stat {
  file.stat() catch e { fail e.reason }
}

// How often a large file is read before its changing is an error.
const most_readings = 3

// Checks a large file, once it holds still or only grows. The Stat is from before it was read.
fn check_large(
  file: io.File,
  settings: Settings,
  edit reader: Reader,
) -> (Findings, Judgment, Stat) {
  claim every text: List<u8> {
    if succeeds and file_holds(text) { result.2.size == text.size }
  }

  var before = stat_of(file)
  for _ in 0..most_readings {
    (findings, judgment) = check_in_pieces(source_of(file), before.size, settings, edit reader)
    after = stat_of(file)
    if after == before or after.size > before.size { return (findings, judgment, before) }
    before = after
  }

  fail FsError.changed
}

fn check_in_pieces(
  source: Source,
  size: Size,
  settings: Settings,
  edit reader: Reader,
) -> (Findings, Judgment) {
  fixer.check_pieces(size, settings, (limit, visit) => {
    reader.rewind()
    while reader.advance(source, limit) { visit(reader.piece()) }
  })
}

// A binary file has no findings.
pub fn check(path: Path, target: Target, edit reader: Reader) -> Findings {
  if read_if_small(path, target, reader) is some(text) {
    return if blocks.is_binary(text) { Findings {} } else { fixer.check(text, target.settings) }
  }

  check_large(open(path), target.settings, edit reader).0 catch Binary(_) { Findings {} }
}

// Writes a fixed version of the file to a draft at `place`, if there's anything to change. Returns
// the findings that are left.
pub fn fix(
  path: Path,
  target: Target,
  edit reader: Reader,
  place: fn() -> Place,
) -> (Findings, Draft?) {
  // The draft stands for all of the file, so by its own claim, it has all of the file's ink.
  claim every text: List<u8> {
    if succeeds and file_holds(text) and result.1 is some(draft) { draft.original == text }
  }

  text = read_if_small(path, target, reader)
    else return fix_large(open(path), target.settings, edit reader, place)
  if blocks.is_binary(text) { return (Findings {}, none) }

  Fixed { text: possible_text, findings } = fixer.fix(text, target.settings)
  fixed = possible_text else return (findings, none)
  var draft = Draft.begin(place())
  draft.add(text, fixed)
  (findings, draft)
}

// One mend can lead to another, so this goes on until its draft has nothing to change. Each draft
// is made from the file itself, so what's saved doesn't depend on what's read back from an earlier
// one.
fn fix_large(
  file: io.File,
  settings: Settings,
  edit reader: Reader,
  place: fn() -> Place,
) -> (Findings, Draft?) {
  // The draft stands for all of the file, so by its own claim, it has all of the file's ink.
  claim every text: List<u8> {
    if succeeds and file_holds(text) and result.1 is some(draft) { draft.original == text }
  }

  (findings, judgment, stat) = check_large(file, settings, edit reader) catch Binary(_) {
    return (Findings {}, none)
  }

  if not findings.can_be_mended() { return (findings, none) }

  var judgments: List<Judgment> = [judgment]
  loop {
    var draft = Draft.begin(place())
    (left, next) = {
      rewrite(source_of(file), stat.size, settings, judgments, edit draft, edit reader)
      if stat_of(file) != stat { fail FsError.changed }
      check_in_pieces(draft.source(), draft.size, settings, edit reader)
    } catch e {
      draft.withdraw()
      fail match e {
        Binary(_) => FsError.changed
        FsError(reason) => reason
      }
    }

    if not left.can_be_mended() { return (left, draft) }

    // A file has only one draft at a time.
    draft.withdraw()
    judgments.push(next)
  }
}

// Adds a large file's text to the draft, as it is after a round of mending for each judgment.
fn rewrite(
  source: Source,
  size: Size,
  settings: Settings,
  judgments: [Judgment],
  edit draft: Draft,
  edit reader: Reader,
) {
  proved require draft.original.is_empty() and draft.written.is_empty()
  claim every original: List<u8> {
    text = source.contents(original)
    if succeeds and reads_agree(original) and text.size == size { draft.original == text }
  }

  var scanners = List.filled(judgments.size, Scanner())
  reader.rewind()
  while reader.advance(source, size) {
    invariant every original: List<u8> {
      text = source.contents(original)
      if reads_agree(original) and text.size == size {
        reader.is_reading(text) and draft.original == text[..reader.position()]
      }
    }

    piece = reader.piece()
    mended = fixer.mend_piece(piece, edit scanners, settings, judgments)
    draft.add(piece, if mended is some(text) { text[..] } else { piece })
  }
}
