// Checks the file at a path, or writes its fix to a draft. A small one is read whole, and a large
// one in pieces.
import io
import system { FsError, Stat }
import ./blocks
import ./dictated { Settings }
import ./drafts { Draft, Place, TurnTaken }
import ./fixer { Change, Checked, Findings, Fixed, Judgment }
import ./indentation { Doubt }
import ./patch
import ./pieces { Binary, PieceSize, Reader, Source, reads_agree }
import ./piecewise { checked }
import ./specs/plain_bytes { ends_line, is_binary, is_raw }
import ./specs/plain_indents { indents_of }
import ./targets { Target }
import ./verbatim { ends_in_region }

// Whatever was found out about the file agreed with its holding `text`, and each draft gave back
// what was written to it.
pub spec fn file_holds(text: [u8]) -> Bool {
  reads_agree(text)
    and (every io.read(_, _) returned got { got == text })
    and (every stat_of(_) returned stat { stat.size == text.size })
}

spec fn is_text(bytes: [u8]) -> Bool { not is_binary(bytes) and not is_raw(bytes) }

// A file of up to this size is text only if it's UTF-8.
const most_raw_bytes = 512

fn looks_binary(bytes: [u8]) -> Bool {
  claim result == not is_text(bytes)

  blocks.is_binary(bytes) or (bytes.size <= most_raw_bytes and bytes.utf8() is none)
}

// Returns none if the file is large.
fn read_if_small(path: Path, target: Target, reader: Reader) -> List<u8>? {
  if target.size > reader.piece_size { return none }
  io.read(path, reader.piece_size) catch e {
    if e.reason == :too_large { return none }
    fail e.reason
  }
}

fn open(path: Path) -> io.File {
  io.open(path) catch e { fail e.reason }
}

fn source_of(file: io.File) -> Source { Source { id: file.handle.id() } }

fn stat_of(file: io.File) -> Stat {
  file.stat() catch e { fail e.reason }
}

// How often a large file is checked before its changing is an error.
const most_tries = 3

// Checks a large file, once it holds still or only grows. The Stat is from before it was read.
fn check_large(file: io.File, settings: Settings, edit reader: Reader) -> (Checked, Stat) {
  claim every text: List<u8> {
    if fails Binary(_) and file_holds(text) { not is_text(text) }
  }

  claim reader.piece_size == old reader.piece_size
  claim every text: List<u8> {
    if succeeds and file_holds(text) {
      result.1.size == text.size
        and not is_raw(text)
        and checked(text, settings, reader.piece_size) == result.0
    }
  }

  var before = stat_of(file)
  for _ in 0..most_tries {
    // It may have shrunk since it was listed.
    if before.size <= most_raw_bytes
        and looks_binary(pieces.read_start(source_of(file), before.size)) {
      fail Binary {}
    }

    found = piecewise.check(source_of(file), before.size, settings, edit reader)
    after = stat_of(file)
    if after == before or after.size > before.size { return (found, before) }
    before = after
  }

  fail FsError.changed
}

// A binary file has no findings.
pub fn check(path: Path, target: Target, edit reader: Reader) -> Findings {
  claim every text: List<u8> {
    if succeeds and file_holds(text) and is_text(text) {
      checked(text, target.settings, old reader.piece_size) is some(found)
        and result == found.findings
    }
  }

  if read_if_small(path, target, reader) is some(text) {
    return if looks_binary(text) { Findings {} } else { fixer.check(text, target.settings) }
  }

  check_large(open(path), target.settings, edit reader).0.findings catch Binary(_) { Findings {} }
}

spec fn stands_for(draft: Draft, text: [u8]) -> Bool {
  draft.original == text and draft.is_disk_sound
}

// A check of the text finds nothing to mend.
spec fn is_settled(text: [u8], settings: Settings, piece_size: PieceSize) -> Bool {
  checked(text, settings, piece_size) is some(found) and not found.findings.can_be_mended()
}

// The reason that a check of the text gives for leaving its indentation alone, such as a tie.
spec fn doubt_in(text: [u8], settings: Settings, piece_size: PieceSize) -> Doubt? {
  if not is_text(text) { return none }
  (try checked(text, settings, piece_size)).findings.doubt
}

// The line of a string that a check of the text finds never to close.
spec fn unclosed_in(text: [u8], settings: Settings, piece_size: PieceSize) -> Size? {
  if not is_text(text) { return none }
  (try checked(text, settings, piece_size)).findings.unclosed_string
}

// `findings` are those that are left.
pub data Outcome {
  findings: Findings = Findings {},
  draft: Draft? = none,
  change: Change = :unchanged,
}

// Writes a fixed version of the file to a draft at `place`, if there's anything to change.
pub fn fix(path: Path, target: Target, edit reader: Reader, place: fn() -> Place) -> Outcome {
  // The draft stands for all of the file, so by its own claim, it has all its ink and regions.
  claim every text: List<u8> {
    if succeeds and file_holds(text) and result.draft is some(draft) { stands_for(draft, text) }
  }

  // A second run changes nothing, since a draft is settled, and a settled file gets no draft.
  claim every text: List<u8> {
    if succeeds and file_holds(text) and result.draft is some(draft) {
      is_settled(draft.written, target.settings, old reader.piece_size)
        and not is_settled(text, target.settings, old reader.piece_size)
    }
  }

  // A raw key isn't rewritten.
  claim every text: List<u8> {
    if succeeds and file_holds(text) and is_raw(text) { result.draft is none }
  }

  // Only a settled file or a binary one goes without a draft.
  claim every text: List<u8> {
    if succeeds and file_holds(text) and result.draft is none {
      not is_text(text) or is_settled(text, target.settings, old reader.piece_size)
    }
  }

  // A tie is reported, and every indent is left as it was.
  claim every text: List<u8> {
    if succeeds
        and file_holds(text)
        and doubt_in(text, target.settings, old reader.piece_size) is some(doubt) {
      result.findings.doubt == doubt
        and indents_of(result.draft?.written else text) == indents_of(text)
    }
  }

  // It's said to be changed just if it has a draft.
  claim if succeeds { (result.change == :unchanged) == (result.draft is none) }

  // It's only said to have kept its indents if it did.
  claim every text: List<u8> {
    if succeeds and file_holds(text) and result.change != :any_whitespace {
      indents_of(result.draft?.written else text) == indents_of(text)
    }
  }

  // A string that never closes is the only finding, and nothing is changed.
  claim every text: List<u8> {
    if succeeds
        and file_holds(text)
        and unclosed_in(text, target.settings, old reader.piece_size) is some(line) {
      result.findings == Findings { unclosed_string: line } and result.draft is none
    }
  }

  text = read_if_small(path, target, reader)
    else return fix_large(open(path), target.settings, edit reader, place)
  if looks_binary(text) { return Outcome {} }

  Fixed { text: possible_text, findings, change } = fixer.fix(text, target.settings)
  fixed = possible_text else return Outcome { findings }
  var draft = Draft.begin(place())
  draft.add(text, fixed)
  if fixed.size <= reader.piece_size { return Outcome { findings, draft, change } }

  // It has grown, so the next run will read it in pieces.
  left = withdrawing_on_failure(
    edit draft,
    (edit new) => settle(edit new, findings.doubt, target.settings, edit reader),
  )
  Outcome { findings: left, draft, change }
}

fn fix_large(
  file: io.File,
  settings: Settings,
  edit reader: Reader,
  place: fn() -> Place,
) -> Outcome {
  claim every text: List<u8> {
    if succeeds and file_holds(text) and result.draft is some(draft) {
      stands_for(draft, text)
        and not is_raw(text)
        and is_settled(draft.written, settings, old reader.piece_size)
        and not is_settled(text, settings, old reader.piece_size)
    }
  }

  claim every text: List<u8> {
    if succeeds and file_holds(text) and result.draft is none {
      not is_text(text) or is_settled(text, settings, old reader.piece_size)
    }
  }

  claim every text: List<u8> {
    if succeeds
        and file_holds(text)
        and doubt_in(text, settings, old reader.piece_size) is some(doubt) {
      result.findings.doubt == doubt
        and indents_of(result.draft?.written else text) == indents_of(text)
    }
  }

  claim every text: List<u8> {
    if succeeds
        and file_holds(text)
        and unclosed_in(text, settings, old reader.piece_size) is some(line) {
      result.findings == Findings { unclosed_string: line } and result.draft is none
    }
  }

  claim every text: List<u8> {
    if succeeds and file_holds(text) and result.change != :any_whitespace {
      indents_of(result.draft?.written else text) == indents_of(text)
    }
  }

  claim if succeeds { (result.change == :unchanged) == (result.draft is none) }

  (Checked { findings, judgment }, stat) = check_large(
    file,
    settings,
    edit reader,
  ) catch Binary(_) {
    return Outcome {}
  }

  if not findings.can_be_mended() { return Outcome { findings } }

  var draft = Draft.begin(place())
  left = withdrawing_on_failure(edit draft, (edit new) => {
    rewrite(source_of(file), stat.size, settings, judgment, edit new, edit reader)
    if stat_of(file) != stat { fail FsError.changed }
    settle(edit new, findings.doubt, settings, edit reader)
  })

  Outcome { findings: left, draft, change: Change.allowed_by(findings.doubt) }
}

inline fn withdrawing_on_failure(
  edit draft: Draft,
  work: fn(edit Draft) -> Findings fails FsError | Binary | TurnTaken,
) -> Findings {
  work(edit draft) catch e {
    draft.withdraw()
    match e {
      Binary(_) => fail FsError.changed
      FsError(reason) => fail reason
      TurnTaken(taken) => fail taken
    }
  }
}

// Adds the mended text of a large file to the draft.
fn rewrite(
  source: Source,
  size: Size,
  settings: Settings,
  judgment: Judgment,
  edit draft: Draft,
  edit reader: Reader,
) {
  proved require draft.is_blank()
  claim if succeeds and judgment.is_in_doubt() {
    indents_of(draft.written) == indents_of(draft.original)
  }

  claim reader.piece_size == old reader.piece_size
  claim every original: List<u8> {
    text = source.contents(original)
    if succeeds and reads_agree(original) and text.size == size { stands_for(draft, text) }
  }

  var scanner = judgment.scanner()
  reader.rewind()
  while reader.advance(source, size) {
    invariant draft.is_disk_sound and (reader.is_done or ends_line(draft.original))
    invariant scanner.is_verbatim == ends_in_region(draft.original, false)
    invariant every original: List<u8> {
      text = source.contents(original)
      if reads_agree(original) and text.size == size {
        reader.is_reading(text) and draft.original == text[..reader.position()]
      }
    }

    piece = reader.piece()
    mended = fixer.mend_piece(piece, edit scanner, settings, judgment)
    new_piece = if mended is some(text) { text[..] } else { piece }
    proof patch.pieces_are_faithful(draft.original, draft.written, piece, new_piece)
    draft.add(piece, new_piece)
  }
}

// One mend can lead to another, so this rewrites the draft until it has nothing to change.
fn settle(edit draft: Draft, doubt: Doubt?, settings: Settings, edit reader: Reader) -> Findings {
  claim every text: List<u8> {
    if succeeds and reads_agree(text) and doubt is not none {
      result.doubt == doubt and indents_of(draft.written) == indents_of(old draft.written)
    }
  }

  claim every text: List<u8> {
    if succeeds and reads_agree(text) and stands_for(old draft, text) { stands_for(draft, text) }
  }

  claim every text: List<u8> {
    if succeeds and reads_agree(text) { is_settled(draft.written, settings, old reader.piece_size) }
  }

  spec first = draft
  for _ in 0..fixer.most_rounds(draft.size) {
    invariant every text: List<u8> {
      if reads_agree(text) and stands_for(first, text) { stands_for(draft, text) }
    }

    invariant every text: List<u8> {
      if reads_agree(text) and doubt is not none {
        indents_of(draft.written) == indents_of(first.written)
      }
    }

    Checked { findings, judgment } =
      piecewise.check(draft.source(), draft.size, settings, edit reader)

    // A fix of line ends settles no doubt, so the draft isn't of the text that was checked.
    if doubt is not none and findings.doubt != doubt { fail FsError.changed }
    if not findings.can_be_mended() { return findings }

    // A file has only one draft at a time.
    draft.withdraw()
    earlier = replace(edit draft, Draft.begin(draft.place))
    rewrite(earlier.source(), earlier.size, settings, judgment, edit draft, edit reader)
    draft.succeed(earlier)
  }

  fixer.give_up()
}
