// Examines one file.
import system { Disk, FileId, FsError }
import ./dictated { Settings }
import ./drafts { Draft, Fingerprint, Place }
import ./fixer { Findings, Fixed, Judgment }
import ./pieces { Binary, Reader }
import ./scan { Scanner }
import ./targets { Stamp, Target }

// How often a file is read before its changing is an error.
const most_readings = 4

fn stamp_of(file: FileId) -> Stamp {
  match Disk.stat_file(file) {
    :ok(stat) => Stamp.of(stat)
    :failed(reason) => fail reason
  }
}

// Returns what `read` gives for the file's size, once the file has held still or only grown while
// it ran. `listed` is what the file was like when it was found.
inline fn steadily<T: Owned, E>(
  file: FileId,
  listed: Stamp,
  read: fn(Size) -> T fails E,
) -> (T, Stamp) {
  var before = listed
  for reading in 0..most_readings {
    result = read(before.size)
    after = stamp_of(file)
    if after == before or (reading > 0 and after.size > before.size) { return (result, before) }
    before = after
  }

  fail FsError.changed
}

fn check_in_pieces(
  file: FileId,
  size: Size,
  settings: Settings,
  edit reader: Reader,
) -> (Findings, Judgment) {
  fixer.check_pieces(size, settings, (limit, visit) => reader.each_piece(file, limit, visit))
}

// A binary file has no findings.
pub fn check(file: FileId, target: Target, edit reader: Reader) -> Findings {
  steadily(file, target.stamp, size => {
    {
      if size <= reader.piece_size {
        reader.with_text(file, size, text => fixer.check(text, target.settings))
      } else {
        check_in_pieces(file, size, target.settings, edit reader).0
      }
    } catch Binary(_) {
      Findings {}
    }
  }).0
}

// What's to be done about a file. A small one has been fixed in memory.
type Plan =
  | leave(Findings)
  | replace(original: Fingerprint, text: List<u8>, left: Findings)
  | rewrite(size: Size, Judgment)

fn plan(file: FileId, size: Size, settings: Settings, edit reader: Reader) -> Plan {
  if size > reader.piece_size {
    (findings, judgment) = check_in_pieces(file, size, settings, edit reader)
    return if findings.can_be_mended() { :rewrite(size, judgment) } else { :leave(findings) }
  }

  reader.with_text(file, size, text => {
    Fixed { text: possible_text, findings } = fixer.fix(text, settings)
    fixed = take possible_text else return Plan.leave(findings)
    var original = Fingerprint {}
    original.add(text)
    :replace(original, fixed, findings)
  })
}

// Writes a fixed version of the file to a draft at `place`, if there's anything to change.
// Returns the findings that are left.
pub fn fix(
  file: FileId,
  target: Target,
  edit reader: Reader,
  place: fn() -> Place,
) -> (Findings, Draft?) {
  (chosen, stamp) = steadily(file, target.stamp, size => {
    plan(file, size, target.settings, edit reader) catch Binary(_) { Plan.leave(Findings {}) }
  })

  match take chosen {
    :leave(findings) => (findings, none)
    :replace(original, text, left) => {
      var draft = Draft.begin(place())
      draft.original = original
      draft.add(text) catch reason {
        draft.withdraw()
        fail reason
      }

      (left, draft)
    }
    :rewrite(size, judgment) => {
      var draft = Draft.begin(place())
      left = {
        draft.original = rewrite(file, size, target.settings, judgment, edit draft, edit reader)
        if stamp_of(file) != stamp { fail FsError.changed }
        settle(edit draft, target.settings, edit reader)
      } catch e {
        draft.withdraw()
        fail e
      }

      (left, draft)
    }
  }
}

// Adds the mended text of a large file to the draft, and returns the fingerprint of what it read.
fn rewrite(
  file: FileId,
  size: Size,
  settings: Settings,
  judgment: Judgment,
  edit draft: Draft,
  edit reader: Reader,
) -> Fingerprint {
  var scanner = Scanner(), original = Fingerprint {}
  reader.each_piece(file, size, piece => {
    original.add(piece)
    mended = fixer.mend_piece(piece, edit scanner, settings, judgment)
    draft.add(if mended is some(text) { text[..] } else { piece })
  }) catch Binary(_) {
    fail FsError.changed
  }

  original
}

// One mend can lead to another, so this rewrites the draft until it has nothing to change.
fn settle(edit draft: Draft, settings: Settings, edit reader: Reader) -> Findings {
  loop {
    (findings, judgment) = check_in_pieces(
      draft.id(),
      draft.size,
      settings,
      edit reader,
    ) catch Binary(_) {
      fail FsError.changed
    }

    if not findings.can_be_mended() { return findings }

    // A file has only one draft at a time.
    draft.withdraw()
    earlier = replace(edit draft, Draft.begin(draft.place))
    draft.original = earlier.original
    _ = rewrite(earlier.id(), earlier.size, settings, judgment, edit draft, edit reader)
  }
}
