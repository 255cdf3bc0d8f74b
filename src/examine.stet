// Examines one file.
import system { Disk, FileId, FsError }
import ./fixer { Findings }
import ./pieces { Binary, Reader }
import ./targets { Stamp, Target }

// How often a file is read before its changing is an error.
const most_readings = 4

fn stamp_of(file: FileId) -> Stamp {
  match Disk.stat_file(file) {
    :ok(stat) => Stamp.of(stat)
    :failed(reason) => fail reason
  }
}

// Returns what `read` gives for the file's size, once the file has held still or only grown while
// it ran. `listed` is what the file was like when it was found.
inline fn steadily<T: Owned, E>(file: FileId, listed: Stamp, read: fn(Size) -> T fails E) -> T {
  var before = listed
  for reading in 0..most_readings {
    result = read(before.size)
    after = stamp_of(file)
    if after == before or (reading > 0 and after.size > before.size) { return result }
    before = after
  }

  fail FsError.changed
}

// A binary file has no findings.
pub fn check(file: FileId, target: Target, edit reader: Reader) -> Findings {
  steadily(file, target.stamp, size => {
    (if size <= reader.piece_size {
      reader.with_text(file, size, text => fixer.check(text, target.settings))
    } else {
      fixer.check_pieces(
        size,
        target.settings,
        (limit, visit) => reader.each_piece(file, limit, visit),
      )
    }) catch Binary(_) {
      Findings {}
    }
  })
}
