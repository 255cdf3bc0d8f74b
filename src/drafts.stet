// Replaces files. Each new version is first written to a draft, which is a hidden file beside the
// old one, and takes its name only once it's durable. So a crash leaves each file either old or
// new.
import crc
import file_details
import io
import system { Disk, FileId, FsError, OpenFile }
import unix { FileControl, FileInfo }
import ./pieces { Reader }

// Tells whether a file still has the bytes that were read from it, without keeping them.
pub data Fingerprint { size: Size = 0, checksum: u64 = 0 }

pub fn Fingerprint.add(edit self, bytes: [u8]) {
  @size += bytes.size
  @checksum = crc.crc64(@checksum, bytes)
}

// The failure of beginning a draft while another run has one for the same file.
pub data TurnTaken {}

pub unique type Draft {
  pub readonly path: Path,
  folder: OpenFile,
  file: OpenFile,
  pub readonly size: Size = 0,
  pub original: Fingerprint = Fingerprint {},  // of the file that it's to replace
}

// Returns the path of the file that a link leads to, or else `path` itself.
pub fn past_link(path: Path) -> Path {
  {
    if io.stat_no_follow(path)?.kind == :link { file_details.resolve_link(path) } else { path }
  } catch e {
    fail e.reason
  }
}

// `path` is that of the file itself, and not of a link to it.
pub fn Draft.begin(path: Path) -> Draft {
  folder = match take FileInfo.open_parent(path, :manage) {
    :ok(folder) => folder
    :failed(reason) => fail reason
  }

  encoded = path.encoded()
  name = system.raw_name_bytes(encoded[(encoded.find_last('/') else -1) + 1..])
  match take Disk.draft_in_turn(folder, name, :writable, none) {
    :ok(file) => Draft { path, folder, file }
    :failed(:busy) => fail TurnTaken {}
    :failed(reason) => fail reason
  }
}

pub fn Draft.add(edit self, bytes: [u8]) {
  @file.write_at(@size, bytes)
  @size += bytes.size
}

pub fn Draft.id(self) -> FileId { @file.id() }

// Removes the draft's name, though it can still be read. If that fails, the next fix removes it.
pub fn Draft.withdraw(self) { _ = Disk.unlink(@file) }

// Gives the draft the file's name, unless the file has changed.
fn Draft.publish(self, stays_open: Bool, edit reader: Reader) {
  // A disk can take long to free the old file. While that's open, it doesn't do so in the rename,
  // which would hold up the other threads' renames.
  old_file = match take Disk.open(:in_parent(@folder.id(), @path), :read, :default) {
    :ok(file) => file
    :failed(:missing) => fail FsError.changed
    :failed(reason) => fail reason
  }

  var current = Fingerprint {}
  reader.each_chunk(old_file.id(), @original.size + 1, chunk => current.add(chunk))
  if current != @original { fail FsError.changed }

  match Disk.publish(@file, even_if_canceled: false, stays_open) {
    :done => {}
    :failed(reason) => fail reason
    else => fail FsError.other
  }
}

// Puts the draft in place, durably.
pub fn Draft.save(take self, edit reader: Reader) {
  {
    @file.sync()
    @publish(stays_open: false, edit reader)
  } catch reason {
    @withdraw()
    fail reason
  }

  io.sync_parent(@path) catch e { fail e.reason }
}
