// Replaces files. Each new version is first written to a draft, which is a hidden file beside the
// old one, and takes its name only once it's durable. So a crash leaves each file either old or
// new.
import crc
import file_details
import io
import system { Disk, FileId, FsError, OpenFile }
import unix { FileControl, FileInfo, Metadata }
import ./patch { is_faithful }
import ./pieces { Reader, Source }

// Tells whether a file still has the bytes that were read from it, without keeping them.
data Fingerprint { size: Size = 0, checksum: u64 = 0 }

fn Fingerprint.add(edit self, bytes: [u8]) {
  @size += bytes.size
  @checksum = crc.crc64(@checksum, bytes)
}

// The failure of beginning a draft while another run has one for the same file.
pub data TurnTaken {}

// A sync takes a draft from written to synced, and another from published to saved.
pub type Stage = written | synced | published | saved | failed(FsError)

pub unique type Draft {
  pub readonly place: Place,
  folder: OpenFile,
  file: OpenFile,
  pub readonly stage: Stage = :written,
  device: Int,
  begun: MonotonicTime,
  pub readonly size: Size = 0,
  pub readonly written: ProofOnly<List<u8>> = proof_only([]),
  // What has been read of the file that it's to replace. It's only published over just that.
  pub readonly original: ProofOnly<List<u8>> = proof_only([]),
  fingerprint: Fingerprint = Fingerprint {},
  // False only if it was made from an earlier draft, and the disk gave back other bytes for that.
  pub readonly is_disk_sound: ProofOnly<Bool> = proof_only(true),
}
  // What's saved differs from what was read only in whitespace, and not in a verbatim region.
  claim if @is_disk_sound { is_faithful(@original, @written, false) }
  claim @size == @written.size
  claim @fingerprint.size == @original.size and @fingerprint.checksum == crc.crc64_of(0, @original)
  // A draft that may have been written in part is never taken up again.
  claim every method {
    if old @stage is :failed(_) { @stage is :failed(_) }
  }

pub spec fn Draft.is_blank(self) -> Bool {
  @written.is_empty() and @original.is_empty() and @is_disk_sound
}

// A file that a walk found in `folder`, or else one that was named on the command line.
pub data Place { path: Path, folder: Path? }

pub fn Draft.begin(given: Place) -> Draft {
  claim if succeeds { result.is_blank() }
  claim never uses Disk.write_at

  (place, folder) = {
    if given.folder is some(parent) {
      (given, io.Folder.open_to_edit(parent).into_handle())
    } else {
      is_link = io.stat_no_follow(given.path)?.kind == :link
      path = if is_link { file_details.resolve_link(given.path) } else { given.path }
      (Place { path, folder: none }, open_parent(path))
    }
  } catch io.Error(e) {
    fail e.reason
  }

  name = system.raw_name_bytes(split(place.path).1)
  file = match take Disk.draft_in_turn(folder, name, :writable, none) {
    :ok(file) => file
    :failed(:busy) => fail TurnTaken {}
    :failed(reason) => fail reason
  }

  match Disk.stat_file(file) {
    :ok(stat) => Draft { place, folder, file, device: stat.device, begun: Clock.monotonic() }
    :failed(reason) => {
      _ = Disk.unlink(file)
      fail reason
    }
  }
}

// This handle is only for the one name, since the program may not edit the rest of its folder.
fn open_parent(path: Path) -> OpenFile {
  match take FileInfo.open_parent(path, :manage) {
    :ok(folder) => folder
    :failed(reason) => fail reason
  }
}

// Returns the spelling of a path's folder, and its last name.
fn split(path: Path) -> (Str, Str) {
  encoded = path.encoded()
  at = (encoded.find_last('/') else -1) + 1
  (encoded[..at], encoded[at..])
}

// Writes `mended` to take the place of `original`, which is the next part of the old file.
pub fn Draft.add(edit self, original: [u8], mended: [u8]) {
  proved require is_faithful(@original + original, @written + mended, false)
  claim if succeeds {
    @written == old @written + mended and @original == old @original + original
  }

  claim if fails { @stage is :failed(_) }
  claim @is_disk_sound == old @is_disk_sound

  // The file gets just what `written` does.
  claim never uses files except [OpenFile.write_at, Disk.unlink]
  claim before OpenFile.write_at(file, at, bytes) {
    identical(file, old @file) and at == old @written.size and bytes == mended
  }

  claim OpenFile.write_at.calls.size <= 1
  claim if succeeds { OpenFile.write_at returned _ }

  @file.write_at(@size, mended) catch reason {
    @give_up(reason)
    fail reason
  }

  @size += mended.size
  @fingerprint.add(original)
  (@written, @original) = (proof_only(@written + mended), proof_only(@original + original))
}

// Has a draft that was made from all of an earlier one replace the file that the earlier one was
// for.
pub fn Draft.succeed(edit self, earlier: Draft) {
  claim @written == old @written
  claim if succeeds { @original == earlier.original }
  claim if succeeds {
    @is_disk_sound
      == (old @is_disk_sound and earlier.is_disk_sound and old @original == earlier.written)
  }

  if @fingerprint.size != earlier.size { fail FsError.changed }
  @is_disk_sound =
    proof_only(@is_disk_sound and earlier.is_disk_sound and @original == earlier.written)
  (@original, @fingerprint) = (earlier.original, earlier.fingerprint)
}

pub fn Draft.source(self) -> Source {
  claim result.written == @written

  Source { id: @file.id(), written: proof_only(some(@written)) }
}

// Removes the draft's name, though it can still be read. If that fails, the next fix removes it.
pub fn Draft.withdraw(self) {
  claim never uses files except [Disk.unlink]

  if @stage is :written | :synced { _ = Disk.unlink(@file) }
}

fn fingerprint_of(file: FileId, most_bytes: Size, edit reader: Reader) -> Fingerprint {
  var fingerprint = Fingerprint {}
  reader.each_chunk(file, most_bytes, chunk => fingerprint.add(chunk))
  fingerprint
}

fn Draft.metadata_of_old(self) -> Metadata {
  match FileInfo.stat(:in_parent(@folder.id(), @place.path), follow: false) {
    :ok(metadata) => metadata
    :failed(:missing) => fail FsError.changed
    :failed(reason) => fail reason
  }
}

// A write can put `modified` back, but not `changed`. That also moves when the file loses another
// of its names, as it does in a fix of that one.
fn is_untouched(before: Metadata, after: Metadata) -> Bool {
  after.is_same_file(before)
    and after.size == before.size
    and after.modified == before.modified
    and (after.changed == before.changed or after.links != before.links)
}

// A large draft can take long to sync, so this is a wait that a signal cancels.
fn Draft.sync(edit self) {
  proved require @stage == :written

  match Disk.sync_yielding(@file, whole: false) {
    :done => @stage = :synced
    :failed(reason) => fail reason
    :canceled => fail FsError.canceled
    else => fail FsError.other
  }
}

// Gives the draft the file's name, unless the file has changed.
fn Draft.publish(edit self, edit reader: Reader) {
  proved require @stage == :synced
  claim never uses files except [files.read, Disk.open, Disk.publish, Disk.close]
  claim before Disk.publish(file, _, _) {
    identical(file, old @file) and last fingerprint_of returned found and found == old @fingerprint
  }

  claim before Disk.publish(_, _, _) { last is_untouched returned true }

  before = @metadata_of_old()

  // A disk can take long to free the old file. While that's open, it doesn't do so in the rename,
  // which would hold up the other threads' renames.
  old_file = match take Disk.open(:in_parent(@folder.id(), @place.path), :read, :default) {
    :ok(file) => file
    :failed(:missing) => fail FsError.changed
    :failed(reason) => fail reason
  }

  current = fingerprint_of(old_file.id(), @fingerprint.size + 1, edit reader)

  // That reading misses what happens behind it, so nothing slow may come between this and the
  // rename.
  if current != @fingerprint or not is_untouched(before, @metadata_of_old()) {
    fail FsError.changed
  }

  match Disk.publish(@file, even_if_canceled: false, stays_open: true) {
    :done => @stage = :published
    :failed(reason) => fail reason
    :canceled => fail FsError.canceled
    else => fail FsError.other
  }

  // It has been synced, so this has nothing more to report.
  _ = Disk.close(@file)
}

// For more drafts than this, it's quicker to sync their whole disk.
pub const most_single_syncs = 16

// Takes the written and the published drafts a stage on, wherever one sync of a disk can do that
// for many of them. Only one thread at a time may call this.
pub fn sync_together(edit drafts: [Draft]) {
  // A named file's folder is open for just that name, so its disk can't be synced through it.
  walked = List.filled_by(drafts.size, at => at).filter(at => drafts[at].place.folder is not none)
  for _, positions in walked.group_by(at => drafts[at].device) {
    if positions.size <= most_single_syncs { continue }

    // The sync of a disk reports only the write errors that came after its handle was opened.
    oldest = positions.min_by(at => drafts[at].begun) else continue
    failure: FsError? = match FileControl.sync_filesystem(drafts[oldest].folder) {
      :done => none
      :failed(:invalid | :unsupported | :denied | :busy) => continue
      :failed(reason) => reason
      :canceled => :canceled
      else => :other
    }

    for at in positions { drafts[at].note_sync(failure) }
  }
}

fn Draft.note_sync(edit self, failure: FsError?) {
  if failure is some(reason) {
    @give_up(reason)
  } else if @stage == :written {
    @stage = :synced
  } else if @stage == :published {
    @stage = :saved
  }
}

fn Draft.give_up(edit self, reason: FsError) {
  @withdraw()
  @stage = :failed(reason)
}

// Publishes the drafts that `sync_together` has synced, which then need it once more. Takes all the
// others to their end, by syncs of their own. Once the task is canceled, those that aren't
// published yet are removed.
pub fn advance(edit drafts: [Draft], edit reader: Reader) {
  var unsynced_names = List<Int>()
  for at in 0..drafts.size {
    edit draft = drafts[at]
    is_together = draft.stage == :synced
    {
      if draft.stage == :written { draft.sync() }
      if draft.stage == :synced { draft.publish(edit reader) }
    } catch reason {
      draft.give_up(reason)
    }

    if draft.stage == :published and not is_together { unsynced_names.push(at) }
  }

  for _, siblings in unsynced_names.group_by(at => copy split(drafts[at].place.path).0) {
    failure: FsError? = {
      io.sync_parent(drafts[siblings[0]].place.path)
      none
    } catch e {
      e.reason
    }

    for at in siblings { drafts[at].note_sync(failure) }
  }
}
