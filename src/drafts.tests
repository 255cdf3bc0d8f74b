import system { FakeDisk, Fs }

with Fs, Disk, FileInfo, FileControl = FakeDisk.new()

const names: List<Text> = List.filled_by(most_single_syncs + 2, number => "file{number}")

const old_text: Str = "a \n"
const new_text: Str = "a\n"

// Replaces the old text with the new in the first `count` files. Returns how far each draft got.
fn replace_files(count: Size) -> List<(Text, Stage)> {
  var drafts = List<Draft>(), reader = Reader(), drafted = List<Text>()
  for name in names[..count] {
    var draft = Draft.begin(Place { path: "./{name}", folder: "." }) catch _ { continue }
    draft.add(old_text, new_text) catch _ { continue }
    drafts.push(draft)
    drafted.push(name)
  }

  for _ in 0..2 {
    sync_together(edit drafts)
    advance(edit drafts, edit reader)
  }

  List.filled_by(drafts.size, at => (drafted[at], drafts[at].stage))
}

fn write_old_files() {
  for name in names { io.save("./{name}", old_text) }
}

test "many drafts share two syncs, and a few have their own" {
  write_old_files()
  (count, disk_syncs) = each((2, 0), (names.size, 2))
  expect replace_files(count) == names[..count].map(name => (copy name, Stage.saved))
  expect FileControl.sync_filesystem.calls.size == disk_syncs
}

test "where a whole disk can't be synced, each draft is" {
  write_old_files()
  FileControl.sync_filesystem.answer_next(:failed(:invalid))
  expect replace_files(names.size).all(((_, stage)) => stage == :saved)
  Disk.restart(each(0..10))
  expect names.all(name => io.read_text("./{name}") == new_text)
}

test "if the disk's sync fails, no draft is published or left behind" {
  write_old_files()
  FileControl.sync_filesystem.answer_next(:failed(:other))
  expect replace_files(names.size).all(((_, stage)) => stage == :failed(:other))
  expect io.list_names(".") == names.sorted()
  expect names.all(name => io.read_text("./{name}") == old_text)
}

test "after a power cut, each file is old or new, and new if it was saved" {
  set_time_limit(120s)
  write_old_files()
  Disk.power_loss_after = each(0..120)
  stages = replace_files(each(2, names.size))
  Disk.restart(each(0..3))
  for name in names {
    text = io.read_text("./{name}")
    expect text == new_text or (text == old_text and not stages.has((name, :saved)))
  }
}

test "a draft that stands for only a part of its file isn't published" {
  io.save("./a", "a \nb\n")
  var drafts: List<Draft> = [Draft.begin(Place { path: "./a", folder: "." })], reader = Reader()
  for piece in each<List<Text>>([], ["a \n"], ["a \n", "a \n"], ["b\n", "a \n"]) {
    drafts[0].add(piece, piece)
  }

  advance(edit drafts, edit reader)
  expect drafts[0].stage == :failed(:changed)
  expect io.read_text("./a") == "a \nb\n" and io.list_names(".") == ["a"]
}

// A named file's folder is open for just that name. The runtime would refuse to sync its disk, and
// would tell the user so.
test "however files were found, they're saved and no sync is refused" (named_count: u8, shift: u8) {
  write_old_files()
  var drafts = List<Draft>(), reader = Reader()
  for at, name in names {
    is_named = (at + shift) % names.size < named_count % (names.size + 1)
    var draft = Draft.begin(Place { path: "./{name}", folder: if is_named { none } else { "." } })
    draft.add(old_text, new_text)
    drafts.push(draft)
  }

  for _ in 0..2 {
    sync_together(edit drafts)
    advance(edit drafts, edit reader)
  }

  expect drafts.all(draft => draft.stage == :saved)
  expect FileControl.sync_filesystem.calls.all(call => call.result is :done)
}
