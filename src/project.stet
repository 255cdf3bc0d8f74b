// Turns the paths on the command line into the files to examine, each with its settings. Folders
// are listed on all cores, one level of the trees at a time.
import cores
import io
import ./rules { Layer, Problem, Scope, folders_above, join }
import ./targets { Group, Target }

// A path on the command line. If it's a file, its one target has no name.
type Top { path: Path, real_path: Text }

pub type Project {
  pub readonly groups: List<Group> = [],  // in the order of the report
  pub readonly problems: List<Problem> = [],
  tops: List<Top> = [],
  layers: Map<Text, Layer> = Map(),  // by folder. Those of a walk are here only if they have rules.
}

// A folder that has yet to be listed.
data Folder { top: Size, below: Text }

type Item = files(Group) | folder(Folder) | problem(Problem) | bad_rules(Problem)

// What takes a folder's place among the items, and its rules if it has any.
data Listing { items: List<Item>, layer: (Text, Layer)? = none }

// A group ends at this weight, so that the files of one folder can be shared among the cores.
pub const group_weight = 2 << 20

pub fn Project.of(paths: [Path]) -> Project {
  var project = Project {}, items = List<Item>()
  for path in paths {
    items.append(project.add_top(path) catch e { [:problem(:io(e))] })
  }

  while items.any(item => item is :folder(_)) { items = project.list_folders(items) }

  var reported = Set<Text>()
  for item in take items {
    match take item {
      :files(group) => project.groups.push(group)
      :folder(_) => panic("all have been listed")
      :problem(problem) => project.problems.push(problem)
      :bad_rules(problem) => if not reported.has(problem.file()) {
        reported.add(problem.file())
        project.problems.push(problem)
      }
    }
  }

  if project.has_overlapping_tops() { project.drop_repeats() }
  project.layers = Map()
  project
}

// Returns the path of the entry `name` in a group's folder, or with no name that of the folder.
pub fn Project.path_of(self, top: Size, folder: Str, name: Str = "") -> Path {
  below: Text = if name.is_empty() { folder } else { join(folder, name) }
  path = @tops[top].path
  if below.is_empty() { path } else { path.inside(below) else panic("a listing has plain names") }
}

// A walk follows no link, so an entry's real path is the top's with the way to the entry added.
fn Project.real_path_of(self, top: Size, folder: Str) -> Text {
  real_path = @tops[top].real_path
  if folder.is_empty() { real_path } else { join(real_path, folder) }
}

fn Project.add_top(edit self, path: Path) -> List<Item> {
  real_path: Text = io.real_path(path).trim_prefix("/")
  stat = io.stat(path) else fail io.error(path, :missing)
  if stat.kind is not :file | :folder { fail io.error(path, :not_file) }

  for folder in folders_above(real_path) {
    if not @layers.has(folder) { @layers[folder] = Layer.read(folder) }
  }

  top = @tops.size
  @tops.push(Top { path, real_path })
  if stat.kind == :folder { return [:folder(Folder { top, below: "" })] }

  var problems = List<Problem>(), group = Group(top, "")
  settings = Scope { layers: @layers_above(real_path) }.settings_for(real_path, edit problems)
    else return problems.map(problem => Item.bad_rules(problem))
  group.push(Target { name: "", size: stat.size, settings })
  [:files(group)]
}

fn Project.layers_above(self, real_path: Str) -> List<read Layer> {
  var layers = List<read Layer>()
  for folder in folders_above(real_path) {
    if @layers.get(folder) is some(layer) and not layer.is_empty() { layers.push(layer) }
  }

  layers
}

// Returns the items with each folder replaced by what's in it.
fn Project.list_folders(edit self, take items: List<Item>) -> List<Item> {
  folders = items.filter_map(item => if item is :folder(folder) { folder } else { none })
  var listings = cores.map(folders, folder => @list(folder))
  var expanded = List<Item>()
  expanded.reserve(items.size - folders.size + listings.sum(listing => listing.items.size))
  listings.reverse()
  for item in take items {
    if item is not :folder(_) {
      expanded.push(item)
      continue
    }

    Listing { items: inside, layer } = listings.pop() else panic("each folder has one")
    expanded.append(inside)
    if take layer is some((folder, rules)) { @layers[folder] = rules }
  }

  expanded
}

fn Project.list(self, folder: Folder) -> Listing {
  var entries = io.list(@path_of(folder.top, folder.below)) catch e {
    has_gone = e.reason == :missing and not folder.below.is_empty()
    return Listing { items: if has_gone { [] } else { [:problem(:io(e))] } }
  }

  entries.sort_with(is_reported_before)
  real_path = @real_path_of(folder.top, folder.below)
  var layers = @layers_above(real_path)
  if not entries.any(entry => rules.bears_rules(entry.name)) {
    return Listing { items: items_of(folder, real_path, entries, Scope { layers }) }
  }

  layer = Layer.read(real_path)
  layers.insert(0, layer)
  items = items_of(folder, real_path, entries, Scope { layers })
  Listing { items, layer: (real_path, layer) }
}

// Files are reported in the order of their paths, in which a folder's name is followed by a slash.
fn is_reported_before(a: io.Entry, b: io.Entry) -> Bool {
  shared = a.name.bytes.common_prefix(b.name).size
  byte_of_path(a, shared) < byte_of_path(b, shared)
}

fn byte_of_path(entry: io.Entry, at: Size) -> u8 {
  entry.name.get(at) else if entry.stat.kind == :folder { '/' } else { 0 }
}

fn items_of(folder: Folder, real_path: Str, entries: [io.Entry], scope: Scope) -> List<Item> {
  var items = List<Item>(), problems = List<Problem>(), group = Group(folder.top, folder.below)
  var path = join(real_path, "")
  prefix_size = path.size
  for entry in entries {
    if entry.stat.kind is not :file | :folder { continue }

    path.truncate(prefix_size)
    path.add(entry.name)
    is_folder = entry.stat.kind == :folder
    if scope.is_ignored(path, entry.name, is_folder, edit problems) { continue }

    if group.weight > 0 and (is_folder or group.weight + entry.stat.size > group_weight) {
      items.push(:files(group.drain()))
    }

    if is_folder {
      items.push(:folder(Folder { top: folder.top, below: join(folder.below, entry.name) }))
    } else if scope.settings_for(path, edit problems) is some(settings) {
      group.push(Target { name: entry.name, size: entry.stat.size, settings })
    }
  }

  if group.weight > 0 { items.push(:files(group.drain())) }
  for at, problem in problems { items.insert(at, :bad_rules(problem)) }
  items
}

fn Project.has_overlapping_tops(self) -> Bool {
  paths = Set.of(@tops.map(top => copy top.real_path))
  paths.size < @tops.size
    or @tops.any(top => folders_above(top.real_path).any(folder => paths.has(folder)))
}

// Keeps only the first target for each file.
fn Project.drop_repeats(edit self) {
  var seen = Set<Text>(), kept_groups = List<Group>()
  for group in @groups {
    var kept = Group(group.top, group.folder)
    folder = @real_path_of(group.top, group.folder)
    for target in group.targets() {
      path = if target.name.is_empty() { folder } else { join(folder, target.name) }
      if not seen.has(path) { kept.push(target) }
      seen.add(path)
    }

    if kept.weight > 0 { kept_groups.push(kept) }
  }

  @groups = kept_groups
}
