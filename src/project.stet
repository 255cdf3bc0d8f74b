// Turns the paths on the command line into the files to examine, each with its settings.
import file_details
import file_trees
import glob
import io
import ./dictated { Settings }
import ./editorconfig { Config }

pub data Target { path: Path, settings: Settings }

pub type Problem = io(io.Error) | malformed(file: Text, editorconfig.Malformed)

// A broken file has been reported, and nothing that it governs is examined.
type ConfigFile = absent | broken | parsed(Config)

// What one folder adds to the rules about which files a walk passes over.
data IgnoreRules { gitignore: glob.Gitignore?, is_repository: Bool }

const version_control_names: List<Text> = [".git", ".hg", ".svn"]

// Files and folders are known here by their real paths, with no slash at either end. So a file is
// the same, and has the same settings, however it was named.
pub type Project {
  pub readonly targets: List<Target> = [],
  pub readonly problems: List<Problem> = [],
  seen: Set<Text> = Set(),
  configs: Map<Text, ConfigFile> = Map(),        // by folder
  ignore_rules: Map<Text, IgnoreRules> = Map(),  // by folder
}

pub fn Project.new() -> Project { Project {} }

pub fn Project.add(edit self, path: Path) {
  @add_named(path) catch e { @problems.push(:io(e)) }
}

fn Project.add_named(edit self, path: Path) {
  real_path = io.real_path(path)
  stat = io.stat(path) else fail io.error(path, :missing)
  match stat.kind {
    :file => @add_file(path, real_path.trim_prefix("/"))
    :folder => @add_folder(path, real_path.trim_prefix("/"))
    else => fail io.error(path, :not_file)
  }
}

// The walk follows no link, so each entry's real path is the folder's with the entry's name added.
fn Project.add_folder(edit self, path: Path, real_path: Str) {
  var unreadable = List<Problem>()
  entries = io.walk(
    path,
    enter: name => not @is_ignored(join(real_path, name), is_folder: true),
    on_failure: (_, e) => unreadable.push(:io(e)),
  )

  @problems.append(unreadable)
  for entry in entries {
    entry_path = join(real_path, entry.name)
    if entry.stat.kind == :file and not @is_ignored(entry_path, is_folder: false) {
      @add_file(entry.path, entry_path)
    }
  }
}

// As in git, the nearest .gitignore that has a matching rule decides.
fn Project.is_ignored(edit self, real_path: Str, is_folder: Bool) -> Bool {
  ancestors = ancestors_of(real_path)
  name = ancestors[0].rest
  if version_control_names.any(known => known == name) or file_trees.is_unfinished(name) {
    return true
  }

  for ancestor in ancestors {
    if not @ignore_rules.has(ancestor.folder) { @load_ignore_rules(ancestor.folder) }
    rules = @ignore_rules[ancestor.folder]
    match rules.gitignore?.last_match(ancestor.rest, is_folder) else :unmatched {
      :ignored => return true
      :included => return false
      :unmatched => if rules.is_repository { return false }
    }
  }

  false
}

fn Project.load_ignore_rules(edit self, folder: Str) {
  @ignore_rules[folder] = read_ignore_rules(folder) catch e {
    // There's no telling which files the rules would have spared, so they all are.
    @problems.push(:io(e))
    IgnoreRules { gitignore: glob.parse_gitignore("*"), is_repository: true }
  }
}

fn read_ignore_rules(folder: Str) -> IgnoreRules {
  IgnoreRules {
    gitignore: read_if_present(path_in(folder, ".gitignore"))
      .map(text => glob.parse_gitignore(text)),
    is_repository: io.exists(path_in(folder, ".git")),
  }
}

fn Project.add_file(edit self, path: Path, real_path: Str) {
  if @seen.has(real_path) { return }

  @seen.add(real_path)
  if @settings_for(real_path) is some(settings) and settings.extent != :off {
    @targets.push(Target { path, settings })
  }
}

// A folder above some file, and the way from there to the file.
data Ancestor { folder: Str, rest: Str }

// Returns the nearest first.
fn ancestors_of(real_path: Str) -> List<Ancestor> {
  var ancestors: List<Ancestor> = [Ancestor { folder: "", rest: real_path }]
  for at, byte in real_path.bytes {
    if byte == '/' {
      ancestors.push(Ancestor { folder: real_path[..at], rest: real_path[at + 1..] })
    }
  }

  ancestors.reverse()
  ancestors
}

// Returns none if the file is under a broken .editorconfig.
fn Project.settings_for(edit self, real_path: Str) -> Settings? {
  ancestors = ancestors_of(real_path)
  var governing = List<Ancestor>()
  for ancestor in ancestors {
    if not @configs.has(ancestor.folder) { @load_config(ancestor.folder) }
    match @configs[ancestor.folder] {
      :absent => {}
      :broken => return none
      :parsed(config) => {
        governing.push(ancestor)
        if config.is_root { break }
      }
    }
  }

  var configs = List<(read Config, Str)>()
  for ancestor in reverse governing {
    :parsed(config) = @configs[ancestor.folder] else panic("only parsed files govern")
    configs.push((config, ancestor.rest))
  }

  editorconfig.settings_for(ancestors[0].rest, configs)
}

fn Project.load_config(edit self, folder: Str) {
  path = path_in(folder, ".editorconfig")
  @configs[folder] = read_config(path) catch e {
    @problems.push(match e {
      io.Error(failure) => :io(failure)
      editorconfig.Malformed(flaw) => :malformed(path.display(), flaw)
    })

    :broken
  }
}

fn read_config(path: Path) -> ConfigFile {
  :parsed(editorconfig.parse(read_if_present(path) else return :absent))
}

fn join(folder: Str, name: Str) -> Text {
  if folder.is_empty() { name } else { "{folder}/{name}" }
}

fn path_in(folder: Str, name: Str) -> Path {
  root: Path = "/"
  root.inside(join(folder, name)) else panic("a real path has only plain names")
}

// Comments in another encoding do no harm, so bytes that aren't UTF-8 are let through.
fn read_if_present(path: Path) -> Text? {
  file = file_details.open_regular_file(path) catch io.Error { reason: :missing, .. } {
    return none
  }

  file.read_all().utf8_lossy()
}
