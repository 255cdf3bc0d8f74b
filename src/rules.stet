// What the .gitignore and .editorconfig files above a file say about it.
//
// Files and folders are known here by their real paths, with no slash at either end. So a file has
// the same rules however it was named.
import file_details
import file_trees
import glob
import io
import ./dictated { Settings }
import ./editorconfig { Config }

pub type Problem = io(io.Error) | malformed(file: Text, editorconfig.Malformed)

pub fn Problem.file(self) -> Str {
  match self {
    :io(e) => e.path
    :malformed(file, _) => file
  }
}

// Nothing that a broken file governs is examined.
type ConfigFile = broken(Problem) | parsed(Config)

// What one folder adds to the rules. A problem is reported only if some file depends on it.
pub type Layer {
  prefix_size: Size,  // of the folder's path and a slash, in the path of anything below it
  config: ConfigFile? = none,
  gitignore: glob.Gitignore? = none,
  gitignore_problem: Problem? = none,
  is_repository: Bool = false,
}

pub fn Layer.is_empty(self) -> Bool {
  @config is none and @gitignore is none and not @is_repository
}

// Returns whether a folder with an entry of this name may have rules, even on a disk that ignores
// case.
pub fn bears_rules(name: Str) -> Bool {
  name.starts_with(".")
    and [".editorconfig", ".gitignore", ".git"].any(known => name.equals_no_case_ascii(known))
}

pub fn Layer.read(folder: Str) -> Layer {
  var layer = Layer { prefix_size: join(folder, "").size }
  layer.read_ignore_rules(folder) catch e {
    // There's no telling which files the rules would have spared, so they all are.
    layer.gitignore = glob.parse_gitignore("*")
    layer.gitignore_problem = :io(e)
  }

  path = path_in(folder, ".editorconfig")
  layer.config = read_config(path) catch e {
    :broken(match e {
      io.Error(failure) => :io(failure)
      editorconfig.Malformed(flaw) => :malformed(path.display(), flaw)
    })
  }

  layer
}

fn Layer.read_ignore_rules(edit self, folder: Str) {
  @gitignore =
    read_if_present(path_in(folder, ".gitignore")).map(text => glob.parse_gitignore(text))
  @is_repository = io.exists(path_in(folder, ".git"))
}

fn read_config(path: Path) -> ConfigFile? { :parsed(editorconfig.parse(try read_if_present(path))) }

// The layers that are over the entries of one folder, with the nearest first.
pub data Scope { layers: List<read Layer> }

const version_control_names: List<Text> = [".git", ".hg", ".svn"]

// As in git, the nearest .gitignore that has a matching rule decides. `name` ends `real_path`.
pub fn Scope.is_ignored(
  self,
  real_path: Str,
  name: Str,
  is_folder: Bool,
  edit problems: List<Problem>,
) -> Bool {
  if version_control_names.any(known => known == name) or file_trees.is_unfinished(name) {
    return true
  }

  for layer in @layers {
    if layer.gitignore_problem is some(problem) { problems.push_unique(problem) }
    match layer.gitignore?.last_match(real_path[layer.prefix_size..], is_folder) else :unmatched {
      :ignored => return true
      :included => return false
      :unmatched => if layer.is_repository { return false }
    }
  }

  false
}

// Returns none if the file isn't to be examined, as when it's under a broken .editorconfig.
pub fn Scope.settings_for(self, real_path: Str, edit problems: List<Problem>) -> Settings? {
  var configs = List<(read Config, Str)>()
  for layer in @layers {
    match layer.config {
      none => {}
      some(:broken(problem)) => {
        problems.push_unique(problem)
        return none
      }
      some(:parsed(config)) => {
        configs.push((config, real_path[layer.prefix_size..]))
        if config.is_root { break }
      }
    }
  }

  configs.reverse()
  settings = editorconfig.settings_for(real_path, configs)
  if settings.extent == :off { none } else { settings }
}

// Returns the folders above a file or a folder, with the nearest first.
pub fn folders_above(real_path: Str) -> List<Str> {
  var folders = List<Str>(), rest = real_path
  while not rest.is_empty() {
    rest = rest[..(rest.find_last('/') else 0)]
    folders.push(rest)
  }

  folders
}

pub fn join(folder: Str, name: Str) -> Text {
  if folder.is_empty() { name } else { "{folder}/{name}" }
}

fn path_in(folder: Str, name: Str) -> Path {
  root: Path = "/"
  root.inside(join(folder, name)) else panic("a real path has only plain names")
}

// Comments in another encoding do no harm, so bytes that aren't UTF-8 are let through.
fn read_if_present(path: Path) -> Text? {
  file = file_details.open_regular_file(path) catch io.Error { reason: :missing, .. } {
    return none
  }

  file.read_all().utf8_lossy()
}
