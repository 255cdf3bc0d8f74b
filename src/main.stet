import cli
import cores
import file_changes
import io
import system
import ./blocks
import ./dictated { Settings }
import ./examine
import ./fixer { Findings, Fixed }
import ./patch { ink_of }
import ./pieces { Reader }
import ./project { Project }
import ./report
import ./rules { Problem }
import ./targets { Target }

// Reports the lines that depart from each file's whitespace conventions. A PATH is a file or a
// folder.
data Options {
  paths: Paths,
  fix: Bool,  // rewrite those lines
}

type Paths = List<cli.File> where it.size > 0

Options is cli.Cli { paths as "PATH" }

// A run exits with the highest code of any of its files.
table Status | exit_code: u8 {
  clean      | 0
  departs    | 1
  failed     | 2
}

type Outcome = examined(report: Text, Status) | failed(io.Error)

// Groups are shared among the cores this many at a time, and then their reports are printed.
const groups_per_batch = 256

fn outcome_of(path: Path, was_fixed: Bool, findings: Findings) -> Outcome {
  status: Status = if findings.has_only_notes() { :clean } else { :departs }
  :examined(report.describe(path.display(), was_fixed, findings), status)
}

fn fix(path: Path, settings: Settings) -> Outcome {
  // What's saved differs from what was read only in whitespace.
  claim before file_changes.Snapshot.replace_if_unchanged(was, _, saved, _) {
    was.bytes is some(original) and ink_of(saved) == ink_of(original)
  }

  snapshot = file_changes.snapshot(path)
  text = snapshot.bytes else fail io.error(path, :missing)
  if blocks.is_binary(text) { return :examined("", :clean) }

  Fixed { text: fixed, findings } = fixer.fix(text, settings)
  if fixed is some(new_text) { snapshot.replace_if_unchanged(path, new_text) }
  outcome_of(path, fixed is not none, findings)
}

fn check(path: Path, target: Target, edit reader: Reader) -> Outcome {
  file = io.open(path)
  findings = examine.check(file.handle.id(), target, edit reader) catch reason {
    fail io.error(path, reason)
  }

  outcome_of(path, false, findings)
}

// Prints the problem on standard error, and returns the exit code.
fn complain(problem: Problem) -> u8 {
  io.report(Status.failed.exit_code, match problem {
    :io(e) => "wsfix: {e}"
    :malformed(file, flaw) =>
      "wsfix: {file}, line {flaw.line}: expected {system.unquoted_line(flaw.expected)}"
  })
}

fn run(options: Options) -> u8 {
  claim if not options.fix { file_changes.Snapshot.replace_if_unchanged never called }
  claim never uses files except [files.read, file_changes.Snapshot.replace_if_unchanged]

  project = Project.of(options.paths.map(named => named.path()))
  var exit_code = Status.clean.exit_code
  for problem in project.problems { exit_code = complain(problem) }

  for batch in project.groups.chunks(groups_per_batch) {
    outcomes = cores.map(batch, group => {
      var reader = Reader()
      group.targets().map(target => {
        path = project.path_of(group.top, group.folder, target.name)
        (if options.fix {
          fix(path, target.settings)
        } else {
          check(path, target, edit reader)
        }) catch e {
          Outcome.failed(e)
        }
      })
    })

    for outcome in outcomes.flatten() {
      match outcome {
        :examined(text, status) => {
          if not text.is_empty() { io.write_stdout(text) }
          exit_code = max(exit_code, status.exit_code)
        }
        :failed(e) => exit_code = complain(:io(e))
      }
    }
  }

  exit_code
}

fn main() -> u8 {
  options = cli.read<Options>("wsfix") catch e { return cli.report(e) }
  run(options) catch e {
    io.report(Status.failed.exit_code, "wsfix: the report was cut short: {e}")
  }
}
