import cli
import cores
import io
import system { FsError }
import tasks
import ./drafts { TurnTaken }
import ./examine
import ./fixer { Findings }
import ./pieces { Reader }
import ./project { Project }
import ./report
import ./rules { Problem }
import ./targets { Target }

// Reports the lines that depart from each file's whitespace conventions. A PATH is a file or a
// folder.
data Options {
  paths: Paths,
  fix: Bool,  // rewrite those lines
}

type Paths = List<cli.File> where it.size > 0

Options is cli.Cli { paths as "PATH" }

// A run exits with the highest code of any of its files.
table Status | exit_code: u8 {
  clean      | 0
  departs    | 1
  failed     | 2
}

type Outcome = examined(report: Text, Status) | failed(io.Error)

// Groups are shared among the cores this many at a time, and then their reports are printed.
const groups_per_batch = 256

fn outcome_of(path: Path, was_fixed: Bool, findings: Findings) -> Outcome {
  status: Status = if findings.has_only_notes() { :clean } else { :departs }
  :examined(report.describe(path.display(), was_fixed, findings), status)
}

fn fix(path: Path, target: Target, edit reader: Reader) -> Outcome {
  loop {
    file = io.open(path)
    {
      (findings, possible_draft) = examine.fix(file.handle.id(), target, edit reader, () => path)

      was_fixed = possible_draft is not none
      if take possible_draft is some(draft) { draft.save(edit reader) }
      return outcome_of(path, was_fixed, findings)
    } catch e {
      match e {
        TurnTaken(_) => _ = tasks.sleep(10ms)
        FsError(reason) => fail io.error(path, reason)
      }
    }
  }
}

fn check(path: Path, target: Target, edit reader: Reader) -> Outcome {
  file = io.open(path)
  findings = examine.check(file.handle.id(), target, edit reader) catch reason {
    fail io.error(path, reason)
  }

  outcome_of(path, false, findings)
}

// Prints the problem on standard error, and returns the exit code.
fn complain(problem: Problem) -> u8 {
  io.report(Status.failed.exit_code, match problem {
    :io(e) => "wsfix: {e}"
    :malformed(file, flaw) =>
      "wsfix: {file}, line {flaw.line}: expected {system.unquoted_line(flaw.expected)}"
  })
}

fn run(options: Options) -> u8 {
  claim if not options.fix { fix never called }
  claim never uses files except [files.read, fix]

  project = Project.of(options.paths.map(named => named.path()))
  var exit_code = Status.clean.exit_code
  for problem in project.problems { exit_code = complain(problem) }

  for batch in project.groups.chunks(groups_per_batch) {
    outcomes = cores.map(batch, group => {
      var reader = Reader()
      group.targets().map(target => {
        path = project.path_of(group.top, group.folder, target.name)
        (if options.fix {
          fix(path, target, edit reader)
        } else {
          check(path, target, edit reader)
        }) catch e {
          Outcome.failed(e)
        }
      })
    })

    for outcome in outcomes.flatten() {
      match outcome {
        :examined(text, status) => {
          if not text.is_empty() { io.write_stdout(text) }
          exit_code = max(exit_code, status.exit_code)
        }
        :failed(e) => exit_code = complain(:io(e))
      }
    }
  }

  exit_code
}

fn main() -> u8 {
  options = cli.read<Options>("wsfix") catch e { return cli.report(e) }
  run(options) catch e {
    io.report(Status.failed.exit_code, "wsfix: the report was cut short: {e}")
  }
}
