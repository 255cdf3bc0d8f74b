import cli
import cores
import file_changes
import io
import ./fixer
import ./lines
import ./report

// Reports the lines that depart from each file's whitespace conventions.
data Options {
  paths: Paths,
  fix: Bool,  // rewrite those lines
}

type Paths = List<cli.File> where it.size > 0

Options is cli.Cli { paths as "PATH" }

// A run exits with the highest code of any of its files.
table Status | exit_code: u8 {
  clean      | 0
  departs    | 1
  failed     | 2
}

type Outcome = examined(report: Text, Status) | failed(io.Error)

// Files are shared among the cores this many at a time, and then their reports are printed.
const files_per_batch = 256

fn examine(path: Path, should_fix: Bool) -> Outcome {
  snapshot = file_changes.snapshot(path)
  text = snapshot.bytes else fail io.error(path, :missing)
  if lines.is_binary(text) { return :examined("", :clean) }

  fixed = if should_fix { fixer.fix(text) } else { none }
  if fixed is some(new_text) { snapshot.replace_if_unchanged(path, new_text) }

  findings = if fixed is some(new_text) { fixer.check(new_text) } else { fixer.check(text) }
  status: Status = if findings.has_only_notes() { :clean } else { :departs }
  :examined(report.describe(path.display(), fixed is not none, findings), status)
}

fn run(options: Options) -> u8 {
  claim if not options.fix { file_changes.Snapshot.replace_if_unchanged never called }
  claim never uses files except [files.read, file_changes.Snapshot.replace_if_unchanged]

  var exit_code = Status.clean.exit_code
  for batch in options.paths.chunks(files_per_batch) {
    outcomes = cores.map(batch, file => examine(file.path(), options.fix) catch e { :failed(e) })
    for outcome in outcomes {
      match outcome {
        :examined(text, status) => {
          if not text.is_empty() { io.write_stdout(text) }
          exit_code = max(exit_code, status.exit_code)
        }
        :failed(e) => exit_code = io.report(Status.failed.exit_code, "wsfix: {e}")
      }
    }
  }

  exit_code
}

fn main() -> u8 {
  options = cli.read<Options>("wsfix") catch e { return cli.report(e) }
  run(options) catch e {
    io.report(Status.failed.exit_code, "wsfix: the report was cut short: {e}")
  }
}
