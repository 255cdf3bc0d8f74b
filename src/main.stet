import cli
import io
import sockets
import system
import unix
import ./drafts
import ./project { Project }
import ./report { Status }
import ./rules { Problem }
import ./workers

// Reports the lines that depart from each file's whitespace conventions. A PATH is a file or a
// folder.
data Options {
  paths: Paths,
  fix: Bool,  // rewrite those lines
}

type Paths = List<cli.File> where it.size > 0

Options is cli.Cli { paths as "PATH" }

// A file's contents change only by way of a Draft, whose claims say what it may hold.
claim never uses files except [
  files.read,
  drafts.Draft.begin,
  drafts.Draft.add,
  drafts.Draft.withdraw,
  drafts.Draft.publish,
  system.Disk.sync_yielding,
  unix.FileControl.sync_filesystem,
  io.sync_parent,
]

// A fix that hasn't stopped this long after a signal is killed.
const grace = 5s

// Prints the problem on standard error, and returns the exit code.
fn complain(problem: Problem) -> u8 {
  io.report(Status.failed.exit_code, match problem {
    :io(e) => "wsfix: {e}"
    :malformed(file, flaw) =>
      "wsfix: {file}, line {flaw.line}: expected {system.unquoted_line(flaw.expected)}"
  })
}

fn run(options: Options) -> u8 {
  claim never uses files except [files.read, workers.run]
  claim before workers.run(_, should_fix) { should_fix == options.fix }

  project = Project.of(options.paths.map(named => named.path()))
  var exit_code = Status.clean.exit_code
  for problem in project.problems { exit_code = complain(problem) }
  if not options.fix {
    return max(exit_code, workers.run(project, should_fix: false).exit_code)
  }

  // A signal cancels the workers, which then remove their drafts.
  (status, received) =
    sockets.until_signal([:int, :term, :hup], grace, () => workers.run(project, should_fix: true))
  if received is some(signal) { Signals.exit_with_signal(signal) }
  max(exit_code, status.exit_code)
}

fn main() -> u8 {
  options = cli.read<Options>("wsfix") catch e { return cli.report(e) }
  run(options) catch e {
    io.report(Status.failed.exit_code, "wsfix: the report was cut short: {e}")
  }
}
