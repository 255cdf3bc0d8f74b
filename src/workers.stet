// Examines a project's files on all cores, and prints their reports in order.
import cores
import io
import system { Disk, FsError, OpenFile }
import tasks
import ./board { Board, Tracker }
import ./drafts { TurnTaken }
import ./examine
import ./fixer { Findings }
import ./jobs { Job }
import ./pieces { Reader }
import ./project { Project }
import ./report { Bundle, Printer, Report, Status }
import ./targets { Group, Target }

// Fails if the report can't be printed.
pub fn run(project: Project, should_fix: Bool) -> Status {
  claim if not should_fix { fix never called }
  claim never uses files except [files.read, open_to_read, fix]

  plan = jobs.plan(project.groups)
  with Board = Tracker(plan.size) {
    cores.each(max(min(cores.count(), plan.size), 1), _ => {
      var reader = Reader()
      while Board.next_job() is some(at) { do_job(project, plan[at], should_fix, edit reader) }
    })

    (status, lost_output) = Board.outcome()
    if lost_output is some(failure) { fail failure }
    status
  }
}

fn do_job(project: Project, job: Job, should_fix: Bool, edit reader: Reader) {
  var reports = List<Report>(), failures = List<(Size, FsError)>()
  for group in project.groups[job.from..job.to] {
    var folder: OpenFile? = none
    for target in group.targets() {
      (findings, was_fixed) = {
        if should_fix {
          fix(project, group, target, edit folder, edit reader)
        } else {
          file = open(project, group, target, edit folder)
          (examine.check(file.id(), target, edit reader), false)
        }
      } catch reason {
        failures.push((reports.size, reason))
        reports.push(Report {
          name: project.path_of(group.top, group.folder, target.name).display(),
        })

        continue
      }

      if was_fixed or findings != Findings {} {
        name = project.path_of(group.top, group.folder, target.name).display()
        reports.push(Report { name, was_fixed, findings })
      }
    }
  }

  Board.finish_job(job.number, Bundle.of(reports, failures))
  print_what_is_ready()
}

// Opens a file to read it. Its group's folder is opened only once, and kept in `folder`.
fn open(project: Project, group: Group, target: Target, edit folder: OpenFile?) -> OpenFile {
  if folder is some(parent) {
    return open_to_read(parent.below(system.raw_name_bytes(target.name)))
  }

  opened = open_to_read(:path(project.path_of(group.top, group.folder)))
  if target.name.is_empty() { return opened }

  folder = opened
  open(project, group, target, edit folder)
}

fn open_to_read(at: system.At) -> OpenFile {
  match take Disk.open(at, :read, :default) {
    :ok(file) => file
    :failed(reason) => fail reason
  }
}

fn fix(
  project: Project,
  group: Group,
  target: Target,
  edit folder: OpenFile?,
  edit reader: Reader,
) -> (Findings, Bool) {
  loop {
    file = open(project, group, target, edit folder)
    (findings, possible_draft) = examine.fix(
      file.id(),
      target,
      edit reader,
      () => project.path_of(group.top, group.folder, target.name),
    ) catch TurnTaken(_) {
      _ = tasks.sleep(10ms)
      continue
    }

    draft = take possible_draft else return (findings, false)
    draft.save(edit reader)
    return (findings, true)
  }
}

fn print_what_is_ready() {
  loop {
    bundles = Board.begin_printing()
    if bundles.is_empty() { return }

    var printer = Printer()
    lost_output: io.Error? = {
      for bundle in take bundles { printer.print(bundle) }
      printer.flush()
      none
    } catch e {
      e
    }

    Board.end_printing(printer.status, lost_output)
  }
}
