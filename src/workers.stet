// Examines a project's files on all cores, and prints their reports in order.
import cores
import io
import system { FsError }
import tasks
import unix { Process }
import ./board { Board, Tracker }
import ./drafts { Place, TurnTaken }
import ./examine { Outcome }
import ./fixer { Change, Findings }
import ./jobs { Job }
import ./pieces { Reader }
import ./project { Project }
import ./report { Bundle, Printer, Report, Status }
import ./saves { Batch, DraftQueue, Saves, Ticket }
import ./targets { Target }

type Role = examiner | saver

locked port Threads = cores.Crew<Role>

// A saver mostly waits for the disk, which is quickest with many requests at once.
const most_savers = 6

// With this many drafts at once, the disk always has enough to do.
const most_drafts = 1500

data Budget { examiners: Int, threads: Int, drafts: Size }

// Each draft keeps two files open, and each thread up to eight.
fn Budget.of(core_count: Int, job_count: Size, most_open_files: Int) -> Budget {
  spare = max(most_open_files - 16, 0)
  threads = (spare / 16).clamp(1, min(core_count + most_savers, cores.most_threads))
  drafts = (spare / 2 - 4 * (threads + 1)).clamp(1, most_drafts)
  Budget { examiners: min(min(core_count, job_count), threads), threads, drafts }
}

// Fails if the report can't be printed. If it's canceled, it removes its drafts, and the report
// stops short of the first job that wasn't finished.
pub fn run(project: Project, should_fix: Bool) -> Status {
  claim if not should_fix { fix never called }
  claim if not should_fix { do_chores never called }
  claim never uses files except [files.read, fix, do_chores]

  plan = jobs.plan(project.groups)
  most_open_files = if Process.resource_limit(:files) is :ok(limit, _) { limit } else { 256 }
  budget = Budget.of(cores.count(), plan.size, most_open_files)
  with Board = Tracker(plan.size),
      Saves = DraftQueue(budget.drafts),
      Threads = cores.Crew<Role>.new(budget.threads) {
    cores.with_threads(
      Threads,
      () => {
        for _ in 1..budget.examiners { _ = Threads.start(:examiner) }
        do_jobs(project, plan, should_fix)
      },
      role => match role {
        :examiner => do_jobs(project, plan, should_fix)
        :saver => if should_fix { do_chores() }
      },
    )

    (status, lost_output) = Board.outcome()
    if lost_output is some(failure) and failure.reason != :canceled { fail failure }
    status
  }
}

fn do_jobs(project: Project, plan: [Job], should_fix: Bool) {
  var reader = Reader()
  while Board.next_job() is some(at) { do_job(project, plan[at], should_fix, edit reader) }
  if not should_fix { return }

  // The few jobs that are still under way don't have to wait for others' drafts.
  Saves.close()
  do_chores()
}

fn do_job(project: Project, job: Job, should_fix: Bool, edit reader: Reader) {
  var reports = List<Report>(), failures = List<(Size, FsError)>()
  for group in project.groups[job.from..job.to] {
    for target in group.targets() {
      path = project.path_of(group.top, group.folder, target.name)
      ticket = Ticket { job: job.number, position: reports.size }
      (findings, change) = {
        if should_fix {
          fix(path, target, ticket, edit reader, () => Place {
            path,
            folder: if target.name.is_empty() {
              none
            } else {
              project.path_of(group.top, group.folder)
            },
          })
        } else {
          (examine.check(path, target, edit reader), Change.unchanged)
        }
      } catch reason {
        if reason == :canceled { return }
        failures.push((ticket.position, reason))
        reports.push(Report { name: path.display() })
        continue
      }

      if change != :unchanged or findings != Findings {} {
        reports.push(Report { name: path.display(), change, findings })
      }
    }
  }

  draft_count = reports.count(report => report.change != :unchanged)
  Board.finish_job(job.number, Bundle.of(reports, failures), draft_count)
  print_what_is_ready()
}

// Returns the findings that are left, and the change that's on its way to being saved.
fn fix(
  path: Path,
  target: Target,
  ticket: Ticket,
  edit reader: Reader,
  place: fn() -> Place,
) -> (Findings, Change) {
  loop {
    if not tasks.yield_now() { fail FsError.canceled }
    Outcome { findings, draft: possible_draft, change } = examine.fix(
      path,
      target,
      edit reader,
      place,
    ) catch TurnTaken(_) {
      if tasks.sleep(10ms) is not :woke { fail FsError.canceled }
      continue
    }

    draft = take possible_draft else return (findings, change)
    if Saves.add(ticket, draft) and not Threads.start(:saver) { do_chores() }
    while Saves.is_full() and tasks.sleep(1ms) is :woke {}
    return (findings, change)
  }
}

// The buffer through which a saver reads each old file once more.
const saver_piece_size = 32 * 1024

fn do_chores() {
  var reader = Reader(saver_piece_size)
  while Saves.next_chore() is some(chore) {
    match take chore {
      :sync(taken) => {
        var batch = taken
        drafts.sync_together(edit batch.drafts)
        for _ in 1..Saves.end_sync(batch) {
          if not Threads.start(:saver) { break }
        }
      }
      :advance(batch) => advance(batch, edit reader)
    }
  }
}

fn advance(take batch: Batch, edit reader: Reader) {
  var (tickets, advanced) = (take batch.tickets, take batch.drafts)
  drafts.advance(edit advanced, edit reader)

  var published = Batch {}, ends = List<(Ticket, FsError?)>()
  for at, draft in take advanced {
    match draft.stage {
      :published => published.push(tickets[at], draft)
      :saved => ends.push((tickets[at], none))
      :failed(reason) => ends.push((tickets[at], reason))
      :written | :synced => panic("it was advanced")
    }
  }

  Saves.end_advance(published, ends.size)

  // A canceled draft is no error to report, so its job is left unfinished.
  Board.finish_drafts(ends.filter(((_, failure)) => failure != :canceled))
  print_what_is_ready()
}

fn print_what_is_ready() {
  loop {
    bundles = Board.begin_printing()
    if bundles.is_empty() { return }

    var printer = Printer()
    lost_output: io.Error? = {
      for bundle in take bundles { printer.print(bundle) }
      printer.flush()
      none
    } catch e {
      e
    }

    Board.end_printing(printer.status, lost_output)
  }
}
