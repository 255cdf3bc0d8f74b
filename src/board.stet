// What the threads share: the jobs that are left, and the reports that wait for earlier ones.
import io
import system { FsError }
import ./report { Bundle, Status }
import ./saves { Ticket }

// A job's reports can be printed once it has been examined, and all its drafts have been saved.
data Progress { bundle: Bundle? = none, unsaved: Int = 0, failures: List<(Size, FsError)> = [] }

pub port type Tracker {
  job_count: Size,
  begun: Size = 0,
  progress: Map<Size, Progress> = Map(),  // by the job's number
  next_to_print: Size = 0,
  is_printing: Bool = false,
  status: Status = :clean,
  lost_output: io.Error? = none,
}

pub locked port Board = Tracker

pub fn Tracker.new(job_count: Size) -> Tracker { Tracker { job_count } }

// Returns the position in the plan of a job that nobody has begun.
pub fn Tracker.next_job(edit self) -> Size? {
  if @begun == @job_count or @lost_output is not none { return none }
  @begun += 1
  @begun - 1
}

// The job's drafts may end before this or after it.
pub fn Tracker.finish_job(edit self, number: Size, take bundle: Bundle, draft_count: Size) {
  edit progress = @progress.get_or_insert(number, Progress {})
  progress.bundle = bundle
  progress.unsaved += draft_count
}

// Records why each of these drafts wasn't saved, if it wasn't.
pub fn Tracker.finish_drafts(edit self, ends: [(Ticket, FsError?)]) {
  for (ticket, failure) in ends {
    edit progress = @progress.get_or_insert(ticket.job, Progress {})
    progress.unsaved -= 1
    if failure is some(reason) { progress.failures.push((ticket.position, reason)) }
  }
}

// Returns the bundles that are next in the report, unless another thread is printing. If there are
// any, the caller has to print them and then call `end_printing`.
pub fn Tracker.begin_printing(edit self) -> List<Bundle> {
  var ready = List<Bundle>()
  if @is_printing or @lost_output is not none { return ready }

  while @progress.get(@next_to_print) is some(next)
      and next.bundle is not none
      and next.unsaved == 0 {
    Progress { bundle: possible_bundle, failures, .. } =
      @progress.swap_remove(@next_to_print) else panic("it was found")
    var bundle = take possible_bundle else panic("it was found")
    bundle.failures.append(failures)
    ready.push(bundle)
    @next_to_print += 1
  }

  @is_printing = not ready.is_empty()
  ready
}

pub fn Tracker.end_printing(edit self, status: Status, take lost_output: io.Error?) {
  @is_printing = false
  @status = @status.worst(status)
  @lost_output = lost_output
}

// Returns the worst status that was printed, and why the report was cut short if it was.
pub fn Tracker.outcome(self) -> (Status, io.Error?) { (@status, @lost_output) }
