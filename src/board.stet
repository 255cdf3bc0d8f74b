// What the threads share: the jobs that are left, and the reports that wait for earlier ones.
import io
import ./report { Bundle, Status }

pub port type Tracker {
  job_count: Size,
  begun: Size = 0,
  bundles: Map<Size, Bundle> = Map(),  // by the job's number
  next_to_print: Size = 0,
  is_printing: Bool = false,
  status: Status = :clean,
  lost_output: io.Error? = none,
}

pub locked port Board = Tracker

pub fn Tracker.new(job_count: Size) -> Tracker { Tracker { job_count } }

// Returns the position in the plan of a job that nobody has begun.
pub fn Tracker.next_job(edit self) -> Size? {
  if @begun == @job_count or @lost_output is not none { return none }
  @begun += 1
  @begun - 1
}

pub fn Tracker.finish_job(edit self, number: Size, take bundle: Bundle) {
  @bundles[number] = bundle
}

// Returns the bundles that are next in the report, unless another thread is printing. If there are
// any, the caller has to print them and then call `end_printing`.
pub fn Tracker.begin_printing(edit self) -> List<Bundle> {
  var ready = List<Bundle>()
  if @is_printing or @lost_output is not none { return ready }

  while @bundles.swap_remove(@next_to_print) is some(bundle) {
    ready.push(bundle)
    @next_to_print += 1
  }

  @is_printing = not ready.is_empty()
  ready
}

pub fn Tracker.end_printing(edit self, status: Status, take lost_output: io.Error?) {
  @is_printing = false
  @status = @status.worst(status)
  @lost_output = lost_output
}

// Returns the worst status that was printed, and why the report was cut short if it was.
pub fn Tracker.outcome(self) -> (Status, io.Error?) { (@status, @lost_output) }
