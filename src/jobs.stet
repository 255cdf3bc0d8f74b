// Divides the files into jobs, which the cores take one at a time.
import ./targets { Group }

// The groups `from..to`. Jobs are numbered in the order of the report.
pub data Job { number: Size, from: Size, to: Size, weight: Int }

// A job ends once it has this weight.
const job_weight = 1 << 20

// A job of this weight would leave the other cores idle if it came last.
const heavy_weight = 8 << 20

// Returns the jobs in the order to begin them: the heavy ones, from the heaviest down, and then the
// rest in the order of the report.
pub fn plan(groups: [Group]) -> List<Job> {
  var jobs = List<Job>()
  for at, group in groups {
    if edit jobs.last() is some(job) and job.weight < job_weight {
      job.to = at + 1
      job.weight += group.weight
    } else {
      jobs.push(Job { number: jobs.size, from: at, to: at + 1, weight: group.weight })
    }
  }

  jobs.sort_by_int(job => if job.weight >= heavy_weight { -job.weight } else { 0 })
  jobs
}
