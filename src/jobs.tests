import ./dictated { Settings }
import ./targets { Target }

fn group_of(size: Size) -> Group {
  var group = Group(0, "")
  group.push(Target { name: "a", size, settings: Settings {} })
  group
}

expect plan([0, 0, 2 << 20, 9 << 20, 50 << 20, 0].map(size => group_of(size))).map(job => job.from)
  == [4, 3, 0, 5]

test "in the order of their numbers, the jobs take each group once" (sizes: List<u16>) {
  jobs = plan(sizes.map(size => group_of(Int(size) << 8))).sorted_by(job => job.number)
  var next = 0
  for number, job in jobs {
    expect job.number == number and job.from == next and job.to > next
    next = job.to
  }

  expect next == sizes.size
}
