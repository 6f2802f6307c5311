type FewMachines = Int where 1 <= it <= 6

test "a long job gets a machine to itself" {
  expect balance([10, 20, 60, 30], 2)
    == [Group { jobs: [2], seconds: 60 }, Group { jobs: [3, 1, 0], seconds: 60 }]
}

test "jobs with no times are shared out by number" {
  expect balance([0, 0, 0, 0, 0], 3).map(group => group.jobs.size) == [2, 2, 1]
}

test "spare machines get empty groups" {
  expect balance([5], 3) == [Group { jobs: [0], seconds: 5 }, Group {}, Group {}]
}

test "each job runs once, and wouldn't finish sooner elsewhere" (
  lengths: List<u32>,
  machines: FewMachines,
) {
  times = lengths.map(length => Seconds(length))
  groups = balance(times, machines)
  expect groups.size == machines
  expect groups.flat_map(group => group.jobs).sorted() == List.filled_by(times.size, at => Size(at))
  for group in groups {
    expect group.seconds == group.jobs.sum(job => i128(times[job]))
    for job in group.jobs {
      expect groups.all(other => group.seconds <= other.seconds + times[job])
    }
  }
}
