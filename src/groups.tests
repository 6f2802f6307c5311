import ./samples { FewMachines, ShortTime }

fn numbers_for(times: [Seconds], machines: MachineCount, homes: [GroupNumber]) -> List<Int> {
  numbers(balance(times, machines, homes), times)
}

// A slow model of how jobs are grouped. Those with no group go, longest first, to the lightest: the
// one with the least time, and then the fewest jobs. Then, while some group takes longer than the
// lightest would with one of its jobs, the slowest such group gives up its longest such job. Other
// ties go to the lowest number. `seats` has each job's group, or 0 if it has none yet.
data Model { times: List<Int>, seats: List<Int>, machines: Int }

fn Model.groups(self) -> List<Int> { List.filled_by(@machines, index => index + 1) }

fn Model.longest_first(self, group: Int) -> List<Int> {
  List
    .filled_by(@seats.size, job => job)
    .filter(job => @seats[job] == group)
    .sorted_by(job => (-@times[job], job))
}

fn Model.time(self, group: Int) -> Int { @longest_first(group).sum(job => @times[job]) }

fn Model.lightest(self) -> Int {
  @groups().sorted_by(group => (@time(group), @longest_first(group).size, group))[0]
}

fn Model.next_to_move(self) -> Int? {
  for group in @groups().sorted_by(group => (-@time(group), group)) {
    for job in @longest_first(group) {
      if @time(group) > @time(@lightest()) + @times[job] { return job }
    }
  }

  none
}

test "a long job gets a machine to itself" {
  expect balance([10, 20, 60, 30], 2)
    == [Group { jobs: [2], seconds: 60 }, Group { jobs: [3, 1, 0], seconds: 60 }]
}

test "jobs with no times are shared out by number" {
  expect balance([0, 0, 0, 0, 0], 3).map(group => group.jobs.size) == [2, 2, 1]
}

test "spare machines get empty groups" {
  expect balance([5], 3) == [Group { jobs: [0], seconds: 5 }, Group {}, Group {}]
}

test "each job runs once, and wouldn't finish sooner elsewhere" (
  lengths: List<u32>,
  machines: FewMachines,
) {
  times = lengths.map(length => Seconds(length))
  groups = balance(times, machines)
  expect groups.size == machines
  expect groups.flat_map(group => group.jobs).sorted() == List.filled_by(times.size, at => Size(at))
  for group in groups {
    expect group.seconds == group.jobs.sum(job => i128(times[job]))
    for job in group.jobs {
      expect groups.all(other => group.seconds <= other.seconds + times[job])
    }
  }
}

test "jobs stay in groups that are balanced, though a fresh share would differ" {
  expect numbers_for([10, 20, 60, 30], 2, [1, 1, 2, 1]) == [1, 1, 2, 1]
}

test "new jobs, and those whose machine is gone, go to the lightest group, longest first" {
  expect numbers_for([10, 20, 15, 30], 2, [1, 2, 3]) == [1, 2, 2, 1]
}

test "the longest job that would finish sooner moves to a new machine" {
  expect numbers_for([10, 20, 30], 2, [1, 1, 1]) == [1, 1, 2]
}

test "jobs count as a second each only if none has a time" {
  expect numbers_for([0, 0, 0, 0], 2, [1, 1, 1, 1]) == [2, 2, 1, 1]
  expect numbers_for([0, 0, 0, 9], 2, [1, 1, 1, 1]) == [2, 2, 2, 1]
}

test "kept and new jobs get the groups that a slow model gives" (
  kept: List<(ShortTime, FewMachines)>,
  added: List<ShortTime>,
  machines: FewMachines,
  is_timed: Bool,
) {
  times = (kept.map(job => job.0) + added).map(time => if is_timed { Int(time) } else { 0 })
  var model = Model {
    times: if times.sum() == 0 { times.map(_ => 1) } else { times },
    seats: kept.map(((_, home)) => if home > machines { 0 } else { Int(home) }) + added.map(_ => 0),
    machines,
  }

  for job in model.longest_first(0) { model.seats[job] = model.lightest() }
  while model.next_to_move() is some(job) { model.seats[job] = model.lightest() }
  homes = kept.map(job => GroupNumber(job.1))
  expect numbers_for(times.map(time => Seconds(time)), machines, homes) == model.seats
}
