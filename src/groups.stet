// Shares the jobs out among parallel machines.
import ./matrix { Seconds }

pub type MachineCount = Int where 1 <= it <= 10_000
pub type GroupNumber = Int where it >= 1

// The jobs that one machine runs, by their positions in the plan, and their total time.
pub data Group { jobs: List<Size> = [], seconds: Seconds = 0 }

spec fn Group.adds_up(self, times: [Seconds]) -> Bool {
  (every job in @jobs { job < times.size }) and @seconds == @jobs.sum(job => times.get(job) else 0)
}

// How many times the machines run this job between them.
spec fn runs_of(groups: [Group], job: Size) -> Int { groups.sum(group => group.jobs.count_of(job)) }

// No machine finishes later than another would if that one took over one of its jobs.
spec fn is_balanced(groups: [Group], times: [Seconds]) -> Bool {
  every group in groups {
    every job in group.jobs {
      job < times.size and every other in groups { group.seconds <= other.seconds + times[job] }
    }
  }
}

// Each job runs once, and each group's time is that of its jobs.
spec fn is_share(groups: [Group], times: [Seconds]) -> Bool {
  (every group in groups { group.adds_up(times) }) and every job: Size {
    runs_of(groups, job) == if job < times.size { 1 } else { 0 }
  }
}

pub spec fn is_fair_share(groups: [Group], times: [Seconds]) -> Bool {
  is_share(groups, times) and is_balanced(groups, times)
}

// The group with this number lists the job, and no other does.
pub spec fn is_only_group_of(groups: [Group], job: Size, number: Int) -> Bool {
  1 <= number <= groups.size
    and every index, group in groups { group.jobs.has(job) == (index + 1 == number) }
}

// `homes` has the groups that the first jobs had in an earlier plan. They stay there if they can.
pub fn balance(times: [Seconds], machines: MachineCount, homes: [GroupNumber] = []) -> List<Group> {
  require homes.size <= times.size
  claim result.size == machines and is_fair_share(result, times)
  claim terminates

  is_timed = times.any(time => time > 0)
  weights = times.map(time => if is_timed { time } else { Seconds(1) })
  var groups = place(weights, machines, homes)
  even_out(edit groups, weights)
  if is_timed { groups } else { groups.map(group => Group { jobs: group.jobs }) }
}

// Puts each job whose home is still there into it. Then it takes the others from longest to
// shortest, and gives each to the lightest group.
fn place(times: [Seconds], machines: MachineCount, homes: [GroupNumber]) -> List<Group> {
  claim result.size == machines and is_share(result, times)

  var groups = List.filled(machines, Group {}), homeless = List<Size>()
  for job in 0..times.size {
    invariant groups.size == machines and every group in groups { group.adds_up(times) }
    invariant every any_job: Size {
      runs_of(groups, any_job) + homeless.count_of(any_job) == if any_job < job { 1 } else { 0 }
    }

    if homes.get(job) is some(home) and home <= machines {
      groups[home - 1].add(job, times)
    } else {
      homeless.push(job)
    }
  }

  order = homeless.sorted_by(job => -times[job])
  for at, job in order {
    invariant every any_job: Size {
      runs_of(groups, any_job) + order[at..].count_of(any_job)
        == if any_job < times.size { 1 } else { 0 }
    }

    lightest = find_lightest(groups)
    groups[lightest].add(job, times)
  }

  groups
}

// Moves jobs to the lightest group, for as long as one would finish sooner there.
fn even_out(edit groups: List<Group>, times: [Seconds]) {
  proved require is_share(groups, times)
  claim groups.size == (old groups).size and is_fair_share(groups, times)
  claim if is_balanced(old groups, times) { groups == old groups }

  loop {
    invariant groups.size == (old groups).size and is_share(groups, times)

    // A move brings two groups' times closer, or else takes a job with no time to a quicker group.
    decreases (spread(groups), crowding(groups))

    lightest = find_lightest(groups)
    (slowest, job) = find_move(groups, times, groups[lightest].seconds) else return
    move_job(edit groups, times, job, slowest, lightest)
  }
}

spec fn spread(groups: [Group]) -> Int {
  claim result >= 0

  groups.sum(group => group.seconds * group.seconds)
}

spec fn crowding(groups: [Group]) -> Int {
  claim result >= 0

  groups.sum(group => group.seconds * group.jobs.size)
}

fn move_job(edit groups: List<Group>, times: [Seconds], job: Size, from: Int, to: Int) {
  proved require 0 <= from < groups.size and 0 <= to < groups.size
  proved require groups[from].can_spare(job, times, groups[to].seconds)
  claim if times[job] > 0 {
    spread(groups) < spread(old groups)
  } else {
    spread(groups) == spread(old groups) and crowding(groups) < crowding(old groups)
  }

  groups[from].remove(job, times)
  groups[to].add(job, times)
}

// The first of the groups that have the least time, and then the fewest jobs.
fn find_lightest(groups: [Group]) -> Int {
  claim 0 <= result < groups.size
    and every group in groups { groups[result].seconds <= group.seconds }

  groups.find_min_by(group => (group.seconds, group.jobs.size))
    else panic("there's at least one machine")
}

// The group takes longer than `least` and the job together.
spec fn Group.can_spare(self, job: Size, times: [Seconds], least: Seconds) -> Bool {
  job < times.size and @seconds > least + times[job]
}

// It's a group and a job that it can spare, or else there's no such job.
spec fn is_move_among(
  groups: [Group],
  times: [Seconds],
  least: Seconds,
  found: (Size, Size)?,
) -> Bool {
  match found {
    some((index, job)) => index < groups.size
      and groups[index].jobs.has(job)
      and groups[index].can_spare(job, times, least)
    none => every group in groups {
      every job in group.jobs { not group.can_spare(job, times, least) }
    }
  }
}

// The slowest group that can spare a job, and the longest such job. Ties go to the lowest number.
fn find_move(groups: [Group], times: [Seconds], least: Seconds) -> (Size, Size)? {
  claim is_move_among(groups, times, least, result)

  var best: (Size, Size)? = none
  for index, group in groups {
    if best is some((slowest, _)) and groups[slowest].seconds >= group.seconds { continue }
    movable = group.jobs.filter(job => group.seconds - least > times[job])
    if movable.min_by(job => (-times[job], job)) is some(job) { best = (index, job) }
  }

  best
}

fn Group.add(edit self, job: Size, times: [Seconds]) {
  @jobs.push(job)
  @seconds += times[job]
}

fn Group.remove(edit self, job: Size, times: [Seconds]) {
  _ = @jobs.remove(@jobs.find(job) else panic("the job is in this group"))
  @seconds -= times[job]
}

// By job: the number of the group that runs it, counting from 1.
pub fn numbers(groups: [Group], times: [Seconds]) -> List<Int> {
  proved require is_fair_share(groups, times)
  claim result.size == times.size
  claim every job, number in result { is_only_group_of(groups, job, number) }

  var numbers = List.filled(times.size, 0)
  for index, group in groups {
    invariant numbers.size == times.size and every job, number in numbers {
      if runs_of(groups[..index], Size(job)) > 0 {
        1 <= number <= groups.size and groups[number - 1].jobs.has(Size(job))
      }
    }

    for job in group.jobs { numbers[job] = index + 1 }
  }

  numbers
}
