// Shares the jobs out among parallel machines.
import ./matrix { Seconds }

pub type MachineCount = Int where 1 <= it <= 10_000
pub type GroupNumber = Int where it >= 1

// The jobs that one machine runs, by their positions in the plan, and their total time.
pub data Group { jobs: List<Size> = [], seconds: Seconds = 0 }

spec fn Group.adds_up(self, times: [Seconds]) -> Bool {
  (every job in @jobs { job < times.size }) and @seconds == @jobs.sum(job => times.get(job) else 0)
}

// How many times the machines run this job between them.
spec fn runs_of(groups: [Group], job: Size) -> Int { groups.sum(group => group.jobs.count_of(job)) }

// No machine finishes later than another would if that one took over one of its jobs.
spec fn is_balanced(groups: [Group], times: [Seconds]) -> Bool {
  every group in groups {
    every job in group.jobs {
      job < times.size and every other in groups { group.seconds <= other.seconds + times[job] }
    }
  }
}

// Each job runs once, each group's time is that of its jobs, and the groups are balanced.
pub spec fn is_fair_share(groups: [Group], times: [Seconds]) -> Bool {
  (every group in groups { group.adds_up(times) })
    and (every job: Size {
      runs_of(groups, job) == if job < times.size { 1 } else { 0 }
    })
    and is_balanced(groups, times)
}

// The group with this number lists the job, and no other does.
pub spec fn is_only_group_of(groups: [Group], job: Size, number: Int) -> Bool {
  1 <= number <= groups.size
    and every index, group in groups { group.jobs.has(job) == (index + 1 == number) }
}

// `homes` has the groups that the first jobs had in an earlier plan. They stay there if they can.
pub fn balance(times: [Seconds], machines: MachineCount, homes: [GroupNumber] = []) -> List<Group> {
  require homes.size <= times.size
  claim result.size == machines and is_fair_share(result, times)

  is_timed = times.any(time => time > 0)
  weights = times.map(time => if is_timed { time } else { Seconds(1) })
  var groups = place(weights, machines, homes)
  even_out(edit groups, weights)
  if is_timed { groups } else { groups.map(group => Group { jobs: group.jobs }) }
}

// Puts each job whose home is still there into it. Then it takes the others from longest to
// shortest, and gives each to the lightest group.
fn place(times: [Seconds], machines: MachineCount, homes: [GroupNumber]) -> List<Group> {
  var groups = List.filled(machines, Group {}), homeless = List<Size>()
  for job in 0..times.size {
    if homes.get(job) is some(home) and home <= machines {
      groups[home - 1].add(job, times)
    } else {
      homeless.push(job)
    }
  }

  for job in homeless.sorted_by(job => -times[job]) {
    lightest = find_lightest(groups)
    groups[lightest].add(job, times)
  }

  groups
}

// Moves jobs to the lightest group, for as long as one would finish sooner there.
fn even_out(edit groups: List<Group>, times: [Seconds]) {
  loop {
    lightest = find_lightest(groups)
    (slowest, job) = find_move(groups, times, groups[lightest].seconds) else return
    groups[slowest].remove(job, times)
    groups[lightest].add(job, times)
  }
}

// The first of the groups that have the least time, and then the fewest jobs.
fn find_lightest(groups: [Group]) -> Int {
  groups.find_min_by(group => (group.seconds, group.jobs.size))
    else panic("there's at least one machine")
}

// A job may move if its group takes longer than `least` and the job together. This finds the
// slowest group that has such a job, and the longest of them there. Ties go to the lowest number.
fn find_move(groups: [Group], times: [Seconds], least: Seconds) -> (Size, Size)? {
  var best: (Size, Size)? = none
  for index, group in groups {
    if best is some((slowest, _)) and groups[slowest].seconds >= group.seconds { continue }
    movable = group.jobs.filter(job => group.seconds - least > times[job])
    if movable.min_by(job => (-times[job], job)) is some(job) { best = (index, job) }
  }

  best
}

fn Group.add(edit self, job: Size, times: [Seconds]) {
  @jobs.push(job)
  @seconds += times[job]
}

fn Group.remove(edit self, job: Size, times: [Seconds]) {
  _ = @jobs.remove(@jobs.find(job) else panic("the job is in this group"))
  @seconds -= times[job]
}

// By job: the number of the group that runs it, counting from 1.
pub fn numbers(groups: [Group], times: [Seconds]) -> List<Int> {
  proved require is_fair_share(groups, times)
  claim result.size == times.size
  claim every job, number in result { is_only_group_of(groups, job, number) }

  var numbers = List.filled(times.size, 0)
  for index, group in groups {
    invariant numbers.size == times.size and every job, number in numbers {
      if runs_of(groups[..index], Size(job)) > 0 {
        1 <= number <= groups.size and groups[number - 1].jobs.has(Size(job))
      }
    }

    for job in group.jobs { numbers[job] = index + 1 }
  }

  numbers
}
