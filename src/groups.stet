// Shares the jobs out among parallel machines.
import ./matrix { Seconds }

pub type MachineCount = Int where 1 <= it <= 10_000

// The jobs that one machine runs, by their positions in the plan, and their total time.
pub data Group { jobs: List<Size> = [], seconds: Seconds = 0 }

spec fn Group.adds_up(self, times: [Seconds]) -> Bool {
  (every job in @jobs { job < times.size }) and @seconds == @jobs.sum(job => times.get(job) else 0)
}

// How many times the machines run this job between them.
spec fn runs_of(groups: [Group], job: Size) -> Int { groups.sum(group => group.jobs.count_of(job)) }

// No machine finishes later than another would if that one took over one of its jobs.
spec fn is_balanced(groups: [Group], times: [Seconds]) -> Bool {
  every group in groups {
    every job in group.jobs {
      job < times.size and every other in groups { group.seconds <= other.seconds + times[job] }
    }
  }
}

// Each job runs once, each group's time is that of its jobs, and the groups are balanced.
pub spec fn is_fair_share(groups: [Group], times: [Seconds]) -> Bool {
  (every group in groups { group.adds_up(times) })
    and (every job: Size {
      runs_of(groups, job) == if job < times.size { 1 } else { 0 }
    })
    and is_balanced(groups, times)
}

// The group with this number lists the job, and no other does.
pub spec fn is_only_group_of(groups: [Group], job: Size, number: Int) -> Bool {
  1 <= number <= groups.size
    and every index, group in groups { group.jobs.has(job) == (index + 1 == number) }
}

// Takes the jobs from longest to shortest, and gives each to the machine that has the least work.
// Of those that have as little, it picks the one with the fewest jobs, as times may all be zero.
pub fn balance(times: [Seconds], machines: MachineCount) -> List<Group> {
  claim result.size == machines and is_fair_share(result, times)

  var groups = List.filled(machines, Group {})
  order = longest_first(times)
  for at, job in order {
    invariant groups.size == machines and every group in groups { group.adds_up(times) }
    invariant every any_job: Size { runs_of(groups, any_job) == order[..at].count_of(any_job) }
    invariant is_balanced(groups, times)
    invariant every group in groups {
      every placed in group.jobs {
        every later in order[at..] { times[later] <= times[placed] }
      }
    }

    lightest = groups.find_min_by(group => (group.seconds, group.jobs.size))
      else panic("there's at least one machine")
    prove every group in groups { groups[lightest].seconds <= group.seconds }
    groups[lightest].jobs.push(job)
    groups[lightest].seconds += times[job]
  }

  groups
}

// By job: the number of the group that runs it, counting from 1.
pub fn numbers(groups: [Group], times: [Seconds]) -> List<Int> {
  proved require is_fair_share(groups, times)
  claim result.size == times.size
  claim every job, number in result { is_only_group_of(groups, job, number) }

  var numbers = List.filled(times.size, 0)
  for index, group in groups {
    invariant numbers.size == times.size and every job, number in numbers {
      if runs_of(groups[..index], Size(job)) > 0 {
        1 <= number <= groups.size and groups[number - 1].jobs.has(Size(job))
      }
    }

    for job in group.jobs { numbers[job] = index + 1 }
  }

  numbers
}

fn longest_first(times: [Seconds]) -> List<Size> {
  claim every job: Size {
    result.count_of(job) == if job < times.size { 1 } else { 0 }
  }

  claim every job in result { job < times.size }
  claim every later in 0..result.size {
    every earlier in 0..later { times[result[later]] <= times[result[earlier]] }
  }

  var jobs = List<Size>()
  for job in 0..times.size { jobs.push(job) }

  jobs.sorted_by(job => -times[job])
}
