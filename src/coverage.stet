// A list of jobs, with a running count of how many of them have each pair of choices.
import ./matrix { Choice, Job }

pub type Coverage {
  pub readonly jobs: List<Job>,
  counts: List<List<Int>>,  // by two choices, in either order
  met_counts: List<Int>,    // by choice: how many choices it shares a job with, itself included
}

pub fn Coverage.new(choice_count: Size) -> Coverage {
  zeros = List.filled(choice_count, 0)
  Coverage { jobs: [], counts: List.filled(choice_count, zeros), met_counts: zeros }
}

pub fn Coverage.covers(self, first: Choice, second: Choice) -> Bool { @counts[first][second] > 0 }

pub fn Coverage.met_count(self, choice: Choice) -> Int { @met_counts[choice] }

// How many pairs this job would be the first to cover.
pub fn Coverage.gain(self, job: Job) -> Int {
  var gain = 0
  for at, first in job {
    gain += job[..at].count(second => not @covers(first, second))
  }

  gain
}

// Whether the job at this position has a pair that no other job has.
pub fn Coverage.has_own_pair(self, at: Size) -> Bool {
  job = @jobs[at]
  job.any(first => job.any(second => first != second and @counts[first][second] == 1))
}

pub fn Coverage.add(edit self, take job: Job) {
  for first in job {
    for second in job {
      if @counts[first][second] == 0 { @met_counts[first] += 1 }
      @counts[first][second] += 1
    }
  }

  @jobs.push(job)
}

pub fn Coverage.remove(edit self, at: Size) {
  job = @jobs.remove(at)
  for first in job {
    for second in job {
      @counts[first][second] -= 1
      if @counts[first][second] == 0 { @met_counts[first] -= 1 }
    }
  }
}
