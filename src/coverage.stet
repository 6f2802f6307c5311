// A list of jobs, with a running count of how many of them have each pair of choices.
import ./matrix { Choice, Job, has_no_repeats }

pub type Coverage {
  pub readonly jobs: List<Job>,
  counts: List<List<Int>>,  // by two choices, in either order
  met_counts: List<Int>,    // by choice: how many choices it shares a job with, itself included
}
  claim every row in @counts { row.size == @counts.size }
  claim every job in @jobs { has_no_repeats(job) }
  claim every first in 0..@counts.size {
    every second in 0..@counts.size { @counts[first][second] == count_with(@jobs, first, second) }
  }

// How many of the jobs have both choices.
pub spec fn count_with(jobs: [Job], first: Choice, second: Choice) -> Int {
  jobs.count(job => job.has(first) and job.has(second))
}

// The job has two choices that only one of the jobs has together.
pub spec fn is_alone_with_a_pair(jobs: [Job], job: [Choice]) -> Bool {
  any first in job {
    any second in job { first != second and count_with(jobs, first, second) == 1 }
  }
}

pub fn Coverage.new(choice_count: Size) -> Coverage {
  claim result.jobs.is_empty()

  zeros = List.filled(choice_count, 0)
  Coverage { jobs: [], counts: List.filled(choice_count, zeros), met_counts: zeros }
}

pub fn Coverage.covers(self, first: Choice, second: Choice) -> Bool {
  claim result == (count_with(@jobs, first, second) > 0)

  @counts[first][second] > 0
}

pub fn Coverage.met_count(self, choice: Choice) -> Int { @met_counts[choice] }

// How many pairs this job would be the first to cover.
pub fn Coverage.gain(self, job: Job) -> Int {
  var gain = 0
  for at, first in job {
    gain += job[..at].count(second => not @covers(first, second))
  }

  gain
}

// Whether the job at this position has a pair that no other job has.
pub fn Coverage.has_own_pair(self, at: Size) -> Bool {
  claim at < @jobs.size and result == is_alone_with_a_pair(@jobs, @jobs[at])

  job = @jobs[at]
  job.any(first => job.any(second => first != second and @counts[first][second] == 1))
}

pub fn Coverage.add(edit self, take job: Job) {
  proved require has_no_repeats(job)
  claim @jobs == old @jobs + [old job]

  tally(edit @counts, edit @met_counts, job, 1)
  @jobs.push(job)
}

pub fn Coverage.remove(edit self, at: Size) {
  claim at < (old @jobs).size and @jobs == (old @jobs).without(at)

  job = @jobs.remove(at)
  tally(edit @counts, edit @met_counts, job, -1)
}

// Adds `change` to the count of each pair in the job.
fn tally(edit counts: List<List<Int>>, edit met_counts: List<Int>, job: Job, change: Int) {
  proved require has_no_repeats(job) and every row in counts { row.size == counts.size }
  claim counts.size == (old counts).size and every row in counts { row.size == counts.size }
  claim every first in 0..counts.size {
    is_raised(counts[first], (old counts)[first], job, if job.has(first) { change } else { 0 })
  }

  for at, first in job {
    invariant every each_one in 0..counts.size {
      is_raised(
        counts[each_one],
        (old counts)[each_one],
        job,
        if job[..at].has(each_one) { change } else { 0 },
      )
    }

    met_counts[first] += tally_row(edit counts[first], job, change)
  }
}

// Returns the change in the number of counts that aren't zero.
fn tally_row(edit row: List<Int>, job: Job, change: Int) -> Int {
  proved require has_no_repeats(job)
  claim is_raised(row, old row, job, change)

  var newly_met = 0
  for second in job {
    if row[second] == 0 { newly_met += 1 }
    row[second] += change
    if row[second] == 0 { newly_met -= 1 }
  }

  newly_met
}

spec fn is_raised(row: [Int], before: [Int], choices: [Choice], change: Int) -> Bool {
  row.size == before.size and every choice in 0..row.size {
    row[choice] == before[choice] + if choices.has(choice) { change } else { 0 }
  }
}
