// Drops the jobs that later ones have made needless.
import ./coverage { Coverage, count_with, is_alone_with_a_pair }
import ./matrix { Choice, Job, Matrix }

// The job is the only one of the jobs that has some pair, or that meets some requirement.
pub spec fn is_needed(matrix: Matrix, jobs: [Job], job: Job) -> Bool {
  is_alone_with_a_pair(jobs, job) or is_alone_with_a_requirement(matrix, jobs, job)
}

spec fn is_alone_with_a_requirement(matrix: Matrix, jobs: [Job], job: Job) -> Bool {
  any requirement in matrix.requirements {
    (every choice in requirement.choices { job.has(choice) }) and requirement.count_in(jobs) == 1
  }
}

// `kept` has only jobs from `all`, and still has each of their pairs and requirements.
pub spec fn loses_nothing(matrix: Matrix, all: [Job], kept: [Job]) -> Bool {
  (every job in kept { all.has(job) })
    and keeps_pairs(all, kept)
    and every requirement in matrix.requirements {
      if requirement.count_in(all) > 0 { requirement.count_in(kept) > 0 }
    }
}

spec fn keeps_pairs(all: [Job], kept: [Job]) -> Bool {
  every first: Choice {
    every second: Choice {
      if first != second and count_with(all, first, second) > 0 {
        count_with(kept, first, second) > 0
      }
    }
  }
}

// One pass is enough, since dropping a job can only make the others more needed.
pub fn prune(matrix: Matrix, edit coverage: Coverage) {
  claim loses_nothing(matrix, old coverage.jobs, coverage.jobs)
  claim every job in coverage.jobs { is_needed(matrix, coverage.jobs, job) }

  for at in reverse 0..coverage.jobs.size {
    invariant every later in at..coverage.jobs.size {
      is_needed(matrix, coverage.jobs, coverage.jobs[later])
    }

    if not coverage.has_own_pair(at) and not has_own_requirement(matrix, coverage.jobs, at) {
      coverage.remove(at)
    }
  }
}

// Whether this job meets a requirement that no other job does.
fn has_own_requirement(matrix: Matrix, jobs: [Job], at: Size) -> Bool {
  proved require at < jobs.size
  claim result == is_alone_with_a_requirement(matrix, jobs, jobs[at])

  matrix.requirements.any(requirement => {
    requirement.is_met_by(jobs[at]) and jobs.count(job => requirement.is_met_by(job)) == 1
  })
}
