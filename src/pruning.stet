// Drops the jobs that later ones have made needless.
import ./coverage { Coverage }
import ./matrix { Job, Matrix }

// One pass is enough, since dropping a job can only make the others more needed.
pub fn prune(matrix: Matrix, edit coverage: Coverage) {
  for at in reverse 0..coverage.jobs.size {
    if not coverage.has_own_pair(at) and not has_own_requirement(matrix, coverage.jobs, at) {
      coverage.remove(at)
    }
  }
}

// Whether this job meets a requirement that no other job does.
fn has_own_requirement(matrix: Matrix, jobs: [Job], at: Size) -> Bool {
  matrix.requirements.any(requirement => {
    requirement.is_met_by(jobs[at]) and jobs.count(job => requirement.is_met_by(job)) == 1
  })
}
