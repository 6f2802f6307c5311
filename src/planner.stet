// Chooses the jobs. Any old jobs come first. Then each requirement that isn't met yet starts a job,
// and so does each pair that isn't covered yet. A job's other axes are filled greedily, with the
// choices that cover the most new pairs.
import random { Rng }
import ./coverage { Coverage, count_with }
import ./keeping { Fit, History, OldJob, OldPlan }
import ./matrix { Choice, Job, Matrix, Pair }
import ./pruning
import ./search { Draft, Outcome }

// How many candidates are built for each job. More give shorter plans, with quickly falling
// returns.
const candidate_count = 20

pub data Plan {
  jobs: List<Job>,
  abandoned: Set<Pair>,  // The search gave up on these, though a later job may have covered them.
  max_backtracks: Size,  // the limit that each search had
  history: History,
}

// What the report relies on.
pub spec fn Plan.is_for(self, matrix: Matrix) -> Bool {
  are_allowed(matrix, @jobs)
    and (matrix.axes.size < 2 or not @jobs.is_empty())
    and covers_free_pairs(matrix, @jobs)
    and are_too_hard(matrix, @abandoned, @max_backtracks)
    and (every requirement in matrix.requirements { requirement.count_in(@jobs) > 0 })
    and (every job in @jobs { pruning.is_needed(matrix, @jobs, job) })
    and are_settled(matrix, @jobs, @abandoned)
    and @history.is_of(matrix, @jobs)
}

pub type Refusal =
  | no_job_possible
  | no_job_found
  | required_job_impossible(line: Int, culprits: List<Choice>)
  | required_job_not_found(line: Int)

spec fn are_allowed(matrix: Matrix, jobs: [Job]) -> Bool {
  every job in jobs { matrix.allows(job) }
}

spec fn covers_free_pairs(matrix: Matrix, jobs: [Job]) -> Bool {
  every pair: Pair {
    if matrix.is_free_pair(pair) { count_with(jobs, pair.first, pair.second) > 0 }
  }
}

spec fn are_too_hard(matrix: Matrix, pairs: Set<Pair>, max_backtracks: Size) -> Bool {
  every pair in pairs {
    search.is_too_hard(matrix, [pair.first, pair.second], max_backtracks)
  }
}

// The pair is covered, or its search gave up, or no job could have it.
spec fn is_settled(matrix: Matrix, jobs: [Job], abandoned: Set<Pair>, pair: Pair) -> Bool {
  count_with(jobs, pair.first, pair.second) > 0
    or abandoned.has(pair)
    or not matrix.has_room_for(pair)
}

spec fn are_settled(matrix: Matrix, jobs: [Job], abandoned: Set<Pair>) -> Bool {
  every pair: Pair {
    if matrix.permits(pair) { is_settled(matrix, jobs, abandoned, pair) }
  }
}

// The requirement on this line has these choices, and no job can have them all.
spec fn is_to_blame(matrix: Matrix, line: Int, culprits: [Choice]) -> Bool {
  (any requirement in matrix.requirements {
    requirement.line == line and every choice in culprits { requirement.choices.has(choice) }
  })
    and every job: Job {
      if matrix.allows(job) {
        any choice in culprits { not job.has(choice) }
      }
    }
}

spec fn is_too_hard_to_meet(matrix: Matrix, line: Int, max_backtracks: Size) -> Bool {
  any requirement in matrix.requirements {
    requirement.line == line and search.is_too_hard(matrix, requirement.choices, max_backtracks)
  }
}

// The same arguments always give the same plan. `max_backtracks` limits each search for one job.
pub fn plan(matrix: Matrix, max_backtracks: Size, old_plan: OldPlan = OldPlan.new()) -> Plan {
  claim if succeeds and matrix.axes.size >= 2 { not result.jobs.is_empty() }
  claim if succeeds { covers_free_pairs(matrix, result.jobs) }
  claim if succeeds {
    every job in result.jobs { matrix.allows(job) }
  }

  claim if succeeds {
    every requirement in matrix.requirements { requirement.count_in(result.jobs) > 0 }
  }

  claim if succeeds { are_settled(matrix, result.jobs, result.abandoned) }

  claim if succeeds {
    every job in result.jobs { pruning.is_needed(matrix, result.jobs, job) }
  }

  claim if succeeds {
    identical(result.history.old_plan, old_plan) and result.history.is_of(matrix, result.jobs)
  }

  claim terminates

  // A refusal that says "impossible" is right.
  claim if fails Refusal.no_job_possible {
    every job: Job { not matrix.allows(job) }
  }

  claim if fails Refusal.required_job_impossible(line, culprits) {
    is_to_blame(matrix, line, culprits)
  }

  // It gives up on a pair, a first job or a required job only when the limit has been used up.
  claim if succeeds {
    result.max_backtracks == max_backtracks
      and are_too_hard(matrix, result.abandoned, max_backtracks)
  }

  claim if fails Refusal.no_job_found { search.is_too_hard(matrix, [], max_backtracks) }
  claim if fails Refusal.required_job_not_found(line) {
    is_too_hard_to_meet(matrix, line, max_backtracks)
  }

  var coverage = Coverage.new(matrix.values.size), rng = random.new(1)
  fits = add_old_jobs(matrix, old_plan.jobs, edit coverage, max_backtracks, edit rng)
  add_required_jobs(matrix, edit coverage, max_backtracks, edit rng)

  // Without this, a matrix that has no job would be searched again for each of its pairs.
  spare: Job = coverage.jobs.first()
    else match find_job(matrix, coverage, [], max_backtracks, edit rng) {
      :found(job) => job
      :impossible(_) => fail Refusal.no_job_possible
      :gave_up => fail Refusal.no_job_found
    }

  abandoned = cover_pairs(matrix, edit coverage, max_backtracks, edit rng)

  // Every later search may have given up. If the spare adds no pair, it's pruned.
  coverage.add(spare)
  spec added = coverage.jobs[coverage.jobs.size - 1]
  cover_by_swapping(matrix, edit coverage, abandoned)
  prove if matrix.axes.size >= 2 { count_with(coverage.jobs, added[0], added[1]) > 0 }
  spec all = coverage.jobs
  pruning.prune(matrix, edit coverage)
  prove covers_free_pairs(matrix, coverage.jobs) by {
    pruning_keeps_free_pairs(matrix, all, coverage.jobs)
  }

  history = History.new(old_plan, fits, coverage.jobs)
  Plan { jobs: coverage.jobs, abandoned, max_backtracks, history }
}

proof fn pruning_keeps_free_pairs(matrix: Matrix, all: [Job], kept: [Job]) {
  require covers_free_pairs(matrix, all), pruning.loses_nothing(matrix, all, kept)
  claim covers_free_pairs(matrix, kept)
}

fn add_old_jobs(
  matrix: Matrix,
  old_jobs: [OldJob],
  edit coverage: Coverage,
  max_backtracks: Size,
  edit rng: Rng,
) -> List<Fit> {
  proved require are_allowed(matrix, coverage.jobs)
  claim are_allowed(matrix, coverage.jobs) and keeping.are_right(matrix, old_jobs, result)

  var fits = List<Fit>()
  for old_job in old_jobs {
    fit = fill_in(matrix, coverage, old_job, max_backtracks, edit rng)
    if fit is :filled(job) { coverage.add(job) }
    fits.push(fit)
  }

  fits
}

fn fill_in(
  matrix: Matrix,
  coverage: Coverage,
  old_job: OldJob,
  max_backtracks: Size,
  edit rng: Rng,
) -> Fit {
  claim result.is_right(matrix, old_job)
  claim if result is :filled(job) { matrix.allows(job) }

  wanted = old_job.choices_in(matrix) else return :unfit(:choice_gone)
  match find_best_job(matrix, coverage, wanted, max_backtracks, edit rng) {
    :found(job) => :filled(job)
    :impossible(_) => :unfit(:ruled_out)
    :gave_up => :unfit(:gave_up)
  }
}

fn add_required_jobs(matrix: Matrix, edit coverage: Coverage, max_backtracks: Size, edit rng: Rng) {
  proved require are_allowed(matrix, coverage.jobs)
  claim are_allowed(matrix, coverage.jobs)
  claim if succeeds {
    every requirement in matrix.requirements { requirement.count_in(coverage.jobs) > 0 }
  }

  claim if fails Refusal.no_job_possible {
    every job: Job { not matrix.allows(job) }
  }

  claim if fails Refusal.required_job_impossible(line, culprits) {
    is_to_blame(matrix, line, culprits)
  }

  claim never fails Refusal.no_job_found
  claim if fails Refusal.required_job_not_found(line) {
    is_too_hard_to_meet(matrix, line, max_backtracks)
  }

  // The fullest requirements come first, since their jobs may meet the looser ones too.
  requirements = matrix.requirements.sorted_by(requirement => -requirement.choices.size)
  for at, requirement in requirements {
    invariant every done in requirements[..at] { done.count_in(coverage.jobs) > 0 }

    if coverage.jobs.any(job => requirement.is_met_by(job)) { continue }
    match find_best_job(matrix, coverage, requirement.choices, max_backtracks, edit rng) {
      :found(job) => coverage.add(job)
      :impossible(culprits) if culprits.is_empty() => fail Refusal.no_job_possible
      :impossible(culprits) => {
        fail Refusal.required_job_impossible(requirement.line, culprits.keys().sorted())
      }
      :gave_up => fail Refusal.required_job_not_found(requirement.line)
    }
  }
}

// Returns the pairs whose search gave up.
fn cover_pairs(
  matrix: Matrix,
  edit coverage: Coverage,
  max_backtracks: Size,
  edit rng: Rng,
) -> Set<Pair> {
  proved require are_allowed(matrix, coverage.jobs)
  claim are_allowed(matrix, coverage.jobs) and (old coverage.jobs).is_prefix_of(coverage.jobs)
  claim are_settled(matrix, coverage.jobs, result)
  claim are_too_hard(matrix, result, max_backtracks)
  claim every pair in result { matrix.permits(pair) }

  var abandoned = Set<Pair>()
  pairs = widest_first(matrix)
  for at, pair in pairs {
    invariant every done in pairs[..at] { is_settled(matrix, coverage.jobs, abandoned, done) }

    if coverage.covers(pair.first, pair.second) { continue }
    match find_best_job(matrix, coverage, [pair.first, pair.second], max_backtracks, edit rng) {
      :found(job) => coverage.add(job)
      :impossible(_) => {}
      :gave_up => abandoned.add(pair)
    }
  }

  abandoned
}

// A search can get lost in axes that have nothing to do with its pair, since it's drawn to the
// choices that no job has yet. A job that's already built shows a way through them.
fn cover_by_swapping(matrix: Matrix, edit coverage: Coverage, abandoned: Set<Pair>) {
  proved require are_allowed(matrix, coverage.jobs) and not coverage.jobs.is_empty()
  proved require every pair in abandoned { matrix.permits(pair) }
  proved require are_settled(matrix, coverage.jobs, abandoned)
  claim are_allowed(matrix, coverage.jobs) and (old coverage.jobs).is_prefix_of(coverage.jobs)
  claim are_settled(matrix, coverage.jobs, abandoned) and covers_free_pairs(matrix, coverage.jobs)

  // Any job has room for a free pair, so one that isn't covered yet is among those abandoned.
  prove every pair: Pair {
    if matrix.is_free_pair(pair) { matrix.has_room_for(pair) }
  } by {
    if matrix.is_free_pair(pair) { prove matrix.swap_in(coverage.jobs[0], pair) is not none }
  }

  pairs = abandoned.keys()
  for at, pair in pairs {
    invariant are_allowed(matrix, coverage.jobs) and (old coverage.jobs).is_prefix_of(coverage.jobs)
    invariant every done in pairs[..at] {
      if matrix.is_free_pair(done) { count_with(coverage.jobs, done.first, done.second) > 0 }
    }

    if coverage.covers(pair.first, pair.second) { continue }
    if swap_into_any(matrix, coverage.jobs, pair) is some(job) { coverage.add(job) }
  }
}

fn swap_into_any(matrix: Matrix, jobs: [Job], pair: Pair) -> Job? {
  proved require are_allowed(matrix, jobs) and matrix.permits(pair)
  claim if result is some(job) {
    matrix.allows(job) and job.has(pair.first) and job.has(pair.second)
  } else {
    jobs.is_empty() or not matrix.is_free_pair(pair)
  }

  for job in jobs {
    if matrix.swap_in(job, pair) is some(swapped) { return swapped }
  }

  none
}

// The permitted pairs. Those of the widest axes come first, since they need the most jobs, and
// narrower axes can be covered along the way.
fn widest_first(matrix: Matrix) -> List<Pair> {
  claim every pair: Pair { result.has(pair) == matrix.permits(pair) }

  var pairs = matrix.permitted_pairs()
  pairs.sort_by_int(pair => -(axis_width(matrix, pair.first) * axis_width(matrix, pair.second)))
  pairs
}

fn axis_width(matrix: Matrix, choice: Choice) -> Int {
  matrix.axes[matrix.axis_of(choice)].choices.size
}

// Builds several jobs that have the wanted choices, and keeps the one that covers the most. Of
// those that cover as much, it keeps the quickest.
fn find_best_job(
  matrix: Matrix,
  coverage: Coverage,
  wanted: [Choice],
  max_backtracks: Size,
  edit rng: Rng,
) -> Outcome {
  claim search.is_right(matrix, wanted, max_backtracks, result)

  outcome = find_job(matrix, coverage, wanted, max_backtracks, edit rng)
  :found(first) = outcome else return outcome
  var best = first, best_gain = coverage.gain(first)
  pairs_in_a_job = best.size * (best.size - 1) / 2
  for _ in 1..candidate_count {
    if best_gain == pairs_in_a_job { break }
    :found(job) = find_job(matrix, coverage, wanted, max_backtracks, edit rng) else break
    gain = coverage.gain(job)
    is_quicker = matrix.job_seconds(job) < matrix.job_seconds(best)
    if gain > best_gain or (gain == best_gain and is_quicker) { (best, best_gain) = (job, gain) }
  }

  :found(best)
}

fn find_job(
  matrix: Matrix,
  coverage: Coverage,
  wanted: [Choice],
  max_backtracks: Size,
  edit rng: Rng,
) -> Outcome {
  claim search.is_right(matrix, wanted, max_backtracks, result)

  search.complete(matrix, wanted, max_backtracks, edit rng, (draft, choice) => {
    rank(matrix, coverage, draft, choice)
  })
}

// The best choice has the lowest rank. It makes the most new pairs with the draft, or else it has
// met the fewest choices so far, or else it's the quickest.
fn rank(matrix: Matrix, coverage: Coverage, draft: Draft, choice: Choice) -> (Int, Int, Int) {
  new_pairs = draft.count(pick => pick is some(other) and not coverage.covers(choice, other))
  (-new_pairs, coverage.met_count(choice), matrix.values[choice].extra_seconds)
}
