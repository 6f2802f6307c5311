// The coverage table: what became of each permitted pair.
import ./coverage { count_with, is_alone_with_a_pair }
import ./matrix { Choice, Job, Matrix, Pair, has_no_repeats }
import ./planner { Plan }
import ./search

pub type Placement =
  | covered(jobs: List<Size>)  // by their positions in the plan
  | impossible
  | gave_up

pub data Row { pair: Pair, placement: Placement }

spec fn has_pair(job: Job, pair: Pair) -> Bool { job.has(pair.first) and job.has(pair.second) }

// A covered pair names just the jobs that have it, once each. An impossible one could be in no job.
// One that was given up is in none of the jobs, and had more dead ends than the limit.
spec fn is_true(
  matrix: Matrix,
  jobs: [Job],
  limit: Size,
  pair: Pair,
  placement: Placement,
) -> Bool {
  match placement {
    :covered(named) => {
      not named.is_empty() and has_no_repeats(named) and every at: Size {
        named.has(at) == (at < jobs.size and has_pair(jobs[at], pair))
      }
    }
    :impossible => not matrix.has_room_for(pair)
    :gave_up => search.is_too_hard(matrix, [pair.first, pair.second], limit)
      and every job in jobs { not has_pair(job, pair) }
  }
}

// Each permitted pair has one row, no other pair has any, and every row is true.
pub spec fn is_table_of(matrix: Matrix, jobs: [Job], limit: Size, rows: [Row]) -> Bool {
  (every pair: Pair {
    if matrix.permits(pair) {
      any row in rows { row.pair == pair }
    }
  })
    and has_no_repeats(rows.map(row => row.pair))
    and every row in rows {
      matrix.permits(row.pair) and is_true(matrix, jobs, limit, row.pair, row.placement)
    }
}

// Some pair is covered by the job at this position, and by no other.
pub spec fn has_own_row(rows: [Row], at: Int) -> Bool {
  any row in rows {
    row.placement is :covered(named) and named.size == 1 and named[0] == at
  }
}

// The table is worked out from the finished jobs, and not from the planner's running counts.
pub fn tabulate(matrix: Matrix, plan: Plan) -> List<Row> {
  proved require plan.is_for(matrix)
  claim is_table_of(matrix, plan.jobs, plan.max_backtracks, result)

  holders = List.filled_by(matrix.values.size, choice => jobs_with(plan.jobs, Choice(choice)))
  matrix.permitted_pairs().map(pair => {
    Row { pair, placement: place(matrix, plan, pair, holders[pair.first]) }
  })
}

fn jobs_with(jobs: [Job], choice: Choice) -> List<Size> {
  claim every at: Size { result.has(at) == (at < jobs.size and jobs[at].has(choice)) }
  claim has_no_repeats(result)

  var positions = List<Size>()
  for at, job in jobs {
    if job.has(choice) { positions.push(at) }
  }

  positions
}

// `holders` is the jobs that have the pair's first choice.
fn place(matrix: Matrix, plan: Plan, pair: Pair, holders: [Size]) -> Placement {
  proved require plan.is_for(matrix) and matrix.permits(pair) and has_no_repeats(holders)
  proved require every at: Size {
    holders.has(at) == (at < plan.jobs.size and plan.jobs[at].has(pair.first))
  }

  claim is_true(matrix, plan.jobs, plan.max_backtracks, pair, result)

  axis = matrix.axis_of(pair.second)
  jobs = holders.filter(at => plan.jobs[at][axis] == pair.second)
  if not jobs.is_empty() { return :covered(jobs) }
  prove every job in plan.jobs { not has_pair(job, pair) }
  if plan.abandoned.has(pair) { :gave_up } else { :impossible }
}

pub proof fn lone_pair_gives_own_row(
  matrix: Matrix,
  jobs: [Job],
  limit: Size,
  rows: [Row],
  at: Int,
) {
  require is_table_of(matrix, jobs, limit, rows), every job in jobs { matrix.allows(job) }
  require 0 <= at < jobs.size, is_alone_with_a_pair(jobs, jobs[at])
  claim has_own_row(rows, at)

  prove every first in jobs[at] {
    every second in jobs[at] {
      if first != second and count_with(jobs, first, second) == 1 { has_own_row(rows, at) }
    }
  } by {
    pair = Pair { first: min(first, second), second: max(first, second) }
    prove matrix.permits(pair) and has_pair(jobs[at], pair)
    if rows.first_where(row => row.pair == pair) is some(row) {
      names_the_only_holder(matrix, jobs, limit, row, at)
    }
  }
}

proof fn names_the_only_holder(matrix: Matrix, jobs: [Job], limit: Size, row: Row, at: Int) {
  require is_true(matrix, jobs, limit, row.pair, row.placement)
  require 0 <= at < jobs.size, matrix.allows(jobs[at]), has_pair(jobs[at], row.pair)
  require every other in 0..jobs.size { other == at or not has_pair(jobs[other], row.pair) }
  claim row.placement is :covered(named) and named.size == 1 and named[0] == at

  if row.placement is :covered(named) { prove named[0] == at }
}
