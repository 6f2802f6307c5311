// The coverage table: what became of each permitted pair.
import ./matrix { Choice, Job, Matrix, Pair }
import ./planner { Plan }

pub type Placement =
  | covered(jobs: List<Size>)  // by their positions in the plan
  | impossible
  | gave_up

pub data Row { pair: Pair, placement: Placement }

// The table is worked out from the finished jobs, and not from the planner's running counts.
pub fn tabulate(matrix: Matrix, plan: Plan) -> List<Row> {
  holders = List.filled_by(matrix.values.size, choice => jobs_with(plan.jobs, Choice(choice)))
  matrix.permitted_pairs().map(pair => {
    Row { pair, placement: place(matrix, plan, pair, holders[pair.first]) }
  })
}

fn jobs_with(jobs: [Job], choice: Choice) -> List<Size> {
  var positions = List<Size>()
  for at, job in jobs {
    if job.has(choice) { positions.push(at) }
  }

  positions
}

// `holders` is the jobs that have the pair's first choice.
fn place(matrix: Matrix, plan: Plan, pair: Pair, holders: [Size]) -> Placement {
  axis = matrix.axis_of(pair.second)
  jobs = holders.filter(at => plan.jobs[at][axis] == pair.second)
  if not jobs.is_empty() { return :covered(jobs) }
  if plan.abandoned.has(pair) { :gave_up } else { :impossible }
}
