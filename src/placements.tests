import ./parser
import ./planner
import ./samples { Sample, any_has_all }

test "a pair that the search gave up on is still covered if a job has it" {
  matrix = parser.parse("axis os: linux, mac\naxis cc: gcc")
  plan = Plan { jobs: [[0, 2]], abandoned: Set.of(matrix.permitted_pairs()), max_backtracks: 0 }
  expect tabulate(matrix, plan).map(row => row.placement) == [:covered([0]), :gave_up]
}

// With few backtracks allowed, some searches give up.
test "the table lists each permitted pair once, and tells the truth" (
  sample: Sample,
  is_patient: Bool,
) {
  matrix = parser.parse(sample.file())
  plan = planner.plan(matrix, if is_patient { 1000 } else { 0 }) catch _ {
    expect not (is_patient and sample.has_plan())
    return
  }

  jobs = plan.jobs.map(job => job.map(choice => matrix.label(choice)))
  possible = sample.possible_jobs()
  var listed = List<List<Text>>()
  for row in tabulate(matrix, plan) {
    pair: List<Text> = [matrix.label(row.pair.first), matrix.label(row.pair.second)]
    holders = List.filled_by(jobs.size, at => Size(at)).filter(at => any_has_all([jobs[at]], pair))
    match row.placement {
      :covered(named) => expect named == holders and not named.is_empty()
      :impossible => expect not any_has_all(possible, pair)
      :gave_up => expect holders.is_empty() and not is_patient
    }

    listed.push(pair)
  }

  expect listed == sample.permitted_pairs()
}
