import ./parser
import ./planner
import ./samples { Sample, any_has_all }

fn check_table(sample: Sample, is_patient: Bool) {
  matrix = parser.parse(sample.file())
  plan = planner.plan(matrix, if is_patient { 1000 } else { 0 }) catch _ {
    expect not (is_patient and sample.has_plan())
    return
  }

  jobs = plan.jobs.map(job => job.map(choice => matrix.label(choice)))
  possible = sample.possible_jobs()
  var listed = List<List<Text>>()
  for row in tabulate(matrix, plan) {
    pair: List<Text> = [matrix.label(row.pair.first), matrix.label(row.pair.second)]
    holders = List.filled_by(jobs.size, at => Size(at)).filter(at => any_has_all([jobs[at]], pair))
    match row.placement {
      :covered(named) => expect named == holders and not named.is_empty()
      :impossible => expect not any_has_all(possible, pair)
      :gave_up => expect holders.is_empty() and not is_patient
    }

    listed.push(pair)
  }

  expect listed == sample.permitted_pairs()
}

test "the table lists each permitted pair once, and tells the truth" (
  sample: Sample,
  is_patient: Bool,
) {
  check_table(sample, is_patient)
}

// Three guests, a1 to a3, need three different seats, and the room a0=v1 has only two. Generated
// samples are seldom so tangled that a pair is given up.
fn tangled() -> Sample {
  var bans = List<((samples.Pick, samples.Pick), (samples.Pick, samples.Pick))>()
  for guest in 1..=3 {
    bans.push(((0, 1), (guest, 2)))
    for other in 1..guest {
      for seat in 0..3 { bans.push(((other, seat), (guest, seat))) }
    }
  }

  Sample { shape: [0, 1, 1, 1, 1], bans, demands: [] }
}

test "the table tells the truth about pairs that were given up" {
  check_table(tangled(), is_patient: false)
  matrix = parser.parse(tangled().file())
  expect tabulate(matrix, planner.plan(matrix, 0)).any(row => row.placement is :gave_up)
}

test "a pair that the search gave up on is still covered if a job has it" {
  matrix = parser.parse(samples.uniform(2, 12) + samples.crowded())
  plan = planner.plan(matrix, 3)
  rows = tabulate(matrix, plan).filter(row => plan.abandoned.has(row.pair))
  expect rows.any(row => row.placement is :covered(_))
  for row in rows {
    is_held = plan.jobs.any(job => job.has(row.pair.first) and job.has(row.pair.second))
    expect if is_held { row.placement is :covered(_) } else { row.placement is :gave_up }
  }
}
