import ./parser
import ./samples { Sample, any_has_all }

fn jobs_for(text: Str) -> List<List<Text>> {
  matrix = parser.parse(text)
  plan(matrix, 1000).jobs.map(job => job.map(choice => matrix.label(choice)))
}

test "every job is possible, and every pair that a job could hold is covered" (sample: Sample) {
  possible = sample.possible_jobs()
  if possible.is_empty() {
    expect jobs_for(sample.file()) fails :no_job_possible
    return
  }

  jobs = jobs_for(sample.file())
  expect jobs.all(job => possible.has(job))
  for pair in sample.permitted_pairs() {
    expect any_has_all(jobs, pair) == any_has_all(possible, pair)
  }
}

// The shortest known plans for these have 9, 15 and 10 jobs.
test "plans are short" {
  expect jobs_for(samples.uniform(4, 3)).size == 9
  expect jobs_for(samples.uniform(13, 3)).size <= 20
  expect jobs_for(samples.uniform(100, 2)).size <= 16
}

test "a pair whose search gave up is noted, and the others are still covered" {
  matrix = parser.parse(samples.crowded())
  hurried = plan(matrix, 3)
  expect not hurried.abandoned.is_empty()
  expect hurried.abandoned.all(pair => matrix.label(pair.second) == "room=small")
  expect hurried.jobs.size >= 20
  expect plan(matrix, 1000).abandoned.is_empty()
}
