import ./old_plans { old_plan }
import ./parser
import ./samples { Sample, any_has_all }

fn jobs_for(text: Str) -> List<List<Text>> {
  matrix = parser.parse(text)
  plan(matrix, 1000).jobs.map(job => job.map(choice => matrix.label(choice)))
}

test "the jobs are possible, and hold every requirement and every pair that can be" (
  sample: Sample,
) {
  if not sample.has_plan() {
    expect jobs_for(sample.file()) fails :no_job_possible | :required_job_impossible(_, _)
    return
  }

  possible = sample.possible_jobs()
  jobs = jobs_for(sample.file())
  expect jobs.all(job => possible.has(job))
  expect sample.required().all(labels => any_has_all(jobs, labels))
  for pair in sample.permitted_pairs() {
    expect any_has_all(jobs, pair) == any_has_all(possible, pair)
  }
}

test "removing any job would lose a pair or a requirement" (sample: Sample) {
  if not sample.has_plan() { return }
  jobs = jobs_for(sample.file())
  goals = sample.permitted_pairs() + sample.required()
  for at in 0..jobs.size {
    others = jobs[..at] + jobs[at + 1..]
    expect goals.any(goal => any_has_all(jobs, goal) and not any_has_all(others, goal))
  }
}

// The shortest known plans for these have 9, 15 and 10 jobs.
test "plans are short" {
  expect jobs_for(samples.uniform(4, 3)).size == 9
  expect jobs_for(samples.uniform(13, 3)).size <= 20
  expect jobs_for(samples.uniform(100, 2)).size <= 16
}

test "a pair whose search gave up is noted, and the others are still covered" {
  matrix = parser.parse(samples.crowded())
  hurried = plan(matrix, 3)
  expect not hurried.abandoned.is_empty()
  expect hurried.abandoned.all(pair => matrix.label(pair.second) == "room=small")
  expect hurried.jobs.size >= 20
  expect plan(matrix, 1000).abandoned.is_empty()
}

// The small room never gets covered, so the search is drawn to it whichever pair it's placing.
test "a tangle in other axes doesn't cost a pair that no rule is about" {
  matrix = parser.parse(samples.uniform(2, 12) + samples.crowded())
  jobs = plan(matrix, 3).jobs
  expect Set.of(jobs.map(job => (job[0], job[1]))).size == 12 * 12
}

test "a pair that was given up goes into any job that can take it" {
  matrix = parser.parse("{samples.uniform(3, 2)}forbid a0=v1 a2=v0\nforbid a1=v1 a2=v0")
  pair = Pair { first: 1, second: 3 }
  expect swap_into_any(matrix, [[0, 2, 4]], pair) is none
  expect swap_into_any(matrix, [[0, 2, 4], [0, 2, 5]], pair) == [1, 3, 5]
}

test "requirements that one job can meet share it" {
  full = "require a0=v1 a1=v2 a2=v0\n"
  jobs = jobs_for("{samples.uniform(3, 3)}require a1=v2\n{full}{full}")
  expect jobs[0] == ["a0=v1", "a1=v2", "a2=v0"]
  expect jobs == jobs_for("{samples.uniform(3, 3)}{full}")
}

test "a matrix with no job is blamed on no requirement" {
  expect jobs_for(
    "{samples.uniform(2, 1)}axis b: x\nforbid a0=v0 a1=v0\nrequire b=x"
  ) fails :no_job_possible
}

// New pairs come before time, so the slow choice gets more than the 5 jobs that it has to have.
test "where two choices cover as much, the quicker is taken" {
  slow = each("checks=on", "checks=off")
  jobs = jobs_for("{samples.uniform(2, 5)}axis checks: on, off\ntime {slow} 1h")
  expect jobs.size == 25
  expect jobs.count(job => job.has(slow)) == 8
}

// Each old job as it is in the new plan, or else why it was dropped.
fn fates(text: Str, old_jobs: [Text], max_backtracks: Size = 1000) -> List<Text> {
  matrix = parser.parse(text)
  made = plan(matrix, max_backtracks, old_plan(old_jobs))
  var lines: List<Text> = old_jobs.map(_ => "lost")
  for at, job in made.history.kept {
    lines[job.number - 1] = made.jobs[at].map(choice => matrix.label(choice)).join(" ")
  }

  for dropped in made.history.dropped { lines[dropped.number - 1] = dropped.reason.message }
  lines
}

test "an old job's choices match by name, and a removed axis is forgotten" {
  expect fates(samples.uniform(2, 2), ["a1=v0 gone=x a0=v1"]) == ["a0=v1 a1=v0"]
}

test "a new axis gets the value that covers the most" {
  expect fates(samples.uniform(3, 2), ["a0=v0 a1=v0 a2=v1", "a0=v0 a1=v1"])
    == ["a0=v0 a1=v0 a2=v1", "a0=v0 a1=v1 a2=v0"]
}

test "a choice that's gone is the first reason to drop a job" {
  text = "{samples.uniform(3, 2)}forbid a0=v0 a1=v0"
  expect fates(text, ["a0=v0 a1=v0 a2=v9", "x=v0 y=v0", "a0=v0 a1=v0 a2=v0"])
    == ["a choice is gone", "a choice is gone", "ruled out"]
}

test "an old job that can't be filled in is ruled out, unless the search gives up first" {
  old_jobs: List<Text> = ["room=small", "room=small g0=s4"]
  expect fates(samples.crowded(), old_jobs) == ["ruled out", "ruled out"]
  expect fates(samples.crowded(), old_jobs, 3) == ["the search gave up", "ruled out"]
}

test "of old jobs that have become equal, the lowest stays" {
  expect fates(samples.uniform(2, 2), ["a0=v0 a1=v0 x=1", "a0=v0 a1=v0 x=2", "a0=v1 a1=v0 x=1"])
    == ["a0=v0 a1=v0", "not needed", "a0=v1 a1=v0"]
}

test "an old job that meets a requirement needs no search for it" {
  matrix = parser.parse("{samples.uniform(2, 2)}require a0=v1")
  jobs = plan(matrix, 0, old_plan(["a0=v0 a1=v0", "a0=v1 a1=v1"])).jobs
  expect jobs == [[0, 2], [1, 3], [0, 3], [1, 2]]
}
