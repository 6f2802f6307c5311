import time
import ./old_plans { old_plan }
import ./pipeline { contents_of, jobs_in, report_for }
import ./plan_files
import ./samples { FewMachines, Sample }

test "times are short" {
  expect [Seconds(0), 45, 60, 3600, 3601, 90_061].map(seconds => format_time(seconds))
    == ["0s", "45s", "1m", "1h", "1h1s", "25h1m1s"]
}

test "a time reads back" (seconds: u32) {
  expect time.parse_duration(format_time(Seconds(seconds))) == Duration.from_seconds(seconds)
}

test "the summary tells a pair that's impossible from one that was given up" {
  expect render(report_for(samples.crowded()))
    .contains("g0=s0  room=small  every job with both has a forbidden pair\n")
  expect render(report_for(samples.crowded(), 3))
    .contains("g0=s0  room=small  the search gave up: try a larger --max-backtracks\n")
}

test "one job and one pair are singular" {
  expect render(report_for(samples.uniform(2, 1)))
    .ends_with("\n\n1 job covers 1 of 1 permitted pair.\n")
}

// With no backtracks allowed, some searches give up.
test "the summary says just what the files say" (
  sample: Sample,
  lengths: [u16; 4],
  machines: FewMachines,
  is_patient: Bool,
) {
  var text = sample.file()
  for at, label in sample.axes().flatten() { text.add("time {label} {lengths[at % 4]}s\n") }
  report = report_for(text, if is_patient { 1000 } else { 0 }, machines) catch _ {
    expect not (is_patient and sample.has_plan())
    return
  }

  jobs = jobs_in(plan_files.render(report))
  axes = List.filled_by(sample.axes().size, axis => "a{axis}")
  var lines: List<Text> = ["job group time {axes.join(" ")}"]
  for job in jobs {
    values = job.choices.values().join(" ")
    mark = if job.required { " (required)" } else { "" }
    lines.push("{job.name} {job.group} {format_time(job.seconds)} {values}{mark}")
  }

  lines += ["", "group jobs time"]
  for group in 1..=machines {
    own = jobs.filter(job => job.group == group)
    expect contents_of(report, "groups/group-{group}.txt")
      == own.map(job => "{job.name}\n").join("")
    lines.push("{group} {own.size} {format_time(own.sum(job => job.seconds))}")
  }

  rows = contents_of(report, "coverage.csv")
    .lines()[1..]
    .map(line => line.split(',').map(cell => "{cell}"))
  unplaced = rows.filter(row => row[2] != "covered")
  if not unplaced.is_empty() { lines += ["", "couldn't place:"] }
  for row in unplaced {
    lines.push(
      "{row[0]} {row[1]} " + match row[2] {
        "impossible" => "every job with both has a forbidden pair"
        else => "the search gave up: try a larger --max-backtracks"
      }
    )
  }

  subject = jobs.size.with_noun("job covers", "jobs cover")
  pairs = rows.size.with_noun("permitted pair", "permitted pairs")
  lines += ["", "{subject} {rows.size - unplaced.size} of {pairs}."]
  expect render(report).lines().map(line => line.words().list().join(" ")) == lines
  expect plan_files.render(report).size == 1 + jobs.size + machines
}

test "new jobs are numbered on from a dropped one, and the summary says what changed" {
  old_jobs: List<Text> = ["a0=v1 a1=v1", "a0=v1 a1=v1", "a0=v9 a1=v1"]
  report = report_for(samples.uniform(2, 2), keep: old_plan(old_jobs, first_number: 998))
  expect contents_of(report, "last-job.txt") == "job-1003\n"
  expect contents_of(report, "groups/group-1.txt") == "job-998\njob-1002\n"
  expect render(report) == """
    job       group  time  a0  a1
    job-998       1    0s  v1  v1
    job-1001      2    0s  v0  v0
    job-1002      1    0s  v0  v1
    job-1003      2    0s  v1  v0

    group  jobs  time
    1         2    0s
    2         2    0s

    dropped:
    job-999   not needed
    job-1000  a choice is gone

    4 jobs cover 4 of 4 permitted pairs.
    Kept 1, added 3, dropped 2, moved 0.

    """
}

test "a plan that keeps none of the old jobs still takes none of their names" {
  report = report_for(samples.uniform(2, 1), keep: old_plan(["x=1 y=1"]))
  expect contents_of(report, "groups/group-1.txt") == "job-002\n"
  expect render(report).ends_with("\nKept 0, added 1, dropped 1, moved 0.\n")
}
