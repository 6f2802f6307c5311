import time
import ./old_plans { old_plan }
import ./pipeline { jobs_in, labels_of, report_for }
import ./samples { FewMachines, Sample, any_has_all }

fn Report.file(self, name: Str) -> Text {
  file = @files().first_where(file => file.name == name) else panic("no such file")
  file.contents
}

test "times are short" {
  expect [Seconds(0), 45, 60, 3600, 3601, 90_061].map(seconds => format_time(seconds))
    == ["0s", "45s", "1m", "1h", "1h1s", "25h1m1s"]
}

test "a time reads back" (seconds: u32) {
  expect time.parse_duration(format_time(Seconds(seconds))) == Duration.from_seconds(seconds)
}

test "only the first job that meets a requirement is marked" {
  report = report_for("{samples.uniform(2, 2)}require a1=v1")
  expect report.entries.map(entry => entry.is_required) == [true, false, false, false]
}

test "the summary tells a pair that's impossible from one that was given up" {
  expect report_for(samples.crowded())
    .summary()
    .contains("g0=s0  room=small  every job with both has a forbidden pair\n")
  expect report_for(samples.crowded(), 3)
    .summary()
    .contains("g0=s0  room=small  the search gave up: try a larger --max-backtracks\n")
}

test "one job and one pair are singular" {
  expect report_for(samples.uniform(2, 1))
    .summary()
    .ends_with("\n\n1 job covers 1 of 1 permitted pair.\n")
}

test "there's a file for each job and each group, and the table" {
  report = report_for("axis os: mac\naxis py: 3.10\nrequire os=mac\ntime 2m")
  job = """
    \{
      "name": "job-001",
      "required": true,
      "group": 1,
      "seconds": 120,
      "choices": \{
        "os": "mac",
        "py": "3.10"
      }
    }

    """
  expect report.files() == [
    File { name: "coverage.csv", contents: "{coverage_header}os=mac,py=3.10,covered,job-001\n" },
    File { name: "jobs/job-001.json", contents: job },
    File { name: "groups/group-1.txt", contents: "job-001\n" },
    File { name: "groups/group-2.txt", contents: "" },
  ]
}

test "quotes and backslashes in a value are escaped" {
  report = report_for("axis a: x\naxis b: {`"\y"`}")
  expect report.file("jobs/job-001.json").contains(`"b": "\"\\y\""`)
  expect report.file("coverage.csv").contains(`a=x,"b=""\y""",covered`)
}

test "the table says why a pair is unplaced" {
  expect report_for(samples.crowded())
    .file("coverage.csv")
    .contains("\ng0=s0,room=small,impossible,\n")
  expect report_for(samples.crowded(), 3)
    .file("coverage.csv")
    .contains("\ng0=s0,room=small,gave-up,\n")
}

test "the files, read back, keep every rule" (sample: Sample) {
  if not sample.has_plan() { return }
  report = report_for("{sample.file()}time 1m\ntime a0=v0 7m")
  job_files = jobs_in(report.files())
  jobs = job_files.map(file => labels_of(file))
  possible = sample.possible_jobs()
  pairs = sample.permitted_pairs()

  var table: Text = coverage_header
  for pair in pairs {
    var names = List<Text>()
    for at, job in jobs {
      if any_has_all([job], pair) { names.push(job_files[at].name) }
    }

    status = if any_has_all(possible, pair) { "covered" } else { "impossible" }
    table.add("{pair.join(",")},{status},{names.join(" ")}\n")
  }

  expect report.file("coverage.csv") == table
  expect sample.required().all(labels => any_has_all(jobs, labels))
  for at, file in job_files {
    expect possible.has(jobs[at])
    expect file.seconds == if jobs[at].has("a0=v0") { 480 } else { 60 }
    for group in 1..=2 {
      listed = report.file("groups/group-{group}.txt").count("{file.name}\n")
      expect listed == if group == file.group { 1 } else { 0 }
    }

    others = jobs[..at] + jobs[at + 1..]
    if file.required {
      expect sample.required().any(labels => any_has_all([jobs[at]], labels))
    } else {
      expect pairs.any(pair => any_has_all(jobs, pair) and not any_has_all(others, pair))
    }
  }
}

// With no backtracks allowed, some searches give up.
test "the summary says just what the files say" (
  sample: Sample,
  lengths: [u16; 4],
  machines: FewMachines,
  is_patient: Bool,
) {
  var text = sample.file()
  for at, label in sample.axes().flatten() { text.add("time {label} {lengths[at % 4]}s\n") }
  report = report_for(text, if is_patient { 1000 } else { 0 }, machines) catch _ {
    expect not (is_patient and sample.has_plan())
    return
  }

  jobs = jobs_in(report.files())
  axes = List.filled_by(sample.axes().size, axis => "a{axis}")
  var lines: List<Text> = ["job group time {axes.join(" ")}"]
  for job in jobs {
    values = job.choices.values().join(" ")
    mark = if job.required { " (required)" } else { "" }
    lines.push("{job.name} {job.group} {format_time(job.seconds)} {values}{mark}")
  }

  lines += ["", "group jobs time"]
  for group in 1..=machines {
    own = jobs.filter(job => job.group == group)
    expect report.file("groups/group-{group}.txt") == own.map(job => "{job.name}\n").join("")
    lines.push("{group} {own.size} {format_time(own.sum(job => job.seconds))}")
  }

  rows = report.file("coverage.csv").lines()[1..].map(line => line.split(',').map(cell => "{cell}"))
  unplaced = rows.filter(row => row[2] != "covered")
  if not unplaced.is_empty() { lines += ["", "couldn't place:"] }
  for row in unplaced {
    lines.push(
      "{row[0]} {row[1]} " + match row[2] {
        "impossible" => "every job with both has a forbidden pair"
        else => "the search gave up: try a larger --max-backtracks"
      }
    )
  }

  subject = jobs.size.with_noun("job covers", "jobs cover")
  pairs = rows.size.with_noun("permitted pair", "permitted pairs")
  lines += ["", "{subject} {rows.size - unplaced.size} of {pairs}."]
  expect report.summary().lines().map(line => line.words().list().join(" ")) == lines
  expect report.files().size == 1 + jobs.size + machines
}

test "new jobs are numbered on from a dropped one, and the summary says what changed" {
  old_jobs: List<Text> = ["a0=v1 a1=v1", "a0=v1 a1=v1", "a0=v9 a1=v1"]
  report = report_for(samples.uniform(2, 2), keep: old_plan(old_jobs, first_number: 998))
  expect report.file("last-job.txt") == "job-1003\n"
  expect report.file("groups/group-1.txt") == "job-998\njob-1002\n"
  expect report.summary() == """
    job       group  time  a0  a1
    job-998       1    0s  v1  v1
    job-1001      2    0s  v0  v0
    job-1002      1    0s  v0  v1
    job-1003      2    0s  v1  v0

    group  jobs  time
    1         2    0s
    2         2    0s

    dropped:
    job-999   not needed
    job-1000  a choice is gone

    4 jobs cover 4 of 4 permitted pairs.
    Kept 1, added 3, dropped 2, moved 0.

    """
}

test "the last name is saved even if its job was dropped" {
  report = report_for(samples.uniform(2, 1), keep: old_plan(["a0=v0 a1=v0", "a0=v1 a1=v0"]))
  expect report.file("last-job.txt") == "job-002\n"
}

test "a plan that keeps none of the old jobs still takes none of their names" {
  report = report_for(samples.uniform(2, 1), keep: old_plan(["x=1 y=1"]))
  expect report.file("groups/group-1.txt") == "job-002\n"
  expect report.summary().ends_with("\nKept 0, added 1, dropped 1, moved 0.\n")
}
