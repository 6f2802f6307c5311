import time
import ./parser
import ./planner
import ./samples { Sample, any_has_all }

type FewMachines = Int where 1 <= it <= 5

fn report_for(text: Str, max_backtracks: Size = 1000, machines: MachineCount = 2) -> Report {
  matrix = parser.parse(text)
  Report.new(matrix, planner.plan(matrix, max_backtracks), machines)
}

test "times are short" {
  expect [Seconds(0), 45, 60, 3600, 3601, 90_061].map(seconds => format_time(seconds))
    == ["0s", "45s", "1m", "1h", "1h1s", "25h1m1s"]
}

test "a time reads back" (seconds: u32) {
  expect time.parse_duration(format_time(Seconds(seconds))) == Duration.from_seconds(seconds)
}

test "only the first job that meets a requirement is marked" {
  report = report_for("{samples.uniform(2, 2)}require a1=v1")
  expect report.entries.map(entry => entry.is_required) == [true, false, false, false]
}

test "the summary tells a pair that's impossible from one that was given up" {
  expect report_for(samples.crowded())
    .summary()
    .contains("g0=s0  room=small  every job with both has a forbidden pair\n")
  expect report_for(samples.crowded(), 3)
    .summary()
    .contains("g0=s0  room=small  the search gave up: try a larger --max-backtracks\n")
}

test "one job and one pair are singular" {
  expect report_for(samples.uniform(2, 1))
    .summary()
    .ends_with("\n\n1 job covers 1 of 1 permitted pair.\n")
}

fn Report.file(self, name: Str) -> Text {
  file = @files().first_where(file => file.name == name) else panic("no such file")
  file.contents
}

fn Report.job_files(self) -> List<JobFile> {
  @files()
    .filter(file => file.name.starts_with("jobs/"))
    .map(file => json.decode<JobFile>(file.contents))
}

test "there's a file for each job and each group, and the table" {
  report = report_for("axis os: mac\naxis py: 3.10\nrequire os=mac\ntime 2m")
  job = """
    \{
      "name": "job-001",
      "required": true,
      "group": 1,
      "seconds": 120,
      "choices": \{
        "os": "mac",
        "py": "3.10"
      }
    }

    """
  expect report.files() == [
    File { name: "coverage.csv", contents: "{coverage_header}os=mac,py=3.10,covered,job-001\n" },
    File { name: "jobs/job-001.json", contents: job },
    File { name: "groups/group-1.txt", contents: "job-001\n" },
    File { name: "groups/group-2.txt", contents: "" },
  ]
}

test "quotes and backslashes in a value are escaped" {
  report = report_for("axis a: x\naxis b: {`"\y"`}")
  expect report.file("jobs/job-001.json").contains(`"b": "\"\\y\""`)
  expect report.file("coverage.csv").contains(`a=x,"b=""\y""",covered`)
}

test "the table says why a pair is unplaced" {
  expect report_for(samples.crowded())
    .file("coverage.csv")
    .contains("\ng0=s0,room=small,impossible,\n")
  expect report_for(samples.crowded(), 3)
    .file("coverage.csv")
    .contains("\ng0=s0,room=small,gave-up,\n")
}

test "the files, read back, keep every rule" (sample: Sample) {
  if not sample.has_plan() { return }
  report = report_for("{sample.file()}time 1m\ntime a0=v0 7m")
  job_files = report.job_files()
  jobs = job_files.map(file => file.choices.map((axis, value) => "{axis}={value}"))
  possible = sample.possible_jobs()
  pairs = sample.permitted_pairs()

  var table: Text = coverage_header
  for pair in pairs {
    var names = List<Text>()
    for at, job in jobs {
      if any_has_all([job], pair) { names.push(job_files[at].name) }
    }

    status = if any_has_all(possible, pair) { "covered" } else { "impossible" }
    table.add("{pair.join(",")},{status},{names.join(" ")}\n")
  }

  expect report.file("coverage.csv") == table
  expect sample.required().all(labels => any_has_all(jobs, labels))
  for at, file in job_files {
    expect possible.has(jobs[at])
    expect file.seconds == if jobs[at].has("a0=v0") { 480 } else { 60 }
    for group in 1..=2 {
      listed = report.file("groups/group-{group}.txt").count("{file.name}\n")
      expect listed == if group == file.group { 1 } else { 0 }
    }

    others = jobs[..at] + jobs[at + 1..]
    if file.required {
      expect sample.required().any(labels => any_has_all([jobs[at]], labels))
    } else {
      expect pairs.any(pair => any_has_all(jobs, pair) and not any_has_all(others, pair))
    }
  }
}

// With no backtracks allowed, some searches give up.
test "the summary says just what the files say" (
  sample: Sample,
  lengths: [u16; 4],
  machines: FewMachines,
  is_patient: Bool,
) {
  var text = sample.file()
  for at, label in sample.axes().flatten() { text.add("time {label} {lengths[at % 4]}s\n") }
  report = report_for(text, if is_patient { 1000 } else { 0 }, machines) catch _ {
    expect not (is_patient and sample.has_plan())
    return
  }

  jobs = report.job_files()
  axes = List.filled_by(sample.axes().size, axis => "a{axis}")
  var lines: List<Text> = ["job group time {axes.join(" ")}"]
  for job in jobs {
    values = job.choices.values().join(" ")
    mark = if job.required { " (required)" } else { "" }
    lines.push("{job.name} {job.group} {format_time(job.seconds)} {values}{mark}")
  }

  lines += ["", "group jobs time"]
  for group in 1..=machines {
    own = jobs.filter(job => job.group == group)
    expect report.file("groups/group-{group}.txt") == own.map(job => "{job.name}\n").join("")
    lines.push("{group} {own.size} {format_time(own.sum(job => job.seconds))}")
  }

  rows = report.file("coverage.csv").lines()[1..].map(line => line.split(',').map(cell => "{cell}"))
  unplaced = rows.filter(row => row[2] != "covered")
  if not unplaced.is_empty() { lines += ["", "couldn't place:"] }
  for row in unplaced {
    lines.push(
      "{row[0]} {row[1]} " + match row[2] {
        "impossible" => "every job with both has a forbidden pair"
        else => "the search gave up: try a larger --max-backtracks"
      }
    )
  }

  subject = jobs.size.with_noun("job covers", "jobs cover")
  pairs = rows.size.with_noun("permitted pair", "permitted pairs")
  lines += ["", "{subject} {rows.size - unplaced.size} of {pairs}."]
  expect report.summary().lines().map(line => line.words().list().join(" ")) == lines
  expect report.files().size == 1 + jobs.size + machines
}
