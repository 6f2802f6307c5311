import ./old_plans { old_plan }
import ./pipeline { contents_of, jobs_in, labels_of, report_for }
import ./samples { Sample, any_has_all }

test "there's a file for each job and each group, and the table" {
  report = report_for("axis os: mac\naxis py: 3.10\nrequire os=mac\ntime 2m")
  job = """
    \{
      "name": "job-001",
      "required": true,
      "group": 1,
      "seconds": 120,
      "choices": \{
        "os": "mac",
        "py": "3.10"
      }
    }

    """
  expect render(report) == [
    File { name: "coverage.csv", contents: "{coverage_header}os=mac,py=3.10,covered,job-001\n" },
    File { name: "jobs/job-001.json", contents: job },
    File { name: "groups/group-1.txt", contents: "job-001\n" },
    File { name: "groups/group-2.txt", contents: "" },
  ]
}

test "quotes and backslashes in a value are escaped" {
  report = report_for("axis a: x\naxis b: {`"\y"`}")
  expect contents_of(report, "jobs/job-001.json").contains(`"b": "\"\\y\""`)
  expect contents_of(report, "coverage.csv").contains(`a=x,"b=""\y""",covered`)
}

test "the table says why a pair is unplaced" {
  expect contents_of(report_for(samples.crowded()), "coverage.csv")
    .contains("\ng0=s0,room=small,impossible,\n")
  expect contents_of(report_for(samples.crowded(), 3), "coverage.csv")
    .contains("\ng0=s0,room=small,gave-up,\n")
}

test "the files, read back, keep every rule" (sample: Sample) {
  if not sample.has_plan() { return }
  report = report_for("{sample.file()}time 1m\ntime a0=v0 7m")
  job_files = jobs_in(render(report))
  jobs = job_files.map(file => labels_of(file))
  possible = sample.possible_jobs()
  pairs = sample.permitted_pairs()

  var table: Text = coverage_header
  for pair in pairs {
    var names = List<Text>()
    for at, job in jobs {
      if any_has_all([job], pair) { names.push(job_files[at].name) }
    }

    status = if any_has_all(possible, pair) { "covered" } else { "impossible" }
    table.add("{pair.join(",")},{status},{names.join(" ")}\n")
  }

  expect contents_of(report, "coverage.csv") == table
  expect sample.required().all(labels => any_has_all(jobs, labels))
  for at, file in job_files {
    expect possible.has(jobs[at])
    expect file.seconds == if jobs[at].has("a0=v0") { 480 } else { 60 }
    for group in 1..=2 {
      listed = contents_of(report, "groups/group-{group}.txt").count("{file.name}\n")
      expect listed == if group == file.group { 1 } else { 0 }
    }

    others = jobs[..at] + jobs[at + 1..]
    if file.required {
      expect sample.required().any(labels => any_has_all([jobs[at]], labels))
    } else {
      expect pairs.any(pair => any_has_all(jobs, pair) and not any_has_all(others, pair))
    }
  }
}

test "the last name is saved even if its job was dropped" {
  report = report_for(samples.uniform(2, 1), keep: old_plan(["a0=v0 a1=v0", "a0=v1 a1=v0"]))
  expect contents_of(report, "last-job.txt") == "job-002\n"
}
