// Chains of kept plans. Each is read back from the files of the one before, and its own files are
// compared with trying every combination.
import system { FakeDisk }
import ./input { read_plan }
import ./keeping { OldPlan }
import ./layout { JobFile }
import ./pipeline { jobs_in, labels_of, report_for }
import ./plan_files { File }
import ./renaming { Rename }
import ./report { Report }
import ./samples { FewMachines, Sample, ShortTime, any_has_all }
import ./summary

with Fs, Disk, FileInfo, FileControl = FakeDisk.new()

type Runs = List<Run> where 2 <= it.size <= 5

data Run { sample: Sample, lengths: [ShortTime; 2], machines: FewMachines, is_patient: Bool }

// The renames are made in the matrix too.
fn Run.report(self, old_plan: OldPlan, renames: [Rename] = []) -> Report {
  times = "time a0=v0 {@lengths[0]}s\ntime a1=v0 {@lengths[1]}s"
  text = with_names(@sample.file() + times, renames)
  report_for(text, if @is_patient { 1000 } else { 0 }, @machines, old_plan, renames)
}

fn with_names(text: Str, renames: [Rename]) -> Text {
  var edited: Text = text
  for rename in renames { edited = edited.replace(rename.from, rename.to) }
  edited
}

fn read_back(files: [File]) -> OldPlan {
  Fs.files.clear()
  for file in files { Fs.files["old/{file.name}"] = copy file.contents.bytes }
  read_plan("old")
}

// The job's labels on the sample's axes.
fn remains_of(job: JobFile, sample: Sample) -> List<Text> {
  copy labels_of(job).first_items(sample.axes().size)
}

fn check_fresh_rules(run: Run, files: [JobFile]) {
  jobs = files.map(file => labels_of(file))
  possible = run.sample.possible_jobs()
  required = run.sample.required()
  goals = run.sample.permitted_pairs() + required
  expect required.all(labels => any_has_all(jobs, labels))
  if run.is_patient {
    expect goals.all(goal => any_has_all(jobs, goal) == any_has_all(possible, goal))
  }

  loads = List.filled_by(run.machines, index => {
    files.filter(file => file.group == index + 1).sum(file => file.seconds)
  })

  for at, job in jobs {
    others = jobs[..at] + jobs[at + 1..]
    expect possible.has(job)
    expect goals.any(goal => any_has_all([job], goal) and not any_has_all(others, goal))
    expect files[at].required
      == required.any(labels => any_has_all([job], labels) and not any_has_all(jobs[..at], labels))
    expect loads.all(load => loads[files[at].group - 1] <= load + files[at].seconds)
  }
}

fn check_old_jobs(run: Run, before: [JobFile], after: [JobFile], printed: Str) {
  possible = run.sample.possible_jobs()
  var kept = 0, moved = 0
  for job in before {
    remains = remains_of(job, run.sample)
    if after.first_where(other => other.name == job.name) is some(same) {
      expect any_has_all([labels_of(same)], remains)
      kept += 1
      if same.group != job.group { moved += 1 }
    } else if not any_has_all([run.sample.axes().flatten()], remains) {
      expect printed.contains("\n{job.name}  a choice is gone\n")
    } else if printed.contains("\n{job.name}  the search gave up\n") {
      expect not run.is_patient and not run.sample.has_forbidden_pair(remains)
    } else {
      reason = if any_has_all(possible, remains) { "not needed" } else { "ruled out" }
      expect printed.contains("\n{job.name}  {reason}\n")
    }
  }

  expect printed.lines().last()
    == "Kept {kept}, added {after.size - kept}, dropped {before.size - kept}, moved {moved}."
}

// `used` is how many names the chain has given out.
fn check_new_jobs(run: Run, before: [JobFile], after: [JobFile], edit used: Int) {
  possible = run.sample.possible_jobs()
  goals = run.sample.permitted_pairs() + run.sample.required()
  whole = before.map(job => remains_of(job, run.sample)).filter(job => possible.has(job))
  for job in after {
    if before.any(other => other.name == job.name) { continue }
    used += 1
    expect job.name == "job-{used.zero_pad(3)}"
    expect goals.any(goal => any_has_all([labels_of(job)], goal) and not any_has_all(whole, goal))
  }
}

test "a chain of kept plans keeps every rule, and gives no name twice" (runs: Runs) {
  var files = List<File>(), used = 0
  for run in runs {
    old_plan = if files.is_empty() { OldPlan.new() } else { read_back(files) }
    made = run.report(old_plan) catch _ {
      expect not (run.is_patient and run.sample.has_plan())
      continue
    }

    before = jobs_in(files)
    files = plan_files.render(made)
    after = jobs_in(files)
    check_fresh_rules(run, after)
    check_new_jobs(run, before, after, edit used)
    if not before.is_empty() { check_old_jobs(run, before, after, summary.render(made)) }
  }
}

test "keeping a fresh or a kept plan with the same matrix changes no job and no group" (
  runs: Runs,
) {
  var old_plan = OldPlan.new()
  for run in runs {
    made = run.report(old_plan) catch _ { continue }
    files = plan_files.render(made)
    old_plan = read_back(files)
    if files[0].contents.contains("gave-up") { continue }
    again = plan_files.render(run.report(old_plan))
    expect again.filter(file => file.name.has('/')) == files.filter(file => file.name.has('/'))
  }
}

test "renaming axes changes nothing but their names, however often it's done" (
  runs: Runs,
  is_renamed: [Bool; 5],
) {
  var old_plan = OldPlan.new()
  for run in runs {
    made = run.report(old_plan) catch _ { continue }
    files = plan_files.render(made)
    old_plan = read_back(files)
    if files[0].contents.contains("gave-up") { continue }

    var renames = List<Rename>()
    for axis in 0..run.sample.axes().size {
      if is_renamed[axis] { renames.push(Rename { from: "a{axis}", to: "b{axis}" }) }
    }

    expected = files
      .filter(file => file.name.has('/'))
      .map(file => File { ..file, contents: with_names(file.contents, renames) })
    once = plan_files.render(run.report(old_plan, renames))
    twice = plan_files.render(run.report(read_back(once), renames))
    expect once.filter(file => file.name.has('/')) == expected
    expect twice.filter(file => file.name.has('/')) == expected
  }
}

test "whichever files are lost, new jobs are numbered on from every name that's left" (
  runs: Runs,
  is_lost: [Bool; 11],
) {
  var files = List<File>()
  for run in runs {
    // The table is first, and is never lost.
    var left = List<File>()
    for at, file in files {
      if at == 0 or not is_lost[at % 11] { left.push(file) }
    }

    before = jobs_in(left).map(job => job.name)
    if before.is_empty() { left.clear() }
    old_plan = if left.is_empty() { OldPlan.new() } else { read_back(left) }
    made = run.report(old_plan) catch _ { continue }
    files = plan_files.render(made)
    expect old_plan.jobs.size == before.size

    var last = 0
    for file in left {
      for word in file.contents.split_in(ascii_set(" ,\"\n")) {
        if word.strip_prefix("job-")?.to_int() is some(number) { last = max(last, number) }
      }
    }

    for job in jobs_in(files) {
      if before.has(job.name) { continue }
      expect not left.any(file => file.contents.contains(job.name))
      last += 1
      expect job.name == "job-{last.zero_pad(3)}"
    }
  }
}
