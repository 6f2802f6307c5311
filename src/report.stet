// Turns a finished plan into a summary for people and files for programs.
import csv
import json { Json }
import unicode { Align }
import ./groups { Group, MachineCount }
import ./matrix { Job, Matrix, Seconds }
import ./placements { Row }
import ./planner { Plan }

pub type Report { matrix: Matrix, entries: List<Entry>, groups: List<Group>, rows: List<Row> }

// A job, and all that's said about it. Groups are numbered from 1.
data Entry { name: Text, job: Job, is_required: Bool = false, group: Int = 0, seconds: Seconds }

pub data File { name: Text, contents: Text }

data JobFile { name: Text, required: Bool, group: Int, seconds: Int, choices: Map<Text, Text> }

JobFile is Json

pub const coverage_file = "coverage.csv"
pub const coverage_header = "first,second,status,jobs\n"

pub fn Report.new(take matrix: Matrix, plan: Plan, machines: MachineCount) -> Report {
  proved require plan.is_for(matrix)

  var entries = List.filled_by(plan.jobs.size, at => {
    job = plan.jobs[at]
    Entry { name: "job-{(at + 1).zero_pad(3)}", job, seconds: matrix.job_seconds(job) }
  })

  // Many jobs may meet a loose requirement, and only the first is marked.
  for requirement in matrix.requirements {
    at = plan.jobs.find_where(job => requirement.is_met_by(job))
      else panic("a plan meets every requirement")
    entries[at].is_required = true
  }

  groups = groups.balance(entries.map(entry => entry.seconds), machines)
  for index, group in groups {
    for at in group.jobs { entries[at].group = index + 1 }
  }

  rows = placements.tabulate(matrix, plan)
  Report { matrix, entries, groups, rows }
}

// What's printed for the person who ran the command.
pub fn Report.summary(self) -> Text {
  covered = @rows.count(row => row.placement is :covered(_))
  jobs = @entries.size.with_noun("job covers", "jobs cover")
  pairs = @rows.size.with_noun("permitted pair", "permitted pairs")
  var sections: List<Text> = [@job_table(), @group_table()]
  if covered < @rows.size { sections.push(@unplaced_table()) }
  sections.push("{jobs} {covered.with_commas()} of {pairs}.\n")
  sections.join("\n")
}

fn Report.job_table(self) -> Text {
  var lines: List<List<Text>> = [["job", "group", "time"]]
  for axis in @matrix.axes { lines[0].push(axis.name) }
  for entry in @entries {
    var cells: List<Text> = [entry.name, "{entry.group}", format_time(entry.seconds)]
    for choice in entry.job { cells.push(@matrix.values[choice].name) }
    if entry.is_required { cells.push("(required)") }
    lines.push(cells)
  }

  unicode.format_table(lines, [Align.left, Align.right, Align.right])
}

fn Report.group_table(self) -> Text {
  var lines: List<List<Text>> = [["group", "jobs", "time"]]
  for index, group in @groups {
    lines.push(["{index + 1}", "{group.jobs.size}", format_time(group.seconds)])
  }

  unicode.format_table(lines, [Align.left, Align.right, Align.right])
}

fn Report.unplaced_table(self) -> Text {
  var lines = List<List<Text>>()
  for row in @rows {
    reason = match row.placement {
      :covered(_) => continue
      :impossible => "every job with both has a forbidden pair"
      :gave_up => "the search gave up: try a larger --max-backtracks"
    }

    lines.push([@matrix.label(row.pair.first), @matrix.label(row.pair.second), reason])
  }

  "couldn't place:\n{unicode.format_table(lines, [])}"
}

// As in a matrix file: 45s, 12m or 1h5m.
fn format_time(seconds: Seconds) -> Text {
  var text = ""
  if seconds >= 3600 { text.add("{seconds / 3600}h") }
  if seconds % 3600 >= 60 { text.add("{seconds % 3600 / 60}m") }
  if seconds % 60 > 0 or seconds == 0 { text.add("{seconds % 60}s") }
  text
}

// The files of the output folder, named by their paths inside it.
pub fn Report.files(self) -> List<File> {
  var files: List<File> = [File { name: coverage_file, contents: @coverage_csv() }]
  for entry in @entries {
    files.push(File { name: "jobs/{entry.name}.json", contents: @job_json(entry) })
  }

  for index, group in @groups {
    contents = group.jobs.sorted().map(at => "{@entries[at].name}\n").join("")
    files.push(File { name: "groups/group-{index + 1}.txt", contents })
  }

  files
}

fn Report.job_json(self, entry: Entry) -> Text {
  var choices = Map<Text, Text>()
  for axis, choice in entry.job {
    choices[@matrix.axes[axis].name] = @matrix.values[choice].name
  }

  file = JobFile {
    name: entry.name,
    required: entry.is_required,
    group: entry.group,
    seconds: Int(entry.seconds),
    choices,
  }

  "{json.pretty(json.encode(file))}\n"
}

// A choice's cell begins with its axis's name, so a spreadsheet won't run it or turn 3.10 into 3.1.
fn Report.coverage_csv(self) -> Text {
  var writer = csv.Writer.for_programs(',', line_ending: :lf)
  for row in @rows {
    (status, jobs) = match row.placement {
      :covered(jobs) => ("covered", jobs.map(at => @entries[at].name).join(" "))
      :impossible => ("impossible", "")
      :gave_up => ("gave-up", "")
    }

    writer.write_row([@matrix.label(row.pair.first), @matrix.label(row.pair.second), status, jobs])
  }

  coverage_header + writer.take_text()
}
