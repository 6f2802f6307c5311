// The files that a plan is saved as, for programs to read.
import csv
import json
import ./layout { JobFile, coverage_file, coverage_header, last_job_file }
import ./matrix { Matrix }
import ./report { Entry, Report }

// Its name is its path inside the plan's folder.
pub data File { name: Text, contents: Text }

pub fn render(report: Report) -> List<File> {
  var files: List<File> = [File { name: coverage_file, contents: coverage_csv(report) }]
  for entry in report.entries {
    contents = "{json.pretty(json.encode(job_file(report.matrix, entry)))}\n"
    files.push(File { name: layout.job_path(entry.name), contents })
  }

  for index, group in report.groups {
    contents = group.jobs.sorted().map(at => "{report.entries[at].name}\n").join("")
    files.push(File { name: layout.group_path(index + 1), contents })
  }

  if not report.history.is_fresh() {
    files.push(File { name: last_job_file, contents: layout.last_job_text(report.last_number) })
  }

  files
}

fn job_file(matrix: Matrix, entry: Entry) -> JobFile {
  proved require matrix.allows(entry.job)
  claim result.name == entry.name and result.required == entry.is_required
  claim result.group == entry.group and result.seconds == entry.seconds
  claim result.choices.size == matrix.axes.size and every at, axis in matrix.axes {
    result.choices.get(axis.name) is some(value) and value == matrix.values[entry.job[at]].name
  }

  var choices = Map<Text, Text>()
  for axis, choice in entry.job {
    invariant every name, _ in choices {
      any done in 0..axis { matrix.axes[done].name == name }
    }

    invariant choices.size == axis and every done in 0..axis {
      choices.get(matrix.axes[done].name) is some(value)
        and value == matrix.values[entry.job[done]].name
    }

    choices[matrix.axes[axis].name] = matrix.values[choice].name
  }

  JobFile {
    name: entry.name,
    required: entry.is_required,
    group: entry.group,
    seconds: Int(entry.seconds),
    choices,
  }
}

// A choice's cell begins with its axis's name, so a spreadsheet won't run it or turn 3.10 into 3.1.
fn coverage_csv(report: Report) -> Text {
  var writer = csv.Writer.for_programs(',', line_ending: :lf)
  for row in report.rows {
    (status, jobs) = match row.placement {
      :covered(jobs) => ("covered", jobs.map(at => report.entries[at].name).join(" "))
      :impossible => ("impossible", "")
      :gave_up => ("gave-up", "")
    }

    writer.write_row([
      report.matrix.label(row.pair.first),
      report.matrix.label(row.pair.second),
      status,
      jobs,
    ])
  }

  coverage_header + writer.take_text()
}
