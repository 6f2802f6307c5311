// Takes a matrix's text to a report, by the same steps as main but with no disk, for tests to
// share.
import json
import ./groups { MachineCount }
import ./keeping { OldPlan }
import ./layout { JobFile }
import ./parser
import ./plan_files { File }
import ./planner
import ./renaming { Rename }
import ./report { Report }

pub fn report_for(
  text: Str,
  max_backtracks: Size = 1000,
  machines: MachineCount = 2,
  keep: OldPlan = OldPlan.new(),
  renames: [Rename] = [],
) -> Report {
  matrix = parser.parse(text)
  plan = planner.plan(matrix, max_backtracks, renaming.follow(renames, matrix, keep))
  Report.new(matrix, plan, machines)
}

pub fn contents_of(report: Report, name: Str) -> Text {
  file = plan_files.render(report).first_where(file => file.name == name) else panic("no such file")
  file.contents
}

pub fn jobs_in(files: [File]) -> List<JobFile> {
  files
    .filter(file => file.name.starts_with("jobs/"))
    .map(file => json.decode<JobFile>(file.contents))
}

pub fn labels_of(job: JobFile) -> List<Text> { job.choices.map((axis, value) => "{axis}={value}") }
