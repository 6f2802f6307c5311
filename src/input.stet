// Reads the plan that `--keep` names.
import io
import json
import ./groups { GroupNumber }
import ./keeping { OldJob, OldPlan }
import ./layout { JobFile, coverage_file, job_of_file, jobs_folder, last_job_file }

pub data NoOldJobs {}

// The file, named by its path inside the folder, isn't of the form that this program writes.
pub data Malformed { name: Text, problem: Text }

// Something else, such as another run, changed the plan while this run was using it.
pub data Changed {}

pub fn read_plan(folder: Path) -> OldPlan {
  before = io.stat(folder)
  read_files(folder) catch e {
    if io.stat(folder) != before { fail Changed {} }
    fail e
  }
}

fn read_files(folder: Path) -> OldPlan {
  names = io.list_names(folder)
  if not names.has(jobs_folder) { fail NoOldJobs {} }
  jobs_path = layout.jobs_folder_in(folder)
  files = io.list_names(jobs_path).filter(file => job_of_file(file) is not none)
  if files.is_empty() { fail NoOldJobs {} }
  jobs = files.map(file => parse_job(file, read_file("{jobs_path}/{file}")))

  var plan = OldPlan.new()
  for job in jobs.sorted_by(job => job.number) { plan.add(job) }
  if names.has(last_job_file) {
    number = layout.last_job_number(read_file("{folder}/{last_job_file}"))
      else fail Malformed { name: last_job_file, problem: "expected a job's name and a line end" }
    plan.note_used(number)
  }

  // The table still names a job whose file has been lost.
  if names.has(coverage_file) {
    check_table(folder)
    for number in layout.numbers_in_table(folder) { plan.note_used(number) }
  }

  plan
}

fn check_table(folder: Path) {
  check_is_file("{folder}/{coverage_file}")
  if not layout.has_header(folder) {
    fail Malformed { name: coverage_file, problem: "expected a plan's first line" }
  }
}

fn read_file(file: Path) -> List<u8> {
  check_is_file(file)
  io.read(file)
}

// Reading a pipe could wait forever.
fn check_is_file(file: Path) {
  if io.stat(file) is some(stat) and stat.kind is not :file { fail io.error(file, :not_file) }
}

fn parse_job(file: Str, contents: [u8]) -> OldJob {
  job = json.decode_strict<JobFile>(contents) catch e { fail bad_job(file, "{e}") }
  if job_of_file(file) != job.name { fail bad_job(file, "the job's name isn't its file's") }
  number = layout.job_number(job.name) else fail bad_job(file, "expected a name such as job-001")
  group = GroupNumber.of(job.group) else fail bad_job(file, "groups are numbered from 1")
  if job.seconds < 0 { fail bad_job(file, "a time can't be negative") }
  OldJob { number, group, choices: job.choices }
}

fn bad_job(file: Str, take problem: Text) -> Malformed {
  Malformed { name: "{jobs_folder}/{file}", problem }
}
