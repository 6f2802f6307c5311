// The layout of a plan's folder: what its files are called, and how their names are read back.
// README.md says what each file holds. Lines are written with LF, and may be read with CR LF too.
import io
import json { Json }
import ./keeping { JobNumber }

pub const jobs_folder = "jobs"
pub const groups_folder = "groups"
pub const coverage_file = "coverage.csv"
pub const last_job_file = "last-job.txt"

const job_prefix = "job-"
const job_extension = ".json"
const group_prefix = "group-"
const group_extension = ".txt"

pub const coverage_header = "first,second,status,jobs\n"

pub data JobFile { name: Text, required: Bool, group: Int, seconds: Int, choices: Map<Text, Text> }

pub JobFile is Json

pub spec fn is_name_for(name: [u8], number: Int) -> Bool {
  name.size >= 4 and parsed_int(name[4..]) == number
}

pub fn job_name(number: Int) -> Text {
  claim is_name_for(result, number)

  "{job_prefix}{number.zero_pad(3)}"
}

// These two spell the names out. From a constant they would count as data, and a link that leads
// out of the folder would be refused with another message.
pub fn jobs_folder_in(plan: Path) -> Path { "{plan}/jobs" }
pub fn groups_folder_in(plan: Path) -> Path { "{plan}/groups" }

// These two are paths inside the plan's folder.
pub fn job_path(name: Str) -> Text { "{jobs_folder}/{name}{job_extension}" }

pub fn group_path(number: Int) -> Text { "{groups_folder}/{group_prefix}{number}{group_extension}" }

// The job that a file in the jobs' folder is named for, or none if it isn't a .json file.
pub fn job_of_file(file: Str) -> Str? { file.strip_suffix(job_extension) }

pub fn last_job_text(number: Int) -> Text { "{job_name(number)}\n" }

// The number in a last-job.txt, or none if these aren't the contents of one.
pub fn last_job_number(contents: [u8]) -> JobNumber? {
  line = try contents.utf8()?.strip_suffix("\n")
  job_number(line.trim_suffix("\r"))
}

// The folder has a table, and its first line is a plan's.
pub fn has_header(folder: Path) -> Bool {
  table = io.open("{folder}/{coverage_file}") catch io.Error { reason: :missing, .. } {
    return false
  }

  headers: List<Text> = [coverage_header, coverage_header.replace("\n", "\r\n")]
  headers.any(header => table.read_exact(0, header.size) is some(start) and start == header.bytes)
}

// --- Where keeping and replacing differ ---
//
// A folder is read to keep its plan (input.stet), and to see that replacing it loses nothing of the
// user's (replaceable.stet). They read its names differently, on purpose.
//
// Spelling. Keeping turns a name into a number, and later writes that number as a name, so
// `job_number` refuses job-1 and job-0001, which would both come back as job-001. Replacing needs
// no number. `is_plan_file` only rules out what can't be a plan's and leaves the rest to the table,
// so `is_numbered` accepts those names.
//
// Quotes. This program never puts the table's last column in quotes, but another may have. Keeping
// ignores them, by `numbers_in_table`, since a name that it missed could be given to a new job.
// Replacing doesn't, and uses `words_in_table`, since a name that it misses only makes it refuse
// the folder, and one that it finds lets a file be deleted.

// It's none unless the name is spelled just as `job_name` would.
pub fn job_number(name: Str) -> JobNumber? {
  number = try JobNumber.of(try name.strip_prefix(job_prefix)?.to_int())
  if job_name(number) == name { number } else { none }
}

pub fn is_plan_folder(path: Str) -> Bool { path == jobs_folder or path == groups_folder }

pub fn is_plan_file(path: Str) -> Bool {
  match path.cut('/') {
    (file, none) => file == coverage_file or file == last_job_file
    (parent, some(file)) => {
      (parent == jobs_folder and is_numbered(file, job_prefix, job_extension))
        or (parent == groups_folder and is_numbered(file, group_prefix, group_extension))
    }
  }
}

fn is_numbered(file: Str, prefix: Str, extension: Str) -> Bool {
  file.strip_prefix(prefix)?.strip_suffix(extension)?.to_u64() is not none
}

pub fn numbers_in_table(folder: Path) -> List<JobNumber> {
  words_in_table(folder).filter_map(word => job_number(try word.trim_chars("\"").utf8()))
}

// The words in the table's last column, just as they're written.
pub fn words_in_table(folder: Path) -> Set<List<u8>> {
  var words = Set<List<u8>>()
  io.open("{folder}/{coverage_file}").each_line(row => {
    if row.cut_last(',') is (_, some(column)) {
      for word in column.words() { words.add(word) }
    }
  })

  words
}
