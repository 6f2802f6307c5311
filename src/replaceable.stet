// Checks that replacing the output folder would lose nothing of the user's. It only reads.
import io
import ./layout { groups_folder, is_plan_file, is_plan_folder, jobs_folder, last_job_file }

// The folder has something that this program didn't write.
pub data ForeignEntry { name: Text }

// A pipe, as in `<(command)`, has no real path to compare.
pub fn holds_file(folder: Path, file: Path) -> Bool {
  io.stat(file) is some(stat) and stat.kind is :file and io.is_within(file, folder)
}

// Fails unless the folder is missing, is empty or has nothing but an earlier plan.
pub fn check_replaceable(folder: Path) {
  claim if succeeds {
    io.exists(folder) returned false or any io.walk(walked, _, _) returned entries {
      identical(walked, folder)
        and (entries.is_empty()
          or (layout.has_header(folder) returned true
            and check_against_table(folder, entries) returned _))
        and every entry in entries {
          (entry.stat.kind is :folder and is_plan_folder(entry.name))
            or (entry.stat.kind is :file and is_plan_file(entry.name))
        }
    }
  }

  if not io.exists(folder) { return }
  entries = io.walk(folder, name => is_plan_folder(name))
  for entry in entries {
    is_ours = match entry.stat.kind {
      :folder => is_plan_folder(entry.name)
      :file => is_plan_file(entry.name)
      else => false
    }

    if not is_ours { fail ForeignEntry { name: entry.name } }
  }

  // Anyone might use these names, so it's the table's first line that shows whose they are.
  first = entries.first() else return
  if not layout.has_header(folder) { fail ForeignEntry { name: first.name } }
  check_against_table(folder, entries)
}

// A plan's table names every one of its jobs, and its groups list nothing else. The last job may
// have been dropped, so that file only has to hold a name.
fn check_against_table(folder: Path, entries: [io.WalkEntry]) {
  jobs = layout.words_in_table(folder)
  for entry in entries {
    is_ours = match entry.name.cut('/') {
      (parent, some(file)) if parent == jobs_folder => {
        layout.job_of_file(file) is some(job) and jobs.has(job.bytes)
      }
      (parent, some(file)) if parent == groups_folder => {
        lists_only("{layout.groups_folder_in(folder)}/{file}", jobs)
      }
      (name, none) if name == last_job_file => names_a_job("{folder}/{last_job_file}")
      else => true
    }

    if not is_ours { fail ForeignEntry { name: entry.name } }
  }
}

fn lists_only(group: Path, jobs: Set<List<u8>>) -> Bool {
  // Another run may have replaced the folder, and then this file has nothing left to lose.
  contents = io.read(group) catch io.Error { reason: :missing, .. } { return true }
  contents.words().all(name => jobs.has(name))
}

fn names_a_job(last_job: Path) -> Bool {
  contents = io.read(last_job) catch io.Error { reason: :missing, .. } { return true }
  layout.last_job_number(contents) is not none
}
