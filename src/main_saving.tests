// Runs the command on output folders that it should replace, and on those that it should refuse.
// The simulated disk has no access lists, so test/access.py has the cases with those.
import file_details
import io
import server/scenarios {
  CommandResult, check_all_or_nothing, check_concurrent, main_host, read_file, remove_file,
  run_command, write_file,
}
import ./main {
  files_in, not_last_jobs, refusal, small, small_plan, summary_of, timed, two_by_two, with_matrix,
}

type UpToFive = Int where 0 <= it <= 5

const two_by_two_summary = """
  job      group  time  os     db
  job-001      1    0s  linux  pg
  job-002      1    0s  linux  mysql
  job-003      1    0s  macos  pg
  job-004      1    0s  macos  mysql

  group  jobs  time
  1         4    0s

  4 jobs cover 4 of 4 permitted pairs.

  """

const two_by_two_spread = """
  job      group  time  os     db
  job-001      2    0s  linux  pg
  job-002      2    0s  linux  mysql
  job-003      1    0s  macos  pg
  job-004      1    0s  macos  mysql

  group  jobs  time
  1         2    0s
  2         2    0s

  4 jobs cover 4 of 4 permitted pairs.
  Kept 4, added 0, dropped 0, moved 2.

  """

fn not_replaced(name: Str) -> CommandResult {
  refusal(3, "out wasn't replaced, because it holds {name}, which isn't part of a plan")
}

fn names_here() -> List<Text> { main_host().run_function(() => io.list_names(".")) }

// --- Writing and replacing a plan ---

test "the plan is written to the folder" with scenarios {
  with_matrix(timed, () => {
    expect run_command("m out -m 2").exit_code == 0
    expect read_file("out/groups/group-2.txt") == "job-003\njob-004\n"
    expect read_file("out/jobs/job-001.json") is some(job) and job.contains(`"cc": "msvc"`)
    expect read_file("out/coverage.csv") is some(table)
      and table.starts_with("first,second,status,jobs\nos=linux,cc=gcc,covered,job-002 job-003\n")
  })
}

test "a shorter plan leaves nothing of the one before" with scenarios {
  with_matrix(timed, () => {
    expect run_command("m out -m 2").exit_code == 0
    write_file("m", small)
    expect run_command("m out").exit_code == 0
    expect read_file("out/groups/group-1.txt") == "job-001\njob-002\njob-003\n"
    expect read_file("out/groups/group-2.txt") is none
    expect read_file("out/jobs/job-004.json") is none
  })
}

test "a fresh plan replaces one that has a last-job.txt" with scenarios {
  with_matrix(small, () => {
    fresh = run_command("m out")
    write_file("out/last-job.txt", "job-033\n")
    expect run_command("m out") == fresh
    expect read_file("out/last-job.txt") is none
  })
}

// --- The user's own files ---

test "a file that was added to a plan isn't lost" with scenarios {
  name = each("notes.txt", ".keep", "jobs/job-mine.json", "jobs/job-001.json.bak", "groups/g-1.txt")
  with_matrix(small, () => {
    expect run_command("m out").exit_code == 0
    write_file("out/{name}", "mine")
    expect run_command("m out") == not_replaced(name)
    expect read_file("out/{name}") == "mine"
  })
}

test "a job or a group that was added by hand isn't lost" with scenarios {
  name = each("jobs/job-004.json", "jobs/job-1.json", "groups/group-2024.txt")
  with_matrix(small, () => {
    expect run_command("m out").exit_code == 0
    write_file("out/{name}", "mine")
    expect run_command("m out") == not_replaced(name)
    expect read_file("out/{name}") == "mine"
  })
}

test "a last-job.txt with any other text isn't lost" with scenarios {
  with_matrix(small, () => {
    expect run_command("m out").exit_code == 0
    for text in not_last_jobs {
      write_file("out/last-job.txt", text)
      expect run_command("m out") == not_replaced("last-job.txt")
      expect read_file("out/last-job.txt") == text
    }
  })
}

test "a run removes only what an earlier one wrote, however much of that is left" (
  is_job: Bool,
  number: UpToFive,
  digits: UpToFive,
  notes: Text,
  is_gone: [Bool; 7],
) with scenarios {
  padded = number.zero_pad(digits)
  name: Text = if is_job { "jobs/job-{padded}.json" } else { "groups/group-{padded}.txt" }
  with_matrix(small, () => {
    expect run_command("m out -m 4").exit_code == 0
    for at, file in small_plan {
      if is_gone[at] { remove_file("out/{file}") }
    }

    if not small_plan.has(name) {
      write_file("out/{name}", "job-001\nmine{notes}")
      expect run_command("m out") == not_replaced(name)
      expect read_file("out/{name}") == "job-001\nmine{notes}"
      remove_file("out/{name}")
    }

    expect run_command("m out").exit_code == 0
  })
}

test "someone else's files with a plan's names aren't lost" with scenarios {
  (name, blamed) = each(("coverage.csv", "coverage.csv"), ("jobs/job-1.json", "jobs"))
  with_matrix(small, () => {
    write_file("out/{name}", "file,lines,branches,functions\n")
    expect run_command("m out") == not_replaced(blamed)
    expect read_file("out/{name}") == "file,lines,branches,functions\n"
  })
}

test "a file isn't replaced by the folder" with scenarios {
  with_matrix(small, () => {
    write_file("out", "mine")
    expect run_command("m out") == refusal(3, "out: it isn't a folder")
    expect read_file("out") == "mine"
  })
}

test "a folder with a plan file's name isn't lost" with scenarios {
  with_matrix(small, () => {
    expect run_command("m out").exit_code == 0
    write_file("out/jobs/job-009.json/notes", "mine")
    expect run_command("m out") == not_replaced("jobs/job-009.json")
    expect read_file("out/jobs/job-009.json/notes") == "mine"
  })
}

test "the matrix can't be overwritten" with scenarios {
  with_matrix(small, () => {
    expect run_command("m out").exit_code == 0
    write_file("out/groups/group-9.txt", small)
    (file, out) = each(("m", "m"), ("m", "."), ("out/groups/group-9.txt", "out"))
    expect run_command("{file} {out}")
      == refusal(3, "{out} wasn't replaced, because the matrix is there")
    expect read_file(file) == small
  })
}

test "a folder that holds only the matrix isn't replaced" with scenarios {
  with_matrix(two_by_two, () => {
    write_file("plan/m", two_by_two)
    expect run_command("plan/m plan")
      == refusal(3, "plan wasn't replaced, because the matrix is there")
    expect files_in("plan").keys() == ["plan/m"] and read_file("plan/m") == two_by_two
  })
}

// --- What a refused run leaves ---

test "a refused matrix leaves the earlier plan" with scenarios {
  with_matrix(small, () => {
    expect run_command("m out").exit_code == 0
    table = read_file("out/coverage.csv")
    write_file("m", "{small}require os=linux cc=msvc")
    expect run_command("m out").exit_code == 1
    expect read_file("out/coverage.csv") == table
  })
}

test "a folder that can't be made is named" with scenarios {
  with_matrix(small, () => {
    expect run_command("m no/out") == refusal(3, "no/out: no such file or folder")
  })
}

test "a run leaves nothing beside the folder, whether or not it's refused" with scenarios {
  with_matrix(two_by_two, () => {
    names = (names_here() + ["out"]).sorted()
    expect summary_of("m out") == two_by_two_summary
    expect names_here() == names

    renamed = run_command("m out --keep out --rename os=db")
    expect renamed.exit_code == 2 and renamed.stdout == "" and renamed.stderr.contains("os=db")
    expect names_here() == names

    expect summary_of("m out -m 2 --keep out") == two_by_two_spread
    expect names_here() == names

    write_file("out/notes.txt", "mine\n")
    expect run_command("m out") == not_replaced("notes.txt")
    expect run_command("m nowhere/out") == refusal(3, "nowhere/out: no such file or folder")
    expect names_here() == names
  })
}

test "an ordinary user's plan is refused while a folder of it is read-only" with scenarios {
  frozen = each("out", "out/jobs", "out/groups")
  command = each("m out -m 2", "m out -m 2 --keep out")
  folder = Path.inside(".", frozen) else panic("it's a relative path")
  with_matrix(two_by_two, () => {
    main_host().edit_disk(disk => { disk.user = 1000 })
    expect run_command("m out").exit_code == 0
    names = names_here()
    plan = files_in("out")

    main_host().run_function(() => file_details.chmod(folder, 0o555))
    expect run_command(command) == refusal(3, "out: access is denied")
    expect names_here() == names and files_in("out") == plan

    main_host().run_function(() => file_details.chmod(folder, 0o755))
    expect run_command(command).exit_code == 0
    expect names_here() == names and files_in("out").has("out/groups/group-2.txt")
  })
}

// --- Races and crashes ---

test "whatever fails, the folder has the old plan or the new one" with scenarios {
  set_time_limit(120s)
  with_matrix(small, () => {
    if each(false, true) { expect run_command("m out -m 2").exit_code == 0 }
    check_all_or_nothing("m out")
  })
}

test "two runs at once act as if one ran after the other" with scenarios {
  with_matrix(small, () => {
    if each(false, true) { expect run_command("m out -m 3").exit_code == 0 }
    check_concurrent("m out", "m out -m 2", busy: ["busy"])
  })
}
