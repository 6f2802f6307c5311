// Runs the command with `--keep`.
import server/scenarios {
  check_all_or_nothing, check_concurrent, read_file, remove_file, run_command, write_file,
}
import ./main {
  files_in, job_json, not_last_jobs, refusal, small, summary_of, two_by_two, with_matrix,
  write_old_job, write_with_crlf,
}

// Keeping `old` is refused with a message about this file, and nothing is written.
fn expect_blamed(file: Str) {
  run = run_command("m out --keep old")
  expect run.exit_code == 2 and run.stdout == ""
  expect run.stderr.starts_with("lean-matrix: {file}: ")
  expect read_file("out/coverage.csv") is none
}

// --- What becomes of the old jobs ---

test "a plan is kept when an axis, a value and a machine are gone" with scenarios {
  text = """
    axis os: linux, macos
    axis db: pg, sqlite
    require db=sqlite
    time 2m
    time db=pg 3m
    """
  with_matrix(text, () => {
    write_old_job("job-001", 1, "os=linux db=pg mode=debug")
    write_old_job("job-002", 2, "os=linux db=sqlite mode=release")
    write_old_job("job-003", 3, "os=macos db=pg mode=release")
    write_old_job("job-004", 1, "os=bsd db=pg mode=debug")
    write_old_job("job-005", 2, "os=macos db=sqlite mode=debug")
    write_old_job("job-006", 3, "os=linux db=pg mode=release")
    write_old_job("job-007", 1, "os=bsd db=sqlite mode=release")
    expect summary_of("m plan -m 2 --keep old") == """
      job      group  time  os     db
      job-001      1    5m  linux  pg
      job-002      1    2m  linux  sqlite  (required)
      job-003      2    5m  macos  pg
      job-005      2    2m  macos  sqlite

      group  jobs  time
      1         2    7m
      2         2    7m

      dropped:
      job-004  a choice is gone
      job-006  not needed
      job-007  a choice is gone

      4 jobs cover 4 of 4 permitted pairs.
      Kept 4, added 0, dropped 3, moved 2.

      """
  })
}

test "a new axis is filled in, and numbers go on past 999" with scenarios {
  text = """
    axis os: linux, macos, windows
    axis cc: gcc, clang
    axis libc: glibc, system
    forbid os=linux libc=system
    forbid os=macos,windows libc=glibc
    forbid cc=gcc libc=system
    forbid os=windows cc=gcc
    time 10m
    """
  with_matrix(text, () => {
    write_old_job("job-007", 1, "os=linux cc=gcc")
    write_old_job("job-020", 1, "os=macos cc=gcc")
    write_old_job("job-998", 1, "os=macos cc=clang")
    write_old_job("job-999", 1, "os=linux cc=clang")
    expect summary_of("m plan -m 1 --keep old") == """
      job       group  time  os       cc     libc
      job-007       1   10m  linux    gcc    glibc
      job-998       1   10m  macos    clang  system
      job-999       1   10m  linux    clang  glibc
      job-1000      1   10m  windows  clang  system

      group  jobs  time
      1         4   40m

      couldn't place:
      os=macos  cc=gcc  every job with both has a forbidden pair

      dropped:
      job-020  ruled out

      4 jobs cover 10 of 11 permitted pairs.
      Kept 3, added 1, dropped 1, moved 0.

      """
  })
}

test "kept jobs with no times spread to new machines" with scenarios {
  text = """
    axis os: linux, macos
    axis py: 3.11, 3.12, 3.13
    """
  with_matrix(text, () => {
    write_old_job("job-001", 1, "os=linux py=3.11")
    write_old_job("job-002", 1, "os=linux py=3.12")
    write_old_job("job-003", 1, "os=linux py=3.13")
    write_old_job("job-004", 1, "os=macos py=3.11")
    write_old_job("job-005", 1, "os=macos py=3.12")
    write_old_job("job-006", 1, "os=macos py=3.13")
    expect summary_of("m plan -m 3 --keep old") == """
      job      group  time  os     py
      job-001      2    0s  linux  3.11
      job-002      3    0s  linux  3.12
      job-003      2    0s  linux  3.13
      job-004      3    0s  macos  3.11
      job-005      1    0s  macos  3.12
      job-006      1    0s  macos  3.13

      group  jobs  time
      1         2    0s
      2         2    0s
      3         2    0s

      6 jobs cover 6 of 6 permitted pairs.
      Kept 6, added 0, dropped 0, moved 4.

      """
  })
}

// --- The names of new jobs ---

test "a name that was dropped isn't used again by a later run" with scenarios {
  first = "axis os: linux, macos\naxis py: 3.11, 3.12\ntime 5m\ntime os=macos 4m\n"
  third = """
    axis py: 3.13, 3.12, 3.11
    axis os: linux, macos
    time 5m
    time os=macos 4m
    forbid os=macos py=3.12,3.13
    require py=3.13
    """
  with_matrix(first, () => {
    expect summary_of("m plan -m 2") == """
      job      group  time  os     py
      job-001      1    5m  linux  3.11
      job-002      2    5m  linux  3.12
      job-003      1    9m  macos  3.11
      job-004      2    9m  macos  3.12

      group  jobs  time
      1         2   14m
      2         2   14m

      4 jobs cover 4 of 4 permitted pairs.

      """
    expect read_file("plan/last-job.txt") is none

    write_file("m", "{first}forbid os=macos py=3.12")
    expect summary_of("m plan -m 2 --keep plan") == """
      job      group  time  os     py
      job-001      2    5m  linux  3.11
      job-002      2    5m  linux  3.12
      job-003      1    9m  macos  3.11

      group  jobs  time
      1         1    9m
      2         2   10m

      dropped:
      job-004  ruled out

      3 jobs cover 3 of 3 permitted pairs.
      Kept 3, added 0, dropped 1, moved 1.

      """
    expect read_file("plan/last-job.txt") == "job-004\n"

    write_file("m", third)
    expect summary_of("m plan -m 2 --keep plan") == """
      job      group  time  py    os
      job-001      2    5m  3.11  linux
      job-002      2    5m  3.12  linux
      job-003      1    9m  3.11  macos
      job-005      1    5m  3.13  linux  (required)

      group  jobs  time
      1         2   14m
      2         2   10m

      4 jobs cover 4 of 4 permitted pairs.
      Kept 3, added 1, dropped 0, moved 0.

      """
    expect read_file("plan/last-job.txt") == "job-005\n"
  })
}

test "numbers go on from the higher of last-job.txt and the jobs, which are only read"
    with scenarios {
  (before, after) = each(("job-002\n", "job-009\n"), ("job-033\n", "job-035\n"))
  with_matrix(small, () => {
    write_old_job("job-007", 2, "os=linux cc=gcc")
    write_file("old/last-job.txt", before)
    write_file("old/jobs/notes.txt", "mine")
    expect summary_of("m out --keep old").ends_with("Kept 1, added 2, dropped 0, moved 1.\n")
    expect read_file("out/last-job.txt") == after
    expect read_file("old/last-job.txt") == before
    expect read_file("old/jobs/job-007.json") == job_json("job-007", 2, "os=linux cc=gcc")
  })
}

test "a job whose file was lost doesn't pass its name on" with scenarios {
  text = """
    axis os: linux, macos
    axis db: pg, mysql, maria
    forbid db=maria os=macos
    forbid db=mysql os=macos
    """
  with_matrix(two_by_two, () => {
    expect run_command("m plan").exit_code == 0
    remove_file("plan/jobs/job-004.json")
    if each(false, true) { write_with_crlf("plan/coverage.csv") }
    write_file("m", text)
    expect summary_of("m plan --keep plan") == """
      job      group  time  os     db
      job-001      1    0s  linux  pg
      job-002      1    0s  linux  mysql
      job-003      1    0s  macos  pg
      job-005      1    0s  linux  maria

      group  jobs  time
      1         4    0s

      4 jobs cover 4 of 4 permitted pairs.
      Kept 3, added 1, dropped 0, moved 0.

      """
  })
}

test "numbers go on from the highest name in the table's last column" with scenarios {
  (rows, last) = each(
    ("", "job-009\n"),
    ("a=x,b=y,covered,job-999 job-1000 job-020\na=x,b=z,impossible,\n", "job-1002\n"),
    ("a=job-900,b=job-901,covered,job-020", "job-022\n"),
    ("a=x,b=y,covered,\"job-020 job-030\"\n", "job-032\n"),
    ("a=x,b=y,covered,mine job-0900 job-99999999999999999999\n", "job-009\n"),
  )
  with_matrix(small, () => {
    write_old_job("job-007", 1, "os=linux cc=gcc")
    write_file("old/coverage.csv", "first,second,status,jobs\n{rows}")
    expect summary_of("m out --keep old").ends_with("Kept 1, added 2, dropped 0, moved 0.\n")
    expect read_file("out/last-job.txt") == last
  })
}

test "a table with its names in quotes can be kept, but not replaced" with scenarios {
  table = """
    first,second,status,jobs
    os=linux,db=pg,covered,"job-001"
    os=linux,db=mysql,covered,"job-002"
    os=macos,db=pg,covered,"job-003"
    os=macos,db=mysql,covered,"job-009"

    """
  with_matrix(two_by_two, () => {
    write_old_job("job-001", 1, "os=linux db=pg")
    write_old_job("job-002", 1, "os=linux db=mysql")
    write_old_job("job-003", 1, "os=macos db=pg")
    write_file("old/coverage.csv", table)
    old_files = files_in("old")
    expect summary_of("m plan --keep old") == """
      job      group  time  os     db
      job-001      1    0s  linux  pg
      job-002      1    0s  linux  mysql
      job-003      1    0s  macos  pg
      job-010      1    0s  macos  mysql

      group  jobs  time
      1         4    0s

      4 jobs cover 4 of 4 permitted pairs.
      Kept 3, added 1, dropped 0, moved 0.

      """
    expect run_command("m old") == refusal(
      3,
      "old wasn't replaced, because it holds jobs/job-001.json, which isn't part of a plan",
    )
    expect files_in("old") == old_files
  })
}

test "running out of numbers is refused" with scenarios {
  with_matrix(small, () => {
    write_old_job("job-{Int.max_value() - 1}", 1, "os=linux cc=gcc")
    expect run_command("m out --keep old") == refusal(2, "old leaves no numbers for new jobs")
  })
}

// --- Folders that can't be kept ---

test "a folder that's missing or has no jobs can't be kept" with scenarios {
  with_matrix(small, () => {
    expect run_command("m out --keep olde") == refusal(2, "olde: no such file or folder")
    write_file(each("old/last-job.txt", "old/jobs/notes.txt"), "job-001\n")
    expect run_command("m out --keep old") == refusal(2, "old has no jobs to keep")
    expect read_file("out/coverage.csv") is none
  })
}

test "a job's file that isn't of the command's form is named" with scenarios {
  (right, wrong) = each(
    ("job-002", "job-001"),
    ("}}", "}"),
    (`"required": false, `, ""),
    (`"required"`, `"note": "mine", "required"`),
    (`"group": 1`, `"group": 0`),
    (`"group": 1`, `"group": "1"`),
    ("60", "-1"),
    (`"gcc"`, "3.1"),
    (`"cc"`, `"os"`),
  )
  with_matrix(small, () => {
    write_old_job("job-001", 1, "os=linux cc=gcc")
    job = job_json("job-002", 1, "os=windows cc=gcc")
    write_file("old/jobs/job-002.json", job.replace(right, wrong))
    expect_blamed("old/jobs/job-002.json")
  })
}

test "a job whose name the command wouldn't write is refused" with scenarios {
  name = each("job-1", "job-0001", "job-000", "mine", "job-99999999999999999999")
  with_matrix(small, () => {
    write_old_job("job-001", 1, "os=linux cc=gcc")
    write_old_job(name, 1, "os=windows cc=gcc")
    expect_blamed("old/jobs/{name}.json")
  })
}

test "a job called job-1 can't be kept, but can be replaced if the table names it" with scenarios {
  name = each("job-1", "job-0001", "job-000", "job-9223372036854775808")
  with_matrix(small, () => {
    write_old_job(name, 1, "os=linux cc=gcc")
    write_file("old/coverage.csv", "first,second,status,jobs\nos=linux,cc=gcc,covered,{name}\n")
    expect_blamed("old/jobs/{name}.json")
    expect summary_of("m old") == summary_of("m fresh")
    expect read_file("old/jobs/{name}.json") is none
  })
}

test "a last-job.txt with any other text can't be kept" with scenarios {
  with_matrix(small, () => {
    write_old_job("job-001", 1, "os=linux cc=gcc")
    for text in not_last_jobs {
      write_file("old/last-job.txt", text)
      expect_blamed("old/last-job.txt")
    }
  })
}

test "a table that lacks a plan's first line can't be kept" with scenarios {
  text = each("", "first,second,status,jobs", "first,second,status,jobs,notes\n", "a,b,c,job-009\n")
  with_matrix(small, () => {
    write_old_job("job-001", 1, "os=linux cc=gcc")
    write_file("old/coverage.csv", text)
    expect_blamed("old/coverage.csv")
  })
}

test "an old file that can't be read is named" with scenarios {
  file = each("old/last-job.txt", "old/jobs/job-002.json", "old/coverage.csv")
  with_matrix(small, () => {
    write_old_job("job-001", 1, "os=linux cc=gcc")
    write_file("{file}/notes", "mine")
    expect_blamed(file)
  })
}

// --- Races and crashes ---

// If both started from the same plan, each would give the next name to a job of its own.
test "two runs that keep one folder act as if one ran after the other" with scenarios {
  set_time_limit(120s)
  with_matrix("axis os: linux, bsd\naxis cc: gcc", () => {
    expect run_command("m out").exit_code == 0
    write_file("m", "axis os: linux, bsd, macos\naxis cc: gcc")
    write_file("n", "axis os: linux, {each("bsd, windows", "windows")}\naxis cc: gcc")
    check_concurrent("m {each("out", "next")} --keep out", "n out --keep out -m 2", busy: ["busy"])
  })
}

test "whatever fails, a folder that's kept in place has the old plan or the new one"
    with scenarios {
  set_time_limit(120s)
  with_matrix("axis os: bsd\naxis cc: gcc", () => {
    expect run_command("m out").exit_code == 0
    write_file("m", "axis os: linux\naxis cc: gcc")
    check_all_or_nothing("m out --keep out")
  })
}
