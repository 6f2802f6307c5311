// Runs the command with `--rename`.
import server/scenarios { CommandResult, check_concurrent, read_file, run_command, write_file }
import ./main { refusal, summary_of, two_by_two, with_matrix, write_old_job }

const databases = "axis os: linux, macos\naxis database: pg, mysql, sqlite\ntime 300s\n"

fn write_db_jobs() {
  write_old_job("job-001", 1, "os=linux db=sqlite")
  write_old_job("job-002", 2, "os=macos db=pg")
  write_old_job("job-003", 2, "os=linux db=mysql")
  write_old_job("job-005", 1, "os=macos db=sqlite")
  write_old_job("job-006", 1, "os=linux db=pg")
  write_old_job("job-008", 2, "os=macos db=mysql")
}

fn stays_refusal(given: Str, axis: Str) -> CommandResult {
  problem = "{axis} stays, since the matrix has it with an old job's value"
  refusal(2, "--rename {given}: {problem}. If this rename is already made, remove the option")
}

// --- Renames that are obeyed ---

test "a kept plan follows an axis to its new name, and the option can stay" with scenarios {
  summary = """
    job      group  time  os     database
    job-001      1    5m  linux  sqlite
    job-002      2    5m  macos  pg
    job-003      2    5m  linux  mysql
    job-005      1    5m  macos  sqlite
    job-006      1    5m  linux  pg
    job-008      2    5m  macos  mysql

    group  jobs  time
    1         3   15m
    2         3   15m

    6 jobs cover 6 of 6 permitted pairs.
    Kept 6, added 0, dropped 0, moved 0.

    """
  with_matrix(databases, () => {
    write_db_jobs()
    expect summary_of("m plan -m 2 --keep old --rename db=database") == summary
    expect read_file("plan/jobs/job-001.json") is some(job)
      and job.contains(`"database": "sqlite"`)
      and not job.contains(`"db"`)
    expect summary_of("m plan -m 2 --keep plan --rename db=database") == summary
  })
}

test "jobs are still dropped when several axes are renamed" with scenarios {
  text = """
    axis database: pg, sqlite, maria
    axis platform: linux, macos
    forbid database=maria platform=macos
    forbid database=pg platform=macos
    require database=pg
    time 300s
    time platform=macos 240s
    """
  with_matrix(text, () => {
    write_db_jobs()
    expect summary_of("m plan -m 2 --keep old --rename os=platform --rename db=database") == """
      job      group  time  database  platform
      job-001      1    5m  sqlite    linux
      job-005      2    9m  sqlite    macos
      job-006      1    5m  pg        linux     (required)
      job-009      2    5m  maria     linux

      group  jobs  time
      1         2   10m
      2         2   14m

      dropped:
      job-002  ruled out
      job-003  a choice is gone
      job-008  a choice is gone

      4 jobs cover 4 of 4 permitted pairs.
      Kept 3, added 1, dropped 3, moved 1.

      """
  })
}

test "two axes with different values swap names in one run" with scenarios {
  with_matrix(two_by_two, () => {
    expect run_command("m old").exit_code == 0
    write_file("m", "axis db: linux, macos\naxis os: pg, mysql\n")
    expect summary_of("m plan --keep old --rename os=db --rename db=os") == """
      job      group  time  db     os
      job-001      1    0s  linux  pg
      job-002      1    0s  linux  mysql
      job-003      1    0s  macos  pg
      job-004      1    0s  macos  mysql

      group  jobs  time
      1         4    0s

      4 jobs cover 4 of 4 permitted pairs.
      Kept 4, added 0, dropped 0, moved 0.

      """
  })
}

test "two runs that rename an axis in one folder act as if one ran after the other" with scenarios {
  set_time_limit(120s)
  with_matrix("axis os: linux, bsd\naxis cc: gcc", () => {
    expect run_command("m out").exit_code == 0
    write_file("m", "axis system: macos, bsd, linux\naxis cc: gcc")
    write_file("n", "axis system: windows, bsd, linux\naxis cc: gcc")
    options = "--keep out --rename os=system"
    check_concurrent("m out {options}", "n out {options}", busy: ["busy"])
  })
}

// --- Renames that are wrong in themselves ---

test "--rename needs --keep" with scenarios {
  with_matrix(databases, () => {
    expect run_command("m plan --rename {each("db=database", "db")}")
      == refusal(2, "--rename needs --keep")
    expect read_file("plan/coverage.csv") is none
  })
}

test "a rename that's wrong is shown as it was given" with scenarios {
  malformed = "expected OLD=NEW, with two different axis names"
  (earlier, given, problem) = each(
    ("", "db:database", malformed),
    ("", "-db=database", malformed),
    ("", "os=os", malformed),
    ("--rename db=database", "store=database", "two axes are renamed to database"),
    ("--rename db=database", "db=os", "db is renamed twice"),
    ("", "db=Database", "the matrix has no axis Database"),
    ("", "bd=database", "no old job has a choice on bd or on database"),
  )
  with_matrix(databases, () => {
    write_db_jobs()
    expect run_command("m plan --keep old {earlier} --rename {given}")
      == refusal(2, "--rename {given}: {problem}")
    expect read_file("plan/coverage.csv") is none
  })
}

// --- Renames that touch an axis that stays ---

test "a rename doesn't copy an axis that stays" with scenarios {
  with_matrix("axis os: linux, macos\naxis db: pg, mysql, sqlite\naxis host: linux, macos", () => {
    write_db_jobs()
    expect run_command("m plan --keep old --rename os=host") == stays_refusal("os=host", "os")
  })
}

test "a rename isn't ignored because its axes share values" with scenarios {
  with_matrix("axis tls: on, off\naxis ssl: on, off\n", () => {
    expect run_command("m plan").exit_code == 0
    table = read_file("plan/coverage.csv")
    write_file("m", "axis tls: on, off\naxis ssl: on, off\naxis legacy: on, off\n")
    expect run_command("m plan --keep plan --rename ssl=legacy --rename tls=ssl")
      == stays_refusal("ssl=legacy", "ssl")
    expect read_file("plan/coverage.csv") == table
  })
}

test "a rename drops no job because a new axis has its OLD and one of its values" with scenarios {
  text = "axis os: linux, macos\naxis db: none, pg, mysql\n"
  with_matrix(text, () => {
    expect run_command("m old").exit_code == 0
    write_file("m", "{text.replace("db", "database")}axis db: none, seeded\n")
    expect run_command("m plan --keep old --rename db=database")
      == stays_refusal("db=database", "db")
    expect read_file("plan/coverage.csv") is none
  })
}

test "a rename whose OLD is still an axis is made once, and then refused" with scenarios {
  (text, first, others) = each(
    ("axis db: linux, macos\naxis os: pg, mysql, sqlite", "os=db", "--rename db=os"),
    ("axis db: linux, macos\naxis store: pg, mysql, sqlite", "db=store", "--rename os=db"),
    ("axis os: linux, macos\naxis db: big, small\naxis store: pg, mysql, sqlite", "db=store", ""),
  )
  with_matrix(text, () => {
    write_db_jobs()
    renames = "--rename {first} {others}"
    expect not summary_of("m plan -m 2 --keep old {renames}").contains("a choice is gone")
    table = read_file("plan/coverage.csv")
    expect run_command("m plan -m 2 --keep plan {renames}")
      == stays_refusal(first, first.cut('=').0)
    expect read_file("plan/coverage.csv") == table
    expect summary_of("m plan -m 2 --keep plan").ends_with("added 0, dropped 0, moved 0.\n")
    expect read_file("plan/coverage.csv") == table
  })
}

test "a leftover rename is refused once jobs have a new axis called OLD" with scenarios {
  renamed = two_by_two.replace("db", "database")
  command = "m plan --keep plan --rename db=database"
  with_matrix(two_by_two, () => {
    expect run_command("m plan").exit_code == 0
    write_file("m", renamed)
    expect summary_of(command).ends_with("Kept 4, added 0, dropped 0, moved 0.\n")
    write_file("m", "{renamed}axis db: empty, seeded\n")
    expect summary_of(command).contains("Kept 4, ")
    table = read_file("plan/coverage.csv")

    is_removed = each(true, false)
    if is_removed { write_file("m", renamed) }
    expect run_command(command)
      == stays_refusal("db=database", if is_removed { "database" } else { "db" })
    expect read_file("plan/coverage.csv") == table
  })
}

test "axes that share values are swapped by way of spare names, and not at once" with scenarios {
  with_matrix("axis a: on, off\naxis b: on, off", () => {
    expect run_command("m out").exit_code == 0
    table = read_file("out/coverage.csv") else panic("the plan was written")
    write_file("m", "axis b: on, off\naxis a: on, off")
    expect run_command("m out --keep out --rename a=b --rename b=a") == stays_refusal("a=b", "a")
    expect read_file("out/coverage.csv") == table

    write_file("spare", "axis x: on, off\naxis y: on, off")
    expect run_command("spare out --keep out --rename a=x --rename b=y").exit_code == 0
    expect run_command("m out --keep out --rename x=b --rename y=a").exit_code == 0
    expect read_file("out/coverage.csv") == table.replace("\na=", "\nb=").replace(",b=", ",a=")
  })
}
