// These tests run the real main on a simulated machine. Those of a single topic are in the files
// main_TOPIC.tests, which share the `pub` helpers here.
import server/scenarios { CommandResult, main_host, read_file, run_command, write_file }
import ./samples

pub const small = "axis os: linux, windows\naxis cc: gcc, msvc\nforbid os=linux cc=msvc\n"

// Its plan is all four combinations.
pub const two_by_two = "axis os: linux, macos\naxis db: pg, mysql\n"

// Only four jobs are possible, and none has both msvc and musl.
pub const timed = """
  axis os: linux, windows
  axis cc: gcc, msvc
  axis libc: musl, native
  forbid os=linux cc=msvc
  forbid os=windows libc=musl
  require os=windows cc=msvc
  time 5m
  time os=windows 1h
  time libc=musl 30s
  """

// The files that `small` gives with -m 4. The last group is empty.
pub const small_plan: List<Text> = [
  "jobs/job-001.json", "jobs/job-002.json", "jobs/job-003.json",
  "groups/group-1.txt", "groups/group-2.txt", "groups/group-3.txt", "groups/group-4.txt",
]

pub const not_last_jobs: List<Text> = [
  "", "mine\n", "job-033", "job-033\r", "job-033\r\r\n", "job-033\n\n", "job-033\nmine\n",
  " job-033\n", "job-33\n", "job-0033\n", "job-000\n", "job-+33\n", "job--33\n",
  "job-99999999999999999999\n",
]

// Runs a test's commands on a machine where the file m has this text.
pub fn with_matrix(text: Str, scene: fn()) {
  scenarios.run(main, autostart: false, files: [("m", text)], scene)
}

pub fn refusal(exit_code: Int, message: Str) -> CommandResult {
  CommandResult { exit_code, stderr: "lean-matrix: {message}\n" }
}

// The command has to succeed.
pub fn summary_of(command: Str) -> Text {
  run = run_command(command)
  expect run.exit_code == 0 and run.stderr == ""
  run.stdout
}

// `choices` is written as in a `require` line.
pub fn job_json(name: Str, group: Int, choices: Str) -> Text {
  members = choices.replace(" ", `", "`).replace("=", `": "`)
  """
    \{"name": "{name}", "required": false, "group": {group}, "seconds": 60,
    "choices": \{"{members}"}}
    """
}

pub fn write_old_job(name: Str, group: Int, choices: Str) {
  write_file("old/jobs/{name}.json", job_json(name, group, choices))
}

// As Git leaves it after a checkout with core.autocrlf=true.
pub fn write_with_crlf(file: Str) {
  text = read_file(file) else panic("the plan has this file")
  write_file(file, text.replace("\n", "\r\n"))
}

// Every file below the folder, by its path.
pub fn files_in(folder: Str) -> Map<Text, Text> {
  main_host().edit_disk(disk => {
    var files = Map<Text, Text>()
    for path, contents in disk.files {
      if path.starts_with("{folder}/") { files[path] = contents.utf8_lossy() }
    }

    files
  })
}

const timed_summary = """
  job      group   time  os       cc    libc
  job-001      1   1h5m  windows  msvc  native  (required)
  job-002      1  5m30s  linux    gcc   musl
  job-003      2     5m  linux    gcc   native
  job-004      2   1h5m  windows  gcc   native

  group  jobs      time
  1         2  1h10m30s
  2         2     1h10m

  couldn't place:
  cc=msvc  libc=musl  every job with both has a forbidden pair

  4 jobs cover 9 of 10 permitted pairs.

  """

// The only job has `ok` on every axis. With the values in this order and no backtracking, the
// search for a first job finds it, and the search for each of its pairs goes astray.
const one_lucky_job = """
  axis x0: a, b, c, ok
  axis y0: ok, b, c, a
  axis x1: a, ok, c, b
  axis y1: a, b, c, ok
  axis x2: ok, c, b, a
  axis y2: c, a, b, ok
  forbid x0=a,b,c y0=ok,a,b,c
  forbid x1=a,b,c y1=ok,a,b,c
  forbid x2=a,b,c y2=ok,a,b,c
  forbid x0=ok y0=a,b,c
  forbid x1=ok y1=a,b,c
  forbid x2=ok y2=a,b,c
  """

// --- Plans ---

test "the summary shows the jobs, the groups and the unplaced pairs" with scenarios {
  with_matrix(timed, () => {
    expect run_command("m out --machines 2") == CommandResult { stdout: timed_summary }
  })
}

test "lines come in any order, and a # inside a word starts no comment" with scenarios {
  text = """
    # Lines may come in any order.
    time os=windows 1h  # slow
    forbid os=linux lang=c#
    forbid os=windows libc=musl
    require lang=c#

    axis os: linux, windows
    axis lang: c, c#
    axis libc: musl, native
    time 4m30s
    time libc=musl 45s

    """
  with_matrix(text, () => {
    expect summary_of("m plan --machines 2") == """
      job      group     time  os       lang  libc
      job-001      1  1h4m30s  windows  c#    native  (required)
      job-002      1    5m15s  linux    c     musl
      job-003      2    4m30s  linux    c     native
      job-004      2  1h4m30s  windows  c     native

      group  jobs     time
      1         2  1h9m45s
      2         2     1h9m

      couldn't place:
      lang=c#  libc=musl  every job with both has a forbidden pair

      4 jobs cover 9 of 10 permitted pairs.

      """
  })
}

test "spare machines are listed with no jobs" with scenarios {
  with_matrix("axis os: linux\naxis db: pg\ntime 90s\n", () => {
    expect summary_of("m plan -m 3") == """
      job      group   time  os     db
      job-001      1  1m30s  linux  pg

      group  jobs   time
      1         1  1m30s
      2         0     0s
      3         0     0s

      1 job covers 1 of 1 permitted pair.

      """
  })
}

test "a plan has a job, even if the search gives up on every pair" with scenarios {
  with_matrix(one_lucky_job, () => {
    run = run_command("m out --max-backtracks 0")
    expect run.exit_code == 0
    expect run.stdout.lines().last() == "1 job covers 15 of 195 permitted pairs."
    expect read_file("out/groups/group-1.txt") == "job-001\n"
  })
}

test "unplaced pairs exit with 0, and a higher limit settles those given up" with scenarios {
  with_matrix(samples.crowded(), () => {
    (options, status) = each(("--max-backtracks 3", "gave-up"), ("", "impossible"))
    expect run_command("m out {options}").exit_code == 0
    expect read_file("out/coverage.csv") is some(table)
      and table.contains("\ng0=s0,room=small,{status},\n")
  })
}

// --- Refusals ---

test "a missing file or a wrong command line exits with 2" with scenarios {
  with_matrix(small, () => {
    expect run_command("x out") == refusal(2, "x: no such file or folder")
    expect run_command(
      each("", "m", "m out -m 0", "m out -m 10001", "m out --max-backtracks -1")
    ).exit_code == 2
  })
}

test "a mistake is reported with its line" with scenarios {
  with_matrix("{small}forbid os=bsd cc=gcc", () => {
    expect run_command("m out") == refusal(1, "m:4: os has no value 'bsd'")
  })
}

test "a blank line counts toward a mistake's line, and nothing is written" with scenarios {
  with_matrix("{two_by_two}\nforbid os=macos db=mysq\n", () => {
    expect run_command("m plan") == refusal(1, "m:4: db has no value 'mysq'")
    expect files_in("plan").is_empty()
  })
}

test "fewer than two axes are refused" with scenarios {
  with_matrix(each("", "axis os: linux, windows"), () => {
    expect run_command("m out") == refusal(1, "m: it takes at least two axes to make a pair")
  })
}

test "a matrix with no job is refused" with scenarios {
  with_matrix(samples.seating(4, 3), () => {
    expect run_command("m out") == refusal(1, "m: the forbidden pairs rule out every job")
    expect run_command("m out --max-backtracks 1")
      == refusal(1, "m: the search for a first job gave up: try a larger --max-backtracks")
  })
}

test "with no backtracks, the first dead end stops the search for a first job" with scenarios {
  text = """
    axis a: x, y
    axis b: x, y
    axis c: x, y
    forbid a=x b=x
    forbid a=y b=y
    forbid a=x c=x
    forbid a=y c=y
    forbid b=x c=x
    forbid b=y c=y
    """
  with_matrix(text, () => {
    expect run_command("m plan --max-backtracks 0")
      == refusal(1, "m: the search for a first job gave up: try a larger --max-backtracks")
    expect files_in("plan").is_empty()
  })
}

test "a required job that can't be built is refused, with the choices to blame" with scenarios {
  with_matrix("{small}axis db: pg, my\nrequire cc=msvc db=pg os=linux", () => {
    expect run_command("m out")
      == refusal(1, "m:5: the forbidden pairs rule out every job with os=linux and cc=msvc")
  })
}

test "a required job is refused if its choices leave nothing for another axis" with scenarios {
  text = """
    axis os: linux, windows
    axis cc: gcc, msvc
    axis libc: musl, native
    forbid os=linux cc=msvc
    forbid os=windows libc=musl
    require cc=msvc libc=musl
    """
  with_matrix(text, () => {
    expect run_command("m plan")
      == refusal(1, "m:6: the forbidden pairs rule out every job with cc=msvc and libc=musl")
    expect files_in("plan").is_empty()
  })
}

test "a required job whose search gives up is refused" with scenarios {
  with_matrix("require room=small\n{samples.crowded()}", () => {
    expect run_command("m out")
      == refusal(1, "m:1: the forbidden pairs rule out every job with room=small")
    expect run_command("m out --max-backtracks 3")
      == refusal(1, "m:1: the search for this job gave up: try a larger --max-backtracks")
  })
}
