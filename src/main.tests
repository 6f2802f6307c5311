// These tests run the real main on a simulated machine. Those of a single topic are in the files
// main_TOPIC.tests, which share the `pub` helpers here.
import file_details
import io
import server/scenarios {
  CommandResult, check_all_or_nothing, check_concurrent, main_host, read_file, remove_file,
  run_command, write_file,
}
import ./samples { Sample }

pub const small = "axis os: linux, windows\naxis cc: gcc, msvc\nforbid os=linux cc=msvc\n"

// Its plan is all four combinations.
pub const two_by_two = "axis os: linux, macos\naxis db: pg, mysql\n"

pub const not_last_jobs: List<Text> = [
  "", "mine\n", "job-033", "job-033\r", "job-033\r\r\n", "job-033\n\n", "job-033\nmine\n",
  " job-033\n", "job-33\n", "job-0033\n", "job-000\n", "job-+33\n", "job--33\n",
  "job-99999999999999999999\n",
]

// Runs a test's commands on a machine where the file m has this text.
pub fn with_matrix(text: Str, scene: fn()) {
  scenarios.run(main, autostart: false, files: [("m", text)], scene)
}

pub fn refusal(exit_code: Int, message: Str) -> CommandResult {
  CommandResult { exit_code, stderr: "lean-matrix: {message}\n" }
}

// The command has to succeed.
pub fn summary_of(command: Str) -> Text {
  run = run_command(command)
  expect run.exit_code == 0 and run.stderr == ""
  run.stdout
}

// `choices` is written as in a `require` line.
pub fn job_json(name: Str, group: Int, choices: Str) -> Text {
  members = choices.replace(" ", `", "`).replace("=", `": "`)
  """
    \{"name": "{name}", "required": false, "group": {group}, "seconds": 60,
    "choices": \{"{members}"}}
    """
}

pub fn write_old_job(name: Str, group: Int, choices: Str) {
  write_file("old/jobs/{name}.json", job_json(name, group, choices))
}

// As Git leaves it after a checkout with core.autocrlf=true.
pub fn write_with_crlf(file: Str) {
  text = read_file(file) else panic("the plan has this file")
  write_file(file, text.replace("\n", "\r\n"))
}

// Only four jobs are possible, and none has both msvc and musl.
const timed = """
  axis os: linux, windows
  axis cc: gcc, msvc
  axis libc: musl, native
  forbid os=linux cc=msvc
  forbid os=windows libc=musl
  require os=windows cc=msvc
  time 5m
  time os=windows 1h
  time libc=musl 30s
  """

const timed_summary = """
  job      group   time  os       cc    libc
  job-001      1   1h5m  windows  msvc  native  (required)
  job-002      1  5m30s  linux    gcc   musl
  job-003      2     5m  linux    gcc   native
  job-004      2   1h5m  windows  gcc   native

  group  jobs      time
  1         2  1h10m30s
  2         2     1h10m

  couldn't place:
  cc=msvc  libc=musl  every job with both has a forbidden pair

  4 jobs cover 9 of 10 permitted pairs.

  """

test "the summary shows the jobs, the groups and the unplaced pairs" with scenarios {
  with_matrix(timed, () => {
    expect run_command("m out --machines 2") == CommandResult { stdout: timed_summary }
  })
}

test "a mistake is reported with its line" with scenarios {
  with_matrix("{small}forbid os=bsd cc=gcc", () => {
    expect run_command("m out") == refusal(1, "m:4: os has no value 'bsd'")
  })
}

test "fewer than two axes are refused" with scenarios {
  with_matrix(each("", "axis os: linux, windows"), () => {
    expect run_command("m out") == refusal(1, "m: it takes at least two axes to make a pair")
  })
}

test "a missing file or a wrong command line exits with 2" with scenarios {
  with_matrix(small, () => {
    expect run_command("x out") == refusal(2, "x: no such file or folder")
    expect run_command(
      each("", "m", "m out -m 0", "m out -m 10001", "m out --max-backtracks -1")
    ).exit_code == 2
  })
}

test "a matrix with no job is refused" with scenarios {
  with_matrix(samples.seating(4, 3), () => {
    expect run_command("m out") == refusal(1, "m: the forbidden pairs rule out every job")
    expect run_command("m out --max-backtracks 1")
      == refusal(1, "m: the search for a first job gave up: try a larger --max-backtracks")
  })
}

// The only job has `ok` on every axis. With the values in this order and no backtracking, the
// search for a first job finds it, and the search for each of its pairs goes astray.
const one_lucky_job = """
  axis x0: a, b, c, ok
  axis y0: ok, b, c, a
  axis x1: a, ok, c, b
  axis y1: a, b, c, ok
  axis x2: ok, c, b, a
  axis y2: c, a, b, ok
  forbid x0=a,b,c y0=ok,a,b,c
  forbid x1=a,b,c y1=ok,a,b,c
  forbid x2=a,b,c y2=ok,a,b,c
  forbid x0=ok y0=a,b,c
  forbid x1=ok y1=a,b,c
  forbid x2=ok y2=a,b,c
  """

test "a plan has a job, even if the search gives up on every pair" with scenarios {
  with_matrix(one_lucky_job, () => {
    run = run_command("m out --max-backtracks 0")
    expect run.exit_code == 0
    expect run.stdout.lines().last() == "1 job covers 15 of 195 permitted pairs."
    expect read_file("out/groups/group-1.txt") == "job-001\n"
  })
}

test "a required job that can't be built is refused, with the choices to blame" with scenarios {
  with_matrix("{small}axis db: pg, my\nrequire cc=msvc db=pg os=linux", () => {
    expect run_command("m out")
      == refusal(1, "m:5: the forbidden pairs rule out every job with os=linux and cc=msvc")
  })
}

test "a required job whose search gives up is refused" with scenarios {
  with_matrix("require room=small\n{samples.crowded()}", () => {
    expect run_command("m out")
      == refusal(1, "m:1: the forbidden pairs rule out every job with room=small")
    expect run_command("m out --max-backtracks 3")
      == refusal(1, "m:1: the search for this job gave up: try a larger --max-backtracks")
  })
}

test "the plan is written to the folder" with scenarios {
  with_matrix(timed, () => {
    expect run_command("m out -m 2").exit_code == 0
    expect read_file("out/groups/group-2.txt") == "job-003\njob-004\n"
    expect read_file("out/jobs/job-001.json") is some(job) and job.contains(`"cc": "msvc"`)
    expect read_file("out/coverage.csv") is some(table)
      and table.starts_with("first,second,status,jobs\nos=linux,cc=gcc,covered,job-002 job-003\n")
  })
}

test "unplaced pairs exit with 0, and a higher limit settles those given up" with scenarios {
  with_matrix(samples.crowded(), () => {
    (options, status) = each(("--max-backtracks 3", "gave-up"), ("", "impossible"))
    expect run_command("m out {options}").exit_code == 0
    expect read_file("out/coverage.csv") is some(table)
      and table.contains("\ng0=s0,room=small,{status},\n")
  })
}

test "a shorter plan leaves nothing of the one before" with scenarios {
  with_matrix(timed, () => {
    expect run_command("m out -m 2").exit_code == 0
    write_file("m", small)
    expect run_command("m out").exit_code == 0
    expect read_file("out/groups/group-1.txt") == "job-001\njob-002\njob-003\n"
    expect read_file("out/groups/group-2.txt") is none
    expect read_file("out/jobs/job-004.json") is none
  })
}

test "a refused matrix leaves the earlier plan" with scenarios {
  with_matrix(small, () => {
    expect run_command("m out").exit_code == 0
    table = read_file("out/coverage.csv")
    write_file("m", "{small}require os=linux cc=msvc")
    expect run_command("m out").exit_code == 1
    expect read_file("out/coverage.csv") == table
  })
}

fn not_replaced(name: Str) -> CommandResult {
  refusal(3, "out wasn't replaced, because it holds {name}, which isn't part of a plan")
}

test "a file that was added to a plan isn't lost" with scenarios {
  name = each("notes.txt", ".keep", "jobs/job-mine.json", "jobs/job-001.json.bak", "groups/g-1.txt")
  with_matrix(small, () => {
    expect run_command("m out").exit_code == 0
    write_file("out/{name}", "mine")
    expect run_command("m out") == not_replaced(name)
    expect read_file("out/{name}") == "mine"
  })
}

test "a job or a group that was added by hand isn't lost" with scenarios {
  name = each("jobs/job-004.json", "jobs/job-1.json", "groups/group-2024.txt")
  with_matrix(small, () => {
    expect run_command("m out").exit_code == 0
    write_file("out/{name}", "mine")
    expect run_command("m out") == not_replaced(name)
    expect read_file("out/{name}") == "mine"
  })
}

test "a fresh plan replaces one that has a last-job.txt" with scenarios {
  with_matrix(small, () => {
    fresh = run_command("m out")
    write_file("out/last-job.txt", "job-033\n")
    expect run_command("m out") == fresh
    expect read_file("out/last-job.txt") is none
  })
}

test "a last-job.txt with any other text isn't lost" with scenarios {
  with_matrix(small, () => {
    expect run_command("m out").exit_code == 0
    for text in not_last_jobs {
      write_file("out/last-job.txt", text)
      expect run_command("m out") == not_replaced("last-job.txt")
      expect read_file("out/last-job.txt") == text
    }
  })
}

type UpToFive = Int where 0 <= it <= 5

// The files that `small` gives with -m 4. The last group is empty.
const small_plan: List<Text> = [
  "jobs/job-001.json", "jobs/job-002.json", "jobs/job-003.json",
  "groups/group-1.txt", "groups/group-2.txt", "groups/group-3.txt", "groups/group-4.txt",
]

test "a run removes only what an earlier one wrote, however much of that is left" (
  is_job: Bool,
  number: UpToFive,
  digits: UpToFive,
  notes: Text,
  is_gone: [Bool; 7],
) with scenarios {
  padded = number.zero_pad(digits)
  name: Text = if is_job { "jobs/job-{padded}.json" } else { "groups/group-{padded}.txt" }
  with_matrix(small, () => {
    expect run_command("m out -m 4").exit_code == 0
    for at, file in small_plan {
      if is_gone[at] { remove_file("out/{file}") }
    }

    if not small_plan.has(name) {
      write_file("out/{name}", "job-001\nmine{notes}")
      expect run_command("m out") == not_replaced(name)
      expect read_file("out/{name}") == "job-001\nmine{notes}"
      remove_file("out/{name}")
    }

    expect run_command("m out").exit_code == 0
  })
}

test "someone else's files with a plan's names aren't lost" with scenarios {
  (name, blamed) = each(("coverage.csv", "coverage.csv"), ("jobs/job-1.json", "jobs"))
  with_matrix(small, () => {
    write_file("out/{name}", "file,lines,branches,functions\n")
    expect run_command("m out") == not_replaced(blamed)
    expect read_file("out/{name}") == "file,lines,branches,functions\n"
  })
}

test "a file isn't replaced by the folder" with scenarios {
  with_matrix(small, () => {
    write_file("out", "mine")
    expect run_command("m out") == refusal(3, "out: it isn't a folder")
    expect read_file("out") == "mine"
  })
}

test "a folder with a plan file's name isn't lost" with scenarios {
  with_matrix(small, () => {
    expect run_command("m out").exit_code == 0
    write_file("out/jobs/job-009.json/notes", "mine")
    expect run_command("m out") == not_replaced("jobs/job-009.json")
    expect read_file("out/jobs/job-009.json/notes") == "mine"
  })
}

test "the matrix can't be overwritten" with scenarios {
  with_matrix(small, () => {
    expect run_command("m out").exit_code == 0
    write_file("out/groups/group-9.txt", small)
    (file, out) = each(("m", "m"), ("m", "."), ("out/groups/group-9.txt", "out"))
    expect run_command("{file} {out}")
      == refusal(3, "{out} wasn't replaced, because the matrix is there")
    expect read_file(file) == small
  })
}

test "a folder that can't be made is named" with scenarios {
  with_matrix(small, () => {
    expect run_command("m no/out") == refusal(3, "no/out: no such file or folder")
  })
}

test "whatever fails, the folder has the old plan or the new one" with scenarios {
  set_time_limit(120s)
  with_matrix(small, () => {
    if each(false, true) { expect run_command("m out -m 2").exit_code == 0 }
    check_all_or_nothing("m out")
  })
}

test "two runs at once act as if one ran after the other" with scenarios {
  with_matrix(small, () => {
    if each(false, true) { expect run_command("m out -m 3").exit_code == 0 }
    check_concurrent("m out", "m out -m 2", busy: ["busy"])
  })
}

fn write_crlf_plan() {
  expect run_command("m out -m 4").exit_code == 0
  write_file("out/last-job.txt", "job-009\n")
  for file in small_plan + ["coverage.csv", "last-job.txt"] { write_with_crlf("out/{file}") }
}

test "a plan with CR LF is replaced" with scenarios {
  with_matrix(small, () => {
    write_crlf_plan()
    expect summary_of("m out") == summary_of("m fresh")
    expect read_file("out/coverage.csv") == read_file("fresh/coverage.csv")
  })
}

test "a plan with CR LF is kept, and written with LF" with scenarios {
  out = each("out", "next")
  with_matrix(small, () => {
    write_crlf_plan()
    write_file("m", small.replace("gcc", "clang"))
    expect summary_of("m {out} -m 4 --keep out").ends_with("Kept 1, added 2, dropped 2, moved 0.\n")
    expect read_file("{out}/last-job.txt") == "job-011\n"
  })
}

// Every file below the folder, by its path.
fn files_in(folder: Str) -> Map<Text, Text> {
  main_host().edit_disk(disk => {
    var files = Map<Text, Text>()
    for path, contents in disk.files {
      if path.starts_with("{folder}/") { files[path] = contents.utf8_lossy() }
    }

    files
  })
}

test "whichever of a plan's files have CR LF, a run does just what it does with LF" (
  before: Sample,
  after: Sample,
  has_crlf: [Bool; 7],
  is_kept: Bool,
  has_own_file: Bool,
) with scenarios {
  if not before.has_plan() { return }
  command = if is_kept { "n out -m 2 --keep out" } else { "n out -m 2" }
  with_matrix(before.file(), () => {
    expect run_command("m out -m 3").exit_code == 0
    expect run_command("m out -m 3 --keep out").exit_code == 0
    if has_own_file { write_file("out/groups/group-9.txt", "job-001\nmine\n") }
    write_file("n", after.file())
    plan = files_in("out")
    expect plan.has("out/coverage.csv")
    with_lf = run_command(command)
    written = files_in("out")

    for path, _ in written { remove_file(path) }
    for at, path in plan.keys().sorted() {
      write_file(path, plan[path])
      if has_crlf[at % 7] { write_with_crlf(path) }
    }

    checked_out = files_in("out")
    expect run_command(command) == with_lf
    expect files_in("out") == if with_lf.exit_code == 0 { written } else { checked_out }
  })
}

const two_by_two_summary = """
  job      group  time  os     db
  job-001      1    0s  linux  pg
  job-002      1    0s  linux  mysql
  job-003      1    0s  macos  pg
  job-004      1    0s  macos  mysql

  group  jobs  time
  1         4    0s

  4 jobs cover 4 of 4 permitted pairs.

  """

const two_by_two_spread = """
  job      group  time  os     db
  job-001      2    0s  linux  pg
  job-002      2    0s  linux  mysql
  job-003      1    0s  macos  pg
  job-004      1    0s  macos  mysql

  group  jobs  time
  1         2    0s
  2         2    0s

  4 jobs cover 4 of 4 permitted pairs.
  Kept 4, added 0, dropped 0, moved 2.

  """

fn names_here() -> List<Text> { main_host().run_function(() => io.list_names(".")) }

test "a run leaves nothing beside the folder, whether or not it's refused" with scenarios {
  with_matrix(two_by_two, () => {
    names = (names_here() + ["out"]).sorted()
    expect summary_of("m out") == two_by_two_summary
    expect names_here() == names

    renamed = run_command("m out --keep out --rename os=db")
    expect renamed.exit_code == 2 and renamed.stdout == "" and renamed.stderr.contains("os=db")
    expect names_here() == names

    expect summary_of("m out -m 2 --keep out") == two_by_two_spread
    expect names_here() == names

    write_file("out/notes.txt", "mine\n")
    expect run_command("m out") == not_replaced("notes.txt")
    expect run_command("m nowhere/out") == refusal(3, "nowhere/out: no such file or folder")
    expect names_here() == names
  })
}

// The simulated disk has no access lists, so test/access.py has the cases with those.
test "an ordinary user's plan is refused while a folder of it is read-only" with scenarios {
  frozen = each("out", "out/jobs", "out/groups")
  command = each("m out -m 2", "m out -m 2 --keep out")
  folder = Path.inside(".", frozen) else panic("it's a relative path")
  with_matrix(two_by_two, () => {
    main_host().edit_disk(disk => { disk.user = 1000 })
    expect run_command("m out").exit_code == 0
    names = names_here()
    plan = files_in("out")

    main_host().run_function(() => file_details.chmod(folder, 0o555))
    expect run_command(command) == refusal(3, "out: access is denied")
    expect names_here() == names and files_in("out") == plan

    main_host().run_function(() => file_details.chmod(folder, 0o755))
    expect run_command(command).exit_code == 0
    expect names_here() == names and files_in("out").has("out/groups/group-2.txt")
  })
}
