// These tests run the real main on a simulated machine.
import server/scenarios { CommandResult, run_command }
import ./samples

const small = "axis os: linux, windows\naxis cc: gcc, msvc\nforbid os=linux cc=msvc\n"

// Runs a test's commands on a machine where the file m has this text.
fn with_matrix(text: Str, scene: fn()) {
  scenarios.run(main, autostart: false, files: [("m", text)], scene)
}

fn refusal(exit_code: Int, message: Str) -> CommandResult {
  CommandResult { exit_code, stderr: "lean-matrix: {message}\n" }
}

// Only four jobs are possible, and none has both msvc and musl.
const timed = """
  axis os: linux, windows
  axis cc: gcc, msvc
  axis libc: musl, native
  forbid os=linux cc=msvc
  forbid os=windows libc=musl
  require os=windows cc=msvc
  time 5m
  time os=windows 1h
  time libc=musl 30s
  """

const timed_summary = """
  job      group   time  os       cc    libc
  job-001      1   1h5m  windows  msvc  native  (required)
  job-002      1  5m30s  linux    gcc   musl
  job-003      2     5m  linux    gcc   native
  job-004      2   1h5m  windows  gcc   native

  group  jobs      time
  1         2  1h10m30s
  2         2     1h10m

  couldn't place:
  cc=msvc  libc=musl  every job with both has a forbidden pair

  4 jobs cover 9 of 10 permitted pairs.

  """

test "the summary shows the jobs, the groups and the unplaced pairs" with scenarios {
  with_matrix(timed, () => {
    expect run_command("m --machines 2") == CommandResult { stdout: timed_summary }
  })
}

test "a mistake is reported with its line" with scenarios {
  with_matrix("{small}forbid os=bsd cc=gcc", () => {
    expect run_command("m") == refusal(1, "m:4: os has no value 'bsd'")
  })
}

test "fewer than two axes are refused" with scenarios {
  with_matrix(each("", "axis os: linux, windows"), () => {
    expect run_command("m") == refusal(1, "m: it takes at least two axes to make a pair")
  })
}

test "a missing file or a wrong command line exits with 2" with scenarios {
  with_matrix(small, () => {
    expect run_command("x") == refusal(2, "x: no such file or folder")
    expect run_command(each("", "m -m 0", "m -m 10001", "m --max-backtracks -1")).exit_code == 2
  })
}

test "a matrix with no job is refused" with scenarios {
  with_matrix(samples.seating(4, 3), () => {
    expect run_command("m") == refusal(1, "m: the forbidden pairs rule out every job")
    expect run_command("m --max-backtracks 1")
      == refusal(1, "m: the search for a first job gave up: try a larger --max-backtracks")
  })
}

test "a required job that can't be built is refused, with the choices to blame" with scenarios {
  with_matrix("{small}axis db: pg, my\nrequire cc=msvc db=pg os=linux", () => {
    expect run_command("m")
      == refusal(1, "m:5: the forbidden pairs rule out every job with os=linux and cc=msvc")
  })
}

test "a required job whose search gives up is refused" with scenarios {
  with_matrix("require room=small\n{samples.crowded()}", () => {
    expect run_command("m")
      == refusal(1, "m:1: the forbidden pairs rule out every job with room=small")
    expect run_command("m --max-backtracks 3")
      == refusal(1, "m:1: the search for this job gave up: try a larger --max-backtracks")
  })
}
