// Runs the command on plans whose files have CR LF.
import server/scenarios { read_file, remove_file, run_command, write_file }
import ./main { files_in, small, small_plan, summary_of, with_matrix, write_with_crlf }
import ./samples { Sample }

fn write_crlf_plan() {
  expect run_command("m out -m 4").exit_code == 0
  write_file("out/last-job.txt", "job-009\n")
  for file in small_plan + ["coverage.csv", "last-job.txt"] { write_with_crlf("out/{file}") }
}

test "a plan with CR LF is replaced" with scenarios {
  with_matrix(small, () => {
    write_crlf_plan()
    expect summary_of("m out") == summary_of("m fresh")
    expect read_file("out/coverage.csv") == read_file("fresh/coverage.csv")
  })
}

test "a plan with CR LF is kept, and written with LF" with scenarios {
  out = each("out", "next")
  with_matrix(small, () => {
    write_crlf_plan()
    write_file("m", small.replace("gcc", "clang"))
    expect summary_of("m {out} -m 4 --keep out").ends_with("Kept 1, added 2, dropped 2, moved 0.\n")
    expect read_file("{out}/last-job.txt") == "job-011\n"
  })
}

test "whichever of a plan's files have CR LF, a run does just what it does with LF" (
  before: Sample,
  after: Sample,
  has_crlf: [Bool; 7],
  is_kept: Bool,
  has_own_file: Bool,
) with scenarios {
  if not before.has_plan() { return }
  command = if is_kept { "n out -m 2 --keep out" } else { "n out -m 2" }
  with_matrix(before.file(), () => {
    expect run_command("m out -m 3").exit_code == 0
    expect run_command("m out -m 3 --keep out").exit_code == 0
    if has_own_file { write_file("out/groups/group-9.txt", "job-001\nmine\n") }
    write_file("n", after.file())
    plan = files_in("out")
    expect plan.has("out/coverage.csv")
    with_lf = run_command(command)
    written = files_in("out")

    for path, _ in written { remove_file(path) }
    for at, path in plan.keys().sorted() {
      write_file(path, plan[path])
      if has_crlf[at % 7] { write_with_crlf(path) }
    }

    checked_out = files_in("out")
    expect run_command(command) == with_lf
    expect files_in("out") == if with_lf.exit_code == 0 { written } else { checked_out }
  })
}
