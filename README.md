# Lean Build Matrix

Turns lists of platforms, versions and options into a small set of build jobs that covers every
permitted pair of choices.

Build it with `stet release`, which writes out/main. Then:

    out/main examples/server.matrix plan --machines 3

That example has 108 combinations, and the command prints:

    job      group    time  os       compiler  database  build    checks
    job-001      1   8m30s  linux    gcc       postgres  release  none    (required)
    job-002      1  17m30s  windows  msvc      sqlite    release  none    (required)
    job-003      2     18m  linux    clang     mysql     debug    asan
    job-004      3     18m  linux    gcc       sqlite    debug    asan
    job-005      3     10m  macos    clang     postgres  debug    none
    job-006      1  24m30s  macos    clang     mysql     release  asan
    job-007      2     22m  macos    clang     sqlite    debug    asan
    job-008      2     15m  windows  gcc       mysql     debug    none
    job-009      3     15m  windows  clang     postgres  debug    none
    job-010      1     15m  windows  msvc      postgres  debug    none
    job-011      2     15m  windows  msvc      mysql     debug    none
    job-012      3     22m  macos    clang     postgres  debug    asan

    group  jobs     time
    1         4  1h5m30s
    2         4    1h10m
    3         4     1h5m

    couldn't place:
    compiler=msvc  checks=asan  every job with both has a forbidden pair

    12 jobs cover 62 of 63 permitted pairs.

## The matrix file

    axis os: linux, macos, windows       # at least two axes
    axis compiler: gcc, clang, msvc

    forbid compiler=msvc os=linux,macos  # pairs that can't go together
    require os=linux compiler=gcc        # a job to include; other axes are filled in

    time 6m                              # rough time for every job
    time os=macos,windows 4m30s          # added to the jobs that have this choice

Lines can come in any order. A value can't hold a space or a comma, and a `#` that begins a word
starts a comment.

## What it writes

| In the folder | Contents |
|-|-|
| `jobs/job-001.json`, ... | The job's `name`, `required`, `group`, `seconds` and `choices` |
| `groups/group-1.txt`, ... | The names of one machine's jobs, a line for each. `--machines` sets how many groups there are, and is 1 by default |
| `coverage.csv` | A row for each permitted pair, with its status and the jobs that have it |

A pair's status is `covered`, `impossible` or `gave-up`. It's impossible if every job with both
choices would have some other forbidden pair. On very tangled rules the search for a job gives up
after 10,000 dead ends. Raise `--max-backtracks` to search longer, or lower it to finish sooner.
A pair whose search gave up is still covered if it can be swapped into a job that's already built.

Each run replaces the whole folder. It refuses a folder that holds anything but an earlier plan.
Edits to a plan's own files can be lost, and so is a file that's added while a run is saving.

It exits with 0 when the plan is written, even if some pairs are unplaced. It exits with 1 if the
matrix has a mistake or a required job can't be built, 2 for a wrong command line or an unreadable
file, and 3 if the output can't be written. The summary is printed last, so the plan is already
in place if that fails, or if a closed pipe ends the command with 141.

## What's proved, and what's tested

These are proved for every matrix, from its text until the plan is put into text.

Of a matrix file that's accepted:

- No line is skipped, unless it's blank or a comment.
- The axes and their values are just those of the `axis` lines.
- Two choices are forbidden together if a `forbid` line names them, and not otherwise.
- Each `require` line is kept, with just the choices that it names.
- The times are those that the `time` lines give, and 0 where they give none.

Of the plan:

- There's at least one job. Each has one choice from every axis, and no forbidden pair. No two jobs
  have the same name.
- Every `require` line is met by a job that's marked as required. The marked jobs are just those
  that are the first to meet some line.
- Each unmarked job is the only one named in some row of the table, so removing it would lose that
  pair. A marked job is the only one that has some pair, or that meets some `require` line.
- The table has exactly one row for each permitted pair, and no others. A covered pair names just
  the jobs that have it, once each. An unplaced one is in no job of the plan, and an impossible one
  couldn't be in any job at all.
- Two choices on different axes that no `forbid` line names are always covered.
- A pair is `gave-up` only if more than `--max-backtracks` different dead ends have it. A dead end
  is a part of a job that has no forbidden pair yet, but can't be finished without one. The same
  goes for giving up on a required job or a first job. Some job might still be able to hold it.
- If a matrix or a required job is refused as ruled out, it is.
- A job's time is the time for every job, plus that of each of its choices.
- There are as many groups as `--machines` says. Each job is in exactly one, and has its number.
  A group's time is the sum of its jobs' times, and no group takes longer than another would with
  any one of the first group's jobs added.
- Planning always ends. The proof doesn't say how soon.

Of saving it:

- The files that are handed over to be saved come from that plan, for the text that was read and
  the options that were given. The record for a job's file has that job's name, mark, group, time
  and choices.
- The folder is replaced only after a check that the matrix isn't in it, and that it was missing,
  was empty, or listed only a plan's names and had a plan's table that they agreed with. What
  counts as those, and where the matrix is, are only tested.

These are only tested:

- That a correct matrix is accepted, and that one with a mistake is refused, such as a misspelled
  keyword or value, a `forbid` line with three words, or a line that doesn't end with LF or CR LF.
- Reading the command line, and the exit codes and messages.
- The text of the summary and the files, and the files' names. For small generated matrices, the
  files are read back and compared with trying every combination, and the summary with the files.
- That all the files handed over are written, and to the folder that was named.
- That the search seldom gives up, and that any other pair is swapped into a job that can take it.
- That plans are short. They aren't always the shortest: 13 axes of 3 values take 20 jobs or fewer,
  where 15 would do.
- That the check of the folder tells your files from a plan's, and that a crash, a failing disk or
  a second run leaves the old plan or the new one.
- Size. 50 axes of 10 values take about a second, and 30 axes of 30 values about 13 seconds.
  Thousands of tangled forbidden pairs can take minutes, since each pair may need a long search.
  Memory grows with the square of the number of values: 8,000 take about 600 MB.

It isn't proved that the program never crashes. Indexes and sums are checked at run time, where a
bad one would stop it.
