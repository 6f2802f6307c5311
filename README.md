# Lean Build Matrix

Turns lists of platforms, versions and options into a small set of build jobs that covers every
permitted pair of choices.

Build it with `stet release`, which writes out/main. Then:

    out/main examples/server.matrix plan --machines 3

That example has 108 combinations, and the command prints:

    job      group    time  os       compiler  database  build    checks
    job-001      1   8m30s  linux    gcc       postgres  release  none    (required)
    job-002      1  17m30s  windows  msvc      sqlite    release  none    (required)
    job-003      2     18m  linux    clang     mysql     debug    asan
    job-004      3     18m  linux    gcc       sqlite    debug    asan
    job-005      3     10m  macos    clang     postgres  debug    none
    job-006      1  24m30s  macos    clang     mysql     release  asan
    job-007      2     22m  macos    clang     sqlite    debug    asan
    job-008      2     15m  windows  gcc       mysql     debug    none
    job-009      3     15m  windows  clang     postgres  debug    none
    job-010      1     15m  windows  msvc      postgres  debug    none
    job-011      2     15m  windows  msvc      mysql     debug    none
    job-012      3     22m  macos    clang     postgres  debug    asan

    group  jobs     time
    1         4  1h5m30s
    2         4    1h10m
    3         4     1h5m

    couldn't place:
    compiler=msvc  checks=asan  every job with both has a forbidden pair

    12 jobs cover 62 of 63 permitted pairs.

## The matrix file

    axis os: linux, macos, windows       # at least two axes
    axis compiler: gcc, clang, msvc

    forbid compiler=msvc os=linux,macos  # pairs that can't go together
    require os=linux compiler=gcc        # a job to include; other axes are filled in

    time 6m                              # rough time for every job
    time os=macos,windows 4m30s          # added to the jobs that have this choice

Lines can come in any order. A value can't hold a space or a comma, and a `#` that begins a word
starts a comment.

## What it writes

| In the folder | Contents |
|-|-|
| `jobs/job-001.json`, ... | The job's `name`, `required`, `group`, `seconds` and `choices` |
| `groups/group-1.txt`, ... | The names of one machine's jobs, a line for each. `--machines` sets how many groups there are, and is 1 by default |
| `coverage.csv` | A row for each permitted pair, with its status and the jobs that have it |

A pair's status is `covered`, `impossible` or `gave-up`. It's impossible if every job with both
choices would have some other forbidden pair. On very tangled rules the search for a job gives up
after 10,000 dead ends. Raise `--max-backtracks` to search longer, or lower it to finish sooner.

Each run replaces the whole folder. It refuses a folder that holds anything but an earlier plan.

It exits with 0 when the plan is written, even if some pairs are unplaced. It exits with 1 if the
matrix has a mistake or a required job can't be built, 2 for a wrong command line or an unreadable
file, and 3 if the output can't be written.

## What's proved, and what's tested

These are proved for every matrix, from when it has been read until the plan is put into text:

- Each job has one choice from every axis, and no forbidden pair.
- Every required job is present. If a matrix or a required job is refused as ruled out, it is.
- Each permitted pair has a row in the table. A covered pair names just the jobs that have it, an
  unplaced one is in no job of the plan, and an impossible one couldn't be in any job at all.
- Each job is the only one that has some pair, or the only one that meets some `require` line.
- Each job is in exactly one group. No group takes longer than another would with any one of the
  first group's jobs added.

It's also proved that the folder is replaced only after the check of its contents has passed.

These are only tested:

- Reading the matrix, adding up a job's time, labeling a job as required and with its group, and the
  text of the summary and the files. Small generated matrices are compared with trying every
  combination.
- That the search ends and seldom gives up, and that plans are short. They aren't always the
  shortest: 13 axes of 3 values take 20 jobs or fewer, where 15 would do.
- That the check of the folder tells your files from a plan's, and that a crash, a failing disk or
  a second run leaves the old plan or the new one.
- Size. 50 axes of 10 values take about a second, and 30 axes of 30 values about 13 seconds.
  Thousands of tangled forbidden pairs can take minutes, since each pair may need a long search.
