# Lean Build Matrix

Turns lists of platforms, versions and options into a small set of build jobs that covers every
permitted pair of choices.

Build it with `stet release`, which writes out/main. Then:

    out/main examples/server.matrix plan --machines 3

That example has 108 combinations, and the command prints:

    job      group    time  os       compiler  database  build    checks
    job-001      1   8m30s  linux    gcc       postgres  release  none    (required)
    job-002      1  17m30s  windows  msvc      sqlite    release  none    (required)
    job-003      2     18m  linux    clang     mysql     debug    asan
    job-004      3     18m  linux    gcc       sqlite    debug    asan
    job-005      3     10m  macos    clang     postgres  debug    none
    job-006      1  24m30s  macos    clang     mysql     release  asan
    job-007      2     22m  macos    clang     sqlite    debug    asan
    job-008      2     15m  windows  gcc       mysql     debug    none
    job-009      3     15m  windows  clang     postgres  debug    none
    job-010      1     15m  windows  msvc      postgres  debug    none
    job-011      2     15m  windows  msvc      mysql     debug    none
    job-012      3     22m  macos    clang     postgres  debug    asan

    group  jobs     time
    1         4  1h5m30s
    2         4    1h10m
    3         4     1h5m

    couldn't place:
    compiler=msvc  checks=asan  every job with both has a forbidden pair

    12 jobs cover 62 of 63 permitted pairs.

## The matrix file

    axis os: linux, macos, windows       # at least two axes
    axis compiler: gcc, clang, msvc

    forbid compiler=msvc os=linux,macos  # pairs that can't go together
    require os=linux compiler=gcc        # a job to include; other axes are filled in

    time 6m                              # rough time for every job
    time os=macos,windows 4m30s          # added to the jobs that have this choice

Lines can come in any order. A value can't hold a space or a comma, and a `#` that begins a word
starts a comment.

Jobs with no time cost nothing, so groups can be lopsided without a time for every job.

## What it writes

| In the folder | Contents |
|-|-|
| `jobs/job-001.json`, ... | The job's `name`, `required`, `group`, `seconds` and `choices` |
| `groups/group-1.txt`, ... | The names of one machine's jobs, a line for each. `--machines` sets how many groups there are, and is 1 by default |
| `coverage.csv` | A row for each permitted pair, with its status and the jobs that have it |
| `last-job.txt` | Only with `--keep`: the highest name used so far, even by a job that was dropped |

Lines are written with LF. A plan that has CR LF, as after a checkout by Git, is kept or replaced
just the same.

A pair's status is `covered`, `impossible` or `gave-up`. It's impossible if every job with both
choices would have some other forbidden pair. On very tangled rules the search for a job gives up
after 10,000 dead ends. Raise `--max-backtracks` to search longer, or lower it to finish sooner.
A pair whose search gave up is still covered if it can be swapped into a job that's already built.

Each run replaces the whole folder. It refuses a folder that holds anything but an earlier plan.
Edits to a plan's own files can be lost, and so is a file that's added while a run is saving. Modes
and access lists inside the folder count as such edits, so set them on the folder itself.

Replacing the folder never lets in anyone whom it shut out. On Linux, its access list and its
default list, as `setfacl` sets them, are carried over with its mode. A folder with no list doesn't
pick one up from its parent. If the lists can't be carried over, the command says so, exits with 3
and leaves the folder as it was. Other kinds of list, such as NFSv4's or a Mac's, aren't carried
over.

To freeze a plan, make its folder read-only, as with `chmod a-w plan`. Unless you're root, a run
then exits with 3 and changes nothing. Once the folder is writable again, the next run replaces it.

It exits with 0 when the plan is written, even if some pairs are unplaced. It exits with 1 if the
matrix has a mistake or a required job can't be built, 2 for a wrong command line, an unreadable
file or a plan that can't be kept, and 3 if the output can't be written. The summary is printed
last, so the plan is already in place if that fails, or if a closed pipe ends the command with 141.

## Keeping an earlier plan

Any edit to the matrix can reshuffle a fresh plan. `--keep FOLDER` starts from the plan there, so
that jobs keep their names and values, and mostly their machines. FOLDER may be the output folder,
and otherwise it's only read. After changing `mysql` to `mariadb` in the example:

    out/main examples/server.matrix plan --machines 3 --keep plan

The summary ends with:

    dropped:
    job-003  a choice is gone
    job-005  not needed
    job-006  a choice is gone
    job-008  a choice is gone
    job-011  a choice is gone

    12 jobs cover 62 of 63 permitted pairs.
    Kept 7, added 5, dropped 5, moved 0.

The old jobs are the `.json` files in FOLDER's `jobs`. A removed axis is forgotten, a new one is
filled in, and times and required marks are worked out afresh. An old job is dropped for the first
of these reasons that applies:

| Reason | Meaning |
|-|-|
| `a choice is gone` | One of its values has left its axis, or none of its axes remain |
| `ruled out` | It has a forbidden pair, or can't be filled in without one |
| `the search gave up` | Filling it in used up `--max-backtracks` |
| `not needed` | Other jobs have all its pairs and meet its `require` lines. New jobs are removed first, and then old ones from the highest number down |

New jobs are added for what the old ones leave unmet. They go to the lightest groups, as do jobs
whose group is past `--machines`. After that, a job moves only while its group takes longer than the
lightest would with that job added. If no job has a time, each counts as a second.

New jobs are numbered on from the highest of the old jobs, `last-job.txt`, and the names in the last
column of FOLDER's `coverage.csv`. A job whose file is lost isn't an old job, and isn't listed as
dropped, but the table stops its name from being used again. With no table, only the old jobs and
`last-job.txt` count, so a lost job's name can pass to a new one.

Nothing is written if FOLDER is missing or has no jobs, if a job's file or `last-job.txt` is
unreadable or isn't of the form that the command writes, or if `coverage.csv` is unreadable or lacks
a plan's first line.

Kept plans can grow longer than fresh ones. A run without `--keep` starts again from `job-001`.

## Renaming an axis

An axis that's renamed without `--rename` is filled in afresh: `--keep` takes it for one axis
removed and another added, so a kept job may come to test something else. After changing `database`
to `db` in the example, say so:

    out/main examples/server.matrix plan --machines 3 --keep plan --rename database=db

With `--rename OLD=NEW`, an old job's choice on the axis OLD counts as its choice on NEW, and
keeping goes on as above. Give it once for each axis. Names are case-sensitive, and values can't be
renamed. A job that has no choice on OLD is read as usual.

Every rename is obeyed in full, or else the command exits with 2 and writes nothing. It does so if:

- There's no `--keep`.
- A rename isn't two different axis names with `=` between them.
- A rename has the same OLD, or the same NEW, as an earlier one.
- NEW isn't an axis of the matrix.
- No old job has a choice on OLD, and none has one on NEW.
- Some old job has a choice on OLD, and either OLD stays, or NEW stays and that job has a choice on
  it too.

Here an axis stays if the matrix has it under the same name, with a value that some old job has on
it. Renames are made all at once, so axes with different values can swap names, or pass them along
in a chain, in one run.

A simple rename can stay in a script, but only until the jobs have a new axis called OLD. Then it's
refused, and so is a swap or a chain that's run again. Remove the options once they've done their
work.

Some changes take several runs, each with `--keep` and the matrix as it is at that step:

- To swap or pass along the names of axes that share values, rename them to spare names in one run,
  and to their final names in the next.
- To give a new axis the old name of one that shares its values, rename in one run, and add the new
  axis in the next, without the `--rename`.
- To give an axis the name of a removed one that shares its values, first keep the plan without the
  removed one.

## What's proved, and what's tested

The proofs hold for every matrix. They cover reading its text and working out the plan. Turning the
plan into the files and the summary is only tested.

Proved of a matrix file that's accepted:

- Every `axis`, `forbid`, `require` and `time` line counts. That a line with a mistake is refused,
  and not skipped, is only tested.
- The axes and their values are just those of the `axis` lines.
- Two choices are forbidden together if a `forbid` line names them, and not otherwise.
- Each `require` line asks for just the choices that it names.
- The times are those that the `time` lines give, and 0 where they give none.

Proved of every plan, fresh or kept:

- There's at least one job. Each has one choice from every axis, and no forbidden pair. No two jobs
  have the same name.
- Every `require` line is met. The first job to meet each is marked as required, and no other is.
- Removing an unmarked job would lose a covered pair. Removing a marked one would lose a pair, or
  leave a `require` line unmet.
- The table has exactly one row for each permitted pair, and no others. A covered pair names just
  the jobs that have it, once each. An unplaced one is in no job of the plan, and an impossible one
  couldn't be in any job at all.
- A pair is always covered if neither of its choices is in any `forbid` line.
- The search gives up on a pair, a required job or a first job only if there are more than
  `--max-backtracks` dead ends for it. A dead end is a partly built job that has no forbidden pair
  yet, but can't be finished without one. What was given up may still be possible.
- A matrix or a required job is refused as ruled out only if no job could satisfy it.
- A job's time is the time for every job, plus that of each of its choices.
- There are as many groups as `--machines` says, and each job is in exactly one. A group's time is
  the sum of its jobs' times. No group takes longer than another by more than its own shortest job.
- Planning always ends. The proof doesn't say how soon.

Proved with `--keep`, given the old jobs and the last number as they were read:

- A job with an old number is that old job, with the same value on every axis that's still there.
  Any other job's number is higher than all the old ones, and than the last number.
- The jobs are in order of number. The last number never goes down, and no job's is higher. Saving
  it and reading it back, which a chain of plans relies on, are only tested.
- A job is dropped as `a choice is gone` just when that's so, and as `ruled out` only when it is.

Proved of renames, once they've been read. They're made first, and the rules for `--keep` then apply
to the renamed jobs, which may still be dropped. An axis *stays* as in "Renaming an axis" above.

- They're refused just when one of the last three reasons in that section applies.
- Renaming changes no job's number or group, and doesn't change the last number.
- A job's choice on OLD becomes its choice on NEW. It has none left on OLD, unless another rename
  puts one there.
- The matrix's other axes are untouched, and a rename does nothing to a job that has no choice on
  OLD.
- A job keeps its value on an axis that stays.

Proved of saving:

- The plan that goes to be saved is the one for the matrix that was read, with the given
  `--machines` and `--max-backtracks`. It starts from the old plan that was read, after any renames,
  and from nothing without `--keep`.
- The output folder is never replaced without first being checked for the matrix and for files that
  aren't a plan's. That those checks give the right answer is only tested.

These are only tested:

- That a correct matrix is accepted, and that one with a mistake is refused, such as a misspelled
  keyword or value, a `forbid` line with three words, or a line that doesn't end with LF or CR LF.
- Reading the command line, and the exit codes and messages.
- The text of the summary and the files, and the files' names. For small generated matrices, the
  files are read back and compared with trying every combination, and the summary with the files.
- That all the plan's files are written, and to the folder that was named.
- Reading the plan that `--keep` names, and refusing one that isn't of the command's form.
- That the last number is as high as every name in the kept folder's table.
- That a plan with CR LF gives the same result as with LF.
- That each old job is kept or listed as dropped, and that `the search gave up` and `not needed` are
  right. That new jobs are added only for what's unmet, and are numbered without gaps.
- Which groups a kept plan's jobs end in. They're compared with a slow model.
- That keeping a plan with no given-up pair, with the same matrix and options, changes no job and
  no group, and that renaming axes with `--rename` changes only their names.
- Reading `OLD=NEW`, the first three reasons to refuse a rename, and which rename and axis the
  message names.
- That the search seldom gives up, and that a pair it gave up on is swapped into a job that can
  take it.
- That fresh plans are short. They aren't always the shortest: 13 axes of 3 values take 20 jobs or
  fewer, where 15 would do.
- That a folder's access lists are carried over, and that replacing it lets nobody new in. For
  generated lists and modes on a real disk, each user's rights are worked out before and after.
- That a run that's denied by a mode or a list leaves nothing beside the folder, and doesn't wrongly
  blame its owner or group. Lists are tried on a real disk. If root runs the tests, they drop its
  privileges, and a read-only `jobs` is only tried without a list.
- That a crash, a failing disk or a second run leaves the old plan or the new one.
- Size. 50 axes of 10 values take about a second, and 30 axes of 30 values about 13 seconds.
  Thousands of tangled forbidden pairs can take minutes, since each pair may need a long search.
  Memory grows with the square of the number of values: 8,000 take about 600 MB.

It isn't proved that the program never crashes. Indexes and sums are checked at run time, where a
bad one would stop it.
