# Lean Build Matrix

This command chooses a short list of build jobs for a team that can't test every combination of its
platforms, versions and options.

You describe what can vary in a file, called the *matrix*. Each thing that varies is an *axis*, such
as the operating system, and a *choice* is one value of an axis, such as `os=macos`. A *job* has one
choice from every axis. A *pair* is two choices from different axes, such as `os=macos` with
`database=mysql`.

Many bugs show up only when two particular choices meet, as when one database's driver fails on one
system. If every pair is in some job, each such bug has a job that can catch it. That takes far
fewer jobs than trying every combination, because one job covers many pairs. A bug that needs three
particular choices may still be missed.

## Making a plan

The file examples/server.matrix has five axes, with 108 combinations:

    axis os:       linux, macos, windows
    axis compiler: gcc, clang, msvc
    axis database: postgres, mysql, sqlite
    axis build:    debug, release
    axis checks:   none, asan

    forbid compiler=msvc os=linux,macos
    forbid compiler=gcc  os=macos
    forbid checks=asan   os=windows

    require os=linux compiler=gcc database=postgres build=release checks=none  # what we ship
    require os=windows compiler=msvc build=release

    time 6m                  # every job
    time os=windows 9m       # and this much more
    time os=macos 4m
    time checks=asan 12m
    time build=release 2m30s

From the top of this project, build the command, and have it write a plan for three machines to the
folder `plan`:

    stet release
    out/main examples/server.matrix plan --machines 3

It prints this summary:

    job      group    time  os       compiler  database  build    checks
    job-001      1   8m30s  linux    gcc       postgres  release  none    (required)
    job-002      1  17m30s  windows  msvc      sqlite    release  none    (required)
    job-003      2     18m  linux    clang     mysql     debug    asan
    job-004      3     18m  linux    gcc       sqlite    debug    asan
    job-005      3     10m  macos    clang     postgres  debug    none
    job-006      1  24m30s  macos    clang     mysql     release  asan
    job-007      2     22m  macos    clang     sqlite    debug    asan
    job-008      2     15m  windows  gcc       mysql     debug    none
    job-009      3     15m  windows  clang     postgres  debug    none
    job-010      1     15m  windows  msvc      postgres  debug    none
    job-011      2     15m  windows  msvc      mysql     debug    none
    job-012      3     22m  macos    clang     postgres  debug    asan

    group  jobs     time
    1         4  1h5m30s
    2         4    1h10m
    3         4     1h5m

    couldn't place:
    compiler=msvc  checks=asan  every job with both has a forbidden pair

    12 jobs cover 62 of 63 permitted pairs.

Each *group* is the jobs of one machine. A pair is *permitted* unless a `forbid` line names it. One
permitted pair is left over here, because msvc needs Windows, where asan is forbidden.

### The matrix file

- An `axis` line names an axis and its values. A matrix needs at least two.
- A `forbid` line names two choices that can't go together. Either side can list several values.
- A `require` line asks for a job with these choices, and any other axes are filled in. The first
  job that meets the line is marked as required.
- A `time` line gives a rough time for every job, or what a choice adds to it. Jobs with no time
  cost nothing, so groups can be lopsided without a time for every job.

Lines can come in any order. A value can't hold a space or a comma, and a `#` that begins a word
starts a comment.

### What it writes

| In the folder | Contents |
|-|-|
| `jobs/job-001.json`, ... | The job's `name`, `required`, `group`, `seconds` and `choices` |
| `groups/group-1.txt`, ... | The names of one machine's jobs, a line for each. `--machines` sets how many groups there are, and is 1 by default |
| `coverage.csv` | A row for each permitted pair, with its status and the jobs that have it |
| `last-job.txt` | Only with `--keep`: the highest name used so far, even by a job that was dropped |

A pair's status is `covered`, `impossible` or `gave-up`. It's impossible if every job with both
choices would have some other forbidden pair. The search gives up only on very tangled rules.

Each run replaces the whole folder, so edits to a plan's files are lost. It refuses a folder that
holds anything but an earlier plan.

The command exits with 0 when the plan is written, even if some pairs are unplaced. It exits with 1
if the matrix has a mistake or a required job can't be built, with 2 for a wrong command line, an
unreadable file or a plan that can't be kept, and with 3 if the output can't be written.

## Keeping an earlier plan

Any edit to the matrix can reshuffle a fresh plan, and renumber its jobs. `--keep FOLDER` starts
from the plan there, so that jobs keep their names and values, and mostly their machines. FOLDER may
be the output folder, and otherwise it's only read. This changes the example's `mysql` to `mariadb`:

    sed s/mysql/mariadb/ examples/server.matrix > mariadb.matrix
    out/main mariadb.matrix plan --machines 3 --keep plan

The summary ends with:

    dropped:
    job-003  a choice is gone
    job-005  not needed
    job-006  a choice is gone
    job-008  a choice is gone
    job-011  a choice is gone

    12 jobs cover 62 of 63 permitted pairs.
    Kept 7, added 5, dropped 5, moved 0.

The old jobs are the `.json` files in FOLDER's `jobs`. A removed axis is forgotten, a new one is
filled in, and times and required marks are worked out afresh. An old job is dropped for the first
of these reasons that applies:

| Reason | Meaning |
|-|-|
| `a choice is gone` | One of its values has left its axis, or none of its axes remain |
| `ruled out` | It has a forbidden pair, or can't be filled in without one |
| `the search gave up` | Filling it in used up `--max-backtracks` |
| `not needed` | Other jobs have all its pairs and meet its `require` lines. New jobs are removed first, and then old ones from the highest number down |

New jobs are added for what the old ones leave unmet. They're numbered on, without gaps, from the
highest number used so far, and jobs are listed in order of number. New jobs go to the lightest
groups, as do those whose group is past `--machines`. After that, a job moves only while its group
takes longer than the lightest would with that job added. If no job has a time, each counts as a
second.

Kept plans can grow longer than fresh ones. A run without `--keep` starts again from `job-001`.

### Renaming an axis

`--keep` takes a renamed axis for one removed and another added, so a kept job may come to test
something else. To prevent that, add `--rename OLD=NEW`, once for each axis. An old job's choice on
OLD then counts as its choice on NEW. This changes `database` to `db`, and keeps all 12 jobs:

    sed s/database/db/ mariadb.matrix > db.matrix
    out/main db.matrix plan --machines 3 --keep plan --rename database=db

Names are case-sensitive, and values can't be renamed. A job that has no choice on OLD is read as
usual. Remove the option once it has done its work.

## What's proved, and what's only tested

The proofs hold for every matrix. They cover reading its text and working out the plan, but not
turning that plan into the files and the summary.

These things are proved:

- **The matrix.** If a file is accepted, the axes, forbidden pairs, required jobs and times are just
  those that its lines give.
- **The jobs.** There's at least one. Each has its own name, one choice from every axis and no
  forbidden pair. Every `require` line is met, and removing a job that isn't marked as required
  would lose a covered pair.
- **The pairs.** Each permitted pair has one row in the table. It names just the jobs that have the
  pair, or says that none does. Two choices that no `forbid` line names always meet in a job.
- **The search.** It always ends. It calls a pair impossible, or a job ruled out, only if that's so,
  and gives up on a pair or a required job only if it has more dead ends than `--max-backtracks`.
- **The groups.** Each job is in exactly one, and the times add up. No group takes longer than
  another by more than its own shortest job.
- **Keeping.** Given the old plan as it was read and renamed, a job with an old number keeps its
  values on the axes that remain. Any other job's number is higher than all that the old plan used.
- **Renaming.** Once the renames are read, they're all obeyed in full, and change no choice on the
  matrix's other axes, or they're refused for a reason listed under "Renames that are refused".
- **Saving.** The plan that goes to be saved is the one for the matrix and the old plan that were
  read. The folder is never replaced without first being checked for the user's own files.

These things are only tested:

- A correct matrix is accepted, and one with a mistake is refused. The command line is read rightly,
  and the messages and exit codes are right.
- The files and the summary say what the plan does. For small generated matrices, they're compared
  with trying every combination.
- An old plan is read back rightly, with LF or CR LF, so that a chain of plans never reuses a name.
- Each old job is kept or listed as dropped, and `the search gave up` and `not needed` are true.
  Kept jobs end in the groups that a slow model gives.
- Keeping a plan with no given-up pair changes no job or group if the matrix and the options are the
  same, and a rename changes only the axis's name.
- The check for the user's own files gives the right answer. A crash, a failing disk or a second run
  leaves the old plan or the new one.
- Access lists are carried over, and nobody new is let in. A denied run leaves nothing beside the
  folder, apart from the limit that NOTES.md gives.
- Fresh plans are short, though not always the shortest, and the search seldom gives up. For 13 axes
  of 3 values, it makes 20 jobs or fewer, where 15 would do.

It isn't proved that the program never crashes. Indexes and sums are checked at run time, where a
bad one would stop it.

## Rare cases

### Large or tangled matrices

Planning 50 axes of 10 values takes about a second, and 30 axes of 30 values about 13 seconds.
Thousands of tangled forbidden pairs can take minutes, since each pair may need a long search.
Memory grows with the square of the number of values, and 8,000 of them take about 600 MB.

A *dead end* is a partly built job that has no forbidden pair yet, but can't be finished without
one. The search for a job gives up after 10,000 of them, though the job may be possible. Raise
`--max-backtracks` to search longer, or lower it to finish sooner. A pair whose search gave up is
still covered if it can be swapped into a job that's already built.

### Kept plans with lost or damaged files

New jobs are numbered on from the highest of the old jobs, `last-job.txt`, and the names in the last
column of FOLDER's `coverage.csv`. A job whose file is lost isn't an old job, and isn't listed as
dropped, but the table stops its name from being used again. With no table, only the old jobs and
`last-job.txt` count, so a lost job's name can pass to a new one.

Nothing is written if FOLDER is missing or has no jobs, if a job's file or `last-job.txt` is
unreadable or isn't of the form that the command writes, or if `coverage.csv` is unreadable or lacks
a plan's first line.

Lines are written with LF. A plan that has CR LF, as after a checkout by Git, is kept or replaced
just the same.

### Renames that are refused

An axis *stays* if the matrix has it under the same name, with a value that some old job has on it.
The command exits with 2 and writes nothing in these cases:

- There's no `--keep`.
- A rename isn't two different axis names with `=` between them.
- A rename has the same OLD, or the same NEW, as an earlier one.
- NEW isn't an axis of the matrix.
- No old job has a choice on OLD, and none has one on NEW.
- Some old job has a choice on OLD, and either OLD stays, or NEW stays and that job has a choice on
  it too.

Renames are made all at once, so their order doesn't matter. Axes with different values can swap
names, or pass them along in a chain, in one run, but that's refused if it's run again. A simple
rename can be left in a script, but only until the jobs have a new axis called OLD.

Some changes take several runs, each with `--keep` and the matrix as it is at that step:

- To swap or pass along the names of axes that share values, rename them to spare names in one run,
  and to their final names in the next.
- To give a new axis the old name of one that shares its values, rename in one run, and add the new
  axis in the next, without the `--rename`.
- To give an axis the name of a removed one that shares its values, first keep the plan without the
  removed one.

### Permissions and access lists

Replacing the folder never lets in anyone whom it shut out. On Linux, its access list and its
default list, as `setfacl` sets them, are carried over with its mode. A folder with no list doesn't
pick one up from its parent. If the lists can't be carried over, the command says so, exits with 3
and leaves the folder as it was. Other kinds of list, such as NFSv4's or a Mac's, aren't carried
over. Modes and lists inside the folder are lost like other edits, so set them on the folder itself.

To freeze a plan, make its folder read-only, as with `chmod a-w plan`. Unless you're root, a run
then exits with 3 and changes nothing. Once the folder is writable again, the next run replaces it.

### While a run is saving

A file that's added to the folder while a run is saving can be lost. The summary is printed last, so
the plan is already in place if printing fails, or if a closed pipe ends the command with 141.
