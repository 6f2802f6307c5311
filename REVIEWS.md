# Reviews

## 2027-01-07, at dbc9865
**No bug found.** The program did what README.md and NOTES.md say, but the cases under "For the
owner" can hurt a user. In the first three, it departs from the ticket on `--rename`.

### What I tried
- About 37,000 runs of generated matrices, in chains of edits with `--keep` and `--rename`, compared
  with trying every combination. Values had quotes, `=`, `#`, backslashes and other scripts.
- Wrong renames and options, odd line ends, comments and times, a matrix from a pipe, links, one
  plan inside another, files cut short or missing, and a full disk for the summary.
- 400 rounds of three runs renaming in one folder, with some killed. The plan was always whole, and
  no name passed to another job.
- Size. 1,000 on/off axes took 8 s, 30 axes of 30 values 7 s, and 3,000 `require` lines 0.2 s.
  Spreading 90,000 kept jobs from 1 machine to 16 took 32 s. 12 axes of 30 values with 8,932
  forbidden pairs took 37 s, and gave up on 320 pairs.

### For the owner to decide, worst first
Each starts from a fresh plan of the old matrix, and then runs the new one with `--keep plan` into
the same folder. A `/` separates a matrix's lines.

1. **A rename can be ignored without a word.** Old: `axis tls: on, off / axis ssl: on, off`. New:
   the same and `axis legacy: on, off`, with `--rename ssl=legacy --rename tls=ssl`, so `tls` is now
   a new axis. job-002 had `tls=on ssl=off`, so by the ticket it gets `ssl=on`. It gets `ssl=off`,
   with exit 0 and `Kept 4, added 2, dropped 0`. So it tests something else under its old name,
   which is what the ticket set out to stop. The notes allow it, since both axes "stay". Should it
   be obeyed, or refused?
2. **A rename drops good jobs if a new axis takes the old name and shares one value.** Old:
   `axis os: linux, macos / axis db: none, pg, mysql`. New: `db` is called `database`, and there's
   also `axis db: none, seeded`, with `--rename db=database`. No value has left the renamed axis,
   yet the four `pg` and `mysql` jobs are dropped as `a choice is gone`, and their names are gone
   for good: `Kept 1, added 5, dropped 5`. With `empty` for the new `none`, or with the rename in
   a run of its own, all six are kept. This follows from "If OLD stays, a job keeps its choice there
   too", but neither README.md nor the open question gives that cost. Should they be kept?
3. **Swaps and chains that share a value are refused,** as the open question says. Swapping the
   names of `axis cache: none, redis / axis queue: none, mq` exits with 2, and works by way of spare
   names. A chain can also work once and then fail in a script. Old: `axis a: x / axis b: y`. New:
   `axis b: x, z / axis c: y, z`, with `--rename a=b --rename b=c`. The first run exits with 0, and
   the same command again with 2.
4. **A stale or mistaken rename can drop every job, and still replace the plan.** Old:
   `axis os: linux, macos / axis db: pg, mysql`. Rename `db` to `database`, and leave
   `--rename db=database` in the script. Add `axis db: empty, seeded` and run, and then remove it
   and run: `Kept 0, added 4, dropped 4`, with exit 0. Typing `--rename os=database` for the first
   run does the same. The ticket allows both. Should a rename that keeps no job be refused?
5. **A name passes to another job if a fresh plan's last job file is missing.** Old: as in 4, and
   delete `jobs/job-004.json`. New: `maria` for `mysql`. job-004 was `macos mysql` and is now
   `linux maria`, with no warning, though the old table and group still named it. That's how the
   ticket on `--keep` says to count, but it's against rule 8. Should such a plan be refused?
6. **Two kept plans can give one name to different jobs.** Old: as in 4. Keep it into another folder
   with `maria` for `mysql`, and then into that folder again with `sqlite`. job-005 is first
   `linux maria` and then `linux sqlite`. The notes say that only the kept folder counts.

## 2027-01-07, second review, at 4476308
**One bug found,** in the output folder's permissions. I found none in the plans themselves. The
review above was mostly of `--rename`, so this one looked at saving, the search and the groups.

### The bug: a run can open the output folder to people who were shut out of it
Input, on Linux with umask 022. `m` is `axis os: linux, macos / axis db: pg, mysql`.

1. Run `lean-matrix m plan`.
2. Let only the owner and one other user in, as `chmod 700 plan; setfacl -m u:1234:rx plan` would.
   I had no `setfacl`, so I set that access list directly:

       python3 -c 'import os; os.setxattr("plan", "system.posix_acl_access", bytes.fromhex(
         "0200000001000700ffffffff02000500d204000004000000ffffffff10000500ffffffff20000000ffffffff"))'

3. Run `lean-matrix m plan` again.

**The right answer:** the folder's group is still shut out, or the run is refused. NOTES.md says
"The new folder is no more open than the old".

**What it did:** it exited with 0 and no warning. `ls -ld plan` went from `drwxr-x---+`, with
`group::---` in the list, to `drwxr-x---` with no list. So the whole group can now read the plan,
and user 1234 can't, unless they're in that group. Likewise, a folder of mode 755 whose list shut
out one user (`u:1234:---`) was open to that user after `--keep plan`. I read this from the modes
and lists, and didn't try it as another user.

### What else I tried
- About 11,400 runs of tangled matrices, fresh and kept, with `--max-backtracks` from 0 to 5. The
  jobs, the table, the numbers, `ruled out` and `not needed` were compared with trying every
  combination, and the groups with a model written from the ticket on `--keep`. All agreed.
- 30 chains of version rules, of up to 20 axes. None took over 4 s, and no pair that a job could
  have was given up. Axes that must all differ, up to 12 of 12 values, took under 3 s.
- Odd names for OUT: `missing/../mine`, `link/../mine`, `link/`, `plan/.`, the working folder, and
  names that are long or aren't UTF-8. No file was lost.
- Modes, umasks, shared folders, a limit of 32 open files, odd options, and 22 ways to write a time.
- Size. 20,000 `require` lines took 12 s, 3,000 axes of one value 5 s, and moving 10,000 kept jobs,
  most with no time, about 2 s.

### For the owner to decide, worst first
Each starts from a fresh plan of `m`, unless it says otherwise.

1. **Modes inside the folder are opened up too.** After `chmod 700 plan/jobs plan/groups` and
   `chmod 600 plan/coverage.csv`, the next run leaves them at 755 and 644, with exit 0. Does "no
   more open" cover them, or are these edits to the plan's own files, which can be lost?
2. **A plan that Git checks out with CR LF can't be replaced.** Add it to Git with
   `core.autocrlf=true`, and check it out again. With `--keep plan` or without, the run exits with
   3: `it holds coverage.csv, which isn't part of a plan`. Nothing is lost, but the message gives no
   hint of line ends, and deleting the folder loses the jobs' names. Should it be accepted?
3. **A new axis can take the required mark from a kept job, and cost a job.** Old: `m` and
   `require os=linux db=pg`, which is job-001. New: add `axis tls: on, off`, and `tls=off` to that
   line, with `--keep plan`. job-001 is given `tls=on`, and job-005 is added as the required job.
   With `tls=on` in the line, four jobs do. The notes allow it: old jobs are filled in "with no
   regard to `require` lines". Should they try to meet one?
