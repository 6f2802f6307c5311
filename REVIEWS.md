# Reviews

## 2027-01-07, at dbc9865
**No bug found.** The program did what README.md and NOTES.md say, but the cases under "For the
owner" can hurt a user. In the first three, it departs from the ticket on `--rename`.

### What I tried
- About 37,000 runs of generated matrices, in chains of edits with `--keep` and `--rename`, compared
  with trying every combination. Values had quotes, `=`, `#`, backslashes and other scripts.
- Wrong renames and options, odd line ends, comments and times, a matrix from a pipe, links, one
  plan inside another, files cut short or missing, and a full disk for the summary.
- 400 rounds of three runs renaming in one folder, with some killed. The plan was always whole, and
  no name passed to another job.
- Size. 1,000 on/off axes took 8 s, 30 axes of 30 values 7 s, and 3,000 `require` lines 0.2 s.
  Spreading 90,000 kept jobs from 1 machine to 16 took 32 s. 12 axes of 30 values with 8,932
  forbidden pairs took 37 s, and gave up on 320 pairs.

### For the owner to decide, worst first
Each starts from a fresh plan of the old matrix, and then runs the new one with `--keep plan` into
the same folder. A `/` separates a matrix's lines.

1. **A rename can be ignored without a word.** Old: `axis tls: on, off / axis ssl: on, off`. New:
   the same and `axis legacy: on, off`, with `--rename ssl=legacy --rename tls=ssl`, so `tls` is now
   a new axis. job-002 had `tls=on ssl=off`, so by the ticket it gets `ssl=on`. It gets `ssl=off`,
   with exit 0 and `Kept 4, added 2, dropped 0`. So it tests something else under its old name,
   which is what the ticket set out to stop. The notes allow it, since both axes "stay". Should it
   be obeyed, or refused?
2. **A rename drops good jobs if a new axis takes the old name and shares one value.** Old:
   `axis os: linux, macos / axis db: none, pg, mysql`. New: `db` is called `database`, and there's
   also `axis db: none, seeded`, with `--rename db=database`. No value has left the renamed axis,
   yet the four `pg` and `mysql` jobs are dropped as `a choice is gone`, and their names are gone
   for good: `Kept 1, added 5, dropped 5`. With `empty` for the new `none`, or with the rename in
   a run of its own, all six are kept. This follows from "If OLD stays, a job keeps its choice there
   too", but neither README.md nor the open question gives that cost. Should they be kept?
3. **Swaps and chains that share a value are refused,** as the open question says. Swapping the
   names of `axis cache: none, redis / axis queue: none, mq` exits with 2, and works by way of spare
   names. A chain can also work once and then fail in a script. Old: `axis a: x / axis b: y`. New:
   `axis b: x, z / axis c: y, z`, with `--rename a=b --rename b=c`. The first run exits with 0, and
   the same command again with 2.
4. **A stale or mistaken rename can drop every job, and still replace the plan.** Old:
   `axis os: linux, macos / axis db: pg, mysql`. Rename `db` to `database`, and leave
   `--rename db=database` in the script. Add `axis db: empty, seeded` and run, and then remove it
   and run: `Kept 0, added 4, dropped 4`, with exit 0. Typing `--rename os=database` for the first
   run does the same. The ticket allows both. Should a rename that keeps no job be refused?
5. **A name passes to another job if a fresh plan's last job file is missing.** Old: as in 4, and
   delete `jobs/job-004.json`. New: `maria` for `mysql`. job-004 was `macos mysql` and is now
   `linux maria`, with no warning, though the old table and group still named it. That's how the
   ticket on `--keep` says to count, but it's against rule 8. Should such a plan be refused?
6. **Two kept plans can give one name to different jobs.** Old: as in 4. Keep it into another folder
   with `maria` for `mysql`, and then into that folder again with `sqlite`. job-005 is first
   `linux maria` and then `linux sqlite`. The notes say that only the kept folder counts.
