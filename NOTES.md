# Notes

## Open questions
- **May a required job leave some axes open?** The spec doesn't say. Here it may, and the program
  fills them in. Any job that has all of its choices counts as that job, so one job can meet several.
- **What if the forbidden pairs leave no job at all?** The spec would allow a plan with no jobs and
  every pair listed as unplaced, but a build with no jobs looks like one that passed. It's refused.
- **May a run lose edits to the plan's own files, or a file that's added while it's saving?** Both
  are exceptions to rule 6. The folder is checked, and then swapped whole, which takes a fraction of
  a second. A group file added by hand counts as an edit if it lists only the plan's jobs. The
  alternative is to keep the old folder as a backup, which the user would have to clear away.
- **Should there be a limit on the whole run?** `--max-backtracks` is for each search, so a very
  tangled matrix can take minutes. A shared limit would end sooner, and give up on more pairs.
- **Should giving up on a pair fail the run?** It exits with 0, as the spec allows unplaced pairs,
  so a script has to read the table to notice. The alternative is an exit code of its own.
- **What does a job with no time cost?** Nothing. So if only some choices have times and there's no
  time for every job, one machine may get all the others: 12 jobs against 3, say. The alternative
  is to refuse such a matrix, or to assume a time.

## Rules that must always hold
1. No job has two choices that I said can't go together, and each has one choice from every axis.
2. Every job that I insisted on is there. If one can't be built, I'm told so and get no plan.
   A plan always has at least one job.
3. Each permitted pair is either in a job that the coverage table names, or is listed as unplaced.
   It's called impossible only if no job at all could hold it, and given up only if its search used
   up `--max-backtracks`. The table lists no pair twice, and no row names a job twice.
   Two choices that no `forbid` line names always meet in a job.
4. No job is wasted: removing any optional job would lose a covered pair. A job is optional unless
   it's marked as required.
5. Every job runs on exactly one machine, and no machine has more work than another by more than
   one job's time.
6. The output folder holds one whole plan, never a mix of two, and my own files aren't lost to it.
7. The plan is for the matrix that I wrote: no line of it is dropped, and none says more than I did.

## Other rules
- The same matrix and options always give the same plan. Any edit to the matrix may change every job
  and renumber them.
- Names and values are case-sensitive. An axis name is a letter and then letters, digits, `_`, `-`
  or `.`.
- Lines end with LF or CR LF. Any other line end inside a line is a mistake, even in a comment:
  a lone CR, VT, FF, U+0085, U+2028 or U+2029.
- A repeated axis, value or time is a mistake. A repeated `forbid` or `require` line is harmless.
- The first job that meets a `require` line is the one that's marked as required.
- A search may back out of `--max-backtracks` dead ends, and gives up at the next. One that its
  latest choice had no part in isn't counted. Each search has the whole limit to itself.
- If the search for a required job, or for a first job, gives up, there's no plan.
- Times are whole seconds, and 0 where none is given. They balance the groups, and otherwise only
  break ties between choices that cover as much.
- `--machines` is at most 10,000. Each machine gets a file, which is empty if it has no jobs.
- The output folder's parent has to exist, and the folder can't be a link or hold the matrix. It
  can't be the working folder either.
- The new folder is no more open than the old, but may be less: a group can lose its right
  to write.
- An earlier plan is known by its files' names and the table's first line. A job's file has to be
  for a job that the table names, and a group's file has to list only such jobs. Missing job and
  group files don't matter.
- If two runs save to one folder at once, one of them may stop with exit code 3.
