# Notes

## Open questions
None.

## Rules that must always hold
A kept plan obeys every rule that a fresh one must.

1. No job has two choices that I said can't go together, and each has one choice from every axis.
2. Every job that I insisted on is there. If one can't be built, I'm told so and get no plan.
   A plan always has at least one job.
3. Each permitted pair is either in a job that the coverage table names, or is listed as unplaced.
   It's called impossible only if no job at all could hold it, and given up only if its search used
   up `--max-backtracks`. The table lists no pair twice, and no row names a job twice.
   Two choices that no `forbid` line names always meet in a job.
4. No job is wasted: removing any optional job would lose a covered pair. A job is optional unless
   it's marked as required.
5. Every job runs on exactly one machine, and no machine has more work than another by more than
   one job's time.
6. The output folder is replaced whole, or left as it was. Replacing it loses none of my own files,
   and never lets in anyone whom it shut out. A refused run leaves it as it was, and nothing beside
   it that stops a later run. I accept these limits:
   - Edits to the plan's own files can be lost, and so can a file that's added while a run saves.
   - If the folder's name is over 238 bytes, and its parent's default list doesn't let an owner
     read, the refused run leaves an empty hidden folder beside it, to be removed by hand.
   - Root without its privileges replaces a plan whose `jobs` is read-only, and leaves a hidden
     folder beside it. That stops later runs if an access list is involved.
7. The plan is for the matrix that I wrote: no line of it is dropped, and none says more than I did.
8. Through any chain of kept plans, a name never passes to another job. No new job gets a name that
   the kept folder's table holds, even if that job's file is lost. A kept job never changes its
   value on an axis that remains. An axis *remains* if the matrix has one of that name, once any
   renames are made, whatever its values are now.
9. Keeping a plan that has no given-up pair, with the same options, changes no job and no group if
   the matrix is the same. If my only edit is one axis's name, and I give it with `--rename`, then
   only that name changes.
10. Every rename is obeyed in full, or the run is refused and nothing is written. No rename changes
    a job's value on an axis that *stays*, which is one that keeps both its name and some old job's
    value.
11. A plan with CR LF line ends gives the same result as with LF.

## Other rules

### The matrix
- Names and values are case-sensitive. An axis name is a letter and then letters, digits, `_`, `-`
  or `.`.
- Lines end with LF or CR LF. Any other line end inside a line is a mistake, even in a comment:
  a lone CR, VT, FF, U+0085, U+2028 or U+2029.
- A repeated axis, value or time is a mistake. A repeated `forbid` or `require` line is harmless.
- Times are whole seconds. They balance the groups, and otherwise only break ties between choices
  that cover as much.

### Planning
- The same matrix, options and old plan always give the same plan.
- Any job that has all of a `require` line's choices meets it, so one job can meet several lines.
- A search may back out of `--max-backtracks` dead ends, and gives up at the next. One that its
  latest choice had no part in isn't counted. Each search has the whole limit to itself.
- There's no plan if the forbidden pairs leave no job at all, or if the search for a first job or a
  required one gives up.
- `--machines` is at most 10,000. Each machine gets a file, which is empty if it has no jobs.

### The output folder
- Its parent has to exist. It can't be a link or the working folder, or hold the matrix.
- An earlier plan is known by its files' names and the table's first line. A job's file has to be
  for a job that the table names, and a group's file has to list only such jobs. Missing job and
  group files don't matter. A group file added by hand counts as an edit if it lists only the plan's
  jobs.
- If two runs save to one folder at once, one of them may stop with exit code 3. So may a run whose
  kept plan changes before the new one is saved.
- If the folder has an access list, or its parent would give it one, the new folder gets just the
  old one's mode and lists. So a later change to the parent's default list doesn't reach it, and a
  read-only folder that root replaces is still read-only. Otherwise it gets the old mode less the
  umask, so a group can lose its right to write.
- Modes and lists make a run exit with 3 in these cases too:
  - The folder's group has rights of its own, and a new folder wouldn't get that group.
  - The parent's default list doesn't let an owner read, and the run is an ordinary user's.
  - The folder has a list, or its parent would give it one, and either its name is over 238 bytes or
    a killed run's `.partial-tree-of-NAME` beside it has been opened to other users.
- A refusal advises on the owner and group only if the folder has a list, and its owner or group
  isn't what a new folder would get. If something else is wrong too, it may not.

### Keeping and renaming
- An old job's file is JSON with just the five fields, a name as the command spells it (not `job-1`,
  `job-0001` or `job-000`), a group from 1 and a time from 0. Spacing, the order of fields and the
  number of choices don't matter.
- In the last column of a kept table, a word counts only if it's a name as the command spells it.
  Other words are ignored, and so are quotes around the column.
- Only the kept folder says which numbers are used, even if OUT has a plan with higher ones.
- A job's number has to fit in 63 bits. A run that would need a higher one exits with 2.
- Old jobs are filled in from the lowest number up, with no regard to `require` lines. New jobs are
  pruned from the last one built to the first.
- The numbers in the summary's `Kept` line have no commas in them.
- Every rename's names are checked before any is refused for an axis that stays. If OLD and NEW both
  stay, the message names OLD.
