# Notes

## Open questions
None.

## Rules that must always hold
1. No job has two choices that I said can't go together, and each has one choice from every axis.
2. Every job that I insisted on is there. If one can't be built, I'm told so and get no plan.
   A plan always has at least one job.
3. Each permitted pair is either in a job that the coverage table names, or is listed as unplaced.
   It's called impossible only if no job at all could hold it, and given up only if its search used
   up `--max-backtracks`. The table lists no pair twice, and no row names a job twice.
   Two choices that no `forbid` line names always meet in a job.
4. No job is wasted: removing any optional job would lose a covered pair. A job is optional unless
   it's marked as required.
5. Every job runs on exactly one machine, and no machine has more work than another by more than
   one job's time.
6. The output folder holds one whole plan, never a mix of two, and my own files aren't lost to it.
   The exceptions are edits to the plan's own files, and a file that's added while a run is saving.
7. The plan is for the matrix that I wrote: no line of it is dropped, and none says more than I did.
8. Through any chain of kept plans, a name never passes to another job, and a kept job never changes
   its value on an axis that stays. No new job gets a name that the kept folder's table holds, even
   if that job's file is lost.
9. Keeping a plan that has no given-up pair, with the same matrix and options, changes no job and no
   group.
10. A kept plan obeys every rule that a fresh one must.
11. If my only edit is one axis's name, I give it with `--rename`, and the plan had no given-up
    pair, then with the same other options no job is added, dropped or moved, and each tests just
    what it did.
12. Every rename is obeyed in full, or the run is refused and nothing is written.
13. A plan with CR LF line ends gives the same result as with LF.
14. Replacing a folder never lets in anyone whom it shut out.
15. A refused run leaves the folder as it was, and nothing beside it that stops a later run.

## Other rules
- The same matrix, options and old plan always give the same plan. Without `--keep`, any edit to the
  matrix may change every job and renumber them.
- Any job that has all of a `require` line's choices meets it, so one job can meet several lines.
- A matrix whose forbidden pairs leave no job at all is refused.
- Names and values are case-sensitive. An axis name is a letter and then letters, digits, `_`, `-`
  or `.`.
- Lines end with LF or CR LF. Any other line end inside a line is a mistake, even in a comment:
  a lone CR, VT, FF, U+0085, U+2028 or U+2029.
- A repeated axis, value or time is a mistake. A repeated `forbid` or `require` line is harmless.
- The first job that meets a `require` line is the one that's marked as required.
- A search may back out of `--max-backtracks` dead ends, and gives up at the next. One that its
  latest choice had no part in isn't counted. Each search has the whole limit to itself.
- If the search for a required job, or for a first job, gives up, there's no plan.
- Times are whole seconds, and 0 where none is given. They balance the groups, and otherwise only
  break ties between choices that cover as much.
- `--machines` is at most 10,000. Each machine gets a file, which is empty if it has no jobs.
- The output folder's parent has to exist, and the folder can't be a link or hold the matrix. It
  can't be the working folder either.
- Where no access list is involved, the new folder has the old one's mode less the umask, so a group
  can lose its right to write. A folder whose group has rights of its own is refused, unless a new
  folder would get that group.
- A refusal advises on the owner and group only if the folder has a list, and its owner or group
  isn't what a new folder would get. If something else is wrong too, it may not.
- Root can replace a read-only folder. It stays read-only if an access list is involved.
- A list that the folder inherited is carried over like any other, so a later change to its parent's
  default list doesn't reach it.
- Lists can't be carried over if the folder's name is over 238 bytes, or if a killed run's
  `.partial-tree-of-NAME` beside it has been opened to other users. Then the run exits with 3 if the
  folder has a list, or its parent would give it one.
- If the parent's default list doesn't let an owner read, an ordinary user's run exits with 3. If
  the folder's name is also over 238 bytes, it leaves an empty hidden folder, to be removed by hand.
- An earlier plan is known by its files' names and the table's first line. A job's file has to be
  for a job that the table names, and a group's file has to list only such jobs. Missing job and
  group files don't matter. A group file added by hand counts as an edit if it lists only the plan's
  jobs. OUT is checked in this way even when it's the folder that's kept.
- If two runs save to one folder at once, one of them may stop with exit code 3. So may a run whose
  kept plan changes before the new one is saved.
- Old jobs are filled in from the lowest number up, with no regard to `require` lines. New jobs are
  pruned from the last one built to the first.
- Only the kept folder says which numbers are used, even if OUT has a plan with higher ones.
- In the last column of a kept table, a word counts only if it's a name as the command spells it.
  Other words are ignored, and so are quotes around the column.
- A job's number has to fit in 63 bits. A run that would need a higher one exits with 2.
- The numbers in the summary's `Kept` line have no commas in them.
- An old job's file is JSON with just the five fields, a name as the command spells it (not `job-1`,
  `job-0001` or `job-000`), a group from 1 and a time from 0. Spacing, the order of fields and the
  number of choices don't matter.
- Renames are made all at once, so their order doesn't matter, and no choice is renamed twice.
- Every rename's names are checked before any is refused for an axis that stays. If OLD and NEW both
  stay, the message names OLD.
