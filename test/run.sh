#!/bin/sh
# Runs the built program, $PROGRAM, on a real disk. It starts in an empty folder.
set -eu
example="$(dirname "$0")/../examples/server.matrix"

# expect_refusal CODE TEXT OUT [OPTION...]
# Planning the example into OUT has to exit with CODE, and its message has to have TEXT in it.
expect_refusal() {
  expected_code=$1 text=$2
  shift 2
  code=0
  "$PROGRAM" "$example" "$@" 2> error || code=$?
  [ "$code" -eq "$expected_code" ]
  grep -q "$text" error
}

# The example gives the plan that README.md shows.
"$PROGRAM" "$example" plan --machines 3 > summary
grep -qx '12 jobs cover 62 of 63 permitted pairs.' summary
[ "$(ls plan/jobs | wc -l)" -eq 12 ]
[ "$(ls plan/groups | wc -l)" -eq 3 ]

# The same matrix gives the same plan, even from a pipe, and into an empty folder.
mkdir again
cat "$example" | "$PROGRAM" /dev/fd/0 again --machines 3 | diff summary -
diff -r plan again

# A link in the folder is someone else's, whatever its name.
ln -s ../../summary plan/groups/group-4.txt
expect_refusal 3 'it holds groups/group-4.txt' plan
[ -L plan/groups/group-4.txt ]

# The folder itself can't be a link, even to an earlier plan.
ln -s again link
expect_refusal 3 "it's a link" link
[ -L link ]
[ "$(ls again/groups | wc -l)" -eq 3 ]

# A kept folder is only read, and may be a link.
cp -R again before
"$PROGRAM" --keep link "$example" kept --machines 3 > summary
grep -qx 'Kept 12, added 0, dropped 0, moved 0.' summary
diff -r before again
diff -r again/jobs kept/jobs

# A pipe among the old jobs is refused, and not waited for.
mkfifo again/jobs/job-013.json
expect_refusal 2 'again/jobs/job-013.json' never --keep again
[ ! -e never ]

# So is a table that's a pipe, or a link to nothing.
for make in mkfifo 'ln -s nowhere'; do
  rm before/coverage.csv
  $make before/coverage.csv
  expect_refusal 2 'before/coverage.csv' never --keep before
  [ ! -e never ]
done
