import ./old_plans { old_plan }

const databases = "axis os: linux, macos\naxis database: pg, mysql\n"

fn parsed(renames: Str) -> List<Rename> { parse(renames.words().map(word => "{word}")) }

fn followed(renames: Str, text: Str, jobs: [Text]) -> OldPlan {
  follow(parsed(renames), parser.parse(text), old_plan(jobs))
}

expect parsed("db=DB é.1=e_2-x")
  == [Rename { from: "db", to: "DB" }, Rename { from: "é.1", to: "e_2-x" }]

test "a rename is two different axis names with = between them" {
  given: Text = each("", "=", "a", "a:b", "a=", "=b", "a=a", "a=b=c", "a = b", "1a=b", "a=b,c")
  expect parse_one(given) is none
}

test "the later of two renames with the same OLD or NEW is refused" {
  expect parsed("a=b x=y a=c") fails BadRename { given: "a=c", .. }
  expect parsed("a=b x=y c=b") fails BadRename { given: "c=b", .. }
  expect parsed("a=b a=b") fails BadRename { given: "a=b", .. }
}

test "a choice on OLD counts on NEW, and a job that has none is read as it is" {
  expect followed("db=database", databases, [
    "os=linux db=pg", "db=gone", "database=mysql", "os=macos",
  ]) == old_plan(["os=linux database=pg", "database=gone", "database=mysql", "os=macos"])
}

test "renames are made all at once, in any order" {
  (renames, job) = each(
    ("os=database database=os", "os=pg database=linux"),
    ("system=os os=database", "os=pg system=linux"),
    ("os=database system=os", "os=pg system=linux"),
  )
  expect followed(renames, databases, [job]) == old_plan(["os=linux database=pg"])
}

test "a new axis can take the name that another has left" {
  expect followed("os=database", databases, ["os=pg"]) == old_plan(["database=pg"])
}

test "an axis can take the name of one that was removed" {
  expect followed("db=database", databases, ["db=pg database=large"]) == old_plan(["database=pg"])
}

const compilers = "axis cc: gcc, clang\naxis host: gcc, clang\n"

test "a rename is refused if OLD stays, whatever the jobs have on NEW" {
  job: Text = each("cc=clang", "cc=clang host=gcc", "cc=clang host=clang")
  expect followed("cc=host", compilers, [job, "cc=icc"]) fails BadRename {
    given: "cc=host",
    problem,
  } and problem.starts_with("cc stays")
}

test "a rename is refused if NEW stays and a job has both, even if they agree or one is gone" {
  job: Text = each("build=gcc host=clang", "build=gcc host=gcc", "build=icc host=gcc")
  expect followed("build=host", compilers, [job]) fails BadRename { given: "build=host", problem }
    and problem.starts_with("host stays")
}

test "the first rename that touches an axis that stays is the one that's refused" {
  (renames, job, blamed) = each(
    ("cc=host host=cc", "cc=gcc host=clang", "cc=host"),
    ("cc=host build=cc", "build=gcc cc=clang", "cc=host"),
    ("build=cc cc=host", "build=gcc cc=clang", "build=cc"),
    ("build=cc run=host", "build=gcc run=gcc host=clang", "run=host"),
  )
  expect followed(renames, compilers, [job]) fails BadRename { given, .. } and given == blamed
}

test "a rename onto an axis that stays is made if no job has both" {
  expect followed("build=host", compilers, ["build=gcc", "host=clang"])
    == old_plan(["host=gcc", "host=clang"])
}

type OneOfFour = Int where 0 <= it <= 3

// Swaps, chains and reused names, among so few axes and values that they often clash.
data Tangle {
  axes: [[OneOfFour; 2]?; 4],  // by axis, its values in the matrix
  jobs: [[OneOfFour?; 4]; 2],  // by job and axis
  targets: [OneOfFour?; 4],    // by axis, what it's renamed to
}

fn Tangle.matrix(self) -> Matrix {
  var text = ""
  for axis, values in @axes {
    [first, second] = values else continue
    text.add("axis a{axis}: {Set.of([first, second]).map(value => "v{value}").join(", ")}\n")
  }

  parser.parse(text)
}

fn Tangle.plan(self) -> OldPlan {
  old_plan(@jobs.map(values => {
    var labels = ""
    for axis, choice in values {
      if choice is some(value) { labels.add("a{axis}=v{value} ") }
    }

    labels
  }))
}

// It leaves out those whose names are wrong.
fn Tangle.renames(self) -> List<Rename> {
  var renames = List<Rename>()
  for from, target in @targets {
    to = target else continue
    if to == from or @targets[..from].has(to) or @axes[to] is none { continue }
    if @jobs.all(job => job[from] is none and job[to] is none) { continue }
    renames.push(Rename { from: "a{from}", to: "a{to}" })
  }

  renames
}

// The job's choices with every rename made.
fn obeyed(job: OldJob, renames: [Rename]) -> Map<Text, Text> {
  var choices = job.choices.filter((axis, _) => not renames.any(rename => rename.from == axis))
  for rename in renames {
    if job.choices.get(rename.from) is some(value) { choices[rename.to] = value }
  }

  choices
}

fn stays_in(matrix: Matrix, plan: OldPlan, axis: Str) -> Bool {
  labels = List.filled_by(matrix.values.size, choice => matrix.label(choice))
  plan.jobs.any(job => job.choices.get(axis) is some(value) and labels.has("{axis}={value}"))
}

test "renames are obeyed in full, or the first that touches an axis that stays is refused" (
  tangle: Tangle,
) {
  (matrix, plan, renames) = (tangle.matrix(), tangle.plan(), tangle.renames())
  for rename in renames {
    for axis in [rename.from, rename.to] {
      is_touched = plan.jobs.any(job => job.choices.has(rename.from) and job.choices.has(axis))
      if is_touched and stays_in(matrix, plan, axis) {
        expect follow(renames, matrix, plan) fails BadRename { given, problem }
          and given == "{rename.from}={rename.to}"
          and problem.starts_with("{axis} stays")
        return
      }
    }
  }

  renamed = follow(renames, matrix, plan)
  for at, job in plan.jobs {
    for axis in matrix.axes {
      after = renamed.jobs[at].choices.get(axis.name)
      expect after == obeyed(job, renames).get(axis.name)
      if stays_in(matrix, plan, axis.name) and job.choices.has(axis.name) {
        expect after == job.choices.get(axis.name)
      }
    }
  }
}
