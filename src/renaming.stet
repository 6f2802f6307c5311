// Follows `--rename`, by putting an old plan's choices under the names that the matrix uses.
import ./keeping { OldJob, OldPlan }
import ./matrix { Matrix }
import ./parser { is_axis_name }

pub data Rename { from: Text, to: Text }

// `given` is the rename as it was written on the command line.
pub data BadRename { given: Text, problem: Text }

pub fn parse(arguments: [Text]) -> List<Rename> {
  var renames = List<Rename>()
  for given in arguments {
    rename = parse_one(given)
      else fail BadRename { given, problem: "expected OLD=NEW, with two different axis names" }
    if renames.any(earlier => earlier.from == rename.from) {
      fail rename.refusal("{rename.from} is renamed twice")
    }

    if renames.any(earlier => earlier.to == rename.to) {
      fail rename.refusal("two axes are renamed to {rename.to}")
    }

    renames.push(rename)
  }

  renames
}

fn parse_one(given: Str) -> Rename? {
  (from, some(to)) = given.cut('=') else return none
  if is_axis_name(from) and is_axis_name(to) and from != to { Rename { from, to } } else { none }
}

fn Rename.refusal(self, take problem: Text) -> BadRename {
  BadRename { given: "{@from}={@to}", problem }
}

pub fn follow(renames: [Rename], matrix: Matrix, plan: OldPlan) -> OldPlan {
  if renames.is_empty() { return plan }
  for rename in renames { rename.check_names(matrix, plan.jobs) }
  staying = staying_axes(matrix, plan.jobs)
  for rename in renames {
    if staying.has(rename.to) and not rename.is_already_made(renames, staying) {
      rename.check_values(matrix, plan.jobs)
    }
  }

  var renamed = plan
  for at, job in plan.jobs {
    renamed.set_choices(at, new_choices(job, renames, matrix, staying))
  }

  renamed
}

fn Rename.check_names(self, matrix: Matrix, jobs: [OldJob]) {
  if matrix.find_axis(@to) is none { fail @refusal("the matrix has no axis {@to}") }
  if not jobs.any(job => job.choices.has(@from) or job.choices.has(@to)) {
    fail @refusal("no old job has a choice on {@from} or on {@to}")
  }
}

// An axis that has none of the old jobs' values is another axis, which has only taken the name.
fn staying_axes(matrix: Matrix, jobs: [OldJob]) -> Set<Text> {
  var staying = Set<Text>()
  for axis in matrix.axes {
    if jobs.any(
      job => job.choices.get(axis.name) is some(value) and matrix.offers(axis.name, value)
    ) {
      staying.add(axis.name)
    }
  }

  staying
}

// Given that NEW stays: OLD's choices are where they belong, unless others are to replace them.
fn Rename.is_already_made(self, renames: [Rename], staying: Set<Text>) -> Bool {
  staying.has(@from) and not renames.any(other => other.to == @from)
}

// Obeying would change a job's value on NEW, and ignoring the rename would lose its value on OLD.
fn Rename.check_values(self, matrix: Matrix, jobs: [OldJob]) {
  for job in jobs {
    own = job.choices.get(@to) else continue
    moved = job.choices.get(@from) else continue
    if moved != own and matrix.offers(@to, moved) {
      fail @refusal("an old job already has {@to}={own}, and this would change it to {moved}")
    }
  }
}

fn new_choices(
  job: OldJob,
  renames: [Rename],
  matrix: Matrix,
  staying: Set<Text>,
) -> Map<Text, Text> {
  var choices = Map<Text, Text>()
  for axis in matrix.axes {
    if new_choice(job, axis.name, renames, staying) is some(value) { choices[axis.name] = value }
  }

  choices
}

// What counts as the job's choice on this axis of the matrix.
fn new_choice(job: OldJob, axis: Str, renames: [Rename], staying: Set<Text>) -> Text? {
  if renames.first_where(rename => rename.to == axis) is some(rename)
      and job.choices.get(rename.from) is some(moved) {
    keeps_both = job.choices.has(axis) and staying.has(axis) and staying.has(rename.from)
    if not keeps_both { return moved }
  }

  if not staying.has(axis) and renames.any(rename => rename.from == axis) { return none }
  job.choices.get(axis)
}
