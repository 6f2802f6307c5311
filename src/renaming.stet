// Follows `--rename`, by putting an old plan's choices under the names that the matrix uses.
import ./keeping { OldJob, OldPlan }
import ./matrix { Matrix }
import ./parser { is_axis_name }

pub data Rename { from: Text, to: Text }

// `given` is the rename as it was written on the command line.
pub data BadRename { given: Text, problem: Text }

pub fn parse(arguments: [Text]) -> List<Rename> {
  var renames = List<Rename>()
  for given in arguments {
    rename = parse_one(given)
      else fail BadRename { given, problem: "expected OLD=NEW, with two different axis names" }
    if renames.any(earlier => earlier.from == rename.from) {
      fail rename.refusal("{rename.from} is renamed twice")
    }

    if renames.any(earlier => earlier.to == rename.to) {
      fail rename.refusal("two axes are renamed to {rename.to}")
    }

    renames.push(rename)
  }

  renames
}

fn parse_one(given: Str) -> Rename? {
  (from, some(to)) = given.cut('=') else return none
  if is_axis_name(from) and is_axis_name(to) and from != to { Rename { from, to } } else { none }
}

fn Rename.refusal(self, take problem: Text) -> BadRename {
  BadRename { given: "{@from}={@to}", problem }
}

pub fn follow(renames: [Rename], matrix: Matrix, plan: OldPlan) -> OldPlan {
  if renames.is_empty() { return plan }
  for rename in renames { rename.check_names(matrix, plan.jobs) }

  var renamed = plan
  for at, job in plan.jobs { renamed.set_choices(at, new_choices(job, renames, matrix)) }
  renamed
}

fn Rename.check_names(self, matrix: Matrix, jobs: [OldJob]) {
  if matrix.find_axis(@to) is none { fail @refusal("the matrix has no axis {@to}") }
  if not jobs.any(job => job.choices.has(@from) or job.choices.has(@to)) {
    fail @refusal("no old job has a choice on {@from} or on {@to}")
  }
}

fn new_choices(job: OldJob, renames: [Rename], matrix: Matrix) -> Map<Text, Text> {
  var choices = Map<Text, Text>()
  for axis in matrix.axes {
    if new_choice(job, axis.name, renames) is some(value) { choices[axis.name] = value }
  }

  choices
}

// What counts as the job's choice on this axis of the matrix.
fn new_choice(job: OldJob, axis: Str, renames: [Rename]) -> Text? {
  if renames.first_where(rename => rename.to == axis) is some(rename)
      and job.choices.get(rename.from) is some(value) {
    return value
  }

  if renames.any(rename => rename.from == axis) { return none }
  job.choices.get(axis)
}
