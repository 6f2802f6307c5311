// Follows `--rename`, by putting an old plan's choices under the names that the matrix uses.
import ./keeping { OldJob, OldPlan }
import ./matrix { Matrix }
import ./parser { is_axis_name }

pub data Rename { from: Text, to: Text }

// `given` is the rename as it was written on the command line.
pub data BadRename { given: Text, problem: Text }

spec fn has_distinct_targets(renames: [Rename]) -> Bool {
  every later in 0..renames.size {
    every earlier in 0..later { renames[earlier].to != renames[later].to }
  }
}

// An axis *stays* if the matrix has one of this name, with a value that some old job has on it.
// That asks more than *remaining* (keeping.stet), where the name is enough: an axis that has none
// of the old jobs' values may be another axis, which has only taken the name.
spec fn stays(matrix: Matrix, jobs: [OldJob], axis: Text) -> Bool {
  any job in jobs {
    job.choices.get(axis) is some(value) and matrix.has_label(axis, value)
  }
}

spec fn Rename.has_known_names(self, matrix: Matrix, jobs: [OldJob]) -> Bool {
  (any axis in matrix.axes { axis.name == @to })
    and any job in jobs { job.choices.has(@from) or job.choices.has(@to) }
}

// Obeying it would take away or replace some job's choice on an axis that stays.
spec fn Rename.disturbs(self, matrix: Matrix, jobs: [OldJob]) -> Bool {
  any job in jobs {
    job.choices.has(@from)
      and (stays(matrix, jobs, @from) or (stays(matrix, jobs, @to) and job.choices.has(@to)))
  }
}

// They're the job's new choices on the matrix's axes, and there are none on any other axis.
spec fn are_renamed_choices(
  choices: Map<Text, Text>,
  job: OldJob,
  renames: [Rename],
  matrix: Matrix,
) -> Bool {
  (every axis in matrix.axes {
    choices.get(axis.name) == new_choice(job, axis.name, renames)
  })
    and every name, _ in choices {
      any axis in matrix.axes { axis.name == name }
    }
}

pub fn parse(arguments: [Text]) -> List<Rename> {
  claim if succeeds {
    has_distinct_targets(result) and result.size == arguments.size
  }

  var renames = List<Rename>()
  for given in arguments {
    rename = parse_one(given)
      else fail BadRename { given, problem: "expected OLD=NEW, with two different axis names" }
    if renames.any(earlier => earlier.from == rename.from) {
      fail rename.refusal("{rename.from} is renamed twice")
    }

    if renames.any(earlier => earlier.to == rename.to) {
      fail rename.refusal("two axes are renamed to {rename.to}")
    }

    renames.push(rename)
  }

  renames
}

fn parse_one(given: Str) -> Rename? {
  (from, some(to)) = given.cut('=') else return none
  if is_axis_name(from) and is_axis_name(to) and from != to { Rename { from, to } } else { none }
}

fn Rename.refusal(self, take problem: Text) -> BadRename {
  BadRename { given: "{@from}={@to}", problem }
}

pub fn follow(renames: [Rename], matrix: Matrix, plan: OldPlan) -> OldPlan {
  proved require has_distinct_targets(renames)
  claim if renames.is_empty() { succeeds and identical(result, plan) }
  claim if succeeds {
    result.last_number == plan.last_number
      and result.jobs.size == plan.jobs.size
      and every at, job in plan.jobs {
        result.jobs[at].number == job.number and result.jobs[at].group == job.group
      }
  }

  // It's refused just if a name is wrong, or if obeying would disturb an axis that stays.
  claim succeeds == every rename in renames {
    rename.has_known_names(matrix, plan.jobs) and not rename.disturbs(matrix, plan.jobs)
  }

  // Every rename is obeyed in full: a choice on OLD counts on NEW, and no longer on OLD.
  claim if succeeds {
    every at, job in plan.jobs {
      every rename in renames {
        if job.choices.has(rename.from) {
          result.jobs[at].choices.get(rename.to) == job.choices.get(rename.from)
        }
      }
    }
  }

  claim if succeeds {
    every at, job in plan.jobs {
      every rename in renames {
        not result.jobs[at].choices.has(rename.from)
          or any other in renames { other.to == rename.from and job.choices.has(other.from) }
      }
    }
  }

  // A rename means nothing to other axes, or to a job that has no choice on OLD.
  claim if succeeds {
    every at, job in plan.jobs {
      every axis in matrix.axes {
        result.jobs[at].choices.get(axis.name) == job.choices.get(axis.name)
          or any rename in renames {
            job.choices.has(rename.from) and (axis.name == rename.from or axis.name == rename.to)
          }
      }
    }
  }

  // Whatever the renames, a job has its old value on every axis that stays.
  claim if succeeds {
    every at, job in plan.jobs {
      every axis in matrix.axes {
        if job.choices.has(axis.name) and stays(matrix, plan.jobs, axis.name) {
          result.jobs[at].choices.get(axis.name) == job.choices.get(axis.name)
        }
      }
    }
  }

  if renames.is_empty() { return plan }
  check_renames(renames, matrix, plan.jobs)
  apply_renames(renames, matrix, plan)
}

// Every rename's names are checked before any is refused for an axis that stays.
fn check_renames(renames: [Rename], matrix: Matrix, jobs: [OldJob]) {
  claim succeeds == every rename in renames {
    rename.has_known_names(matrix, jobs) and not rename.disturbs(matrix, jobs)
  }

  for at, rename in renames {
    invariant every done in renames[..at] { done.has_known_names(matrix, jobs) }

    rename.check_names(matrix, jobs)
  }

  for rename in renames { rename.check_staying_axes(matrix, jobs) }
}

fn Rename.check_names(self, matrix: Matrix, jobs: [OldJob]) {
  claim succeeds == @has_known_names(matrix, jobs)

  if matrix.find_axis(@to) is none { fail @refusal("the matrix has no axis {@to}") }
  if not jobs.any(job => job.choices.has(@from) or job.choices.has(@to)) {
    fail @refusal("no old job has a choice on {@from} or on {@to}")
  }
}

fn Rename.check_staying_axes(self, matrix: Matrix, jobs: [OldJob]) {
  claim succeeds == not @disturbs(matrix, jobs)

  if is_staying(matrix, jobs, @from) { fail @staying_refusal(@from) }
  if is_staying(matrix, jobs, @to)
      and jobs.any(job => job.choices.has(@from) and job.choices.has(@to)) {
    fail @staying_refusal(@to)
  }
}

fn is_staying(matrix: Matrix, jobs: [OldJob], axis: Text) -> Bool {
  claim result == stays(matrix, jobs, axis)

  jobs.any(job => job.choices.get(axis) is some(value) and matrix.offers(axis, value))
}

fn Rename.staying_refusal(self, axis: Str) -> BadRename {
  advice = "If this rename is already made, remove the option"
  @refusal("{axis} stays, since the matrix has it with an old job's value. {advice}")
}

fn apply_renames(renames: [Rename], matrix: Matrix, plan: OldPlan) -> OldPlan {
  claim result.last_number == plan.last_number and result.jobs.size == plan.jobs.size
  claim every at, job in plan.jobs {
    result.jobs[at].number == job.number
      and result.jobs[at].group == job.group
      and are_renamed_choices(result.jobs[at].choices, job, renames, matrix)
  }

  var renamed = plan
  for at, job in plan.jobs {
    renamed.set_choices(at, choices_on_matrix_axes(job, renames, matrix))
  }

  renamed
}

// The job's choices once the renames are made. Those on axes that the matrix no longer has are left
// out, which loses nothing, since keeping would forget them anyway.
fn choices_on_matrix_axes(job: OldJob, renames: [Rename], matrix: Matrix) -> Map<Text, Text> {
  claim are_renamed_choices(result, job, renames, matrix)

  var choices = Map<Text, Text>()
  for axis in matrix.axes {
    if new_choice(job, axis.name, renames) is some(value) { choices[axis.name] = value }
  }

  choices
}

// What counts as the job's choice on this axis of the matrix.
fn new_choice(job: OldJob, axis: Str, renames: [Rename]) -> Text? {
  if renames.first_where(rename => rename.to == axis) is some(rename)
      and job.choices.get(rename.from) is some(moved) {
    return moved
  }

  if renames.any(rename => rename.from == axis) { none } else { job.choices.get(axis) }
}
