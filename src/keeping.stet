// The plan that `--keep` starts from, and what becomes of its jobs.
import ./groups { GroupNumber }
import ./matrix { Choice, Job, Matrix }

pub type JobNumber = Int where it >= 1

// It has its choices by name, since the matrix that numbered them may have changed.
pub data OldJob { number: JobNumber, group: GroupNumber, choices: Map<Text, Text> }

// A fresh plan starts from an empty one.
pub type OldPlan {
  pub readonly jobs: List<OldJob> = [],
  pub readonly last_number: Int = 0,  // the highest so far, even of a job that's been dropped
}
  claim are_in_order(@jobs)
  claim @last_number >= 0 and every job in @jobs { job.number <= @last_number }

pub table Reason | message: Str {
  choice_gone    | "a choice is gone"
  ruled_out      | "ruled out"
  gave_up        | "the search gave up"
  not_needed     | "not needed"
}

// What came of fitting an old job to the new matrix.
pub type Fit = filled(Job) | unfit(Reason)

pub data Dropped { number: JobNumber, reason: Reason }

// The new plan's jobs begin with those that are kept, in this order.
pub data History { old_plan: OldPlan, kept: List<OldJob>, dropped: List<Dropped> }

spec fn are_in_order(jobs: [OldJob]) -> Bool {
  every later in 0..jobs.size {
    every earlier in 0..later { jobs[earlier].number < jobs[later].number }
  }
}

// The job has this one's value on every axis that *remains*: the matrix has an axis of that name,
// whatever its values. Any renames have been made by now.
pub spec fn OldJob.agrees_with(self, matrix: Matrix, job: [Choice]) -> Bool {
  every at, axis in matrix.axes {
    if @choices.get(axis.name) is some(value) {
      at < job.size and job[at] < matrix.values.size and matrix.values[job[at]].name == value
    }
  }
}

// One of its values has left its axis, or none of its axes remain.
pub spec fn OldJob.has_lost_a_choice(self, matrix: Matrix) -> Bool {
  (every axis in matrix.axes { not @choices.has(axis.name) }) or any at, axis in matrix.axes {
    @choices.get(axis.name) is some(name)
      and every value in matrix.values { value.axis != at or value.name != name }
  }
}

spec fn OldJob.has(self, matrix: Matrix, choice: Choice) -> Bool {
  matrix.values.get(choice) is some(value)
    and matrix.axes.get(value.axis) is some(axis)
    and @choices.get(axis.name) is some(name)
    and name == value.name
}

// Of the last two reasons, this says only that the first doesn't apply.
spec fn Reason.fits(self, matrix: Matrix, old_job: OldJob) -> Bool {
  (self is :choice_gone) == old_job.has_lost_a_choice(matrix) and every job: Job {
    if self is :ruled_out and matrix.allows(job) { not old_job.agrees_with(matrix, job) }
  }
}

pub spec fn Fit.is_right(self, matrix: Matrix, old_job: OldJob) -> Bool {
  match self {
    :filled(job) => old_job.agrees_with(matrix, job) and not old_job.has_lost_a_choice(matrix)
    :unfit(reason) => reason.fits(matrix, old_job)
  }
}

pub spec fn are_right(matrix: Matrix, old_jobs: [OldJob], fits: [Fit]) -> Bool {
  fits.size == old_jobs.size and every at, fit in fits { fit.is_right(matrix, old_jobs[at]) }
}

// The old job with this number lives on as this job.
pub spec fn OldPlan.passes_on(self, matrix: Matrix, number: Int, job: [Choice]) -> Bool {
  any old_job in @jobs {
    old_job.number == number
      and old_job.agrees_with(matrix, job)
      and not old_job.has_lost_a_choice(matrix)
  }
}

pub spec fn History.has_true_reasons(self, matrix: Matrix) -> Bool {
  every dropped in @dropped {
    any old_job in @old_plan.jobs {
      old_job.number == dropped.number and dropped.reason.fits(matrix, old_job)
    }
  }
}

pub spec fn History.is_of(self, matrix: Matrix, jobs: [Job]) -> Bool {
  @kept.size <= jobs.size
    and are_in_order(@kept)
    and (every at, job in @kept { @old_plan.passes_on(matrix, job.number, jobs[at]) })
    and @has_true_reasons(matrix)
}

pub fn OldPlan.new() -> OldPlan { OldPlan {} }

pub fn OldPlan.add(edit self, take job: OldJob) {
  require job.number > @last_number

  @last_number = job.number
  @jobs.push(job)
}

pub fn OldPlan.note_used(edit self, number: JobNumber) { @last_number = max(@last_number, number) }

pub fn OldPlan.set_choices(edit self, at: Size, take choices: Map<Text, Text>) {
  @jobs[at].choices = choices
}

// Its choices on the axes that remain. It's none if one of them is gone, or if no axis remains.
pub fn OldJob.choices_in(self, matrix: Matrix) -> List<Choice>? {
  claim (result is none) == @has_lost_a_choice(matrix)
  claim if result is some(wanted) {
    every job: Job {
      if matrix.allows(job) {
        @agrees_with(matrix, job) == every choice in wanted { job.has(choice) }
      }
    }
  }

  var choices = List<Choice>()
  for at, axis in matrix.axes {
    invariant every choice in choices { @has(matrix, choice) }
    invariant every done in 0..at {
      if @choices.has(matrix.axes[done].name) {
        any choice in choices { matrix.values[choice].axis == done }
      }
    }

    if @choices.get(axis.name) is some(value) { choices.push(try matrix.find_choice(at, value)) }
  }

  if choices.is_empty() { none } else { choices }
}

// `fits` is by old job, and `jobs` is what pruning left. That keeps their order, and of two equal
// jobs it never leaves the later, so an old job was kept just if it's the next in the list.
pub fn History.new(old_plan: OldPlan, fits: [Fit], jobs: [Job]) -> History {
  claim identical(result.old_plan, old_plan)
  claim every matrix: Matrix {
    if are_right(matrix, old_plan.jobs, fits) { result.is_of(matrix, jobs) }
  }

  var kept = List<OldJob>(), dropped = List<Dropped>()
  for at, job in old_plan.jobs {
    invariant kept.size <= jobs.size and are_in_order(kept)
    invariant every place, done in kept {
      any before in 0..at {
        done.number == old_plan.jobs[before].number and fits[before] == :filled(jobs[place])
      }
    }

    match fits[at] {
      :filled(filled) if jobs.get(kept.size) == filled => kept.push(job)
      :filled(_) => dropped.push(Dropped { number: job.number, reason: :not_needed })
      :unfit(reason) => dropped.push(Dropped { number: job.number, reason })
    }
  }

  History { old_plan, kept, dropped }
}

pub fn History.is_fresh(self) -> Bool { @old_plan.jobs.is_empty() }

// The number of the job at this position in the new plan.
pub fn History.number_at(self, at: Size) -> Int {
  if at < @kept.size { @kept[at].number } else { @last_number(at + 1) }
}

// The highest number that's been used, once the new plan has this many jobs.
pub fn History.last_number(self, job_count: Int) -> Int {
  @old_plan.last_number + (job_count - @kept.size)
}

pub fn History.has_numbers_for(self, job_count: Size) -> Bool {
  @old_plan.last_number.checked_add(job_count - @kept.size) is not none
}
