// The plan that `--keep` starts from, and what becomes of its jobs.
import ./groups { GroupNumber }
import ./matrix { Choice, Job, Matrix }

pub type JobNumber = Int where it >= 1

// It has its choices by name, since the matrix that numbered them may have changed.
pub data OldJob { number: JobNumber, group: GroupNumber, choices: Map<Text, Text> }

// A fresh plan starts from an empty one.
pub type OldPlan {
  pub readonly jobs: List<OldJob> = [],
  pub readonly last_number: Int = 0,  // the highest so far, even of a job that's been dropped
}
  claim are_in_order(@jobs)
  claim @last_number >= 0 and every job in @jobs { job.number <= @last_number }

pub table Reason | message: Str {
  choice_gone    | "a choice is gone"
  ruled_out      | "ruled out"
  gave_up        | "the search gave up"
  not_needed     | "not needed"
}

// What came of fitting an old job to the new matrix.
pub type Fit = filled(Job) | unfit(Reason)

pub data Dropped { job: OldJob, reason: Reason }

// The new plan's jobs begin with those that are kept, in this order.
pub data History { old_plan: OldPlan, kept: List<OldJob>, dropped: List<Dropped> }

spec fn are_in_order(jobs: [OldJob]) -> Bool {
  every later in 0..jobs.size {
    every earlier in 0..later { jobs[earlier].number < jobs[later].number }
  }
}

pub spec fn History.is_of(self, jobs: [Job]) -> Bool {
  @kept.size <= jobs.size
    and are_in_order(@kept)
    and every job in @kept { job.number <= @old_plan.last_number }
}

pub fn OldPlan.new() -> OldPlan { OldPlan {} }

pub fn OldPlan.add(edit self, take job: OldJob) {
  require job.number > @last_number

  @last_number = job.number
  @jobs.push(job)
}

pub fn OldPlan.note_used(edit self, number: JobNumber) { @last_number = max(@last_number, number) }

// Its choices on the axes that remain. It's none if one of them is gone, or if no axis remains.
pub fn OldJob.choices_in(self, matrix: Matrix) -> List<Choice>? {
  var choices = List<Choice>()
  for at, axis in matrix.axes {
    if @choices.get(axis.name) is some(value) { choices.push(try matrix.find_choice(at, value)) }
  }

  if choices.is_empty() { none } else { choices }
}

// `fits` is by old job, and `jobs` is what pruning left. That keeps their order, and of two equal
// jobs it never leaves the later, so an old job was kept just if it's the next in the list.
pub fn History.new(old_plan: OldPlan, fits: [Fit], jobs: [Job]) -> History {
  claim result.is_of(jobs)

  var kept = List<OldJob>(), dropped = List<Dropped>()
  for at, job in old_plan.jobs {
    invariant kept.size <= jobs.size and are_in_order(kept)
    invariant every done in kept {
      any before in 0..at { identical(done, old_plan.jobs[before]) }
    }

    match fits[at] {
      :filled(filled) if jobs.get(kept.size) == filled => kept.push(job)
      :filled(_) => dropped.push(Dropped { job, reason: :not_needed })
      :unfit(reason) => dropped.push(Dropped { job, reason })
    }
  }

  History { old_plan, kept, dropped }
}

pub fn History.is_fresh(self) -> Bool { @old_plan.jobs.is_empty() }

// The number of the job at this position in the new plan.
pub fn History.number_at(self, at: Size) -> Int {
  if at < @kept.size { @kept[at].number } else { @last_number(at + 1) }
}

// The highest number that's been used, once the new plan has this many jobs.
pub fn History.last_number(self, job_count: Int) -> Int {
  @old_plan.last_number + (job_count - @kept.size)
}

pub fn History.has_numbers_for(self, job_count: Size) -> Bool {
  @old_plan.last_number.checked_add(job_count - @kept.size) is not none
}
