// Works out all that the summary and the files say about a finished plan: each job's name, time,
// group and required mark, and each pair's row.
import ./groups { Group, MachineCount }
import ./keeping { History }
import ./layout { is_name_for, job_name }
import ./matrix { Job, Matrix, Requirement, Seconds, has_no_repeats }
import ./placements { Row }
import ./planner { Plan }

// The claims here are the rules in NOTES.md, stated of what the summary and the files are made
// from.
pub type Report {
  pub readonly matrix: Matrix,
  pub readonly max_backtracks: Size,
  pub readonly entries: List<Entry>,
  pub readonly groups: List<Group>,
  pub readonly rows: List<Row>,
  pub readonly history: History,
  pub readonly last_number: Int,
}
  claim every entry in @entries { @matrix.allows(entry.job) }
  claim placements.is_table_of(@matrix, jobs_of(@entries), @max_backtracks, @rows)

  // A build with no jobs would look like one that passed.
  claim @matrix.axes.size < 2 or not @entries.is_empty()

  // However tangled the other axes are, two choices that no rule is about meet in some job.
  claim every row in @rows {
    if @matrix.is_free_pair(row.pair) { row.placement is :covered(_) }
  }

  // Each `require` line has a job that's marked as required, and no other job is marked.
  claim every requirement in @matrix.requirements {
    any entry in @entries { entry.is_required and requirement.is_met_by(entry.job) }
  }
  claim every at, entry in @entries {
    entry.is_required == any requirement in @matrix.requirements {
      is_first_to_meet(requirement, jobs_of(@entries), at)
    }
  }

  // Removing a job that isn't marked would lose a covered pair.
  claim every at, entry in @entries { entry.is_required or placements.has_own_row(@rows, at) }

  // The groups are balanced by the jobs' true times, and each job names the group that runs it.
  claim every entry in @entries { entry.seconds == @matrix.time_of(entry.job) }
  claim groups.is_fair_share(@groups, @entries.map(entry => entry.seconds))
  claim every at, entry in @entries { groups.is_only_group_of(@groups, at, entry.group) }

  // The table and the groups refer to a job by its name.
  claim has_no_repeats(@entries.map(entry => entry.name))
  claim every entry in @entries { is_name_for(entry.name, entry.number) }
  claim every at in 1..@entries.size { @entries[at - 1].number < @entries[at].number }

  // A number that's been used goes only to the job that had it, which keeps its values.
  claim every entry in @entries {
    entry.number > @history.old_plan.last_number
      or @history.old_plan.passes_on(@matrix, entry.number, entry.job)
  }

  // The next run counts on from a number that's as high as any so far.
  claim @last_number >= @history.old_plan.last_number
  claim every entry in @entries { entry.number <= @last_number }

  claim @history.has_true_reasons(@matrix)

// A job, and all that's said about it. Groups are numbered from 1.
pub data Entry {
  number: Int,
  name: Text,
  job: Job,
  is_required: Bool,
  group: Int,
  seconds: Seconds,
}

spec fn jobs_of(entries: [Entry]) -> [Job] { entries.map(entry => entry.job) }

spec fn is_first_to_meet(requirement: Requirement, jobs: [Job], at: Int) -> Bool {
  0 <= at < jobs.size
    and requirement.is_met_by(jobs[at])
    and every earlier in 0..at { not requirement.is_met_by(jobs[earlier]) }
}

pub fn Report.new(take matrix: Matrix, plan: Plan, machines: MachineCount) -> Report {
  proved require plan.is_for(matrix)
  claim identical(result.matrix, old matrix) and result.groups.size == machines
  claim result.max_backtracks == plan.max_backtracks and identical(result.history, plan.history)

  marks = required_marks(matrix, plan.jobs)
  times = plan.jobs.map(job => matrix.job_seconds(job))
  shares = groups.balance(times, machines, plan.history.kept.map(job => job.group))
  numbers = groups.numbers(shares, times)
  entries = List.filled_by(plan.jobs.size, at => Entry {
    number: plan.history.number_at(at),
    name: job_name(plan.history.number_at(at)),
    job: plan.jobs[at],
    is_required: marks[at],
    group: numbers[at],
    seconds: times[at],
  })

  prove entries.map(entry => entry.seconds) == times
  rows = placements.tabulate(matrix, plan)
  prove jobs_of(entries) == plan.jobs
  prove every at, entry in entries { entry.is_required or placements.has_own_row(rows, at) } by {
    if not marks[at] { unmarked_job_has_own_row(matrix, plan, rows, at) }
  }

  Report {
    matrix,
    max_backtracks: plan.max_backtracks,
    entries,
    groups: shares,
    rows,
    history: plan.history,
    last_number: plan.history.last_number(plan.jobs.size),
  }
}

// By job. Many jobs may meet a loose requirement, and only the first is marked.
fn required_marks(matrix: Matrix, jobs: [Job]) -> List<Bool> {
  claim result.size == jobs.size
  claim every at, is_marked in result {
    is_marked == any requirement in matrix.requirements { is_first_to_meet(requirement, jobs, at) }
  }

  claim every requirement in matrix.requirements {
    any at in 0..jobs.size { result[at] and requirement.is_met_by(jobs[at]) }
  }

  var marks = List.filled(jobs.size, false)
  for requirement in matrix.requirements {
    at = jobs.find_where(job => requirement.is_met_by(job))
      else panic("a plan meets every requirement")
    marks[at] = true
  }

  marks
}

// A job that's alone with a requirement is the first to meet it, so any other is alone with a pair.
proof fn unmarked_job_has_own_row(matrix: Matrix, plan: Plan, rows: [Row], at: Int) {
  require plan.is_for(matrix), placements.is_table_of(matrix, plan.jobs, plan.max_backtracks, rows)
  require 0 <= at < plan.jobs.size
  require every requirement in matrix.requirements {
    not is_first_to_meet(requirement, plan.jobs, at)
  }

  claim placements.has_own_row(rows, at)

  placements.lone_pair_gives_own_row(matrix, plan.jobs, plan.max_backtracks, rows, at)
}
