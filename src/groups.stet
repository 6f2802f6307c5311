// Shares the jobs out among parallel machines.
import ./matrix { Seconds }

pub type MachineCount = Int where 1 <= it <= 10_000

// The jobs that one machine runs, by their positions in the plan, and their total time.
pub data Group { jobs: List<Size> = [], seconds: Seconds = 0 }

// Takes the jobs from longest to shortest, and gives each to the machine that has the least work.
// Of those that have as little, it picks the one with the fewest jobs, as times may all be zero.
pub fn balance(times: [Seconds], machines: MachineCount) -> List<Group> {
  var groups = List.filled(machines, Group {})
  for job in List.filled_by(times.size, job => Size(job)).sorted_by(job => -times[job]) {
    lightest = groups.find_min_by(group => (group.seconds, group.jobs.size))
      else panic("there's at least one machine")
    groups[lightest].jobs.push(job)
    groups[lightest].seconds += times[job]
  }

  groups
}
