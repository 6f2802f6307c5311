// The choices that a build can make, and the pairs of them that can't go together.

// One value of one axis, such as os=linux. Choices are numbered from 0, in the order declared.
pub type Choice = Size

// A choice for each axis, in the axes' order.
pub type Job = List<Choice>

// Wide enough that no sum of running times can overflow.
pub type Seconds = i128 where it >= 0

pub spec fn has_no_repeats<T: Exact>(items: [T]) -> Bool {
  every later in 0..items.size {
    every earlier in 0..later { items[earlier] != items[later] }
  }
}

pub data Axis { name: Text, choices: List<Choice> }
pub data Value { axis: Size, name: Text, extra_seconds: Size = 0 }
pub data Pair { first: Choice, second: Choice }

// A job that the user insists on, and the line that says so. It may leave some axes open.
pub data Requirement { line: Int, choices: List<Choice> }

pub fn Requirement.is_met_by(self, job: Job) -> Bool {
  claim result == every choice in @choices { job.has(choice) }

  @choices.all(choice => job.has(choice))
}

pub spec fn Requirement.count_in(self, jobs: [Job]) -> Int {
  jobs.count(job => every choice in @choices { job.has(choice) })
}

pub type Matrix {
  pub readonly axes: List<Axis> = [],
  pub readonly values: List<Value> = [],          // by choice
  pub readonly forbidden: List<List<Bool>> = [],  // by two choices, in either order
  pub readonly requirements: List<Requirement> = [],
  pub base_seconds: Size = 0,  // what every job takes, before its choices add their extra time
}
  // Each choice is on exactly one axis.
  claim every axis in 0..@axes.size {
    every choice in @axes[axis].choices { choice < @values.size and @values[choice].axis == axis }
  }
  claim every axis in @axes { has_no_repeats(axis.choices) }
  claim every choice in 0..@values.size {
    @values[choice].axis < @axes.size and @axes[@values[choice].axis].choices.has(Choice(choice))
  }

  // No two axes have the same name, and nor do two choices on one axis.
  claim has_no_repeats(@axes.map(axis => axis.name))
  claim every later in 0..@values.size {
    every earlier in 0..later {
      @values[earlier].axis != @values[later].axis or @values[earlier].name != @values[later].name
    }
  }

  // The table of forbidden pairs is square, reads the same both ways, and has a clear diagonal.
  claim @forbidden.size == @values.size and every row in @forbidden { row.size == @values.size }
  claim every first in 0..@values.size {
    not @forbidden[first][first]
      and every second in 0..@values.size { @forbidden[first][second] == @forbidden[second][first] }
  }

pub spec data Label { axis: List<u8>, value: List<u8> }

// By choice: the names that the user knows it by.
pub spec fn Matrix.labels(self) -> [Label] {
  @values.map(value => Label {
    axis: @axes.get(value.axis)?.name.bytes else [],
    value: value.name.bytes,
  })
}

pub spec fn Matrix.has_label(self, axis: [u8], name: [u8]) -> Bool {
  any value in @values {
    @axes.get(value.axis) is some(own) and own.name == axis and value.name == name
  }
}

pub spec fn Matrix.forbids(self, first: Choice, second: Choice) -> Bool {
  first < @values.size and second < @values.size and @forbidden[first][second]
}

// The job has one choice from each axis, and no two of them are forbidden together.
pub spec fn Matrix.allows(self, job: [Choice]) -> Bool {
  job.size == @axes.size
    and (every axis in 0..job.size { job[axis] < @values.size and @values[job[axis]].axis == axis })
    and every first in job {
      every second in job { not @forbids(first, second) }
    }
}

// The two choices are on different axes and aren't forbidden together. The earlier one is first.
pub spec fn Matrix.permits(self, pair: Pair) -> Bool {
  pair.first < pair.second < @values.size
    and @values[pair.first].axis != @values[pair.second].axis
    and not @forbids(pair.first, pair.second)
}

// The choice isn't forbidden with any other.
pub spec fn Matrix.is_free(self, choice: Choice) -> Bool {
  every other: Choice { not @forbids(choice, other) }
}

pub spec fn Matrix.is_free_pair(self, pair: Pair) -> Bool {
  @permits(pair) and @is_free(pair.first) and @is_free(pair.second)
}

// Some job, in the plan or not, could have both of the pair's choices.
pub spec fn Matrix.has_room_for(self, pair: Pair) -> Bool {
  any job: Job {
    @allows(job) and job.has(pair.first) and job.has(pair.second)
  }
}

// No job at all can have every one of these choices.
pub spec fn Matrix.rules_out(self, choices: Set<Choice>) -> Bool {
  every job: Job {
    if @allows(job) {
      any choice in choices { not job.has(choice) }
    }
  }
}

// The time for every job, plus the extra time of each of this one's choices.
pub spec fn Matrix.time_of(self, job: [Choice]) -> Int {
  @base_seconds + job.sum(choice => @values.get(choice)?.extra_seconds else 0)
}

pub fn Matrix.new() -> Matrix { Matrix {} }

// Adds an axis that has no choices yet, and returns its position.
pub fn Matrix.add_axis(edit self, name: Str) -> Size {
  proved require every axis in @axes { axis.name != name }

  @axes.push(Axis { name, choices: [] })
  @axes.size - 1
}

pub fn Matrix.add_choice(edit self, axis: Size, name: Str) {
  require axis < @axes.size
  proved require every value in @values { value.axis != axis or value.name != name }
  claim every a: Choice {
    every b: Choice { @forbids(a, b) == (old self).forbids(a, b) }
  }

  @axes[axis].choices.push(@values.size)
  @values.push(Value { axis, name })
  for edit row in @forbidden { row.push(false) }
  @forbidden.push(List.filled(@values.size, false))
}

pub fn Matrix.forbid(edit self, first: Choice, second: Choice) {
  require first < @values.size, second < @values.size, @axis_of(first) != @axis_of(second)
  claim every a: Choice {
    every b: Choice {
      @forbids(a, b)
        == ((old self).forbids(a, b) or (a, b) == (first, second) or (b, a) == (first, second))
    }
  }

  @forbidden[first][second] = true
  @forbidden[second][first] = true
}

pub fn Matrix.add_requirement(edit self, take requirement: Requirement) {
  require every choice in requirement.choices { choice < @values.size }

  @requirements.push(requirement)
}

pub fn Matrix.set_extra_seconds(edit self, choice: Choice, seconds: Size) {
  claim @labels() == (old self).labels()

  @values[choice].extra_seconds = seconds
}

pub fn Matrix.job_seconds(self, job: Job) -> Seconds {
  claim result == @time_of(job)

  job.sum(choice => i128(@values[choice].extra_seconds)) + @base_seconds
}

pub fn Matrix.axis_of(self, choice: Choice) -> Size { @values[choice].axis }

pub fn Matrix.find_axis(self, name: Str) -> Size? {
  Size(try @axes.find_where(axis => axis.name == name))
}

pub fn Matrix.find_choice(self, axis: Size, name: Str) -> Choice? {
  try @axes[axis].choices.first_where(choice => @values[choice].name == name)
}

pub fn Matrix.offers(self, axis: Str, value: Str) -> Bool {
  claim result == @has_label(axis, value)

  @find_axis(axis) is some(at) and @find_choice(at, value) is not none
}

// A choice as the user writes it, such as os=linux.
pub fn Matrix.label(self, choice: Choice) -> Text {
  "{@axes[@axis_of(choice)].name}={@values[choice].name}"
}

// The job with the pair's choices in place of its own, unless that would make a forbidden pair.
pub fn Matrix.swap_in(self, job: Job, pair: Pair) -> Job? {
  proved require @allows(job) and @permits(pair)
  claim if result is some(swapped) {
    @allows(swapped) and swapped.has(pair.first) and swapped.has(pair.second)
  } else {
    not @is_free_pair(pair)
  }

  var swapped = job
  swapped[@axis_of(pair.first)] = pair.first
  swapped[@axis_of(pair.second)] = pair.second
  if swapped.any(other => @forbidden[pair.first][other] or @forbidden[pair.second][other]) {
    return none
  }

  swapped
}

// The permitted pairs, in the order that their choices were declared.
pub fn Matrix.permitted_pairs(self) -> List<Pair> {
  claim every pair: Pair { result.has(pair) == @permits(pair) }
  claim has_no_repeats(result)

  var pairs = List<Pair>()
  for first in 0..@values.size {
    for second in first + 1..@values.size {
      invariant every pair: Pair {
        pairs.has(pair) == (@permits(pair) and (pair.first, pair.second) < (first, second))
      }

      if @axis_of(first) != @axis_of(second) and not @forbidden[first][second] {
        pairs.push(Pair { first, second })
      }
    }
  }

  pairs
}
