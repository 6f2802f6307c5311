// Finds a whole job that has some given choices and no forbidden pair, or shows that there's none.
//
// Taking the best choice for each axis in turn isn't enough, since early choices can leave a later
// axis with nothing. So the search backtracks. It notes which choices caused each dead end, and
// goes straight back to the latest of them, so axes that had no part in it don't multiply the work.
import random { Rng }
import ./matrix { Choice, Job, Matrix }

// A job that's being built: the choice for each axis, if it has one yet.
pub type Draft = List<Choice?>

pub type Outcome =
  | found(Job)
  | impossible(culprits: Set<Choice>)  // No job can have all of these.
  | gave_up

pub spec fn is_right(matrix: Matrix, wanted: [Choice], outcome: Outcome) -> Bool {
  match outcome {
    :found(job) => matrix.allows(job) and every choice in wanted { job.has(choice) }
    :impossible(culprits) => matrix.rules_out(culprits)
      and every culprit in culprits { wanted.has(culprit) }
    :gave_up => true
  }
}

// Each pick is on its own axis, and no two are forbidden together.
spec fn is_sound(matrix: Matrix, draft: [Choice?]) -> Bool {
  draft.size == matrix.axes.size and every axis in 0..draft.size {
    if draft[axis] is some(pick) {
      pick < matrix.values.size and matrix.values[pick].axis == axis and every other in draft {
        if other is some(second) { not matrix.forbids(pick, second) }
      }
    }
  }
}

spec fn has_picked(matrix: Matrix, draft: [Choice?], choice: Choice) -> Bool {
  choice < matrix.values.size and draft.get(matrix.values[choice].axis) == some(some(choice))
}

// Tries the choices with the lowest `rank` first, and breaks ties with `rng`.
pub fn complete<Rank: Ordered + Plain>(
  matrix: Matrix,
  wanted: [Choice],
  max_backtracks: Size,
  edit rng: Rng,
  rank: fn(Draft, Choice) -> Rank,
) -> Outcome {
  claim is_right(matrix, wanted, result)

  var draft: Draft = List.filled(matrix.axes.size, none)
  var effort = Effort.new(matrix, max_backtracks, random.new(rng.next()))
  for at, choice in wanted {
    invariant every done in wanted[..at] { has_picked(matrix, draft, done) }
    invariant every pick in draft {
      if pick is some(picked) { wanted.has(picked) }
    }

    if find_rival(matrix, draft, choice) is some(rival) {
      return :impossible(Set.of([rival, choice]))
    }

    draft[matrix.axis_of(choice)] = choice
    effort.note_pick(matrix, choice)
  }

  fill(matrix, edit draft, edit effort, rank)
}

// Fills the draft's open axes. If that's impossible, the draft is left as it was.
fn fill<Rank: Ordered + Plain>(
  matrix: Matrix,
  edit draft: Draft,
  edit effort: Effort,
  rank: fn(Draft, Choice) -> Rank,
) -> Outcome {
  proved require is_sound(matrix, draft)
  claim if result is :found(job) {
    matrix.allows(job) and every axis in 0..job.size {
      if (old draft)[axis] is some(pick) { job[axis] == pick }
    }
  }

  claim if result is :impossible(culprits) {
    draft == old draft
      and matrix.rules_out(culprits)
      and every culprit in culprits { has_picked(matrix, draft, culprit) }
  }

  axis = effort.next_axis(matrix, draft)
    else return :found(draft.map(pick => pick else panic("every axis is filled")))

  options = ranked(matrix.axes[axis].choices, edit effort.rng, choice => rank(draft, choice))
  prove every choice in options {
    choice < matrix.values.size and matrix.values[choice].axis == axis
  }

  prove every job: Job {
    if matrix.allows(job) { options.has(job[axis]) }
  }

  var culprits = Set<Choice>()
  for at, choice in options {
    invariant draft == old draft

    // A job that had all the culprits could have none of the options tried so far. It has to have
    // some option, so once they've all been tried, there's no such job.
    invariant every job: Job {
      if matrix.allows(job) and every culprit in culprits { job.has(culprit) } {
        every tried in options[..at] { job[axis] != tried }
      }
    }

    if find_rival(matrix, draft, choice) is some(rival) {
      culprits.add(rival)
      continue
    }

    draft[axis] = choice
    effort.note_pick(matrix, choice)
    outcome = fill(matrix, edit draft, edit effort, rank)
    :impossible(deeper) = outcome else return outcome
    draft[axis] = none
    effort.note_undo(matrix, choice)

    // If this choice wasn't to blame, another on the same axis would do no better.
    if not deeper.has(choice) { return outcome }
    if effort.backtracks_left == 0 { return :gave_up }
    effort.backtracks_left -= 1
    culprits.add_all(deeper.filter(culprit => culprit != choice))
  }

  :impossible(culprits)
}

fn ranked<Rank: Ordered + Plain>(
  choices: [Choice],
  edit rng: Rng,
  rank: fn(Choice) -> Rank,
) -> List<Choice> {
  claim every choice in choices { result.has(choice) }
  claim every choice in result { choices.has(choice) }

  var keyed = List<(Rank, u64, Choice)>()
  for at, choice in choices {
    invariant keyed.size == at and every done in 0..at { keyed[done].2 == choices[done] }

    keyed.push((rank(choice), rng.next(), choice))
  }

  keyed.sort()
  keyed.map(entry => entry.2)
}

// Finds a choice in the draft that can't share a job with this one.
fn find_rival(matrix: Matrix, draft: Draft, choice: Choice) -> Choice? {
  proved require is_sound(matrix, draft)
  claim choice < matrix.values.size
  claim if result is some(rival) {
    has_picked(matrix, draft, rival) and every job: Job {
      if matrix.allows(job) { not (job.has(rival) and job.has(choice)) }
    }
  } else {
    (draft[matrix.values[choice].axis] else choice) == choice and every pick in draft {
      if pick is some(other) { not matrix.forbids(choice, other) }
    }
  }

  if draft[matrix.axis_of(choice)] is some(other) and other != choice { return other }
  forbidden = matrix.forbidden[choice]
  for pick in draft {
    if pick is some(other) and forbidden[other] { return other }
  }

  none
}

// Where the search goes next, and how long it goes on. No answer's truth depends on these counts.
type Effort {
  backtracks_left: Size,
  rng: Rng,
  lots: List<u64>,           // by axis, to break ties
  rival_counts: List<Int>,   // by choice: how many picks are forbidden with it
  closed_counts: List<Int>,  // by axis: how many of its choices have a rival
}

fn Effort.new(matrix: Matrix, max_backtracks: Size, take rng: Rng) -> Effort {
  lots = matrix.axes.map(_ => rng.next())
  Effort {
    backtracks_left: max_backtracks,
    rng,
    lots,
    rival_counts: List.filled(matrix.values.size, 0),
    closed_counts: List.filled(matrix.axes.size, 0),
  }
}

fn Effort.note_pick(edit self, matrix: Matrix, pick: Choice) {
  for choice, is_forbidden in matrix.forbidden[pick] {
    if not is_forbidden { continue }
    if @rival_counts[choice] == 0 { @closed_counts[matrix.axis_of(choice)] += 1 }
    @rival_counts[choice] += 1
  }
}

fn Effort.note_undo(edit self, matrix: Matrix, pick: Choice) {
  for choice, is_forbidden in matrix.forbidden[pick] {
    if not is_forbidden { continue }
    @rival_counts[choice] -= 1
    if @rival_counts[choice] == 0 { @closed_counts[matrix.axis_of(choice)] -= 1 }
  }
}

// Axes that have lost choices come first, the tightest of them first, so that dead ends show early.
fn Effort.next_axis(self, matrix: Matrix, draft: Draft) -> Size? {
  claim if result is some(axis) {
    axis < draft.size and draft[axis] is none
  } else {
    every pick in draft { pick is not none }
  }

  var best: Size? = none, best_key = (false, 0, u64(0))
  for axis, pick in draft {
    if pick is not none { continue }
    closed = @closed_counts[axis]
    choices_left = if closed == 0 { 0 } else { matrix.axes[axis].choices.size - closed }
    key = (closed == 0, choices_left, @lots[axis])
    if best is none or key < best_key { (best, best_key) = (axis, key) }
  }

  best
}
