// Finds a whole job that has some given choices and no forbidden pair, or shows that there's none.
//
// Taking the best choice for each axis in turn isn't enough, since early choices can leave a later
// axis with nothing. So the search backtracks. It notes which choices caused each dead end, and
// goes straight back to the latest of them, so axes that had no part in it don't multiply the work.
import random { Rng }
import ./matrix { Choice, Job, Matrix }

// A job that's being built: the choice for each axis, if it has one yet.
pub type Draft = List<Choice?>

pub type Outcome =
  | found(Job)
  | impossible(culprits: Set<Choice>)  // No job can have all of these.
  | gave_up

// Tries the choices with the lowest `rank` first, and breaks ties with `rng`.
pub fn complete<Rank: Ordered + Plain>(
  matrix: Matrix,
  wanted: [Choice],
  max_backtracks: Size,
  edit rng: Rng,
  rank: fn(Draft, Choice) -> Rank,
) -> Outcome {
  var draft: Draft = List.filled(matrix.axes.size, none)
  var effort = Effort.new(matrix, max_backtracks, random.new(rng.next()))
  for choice in wanted {
    if find_rival(matrix, draft, choice) is some(rival) {
      return :impossible(Set.of([rival, choice]))
    }

    draft[matrix.axis_of(choice)] = choice
    effort.note_pick(matrix, choice)
  }

  fill(matrix, edit draft, edit effort, rank)
}

// Fills the draft's open axes. If that's impossible, the draft is left as it was.
fn fill<Rank: Ordered + Plain>(
  matrix: Matrix,
  edit draft: Draft,
  edit effort: Effort,
  rank: fn(Draft, Choice) -> Rank,
) -> Outcome {
  axis = effort.next_axis(matrix, draft)
    else return :found(draft.map(pick => pick else panic("every axis is filled")))

  var options =
    matrix.axes[axis].choices.map(choice => { (rank(draft, choice), effort.rng.next(), choice) })
  options.sort()

  var culprits = Set<Choice>()
  for (_, _, choice) in options {
    if find_rival(matrix, draft, choice) is some(rival) {
      culprits.add(rival)
      continue
    }

    draft[axis] = choice
    effort.note_pick(matrix, choice)
    outcome = fill(matrix, edit draft, edit effort, rank)
    :impossible(deeper) = outcome else return outcome
    draft[axis] = none
    effort.note_undo(matrix, choice)

    // If this choice wasn't to blame, another on the same axis would do no better.
    if not deeper.has(choice) { return outcome }
    if effort.backtracks_left == 0 { return :gave_up }
    effort.backtracks_left -= 1
    culprits.add_all(deeper.filter(culprit => culprit != choice))
  }

  :impossible(culprits)
}

// Finds a choice in the draft that can't share a job with this one.
fn find_rival(matrix: Matrix, draft: Draft, choice: Choice) -> Choice? {
  if draft[matrix.axis_of(choice)] is some(other) and other != choice { return other }
  forbidden = matrix.forbidden[choice]
  for pick in draft {
    if pick is some(other) and forbidden[other] { return other }
  }

  none
}

// Where the search goes next, and how long it goes on. No answer's truth depends on these counts.
type Effort {
  backtracks_left: Size,
  rng: Rng,
  lots: List<u64>,           // by axis, to break ties
  rival_counts: List<Int>,   // by choice: how many picks are forbidden with it
  closed_counts: List<Int>,  // by axis: how many of its choices have a rival
}

fn Effort.new(matrix: Matrix, max_backtracks: Size, take rng: Rng) -> Effort {
  lots = matrix.axes.map(_ => rng.next())
  Effort {
    backtracks_left: max_backtracks,
    rng,
    lots,
    rival_counts: List.filled(matrix.values.size, 0),
    closed_counts: List.filled(matrix.axes.size, 0),
  }
}

fn Effort.note_pick(edit self, matrix: Matrix, pick: Choice) {
  for choice, is_forbidden in matrix.forbidden[pick] {
    if not is_forbidden { continue }
    if @rival_counts[choice] == 0 { @closed_counts[matrix.axis_of(choice)] += 1 }
    @rival_counts[choice] += 1
  }
}

fn Effort.note_undo(edit self, matrix: Matrix, pick: Choice) {
  for choice, is_forbidden in matrix.forbidden[pick] {
    if not is_forbidden { continue }
    @rival_counts[choice] -= 1
    if @rival_counts[choice] == 0 { @closed_counts[matrix.axis_of(choice)] -= 1 }
  }
}

// Axes that have lost choices come first, the tightest of them first, so that dead ends show early.
fn Effort.next_axis(self, matrix: Matrix, draft: Draft) -> Size? {
  var best: Size? = none, best_key = (false, 0, u64(0))
  for axis, pick in draft {
    if pick is not none { continue }
    closed = @closed_counts[axis]
    choices_left = if closed == 0 { 0 } else { matrix.axes[axis].choices.size - closed }
    key = (closed == 0, choices_left, @lots[axis])
    if best is none or key < best_key { (best, best_key) = (axis, key) }
  }

  best
}
