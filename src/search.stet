// Finds a whole job that has some given choices and no forbidden pair, or shows that there's none.
//
// Taking the best choice for each axis in turn isn't enough, since early choices can leave a later
// axis with nothing. So the search backtracks. It notes which choices caused each dead end, and
// goes straight back to the latest of them, so axes that had no part in it don't multiply the work.
import random { Rng }
import ./matrix { Choice, Job, Matrix, has_no_repeats }

// A job that's being built: the choice for each axis, if it has one yet.
pub type Draft = List<Choice?>

pub type Outcome =
  | found(Job)
  | impossible(culprits: Set<Choice>)  // No job can have all of these.
  | gave_up

spec data DeadEnds { drafts: List<Draft> }

pub spec fn is_right(
  matrix: Matrix,
  wanted: [Choice],
  max_backtracks: Size,
  outcome: Outcome,
) -> Bool {
  match outcome {
    :found(job) => matrix.allows(job) and every choice in wanted { job.has(choice) }
    :impossible(culprits) => matrix.rules_out(culprits)
      and every culprit in culprits { wanted.has(culprit) }
    :gave_up => is_too_hard(matrix, wanted, max_backtracks)
  }
}

// More than `max_backtracks` different drafts have the wanted choices and are dead ends. The only
// way that the search has to show this is to run into them all.
pub spec fn is_too_hard(matrix: Matrix, wanted: [Choice], max_backtracks: Size) -> Bool {
  opaque
  any found: DeadEnds { are_too_many(matrix, wanted, max_backtracks, found.drafts) }
}

spec fn are_too_many(
  matrix: Matrix,
  wanted: [Choice],
  max_backtracks: Size,
  dead_ends: [Draft],
) -> Bool {
  dead_ends.size > max_backtracks
    and are_dead_ends(matrix, dead_ends)
    and every draft in dead_ends {
      every choice in wanted { has_picked(matrix, draft, choice) }
    }
}

spec fn are_dead_ends(matrix: Matrix, drafts: [Draft]) -> Bool {
  has_no_repeats(drafts) and every draft in drafts { is_dead_end(matrix, draft) }
}

// The draft has no forbidden pair yet, but every way to finish it has one.
spec fn is_dead_end(matrix: Matrix, draft: [Choice?]) -> Bool {
  opaque
  is_sound(matrix, draft) and every job: Job {
    if matrix.allows(job) {
      any axis in 0..draft.size { draft[axis] is some(pick) and job[axis] != pick }
    }
  }
}

// The fuller draft has each of the other's picks.
spec fn builds_on(fuller: [Choice?], draft: [Choice?]) -> Bool {
  fuller.size == draft.size
    and every axis in 0..draft.size { draft[axis] is none or fuller[axis] == draft[axis] }
}

// Each pick is on its own axis, and no two are forbidden together.
spec fn is_sound(matrix: Matrix, draft: [Choice?]) -> Bool {
  draft.size == matrix.axes.size and every axis in 0..draft.size {
    if draft[axis] is some(pick) {
      pick < matrix.values.size and matrix.values[pick].axis == axis and every other in draft {
        if other is some(second) { not matrix.forbids(pick, second) }
      }
    }
  }
}

spec fn has_picked(matrix: Matrix, draft: [Choice?], choice: Choice) -> Bool {
  choice < matrix.values.size and draft.get(matrix.values[choice].axis) == some(some(choice))
}

// Tries the choices with the lowest `rank` first, and breaks ties with `rng`.
pub fn complete<Rank: Ordered + Plain>(
  matrix: Matrix,
  wanted: [Choice],
  max_backtracks: Size,
  edit rng: Rng,
  rank: fn(Draft, Choice) -> Rank,
) -> Outcome {
  claim is_right(matrix, wanted, max_backtracks, result)

  var draft: Draft = List.filled(matrix.axes.size, none)
  var effort = Effort.new(matrix, max_backtracks, random.new(rng.next()))
  for at, choice in wanted {
    invariant every done in wanted[..at] { has_picked(matrix, draft, done) }
    invariant every pick in draft {
      if pick is some(picked) { wanted.has(picked) }
    }

    if find_rival(matrix, draft, choice) is some(rival) {
      return :impossible(Set.of([rival, choice]))
    }

    draft[matrix.axis_of(choice)] = choice
    effort.note_pick(matrix, choice)
  }

  outcome = fill(matrix, edit draft, edit effort, rank)

  // The dead ends that this search ran into are the ones that show it was too hard.
  prove if outcome is :gave_up { is_too_hard(matrix, wanted, max_backtracks) } by {
    dead_ends_show_too_hard(matrix, wanted, max_backtracks, DeadEnds { drafts: effort.dead_ends })
  }

  outcome
}

// Fills the draft's open axes. If that's impossible, the draft is left as it was.
fn fill<Rank: Ordered + Plain>(
  matrix: Matrix,
  edit draft: Draft,
  edit effort: Effort,
  rank: fn(Draft, Choice) -> Rank,
) -> Outcome {
  decreases draft.count(pick => pick is none)
  proved require is_sound(matrix, draft) and are_dead_ends(matrix, effort.dead_ends)
  proved require every dead_end in effort.dead_ends { not builds_on(dead_end, draft) }
  claim if result is :found(job) {
    matrix.allows(job) and every axis in 0..job.size {
      if (old draft)[axis] is some(pick) { job[axis] == pick }
    }
  }

  claim if result is :impossible(culprits) {
    draft == old draft
      and matrix.rules_out(culprits)
      and every culprit in culprits { has_picked(matrix, draft, culprit) }
  }

  // Each backtrack is spent on a new dead end, and it gives up at the first that it can't pay for.
  claim are_dead_ends(matrix, effort.dead_ends)
  claim every dead_end in effort.dead_ends {
    (old effort.dead_ends).has(dead_end)
      or (builds_on(dead_end, old draft) and dead_end != old draft)
  }

  claim if result is :gave_up {
    effort.dead_ends.size == (old effort).limit() + 1
  } else {
    effort.limit() == (old effort).limit()
  }

  axis = effort.next_axis(matrix, draft)
    else return :found(draft.map(pick => pick else panic("every axis is filled")))

  options = ranked(matrix.axes[axis].choices, edit effort.rng, choice => rank(draft, choice))
  prove every choice in options {
    choice < matrix.values.size and matrix.values[choice].axis == axis
  }

  prove every job: Job {
    if matrix.allows(job) { options.has(job[axis]) }
  }

  var culprits = Set<Choice>()
  for at, choice in options {
    invariant draft == old draft
    invariant are_dead_ends(matrix, effort.dead_ends) and effort.limit() == (old effort).limit()
    invariant every dead_end in effort.dead_ends {
      (old effort.dead_ends).has(dead_end)
        or (builds_on(dead_end, draft)
          and dead_end[axis] is some(tried)
          and options[..at].has(tried))
    }

    // A job that had all the culprits could have none of the options tried so far. It has to have
    // some option, so once they've all been tried, there's no such job.
    invariant every job: Job {
      if matrix.allows(job) and every culprit in culprits { job.has(culprit) } {
        every tried in options[..at] { job[axis] != tried }
      }
    }

    if find_rival(matrix, draft, choice) is some(rival) {
      culprits.add(rival)
      continue
    }

    draft[axis] = choice
    effort.note_pick(matrix, choice)
    outcome = fill(matrix, edit draft, edit effort, rank)
    :impossible(deeper) = outcome else return outcome
    spec dead_end = draft
    prove not effort.dead_ends.has(draft)
    prove is_dead_end(matrix, draft) by { blame_shows_dead_end(matrix, draft, deeper) }
    draft[axis] = none
    effort.note_undo(matrix, choice)

    // If this choice wasn't to blame, another on the same axis would do no better.
    if not deeper.has(choice) { return outcome }
    effort.dead_ends = proof_only(effort.dead_ends + [dead_end])
    if effort.backtracks_left == 0 { return :gave_up }
    effort.backtracks_left -= 1
    culprits.add_all(deeper.filter(culprit => culprit != choice))
  }

  :impossible(culprits)
}

proof fn blame_shows_dead_end(matrix: Matrix, draft: [Choice?], culprits: Set<Choice>) {
  require is_sound(matrix, draft), matrix.rules_out(culprits)
  require every culprit in culprits { has_picked(matrix, draft, culprit) }
  claim is_dead_end(matrix, draft)
}

proof fn dead_ends_show_too_hard(
  matrix: Matrix,
  wanted: [Choice],
  max_backtracks: Size,
  found: DeadEnds,
) {
  require are_too_many(matrix, wanted, max_backtracks, found.drafts)
  claim is_too_hard(matrix, wanted, max_backtracks)
}

fn ranked<Rank: Ordered + Plain>(
  choices: [Choice],
  edit rng: Rng,
  rank: fn(Choice) -> Rank,
) -> List<Choice> {
  claim every choice in choices { result.has(choice) }
  claim every choice in result { choices.has(choice) }
  claim if has_no_repeats(choices) { has_no_repeats(result) }

  var keyed = List<(Rank, u64, Choice)>()
  for at, choice in choices {
    invariant keyed.size == at and every done in 0..at { keyed[done].2 == choices[done] }

    keyed.push((rank(choice), rng.next(), choice))
  }

  keyed.sort()
  keyed.map(entry => entry.2)
}

// Finds a choice in the draft that can't share a job with this one.
fn find_rival(matrix: Matrix, draft: Draft, choice: Choice) -> Choice? {
  proved require is_sound(matrix, draft)
  claim choice < matrix.values.size
  claim if result is some(rival) {
    has_picked(matrix, draft, rival) and every job: Job {
      if matrix.allows(job) { not (job.has(rival) and job.has(choice)) }
    }
  } else {
    (draft[matrix.values[choice].axis] else choice) == choice and every pick in draft {
      if pick is some(other) { not matrix.forbids(choice, other) }
    }
  }

  if draft[matrix.axis_of(choice)] is some(other) and other != choice { return other }
  forbidden = matrix.forbidden[choice]
  for pick in draft {
    if pick is some(other) and forbidden[other] { return other }
  }

  none
}

// Where the search goes next, and how long it goes on. The last four fields only steer it.
type Effort {
  backtracks_left: Size,
  dead_ends: ProofOnly<List<Draft>> = proof_only([]),  // the drafts that it has had to take back
  rng: Rng,
  lots: List<u64>,           // by axis, to break ties
  rival_counts: List<Int>,   // by choice: how many picks are forbidden with it
  closed_counts: List<Int>,  // by axis: how many of its choices have a rival
}

spec fn Effort.limit(self) -> Int { @dead_ends.size + @backtracks_left }

fn Effort.new(matrix: Matrix, max_backtracks: Size, take rng: Rng) -> Effort {
  lots = matrix.axes.map(_ => rng.next())
  Effort {
    backtracks_left: max_backtracks,
    rng,
    lots,
    rival_counts: List.filled(matrix.values.size, 0),
    closed_counts: List.filled(matrix.axes.size, 0),
  }
}

fn Effort.note_pick(edit self, matrix: Matrix, pick: Choice) {
  for choice, is_forbidden in matrix.forbidden[pick] {
    if not is_forbidden { continue }
    if @rival_counts[choice] == 0 { @closed_counts[matrix.axis_of(choice)] += 1 }
    @rival_counts[choice] += 1
  }
}

fn Effort.note_undo(edit self, matrix: Matrix, pick: Choice) {
  for choice, is_forbidden in matrix.forbidden[pick] {
    if not is_forbidden { continue }
    @rival_counts[choice] -= 1
    if @rival_counts[choice] == 0 { @closed_counts[matrix.axis_of(choice)] -= 1 }
  }
}

// Axes that have lost choices come first, the tightest of them first, so that dead ends show early.
fn Effort.next_axis(self, matrix: Matrix, draft: Draft) -> Size? {
  claim if result is some(axis) {
    axis < draft.size and draft[axis] is none
  } else {
    every pick in draft { pick is not none }
  }

  var best: Size? = none, best_key = (false, 0, u64(0))
  for axis, pick in draft {
    if pick is not none { continue }
    closed = @closed_counts[axis]
    choices_left = if closed == 0 { 0 } else { matrix.axes[axis].choices.size - closed }
    key = (closed == 0, choices_left, @lots[axis])
    if best is none or key < best_key { (best, best_key) = (axis, key) }
  }

  best
}
