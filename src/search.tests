import ./parser
import ./samples { Sample }

fn search_in(matrix: Matrix, wanted: [Choice], max_backtracks: Size, seed: u64 = 0) -> Outcome {
  var rng = random.new(seed)
  complete(matrix, wanted, max_backtracks, edit rng, (_, choice) => choice)
}

test "the lowest ranks are taken when they fit" {
  matrix = parser.parse("axis os: linux, mac\naxis cc: msvc, gcc, clang\nforbid os=linux cc=msvc")
  expect search_in(matrix, [0], 0) == :found([0, 3])
  expect search_in(matrix, [1], 0) == :found([1, 2])
}

test "two choices that leave nothing for a third axis are to blame, and no others" {
  matrix = parser.parse("{samples.uniform(4, 2)}forbid a0=v0 a3=v0\nforbid a1=v0 a3=v1")
  expect search_in(matrix, [0, 2, 4], 0) == :impossible(Set.of([Choice(0), Choice(2)]))
}

test "free axes don't multiply the work at a dead end" (seed: u64) {
  matrix = parser.parse(samples.uniform(30, 2) + samples.seating(3, 2))
  expect search_in(matrix, [], 10, seed) == :impossible(Set())
}

test "a hard search gives up, and doesn't call that impossible" {
  matrix = parser.parse(samples.seating(6, 5))
  expect search_in(matrix, [], 20) == :gave_up
  expect search_in(matrix, [], 1000) == :impossible(Set())
}

test "it agrees with trying every combination" (sample: Sample, picks: [u8; 3], seed: u64) {
  matrix = parser.parse(sample.file())
  possible = sample.possible_jobs()
  for count in 0..=picks.size {
    wanted = picks[..count].map(pick => Choice(Int(pick) % matrix.values.size))
    match search_in(matrix, wanted, 1000, seed) {
      :found(job) => {
        expect possible.has(job.map(choice => matrix.label(choice)))
        expect wanted.all(choice => job.has(choice))
      }
      :impossible(culprits) => {
        expect not samples.any_has_all(possible, culprits.map(choice => matrix.label(choice)))
        expect culprits.all(choice => wanted.has(choice))
      }
      :gave_up => panic("a sample has fewer combinations than that")
    }
  }
}

// There are four dead ends: one guest in either of the seats, and then a second in the other.
test "a search may backtrack exactly as often as its limit says" (seed: u64) {
  matrix = parser.parse(samples.seating(3, 2))
  expect search_in(matrix, [], 3, seed) == :gave_up
  expect search_in(matrix, [], 4, seed) == :impossible(Set())
}

test "a higher limit changes no answer but a search's giving up" (sample: Sample, seed: u64) {
  matrix = parser.parse(sample.file())
  hurried = search_in(matrix, [], each(0..4), seed)
  expect hurried == :gave_up or hurried == search_in(matrix, [], 1000, seed)
}
