import ./parser
import ./samples

// The choices of the three axes are 0 and 1, 2 and 3, and 4 and 5.
fn pruned(jobs: [Job], more_lines: Str = "") -> List<Job> {
  matrix = parser.parse("{samples.uniform(3, 2)}{more_lines}")
  var coverage = Coverage.new(matrix.values.size)
  for job in jobs { coverage.add(job) }
  prune(matrix, edit coverage)
  coverage.jobs
}

// These four cover every pair once.
const full_cover: List<Job> = [[0, 2, 4], [0, 3, 5], [1, 2, 5], [1, 3, 4]]
const spare: List<Job> = [[0, 2, 5]]

test "a job whose pairs are all in other jobs is dropped" {
  expect pruned(spare + full_cover) == full_cover
  expect pruned(full_cover + spare) == full_cover
}

test "of two equal jobs, one stays" { expect pruned(spare + spare) == spare }

test "a required job stays though it adds no pair, unless another job meets its requirement" {
  expect pruned(spare + full_cover, "require a0=v0 a1=v0 a2=v1") == spare + full_cover
  expect pruned(spare + full_cover, "require a0=v0") == full_cover
}
