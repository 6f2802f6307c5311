// lean-matrix MATRIX
import cli
import io
import system
import ./matrix { Matrix }
import ./parser

// Builds a short list of jobs in which every permitted pair of choices meets.
data Options { matrix: cli.File }

Options is cli.Cli { matrix as "MATRIX" }

// The ways that a run can fail. Each holds the message for the user.
type Failure = bad_matrix(Text) | read_failed(Text)

fn read_matrix(file: cli.File) -> Matrix {
  text = io.read_text(file.path()) catch e { fail Failure.read_failed(e.unquoted()) }
  matrix = parser.parse(text) catch mistake {
    fail Failure.bad_matrix("{file.text()}:{mistake.line}: {mistake.message}")
  }

  if matrix.axes.size < 2 {
    fail Failure.bad_matrix("{file.text()}: it takes at least two axes to make a pair")
  }

  matrix
}

fn run(options: Options) {
  matrix = read_matrix(options.matrix)
  Console.print(matrix.permitted_pairs().size.with_noun("permitted pair", "permitted pairs"))
}

fn report(exit_code: u8, message: Str) -> u8 {
  io.report(exit_code, "lean-matrix: {system.unquoted_line(message)}")
}

fn main() -> u8 {
  options = cli.read<Options>("lean-matrix") catch e { return cli.report(e) }
  run(options) catch failure {
    return match failure {
      :bad_matrix(message) => report(1, message)
      :read_failed(message) => report(2, message)
    }
  }

  0
}
