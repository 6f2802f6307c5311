// lean-matrix MATRIX OUT
import cli
import error
import io
import system
import ./access_lists
import ./groups { MachineCount }
import ./input
import ./keeping { OldPlan }
import ./matrix { Matrix }
import ./output
import ./parser
import ./plan_files
import ./planner { Plan, Refusal }
import ./renaming { BadRename, Rename }
import ./replaceable
import ./report { Report }
import ./summary

// Builds a short list of jobs in which every permitted pair of choices meets, and writes it to
// the folder OUT, in place of any earlier plan.
data Options {
  matrix: cli.File,
  out: cli.File,
  machines: MachineCount = 1,     // share the jobs among N groups
  max_backtracks: Size = 10_000,  // give up the search for one job after N dead ends
  keep: cli.File?,                // keep the jobs of the plan in FOLDER, which may be OUT
  renames: List<cli.AnyText>,     // with --keep, the axis OLD is now called NEW
}

Options is cli.Cli {
  matrix as "MATRIX",
  out as "OUT",
  machines as "-m --machines",
  keep as "--keep FOLDER",
  renames as "--rename OLD=NEW"
}

// The ways that a run can fail. Each holds the message for the user.
type Failure =
  | unreadable_matrix(Text)
  | bad_matrix(Text)  // It has a mistake, or no plan was found for it.
  | bad_rename(Text)
  | cannot_keep(Text)  // The old plan can't be read, or leaves no numbers for new jobs.
  | not_saved(Text)
  | summary_lost(Text)  // The plan has been saved.

fn read_matrix(file: cli.File) -> Matrix {
  text = io.read_text(file.path()) catch e { fail Failure.unreadable_matrix(e.unquoted()) }
  matrix = parser.parse(text) catch mistake {
    fail Failure.bad_matrix("{file.text()}:{mistake.line}: {mistake.message}")
  }

  if matrix.axes.size < 2 {
    fail Failure.bad_matrix("{file.text()}: it takes at least two axes to make a pair")
  }

  matrix
}

fn read_old_plan(keep: cli.File?) -> OldPlan {
  folder = keep else return OldPlan.new()
  input.read_plan(folder.path()) catch e {
    fail match e {
      input.Changed(_) => busy(folder)
      input.NoOldJobs(_) => Failure.cannot_keep("{folder.text()} has no jobs to keep")
      input.Malformed(file) => {
        Failure.cannot_keep("{folder.text().trim_suffix("/")}/{file.name}: {file.problem}")
      }
      io.Error(reason) => Failure.cannot_keep(reason.unquoted())
    }
  }
}

// Two runs that both saved what they'd made of one plan could give the same name to different jobs.
fn check_unchanged(keep: cli.File?, old_plan: OldPlan) {
  if keep is some(folder) and read_old_plan(keep) != old_plan { fail busy(folder) }
}

fn busy(folder: cli.File) -> Failure {
  :not_saved("{folder.text()} is busy: its plan changed during this run, so nothing was saved")
}

fn read_renames(options: Options) -> List<Rename> {
  if options.keep is none and not options.renames.is_empty() {
    fail Failure.bad_rename("--rename needs --keep")
  }

  renaming.parse(options.renames.map(given => given.text())) catch e {
    fail Failure.bad_rename(explain_rename(e))
  }
}

fn explain_rename(rename: BadRename) -> Text { "--rename {rename.given}: {rename.problem}" }

fn make_plan(matrix: Matrix, old_plan: OldPlan, options: Options) -> Plan {
  plan = planner.plan(matrix, options.max_backtracks, old_plan) catch refusal {
    fail Failure.bad_matrix(explain_refusal(refusal, matrix, options.matrix.text()))
  }

  if options.keep is some(folder) and not plan.history.has_numbers_for(plan.jobs.size) {
    fail Failure.cannot_keep("{folder.text()} leaves no numbers for new jobs")
  }

  plan
}

fn explain_refusal(refusal: Refusal, matrix: Matrix, file: Str) -> Text {
  advice = "try a larger --max-backtracks"
  match refusal {
    :no_job_possible => "{file}: the forbidden pairs rule out every job"
    :no_job_found => "{file}: the search for a first job gave up: {advice}"
    :required_job_impossible(line, culprits) => {
      labels = culprits.map(choice => matrix.label(choice)).join(" and ")
      "{file}:{line}: the forbidden pairs rule out every job with {labels}"
    }
    :required_job_not_found(line) => "{file}:{line}: the search for this job gave up: {advice}"
  }
}

// Saves the plan, unless another run has changed the one that it keeps. `old_plan` is that plan as
// it was read, before any renames.
fn save_unless_overtaken(report: Report, old_plan: OldPlan, options: Options) {
  output.save(options.out.path(), plan_files.render(report), options.matrix.path(), () => {
    check_unchanged(options.keep, old_plan)
  }) catch replaceable.ForeignEntry(entry) {
    // A job looks foreign if another run has just dropped it.
    check_unchanged(options.keep, old_plan)
    fail entry
  }
}

fn save_plan(report: Report, old_plan: OldPlan, options: Options) {
  out = options.out
  save_unless_overtaken(report, old_plan, options) catch e {
    fail Failure.not_saved(match e {
      Failure(failure) => fail failure  // It has its message already.
      replaceable.ForeignEntry(entry) => {
        "{out.text()} wasn't replaced, because it holds {entry.name}, which isn't part of a plan"
      }
      output.HoldsMatrix(_) => "{out.text()} wasn't replaced, because the matrix is there"
      access_lists.NotCarriedOver(_) => {
        "{out.text()} wasn't replaced, because the new folder couldn't get the same access list"
      }
      output.WrongOwnerOrGroup(wrong) => {
        advice = "To carry its access list over, it needs the owner and group of a new folder"
        "{out.text()}: {wrong.denial}. {advice}"
      }
      io.Error(reason) => reason.unquoted()
      system.FsError(reason) => io.error(out.path(), reason).unquoted()
      error.Error(reason) => "{out.text()}: {reason}"
    })
  }
}

fn run(options: Options) {
  // What's saved is the report on the file that was read, made with the options that were given.
  claim before output.save(_, files, _, _) {
    any plan_files.render(report) returned made {
      files == made
        and report.max_backtracks == options.max_backtracks
        and report.groups.size == options.machines
        and any parser.parse(text) returned parsed {
          identical(report.matrix, parsed) and io.read_text returned text
        }
    }
  }

  // It starts from the plan that was read for --keep, with any renames made, or else from nothing.
  claim before output.save(_, files, _, _) {
    any plan_files.render(report) returned made {
      files == made
        and if options.keep is none {
          report.history.old_plan.jobs.is_empty() and report.history.old_plan.last_number == 0
        } else {
          any input.read_plan(_) returned old_plan {
            if options.renames.is_empty() {
              identical(report.history.old_plan, old_plan)
            } else {
              any renaming.follow(_, _, source) returned renamed {
                identical(source, old_plan) and identical(report.history.old_plan, renamed)
              }
            }
          }
        }
    }
  }

  claim before renaming.follow(followed, target, _) {
    (any renaming.parse(_) returned parsed { followed == parsed })
      and any parser.parse(_) returned parsed { identical(target, parsed) }
  }

  claim if succeeds { output.save returned _ }

  renames = read_renames(options)
  matrix = read_matrix(options.matrix)
  old_plan = read_old_plan(options.keep)
  renamed = renaming.follow(renames, matrix, old_plan) catch e {
    fail Failure.bad_rename(explain_rename(e))
  }

  plan = make_plan(matrix, renamed, options)
  report = Report.new(matrix, plan, options.machines)
  save_plan(report, old_plan, options)
  io.with_stdout(add => add(summary.render(report))) catch e {
    fail Failure.summary_lost("the summary is incomplete: {e.unquoted()}")
  }
}

fn complain(exit_code: u8, message: Str) -> u8 {
  io.report(exit_code, "lean-matrix: {system.unquoted_line(message)}")
}

fn main() -> u8 {
  options = cli.read<Options>("lean-matrix") catch e { return cli.report(e) }
  run(options) catch failure {
    return match failure {
      :bad_matrix(message) => complain(1, message)
      :unreadable_matrix(message) | :bad_rename(message) | :cannot_keep(message) =>
        complain(2, message)
      :not_saved(message) | :summary_lost(message) => complain(3, message)
    }
  }

  0
}
