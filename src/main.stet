// sweep [--effort N] FILE...
//
// Reads the files that describe a mountain and its patrol, and prints a plan for the closing sweep.
import cli
import io
import ./input
import ./planner
import ./report
import ./search
import ./travel { Travel }
import ./warnings

// Plans ski patrollers' closing routes. The files are read as one, and have lines like these:
//
//     junction Summit
//     base Village
//     run Upper Ridge: Summit -> Midway, 6 min
//     lift Summit Chair: Midway -> Summit, 8 min, stops 16:30
//     patroller Ana: Summit, starts 16:00
//     patroller Ben: Summit, starts 16:00, home Village
//     closed run Upper Ridge
//     cleared run Main Street
//     cleared run Headwall: by 16:26
//
// Exits with 0 if the plan is complete, 1 if a run is missed or someone can't get home, and 2 for
// bad input.
data Options {
  files: Files,
  effort: search.Effort = 1,  // search N times as long
}

type Files = List<cli.File> where it.size > 0

Options is cli.Cli { files as "FILE" }

const exit_complete = 0
const exit_incomplete = 1
const exit_bad_input = 2
const exit_output_lost = 3

fn read_sources(files: [cli.File]) -> List<input.Source> {
  files.map(file => input.Source { name: "{file}", text: io.read_text(file.path()) })
}

fn main() -> u8 {
  // No file is left out, and a mountain that has been read is always planned in full.
  claim before input.read(sources) {
    any cli.read<Options>(_, _, _, _, _) returned given { sources.size == given.files.size }
  }

  claim before input.read(_) { io.read_text never failed }
  claim before planner.plan_sweep(_, _, effort) {
    any cli.read<Options>(_, _, _, _, _) returned given { effort == given.effort }
  }

  claim after input.read(_) returned whole {
    planner.plan_sweep(whole.with_marks_that_count(), _, _) called
  }

  // There's always a plan, unless it stops at the options, as for --help, or a file is refused.
  claim planner.plan_sweep called
    or cli.read<Options> failed _
    or (result == 2 and (io.read_text failed _ or input.read failed _))

  // Unless output is lost, the exit code and what's printed both tell the truth about that plan.
  claim every planner.plan_sweep(_, _, _) returned made {
    if io.write_stdout failed _ {
      result == 3
    } else {
      result == (if made.is_complete() { 0 } else { 1 })
        and io.printed() is some(text)
        and report.gives_verdict(text, made)
        and report.names_missed_runs(text, made)
        and report.names_those_away(text, made)
    }
  }

  options = cli.read<Options>("sweep") catch e { return cli.report(e) }
  sources = read_sources(options.files) catch e { return io.report(exit_bad_input, "sweep: {e}") }
  written = input.read(sources) catch e {
    for mistake in e.mistakes { io.print_error("sweep: {mistake}") }
    return exit_bad_input
  }

  for warning in warnings.about_lifts(written) + warnings.about_marks(written) {
    io.print_error("sweep: warning: {warning}")
  }

  mountain = written.with_marks_that_count()
  travel = Travel(mountain)
  plan = planner.plan_sweep(mountain, travel, options.effort)
  io.write_stdout(report.render(plan, travel)) catch e {
    return io.report(exit_output_lost, "sweep: the plan wasn't printed in full: {e}")
  }

  if plan.is_complete() { exit_complete } else { exit_incomplete }
}
