import cli
import io
import system
import ./job { Job }
import ./layout
import ./plan
import ./report
import ./survey

// Fits pews into the church that a JSON survey describes, and prints a floor plan, a seat count and
// a workshop list.
data Options {
  survey: cli.FileOrDash,  // the survey's file, or - for standard input
}

Options is cli.Cli { survey as "SURVEY" }

fn main() -> u8 {
  options = cli.read<Options>("pews") catch e { return cli.report(e) }
  source = io.reader_or_stdin(options.survey.path()).read_all() catch e { return stop(2, "{e}") }
  job = survey.parse(source) catch e { return stop(2, e.message) }
  finished = plan.make(job) else return stop(1, why_no_plan(job))

  io.with_stdout(add => add(report.write(finished, job))) catch e {
    return stop(3, "the output is incomplete: {e}")
  }

  0
}

fn why_no_plan(job: Job) -> Str {
  if not job.way_out.is_empty() and layout.seats_without_table(job) > 0 {
    "no pew has a way out. Some fit in this room, but none is left under the way_out table"
  } else {
    "no pew fits in this room. Are its lengths in millimetres?"
  }
}

fn stop(exit_code: u8, message: Str) -> u8 {
  io.report(exit_code, "pews: {system.unquoted_line(message)}")
}
