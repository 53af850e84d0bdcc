// hull-loads SHIP PLAN [--stages] [--from N] [--svg FILE]
//
// This is the only module that reads or writes anything.
import cli
import io
import system
import ./chart
import ./condition { StepNumber }
import ./excerpt { Excerpt }
import ./input/plan_file { parse_plan }
import ./input/reading { Invalid }
import ./input/ship_file { parse_ship }
import ./plan
import ./report
import ./ship
import ./stages
import ./study { Study }

// Works out shear and bending along a hull for each step of a loading plan, and finds the step that
// comes closest to the ship's limits. Exits with 1 if a step is over a limit or unsolved.
data Options {
  ship: cli.File,              // the ship's sections, empty weight, holds and limits, as JSON
  plan: cli.File,              // the cargo in each hold after each step, as JSON
  stages: Bool,                // also judge each step part-way, with only some of its holds done
  first_step: StepNumber = 1,  // start the report at this step; the verdict still covers them all
  svg: cli.File?,              // also draw the chart, and save it here
}

Options is cli.Cli {
  ship as "SHIP", plan as "PLAN", first_step as "--from N", svg as "--svg FILE"
}

type Failure = bad_input(Text) | write_failed(Text)

fn read_input(file: cli.File) -> List<u8> {
  io.read(file.path()) catch e { fail Failure.bad_input("{e}") }
}

fn save_chart(options: Options, file: cli.File, drawing: Str) {
  for input in [options.ship, options.plan] {
    if io.is_same_file(input.path(), file.path()) {
      fail Failure.bad_input("--svg names one of the inputs")
    }
  }

  io.save_or_print(file.path(), add => add(drawing))
}

fn judge(vessel: ship.Ship, loading: plan.Plan, with_stages: Bool) -> Study {
  claim if succeeds and with_stages { result == stages.study_stages(vessel, loading) }
  claim if not with_stages { succeeds and result == study.study_plan(vessel, loading) }

  if with_stages { stages.study_stages(vessel, loading) } else { study.study_plan(vessel, loading) }
}

// Returns whether every step is within the limits, including those before the report's first.
fn run(options: Options) -> Bool {
  claim if succeeds {
    any judge(_, _, with_stages) returned studied {
      with_stages == options.stages and result == studied.is_safe()
    }
  }

  // The report and the chart get the plan as it was judged, which --from has no part in.
  claim before report.report(_, _, printed) {
    any judge returned studied {
      printed.whole == studied and printed.first_step == options.first_step
    }
  }

  claim before chart.chart(_, _, drawn) {
    any judge returned studied {
      drawn.whole == studied and drawn.first_step == options.first_step
    }
  }

  vessel = parse_ship(read_input(options.ship))
  loading = parse_plan(read_input(options.plan), vessel.holds)
  if options.first_step > loading.steps.size {
    fail Failure.bad_input("--from is past the plan's last step, step {loading.steps.size}")
  }

  whole = judge(vessel, loading, options.stages)
  excerpt = Excerpt { whole, first_step: options.first_step }
  if options.svg is some(file) {
    save_chart(options, file, chart.chart(vessel, loading, excerpt)) catch io.Error(e) {
      fail Failure.write_failed("the chart wasn't saved: {e}")
    }
  }

  io.with_stdout(print => print(report.report(vessel, loading, excerpt))) catch e {
    fail Failure.write_failed("the report is incomplete: {e.text()}")
  }

  whole.is_safe()
}

fn report_error(exit_code: u8, message: Str) -> u8 {
  io.report(exit_code, "hull-loads: {system.unquoted_line(message)}")
}

fn main() -> u8 {
  claim if run called { (result == 0) == (run returned true) }

  options = cli.read<Options>("hull-loads") catch e { return cli.report(e) }
  is_safe = run(options) catch failure {
    return match failure {
      Invalid(invalid) => report_error(2, invalid.describe())
      Failure(:bad_input(message)) => report_error(2, message)
      Failure(:write_failed(message)) => report_error(3, message)
    }
  }

  if is_safe { 0 } else { 1 }
}
