// Times the pass on long programs, and the survey's plan on full-size images.
//
//   bench plan      plans programs of several kinds
//   bench fused     runs the survey's fused plan
//   bench unfused   runs it with a loop for each step

import fusion { Program }
import ../demo/survey
import ./programs

const megabyte = 1_000_000

fn time_planning(label: Str, program: Program) {
  start = Clock.monotonic()
  plan = fusion.fuse(program)
  elapsed = Clock.monotonic() - start
  (before, after) = (plan.before, plan.after)
  Console.print("{label}: {before.loops} steps become {after.loops} loops in {elapsed.ms()} ms")
  Console.print(
    "  traffic {before.traffic_bytes / megabyte} -> {after.traffic_bytes / megabyte} MB"
  )
  Console.print("  peak {before.peak_bytes / megabyte} -> {after.peak_bytes / megabyte} MB")
}

fn time_running(is_fused: Bool) {
  (program, inputs) = (survey.program(4096, 8), survey.inputs(4096, 8))
  plan = if is_fused { fusion.fuse(program) } else { fusion.unfused(program) }
  start = Clock.monotonic()
  outputs = fusion.run(plan, inputs)
  elapsed = Clock.monotonic() - start
  Console.print("{outputs[1].count(pixel => pixel == 1.0)} source pixels in {elapsed.ms()} ms")
  Console.print("inputs {inputs.sum(input => 4 * input.size)} bytes, peak {plan.after.peak_bytes}")
}

fn main() -> u8 {
  match Env.args() {
    ["plan"] => {
      time_planning("survey", survey.program(4096, 70_000))
      time_planning("chain", programs.chain(1_000_000))
      time_planning("filters", programs.filters(300_000))
      for exposures in [1_000, 10_000] {
        time_planning("side by side", programs.side_by_side(exposures))
        time_planning("two passes", programs.two_passes(exposures))
      }
    }
    ["fused"] => time_running(true)
    ["unfused"] => time_running(false)
    else => {
      Log.line("usage: bench plan | fused | unfused")
      return 2
    }
  }

  0
}
