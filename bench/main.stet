// Times the pass on long programs, and the survey's plan on full-size images.
//
//   bench stacking  plans both stacking jobs for 3,000 exposures, and runs them on 16
//   bench plan      plans programs of several kinds
//   bench limits    plans jobs that need repeats, within several limits
//   bench twins     plans jobs whose helpers ask for the same thing many times
//   bench fused     runs the survey's fused plan
//   bench unfused   runs it with a loop for each step

import fusion { Program }
import ../demo/survey
import ./helpers { Recipe }
import ./programs
import ./revisiting { Survey, Work }
import ./stacking { Job }
import ./staged { Stack }

const megabyte = 1_000_000

fn time_planning(label: Str, program: Program) {
  start = Clock.monotonic()
  plan = fusion.fuse(program)
  elapsed = Clock.monotonic() - start
  (before, after) = (plan.before, plan.after)
  Console.print("{label}: {before.loops} steps become {after.loops} loops in {elapsed.ms()} ms")
  Console.print(
    "  traffic {before.traffic_bytes / megabyte} -> {after.traffic_bytes / megabyte} MB"
  )
  Console.print("  peak {before.peak_bytes / megabyte} -> {after.peak_bytes / megabyte} MB")
}

fn time_running(is_fused: Bool) {
  (program, inputs) = (survey.program(4096, 8), survey.inputs(4096, 8))
  plan = if is_fused { fusion.fuse(program) } else { fusion.unfused(program) }
  start = Clock.monotonic()
  outputs = fusion.run(plan, inputs)
  elapsed = Clock.monotonic() - start
  Console.print("{outputs[1].count(pixel => pixel == 1.0)} source pixels in {elapsed.ms()} ms")
  Console.print("inputs {inputs.sum(input => 4 * input.size)} bytes, peak {plan.after.peak_bytes}")
}

// Prints the results to standard output and the times to the log, so that builds can be compared.
fn time_stacking() {
  for job in Job.all {
    start = Clock.monotonic()
    plan = fusion.fuse(stacking.program(job, 4096, 3_000))
    Log.line("{job.name}: planned 3,000 exposures in {milliseconds_since(start)} ms")
    Console.print("{plan.before} -> {plan.after}")
  }

  inputs = stacking.inputs(4096, 16)
  for job in Job.all {
    start = Clock.monotonic()
    plan = fusion.fuse(stacking.program(job, 4096, 16))
    outputs = fusion.run(plan, inputs)
    Log.line("{job.name}: ran 16 exposures in {milliseconds_since(start)} ms")
    Console.print("{plan.after}, pixels {outputs.map(output => stacking.checksum(output))}")
  }
}

fn time_limits(label: Str, program: Program) {
  image = 4096 * 4096 * 4
  for images in [6, 8, 100] {
    start = Clock.monotonic()
    after = fusion.fuse_within(program, images * image).after
    Log.line("{label}: planned within {images} images in {milliseconds_since(start)} ms")
    Console.print("peak {after.peak_bytes / image}, traffic {after.traffic_bytes / image} images")
  }
}

fn milliseconds_since(start: MonotonicTime) -> F64 {
  F64((Clock.monotonic() - start).micros() / 100) / 10.0
}

fn main() -> u8 {
  match Env.args() {
    ["stacking"] => time_stacking()
    ["plan"] => {
      time_planning("survey", survey.program(4096, 70_000))
      time_planning("chain", programs.chain(1_000_000))
      time_planning("filters", programs.filters(300_000))
      for exposures in [1_000, 10_000] {
        time_planning("side by side", programs.side_by_side(exposures))
        time_planning("two passes", programs.two_passes(exposures))
      }

      for exposures in [3_000, 24_000] {
        time_planning("by stage", Stack { exposures, level: :clipped_mean }.by_stage())
      }
    }
    ["limits"] => {
      time_limits("clipped stack", stacking.program(:clipped_stack, 4096, 3_000))
      for work in Work.all {
        time_limits("{work} by exposure", Survey { work, exposures: 3_000 }.by_exposure())
        time_limits("{work} by stage", Survey { work, exposures: 3_000 }.by_stage())
      }
    }
    ["twins"] => for recipe in Recipe.all {
      program = helpers.program(recipe, 4096, 3_000)
      time_planning(recipe.name, program)
      time_limits(recipe.name, program)
    }
    ["fused"] => time_running(true)
    ["unfused"] => time_running(false)
    else => {
      Log.line("usage: bench stacking | plan | limits | twins | fused | unfused")
      return 2
    }
  }

  0
}
