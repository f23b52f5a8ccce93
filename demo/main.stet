// Plans a survey's calibration, prints the plan and what it saves, and runs it.

import fusion { Cost }
import unicode
import ./survey

const side = 1024
const exposures = 4

fn cost_row(label: Str, cost: Cost) -> List<Text> {
  [label, "{cost.loops}", cost.traffic_bytes.with_commas(), cost.peak_bytes.with_commas()]
}

fn main() {
  plan = fusion.fuse(survey.program(side, exposures))
  Console.print("{fusion.listing(plan)}\n")

  heading: List<Text> = ["", "loops", "traffic bytes", "peak bytes"]
  rows = [heading, cost_row("before", plan.before), cost_row("after", plan.after)]
  Console.print(unicode.format_table(rows, [:left, :right, :right, :right]))

  [_stack, sources] = fusion.run(plan, survey.inputs(side, exposures)) else {
    panic("the survey has two outputs")
  }

  Console.print("{sources.count(pixel => pixel == 1.0)} pixels belong to a source")
}
