// Decides whether to leave twins out. A result that's used again has to be held, or stored and
// read, so that can cost more than it saves. The only way to tell is to plan the program both ways.

import ./buffers
import ./bytecode { Program }
import ./cost { Cost }
import ./forecast
import ./plan as plans { Plan }
import ./planner
import ./schedule { needed_steps }
import ./versions

// `whole` has every twin, and `lean` leaves some out, if that's worthwhile.
pub data Fused { whole: Plan, lean: Plan?, versions: List<Program> }

pub fn Fused.new(program: Program) -> Fused {
  (merged, before) = planner.best_schedule(program)
  whole = plans.assemble(program, merged, buffers.with_reuse(program, merged), before)
  choices = versions.of(program)
  Fused { lean: lean_plan(program, choices, whole), whole, versions: choices }
}

pub fn Fused.best(take self) -> Plan {
  Fused { whole, lean, .. } = take self
  lean else whole
}

// Plans the first version that's worth using.
fn lean_plan(program: Program, choices: [Program], whole: Plan) -> Plan? {
  if choices.is_empty() { return none }

  image_bytes = planner.image_bytes_of(program, needed_steps(program))
  held = planner.least_held(program, image_bytes)
  for version in choices {
    // Merging results that pile up takes quadratic time, and wouldn't do away with them.
    extra = planner.least_held(version, image_bytes) - held
    if extra / planner.many_images >= image_bytes { continue }

    (merged, _) = planner.best_schedule(version)
    cost =
      forecast.cost_of(version, merged.loops) else panic("only repeats add to a program's bytes")
    if is_worth_using(cost, whole, image_bytes) {
      return plans.assemble(version, merged, buffers.with_reuse(version, merged), whole.before)
    }
  }

  none
}

// As in merging, holding a few totals for longer is worth it, but holding another image isn't.
fn is_worth_using(cost: Cost, whole: Plan, image_bytes: Int) -> Bool {
  cost.traffic_bytes <= whole.after.traffic_bytes
    and cost.peak_bytes <= whole.before.peak_bytes
    and cost.peak_bytes - whole.after.peak_bytes <= image_bytes / 2
}
