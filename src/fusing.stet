// Decides whether to leave twins out. A result that's used again has to be held, or stored and
// read, so that can cost more than it saves. The only way to tell is to plan the program both ways.

import ./baseline
import ./buffers
import ./bytecode { Program }
import ./equivalence { has_same_results }
import ./plan as plans { Plan }
import ./planner
import ./schedule { needed_steps }
import ./versions

// `whole` has every twin, and `lean` leaves some out, if that's worthwhile.
pub data Fused { whole: Plan, lean: Plan?, versions: List<Program> }

pub spec fn Fused.is_for(self, program: Program) -> Bool {
  plans.computes(program, @whole.loops, @whole.buffers, @whole.outputs)
    and (every version in @versions { has_same_results(program, version) })
    and if @lean is some(plan) { can_replace(program, @whole, plan) } else { true }
}

spec fn can_replace(program: Program, whole: Plan, lean: Plan) -> Bool {
  lean.before == whole.before
    and lean.after.traffic_bytes <= whole.after.traffic_bytes
    and plans.computes(program, lean.loops, lean.buffers, lean.outputs)
}

pub fn Fused.new(program: Program) -> Fused {
  claim result.is_for(program)
  claim baseline.is_cost_of(program, needed_steps(program), result.whole.before)

  (merged, before) = planner.best_schedule(program)
  whole = plans.assemble(program, merged, buffers.with_reuse(program, merged), before)
  choices = versions.of(program)
  Fused { lean: lean_plan(program, choices, whole), whole, versions: choices }
}

pub fn Fused.best(take self) -> Plan {
  Fused { whole, lean, .. } = take self
  lean else whole
}

// Plans the first version that takes no more traffic, and hardly any more memory.
fn lean_plan(program: Program, choices: [Program], whole: Plan) -> Plan? {
  proved require every version in choices { has_same_results(program, version) }
  claim if result is some(plan) { can_replace(program, whole, plan) }

  if choices.is_empty() { return none }

  image_bytes = planner.image_bytes_of(program, needed_steps(program))
  held = planner.least_held(program, image_bytes)
  for version in choices {
    // Merging results that pile up takes quadratic time, and wouldn't do away with them.
    extra = planner.least_held(version, image_bytes) - held
    if extra / planner.many_images >= image_bytes { continue }

    (merged, _) = planner.best_schedule(version)
    placement = buffers.with_reuse(version, merged)
    peak = buffers.peak_bytes(placement.buffers, merged.loops.size)
    if not may_hold(peak, whole, image_bytes) { continue }

    plan = plans.assemble(version, merged, placement, whole.before)
    proof plans.computes_original(program, version, plan)
    if plan.after.traffic_bytes <= whole.after.traffic_bytes { return plan }
  }

  none
}

// As in merging, holding a few totals for longer is worth it, but holding another image isn't.
fn may_hold(peak: Int, whole: Plan, image_bytes: Int) -> Bool {
  peak <= whole.before.peak_bytes and peak - whole.after.peak_bytes <= image_bytes / 2
}
