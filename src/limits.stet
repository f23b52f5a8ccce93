// Chooses a plan that fits a memory limit.

import ./bytecode { Program }
import ./cost { Cost }
import ./options { Search }
import ./plan as plans { Plan }

pub data LimitTooLow { smallest_limit: Int }

pub LimitTooLow is Shown {
  fn text(self) -> Text {
    "this program needs a limit of at least {@smallest_limit.with_commas()} bytes"
  }
}

// Takes the program's fused plan, and returns that if it fits.
pub fn fit(program: Program, take fused: Plan, limit: Int) -> Plan fails LimitTooLow {
  proved require plans.computes(program, fused.loops, fused.buffers, fused.outputs)
  claim if fused.after.peak_bytes <= limit { succeeds and identical(result, fused) }
  claim if succeeds {
    result.after.peak_bytes <= limit
      and result.before == fused.before
      and plans.computes(program, result.loops, result.buffers, result.outputs)
  }

  claim if fails LimitTooLow { smallest_limit } { limit < smallest_limit <= fused.after.peak_bytes }

  if fused.after.peak_bytes <= limit { return fused }

  search = Search(program, fused)
  offers =
    search.options().filter(option => option.cost.traffic_bytes <= fused.before.traffic_bytes)
  chosen = offers[choose(offers.map(option => option.cost), fused.after.peak_bytes, limit)]
  plan = plans.with_repeats(program, search.loops(chosen), fused.before)
  if plan.after != chosen.cost { panic("the plan doesn't cost what was forecast") }
  plan
}

// Returns the position of the cost with the least traffic, of those that fit.
fn choose(costs: [Cost], fused_peak: Int, limit: Int) -> Size fails LimitTooLow {
  claim succeeds == costs.any(cost => cost.peak_bytes <= limit)
  claim if succeeds {
    costs.get(result) is some(chosen) and chosen.peak_bytes <= limit and every cost in costs {
      if cost.peak_bytes <= limit { chosen.traffic_bytes <= cost.traffic_bytes }
    }
  }

  // The figure is the lowest of all the peaks, so it's the same for every limit.
  claim if fails LimitTooLow { smallest_limit: figure } {
    figure <= fused_peak
      and costs.all(cost => figure <= cost.peak_bytes)
      and (figure == fused_peak or costs.any(cost => figure == cost.peak_bytes))
  }

  var best: Size? = none, smallest_limit = fused_peak
  for at, cost in costs {
    smallest_limit = min(smallest_limit, cost.peak_bytes)
    if cost.peak_bytes > limit { continue }
    if best is some(other) and not is_cheaper(cost, costs[other]) { continue }
    best = at
  }

  best else fail LimitTooLow { smallest_limit }
}

fn is_cheaper(a: Cost, b: Cost) -> Bool {
  (a.traffic_bytes, a.peak_bytes) < (b.traffic_bytes, b.peak_bytes)
}
