// Chooses a plan that fits a memory limit.

import ./bytecode { Program }
import ./cost { Cost }
import ./fusing { Fused }
import ./options { Option, Search }
import ./plan as plans { Plan }

pub data LimitTooLow { smallest_limit: Int }

pub LimitTooLow is Shown {
  fn text(self) -> Text {
    "this program needs a limit of at least {@smallest_limit.with_commas()} bytes"
  }
}

// Returns the fused plan if that fits.
pub fn fit(program: Program, take fused: Fused, limit: Int) -> Plan fails LimitTooLow {
  spec best = (old fused).best()

  proved require fused.is_for(program)
  claim if best.after.peak_bytes <= limit { succeeds and identical(result, best) }
  claim if succeeds {
    result.after.peak_bytes <= limit
      and result.before == best.before
      and plans.computes(program, result.loops, result.buffers, result.outputs)
  }

  claim if fails LimitTooLow { smallest_limit } { limit < smallest_limit <= best.after.peak_bytes }

  peak = (fused.lean?.after else fused.whole.after).peak_bytes
  if peak <= limit { return fused.best() }

  // The fused plan with every twin is a choice as well, since it may hold a few totals less.
  searches = searches_for(program, fused)
  offers = offers_from(searches, fused.whole.before)
  chosen = choose(offers.map(offer => offer.option.cost) + [fused.whole.after], peak, limit)
  Offer { search, option } = offers.get(chosen) else return fused.whole

  version = fused.versions.get(search) else program
  plan = plans.with_repeats(version, searches[search].loops(option), fused.whole.before)
  if search < fused.versions.size {
    proof plans.computes_original(program, version, plan)
  }

  if plan.after != option.cost { panic("the plan doesn't cost what was forecast") }
  plan
}

// One for each version, and then one with every twin, since those may need less room than a result
// that's held for them.
fn searches_for(program: Program, fused: Fused) -> List<Search> {
  var searches = fused.versions.map(version => Search(version, fused.whole))
  searches.push(Search(program, fused.whole))
  searches
}

data Offer { search: Size, option: Option }

fn offers_from(searches: [Search], before: Cost) -> List<Offer> {
  var offers = List<Offer>()
  for at, search in searches {
    for option in search.options() {
      if option.cost.traffic_bytes > before.traffic_bytes { continue }
      offers.push(Offer { search: at, option })
    }
  }

  offers
}

// Returns the position of the cost with the least traffic, of those that fit.
fn choose(costs: [Cost], fused_peak: Int, limit: Int) -> Size fails LimitTooLow {
  claim succeeds == costs.any(cost => cost.peak_bytes <= limit)
  claim if succeeds {
    costs.get(result) is some(chosen) and chosen.peak_bytes <= limit and every cost in costs {
      if cost.peak_bytes <= limit { chosen.traffic_bytes <= cost.traffic_bytes }
    }
  }

  // The figure is the lowest of all the peaks, so it's the same for every limit.
  claim if fails LimitTooLow { smallest_limit: figure } {
    figure <= fused_peak
      and costs.all(cost => figure <= cost.peak_bytes)
      and (figure == fused_peak or costs.any(cost => figure == cost.peak_bytes))
  }

  var best: Size? = none, smallest_limit = fused_peak
  for at, cost in costs {
    smallest_limit = min(smallest_limit, cost.peak_bytes)
    if cost.peak_bytes > limit { continue }
    if best is some(other) and not is_cheaper(cost, costs[other]) { continue }
    best = at
  }

  best else fail LimitTooLow { smallest_limit }
}

fn is_cheaper(a: Cost, b: Cost) -> Bool {
  (a.traffic_bytes, a.peak_bytes) < (b.traffic_bytes, b.peak_bytes)
}
