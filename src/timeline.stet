// The bytes that are held in each tick, where a change lasts from its tick onward.

// The changes over a run of ticks: their sum, and the highest that the running sum gets.
data Run { net: Int = 0, highest: Int = 0 }

// A binary tree, in which run n is made of runs 2n and 2n + 1. The second half is the single ticks.
pub type Timeline { runs: List<Run> }

pub fn Timeline.new() -> Timeline { Timeline { runs: [Run {}, Run {}] } }

pub fn Timeline.add_from(edit self, tick: Size, bytes: Int) {
  while tick >= @runs.size / 2 { @double() }

  var at = @runs.size / 2 + tick
  net = @runs[at].net + bytes
  @runs[at] = Run { net, highest: net }
  while at > 1 {
    at /= 2
    @refresh(at)
  }
}

// The first tick from which no more than `limit` is ever held, or none if more is held for good.
pub fn Timeline.first_within(self, limit: Int) -> Size? {
  if @runs[1].net > limit { return none }
  if @runs[1].highest <= limit { return 0 }

  var at = 1, held = 0
  while at < @runs.size / 2 {
    midway = held + @runs[2 * at].net
    if midway + @runs[2 * at + 1].highest > limit {
      (at, held) = (2 * at + 1, midway)
    } else {
      at = 2 * at
    }
  }

  at - @runs.size / 2 + 1
}

fn Timeline.double(edit self) {
  ticks = @runs.split_off(@runs.size / 2)
  @runs.grow_to(2 * ticks.size, Run {})
  @runs.extend(ticks)
  @runs.grow_to(4 * ticks.size, Run {})
  for at in reverse 1..2 * ticks.size { @refresh(at) }
}

fn Timeline.refresh(edit self, at: Size) {
  (early, late) = (@runs[2 * at], @runs[2 * at + 1])
  @runs[at] = Run {
    net: early.net + late.net,
    highest: max(early.highest, early.net + late.highest),
  }
}
