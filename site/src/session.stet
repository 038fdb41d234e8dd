// The town that's on show, and the passing of its time.
import ./rules/ticks
import ./rules/town { Town }

// The town runs this long before it's shown, so that the first picture is a busy one.
const head_start = 12 * ticks.per_second

pub var town = open_town()

// The part of a tick that has passed since the last whole one.
pub var lag = 0.0

fn open_town() -> Town {
  var fresh = Town(1)
  for _ in 0..head_start { fresh.tick() }
  fresh
}

pub fn pass_time(seconds: F64) {
  @lag += seconds * F64(ticks.per_second)
  while @lag >= 1.0 {
    @lag -= 1.0
    @town.tick()
  }
}
