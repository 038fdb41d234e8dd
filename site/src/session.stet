// The town that's on show, and the passing of its time.
import ./rules/ticks
import ./rules/town { Town }

pub var town = Town.under_way()

// The part of a tick that has passed since the last whole one.
pub var lag = 0.0

pub fn pass_time(seconds: F64) {
  @lag += seconds * F64(ticks.per_second)
  while @lag >= 1.0 {
    @lag -= 1.0
    @town.tick()
  }
}
