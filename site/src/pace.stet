// How fast the town's time goes, and the frames that drive it.
import ./rules/ticks
import ./session

pub table Speed | label: Str | rate: F64 {
  stop          | "Stop"     | 0.0
  slow          | "Slow"     | 0.25
  steady        | "Steady"   | 1.0
  fast          | "Fast"     | 3.0
}

pub var speed = Speed.steady
var last_running_speed = Speed.steady

// The part of a tick that has passed since the last whole one.
pub var lag = 0.0

// The town goes on even while there's no GPU to draw it.
task keep_time {
  var last_frame = await Window.next_frame()
  loop {
    // A hidden tab gets no frames, so the gap is limited.
    now = await Window.next_frame()
    pass_time(min(now - last_frame, 250.0) / 1000.0)
    last_frame = now
  }
}

fn pass_time(seconds: F64) {
  @lag += seconds * @speed.rate * F64(ticks.per_second)
  while @lag >= 1.0 {
    @lag -= 1.0
    session.tick()
  }
}

pub fn set_speed(chosen: Speed) {
  @speed = chosen
  if chosen != :stop { @last_running_speed = chosen }
}

pub fn stop_or_go() {
  set_speed(if @speed == :stop { @last_running_speed } else { :stop })
}
