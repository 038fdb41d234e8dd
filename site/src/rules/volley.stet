// The capsules that one blast of air carries, nose to tail.
import ./path { Leg }

// The claims in fairness.stet and dispatch.stet have their own 12, so that a slip here fails the
// proof.
pub const most_seats = 12

pub const ticks_per_cell = 7
pub const ticks_between_seats = 5

pub type Seat = Int where 0 <= it < most_seats

// Seat 0 leaves at the tick `leaves_at`, and each of the others a little after the one before it.
pub data Volley { leg: Leg, size: Int, leaves_at: Size } where 1 <= size <= most_seats

// How many ticks each capsule spends in the tube.
pub fn Volley.duration(self) -> Int { (@leg.path.cells.size - 1) * ticks_per_cell }

pub fn Volley.departure(self, seat: Int) -> Int { @leaves_at + seat * ticks_between_seats }
pub fn Volley.arrival(self, seat: Int) -> Int { @departure(seat) + @duration() }
pub fn Volley.ends_at(self) -> Int { @arrival(@size - 1) }

pub fn Volley.is_moving(self, seat: Int, now: Int) -> Bool {
  0 <= seat < @size and @departure(seat) <= now < @arrival(seat)
}

// How far along the path a moving capsule is, in ticks from the blower.
pub fn Volley.distance(self, seat: Int, now: Int) -> Int {
  if @leg.flow == :push { now - @departure(seat) } else { @arrival(seat) - now }
}

// A capsule goes into the tube at its leg's start and comes out at its end. It counts as moving for
// all the time between, and goes one step with the air in each tick.
pub proof fn capsule_rides_its_whole_leg(running: Volley, seat: Seat, now: Int) {
  require seat < running.size

  spec cells = running.leg.path.cells
  spec (leaves, arrives) = (running.departure(seat), running.arrival(seat))
  claim running.leaves_at <= leaves < arrives <= running.ends_at()
  claim cells[running.distance(seat, leaves) / ticks_per_cell] == running.leg.start()
  claim cells[running.distance(seat, arrives) / ticks_per_cell] == running.leg.end()
  claim running.is_moving(seat, now) == (leaves <= now < arrives)
  claim if running.is_moving(seat, now) {
    running.distance(seat, now + 1) - running.distance(seat, now)
      == if running.leg.flow == :push { 1 } else { -1 }
  }
}
