// The switches, and the volleys that are in the tubes. Other modules can only change them through
// `launch` and `tick`, so the rules here hold whatever the controllers ask for.
import ./hex { Cell }
import ./path { Inlet, Leg, Path }
import ./volley { Volley }

pub const ticks_to_turn = 24

// A switch opens `toward` one neighbor. It's turning, from the neighbor `from`, until `settles_at`.
// Each inlet of a path leads to one, though it only shows where the tube forks. So two tubes that
// cross have none in common.
pub data Switch { from: Cell, toward: Cell, settles_at: Int }

// `volleys` has the volley of each blower that's running.
pub type Air {
  pub readonly now: Int = 0,
  pub readonly switches: Map<Inlet, Switch> = Map(),
  pub readonly volleys: Map<Cell, Volley> = Map(),
}
  claim every blower, running in @volleys {
    running.leg.path.blower() == blower and @now < running.ends_at()
  }
  // No tube has the air of two blowers in it.
  claim every one, a in @volleys {
    every other, b in @volleys { one == other or a.leg.path.is_apart_from(b.leg.path) }
  }
  // A volley takes the path that the switches open, and they've settled before it leaves.
  claim every _, running in @volleys { is_open(@switches, running.leg.path, running.leaves_at) }

spec fn is_open(switches: Map<Inlet, Switch>, way: Path, time: Int) -> Bool {
  every at in 0..way.cells.size - 1 {
    switches.get(way.inlet(at)) is some(switch)
      and switch.toward == way.cells[at + 1]
      and switch.settles_at <= time
  }
}

pub fn Air.new() -> Air { Air {} }

pub fn Air.is_clear(self, way: Path) -> Bool {
  @volleys.all((_, running) => running.leg.path.is_apart_from(way))
}

// Turns the switches for a leg and starts a volley along it, unless the way isn't clear.
pub fn Air.launch(edit self, leg: Leg, size: Int) -> Bool {
  require 1 <= size <= volley.most_seats
  claim result == old @is_clear(leg.path)
  claim @now == old @now
  claim if result {
    @volleys.get(leg.path.blower()) == Volley { leg, size, leaves_at: @now + ticks_to_turn }
  } else {
    identical(self, old self)
  }

  // No other volley is disturbed, and no switch on its path is touched.
  claim every blower, running in old @volleys { @volleys.get(blower) == running }
  claim every other: Cell {
    other == leg.path.blower() or @volleys.get(other) == (old @volleys).get(other)
  }

  claim every _, running in old @volleys {
    every at in 0..running.leg.path.cells.size {
      @switches.get(running.leg.path.inlet(at)) == (old @switches).get(running.leg.path.inlet(at))
    }
  }

  if not @is_clear(leg.path) { return false }
  leaves_at = @now + ticks_to_turn
  open(edit @switches, leg.path, leaves_at)
  @volleys[leg.path.blower()] = Volley { leg, size, leaves_at }
  true
}

fn open(edit switches: Map<Inlet, Switch>, way: Path, settles_at: Int) {
  claim is_open(switches, way, settles_at)
  claim every inlet: Inlet {
    (any at in 0..way.cells.size - 1 { way.inlet(at) == inlet })
      or switches.get(inlet) == (old switches).get(inlet)
  }

  for at in 0..way.cells.size - 1 {
    invariant every done in 0..at {
      switches.get(way.inlet(done)) is some(switch)
        and switch.toward == way.cells[done + 1]
        and switch.settles_at == settles_at
    }

    (inlet, toward) = (way.inlet(at), way.cells[at + 1])
    from = switches.get(inlet)?.toward else toward
    switches[inlet] = Switch { from, toward, settles_at }
  }
}

// A volley is over once its last capsule has arrived.
pub fn Air.tick(edit self) {
  claim @now == old @now + 1 and identical(@switches, old @switches)
  claim every blower, running in old @volleys {
    if @now < running.ends_at() { @volleys.get(blower) == running }
  }

  claim every blower, running in @volleys { (old @volleys).get(blower) == running }

  @now += 1
  @volleys.retain((_, running) => @now < running.ends_at())
}

// Two capsules whose paths share a tube go the same way at the same speed, so they can never meet.
pub proof fn capsules_move_together(
  air: Air,
  blowers: (Cell, Cell),
  seats: (Int, Int),
  later: Int,
) {
  require air.volleys.has(blowers.0) and air.volleys.has(blowers.1)

  spec a = air.volleys[blowers.0]
  spec b = air.volleys[blowers.1]

  require a.is_moving(seats.0, air.now) and a.is_moving(seats.0, later)
  require b.is_moving(seats.1, air.now) and b.is_moving(seats.1, later)

  claim if not a.leg.path.is_apart_from(b.leg.path) {
    a.leg == b.leg
      and a.distance(seats.0, later) - a.distance(seats.0, air.now)
        == b.distance(seats.1, later) - b.distance(seats.1, air.now)
  }
}

// While a capsule moves, every switch on its path is open to it and at rest, so it's never inside a
// turning one.
pub proof fn switches_rest_under_capsules(air: Air, blower: Cell, seat: Int) {
  require air.volleys.has(blower) and air.volleys[blower].is_moving(seat, air.now)

  spec cells = air.volleys[blower].leg.path.cells
  claim every at in 0..cells.size - 1 {
    air.switches.get(Inlet.on(cells, at)) is some(switch)
      and switch.toward == cells[at + 1]
      and switch.settles_at <= air.now
  }
}
