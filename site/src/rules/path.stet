// The ways that air can take.
import ./hex { Cell }

// The side by which a blower's air comes into a cell. That tells apart the two tubes of a crossing,
// and stays the same for each when the other is laid or dug up. A blower's own is from itself.
pub data Inlet { from: Cell, cell: Cell }

pub fn Inlet.on(cells: [Cell], at: Int) -> Inlet {
  Inlet { from: cells[max(at - 1, 0)], cell: cells[at] }
}

// A side has room for one tube, whichever way its air goes.
fn Inlet.is_same_side(self, other: Inlet) -> Bool {
  self == other or (@from == other.cell and @cell == other.from)
}

// A path runs from a blower, through tubes, to a stop, which is an office or a transfer box. It may
// pass under itself, and so have a cell twice.
pub data Path { cells: List<Cell> } where cells.size >= 2 and never_retraces(cells)

fn never_retraces(cells: [Cell]) -> Bool {
  claim result == every later in 0..cells.size {
    every earlier in 0..later {
      not Inlet.on(cells, earlier).is_same_side(Inlet.on(cells, later))
    }
  }

  for later in 0..cells.size {
    if has_side(cells[..later], Inlet.on(cells, later)) { return false }
  }

  true
}

fn has_side(cells: [Cell], side: Inlet) -> Bool {
  claim result == any at in 0..cells.size { Inlet.on(cells, at).is_same_side(side) }

  for at in 0..cells.size {
    if Inlet.on(cells, at).is_same_side(side) { return true }
  }

  false
}

pub fn Path.blower(self) -> Cell { @cells[0] }
pub fn Path.stop(self) -> Cell { @cells[@cells.size - 1] }
pub fn Path.inlet(self, at: Int) -> Inlet { Inlet.on(@cells, at) }
pub fn Path.takes(self, inlet: Inlet) -> Bool { has_side(@cells, inlet) }

// They have different blowers, and share no length of tube. They may still cross, or end at one
// transfer box, since neither lets air from one to the other.
pub fn Path.is_apart_from(self, other: Path) -> Bool {
  claim result == every here in 0..@cells.size {
    every there in 0..other.cells.size { not @inlet(here).is_same_side(other.inlet(there)) }
  }

  for there in 0..other.cells.size {
    if @takes(other.inlet(there)) { return false }
  }

  true
}

pub type Flow = push | pull

// One way along a path.
pub data Leg { path: Path, flow: Flow }

pub fn Leg.start(self) -> Cell {
  if @flow == :push { @path.blower() } else { @path.stop() }
}

pub fn Leg.end(self) -> Cell {
  if @flow == :push { @path.stop() } else { @path.blower() }
}
